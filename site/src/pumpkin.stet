// One pumpkin. This module runs as Wasm, so the page holds only a handle to it.
import ./carving { Carving }
import ./face { Cut }
import ./look { Look }
import ./outline { Outline }
import ./rind { Grain }
import ./skin

pub unique type Pumpkin { grains: List<Grain>, carving: Carving }

export fn Pumpkin.new() -> Pumpkin { Pumpkin { grains: rind.grains(), carving: Carving() } }

// The rind as it is on Halloween, as an image of `form.width` by `form.height`.
export fn Pumpkin.fresh_pixels(self) -> List<u8> { skin.pixels_of(skin.fresh_skin(@grains)) }

export fn Pumpkin.start_over(edit self) { @carving = Carving() }

// Makes the cuts, and returns the outlines of whatever falls out.
export fn Pumpkin.carve(edit self, cuts: [Cut]) -> List<Outline> { @carving.cut(cuts) }

export fn Pumpkin.look(self) -> Look { Look.fresh(@carving) }
