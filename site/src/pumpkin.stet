// One pumpkin. This module runs as Wasm, so the page holds only a handle to it.
import ./carving { Carving }
import ./face { Cut }
import ./form
import ./outline { Outline }
import ./rind { Grain }
import ./vector { Vector }

pub unique type Pumpkin { grains: List<Grain>, carving: Carving }

// All that's needed to draw the pumpkin at one moment.
pub data Look {
  // The rind, as an image of `form.width` by `form.height`.
  pixels: List<u8>,
  silhouette: Outline,
  holes: List<Outline>,
  stem_foot: Vector,
}

export fn Pumpkin.new() -> Pumpkin { Pumpkin { grains: rind.grains(), carving: Carving() } }

// Makes the cuts, and returns the outlines of whatever falls out.
export fn Pumpkin.carve(edit self, cuts: [Cut]) -> List<Outline> { @carving.cut(cuts) }

export fn Pumpkin.look(self) -> Look {
  outlines = @carving.outlines()
  Look {
    pixels: rind.fresh_pixels(@grains),
    silhouette: outlines[0],
    holes: outlines[1..],
    stem_foot: form.stem_foot,
  }
}
