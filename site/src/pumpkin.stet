// One pumpkin. This module runs as Wasm, so the page holds only a handle to it.
import ./calendar { Day }
import ./carving { Carving }
import ./face { Cut }
import ./flesh { Flesh }
import ./form
import ./mesh { Mesh }
import ./month { Month }
import ./outline { Outline }
import ./rind { Grain }
import ./skin
import ./vector { Vector }
import ./warp

pub unique type Pumpkin { grains: List<Grain>, carving: Carving, month: Month }

// All that's needed to draw the pumpkin at one moment.
pub data Look {
  // The rind, as an image of `warp.width` by `warp.height`.
  pixels: List<u8>,
  silhouette: Outline,
  holes: List<Outline>,
  stem_foot: Vector,
  age: F64,
}

export fn Pumpkin.new() -> Pumpkin {
  Pumpkin { grains: rind.grains(), carving: Carving(), month: Month(Flesh(Carving())) }
}

// Makes the cuts, and returns the outlines of whatever falls out.
export fn Pumpkin.carve(edit self, cuts: [Cut]) -> List<Outline> {
  pieces = @carving.cut(cuts)
  @month = Month(Flesh(@carving))
  pieces
}

export fn Pumpkin.look(edit self, day: Day) -> Look {
  @month.live_until(day)
  flesh = @month.flesh
  shape = @month.diary.shapes[day]
  Look {
    pixels: warp.warped(
      skin.skin_on(day, @grains, flesh.depths, skin.puckers(flesh.depths)),
      flesh.mesh,
      shape,
    ),
    silhouette: moved(flesh.silhouette, flesh.mesh, shape),
    holes: flesh.holes.map(hole => moved(hole, flesh.mesh, shape)),
    stem_foot: flesh.mesh.pin(form.stem_foot).place_in(shape),
    age: F64(day) / 30.0,
  }
}

fn moved(outline: Outline, mesh: Mesh, shape: [Vector]) -> Outline {
  Outline { points: outline.points.map(point => mesh.pin(point).place_in(shape)) }
}
