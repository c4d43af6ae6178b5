import ./carving { Carving }
import ./face { Cut, Spot, through }
import ./flesh { Flesh }
import ./form { sample_under }
import ./vector { Vector }

// The cuts along a line through some points.
pub fn path(points: [(Int, Int)]) -> List<Cut> { through(points.map(((x, y)) => Spot { x, y })) }

pub fn box(left: Int, top: Int, right: Int, bottom: Int) -> List<Cut> {
  path([(left, top), (right, top), (right, bottom), (left, bottom), (left, top)])
}

pub fn carved(cuts: [Cut]) -> Carving {
  var carving = Carving()
  _ = carving.cut(cuts)
  carving
}

pub fn slit_flesh() -> Flesh { Flesh(carved(path([(150, 300), (480, 300)]))) }

// Three whole patches of that flesh: 1 to 5 samples from the slit, 6 to 10, and out of the air's
// reach.
pub fn patches_above_slit(flesh: Flesh) -> List<Int> {
  [290.0, 275.0, 200.0].map(y => flesh.mesh.owners[sample_under(Vector { x: 310.0, y })])
}
