import ./carving { Carving }
import ./face { Cut, Spot, through }

// The cuts along a line through some points.
pub fn path(points: [(Int, Int)]) -> List<Cut> { through(points.map(((x, y)) => Spot { x, y })) }

pub fn box(left: Int, top: Int, right: Int, bottom: Int) -> List<Cut> {
  path([(left, top), (right, top), (right, bottom), (left, bottom), (left, top)])
}

pub fn carved(cuts: [Cut]) -> Carving {
  var carving = Carving()
  _ = carving.cut(cuts)
  carving
}
