import ./carving { Carving }

test "each of a stencil's holes falls out as one piece" {
  stencil = each(Stencil.all)
  var carving = Carving()

  // A crumb may break off too, at a sharp corner.
  expect carving.cut(stencil.cuts()).count(piece => piece.edge.area() > 9.0) == stencil.holes().size
  expect carving.outlines().size == stencil.holes().size + 1
}
