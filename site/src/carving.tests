import math { tau }
import ./face { Spot, through }
import ./helpers { box, path }

test "a whole pumpkin has one outline, which leaves a rim all round the face" {
  outlines = Carving().outlines()
  expect outlines.size == 1 and not outlines[0].is_hole()
  expect outlines[0].points.all(point => form.face_inset(point) < -25.0)
}

test "the piece is smaller than the knife's path by half a cut, and the hole is larger" {
  var carving = Carving()
  pieces = carving.cut(box(200, 200, 300, 250))
  expect pieces.size == 1
  expect pieces[0].edge.area().is_near(94.8 * 44.8, 20.0)
  expect carving.outlines()[1].area().is_near(-105.2 * 55.2, 20.0)
}

test "a piece takes its holes with it" {
  var carving = Carving()
  _ = carving.cut(box(230, 230, 270, 270))
  pieces = carving.cut(box(200, 200, 400, 300) + box(320, 230, 360, 270))
  expect pieces.map(piece => piece.holes.size) == [0, 2]
}

test "a loop with a gap in it drops nothing until the gap is cut" {
  var carving = Carving()
  expect carving.cut(path([(210, 200), (300, 200), (300, 250), (200, 250), (200, 200)])).is_empty()
  expect carving.cut(path([(200, 200), (210, 200)])).size == 1
}

test "a loop that strays onto the rim stays attached there" {
  var carving = Carving()
  expect carving.cut(box(20, 260, 150, 320)).is_empty()
}

test "cutting in the empty air of a hole changes nothing" {
  var carving = Carving()
  _ = carving.cut(box(200, 200, 300, 300))
  before = carving.outlines()
  expect carving.cut(box(230, 230, 270, 270)).is_empty()
  expect carving.outlines() == before
}

type Shift = Int where 0 <= it < 60

test "a closed loop frees its middle, however it lies on the grid" (
  x: Shift,
  y: Shift,
  turn: Shift,
) {
  middle = Vector { x: 280.0 + F64(x), y: 260.0 + F64(y) }
  corners = List.filled_by(4, i => {
    angle = tau * (F64(i % 3) + F64(turn) / 60.0) / 3.0
    Spot.nearest(middle + Vector { x: angle.cos(), y: angle.sin() } * 50.0)
  })

  var carving = Carving()
  expect not carving.cut(through(corners)).is_empty()
  expect not carving.shell.flesh[sample_under(middle)]
}

test "cuts leave the same flesh whether they're made one by one or all at once" {
  cuts = box(200, 200, 300, 300) + box(250, 250, 400, 330) + path([(100, 300), (500, 280)])
  var stepwise = Carving(), at_once = Carving()
  for cut in cuts { _ = stepwise.cut([cut]) }
  _ = at_once.cut(cuts)
  expect stepwise.outlines() == at_once.outlines()
}
