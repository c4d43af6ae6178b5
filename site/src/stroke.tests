import random
import ./form
import ./grid { is_rim }
import ./helpers { carved, path }

fn drawn(points: [(Int, Int)]) -> List<Cut> {
  var stroke = Stroke(Vector { x: 200.0, y: 200.0 })
  for (x, y) in points { stroke.extend(Vector { x: F64(x), y: F64(y) }) }
  stroke.close_if_near()
  stroke.cuts
}

test "a press, or a tremble, cuts nothing" { expect drawn([(201, 202), (199, 200)]).is_empty() }

test "a loop that's nearly closed is closed" {
  expect drawn([(300, 200), (210, 220)]) == path([(200, 200), (300, 200), (210, 220), (200, 200)])
}

test "a wide gap is left open, and a short nick isn't cut twice" {
  expect drawn([(300, 200), (210, 230)]) == path([(200, 200), (300, 200), (210, 230)])
  expect drawn([(215, 200)]) == path([(200, 200), (215, 200)])
}

// Rounding a cut's ends to whole pixels moves it by less than 0.8, and the knife's radius is 2.6.
test "the knife cuts just where the pointer crosses the oval, however far it strays" (seed: u32) {
  var rng = random.new(seed)
  [from, to] = List.filled_by(2, _ => {
    form.face_center + Vector { x: rng.float() - 0.5, y: rng.float() - 0.5 } * 1200.0
  }) else panic("there are two")

  var stroke = Stroke(from)
  stroke.extend(to)

  var nearest = 1000.0
  for sample, is_flesh in carved(stroke.cuts).shell.flesh {
    if is_rim(sample) { continue }
    distance = form.place_of(sample).distance_to_segment(from, to)
    nearest = min(nearest, distance)
    if distance > 3.4 { expect is_flesh }
    if distance < 1.8 and (to - from).length() >= 4.0 { expect not is_flesh }
  }

  if nearest > 8.0 { expect stroke.cuts.is_empty() }
}

type Near = Int where -45 <= it <= 45

test "a gap is shown just when letting go would cut, and it's what would be cut" (
  moves: List<(Near, Near)>,
) {
  var stroke = Stroke(Vector { x: 300.0, y: 300.0 })
  for (x, y) in moves {
    stroke.extend(Vector { x: F64(300 + x), y: F64(300 + y) })
    var released = copy stroke
    released.close_if_near()
    shown = stroke.closing_gap()
      .map(gap => Cut { from: Spot.nearest(gap.from), to: Spot.nearest(gap.to) })
    expect released.cuts.get(stroke.cuts.size) == shown
  }
}

test "a loop closes from 26 pixels away, but not from 27" {
  expect drawn([(300, 250), (226, 200)]).size == 3 and drawn([(300, 250), (227, 200)]).size == 2
}

test "a steady knife cuts the shortest move, but not a move of nothing" {
  var stroke = Stroke(Vector { x: 200.0, y: 200.0 }, is_steady: true)
  for x in [200.0, 202.0, 202.0] { stroke.extend(Vector { x, y: 200.0 }) }
  expect stroke.cuts == path([(200, 200), (202, 200)])
}
