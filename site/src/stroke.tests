import ./helpers { path }

fn drawn(points: [(Int, Int)]) -> List<Cut> {
  var stroke = Stroke(Spot { x: 200, y: 200 })
  for (x, y) in points { stroke.extend(Spot { x, y }) }
  stroke.close_if_near()
  stroke.cuts
}

test "a press, or a tremble, cuts nothing" { expect drawn([(201, 202), (199, 200)]).is_empty() }

test "a loop that's nearly closed is closed" {
  expect drawn([(300, 200), (210, 220)]) == path([(200, 200), (300, 200), (210, 220), (200, 200)])
}

test "a wide gap is left open, and a short nick isn't cut twice" {
  expect drawn([(300, 200), (210, 230)]) == path([(200, 200), (300, 200), (210, 230)])
  expect drawn([(215, 200)]) == path([(200, 200), (215, 200)])
}
