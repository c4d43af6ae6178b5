fn with_air_at(holes: [Sample]) -> Mask { List.filled_by(sample_count, it => not holes.has(it)) }

test "depth is measured in a straight line to the nearest air" {
  found = depths(with_air_at([sample_at(100, 100), sample_at(110, 100)]))
  expect found[sample_at(100, 100)] == 0
  expect found[sample_at(97, 96)] == 25
  expect found[sample_at(106, 101)] == 17
  expect found[sample_at(100, 71)] == 29 * 29
  expect found[sample_at(10, 10)] == reach * reach
}

test "no flesh in an uncut pumpkin is within reach of the air" {
  expect depths(with_air_at([])).all(depth => depth == reach * reach)
}
