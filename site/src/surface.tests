import ./helpers { carved, path }

// A slit, with a stretch of its upper lip moved down so far.
fn lips(drop: F64) -> Surface {
  mesh = Mesh(carved(path([(120, 247), (510, 247)])).cells())
  var shape = copy mesh.fresh
  for x in [185.0, 200.0, 215.0] {
    for y in [230.0, 241.0] {
      for node in mesh.pin(Vector { x, y }).nodes { shape[node].y = mesh.fresh[node].y + drop }
    }
  }

  Surface(9, mesh, shape)
}

// The heights at which the flesh lay that's now under a short, level line.
fn heights_under(surface: Surface, y: F64, blade: Blade = :regular) -> List<F64> {
  line = Line { from: Vector { x: 196.0, y }, to: Vector { x: 197.0, y } }
  surface.under(line, blade).map(part => part.from.y.round()).sorted()
}

test "the flesh that's found is what has moved under the line" {
  expect heights_under(lips(-10.0), 232.0) == [242.0]
  expect heights_under(lips(-10.0), 253.0) == [253.0]
}

test "none is found in the gap between two lips, though they began in one patch" {
  expect heights_under(lips(-10.0), each(238.0, 242.0)).is_empty()
}

test "where two lips overlap, both are found" {
  expect heights_under(lips(11.0), 253.0) == [242.0, 253.0]
}
