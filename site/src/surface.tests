import ./helpers { aged, carved, path }
import ./stencils { Stencil }

// A slit, with a stretch of its upper lip moved down so far.
fn lips(drop: F64) -> Surface {
  mesh = Mesh(carved(path([(120, 247), (510, 247)])).cells())
  var shape = copy mesh.fresh
  for x in [185.0, 200.0, 215.0] {
    for y in [230.0, 241.0] {
      for node in mesh.pin(Vector { x, y }).nodes { shape[node].y = mesh.fresh[node].y + drop }
    }
  }

  Surface.in_november(9, mesh, shape)
}

// The heights at which the flesh lay that's now under a short, level line.
fn heights_under(surface: Surface, y: F64, blade: Blade = :regular) -> List<F64> {
  line = [Vector { x: 196.0, y }, Vector { x: 197.0, y }]
  surface.under(line, blade).map(found => found[0].y.round()).sorted()
}

test "the flesh that's found is what has moved under the line" {
  expect heights_under(lips(-10.0), 232.0) == [242.0]
  expect heights_under(lips(-10.0), 253.0) == [253.0]
}

test "none is found in the gap between two lips, though they began in one patch" {
  expect heights_under(lips(-10.0), each(238.0, 242.0)).is_empty()
}

test "where two lips overlap, both are found" {
  expect heights_under(lips(11.0), 253.0) == [242.0, 253.0]
}

test "flesh is found just where its edges are drawn, even in a patch that's twisted" {
  set_time_limit(120s)
  pumpkin = aged(each(Stencil.all).cuts(), 30)
  for place in pumpkin.flesh.holes.flat_map(hole => hole.inset(1.0).points) {
    if pumpkin.flesh.mesh.owners.at(place) == no_patch { continue }
    seen = pumpkin.seen(place)
    found = pumpkin.surface.under([seen - Vector { x: 2.0 }, seen + Vector { x: 2.0 }], :fine)
    expect found.any(it => any i in 1..it.size {
      place.distance_to_segment(it[i - 1], it[i]) < 0.5
    })
  }
}
