import ./helpers { box, carved, dated, month_of, path }

// A tenth of a radian clockwise, about the middle of the pumpkin.
fn turned(place: Vector) -> Vector {
  form.center + (place - form.center).turned_by(Vector { x: 0.1.cos(), y: 0.1.sin() })
}

test "the silhouette, the holes, the oval and the stem all move with the flesh" {
  carving = carved(box(200, 200, 300, 250))
  (flesh, fresh) = (Flesh(carving), Look.fresh(carving))
  look =
    Look.of(flesh, flesh.mesh.fresh.map(turned), List.filled(form.width * form.height, u32(0)), 0.5)
  for (moved, carved_as) in [
    (look.silhouette, fresh.silhouette),
    (look.holes[0], fresh.holes[0]),
    (look.oval, fresh.oval),
  ] {
    expect every i, point in carved_as.points { (moved.points[i] - turned(point)).length() < 1e-9 }
  }

  expect (look.stem_foot - turned(form.stem_foot)).length() < 1e-9
  expect look.stem_tilt.is_near(0.1, 1e-9)
}

test "an edge browns from the day that it's cut, or from when the air reached it if that's sooner" {
  var month = month_of(path([(150, 300), (300, 300)]) + dated(12, path([(225, 300), (225, 150)])))
  month.turn_to(each(12, 15))
  flesh = month.flesh()
  look = Look.of(flesh, month.shape(), List.filled(form.width * form.height, u32(0)), 0.5)
  for i, point in flesh.holes[0].points {
    day = min(look.edge_days[0][i], month.today)
    if point.y > 297.0 { expect day == 0 }
    if point.y == 282.0 { expect day == 5 }
    if point.y < 240.0 { expect day == 12 }
  }
}
