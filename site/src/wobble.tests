import ./face { Cut }
import ./helpers { carved, patches_above_slit, path, slit_flesh }

test "the flesh that wobbles is weakest beside a cut" {
  flesh = slit_flesh()
  wobble = Wobble(flesh, 10, flesh.mesh.fresh)
  panels = patches_above_slit(flesh).map(patch => wobble.body.panels[patch])

  // These are worked out by hand, from softnesses of 0.248, 0.108 and 0.06.
  for i, stiffness in [0.524, 0.755, 0.856] { expect panels[i].stiffness.is_near(stiffness, 0.002) }
}

// How deep a finger sinks into the middle of the face in half a second.
fn dent(cuts: [Cut], day: Day) -> F64 {
  flesh = Flesh(carved(cuts))
  var wobble = Wobble(flesh, day, flesh.mesh.fresh)
  for _ in 0..30 {
    wobble.advance(flesh, Prod { at: form.face_center }, 1.0 / 60.0)
  }

  flesh.mesh.pin(form.face_center).place_in(wobble.shape()).z
}

// A pinprick is too small to weaken the shell, so only the air that it lets in can matter.
test "a finger sinks further beside pinpricks, but only once the air has had time to work" {
  pinpricks = [(292, 277), (337, 277), (292, 307), (337, 307)].flat_map(at => path([at, at]))
  expect (dent(pinpricks, 0) / dent([], 0)).is_near(1.0, 0.02)
  expect dent(pinpricks, 25) > 1.3 * dent([], 25)
}

test "a finger drags the flesh the way that it's pulled" {
  flesh = slit_flesh()
  (at, pull) = (Vector { x: 315.0, y: 200.0 }, each(Vector { x: -50.0 }, Vector { y: 50.0 }))
  var wobble = Wobble(flesh, 25, flesh.mesh.fresh)
  for _ in 0..30 { wobble.advance(flesh, Prod { at, pull }, 1.0 / 60.0) }
  moved = flesh.mesh.pin(at).place_in(wobble.shape()) - at
  expect moved.along(pull.direction()) > 8.0 and moved.across(pull.direction()).abs() < 2.0
}

test "a lip that's dragged into the other pushes it along, and doesn't pass through" {
  flesh = slit_flesh()
  var wobble = Wobble(flesh, 25, flesh.mesh.fresh)
  finger = Prod { at: Vector { x: 315.0, y: 250.0 }, pull: Vector { y: 56.0 } }
  for _ in 0..30 { wobble.advance(flesh, finger, 1.0 / 60.0) }
  upper = flesh.mesh.pin(Vector { x: 315.0, y: 297.3 }).place_in(wobble.shape())
  lower = flesh.mesh.pin(Vector { x: 315.0, y: 302.7 }).place_in(wobble.shape())
  expect lower.y > 305.0 and (lower.y - upper.y).is_near(0.0, 0.6)
}

test "a wobble has faded to nothing when it's thrown away, so there's no jump" {
  flesh = slit_flesh()
  var wobble = Wobble(flesh, 10, flesh.mesh.fresh)
  wobble.flick(Flick { at: form.face_center, direction: Vector { x: 1.0 } })
  while not wobble.is_over() { wobble.advance(flesh, none, 1.0 / 60.0) }
  expect wobble.shape() == flesh.mesh.fresh
}

test "a wobble that's taken over by a later day keeps its swing, about that day's shape" {
  flesh = slit_flesh()
  drop = Vector { y: 20.0 }
  var earlier = Wobble(flesh, 10, flesh.mesh.fresh)
  earlier.flick(Flick { at: form.face_center, direction: Vector { x: 1.0 } })
  earlier.advance(flesh, none, 1.0 / 60.0)
  var later = Wobble(flesh, 15, flesh.mesh.fresh.map(place => place + drop))
  later.take_over(earlier, flesh.mesh, flesh.mesh)
  (before, after) = (earlier.shape(), later.shape())
  expect every node, place in before { (after[node] - place - drop).length() < 1e-9 }
}
