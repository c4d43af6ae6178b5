import ./face { Cut }
import ./helpers { carved, patches_above_slit, path, slit_flesh }

test "the flesh that wobbles is weakest beside a cut" {
  flesh = slit_flesh()
  wobble = Wobble(flesh, 10, flesh.mesh.fresh)
  panels = patches_above_slit(flesh).map(patch => wobble.body.panels[patch])

  // These are worked out by hand, from softnesses of 0.242, 0.096 and 0.06.
  for i, stiffness in [0.533, 0.779, 0.856] { expect panels[i].stiffness.is_near(stiffness, 0.002) }
}

// How deep a finger sinks into the middle of the face in half a second.
fn dent(cuts: [Cut], day: Day) -> F64 {
  flesh = Flesh(carved(cuts))
  var wobble = Wobble(flesh, day, flesh.mesh.fresh)
  for _ in 0..30 {
    wobble.advance(flesh, Prod { at: form.face_center }, 1.0 / 60.0)
  }

  flesh.mesh.pin(form.face_center).place_in(wobble.shape()).z
}

// A pinprick is too small to weaken the shell, so only the air that it lets in can matter.
test "a finger sinks further beside pinpricks, but only once the air has had time to work" {
  pinpricks = [(292, 277), (337, 277), (292, 307), (337, 307)].flat_map(at => path([at, at]))
  expect (dent(pinpricks, 0) / dent([], 0)).is_near(1.0, 0.02)
  expect dent(pinpricks, 25) > 1.3 * dent([], 25)
}
