import ./carving { Carving }
import ./contact { edges_of }
import ./form
import ./helpers { box }

// Hangs a pumpkin by its rim, with a slot that's 15 high cut in it, and weighs down the upper lip.
// Returns the height of the air that's left in the middle of the slot.
fn gap_under(weight: F64) -> F64 {
  var carving = Carving()
  _ = carving.cut(box(150, 300, 480, 310))
  mesh = Mesh(carving.cells())
  var body = Body {
    panels: mesh.patches.map(patch => Panel {
      nodes: patch.nodes,
      corners: corners_in(mesh.fresh, patch.nodes),
      stiffness: 1.0,
      bulk: 1.0,
    }),
    nodes: mesh.fresh.map(home => Node {
      mass: 4.0,
      home,
      tether: if form.face_inset(home) < 0.0 { 0.5 } else { 0.0 },
      load: Vector { y: if home.y < 300.0 { weight } else { 0.0 } },
    }),
    shape: mesh.fresh,
    velocities: mesh.fresh.map(_ => Vector {}),
    least_gap: 0.0,
  }

  body.run(mesh, edges_of(mesh, carving.outlines()[1..]), 600, 0.04)
  upper = mesh.pin(Vector { x: 315.0, y: 297.3 }).place_in(body.shape)
  lower = mesh.pin(Vector { x: 315.0, y: 312.7 }).place_in(body.shape)
  lower.y - upper.y
}

test "a body with no load stays as it is" { expect gap_under(0.0).is_near(15.4, 1e-6) }

test "a light load bends a lip" { expect 5.0 < gap_under(0.02) < 15.0 }

test "a heavy load brings one lip to rest on the other, and not through it" {
  expect gap_under(each(0.4, 0.8)).is_near(0.0, 0.6)
}
