import ./helpers { carved, path, scribble }
import ./stencils { Stencil }

fn shared_nodes(mesh: Mesh, a: Vector, b: Vector) -> Int {
  mesh.pin(a).nodes.count(node => mesh.pin(b).nodes.has(node))
}

test "the two sides of a slit share no node, even inside one square of the lattice" {
  (above, below) = (Vector { x: 307.0, y: 301.0 }, Vector { x: 307.0, y: 314.0 })
  expect shared_nodes(Mesh(carved([]).solid()), above, below) == 4
  expect shared_nodes(Mesh(carved(path([(200, 307), (400, 307)])).solid()), above, below) == 0
}

test "flesh that's side by side shares the nodes between" {
  mesh = Mesh(carved([]).solid())
  expect shared_nodes(mesh, Vector { x: 299.0, y: 307.0 }, Vector { x: 301.0, y: 307.0 }) == 2
  expect shared_nodes(mesh, Vector { x: 307.0, y: 299.0 }, Vector { x: 307.0, y: 301.0 }) == 2
}

test "every point of every outline can be pinned, and starts where it was" {
  carving = carved(each(Stencil.all).cuts())
  mesh = Mesh(carving.solid())
  for outline in carving.outlines() {
    expect outline.points.all(
      point => (mesh.pin(point).place_in(mesh.fresh) - point).length() < 1e-9
    )
  }
}

// A patch that shared no side with the rest would drift away, although its flesh is attached.
test "the mesh of any drawn face is all in one piece" (seed: u32) {
  mesh = Mesh(carved(scribble(seed)).solid())
  var is_held = List.filled(mesh.fresh.size, false), loose = copy mesh.patches
  for node in loose[0].nodes { is_held[node] = true }
  while loose.find_where(patch => patch.nodes.count(node => is_held[node]) >= 2) is some(next) {
    for node in loose.remove(next).nodes { is_held[node] = true }
  }

  expect loose.size == 0
}

test "more cuts move none of the flesh that stays, however the mesh lay" (first: u32, second: u32) {
  (before, after) = (carved(scribble(first)), carved(scribble(first) + scribble(second)))
  (earlier, later) = (Mesh(before.solid()), Mesh(after.solid()))
  shape = List.filled_by(earlier.fresh.size, node => Vector { x: F64(node * node % 97) })
  handed_on = earlier.hand_on(shape, later)
  for outline in after.outlines() {
    expect outline.points.all(
      it => later.pin(it).place_in(handed_on) == earlier.pin(it).place_in(shape)
    )
  }
}
