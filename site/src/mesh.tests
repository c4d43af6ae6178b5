import math { tau }
import ./blade { Blade }
import ./face { Cut, Spot }
import ./helpers { carved, cut_with, mixed_scribble, path, scribble }
import ./stencils { Stencil }

fn shared_nodes(mesh: Mesh, a: Vector, b: Vector) -> Int {
  mesh.pin(a).nodes.count(node => mesh.pin(b).nodes.has(node))
}

test "the two sides of a slit share no node, even inside one square of the lattice" {
  (above, below) = (Vector { x: 307.0, y: 301.0 }, Vector { x: 307.0, y: 314.0 })
  expect shared_nodes(Mesh(carved([]).cells()), above, below) == 4
  expect shared_nodes(Mesh(carved(path([(200, 307), (400, 307)])).cells()), above, below) == 0
}

type Shift = Int where 0 <= it < 60

test "a slit's two lips share no node, with any blade and however it lies on the grid" (
  x: Shift,
  y: Shift,
  turn: Shift,
) {
  angle = tau * F64(turn) / 120.0
  along = Vector { x: angle.cos(), y: angle.sin() }
  middle = Vector { x: 280.0 + F64(x), y: 260.0 + F64(y) }
  (from, to) = (Spot.nearest(middle - along * 100.0), Spot.nearest(middle + along * 100.0))
  carving = carved([Cut { from, to, blade: each(Blade.all) }])
  mesh = Mesh(carving.cells())

  // The two lips meet at its ends.
  lips = carving.outlines()[1].points.filter(point => (point - middle).length() < 60.0)
  nodes_on = [1.0, -1.0].map(side => {
    lip = lips.filter(it => (to.place() - from.place()).across(it - from.place()) * side > 0.0)
    lip.flat_map(point => mesh.pin(point).nodes)
  })

  expect nodes_on[0].size > 0 and nodes_on[1].size > 0
  expect not nodes_on[0].any(node => nodes_on[1].has(node))
}

test "flesh that's side by side shares the nodes between" {
  mesh = Mesh(carved([]).cells())
  expect shared_nodes(mesh, Vector { x: 299.0, y: 307.0 }, Vector { x: 301.0, y: 307.0 }) == 2
  expect shared_nodes(mesh, Vector { x: 307.0, y: 299.0 }, Vector { x: 307.0, y: 301.0 }) == 2
}

test "every point of every outline can be pinned, and starts where it was" {
  carving = carved(cut_with(each(Blade.all), each(Stencil.all).cuts()))
  mesh = Mesh(carving.cells())
  for outline in carving.outlines() {
    expect outline.points.all(
      point => (mesh.pin(point).place_in(mesh.fresh) - point).length() < 1e-9
    )
  }
}

// A patch that shared no side with the rest would drift away, although its flesh is attached.
test "the mesh of any drawn face is all in one piece" (seed: u32) {
  mesh = Mesh(carved(each(scribble(seed), mixed_scribble(seed))).cells())
  var is_held = List.filled(mesh.fresh.size, false), loose = copy mesh.patches
  for node in loose[0].nodes { is_held[node] = true }
  while loose.find_where(patch => patch.nodes.count(node => is_held[node]) >= 2) is some(next) {
    for node in loose.remove(next).nodes { is_held[node] = true }
  }

  expect loose.size == 0
}

test "more cuts move none of the flesh that stays, however the mesh lay" (first: u32, second: u32) {
  (start, more) = each(
    (scribble(first), scribble(second)),
    (cut_with(:fine, scribble(first)), mixed_scribble(second)),
  )
  (before, after) = (carved(start), carved(start + more))
  (earlier, later) = (Mesh(before.cells()), Mesh(after.cells()))
  shape = List.filled_by(earlier.fresh.size, node => Vector { x: F64(node * node % 97) })
  handed_on = earlier.hand_on(shape, later)
  for outline in after.outlines() {
    expect outline.points.all(
      it => later.pin(it).place_in(handed_on) == earlier.pin(it).place_in(shape)
    )
  }
}
