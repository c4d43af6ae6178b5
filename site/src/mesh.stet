// Divides the flesh into square patches, which are what bend and stretch. A patch is much wider
// than a cut, so where a cut crosses one, each side gets a patch of its own and is free to pull
// away.
import ./form { place_of, sample_under, spacing }
import ./grid { Sample, column_of, columns, row_of, sample_at, sample_count }
import ./shell { Mask }
import ./vector { Vector }

// A square of the grid is named by the sample at its top left corner.
const squares_across_patch = 5
pub const patch_size = F64(squares_across_patch) * spacing
pub const no_patch = -1

// Where a patch's corners are from its top left one, in the order that they're always listed.
pub const corner_offsets = [
  Vector {},
  Vector { x: patch_size },
  Vector { y: patch_size },
  Vector { x: patch_size, y: patch_size },
]

pub data Patch {
  origin: Vector,
  nodes: [Int; 4],
  squares: List<Sample>,
  // The flesh at the corners of those squares. A sample counts once for each square that it's in.
  samples: List<Sample>,
}

pub fn Patch.middle(self) -> Vector { @origin + corner_offsets[3] / 2.0 }

// How much of the patch is flesh, from 0 to 1.
pub fn Patch.fullness(self) -> F64 {
  F64(@squares.size) / F64(squares_across_patch * squares_across_patch)
}

// Where each node of a mesh is.
pub type Shape = List<Vector>

pub type Mesh {
  pub readonly patches: List<Patch>,
  // The shape on the night that it's carved.
  pub readonly fresh: Shape,
  // The patch that each square of the grid belongs to, or `no_patch`.
  pub readonly owners: List<Int>,
}

pub fn Mesh.new(solid: Mask) -> Mesh {
  var patches = List<Patch>(), owners = List.filled(sample_count, no_patch)
  for square in 0..sample_count {
    if owners[square] == no_patch and holds_flesh(solid, square) {
      patches.push(grow_patch(solid, edit owners, square, patches.size))
    }
  }

  // Corner c of patch p is numbered 4p + c. Corners that are joined become one node.
  leaders = join_corners(solid, patches, owners)
  var fresh = List<Vector>(), nodes = Map<Int, Int>()
  for index, edit patch in patches {
    for corner in 0..4 {
      node = nodes.get_or_insert(leader_of(leaders, 4 * index + corner), fresh.size)
      if node == fresh.size { fresh.push(patch.origin + corner_offsets[corner]) }
      patch.nodes[corner] = node
    }
  }

  Mesh { patches, fresh, owners }
}

fn holds_flesh(solid: Mask, square: Sample) -> Bool {
  if square + columns + 1 >= sample_count { return false }
  corners_of(square).any(corner => solid[corner])
}

fn corners_of(square: Sample) -> [Sample; 4] {
  [square, square + 1, square + columns, square + columns + 1]
}

// Two squares are joined if there's flesh at either end of the side that they share.
fn joins_right(solid: Mask, square: Sample) -> Bool {
  solid[square + 1] or solid[square + columns + 1]
}

fn joins_below(solid: Mask, square: Sample) -> Bool {
  solid[square + columns] or solid[square + columns + 1]
}

// Gathers all the squares that are joined to one, without leaving its place in the lattice.
fn grow_patch(solid: Mask, edit owners: [Int], first: Sample, index: Int) -> Patch {
  last = squares_across_patch - 1
  var squares = List<Sample>(), waiting: List<Sample> = [first]
  while waiting.pop() is some(square) {
    if owners[square] != no_patch { continue }
    owners[square] = index
    squares.push(square)
    (across, down) = within_patch(square)
    if across > 0 and joins_right(solid, square - 1) { waiting.push(square - 1) }
    if across < last and joins_right(solid, square) { waiting.push(square + 1) }
    if down > 0 and joins_below(solid, square - columns) { waiting.push(square - columns) }
    if down < last and joins_below(solid, square) { waiting.push(square + columns) }
  }

  (left, above) = within_patch(first)
  origin = place_of(sample_at(column_of(first) - left, row_of(first) - above))
  samples = squares.flat_map(square => corners_of(square).filter(corner => solid[corner]))
  Patch { origin, nodes: [0; 4], squares, samples }
}

fn within_patch(square: Sample) -> (Int, Int) {
  (column_of(square) % squares_across_patch, row_of(square) % squares_across_patch)
}

// Patches that are joined across a side share the corners at its ends. This is a union-find.
fn join_corners(solid: Mask, patches: [Patch], owners: [Int]) -> List<Int> {
  var leaders = List.filled_by(4 * patches.size, corner => corner)
  for index, patch in patches {
    for square in patch.squares {
      (right, below) = (owners[square + 1], owners[square + columns])
      if right != index and joins_right(solid, square) {
        join(edit leaders, 4 * index + 1, 4 * right)
        join(edit leaders, 4 * index + 3, 4 * right + 2)
      }

      if below != index and joins_below(solid, square) {
        join(edit leaders, 4 * index + 2, 4 * below)
        join(edit leaders, 4 * index + 3, 4 * below + 1)
      }
    }
  }

  leaders
}

fn join(edit leaders: [Int], a: Int, b: Int) {
  (first, second) = (leader_of(leaders, a), leader_of(leaders, b))
  leaders[first] = second
}

fn leader_of(leaders: [Int], corner: Int) -> Int {
  var leader = corner
  while leaders[leader] != leader { leader = leaders[leader] }
  leader
}

// Cuts only ever divide a patch or take from it. So each patch of a later mesh is a part of one of
// these, and this returns which.
pub fn Mesh.source_of(self, later: Patch) -> Int { @owners[later.squares[0]] }

// Takes a value for each of this mesh's nodes, such as its place, and gives each node of a later
// mesh the value of the one that it came from.
pub fn Mesh.hand_on(self, values: [Vector], later: Mesh) -> List<Vector> {
  var handed_on = List.filled(later.fresh.size, Vector {})
  for patch in later.patches {
    source = @patches[@source_of(patch)]
    for corner in 0..4 {
      handed_on[patch.nodes[corner]] = values[source.nodes[corner]]
    }
  }

  handed_on
}

// A point that's stuck in the flesh, and moves with it.
pub data Pin { nodes: [Int; 4], weights: [F64; 4] }

// The place has to be in the flesh, or on its outline.
pub fn Mesh.pin(self, place: Vector) -> Pin {
  patch = @patches[@owners[sample_under(place)]]
  Vector { x, y, .. } = (place - patch.origin) / patch_size
  Pin { nodes: patch.nodes, weights: [(1.0 - x) * (1.0 - y), x * (1.0 - y), (1.0 - x) * y, x * y] }
}

pub fn Pin.place_in(self, shape: [Vector]) -> Vector {
  var place = Vector {}
  for corner in 0..4 { place += shape[@nodes[corner]] * @weights[corner] }
  place
}
