// Divides the flesh into square patches, which are what bend and stretch. A patch is much wider
// than a cut, so where a cut crosses one, each side gets a patch of its own and is free to pull
// away.
import ./cells { Cell, Cells, Owners, cell_count, square_of }
import ./form { place_of, spacing }
import ./grid { Sample, column_of, row_of, sample_at }
import ./vector { Vector }

pub const squares_across_patch = 5
pub const patch_size = F64(squares_across_patch) * spacing
pub const no_patch = -1

// Where a patch's corners are from its top left one, in the order that they're always listed.
pub const corner_offsets = [
  Vector {},
  Vector { x: patch_size },
  Vector { y: patch_size },
  Vector { x: patch_size, y: patch_size },
]

pub data Patch {
  origin: Vector,
  nodes: [Int; 4],
  cells: List<Cell>,
  // How many squares of the grid those add up to.
  area: F64,
  // The flesh at their corners. A sample counts once for each cell that it's in.
  samples: List<Sample>,
}

pub fn Patch.middle(self) -> Vector { @origin + corner_offsets[3] / 2.0 }

// How much of the patch is flesh, from 0 to 1.
pub fn Patch.fullness(self) -> F64 { @area / F64(squares_across_patch * squares_across_patch) }

// Where each node of a mesh is.
pub type Shape = List<Vector>

pub type Mesh {
  pub readonly patches: List<Patch>,
  // The shape on the night that it's carved.
  pub readonly fresh: Shape,
  // Where there's no flesh, it's `no_patch`.
  pub readonly owners: Owners,
}

pub fn Mesh.new(cells: Cells) -> Mesh {
  var patches = List<Patch>(), owners = List.filled(cell_count, no_patch)
  for cell in 0..cell_count {
    if owners[cell] == no_patch and cells.holds_flesh(cell) {
      patches.push(grow_patch(cells, edit owners, cell, patches.size))
    }
  }

  // Corner c of patch p is numbered 4p + c. Corners that are joined become one node.
  leaders = join_corners(cells, patches, owners)
  var fresh = List<Vector>(), nodes = Map<Int, Int>()
  for index, edit patch in patches {
    for corner in 0..4 {
      node = nodes.get_or_insert(leader_of(leaders, 4 * index + corner), fresh.size)
      if node == fresh.size { fresh.push(patch.origin + corner_offsets[corner]) }
      patch.nodes[corner] = node
    }
  }

  Mesh { patches, fresh, owners: cells.owners(owners) }
}

// Gathers all the cells that are joined to one, without leaving its place in the lattice.
fn grow_patch(cells: Cells, edit owners: [Int], first: Cell, index: Int) -> Patch {
  last = squares_across_patch - 1
  var gathered = List<Cell>(), waiting: List<Cell> = [first]
  while waiting.pop() is some(cell) {
    if owners[cell] != no_patch { continue }
    owners[cell] = index
    gathered.push(cell)
    (across, down) = within_patch(square_of(cell))
    if across > 0 and cells.joined_across(cell, :left) is some(next) { waiting.push(next) }
    if across < last and cells.joined_across(cell, :right) is some(next) { waiting.push(next) }
    if down > 0 and cells.joined_across(cell, :top) is some(next) { waiting.push(next) }
    if down < last and cells.joined_across(cell, :bottom) is some(next) { waiting.push(next) }
  }

  square = square_of(first)
  (left, above) = within_patch(square)
  Patch {
    origin: place_of(sample_at(column_of(square) - left, row_of(square) - above)),
    nodes: [0; 4],
    cells: gathered,
    area: gathered.sum(cell => if cells.is_half(cell) { 0.5 } else { 1.0 }),
    samples: gathered.flat_map(cell => cells.flesh_in(cell)),
  }
}

fn within_patch(square: Sample) -> (Int, Int) {
  (column_of(square) % squares_across_patch, row_of(square) % squares_across_patch)
}

// Patches that are joined across a side share the corners at its ends. This is a union-find.
fn join_corners(cells: Cells, patches: [Patch], owners: [Int]) -> List<Int> {
  var leaders = List.filled_by(4 * patches.size, corner => corner)
  for index, patch in patches {
    for cell in patch.cells {
      if cells.joined_across(cell, :right) is some(right) and owners[right] != index {
        join(edit leaders, 4 * index + 1, 4 * owners[right])
        join(edit leaders, 4 * index + 3, 4 * owners[right] + 2)
      }

      if cells.joined_across(cell, :bottom) is some(below) and owners[below] != index {
        join(edit leaders, 4 * index + 2, 4 * owners[below])
        join(edit leaders, 4 * index + 3, 4 * owners[below] + 1)
      }
    }
  }

  leaders
}

fn join(edit leaders: [Int], a: Int, b: Int) {
  (first, second) = (leader_of(leaders, a), leader_of(leaders, b))
  leaders[first] = second
}

fn leader_of(leaders: [Int], corner: Int) -> Int {
  var leader = corner
  while leaders[leader] != leader { leader = leaders[leader] }
  leader
}

// Cuts only ever divide a patch or take from it. So each patch of a later mesh is a part of one of
// these, and this returns which.
pub fn Mesh.source_of(self, later: Patch) -> Int {
  // If its first square was split, it came from the half that's toward its flesh.
  middle = place_of(square_of(later.cells[0])) + Vector { x: spacing, y: spacing } / 2.0
  @owners.at((middle + place_of(later.samples[0])) / 2.0)
}

// Takes a value for each of this mesh's nodes, such as its place, and gives each node of a later
// mesh the value of the one that it came from.
pub fn Mesh.hand_on(self, values: [Vector], later: Mesh) -> List<Vector> {
  var handed_on = List.filled(later.fresh.size, Vector {})
  for patch in later.patches {
    source = @patches[@source_of(patch)]
    for corner in 0..4 {
      handed_on[patch.nodes[corner]] = values[source.nodes[corner]]
    }
  }

  handed_on
}

// A point that's stuck in the flesh, and moves with it.
pub data Pin { nodes: [Int; 4], weights: [F64; 4] }

// The place has to be in the flesh, or on its outline.
pub fn Mesh.pin(self, place: Vector) -> Pin {
  patch = @patches[@owners.at(place)]
  Pin { nodes: patch.nodes, weights: corner_weights(place - patch.origin) }
}

// How much a place goes by each corner of its patch, if it's this far from the top left one.
pub fn corner_weights(offset: Vector) -> [F64; 4] {
  Vector { x, y, .. } = offset / patch_size
  [(1.0 - x) * (1.0 - y), x * (1.0 - y), (1.0 - x) * y, x * y]
}

pub fn Pin.place_in(self, shape: [Vector]) -> Vector {
  var place = Vector {}
  for corner in 0..4 { place += shape[@nodes[corner]] * @weights[corner] }
  place
}
