// The pumpkin as the knife meets it on some day. This finds the flesh that's under a path in the
// picture, and where that lay on Halloween.
import ./blade { Blade }
import ./calendar { Day }
import ./carving { samples_around }
import ./cells { Owners }
import ./face { Cut }
import ./form { place_of, spacing }
import ./grid { Sample }
import ./line { Line }
import ./mesh { Mesh, corner_offsets, corner_weights, no_patch, patch_size, squares_across_patch }
import ./vector { Vector }

// On Halloween it's fresh, and all of the flesh is seen just where it lies.
pub type Surface = fresh | sagged(Frozen<Tiling>)

pub fn Surface.in_november(day: Day, mesh: Mesh, shape: [Vector]) -> Surface {
  tiles = mesh.patches.map(patch => {
    [a, b, c, d] = patch.nodes
    Tile(patch.origin, [shape[a], shape[b], shape[c], shape[d]])
  })

  :sagged(Frozen.of(Tiling { day, tiles, owners: mesh.owners }))
}

pub fn Surface.day(self) -> Day {
  if self is :sagged(tiling) { tiling.day } else { 0 }
}

// The paths through the flesh that are seen under a path in the picture.
pub fn Surface.under(self, path: [Vector], blade: Blade) -> List<List<Vector>> {
  if self is :sagged(tiling) { tiling.under(path, blade) } else { [path] }
}

// The samples that a cut has to leave alone, given the path that it was found under.
pub fn Surface.spared_by(self, cut: Cut, path: [Vector]) -> List<Sample> {
  if self is :sagged(tiling) and not cut.blade.shaves() {
    tiling.sagged_away(cut, path)
  } else {
    []
  }
}

// Where a patch's top left corner was on Halloween, and where its four corners are now. All of it
// is within `reach` of `middle`, and so is a fringe of one square round it.
pub data Tile { origin: Vector, corners: [Vector; 4], middle: Vector = Vector {}, reach: F64 = 0.0 }

fn Tile.new(origin: Vector, corners: [Vector; 4]) -> Tile {
  var tile = Tile { origin, corners }
  center = origin + corner_offsets[3] / 2.0
  tile.middle = tile.seen(center)
  for offset in corner_offsets {
    beyond = center + (origin + offset - center) * (1.0 + 2.0 * spacing / patch_size)
    tile.reach = max(tile.reach, (tile.seen(beyond) - tile.middle).length())
  }

  tile
}

// Where a place of Halloween's is now. It goes as a pin does, and so as the edges that are drawn.
fn Tile.seen(self, place: Vector) -> Vector {
  [a, b, c, d] = corner_weights(place - @origin)
  @corners[0] * a + @corners[1] * b + @corners[2] * c + @corners[3] * d
}

// The tile of each patch on a day in November.
pub data Tiling { day: Day, tiles: List<Tile>, owners: Owners }

// A square of the grid is looked at in quarters, between its middle and each of its sides. They're
// too small to bend, and each has just one owner, even if the square is split.
const quarters: List<[Vector; 3]> = [
  [Vector {}, Vector { x: spacing }, square_middle],
  [Vector { x: spacing }, Vector { x: spacing, y: spacing }, square_middle],
  [Vector { x: spacing, y: spacing }, Vector { y: spacing }, square_middle],
  [Vector { y: spacing }, Vector {}, square_middle],
]

const square_middle = Vector { x: spacing / 2.0, y: spacing / 2.0 }

// A line in the flesh, and how many moves along the path it begins.
data Part { start: F64, line: Line }

// Every patch is asked, so where flesh overlaps, both layers are found. Each path that's found runs
// on for as long as the flesh does, and ends in the air, so a loop leaves no thread uncut.
fn Tiling.under(self, path: [Vector], blade: Blade) -> List<List<Vector>> {
  (first, last) = (path[0], path[path.size - 1])
  var spread = 0.0, parts = List<Part>()
  for place in path { spread = max(spread, place.distance_to_segment(first, last)) }
  for patch, tile in @tiles {
    if tile.middle.distance_to_segment(first, last) <= tile.reach + spread {
      parts.append(@parts_in(patch, path, blade))
    }
  }

  var found = List<List<Vector>>()
  for Part { line, .. } in parts.sorted_by(it => it.start) {
    at = found.find_last_where(it => (it[it.size - 1] - line.from).length() < 1e-6)
    if at is some(joined) { found[joined].push(line.to) } else { found.push([line.from, line.to]) }
  }

  found
}

// Only a patch's own cells count. The rest of its place in the lattice may belong to the other side
// of a cut, which has gone its own way.
fn Tiling.parts_in(self, patch: Int, path: [Vector], blade: Blade) -> List<Part> {
  // A patch's cells reach one square past its flesh, which isn't far enough for a blade that
  // shaves.
  fringe = if blade.shaves() { 1 } else { 0 }
  tile = @tiles[patch]
  var parts = List<Part>()
  for row in -fringe..squares_across_patch + fringe {
    for column in -fringe..squares_across_patch + fringe {
      square = tile.origin + Vector { x: F64(column), y: F64(row) } * spacing
      for [a, b, c] in quarters {
        if @is_owned(square + (a + b + c) / 3.0, patch, F64(fringe) * spacing) {
          parts.append(tile.parts_in([square + a, square + b, square + c], path))
        }
      }
    }
  }

  parts
}

// Whether a place is in a patch's own cells, or in the air within `fringe` of them.
fn Tiling.is_owned(self, place: Vector, patch: Int, fringe: F64) -> Bool {
  owner = @owners.at(place)
  if owner != no_patch { return owner == patch }
  steps = [-fringe, 0.0, fringe]
  steps.any(x => steps.any(y => @owners.at(place + Vector { x, y }) == patch))
}

fn Tile.parts_in(self, triangle: [Vector; 3], path: [Vector]) -> List<Part> {
  [a, b, c] = triangle
  corner = @seen(a)
  (to_b, to_c) = (@seen(b) - corner, @seen(c) - corner)
  area = to_b.across(to_c)
  if area == 0.0 { return [] }

  // The x and y of these say how far toward b and c each place is.
  local =
    path.map(it => Vector { x: (it - corner).across(to_c), y: to_b.across(it - corner) } / area)
  var parts = List<Part>()
  for i in 1..local.size {
    move = Line { from: local[i - 1], to: local[i] }
    (first, last) = shares_in_triangle(move) else continue
    (from, to) = (move.at(first), move.at(last))
    line = Line {
      from: a + (b - a) * from.x + (c - a) * from.y,
      to: a + (b - a) * to.x + (c - a) * to.y,
    }

    parts.push(Part { start: F64(i - 1) + first, line })
  }

  parts
}

// How far along a move it enters and leaves the triangle of (0, 0), (1, 0) and (0, 1).
fn shares_in_triangle(move: Line) -> (F64, F64)? {
  Line { from, to } = move
  var first = 0.0, last = 1.0
  for (start, end) in [(from.x, to.x), (from.y, to.y), (1.0 - from.x - from.y, 1.0 - to.x - to.y)] {
    if start < 0.0 and end < 0.0 { return none }
    if start < 0.0 { first = max(first, start / (start - end)) }
    if end < 0.0 { last = min(last, start / (start - end)) }
  }

  if first < last { (first, last) } else { none }
}

// Flesh may be seen this much further from the knife than it lay from the cut, and still be cut.
// Stretching alone hardly ever moves it so far.
const give = 2.5

// The samples that a cut would take, or whose edges it would move, though they're no longer seen by
// the path that it was found under. Air counts too, since an edge is drawn between flesh and air.
fn Tiling.sagged_away(self, cut: Cut, path: [Vector]) -> List<Sample> {
  samples_around(cut).filter(sample => {
    apart = cut.distance_to(sample)
    limit = max(apart, cut.blade.radius) + give
    apart < cut.blade.radius + spacing
      and @places_of(sample).any(seen => seen.distance_to_path(path) > limit)
  })
}

// Where each cell that has a sample for a corner shows it. Flesh has just one place, but air that
// lay between two lips has gone with both.
fn Tiling.places_of(self, sample: Sample) -> List<Vector> {
  place = place_of(sample)
  toward_cells
    .map(step => @owners.at(place + step))
    .filter(patch => patch != no_patch)
    .map(patch => @tiles[patch].seen(place))
}

// A step from a sample into each of the eight quarters that meet there.
const toward_cells: List<Vector> = [Vector { x: 1.0, y: 0.5 }, Vector { x: 0.5, y: 1.0 }].flat_map(
  step => [step, step.turned_left(), -step, -step.turned_left()]
)
