// The pumpkin as the knife meets it on a day in November. This finds the flesh that's under a line
// in the picture, and where that lay on Halloween.
import ./blade { Blade }
import ./calendar { Day }
import ./cells { Owners }
import ./form { spacing }
import ./mesh { Mesh, corner_offsets, no_patch, patch_size }
import ./vector { Vector }

// Unlike a cut, it may lie off the pumpkin.
pub data Line { from: Vector, to: Vector }

pub fn Line.at(self, share: F64) -> Vector { @from + (@to - @from) * share }

pub fn Line.mirrored(self) -> Line {
  width = F64(form.width)
  Line { from: Vector { ..@from, x: width - @from.x }, to: Vector { ..@to, x: width - @to.x } }
}

// Where a patch's top left corner was on Halloween, and where its four corners are now.
pub data Tile { origin: Vector, corners: [Vector; 4] }

pub data Surface { day: Day, tiles: List<Tile>, owners: Owners }

pub fn Surface.new(day: Day, mesh: Mesh, shape: [Vector]) -> Surface {
  tiles = mesh.patches.map(patch => {
    [a, b, c, d] = patch.nodes
    Tile { origin: patch.origin, corners: [shape[a], shape[b], shape[c], shape[d]] }
  })

  Surface { day, tiles, owners: mesh.owners }
}

// A patch is painted as these two triangles.
const triangles = [[0, 1, 3], [0, 3, 2]]

// Every patch is asked, so where flesh overlaps, both layers are found. The lines join up wherever
// the flesh does, and otherwise run on until they're in the air, so a loop leaves no thread uncut.
pub fn Surface.under(self, line: Line, blade: Blade) -> List<Line> {
  // A patch's cells reach one square past its flesh, and Broad can shave it from further than that.
  fringe = max(blade.radius - spacing, 0.0)
  var found = List<Line>()
  for patch, tile in @tiles {
    for triangle in triangles {
      if tile.under(triangle, line, fringe) is some(part) {
        found.append(@owned_by(patch, part, fringe))
      }
    }
  }

  found
}

// The triangle is carried on for `fringe` beyond the patch's sides.
fn Tile.under(self, triangle: [Int; 3], line: Line, fringe: F64) -> Line? {
  [a, b, c] = triangle
  (to_b, to_c) = (@corners[b] - @corners[a], @corners[c] - @corners[a])
  area = to_b.across(to_c)
  if area == 0.0 { return none }

  // The x and y of these say how far toward b and c the line's ends are.
  (from, to) = (line.from - @corners[a], line.to - @corners[a])
  local = Line {
    from: Vector { x: from.across(to_c), y: to_b.across(from) } / area,
    to: Vector { x: to.across(to_c), y: to_b.across(to) } / area,
  }

  // It's in the triangle while it has a positive share of all three corners.
  var first = 0.0, last = 1.0
  for (corner, at_start, at_end) in [
    (b, local.from.x, local.to.x),
    (c, local.from.y, local.to.y),
    (a, 1.0 - local.from.x - local.from.y, 1.0 - local.to.x - local.to.y),
  ] {
    // Corners 1 and 2 face the diagonal, where the other triangle takes over.
    slack = if corner is 1 | 2 { 0.0 } else { fringe / patch_size }
    (start, end) = (at_start + slack, at_end + slack)
    if start < 0.0 and end < 0.0 { return none }
    if start < 0.0 { first = max(first, start / (start - end)) }
    if end < 0.0 { last = min(last, start / (start - end)) }
  }

  if first >= last { return none }
  Line { from: @as_carved(triangle, local.at(first)), to: @as_carved(triangle, local.at(last)) }
}

fn Tile.as_carved(self, triangle: [Int; 3], local: Vector) -> Vector {
  [a, b, c] = triangle
  @origin
    + corner_offsets[a] * (1.0 - local.x - local.y)
    + corner_offsets[b] * local.x
    + corner_offsets[c] * local.y
}

// The parts of a line that are in a patch's own cells, or in the air within `fringe` of them. The
// rest of its place in the lattice may belong to the other side of a cut, which has gone its own
// way.
fn Surface.owned_by(self, patch: Int, line: Line, fringe: F64) -> List<Line> {
  shares = (crossings(line.from.x, line.to.x) + crossings(line.from.y, line.to.y)).sorted()
  var parts = List<Line>(), start = 0.0
  for end in shares + [1.0] {
    part = Line { from: line.at(start), to: line.at(end) }
    start = end
    if part.from == part.to or not @is_owned(part.at(0.5), patch, fringe) { continue }
    if parts.last()?.to == part.from {
      parts[parts.size - 1].to = part.to
    } else {
      parts.push(part)
    }
  }

  parts
}

fn Surface.is_owned(self, place: Vector, patch: Int, fringe: F64) -> Bool {
  owner = @owners.at(place)
  if owner != no_patch { return owner == patch }
  steps = [-fringe, 0.0, fringe]
  steps.any(x => steps.any(y => @owners.at(place + Vector { x, y }) == patch))
}

// The shares of the way from one number to another at which it passes a line of the grid.
fn crossings(from: F64, to: F64) -> List<F64> {
  var shares = List<F64>(), at = ((min(from, to) / spacing).floor() + 1.0) * spacing
  while at < max(from, to) {
    shares.push((at - from) / (to - from))
    at += spacing
  }

  shares
}
