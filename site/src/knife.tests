// What must hold of the knife, on drawn faces and paths. These go the other way from the knife:
// from each sample to where it's seen.
import math { tau }
import random { Rng }
import ./blade { Blade }
import ./calendar { Day }
import ./carving { Carving }
import ./face { Cut }
import ./form
import ./grid { Sample, sample_count }
import ./helpers { month_of }
import ./look { fresh_oval }
import ./stencils { Stencil }
import ./stroke { Stroke }
import ./surface { Surface }
import ./vector { Vector }

// A pumpkin as it's seen on some day. `flesh` has each sample that's in view, and its place.
data Sitter {
  carving: Carving,
  surface: Surface?,
  flesh: List<(Sample, Vector)>,
  oval: List<Vector>,
}

fn sitter_of(face: [Cut], day: Day) -> Sitter {
  var month = month_of(face)
  month.turn_to(day)
  (carving, pose) = (month.entry().carving.value, month.entry().evening)
  samples = List<Sample>
    .filled_by(sample_count, it => it)
    .filter(it => carving.shell.flesh[it] and form.silhouette_inset(form.place_of(it)) > 0.0)
  Sitter {
    carving,
    surface: if day == 0 { none } else { some(month.surface()) },
    flesh: samples.map(it => (it, pose.flesh.mesh.pin(form.place_of(it)).place_in(pose.shape))),
    oval: fresh_oval.points.map(it => pose.flesh.mesh.pin(it).place_in(pose.shape)),
  }
}

// The longest move that a hand makes, from a crawl to a jump from corner to corner.
const paces = [0.7, 1.0, 1.9, 3.0, 7.0, 1000.0]

fn Sitter.drag(self, corners: [Vector], blade: Blade, pace: F64) -> Stroke {
  var stroke = Stroke(corners[0], blade: blade)
  for i in 1..corners.size {
    span = corners[i] - corners[i - 1]
    count = (span.length() / pace).ceil().to_int_clamped()
    for left in reverse 0..count {
      stroke.extend(corners[i] - span * (F64(left) / F64(count)), @surface)
    }
  }

  stroke.release(@surface)
  stroke
}

// Where the flesh is seen that these cuts would leave.
fn Sitter.left_by(self, cuts: [Cut]) -> List<Vector> {
  var after = copy @carving
  _ = after.cut(cuts)
  @flesh.filter(it => after.shell.flesh[it.0]).map(it => it.1)
}

fn is_inside(place: Vector, ring: [Vector]) -> Bool {
  var is_in = false
  for i, from in ring {
    to = ring[(i + 1) % ring.size]
    if (from.y < place.y) == (to.y < place.y) { continue }
    if ((to - from).across(place - from) > 0.0) == (from.y < to.y) { is_in = not is_in }
  }

  is_in
}

fn distance_to(place: Vector, path: [Vector]) -> F64 {
  var nearest = 1e9
  for i in 1..path.size {
    nearest = min(nearest, place.distance_to_segment(path[i - 1], path[i]))
  }

  nearest
}

// How far a place is inside the dashed oval. It's negative outside.
fn Sitter.inset(self, place: Vector) -> F64 {
  distance = distance_to(place, @oval + @oval[..1])
  if is_inside(place, @oval) { distance } else { -distance }
}

fn heading(turns: F64) -> Vector { Vector { x: (tau * turns).cos(), y: (tau * turns).sin() } }

// The corners of a piece that's well inside the oval.
fn Sitter.some_piece(self, edit rng: Rng) -> List<Vector> {
  loop {
    middle = Vector { x: 100.0 + 430.0 * rng.float(), y: 150.0 + 320.0 * rng.float() }
    (count, turn) = (3 + rng.below(4), rng.float())
    corners = List.filled_by(count, i => {
      middle + heading(turn + F64(i) / F64(count)) * (12.0 + 30.0 * rng.float())
    })

    if corners.all(corner => @inset(corner) > 25.0) { return corners }
  }
}

// Strokes that only just meet, at some of the corners. Each runs either way, and may turn sharply
// back where it meets the next.
fn strokes_round(corners: [Vector], edit rng: Rng) -> List<List<Vector>> {
  var strokes = List<List<Vector>>(), path: List<Vector> = corners[..1]
  for i, corner in corners[1..] + corners[..1] {
    path.push(corner)
    if i < corners.size - 1 and rng.below(3) == 0 { continue }
    if rng.below(2) == 0 {
      back = (path[path.size - 2] - corner).direction()
      path.push(corner + back.turned_by(heading(0.2 * (rng.float() - 0.5))) * 10.0)
    }

    strokes.push(if rng.below(2) == 0 { path } else { path.reversed() })
    path = [corner]
  }

  strokes
}

test "strokes that go right round a piece drop it, at any speed and with any blade" {
  set_time_limit(120s)
  sitter = each(sitter_of([], 0), sitter_of(Stencil.classic.cuts(), 0), sitter_of([], 14))
  var rng = random.new(1)
  for _ in 0..150 {
    (corners, blade) =
      (sitter.some_piece(edit rng), [Blade.fine, :fine, :regular, :broad][rng.below(4)])
    cuts = strokes_round(corners, edit rng)
      .flat_map(path => sitter.drag(path, blade, paces[rng.below(paces.size)]).cuts)
    expect not sitter.left_by(cuts).any(place => is_inside(place, corners))
  }
}
