// What must hold of any stroke, tried on drawn faces and paths with no page. These go the other way
// from the knife: from each sample to where it's seen. Their geometry is their own, so that one
// slip can't change both the knife and its check.
import json
import math { tau }
import random { Rng }
import ./blade { Blade }
import ./carving { Carving }
import ./face { Cut, Spot }
import ./form
import ./grid { Sample, neighbors, sample_count }
import ./helpers { Aged, aged, cut_with, digest, drawn, mixed_scribble, path, scribble }
import ./look { fresh_oval }
import ./outline { Outline }
import ./rim { meets_rim }
import ./stencils { Stencil }
import ./vector { Vector }

// A pumpkin to try the knife on. `places` has each sample of flesh that's in view, and where.
data Sitter { pumpkin: Aged, places: Map<Sample, Vector>, oval: List<Vector> }

fn Sitter.new(pumpkin: Aged) -> Sitter {
  samples = List<Sample>
    .filled_by(sample_count, it => it)
    .filter(
      it => pumpkin.carving.shell.flesh[it] and form.silhouette_inset(form.place_of(it)) > 0.0
    )
  Sitter {
    pumpkin,
    places: Map.of(samples, it => (it, pumpkin.seen(form.place_of(it)))),
    oval: fresh_oval.points.map(it => pumpkin.seen(it)),
  }
}

const sitter_count = 10

// Most have lips that were close on Halloween, and have since sagged apart or slid along.
fn sitter_numbered(number: Int) -> Sitter {
  thread = path([(200, 200), (315, 380), (430, 200)]) + path([(230, 232), (310, 358)])
  pumpkin = match number {
    0 => aged([], 0)
    1 => aged(Stencil.classic.cuts(), 0)
    2 => aged([], 14)
    3 => aged(Stencil.classic.cuts(), 30)
    4 => aged(cut_with(:fine, thread), 28)
    5 => aged(thread, 21)
    6 | 7 => aged(cut_with(:fine, scribble(u32(number - 1))), 30)
    else => aged(mixed_scribble(u32(number)), 30)
  }

  Sitter(pumpkin)
}

// The longest move that a hand makes, from a crawl to a jump from corner to corner.
fn some_pace(edit rng: Rng) -> F64 { [0.7, 1.0, 1.9, 3.0, 7.0, 1000.0][rng.below(6)] }

fn Sitter.after(self, cuts: [Cut]) -> Carving {
  var after = copy @pumpkin.carving
  _ = after.cut(cuts)
  after
}

fn Sitter.keeps_any_in(self, ring: [Vector], cuts: [Cut]) -> Bool {
  after = @after(cuts)
  @places.any((sample, place) => after.shell.flesh[sample] and is_inside(place, ring))
}

fn is_inside(place: Vector, ring: [Vector]) -> Bool {
  var is_in = false
  for i, from in ring {
    to = ring[(i + 1) % ring.size]
    if (from.y < place.y) == (to.y < place.y) { continue }
    if ((to - from).across(place - from) > 0.0) == (from.y < to.y) { is_in = not is_in }
  }

  is_in
}

// How far a place is inside the dashed oval. It's negative outside.
fn Sitter.inset(self, place: Vector) -> F64 {
  distance = place.distance_to_path(@oval + @oval[..1])
  if is_inside(place, @oval) { distance } else { -distance }
}

fn heading(turns: F64) -> Vector { Vector { x: (tau * turns).cos(), y: (tau * turns).sin() } }

// The corners of a piece that's well inside the oval.
fn Sitter.some_piece(self, edit rng: Rng) -> List<Vector> {
  loop {
    middle = Vector { x: 100.0 + 430.0 * rng.float(), y: 150.0 + 320.0 * rng.float() }
    (count, turn) = (3 + rng.below(4), rng.float())
    corners = List.filled_by(count, i => {
      middle + heading(turn + F64(i) / F64(count)) * (12.0 + 30.0 * rng.float())
    })

    if corners.all(corner => @inset(corner) > 25.0) { return corners }
  }
}

// Strokes that only just meet, at some of the corners. Each runs either way, and may turn sharply
// back where it meets the next.
fn strokes_round(corners: [Vector], edit rng: Rng) -> List<List<Vector>> {
  var strokes = List<List<Vector>>(), points: List<Vector> = corners[..1]
  for i, corner in corners[1..] + corners[..1] {
    points.push(corner)
    if i < corners.size - 1 and rng.below(3) == 0 { continue }
    if rng.below(2) == 0 {
      back = (points[points.size - 2] - corner).direction()
      points.push(corner + back.turned_by(heading(0.2 * (rng.float() - 0.5))) * 10.0)
    }

    strokes.push(if rng.below(2) == 0 { points } else { points.reversed() })
    points = [corner]
  }

  strokes
}

test "strokes that go right round a piece drop it, at any speed and with any blade" {
  set_time_limit(120s)
  sitter = sitter_numbered(each(0..sitter_count))
  var rng = random.new(1)
  for _ in 0..100 {
    (corners, blade) =
      (sitter.some_piece(edit rng), [Blade.fine, :fine, :regular, :broad][rng.below(4)])
    cuts = strokes_round(corners, edit rng).flat_map(
      points => drawn(points, sitter.pumpkin.surface, blade, pace: some_pace(edit rng)).cuts
    )
    expect not sitter.keeps_any_in(corners, cuts)
  }
}

// Two moves that begin near an opening, if there is one. They're too short to close a loop.
fn Sitter.some_nick(self, edit rng: Rng) -> List<Vector> {
  edges = @pumpkin.flesh.holes.flat_map(hole => hole.points)
  edge = @pumpkin.seen(rng.choice(edges) else form.face_center)
  start = edge + heading(rng.float()) * 12.0 * rng.float()
  corner = start + heading(rng.float()) * (5.0 + 15.0 * rng.float())
  [start, corner, corner + heading(rng.float()) * 15.0 * rng.float()]
}

test "Fine and Regular take only flesh that's seen under them, and move no edge that's far off" {
  set_time_limit(120s)
  sitter = sitter_numbered(each(0..sitter_count))
  edges =
    Set.of(sitter.pumpkin.carving.outlines().flat_map(it => it.points).map(it => "{it.x},{it.y}"))
  var rng = random.new(2)
  for _ in 0..100 {
    (points, is_mirrored) = (sitter.some_nick(edit rng), rng.below(4) == 0)
    (blade, radius) = [(Blade.fine, 1.6), (Blade.regular, 2.6)][rng.below(2)]
    twin = if is_mirrored { points.map(form.mirrored) } else { points }
    after = sitter.after(
      drawn(points, sitter.pumpkin.surface, blade, is_mirrored, some_pace(edit rng)).cuts
    )

    // Flesh that falls is never next to any that stays, so this was taken by the knife.
    for sample, place in sitter.places {
      if after.shell.flesh[sample] or not neighbors(sample).any(it => after.shell.flesh[it]) {
        continue
      }

      expect min(place.distance_to_path(points), place.distance_to_path(twin)) <= radius + 3.0
    }

    // An edge is drawn from the samples on its two sides, so it can feel a cut from further off.
    for point in after.outlines().flat_map(it => it.points) {
      if edges.has("{point.x},{point.y}") { continue }
      place = sitter.pumpkin.seen(point)
      expect min(place.distance_to_path(points), place.distance_to_path(twin)) <= radius + 9.0
    }
  }
}

fn crosses(a: Vector, b: Vector, points: [Vector]) -> Bool {
  any i in 1..points.size {
    (c, d) = (points[i - 1], points[i])
    (b - a).across(c - a) * (b - a).across(d - a) < 0.0
      and (d - c).across(a - c) * (d - c).across(b - c) < 0.0
  }
}

test "the knife parts any two samples that it's seen to pass between" {
  set_time_limit(120s)
  sitter = sitter_numbered(each(0..sitter_count))
  var rng = random.new(3)
  for _ in 0..100 {
    points = sitter.some_nick(edit rng)
    if points.any(it => sitter.inset(it) < 25.0) { continue }
    blade = [Blade.fine, :fine, :regular, :broad][rng.below(4)]
    after =
      sitter.after(drawn(points, sitter.pumpkin.surface, blade, pace: some_pace(edit rng)).cuts)
    for sample, place in sitter.places {
      if not after.shell.flesh[sample] or (place - points[1]).length() > 30.0 { continue }
      for next in neighbors(sample) {
        if after.shell.flesh[next] and sitter.places.get(next) is some(other) {
          expect not crosses(place, other, points)
        }
      }
    }
  }
}

// A loop with one side along the oval, which may be a little outside it or some way in.
fn Sitter.some_loop_by_rim(self, edit rng: Rng) -> List<Vector> {
  (first, count) = (rng.below(@oval.size), 1 + rng.below(4))
  depth = [-1.0, 0.0, 0.0, 1.0, 5.0, 5.0][rng.below(6)] + 1.5 * rng.float()
  inner = Outline { points: @oval }.inset(depth).points
  side = List.filled_by(count, i => inner[(first + i) % inner.size])
  far_side = Outline { points: @oval }.inset(30.0).points
  side + [count, inner.size - 1].map(i => far_side[(first + i) % inner.size]) + side[..1]
}

fn Sitter.least_inset(self, points: [Vector]) -> F64 {
  var least = 1e9
  for i in 1..points.size {
    for step in 0..30 {
      least = min(least, @inset(points[i - 1] + (points[i] - points[i - 1]) * (F64(step) / 30.0)))
    }
  }

  least
}

test "a loop by the oval drops its piece or meets the rim, and from five pixels in it just drops" {
  set_time_limit(120s)
  sitter = sitter_numbered(each(0..sitter_count))
  var rng = random.new(4)
  for _ in 0..100 {
    points = sitter.some_loop_by_rim(edit rng)
    blade = [Blade.fine, :fine, :regular, :broad][rng.below(4)]
    stroke = drawn(points, sitter.pumpkin.surface, blade, pace: some_pace(edit rng))
    expect meets_rim(stroke) or not sitter.keeps_any_in(points, stroke.cuts)
    if sitter.least_inset(points) >= 5.0 { expect not meets_rim(stroke) }
  }
}

// A thread has to hold a chain of samples, which takes up to 4.3 pixels. Each slit takes 1.6 from
// its side, and may be 1.5 off the hand's path.
test "Fine strokes that keep eleven pixels apart leave a thread, however slow or shaky they are" {
  set_time_limit(120s)
  pumpkin = aged([], each(0, 30))
  var rng = random.new(5)
  for _ in 0..200 {
    middle = Vector { x: 250.0 + 130.0 * rng.float(), y: 250.0 + 80.0 * rng.float() }
    (along, pace, shake) = (heading(rng.float()), some_pace(edit rng), 1.5 * rng.float())
    cuts = [-1.0, 1.0].flat_map(side => {
      points = List.filled_by(40, i => {
        aside = side * (5.5 + shake * rng.float())
        pumpkin.seen(middle + along * F64(2 * i - 40) + along.turned_left() * aside)
      })

      drawn(points, pumpkin.surface, :fine, pace: pace).cuts
    })

    var after = copy pumpkin.carving
    expect after.cut(cuts).is_empty() and after.outlines()[1..].size == 2
  }
}

// A hand that wanders by half pixels from somewhere near the oval, trembling or striding.
fn Sitter.some_wander(self, edit rng: Rng) -> List<Vector> {
  by_oval = @oval[rng.below(@oval.size)] + heading(rng.float()) * 8.0
  var at = Spot.nearest(if rng.below(2) == 0 { by_oval } else { @some_nick(edit rng)[0] }).place()
  var points: List<Vector> = [at]
  stride = [3, 8, 60][rng.below(3)]
  for _ in 0..12 {
    at += Vector {
      x: F64(rng.below(2 * stride + 1) - stride),
      y: F64(rng.below(2 * stride + 1) - stride),
    } / 2.0

    points.push(at)
  }

  points
}

// These were taken from the first version whose cuts could spare flesh.
test "the same drags save the same cuts, and meet the rim, exactly as they always have" {
  set_time_limit(120s)
  var rng = random.new(6)
  prints = [1, 3, 4, 8].map(number => {
    sitter = sitter_numbered(number)
    var saved = ""
    for i in 0..300 {
      stroke =
        drawn(sitter.some_wander(edit rng), sitter.pumpkin.surface, Blade.all[i % 3], i % 2 == 0)
      saved += "{json.encode(stroke.cuts)} {not stroke.trail.is_empty() and meets_rim(stroke)}"
    }

    digest(saved)
  })

  expect prints.join(" ") == "47d84bb8945e9fcc 311fd00d2593d3be ad42d6050ae10588 d3a256be5d1b444a"
}
