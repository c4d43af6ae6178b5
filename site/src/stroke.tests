import math { tau }
import random
import ./carving { takes_flesh }
import ./form
import ./grid { is_rim }
import ./helpers { aged, carved, cut_with, drawn, mixed_scribble, path, places, scribble }
import ./outline { Outline }
import ./stencils { Stencil }

test "a press, or a tremble, cuts nothing" {
  expect drawn(places([(200, 200), (201, 202), (199, 200)]), none).cuts.is_empty()
}

test "a loop that's nearly closed is closed" {
  expect drawn(places([(200, 200), (300, 200), (210, 220)]), none).cuts
    == path([(200, 200), (300, 200), (210, 220), (200, 200)])
}

test "a wide gap is left open, and a short nick isn't cut twice" {
  expect drawn(places([(200, 200), (300, 200), (210, 230)]), none).cuts
    == path([(200, 200), (300, 200), (210, 230)])
  expect drawn(places([(200, 200), (215, 200)]), none).cuts == path([(200, 200), (215, 200)])
}

// Rounding a cut's ends to whole pixels moves it by less than 0.8.
test "the knife cuts just where the pointer crosses the oval, however far it strays" (seed: u32) {
  (blade, radius) = each((Blade.fine, 1.6), (Blade.regular, 2.6), (Blade.broad, 6.0))
  var rng = random.new(seed)
  [from, to] = List.filled_by(2, _ => {
    form.face_center + Vector { x: rng.float() - 0.5, y: rng.float() - 0.5 } * 1200.0
  }) else panic("there are two")

  var stroke = Stroke(from, blade: blade)
  stroke.extend(to)

  var nearest = 1000.0
  for sample, is_flesh in carved(stroke.cuts).shell.flesh {
    if is_rim(sample) { continue }
    distance = form.place_of(sample).distance_to_segment(from, to)
    nearest = min(nearest, distance)
    if distance > radius + 0.8 { expect is_flesh }
    if distance < radius - 0.8 and (to - from).length() >= 4.0 { expect not is_flesh }
  }

  if nearest > radius + 5.4 { expect stroke.cuts.is_empty() }
}

test "Broad shaves the face from over four pixels outside the oval, which Regular can't reach" {
  blade = each(Blade.regular, Blade.broad)
  var stroke = Stroke(Vector { x: 270.0, y: 109.0 }, blade: blade)
  stroke.extend(Vector { x: 275.0, y: 109.0 })
  expect stroke.cuts.is_empty() == (blade == :regular)
  expect carved(stroke.cuts).shell.flesh[form.sample_under(Vector { x: 273.0, y: 114.0 })]
    == (blade == :regular)
}

test "a stroke's mirror image, and the line that closes its loop, have the stroke's blade" {
  blade = each(Blade.all)
  corners = places([(200, 200), (300, 200), (210, 220)])
  expect drawn(corners, none, blade, is_mirrored: true).cuts
    == cut_with(blade, with_mirror_images(drawn(corners, none).cuts))
}

type Near = Int where -45 <= it <= 45

test "a gap is shown just when letting go would cut past the hand, and it's what would be cut" (
  moves: List<(Near, Near)>,
) {
  var stroke = Stroke(Vector { x: 300.0, y: 300.0 })
  for (x, y) in moves {
    stroke.extend(Vector { x: F64(300 + x), y: F64(300 + y) })
    var released = copy stroke, interrupted = copy stroke
    released.release()
    interrupted.catch_up(none)
    shown = stroke.closing_gap()
      .map(gap => Cut { from: Spot.nearest(gap.from), to: Spot.nearest(gap.to) })
    expect released.cuts.get(interrupted.cuts.size) == shown
  }
}

test "a loop closes from 26 pixels away, but not from 27" {
  expect drawn(places([(200, 200), (300, 250), (226, 200)]), none).cuts.size == 3
    and drawn(places([(200, 200), (300, 250), (227, 200)]), none).cuts.size == 2
}

test "a steady knife cuts the shortest move, but not a move of nothing" {
  var stroke = Stroke(Vector { x: 200.0, y: 200.0 }, is_steady: true)
  for x in [200.0, 202.0, 202.0] { stroke.extend(Vector { x, y: 200.0 }) }
  expect stroke.cuts == path([(200, 200), (202, 200)])
}

// This goes the other way from the knife: from each sample to where it's seen.
test "on a sagged face, a loop takes the flesh that's seen under it or in it, and no other" {
  set_time_limit(120s)
  face = each(Stencil.classic.cuts(), Stencil.fangs.cuts(), scribble(5), scribble(6))
  day = each(21, 30)
  (pumpkin, before) = (aged(face, day), carved(face).shell.flesh)
  var rng = random.new(1)
  for _ in 0..12 {
    middle = Vector { x: 220.0 + 200.0 * rng.float(), y: 330.0 + 70.0 * rng.float() }
    turn = rng.float()
    corners = List.filled_by(4, i => {
      angle = tau * (F64(i % 3) / 3.0 + turn)
      middle + Vector { x: angle.cos(), y: angle.sin() } * 60.0
    })

    stroke = drawn(corners, pumpkin.surface)
    expect not stroke.has_met_rim and stroke.cuts.all(cut => cut.day == day)
    after = carved(face + stroke.cuts).shell.flesh
    for sample, was_flesh in before {
      if not was_flesh or is_rim(sample) { continue }
      place = form.place_of(sample)
      seen = pumpkin.seen(place)
      is_inside = every i in 0..3 {
        (corners[i + 1] - corners[i]).across(seen - corners[i]) > 0.0
      }

      is_far = every i in 0..3 { seen.distance_to_segment(corners[i], corners[i + 1]) > 5.0 }
      if is_inside { expect not after[sample] }
      if is_far {
        expect stroke.cuts.all(
          cut => place.distance_to_segment(cut.from.place(), cut.to.place()) >= cut.blade.radius
        )
      }
    }
  }
}

test "the mirror reflects a stroke as it's seen, though the pumpkin leans" {
  surface = aged([], 30).surface
  (left, right) = (places([(180, 300), (180, 360)]), places([(450, 300), (450, 360)]))
  (one, other) = (drawn(left, surface), drawn(right, surface))
  expect drawn(left, surface, is_mirrored: true).cuts == one.cuts + other.cuts
  expect (one.cuts[0].from.x + other.cuts[0].from.x - form.width).abs() > 6
}

test "a stroke strays when it or its mirror image leaves the oval as that has sagged" {
  pumpkin = aged([], 30)
  strokes: List<(F64, F64, Bool, Bool)> = [
    (315.0, 200.0, false, true), (315.0, 490.0, false, false), (593.0, 380.0, false, false),
    (593.0, 380.0, true, true),
  ]

  for (x, y, is_mirrored, strays) in strokes {
    stroke = drawn(
      [Vector { x: 315.0, y: 380.0 }, Vector { x, y }],
      pumpkin.surface,
      is_mirrored: is_mirrored,
    )
    expect stroke.has_met_rim == strays
  }
}

test "a piece that rests on the lower lip of an old slit falls, and the lip stays, with two nicks" {
  slit = path([(215, 300), (415, 300)])
  pumpkin = aged(slit, 21)
  stroke = drawn(places([(270, 395), (270, 310), (360, 310), (360, 395)]), pumpkin.surface)
  var carving = carved(slit)
  expect carving.cut(stroke.cuts).size == 1
  expect not carving.shell.flesh[form.sample_under(Vector { x: 315.0, y: 285.0 })]
  lip = List.filled_by(
    60,
    i => carving.shell.flesh[form.sample_under(Vector { x: F64(225 + 3 * i), y: 303.0 })],
  )
  expect List.filled_by(59, i => lip[i] and not lip[i + 1]).count(it => it) == 2
  expect lip.count(is_flesh => not is_flesh) <= 6
}

test "the middle of a November cut is within a pixel of the pointer's path" {
  pumpkin = aged([], 14)
  corners = places([(260, 280), (370, 280), (315, 370), (260, 280)])
  for cut in drawn(corners, pumpkin.surface).cuts {
    seen = pumpkin.seen(cut.from.place())
    expect any i in 0..3 { seen.distance_to_segment(corners[i], corners[i + 1]) < 1.0 }
  }
}

// Rounding a cut's ends to whole pixels moves it by less than 0.8.
test "before it has sagged, each blade takes in November what it would on Halloween" (seed: u32) {
  var rng = random.new(seed)
  [from, to] = List.filled_by(2, _ => {
    form.face_center + Vector { x: rng.float() - 0.5, y: rng.float() - 0.5 } * 500.0
  }) else panic("there are two")

  if (to - from).length() < shortest_cut { return }
  face = Stencil.fangs.cuts() + mixed_scribble(seed)
  (mesh, before) = (aged(face, 0).flesh.mesh, carved(face).shell.flesh)
  blade = each(Blade.all)
  cuts = drawn([from, to], Surface(21, mesh, mesh.fresh), blade).cuts
  for sample, is_flesh in before {
    place = form.place_of(sample)
    clearance = place.distance_to_segment(from, to) - blade.radius
    if not is_flesh or is_rim(sample) or clearance.abs() <= 0.8 or clearance > 9.0 { continue }
    is_cut =
      cuts.any(it => place.distance_to_segment(it.from.place(), it.to.place()) < it.blade.radius)
    expect is_cut == (clearance < 0.0)
  }
}

test "Broad shaves a sagged edge from the air beside it, where the other blades take nothing" {
  face = Stencil.classic.cuts()
  pumpkin = aged(face, each(1, 7, 14))

  // This flesh is at the lower edge of the left eye.
  along = [200.0, 220.0].map(x => pumpkin.seen(Vector { x, y: 258.0 }) - Vector { y: 4.5 })
  blade = each(Blade.all)
  cuts = drawn(along, pumpkin.surface, blade: blade).cuts
  expect takes_flesh(carved(face).shell.flesh, cuts) == (blade == :broad)
  edge = form.sample_under(Vector { x: 210.0, y: 258.0 })
  expect carved(face + cuts).shell.flesh[edge] == (blade != :broad)
  expect carved(face + cuts).shell.flesh[edge + grid.columns]
}

test "on a sagged face, a loop that's cut with Fine or Broad frees all that's seen in it" {
  set_time_limit(120s)
  face = each(Stencil.fangs.cuts(), mixed_scribble(5), cut_with(:fine, scribble(6)))
  (pumpkin, before) = (aged(face, 21), carved(face).shell.flesh)
  var rng = random.new(2)
  for i in 0..24 {
    middle = Vector { x: 220.0 + 200.0 * rng.float(), y: 330.0 + 70.0 * rng.float() }
    turn = rng.float()
    corners = List.filled_by(4, corner => {
      angle = tau * (F64(corner % 3) / 3.0 + turn)
      middle + Vector { x: angle.cos(), y: angle.sin() } * 60.0
    })

    stroke = drawn(corners, pumpkin.surface, blade: if i % 3 == 0 { :broad } else { :fine })
    for sample, is_flesh in carved(face + stroke.cuts).shell.flesh {
      if not is_flesh or is_rim(sample) { continue }
      seen = pumpkin.seen(form.place_of(sample))
      expect any side in 0..3 {
        (corners[side + 1] - corners[side]).across(seen - corners[side]) <= 0.0
      }
    }
  }
}

// The furthest that a point on the edge of a slit is from the other lip, away from its two ends.
fn widest(slit: Outline, ends: [Vector]) -> F64 {
  count = slit.points.size
  var most = 0.0
  for i, point in slit.points {
    if ends.any(end => (point - end).length() < 15.0) { continue }
    var nearest = 100.0
    for j in i + 4..i + count - 4 {
      (from, to) = (slit.points[j % count], slit.points[(j + 1) % count])
      nearest = min(nearest, point.distance_to_segment(from, to))
    }

    most = max(most, nearest)
  }

  most
}

test "a slow, straight stroke with Fine is never over 3.5 pixels wide, on any day" {
  set_time_limit(120s)
  surface = aged([], each(0, 14, 30)).surface
  var rng = random.new(2)
  for _ in 0..60 {
    middle = Vector { x: 250.0 + 130.0 * rng.float(), y: 320.0 + 50.0 * rng.float() }
    angle = tau * rng.float()
    step = Vector { x: angle.cos(), y: angle.sin() } * (4.1 + 6.0 * rng.float())
    var stroke = Stroke(middle - step * 7.0, blade: :fine)
    for i in -6..=7 { stroke.extend(middle + step * F64(i), surface) }
    [_, slit] = carved(stroke.cuts).outlines() else panic("it makes one opening")
    spots = stroke.cuts
      .flat_map(cut => [cut.from.place(), cut.to.place()])
      .sorted_by(it => it.along(step))
    expect 2.3 < widest(slit, [spots[0], spots[spots.size - 1]]) <= 3.5
  }
}

// Less than Fine's half width, so that the knife parts any two samples that it passes between.
test "every place that a hand has been is within 1.5 pixels of a cut, unless it only trembled" (
  seed: u32,
) {
  var rng = random.new(seed), visited: List<Vector> = [form.face_center]
  stride = 1.0 + 8.0 * rng.float()
  for _ in 0..rng.below(30) {
    step = Vector { x: rng.float() - 0.5, y: rng.float() - 0.5 } * stride
    visited.push(visited[visited.size - 1] + step)
  }

  stroke = drawn(visited, none)
  if visited.all(place => (place - visited[0]).length() < 4.0) {
    expect stroke.cuts.is_empty()
    return
  }

  for place in visited {
    expect stroke.cuts.any(it => place.distance_to_segment(it.from.place(), it.to.place()) < 1.5)
  }
}
