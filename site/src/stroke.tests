// How a hand's path becomes cuts, with no page. It's Halloween unless a test says otherwise.
import math { tau }
import random
import ./form
import ./grid { is_rim }
import ./helpers { aged, carved, cut_with, drawn, path, places }
import ./outline { Outline }

test "a press, or a tremble, cuts nothing" {
  expect drawn(places([(200, 200), (201, 202), (199, 200)]), :fresh).cuts.is_empty()
}

test "a loop that's nearly closed is closed" {
  expect drawn(places([(200, 200), (300, 200), (210, 220)]), :fresh).cuts
    == path([(200, 200), (300, 200), (210, 220), (200, 200)])
}

test "a wide gap is left open, and a short nick isn't cut twice" {
  expect drawn(places([(200, 200), (300, 200), (210, 230)]), :fresh).cuts
    == path([(200, 200), (300, 200), (210, 230)])
  expect drawn(places([(200, 200), (215, 200)]), :fresh).cuts == path([(200, 200), (215, 200)])
}

// Rounding a cut's ends to whole pixels moves it by less than 0.8.
test "the knife cuts just where the pointer crosses the oval, however far it strays" (seed: u32) {
  (blade, radius) = each((Blade.fine, 1.6), (Blade.regular, 2.6), (Blade.broad, 6.0))
  var rng = random.new(seed)
  [from, to] = List.filled_by(2, _ => {
    form.face_center + Vector { x: rng.float() - 0.5, y: rng.float() - 0.5 } * 1200.0
  }) else panic("there are two")

  var stroke = Stroke(from, :fresh, blade: blade)
  stroke.extend(to)

  var nearest = 1000.0
  for sample, is_flesh in carved(stroke.cuts).shell.flesh {
    if is_rim(sample) { continue }
    distance = form.place_of(sample).distance_to_segment(from, to)
    nearest = min(nearest, distance)
    if distance > radius + 0.8 { expect is_flesh }
    if distance < radius - 0.8 and (to - from).length() >= 4.0 { expect not is_flesh }
  }

  if nearest > radius + 5.4 { expect stroke.cuts.is_empty() }
}

test "Broad shaves the face from over four pixels outside the oval, which Regular can't reach" {
  blade = each(Blade.regular, Blade.broad)
  var stroke = Stroke(Vector { x: 270.0, y: 109.0 }, :fresh, blade: blade)
  stroke.extend(Vector { x: 275.0, y: 109.0 })
  expect stroke.cuts.is_empty() == (blade == :regular)
  expect carved(stroke.cuts).shell.flesh[form.sample_under(Vector { x: 273.0, y: 114.0 })]
    == (blade == :regular)
}

test "a stroke's mirror image, and the line that closes its loop, have the stroke's blade" {
  blade = each(Blade.all)
  corners = places([(200, 200), (300, 200), (210, 220)])
  expect drawn(corners, :fresh, blade, is_mirrored: true).cuts
    == cut_with(blade, with_mirror_images(drawn(corners, :fresh).cuts))
}

type Near = Int where -45 <= it <= 45

test "a gap is shown just when letting go would cut past the hand, and it's what would be cut" (
  moves: List<(Near, Near)>,
) {
  var stroke = Stroke(Vector { x: 300.0, y: 300.0 }, :fresh)
  for (x, y) in moves {
    stroke.extend(Vector { x: F64(300 + x), y: F64(300 + y) })
    var released = copy stroke, interrupted = copy stroke
    released.release()
    interrupted.catch_up()
    shown = stroke.closing_gap()
      .map(gap => Cut { from: Spot.nearest(gap.from), to: Spot.nearest(gap.to) })
    expect released.cuts.get(interrupted.cuts.size) == shown
  }
}

test "a loop closes from 26 pixels away, but not from 27" {
  expect drawn(places([(200, 200), (300, 250), (226, 200)]), :fresh).cuts.size == 3
    and drawn(places([(200, 200), (300, 250), (227, 200)]), :fresh).cuts.size == 2
}

test "a steady knife cuts the shortest move, but not a move of nothing" {
  var stroke = Stroke(Vector { x: 200.0, y: 200.0 }, :fresh, is_steady: true)
  for x in [200.0, 202.0, 202.0] { stroke.extend(Vector { x, y: 200.0 }) }
  expect stroke.cuts == path([(200, 200), (202, 200)])
}

// The furthest that a point on the edge of a slit is from the other lip, away from its two ends.
fn widest(slit: Outline, ends: [Vector]) -> F64 {
  count = slit.points.size
  var most = 0.0
  for i, point in slit.points {
    if ends.any(end => (point - end).length() < 15.0) { continue }
    var nearest = 100.0
    for j in i + 4..i + count - 4 {
      (from, to) = (slit.points[j % count], slit.points[(j + 1) % count])
      nearest = min(nearest, point.distance_to_segment(from, to))
    }

    most = max(most, nearest)
  }

  most
}

test "a slow, straight stroke with Fine is never over 3.5 pixels wide, on any day" {
  set_time_limit(120s)
  surface = aged([], each(0, 14, 30)).surface
  var rng = random.new(2)
  for _ in 0..60 {
    middle = Vector { x: 250.0 + 130.0 * rng.float(), y: 320.0 + 50.0 * rng.float() }
    angle = tau * rng.float()
    step = Vector { x: angle.cos(), y: angle.sin() } * (4.1 + 6.0 * rng.float())
    var stroke = Stroke(middle - step * 7.0, surface, blade: :fine)
    for i in -6..=7 { stroke.extend(middle + step * F64(i)) }
    [_, slit] = carved(stroke.cuts).outlines() else panic("it makes one opening")
    spots = stroke.cuts
      .flat_map(cut => [cut.from.place(), cut.to.place()])
      .sorted_by(it => it.along(step))
    expect 2.3 < widest(slit, [spots[0], spots[spots.size - 1]]) <= 3.5
  }
}

// Less than Fine's half width, so that the knife parts any two samples that it passes between.
test "every place that a hand has been is within 1.5 pixels of a cut, unless it only trembled" (
  seed: u32,
) {
  var rng = random.new(seed), visited: List<Vector> = [form.face_center]
  stride = 1.0 + 8.0 * rng.float()
  for _ in 0..rng.below(30) {
    step = Vector { x: rng.float() - 0.5, y: rng.float() - 0.5 } * stride
    visited.push(visited[visited.size - 1] + step)
  }

  stroke = drawn(visited, :fresh)
  if visited.all(place => (place - visited[0]).length() < 4.0) {
    expect stroke.cuts.is_empty()
    return
  }

  for place in visited {
    expect stroke.cuts.any(it => place.distance_to_segment(it.from.place(), it.to.place()) < 1.5)
  }
}

test "on Halloween each cut is followed by its twin, which mirrors its ends as they were rounded" {
  corners = [
    Vector { x: 200.5, y: 200.0 },
    Vector { x: 202.0, y: 198.0 },
    Vector { x: 206.0, y: 202.0 },
  ]
  expect drawn(corners, :fresh, is_mirrored: true).cuts
    == path([(201, 200), (202, 198)])
      + path([(429, 200), (428, 198)])
      + path([(202, 198), (206, 202)])
      + path([(428, 198), (424, 202)])
}
