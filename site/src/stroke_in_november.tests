// How a hand's path becomes cuts once the pumpkin has sagged, with no page.
import math { tau }
import random
import ./blade { Blade }
import ./carving { takes_flesh }
import ./form
import ./grid { is_rim }
import ./helpers { aged, carved, cut_with, drawn, mixed_scribble, path, places, scribble }
import ./rim { meets_rim }
import ./stencils { Stencil }
import ./surface { Surface }
import ./vector { Vector }

// This goes the other way from the knife: from each sample to where it's seen.
test "on a sagged face, a loop takes the flesh that's seen under it or in it, and no other" {
  set_time_limit(120s)
  face = each(Stencil.classic.cuts(), Stencil.fangs.cuts(), scribble(5), scribble(6))
  day = each(21, 30)
  (pumpkin, before) = (aged(face, day), carved(face).shell.flesh)
  var rng = random.new(1)
  for _ in 0..12 {
    middle = Vector { x: 220.0 + 200.0 * rng.float(), y: 330.0 + 70.0 * rng.float() }
    turn = rng.float()
    corners = List.filled_by(4, i => {
      angle = tau * (F64(i % 3) / 3.0 + turn)
      middle + Vector { x: angle.cos(), y: angle.sin() } * 60.0
    })

    stroke = drawn(corners, pumpkin.surface)
    expect not meets_rim(stroke) and stroke.cuts.all(cut => cut.day == day)
    after = carved(face + stroke.cuts).shell.flesh
    for sample, was_flesh in before {
      if not was_flesh or is_rim(sample) { continue }
      place = form.place_of(sample)
      seen = pumpkin.seen(place)
      is_inside = every i in 0..3 {
        (corners[i + 1] - corners[i]).across(seen - corners[i]) > 0.0
      }

      is_far = every i in 0..3 { seen.distance_to_segment(corners[i], corners[i + 1]) > 5.0 }
      if is_inside { expect not after[sample] }
      if is_far {
        expect stroke.cuts.all(
          cut => place.distance_to_segment(cut.from.place(), cut.to.place()) >= cut.blade.radius
        )
      }
    }
  }
}

test "on a sagged face, a loop that's cut with Fine or Broad frees all that's seen in it" {
  set_time_limit(120s)
  face = each(Stencil.fangs.cuts(), mixed_scribble(5), cut_with(:fine, scribble(6)))
  (pumpkin, before) = (aged(face, 21), carved(face).shell.flesh)
  var rng = random.new(2)
  for i in 0..24 {
    middle = Vector { x: 220.0 + 200.0 * rng.float(), y: 330.0 + 70.0 * rng.float() }
    turn = rng.float()
    corners = List.filled_by(4, corner => {
      angle = tau * (F64(corner % 3) / 3.0 + turn)
      middle + Vector { x: angle.cos(), y: angle.sin() } * 60.0
    })

    stroke = drawn(corners, pumpkin.surface, blade: if i % 3 == 0 { :broad } else { :fine })
    for sample, is_flesh in carved(face + stroke.cuts).shell.flesh {
      if not is_flesh or is_rim(sample) { continue }
      seen = pumpkin.seen(form.place_of(sample))
      expect any side in 0..3 {
        (corners[side + 1] - corners[side]).across(seen - corners[side]) <= 0.0
      }
    }
  }
}

test "the mirror reflects a stroke as it's seen, though the pumpkin leans" {
  surface = aged([], 30).surface
  (left, right) = (places([(180, 300), (180, 360)]), places([(450, 300), (450, 360)]))
  (one, other) = (drawn(left, surface), drawn(right, surface))
  expect drawn(left, surface, is_mirrored: true).cuts == one.cuts + other.cuts
  expect (one.cuts[0].from.x + other.cuts[0].from.x - form.width).abs() > 6
}

test "a stroke strays when it or its mirror image leaves the oval as that has sagged" {
  pumpkin = aged([], 30)
  strokes: List<(F64, F64, Bool, Bool)> = [
    (315.0, 200.0, false, true), (315.0, 490.0, false, false), (593.0, 380.0, false, false),
    (593.0, 380.0, true, true),
  ]

  for (x, y, is_mirrored, strays) in strokes {
    stroke = drawn(
      [Vector { x: 315.0, y: 380.0 }, Vector { x, y }],
      pumpkin.surface,
      is_mirrored: is_mirrored,
    )
    expect meets_rim(stroke) == strays
  }
}

test "a piece that rests on the lower lip of an old slit falls, and the lip stays, with two nicks" {
  slit = path([(215, 300), (415, 300)])
  pumpkin = aged(slit, 21)
  stroke = drawn(places([(270, 395), (270, 310), (360, 310), (360, 395)]), pumpkin.surface)
  var carving = carved(slit)
  expect carving.cut(stroke.cuts).size == 1
  expect not carving.shell.flesh[form.sample_under(Vector { x: 315.0, y: 285.0 })]
  lip = List.filled_by(
    60,
    i => carving.shell.flesh[form.sample_under(Vector { x: F64(225 + 3 * i), y: 303.0 })],
  )
  expect List.filled_by(59, i => lip[i] and not lip[i + 1]).count(it => it) == 2
  expect lip.count(is_flesh => not is_flesh) <= 6
}

test "the middle of a November cut is within a pixel of the pointer's path" {
  pumpkin = aged([], 14)
  corners = places([(260, 280), (370, 280), (315, 370), (260, 280)])
  for cut in drawn(corners, pumpkin.surface).cuts {
    seen = pumpkin.seen(cut.from.place())
    expect any i in 0..3 { seen.distance_to_segment(corners[i], corners[i + 1]) < 1.0 }
  }
}

// Rounding a cut's ends to whole pixels moves it by less than 0.8.
test "before it has sagged, each blade takes in November what it would on Halloween" (seed: u32) {
  var rng = random.new(seed)
  [from, to] = List.filled_by(2, _ => {
    form.face_center + Vector { x: rng.float() - 0.5, y: rng.float() - 0.5 } * 500.0
  }) else panic("there are two")

  if (to - from).length() < 4.0 { return }
  face = Stencil.fangs.cuts() + mixed_scribble(seed)
  (mesh, before) = (aged(face, 0).flesh.mesh, carved(face).shell.flesh)
  blade = each(Blade.all)
  cuts = drawn([from, to], Surface.in_november(21, mesh, mesh.fresh), blade).cuts
  for sample, is_flesh in before {
    place = form.place_of(sample)
    clearance = place.distance_to_segment(from, to) - blade.radius
    if not is_flesh or is_rim(sample) or clearance.abs() <= 0.8 or clearance > 9.0 { continue }
    is_cut =
      cuts.any(it => place.distance_to_segment(it.from.place(), it.to.place()) < it.blade.radius)
    expect is_cut == (clearance < 0.0)
  }
}

test "Broad shaves a sagged edge from the air beside it, where the other blades take nothing" {
  face = Stencil.classic.cuts()
  pumpkin = aged(face, each(1, 7, 14))

  // This flesh is at the lower edge of the left eye.
  along = [200.0, 220.0].map(x => pumpkin.seen(Vector { x, y: 258.0 }) - Vector { y: 4.5 })
  blade = each(Blade.all)
  cuts = drawn(along, pumpkin.surface, blade: blade).cuts
  expect takes_flesh(carved(face).shell.flesh, cuts) == (blade == :broad)
  edge = form.sample_under(Vector { x: 210.0, y: 258.0 })
  expect carved(face + cuts).shell.flesh[edge] == (blade != :broad)
  expect carved(face + cuts).shell.flesh[edge + grid.columns]
}
