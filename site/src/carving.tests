import math { tau }
import random
import ./face { Spot, through }
import ./helpers { box, carved, cut_with, mixed_scribble, path, scribble, widths_at }
import ./stencils { Stencil }
import ./vector { mix }

test "a whole pumpkin has one outline, which leaves a rim all round the face" {
  outlines = Carving().outlines()
  expect outlines.size == 1 and not outlines[0].is_hole()
  expect outlines[0].points.all(point => form.face_inset(point) < -25.0)
}

// The claims take `is_rim` as given.
test "the rim is all that's outside the oval, and nothing that's inside it" {
  for sample in 0..sample_count {
    inset = form.face_inset(place_of(sample))
    expect is_rim(sample) == (inset < 1e-9)
  }
}

test "the piece is smaller than the knife's path by half a cut, and the hole is larger" {
  var carving = Carving()
  pieces = carving.cut(box(200, 200, 300, 250))
  expect pieces.size == 1
  expect pieces[0].edge.area().is_near(94.8 * 44.8, 20.0)
  expect carving.outlines()[1].area().is_near(-105.2 * 55.2, 20.0)
}

test "a piece takes its holes with it" {
  var carving = Carving()
  _ = carving.cut(box(230, 230, 270, 270))
  pieces = carving.cut(box(200, 200, 400, 300) + box(320, 230, 360, 270))
  expect pieces.map(piece => piece.holes.size) == [0, 2]
}

test "a loop with a gap in it drops nothing until the gap is cut" {
  var carving = Carving()
  expect carving.cut(path([(210, 200), (300, 200), (300, 250), (200, 250), (200, 200)])).is_empty()
  expect carving.cut(path([(200, 200), (210, 200)])).size == 1
}

test "a loop that strays onto the rim stays attached there" {
  var carving = Carving()
  expect carving.cut(box(20, 260, 150, 320)).is_empty()
}

test "cutting in the empty air of a hole changes nothing" {
  var carving = Carving()
  _ = carving.cut(box(200, 200, 300, 300))
  before = carving.outlines()
  expect carving.cut(box(230, 230, 270, 270)).is_empty()
  expect carving.outlines() == before
}

type Shift = Int where 0 <= it < 60

test "a closed loop frees its middle, however it lies on the grid" (
  x: Shift,
  y: Shift,
  turn: Shift,
  blade: Blade,
) {
  middle = Vector { x: 280.0 + F64(x), y: 260.0 + F64(y) }
  corners = List.filled_by(4, i => {
    angle = tau * (F64(i % 3) + F64(turn) / 60.0) / 3.0
    Spot.nearest(middle + Vector { x: angle.cos(), y: angle.sin() } * 50.0)
  })

  var carving = Carving()
  expect not carving.cut(cut_with(blade, through(corners))).is_empty()
  expect not carving.shell.flesh[sample_under(middle)]
}

test "cuts leave the same flesh whether they're made one by one or all at once" {
  cuts = box(200, 200, 300, 300) + box(250, 250, 400, 330) + path([(100, 300), (500, 280)])
  var stepwise = Carving(), at_once = Carving()
  for cut in cuts { _ = stepwise.cut([cut]) }
  _ = at_once.cut(cuts)
  expect stepwise.outlines() == at_once.outlines()
}

table tenths_wide(blade: Blade) -> Int {
  :fine    => 32
  :regular => 52
  :broad   => 120
}

// Whether a sample is within half its blade's width of a cut, in whole numbers, or none if it's
// exactly that far, where rounding decides.
fn is_near_cut(cut: Cut, sample: Sample) -> Bool? {
  (x, y) = (3 * column_of(sample) - cut.from.x, 3 * row_of(sample) - cut.from.y)
  (across, down) = (cut.to.x - cut.from.x, cut.to.y - cut.from.y)
  (along, span) = (x * across + y * down, across * across + down * down)
  width = tenths_wide(cut.blade)
  if along <= 0 { return 400 * (x * x + y * y) < width * width }
  if along >= span {
    return 400 * ((x - across).pow(2) + (y - down).pow(2)) < width * width
  }

  (aside, limit) = (400 * (x * down - y * across).pow(2), width * width * span)
  if aside == limit { none } else { aside < limit }
}

fn kerf_alone(cuts: [Cut]) -> Mask {
  var margins = List.filled(sample_count, 0.0), fine_kerf: Mask = List.filled(sample_count, false)
  kerf_of(cuts, edit margins, edit fine_kerf)
}

test "the knife takes what's within half its blade's width of its path, unless it's spared" (
  cut: Cut,
) {
  kerf = kerf_alone([cut])
  expect every it in 0..sample_count {
    if cut.spared.has(it) { not kerf[it] } else { is_near_cut(cut, it) != some(not kerf[it]) }
  }
}

test "a cut that spares the other lip of a slit leaves that lip's edge where it was" {
  slit = cut_with(:fine, path([(200, 299), (400, 299)]))
  nick = path([(300, 280), (300, 300)])[0]
  lower_lip = samples_around(nick).filter(it => place_of(it).y >= 300.0)
  edges = [slit, slit + [nick], slit + [Cut { ..nick, spared: lower_lip }]].map(
    cuts => carved(cuts).outlines()[1].points.filter(it => it.y > 300.0).sorted_by(it => it.x)
  )
  expect edges[1] != edges[0] and edges[2] == edges[0]
}

// How many times some outlines wind round each sample. It's 1 in a piece, and 0 in its holes.
fn windings(outlines: [Outline]) -> List<Int> {
  var turns = List.filled(sample_count, 0)
  for outline in outlines {
    for i, from in outline.points {
      to = outline.points[(i + 1) % outline.points.size]
      (upper, lower) = if from.y < to.y { (from, to) } else { (to, from) }
      for row in (upper.y / 3.0).ceil().to_int_clamped()..(lower.y / 3.0).ceil().to_int_clamped() {
        x = mix(upper.x, lower.x, (3.0 * F64(row) - upper.y) / (lower.y - upper.y))
        turns[sample_at((x / 3.0).ceil().to_int_clamped(), row)] += if from.y < to.y {
          -1
        } else {
          1
        }
      }
    }
  }

  for sample in 1..sample_count { turns[sample] += turns[sample - 1] }
  turns
}

test "what's drawn is exactly the flesh that stays, and what tumbles is exactly what fell" (
  first: u32,
  second: u32,
) {
  var carving = Carving()
  for cuts in each(
    [scribble(first), scribble(second)],
    [mixed_scribble(first), mixed_scribble(second)],
  ) {
    before = carving.shell.flesh
    kerf = kerf_alone(cuts)
    tumbling = windings(carving.cut(cuts).flat_map(piece => [piece.edge] + piece.holes))
    drawn = windings(carving.outlines())
    for it, is_flesh in carving.shell.flesh {
      is_in_view = form.silhouette_inset(place_of(it)) > 0.0
      expect drawn[it] == if is_flesh and is_in_view { 1 } else { 0 }
      expect tumbling[it] == if before[it] and not is_flesh and not kerf[it] { 1 } else { 0 }
    }
  }
}

test "a face that's cut again after Undo or a reload has the same edges, to the last bit" (
  seed: u32,
) {
  cuts = each(scribble(seed), mixed_scribble(seed))
  var stepwise = Carving(), at_once = Carving()
  for some_cuts in cuts.chunks(16) { _ = stepwise.cut(some_cuts) }
  _ = at_once.cut(cuts)
  expect stepwise.outlines() == at_once.outlines() and stepwise.cells() == at_once.cells()
}

test "slits that are cut with the three blades each have their own width" {
  slits = List.filled_by(3, i => {
    x = 201 + 114 * i
    cut_with(Blade.all[i], path([(x, 240), (x, 340)]))
  })

  [fine, regular, broad] = widths_at(290.0, carved(slits.flat_map(it => it)).outlines()[1..])
    else panic("there are three slits")
  expect fine.is_near(3.2, 0.01) and regular.is_near(5.2, 0.01) and broad.is_near(12.0, 0.15)
}

test "every edge of a cut is half its blade's width from the path, round the ends too" (seed: u32) {
  var rng = random.new(seed)
  cut = path(List.filled_by(2, _ => (200 + rng.below(230), 200 + rng.below(180))))[0]

  // The outline runs straight between the samples, so it may be a little nearer.
  (blade, least, most) =
    each((Blade.fine, 0.3, 1.75), (Blade.regular, 1.9, 2.7), (Blade.broad, 5.6, 6.1))
  [_, hole] = carved([Cut { ..cut, blade }]).outlines() else panic("it makes one opening")
  for point in hole.points {
    expect least < point.distance_to_segment(cut.from.place(), cut.to.place()) < most
  }
}

test "two whiskers that Regular runs into one slot have a thread between them with Fine" {
  whiskers = path([(200, 300), (300, 300)]) + path([(200, 305), (300, 305)])
  expect carved(whiskers).outlines()[1..].size == 1
  fine = carved(cut_with(:fine, whiskers))
  expect fine.outlines()[1..].size == 2
  expect every x in 200..=300 {
    fine.shell.flesh[sample_under(Vector { x: F64(x), y: 303.0 })]
  }
}

// These are the cuts themselves. README.md says eleven pixels because it speaks of a hand's
// strokes, and a cut may lie 1.5 pixels off the hand's path. stroke_on_any_face.tests tries those.
test "straight Fine cuts that are eight pixels apart never run together" (
  x: Shift,
  y: Shift,
  turn: Shift,
) {
  angle = tau * F64(turn) / 120.0
  along = Vector { x: angle.cos(), y: angle.sin() } * 60.0
  middle = Vector { x: 280.0 + F64(x), y: 260.0 + F64(y) }
  first = Cut { from: Spot.nearest(middle - along), to: Spot.nearest(middle + along), blade: :fine }

  // Rounding to whole pixels leaves at least eight of these.
  aside = Spot.nearest(middle + along.turned_left() * (8.7 / 60.0)).place() - middle
  second = Cut {
    ..first,
    from: Spot.nearest(first.from.place() + aside),
    to: Spot.nearest(first.to.place() + aside),
  }

  var carving = Carving()
  expect carving.cut([first, second]).is_empty() and carving.outlines()[1..].size == 2
}

test "just inside the classic eye, Broad takes flesh and the other blades take none" {
  blade = each(Blade.all)
  flesh = carved(Stencil.classic.cuts()).shell.flesh
  expect takes_flesh(flesh, cut_with(blade, path([(200, 253), (220, 253)]))) == (blade == :broad)
}
