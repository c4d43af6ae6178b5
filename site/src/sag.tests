import math { tau }
import random
import ./blade { Blade }
import ./brush { pumpkin_corner, scene_height }
import ./contact { Edge }
import ./face { Cut, Spot, through }
import ./helpers {
  Aged, aged, box, carved, cut_with, dated, mixed_scribble, patches_above_slit, path, scribble,
  slit_flesh,
}
import ./stencils { Stencil }
import ./warp
import ./wobble { Flick, Prod, Wobble }

fn Aged.place(self, x: F64, y: F64) -> Vector { @seen(Vector { x, y }) }

// The area in which one edge of a hole has passed through another. The outline runs backward round
// it.
fn Aged.overlap(self) -> Int {
  var area = 0
  for hole in @flesh.holes {
    points = hole.points.map(point => @place(point.x, point.y))
    for y in 0..form.height {
      var crossings = List<(F64, Int)>()
      for i, from in points {
        to = points[(i + 1) % points.size]
        if (from.y < F64(y)) == (to.y < F64(y)) { continue }
        crossings.push(
          (
            mix(from.x, to.x, (F64(y) - from.y) / (to.y - from.y)),
            if to.y > from.y { 1 } else { -1 },
          )
        )
      }

      crossings.sort_by(crossing => crossing.0)
      var winding = 0
      for i, crossing in crossings {
        if winding < 0 {
          area += (crossing.0 - crossings[i - 1].0).round().to_int_clamped()
        }

        winding += crossing.1
      }
    }
  }

  area
}

test "a grin is still open after a week, and by the end its lips rest on each other" {
  mouth = box(170, 360, 460, 395)
  week = aged(mouth, 7)
  expect week.place(315.0, 397.7).y - week.place(315.0, 357.3).y > 25.0
  month = aged(mouth, last_day)
  expect (month.place(315.0, 397.7).y - month.place(315.0, 357.3).y).is_near(0.0, 1.5)
}

test "no stencil's lips pass through each other" {
  set_time_limit(120s)
  expect aged(each(Stencil.all).cuts(), last_day).overlap() < 40
}

test "a slit's lips don't pass through each other, though they bear the whole weight for weeks" {
  set_time_limit(120s)
  zigzag = path([(120, 330), (200, 400), (260, 340), (330, 410), (400, 340), (500, 380)])
  expect aged(each(path([(120, 300), (510, 307)]), zigzag), last_day).overlap() < 40
}

test "the lips of a Fine or Broad slit don't pass through each other" {
  set_time_limit(120s)
  zigzag = path([(120, 330), (200, 400), (260, 340), (330, 410), (400, 340), (500, 380)])
  slit = each(path([(120, 300), (510, 307)]), zigzag)
  expect aged(cut_with(each(Blade.fine, Blade.broad), slit), last_day).overlap() < 40
}

// How many degrees the tip of a tooth has turned, some days after it's cut.
fn curl_of_tooth(half_width: Int, cut_on: Day = 0, days: Int = 14) -> F64 {
  (left, right) = (240 - half_width, 240 + half_width)
  cuts = path([
    (130, 250), (left, 250), (left, 330), (right, 330), (right, 250), (480, 250), (440, 430),
    (190, 430), (130, 250),
  ])
  pumpkin = aged(dated(cut_on, cuts), cut_on + days)
  tip = pumpkin.place(240.0, 325.0) - pumpkin.place(240.0, 310.0)
  tip.x.atan2(tip.y).to_degrees().abs()
}

test "a thin tooth curls, and a broad one hardly does" {
  expect curl_of_tooth(12) > 30.0
  expect curl_of_tooth(55) < 10.0
}

test "a tooth that's cut in November curls in its own time" {
  set_time_limit(120s)
  start = curl_of_tooth(12, cut_on: 16, days: 0)
  expect (curl_of_tooth(12, cut_on: 16, days: 1) - start).abs() < 1.5 * curl_of_tooth(12, days: 1)
  expect curl_of_tooth(12, cut_on: 16) > 30.0
}

// The same for a tooth that's 80 long, and points some way across a hole whose middle is given.
fn curl_in_hole(
  middle: Vector,
  direction: Vector,
  half_width: F64,
  blade: Blade = :regular,
) -> F64 {
  tip_at = 12.4 + blade.radius
  half = [(tip_at, half_width), (-65.0, half_width), (-65.0, 90.0), (65.0, 70.0)]
  corners = half + half.reversed().map(((x, y)) => (x, -y)) + half[..1]
  spots = corners.map(((x, y)) => Spot.nearest(middle + Vector { x, y }.turned_by(direction)))
  pumpkin = aged(cut_with(blade, through(spots)), 14)
  (near, far) = (middle - direction * 5.0, middle + direction * 10.0)
  tip = pumpkin.place(far.x, far.y) - pumpkin.place(near.x, near.y)
  direction.across(tip).atan2(direction.along(tip)).to_degrees().abs()
}

test "a thin tooth curls in the middle of the face too" {
  expect curl_in_hole(form.face_center, Vector { y: each(1.0, -1.0) }, 9.0) > 30.0
}

test "a thin tooth that points sideways curls" {
  expect curl_in_hole(Vector { x: 240.0, y: 280.0 }, Vector { x: 1.0 }, 12.0) > 30.0
}

test "a thin tooth that lies aslant, across several columns of patches, curls" {
  expect curl_in_hole(Vector { x: 240.0, y: 280.0 }, Vector { x: 1.0, y: 1.0 }.direction(), 6.0)
    > 30.0
}

test "every thin tooth curls, wherever it is and whichever way it points" (seed: u32) {
  set_time_limit(120s)
  var rng = random.new(seed)
  offset = Vector { x: 160.0 * (rng.float() - 0.5), y: 60.0 * (rng.float() - 0.5) }
  angle = tau * rng.float()
  direction = Vector { x: angle.cos(), y: angle.sin() }
  expect curl_in_hole(form.face_center + offset, direction, mix(6.0, 12.0, rng.float())) > 30.0
}

test "a thin tooth that's cut with Fine or Broad curls" {
  set_time_limit(120s)
  blade = each(Blade.fine, Blade.broad)
  angle = tau * F64(each(0..10)) / 10.0
  direction = Vector { x: angle.cos(), y: angle.sin() }
  expect curl_in_hole(Vector { x: 280.0, y: 280.0 }, direction, 6.4 + blade.radius, blade) > 30.0
}

test "a cheek sags further when there's a mouth below it" {
  whole = aged([], 21).place(190.0, 320.0)
  expect aged(box(170, 360, 460, 410), 21).place(190.0, 320.0).y > whole.y + 8.0
}

test "a mouth that's cut in November moves nothing that day, and the cheek gives way the next" {
  set_time_limit(120s)
  mouth = dated(20, box(170, 360, 460, 410))
  expect aged(mouth, 20).place(190.0, 320.0) == aged([], 20).place(190.0, 320.0)
  expect aged(mouth, 21).place(190.0, 320.0).y > aged([], 21).place(190.0, 320.0).y + 2.0
}

test "a pumpkin that has been slashed to ribbons stays in one piece, on the porch" {
  set_time_limit(120s)
  slashes =
    List.filled_by(24, i => path([(80 + 20 * i, 130), (90 + 19 * i, 400)])).flat_map(it => it)
  pumpkin = aged(slashes + path([(100, 250), (530, 260)]), last_day)
  expect pumpkin.shape.all(node => -70.0 < node.x < 700.0 and 0.0 < node.y < 560.0)
}

test "the flesh that sags is weakest beside a cut, and shrinks and sinks the most there" {
  flesh = slit_flesh()
  body = body_on(flesh, 10, flesh.mesh.fresh)
  panels = patches_above_slit(flesh).map(patch => body.panels[patch])

  // These are worked out by hand, from softnesses of 0.248, 0.108 and 0.06.
  for i, (stiffness, width) in [(0.524, 14.777), (0.755, 14.903), (0.856, 14.946)] {
    expect panels[i].stiffness.is_near(stiffness, 0.002)
    expect (panels[i].corners[1].x - panels[i].corners[0].x).is_near(width, 0.002)
  }

  inward = panels.map(panel => body.nodes[panel.nodes[0]].load.z)
  expect inward[0] > 2.0 * inward[1] and inward[1] > inward[2] > 0.0
}

// How deep the edges overlap, on average, along the seams where they could meet.
fn Aged.overlap_depth(self) -> F64 {
  if @flesh.holes.is_empty() { return 0.0 }
  var length = 0.0
  for Edge { from, to } in @flesh.edges {
    length += (to.place_in(@shape) - from.place_in(@shape)).length()
  }

  F64(@overlap()) / (length / 2.0)
}

// Upright cuts from rim to rim, which leave ribbons that are `pitch` less 5 pixels wide.
fn ribbons(pitch: Int) -> List<Cut> {
  List.filled_by(200 / pitch, i => 90 + pitch * i).flat_map(x => path([(x, 0), (x, form.height)]))
}

test "thin ribbons that slide past each other aren't pulled through each other" {
  set_time_limit(120s)
  expect aged(ribbons(each(8, 10)), last_day).overlap() < 40
}

test "a stack of thin ribbons that's crushed overlaps by less than a pixel" {
  set_time_limit(120s)
  stack = [300, 310, 320, 330, 340].flat_map(y => path([(150, y), (480, y)]))
  expect aged(stack, last_day).overlap_depth() < 1.0
}

// Whether no flesh has been drawn out like gum, as a piece would be if it fell while still
// attached.
fn Aged.holds_together(self) -> Bool {
  @flesh.mesh.patches.all(patch => {
    [a, b, c, d] = patch.nodes
    [(a, b), (a, c), (b, d), (c, d)].all(
      ((from, to)) => (@shape[from] - @shape[to]).length() < 2.5 * mesh.patch_size
    )
  })
}

// Whether the whole outline is on the warped rind's image, and above the bottom of the picture.
fn Aged.is_in_picture(self) -> Bool {
  ([@flesh.silhouette] + @flesh.holes).flat_map(outline => outline.points).all(point => {
    Vector { x, y, .. } = @place(point.x, point.y)
    -F64(warp.margin) < x < F64(form.width + warp.margin)
      and 0.0 < y < scene_height - pumpkin_corner.y
  })
}

// A flick, and then a finger that drags the middle of the mouth down as far as it can.
fn Aged.shaken(self) -> Aged {
  var wobble = Wobble(@flesh, last_day, @shape)
  wobble.flick(Flick { at: Vector { x: 30.0, y: 360.0 }, direction: Vector { x: 0.95, y: 0.3 } })
  finger = Prod { at: Vector { x: 315.0, y: 360.0 }, pull: Vector { y: 200.0 } }
  for frame in 0..30 {
    wobble.advance(@flesh, if frame < 10 { none } else { some(finger) }, 1.0 / 60.0)
  }

  Aged { ..self, shape: wobble.shape() }
}

fn expect_to_last_the_month(cuts: [Cut]) {
  pumpkin = aged(cuts, last_day)
  expect pumpkin.holds_together() and pumpkin.is_in_picture()

  // That's two thirds of one patch.
  expect pumpkin.overlap() < 150
  shaken = pumpkin.shaken()
  expect shaken.holds_together() and shaken.is_in_picture()
  expect shaken.overlap_depth() < 1.5
}

test "a drawn face lasts the month and a shaking, with its edges at rest on each other" (
  seed: u32,
) {
  set_time_limit(120s)
  expect_to_last_the_month(scribble(seed))
}

test "a face that's drawn on again in November lasts the month" {
  set_time_limit(120s)
  var rng = random.new(each(0..12))
  days = [0, 1 + rng.below(last_day), 1 + rng.below(last_day)]
  expect_to_last_the_month(days.flat_map(day => dated(day, scribble(u32(rng.below(1_000_000))))))
}

test "a face that's drawn only on the rim, and has no holes, lasts the month" {
  cuts = scribble(1_437_722_641)
  expect not cuts.is_empty() and Flesh(carved(cuts)).holes.is_empty()
  expect_to_last_the_month(cuts)
}

// Nearly all of the face, cut round but for a hinge a few pixels wide.
fn flap(hinge_turns: F64) -> List<Cut> {
  through(List.filled_by(201, i => {
    angle = tau * (hinge_turns + 0.004 + 0.992 * F64(i) / 200.0)
    Spot.nearest(form.face_center + Vector { x: 235.0 * angle.cos(), y: 165.0 * angle.sin() })
  }))
}

test "the heaviest flap lasts the month, whether it hangs from its side, bottom or top" {
  set_time_limit(120s)
  cuts = flap(each(0.0, 0.25, 0.75))
  expect carved(cuts).shell.flesh[form.sample_under(form.face_center)]
  expect_to_last_the_month(cuts)
}

test "the heaviest flap lasts the month if it's cut late, and takes all its weight at once" {
  set_time_limit(120s)
  expect_to_last_the_month(dated(each(20, 29), flap(each(0.0, 0.25, 0.75))))
}

fn drawn_on_three_days(seed: Int) -> List<Cut> {
  var rng = random.new(seed)
  days = [0, 1 + rng.below(last_day), 1 + rng.below(last_day)]
  days.flat_map(day => dated(day, mixed_scribble(u32(rng.below(1_000_000)))))
}

test "a face that's drawn on several days, with Fine or with all three blades, lasts the month" {
  set_time_limit(120s)
  cuts = drawn_on_three_days(each(1..=8))
  expect_to_last_the_month(each(cuts, cut_with(:fine, cuts)))
}

// The same as `holds_together`, but measured between the samples of flesh.
fn Aged.flesh_holds_together(self) -> Bool {
  @flesh.mesh.patches.all(patch => {
    places = patch.samples.map(sample => form.place_of(sample))
    every a in places {
      every b in places {
        (a - b).length() != form.spacing
          or (@place(a.x, a.y) - @place(b.x, b.y)).length() < 2.5 * form.spacing
      }
    }
  })
}

// One patch of the lip is splayed past the limit there, at two corners that are in the air.
test "the flesh of a lip holds together when a heavy flap drives its point into it" {
  set_time_limit(120s)
  cuts = drawn_on_three_days(0)
  pumpkin = aged(each(cuts, cut_with(:fine, cuts)), last_day)
  shaken = pumpkin.shaken()
  expect [pumpkin, shaken].all(it => it.flesh_holds_together() and it.is_in_picture())
  expect pumpkin.overlap() < 150 and shaken.overlap_depth() < 1.5
}

test "the heaviest flap lasts the month if it's cut with Fine" {
  set_time_limit(120s)
  cuts = cut_with(:fine, flap(each(0.0, 0.25, 0.75)))
  expect carved(cuts).shell.flesh[form.sample_under(form.face_center)]
  expect_to_last_the_month(cuts)
}

test "whiskers that are cut close together with Fine, level or aslant, last the month" {
  set_time_limit(120s)
  (rise, pitch) = each((0, 5), (0, 6), (40, 8), (100, 11))
  whiskers = [0, 1, 2].flat_map(i => path([(200, 300 + pitch * i), (300, 300 - rise + pitch * i)]))
  expect_to_last_the_month(cut_with(:fine, whiskers))
}
