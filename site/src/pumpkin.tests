import json
import ./face { Face, Spot, through }
import ./flesh { Flesh }
import ./form
import ./grid
import ./helpers { box, carved, cut_with, dated, digest, mixed_scribble, month_of, path, scribble }
import ./sag
import ./stencils { Stencil }
import ./vector { Vector }
import ./warp

type Across = Int where 0 <= it <= form.width
type Down = Int where 0 <= it <= form.height

test "any scribble can be carved, aged and flicked" (points: List<(Across, Down)>) {
  set_time_limit(120s)
  var month = month_of(dated(each(0, 1), through(points.map(((x, y)) => Spot { x, y }))))
  month.turn_to(1)
  month.flick(Flick { at: form.face_center, direction: Vector { x: 1.0 } })
  month.advance(none, 0.01)
  for node, place in month.shape() {
    expect (place - month.flesh().mesh.fresh[node]).length() < 60.0
  }
}

const eye = box(180, 190, 260, 250)
const mouth = box(170, 360, 460, 395)
const cheek = Vector { x: 150.0, y: 330.0 }

// How a face should look on a day. It's worked out from the cuts alone, and nothing is kept.
fn plain_look(grains: [Grain], cuts: [Cut], day: Day) -> Look {
  if day == 0 { return Look.fresh(carved(made_on(cuts, 0))) }
  var flesh = Flesh(carved(made_on(cuts, 0)))
  var shape = flesh.mesh.fresh
  for next in 1..=day {
    shape = sag.shape_on(flesh, next, shape)
    if made_on(cuts, next).is_empty() { continue }
    carving = carved(cuts.filter(cut => cut.day <= next))
    left = flesh.cut_to(carving)
    shape = flesh.mesh.hand_on(shape, left.mesh)
    flesh = if next < day { left.aired(carving, next) } else { left }
  }

  rind = skin.skin_on(day, grains, flesh.exposures, skin.puckers(flesh.exposures))
  Look.of(flesh, shape, rind, F64(day) / 30.0)
}

// This keeps a failure from printing two million bytes of pixels.
fn are_alike(a: Look, b: Look) -> Bool { a == b }

test "a hole that's cut after going back is there on the later days" {
  var pumpkin = Pumpkin()
  _ = pumpkin.carve(eye)
  expect pumpkin.show(3.0).holes.size == 1
  _ = pumpkin.show(0.0)
  _ = pumpkin.carve(mouth)
  expect pumpkin.show(2.0).holes.size == 2
  expect are_alike(pumpkin.show(4.0), plain_look(pumpkin.grains, eye + mouth, 4))
}

test "a new pumpkin has none of the old one's days" {
  var pumpkin = Pumpkin()
  _ = pumpkin.carve(eye)
  _ = pumpkin.show(2.0)
  pumpkin.keep_first(0)
  expect are_alike(pumpkin.show(2.0), plain_look(pumpkin.grains, [], 2))
}

// The flesh of a face that has been saved for a day.
fn flesh_on(pumpkin: Pumpkin, day: Day) -> Mask {
  pumpkin.aging?.month.diary.entries[day].carving.shell.flesh else panic("it has aged")
}

test "a piece falls on the first day on which the cuts so far leave it free, whichever came first" {
  set_time_limit(120s)
  flap = path([(260, 240), (260, 340), (370, 340), (370, 240)])
  across = dated(10, path([(230, 265), (400, 265)]))
  (first, second) = each((flap, across), (across, flap))
  var pumpkin = Pumpkin()
  expect pumpkin.carve(first).is_empty()
  _ = pumpkin.show(12.0)
  _ = pumpkin.carve(second)
  _ = pumpkin.show(12.0)
  middle = form.sample_under(Vector { x: 315.0, y: 300.0 })
  expect every day in 0..=12 { flesh_on(pumpkin, day)[middle] == (day < 10) }
}

// The mean red of the rind just above the eye, wherever that has sagged to.
fn red_above_eye(look: Look) -> Int {
  pixels = look.pixels else panic("it has aged")
  var reds = List<Int>()
  for i, carved_at in Look.fresh(carved(eye)).holes[0].points {
    if carved_at.y > 188.0 { continue }
    Spot { x, y } = Spot.nearest(look.holes[0].points[i] - Vector { y: 4.0 })
    reds.push(pixels[4 * ((y + warp.margin / 2) * warp.width + x + warp.margin)])
  }

  reds.sum() / reds.size
}

test "the rind that's shown browns beside a cut, and is fresher again on going back" {
  var pumpkin = Pumpkin()
  _ = pumpkin.carve(eye)
  early = red_above_eye(pumpkin.show(1.0))
  expect early > 200
  expect red_above_eye(pumpkin.show(25.0)) < early * 7 / 10
  expect red_above_eye(pumpkin.show(1.0)) == early
}

test "a portrait is what was shown on its own day, whatever the pumpkin is doing by then" {
  set_time_limit(120s)
  var pumpkin = Pumpkin()
  _ = pumpkin.carve(eye + mouth)
  seen = calendar.portrait_days.map(day => pumpkin.show(F64(day)))
  _ = pumpkin.show(9.5)
  expect pumpkin.advance(Prod { at: cheek }, 0.05)
  for i, day in calendar.portrait_days { expect are_alike(pumpkin.portrait(day), seen[i]) }
}

test "between two days, the shape that's shown is between theirs" {
  var pumpkin = Pumpkin()
  (first, second) = (pumpkin.show(1.0).stem_foot.y, pumpkin.show(2.0).stem_foot.y)
  expect second > first + 1.0
  expect pumpkin.show(1.25).stem_foot.y.is_near(0.75 * first + 0.25 * second, 1e-9)
}

// With few cuts and few days, the steps often come back to the same ones.
type Mark = eye | mouth | slit
type EarlyDay = Int where 0 <= it <= 3

type Step =
  | carve(Mark, EarlyDay)
  | undo
  | start_over
  | show(EarlyDay)
  | pass(EarlyDay)
  | flick
  | prod

type Steps = List<Step> where it.size <= 8

table cuts_of(mark: Mark) -> List<Cut> {
  :eye   => eye
  :mouth => mouth
  :slit  => path([(220, 220), (300, 380)])
}

test "once it's at rest, its look depends only on the cuts and the day" (
  steps: Steps,
  day: EarlyDay,
) {
  set_time_limit(120s)
  var pumpkin = Pumpkin(), cuts = List<Cut>(), sizes = List<Int>()
  for step in steps {
    match step {
      :carve(mark, on) => {
        sizes.push(cuts.size)
        _ = pumpkin.carve(dated(on, cuts_of(mark)))
        cuts.append(dated(on, cuts_of(mark)))
      }
      :undo => if sizes.pop() is some(size) {
        pumpkin.keep_first(size)
        cuts.truncate(size)
      }
      :start_over => {
        pumpkin.keep_first(0)
        cuts.clear()
        sizes.clear()
      }
      :show(other) => _ = pumpkin.show(F64(other))
      :pass(other) => _ = pumpkin.show(F64(other) + 0.5)
      :flick => pumpkin.flick(Flick { at: cheek, direction: Vector { x: 1.0 } })
      :prod => _ = pumpkin.advance(Prod { at: cheek }, 0.02)
    }
  }

  expect not pumpkin.advance(none, 10.0)
  expected = plain_look(pumpkin.grains, cuts, day)
  expect are_alike(pumpkin.show(F64(day)), expected)
  expect are_alike(pumpkin.portrait(day), expected)
}

fn fingerprint(look: Look) -> Text {
  pixels = look.pixels else panic("it has aged")
  points = ([look.silhouette] + look.holes).flat_map(outline => outline.points)
  digest(concat([pixels, points.map(it => "{it.x},{it.y}").join(" ")]))
}

// These were taken from the version that could only be carved on Halloween.
test "a pumpkin that's carved only on Halloween ages exactly as it always has" {
  set_time_limit(120s)
  (stencil, prints) = each(
    (Stencil.classic, "72054b746caa68b1 03debd52f9fd7a8e"),
    (Stencil.fangs, "3ea3ecd80a585cc3 9a17740f5c305520"),
  )
  var pumpkin = Pumpkin()
  _ = pumpkin.carve(stencil.cuts())
  expect [9.5, 30.0].map(moment => fingerprint(pumpkin.show(moment))).join(" ") == prints
}

// Three scribbles that were drawn with the mirror on, on three days, as the page saved them.
const regular_face: [u8] = embed "golden/regular_face.json"

// The squares of the grid whose flesh meets only at a corner.
fn pinches(flesh: Mask) -> Int {
  List.filled_by(grid.sample_count - grid.columns - 1, it => it).count(it => {
    below = it + grid.columns
    flesh[it] == flesh[below + 1] and flesh[it + 1] == flesh[below] and flesh[it] != flesh[below]
  })
}

// These were taken from the version that had only one blade.
test "a pumpkin that's drawn on with Regular alone looks and ages exactly as it always has" {
  set_time_limit(120s)
  cuts = json.decode<Face>(regular_face).cuts
  expect pinches(flesh_of(cuts)) > 0
  var pumpkin = Pumpkin()
  _ = pumpkin.carve(cuts)
  expect [7.0, 8.0, 17.0, 30.0].map(moment => fingerprint(pumpkin.show(moment))).join(" ")
    == "500c3e12058854c0 47c2a81adb7807ca b18a81514e977ef6 554e15a5148d95ac"
}

// These were taken from the first version that had three blades.
test "a pumpkin that's cut with every blade looks and ages exactly as it always has" {
  set_time_limit(120s)
  var pumpkin = Pumpkin()
  _ = pumpkin.carve(
    cut_with(:fine, scribble(6)) + dated(8, mixed_scribble(5)) + dated(17, mixed_scribble(9))
  )
  expect [7.0, 8.0, 17.0, 30.0].map(moment => fingerprint(pumpkin.show(moment))).join(" ")
    == "23dabeeb1955705f 49a9feccfea82972 1244694cee5a2e50 ae5c366bed1c44e3"
}

test "a face that's cut with every blade drops its pieces, and looks as its cuts alone say" {
  set_time_limit(120s)
  seed = u32(each(0..8))
  diamond = cut_with(:fine, path([(315, 200), (400, 290), (300, 380), (220, 280), (315, 200)]))
  cuts = cut_with(:fine, scribble(seed)) + dated(2, mixed_scribble(seed + 10) + diamond)
  var pumpkin = Pumpkin()
  _ = pumpkin.carve(cuts)
  _ = pumpkin.show(2.0)
  expect not pumpkin.debris(pumpkin.fallen(), 2.0).pieces.is_empty()
  expect are_alike(pumpkin.show(4.0), plain_look(pumpkin.grains, cuts, 4))
}
