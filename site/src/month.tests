import ./form
import ./helpers { box, dated, month_of }
import ./stencils { Stencil }

fn classic_month() -> Month { month_of(Stencil.classic.cuts()) }

test "going back gives the shape that was seen on that day" {
  var month = classic_month()
  month.turn_to(3)
  seen = month.shape()
  month.turn_to(6)
  expect month.shape() != seen
  month.turn_to(3)
  expect month.shape() == seen
  month.turn_to(0)
  expect month.shape() == month.flesh().mesh.fresh
}

test "a day has the same shape however it's reached" {
  var direct = classic_month(), wandering = classic_month()
  direct.turn_to(5)
  for day in [2, 0, 4, 1, 5] { wandering.turn_to(day) }
  expect wandering.shape() == direct.shape()
}

test "between two days, the shape is between theirs" {
  var month = classic_month()
  month.turn_to(2)
  (yesterday, today) =
    (month.diary.entries[1].evening.shape[0].y, month.diary.entries[2].evening.shape[0].y)
  expect today > yesterday
  expect month.shape_before(0.25)[0].y.is_near(0.25 * yesterday + 0.75 * today, 1e-9)
}

const cheek = Vector { x: 150.0, y: 330.0 }
const flick = Flick { at: cheek, direction: Vector { x: 1.0 } }
const frame = 1.0 / 60.0

// How far the furthest node is from where it's saved for today.
fn displacement(month: Month) -> F64 {
  var most = 0.0
  for node, place in month.shape() {
    most = max(most, (place - month.entry().evening.shape[node]).length())
  }

  most
}

// `swings` counts how often the crown changes sides in the first half second.
data Response { seconds: F64 = 0.0, reach: F64 = 0.0, swings: Int = 0 }

fn flick_on(day: Day) -> Response {
  var month = classic_month(), response = Response {}, is_right = true
  month.turn_to(day)
  saved = month.shape()
  month.flick(flick)
  while not month.is_still() {
    month.advance(none, frame)
    response.seconds += frame
    response.reach = max(response.reach, displacement(month))
    if response.seconds < 0.5 and (month.shape()[0].x > saved[0].x) != is_right {
      is_right = not is_right
      response.swings += 1
    }
  }

  expect month.shape() == saved
  response
}

test "a flick is a tight shudder on the first day, and a long wobble weeks later" {
  set_time_limit(120s)
  (firm, soft) = (flick_on(0), flick_on(25))
  expect firm.seconds < 0.6 and 2.0 < firm.reach < 8.0 and firm.swings >= 6
  expect soft.seconds > 3.5 and soft.reach > 3.0 * firm.reach and 1 <= soft.swings <= 3
}

fn dent_on(day: Day) -> F64 {
  var month = classic_month()
  month.turn_to(day)
  for _ in 0..30 { month.advance(Prod { at: cheek }, frame) }
  displacement(month)
}

test "a prod hardly dents firm flesh, and sinks into soft flesh" {
  set_time_limit(120s)
  expect 0.0 < dent_on(0) < 2.0
  expect dent_on(25) > 6.0
}

test "a touch that misses does nothing" {
  var month = classic_month()
  month.flick(Flick { ..flick, at: Vector { x: -60.0, y: 20.0 } })
  month.advance(Prod { at: Vector { x: -60.0, y: 20.0 } }, frame)
  expect month.is_still()
}

test "a touch that misses doesn't still a wobble" {
  var month = classic_month(), untouched = classic_month()
  month.flick(flick)
  untouched.flick(flick)
  for _ in 0..60 {
    month.advance(Prod { at: Vector { x: -60.0, y: 20.0 } }, frame)
    untouched.advance(none, frame)
    expect displacement(month) == displacement(untouched)
  }

  expect month.is_still()
}

test "a wobble carries on into the next day and leaves no mark there, and going back ends it" {
  var month = classic_month(), untouched = classic_month()
  month.turn_to(2)
  month.flick(flick)
  month.advance(none, frame)
  month.turn_to(4)
  expect displacement(month) > 1.0
  month.turn_to(3)
  untouched.turn_to(3)
  expect month.is_still() and month.shape() == untouched.shape()
}

test "a wobble carries on into a day that has a stroke" {
  var month = month_of(Stencil.classic.cuts() + dated(3, box(280, 130, 350, 190)))
  month.turn_to(2)
  month.flick(flick)
  month.advance(none, frame)
  swing = displacement(month)
  month.turn_to(3)
  expect swing > 1.0 and displacement(month).is_near(swing, 1e-9)
  while not month.is_still() { month.advance(none, frame) }
  expect month.shape() == month.entry().evening.shape
}

test "wild flicking and dragging on the last day can't shake it apart" {
  set_time_limit(120s)
  var month = classic_month()
  month.turn_to(30)
  for i in 0..240 {
    side = if i / 16 % 2 == 0 { 1.0 } else { -1.0 }
    if i % 4 == 0 {
      month.flick(Flick { at: form.face_center, direction: Vector { x: side } })
    }

    prod = Prod { at: Vector { x: 315.0, y: 420.0 }, pull: Vector { y: side * 900.0 } }
    month.advance(if i > 160 { some(prod) } else { none }, frame)
    expect displacement(month) < 70.0
  }
}

test "a soft lip that's dragged hard into the other never runs ahead of the finger" {
  set_time_limit(120s)
  var month = classic_month()
  month.turn_to(29)
  for i in 0..96 {
    pull = Vector { y: if i < 48 { 900.0 } else { -900.0 } }
    month.advance(Prod { at: Vector { x: 315.0, y: 420.0 }, pull }, frame)
    expect displacement(month) < 70.0
  }
}
