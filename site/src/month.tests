import ./carving { Carving }
import ./stencils { Stencil }

fn classic_month() -> Month {
  var carving = Carving()
  _ = carving.cut(Stencil.classic.cuts())
  Month(Flesh(carving))
}

test "going back gives the shape that was seen on that day" {
  var month = classic_month()
  month.turn_to(3)
  seen = month.shape()
  month.turn_to(6)
  expect month.shape() != seen
  month.turn_to(3)
  expect month.shape() == seen
  month.turn_to(0)
  expect month.shape() == month.flesh.mesh.fresh
}

test "a day has the same shape however it's reached" {
  var direct = classic_month(), wandering = classic_month()
  direct.turn_to(5)
  for day in [2, 0, 4, 1, 5] { wandering.turn_to(day) }
  expect wandering.shape() == direct.shape()
}

test "between two days, the shape is between theirs" {
  var month = classic_month()
  month.turn_to(2)
  (yesterday, today) = (month.diary.shapes[1][0].y, month.diary.shapes[2][0].y)
  expect today > yesterday
  expect month.shape_before(0.25)[0].y.is_near(0.25 * yesterday + 0.75 * today, 1e-9)
}
