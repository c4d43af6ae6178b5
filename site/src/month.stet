// One carving's November. A day is worked out when it's first reached, and saved in the diary.
import ./calendar { Day }
import ./diary { Diary, keeps_days }
import ./flesh { Flesh }
import ./mesh { Shape }
import ./sag
import ./vector { Vector }
import ./wobble { Flick, Prod, Wobble }

pub type Month {
  pub readonly flesh: Flesh,
  pub readonly diary: Diary<Shape>,
  pub readonly today: Day = 0,
  wobble: Wobble? = none,
}
  claim @today <= @diary.latest_day()
  // Each saved day follows from the flesh and the day before, so no prod leaves a mark on it.
  claim identical(@diary.shapes[0], @flesh.mesh.fresh)
  claim every day in 1..@diary.shapes.size {
    identical(@diary.shapes[day], sag.shape_on(@flesh, day, @diary.shapes[day - 1]))
  }
  // A wobble has today's softness, and comes to rest in today's saved shape.
  claim if @wobble is some(wobble) {
    @flesh.bends_as(wobble.body.panels, @today) and identical(wobble.rest, @diary.shapes[@today])
  }
  // Nothing that's done to the pumpkin alters a day that has been saved.
  claim every method { keeps_days((old self).diary.shapes, @diary.shapes) }
  claim every method { identical(@flesh, old @flesh) }
  claim every method except [turn_to] { @today == old @today }

// The same flesh always has the same days, so they can be worked out afresh after a reload.
pub proof fn days_follow_from_the_flesh(a: Month, b: Month, day: Day) {
  require identical(a.flesh, b.flesh), day <= a.diary.latest_day(), day <= b.diary.latest_day()
  claim identical(a.diary.shapes[day], b.diary.shapes[day])

  if day > 0 { days_follow_from_the_flesh(a, b, day - 1) }
}

pub fn Month.new(take flesh: Flesh) -> Month {
  claim identical(result.flesh, old flesh) and result.today == 0 and result.is_still()

  diary = Diary<Shape>.new(flesh.mesh.fresh)
  Month { flesh, diary }
}

pub fn Month.turn_to(edit self, day: Day) {
  claim @today == day
  claim if day < old @today { identical(@shape(), (old self).diary.shapes[day]) }
  claim if day < old @today or old @is_still() { @is_still() }

  while @diary.latest_day() < day {
    latest = @diary.latest_day()
    @diary.save_next_day(sag.shape_on(@flesh, latest + 1, @diary.shapes[latest]))
  }

  // A wobble carries on while the days pass, but doesn't follow anyone back.
  earlier = @wobble.take()
  is_forward = day >= @today
  @today = day
  if is_forward and earlier is some(wobble) {
    var later = Wobble(@flesh, day, @diary.shapes[day])
    later.take_over(wobble)
    @wobble = later
  }
}

pub fn Month.flick(edit self, flick: Flick) {
  claim before Wobble.flick(_, _) { (old self).has_flesh_near(flick.at) }

  if not @has_flesh_near(flick.at) { return }
  @stir()
  if edit @wobble is some(wobble) { wobble.flick(flick) }
}

// Lets some seconds go by, with a finger on the pumpkin or without.
pub fn Month.advance(edit self, prod: Prod?, seconds: F64) {
  // A wobble feels a finger that's on the flesh, and no other.
  claim before Wobble.advance(_, _, felt, _) {
    identical(felt, if prod is some(it) and (old self).has_flesh_near(it.at) { prod } else { none })
  }

  touch = if prod is some(finger) and @has_flesh_near(finger.at) { prod } else { none }
  if touch is not none { @stir() }
  if edit @wobble is some(wobble) {
    wobble.advance(@flesh, touch, seconds)
    if wobble.is_over() { @wobble = none }
  }
}

fn Month.stir(edit self) {
  if @is_still() { @wobble = Wobble(@flesh, @today, @diary.shapes[@today]) }
}

fn Month.has_flesh_near(self, at: Vector) -> Bool {
  @diary.shapes[@today].any(node => (node - at).length() < 30.0)
}

pub fn Month.is_still(self) -> Bool { @wobble is none }

pub fn Month.shape(self) -> Shape {
  claim if @is_still() { identical(result, @diary.shapes[@today]) }

  if @wobble is some(wobble) { wobble.shape() } else { @diary.shapes[@today] }
}

// The shape on the way from yesterday to today, which is still `lag` of a day off.
pub fn Month.shape_before(self, lag: F64) -> Shape {
  claim if lag == 0.0 { identical(result, @shape()) }

  var shape = @shape()
  if lag == 0.0 or @today == 0 { return shape }
  (yesterday, today) = (@diary.shapes[@today - 1], @diary.shapes[@today])
  for node, edit place in shape { place += (yesterday[node] - today[node]) * lag }
  shape
}
