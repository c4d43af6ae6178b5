// One carving's November. A day is worked out when it's first reached, and saved in the diary.
import ./calendar { Day }
import ./diary { Diary, keeps_days }
import ./flesh { Flesh }
import ./mesh { Shape }
import ./sag

pub type Month {
  pub readonly flesh: Flesh,
  pub readonly diary: Diary<Shape>,
  pub readonly today: Day = 0,
}
  claim @today <= @diary.latest_day()
  // Nothing that's done to the pumpkin alters a day that has been saved.
  claim every method { keeps_days((old self).diary.shapes, @diary.shapes) }

pub fn Month.new(take flesh: Flesh) -> Month {
  diary = Diary<Shape>.new(flesh.mesh.fresh)
  Month { flesh, diary }
}

pub fn Month.turn_to(edit self, day: Day) {
  claim @today == day
  claim if day < old @today { identical(@shape(), (old self).diary.shapes[day]) }

  while @diary.latest_day() < day {
    invariant keeps_days((old self).diary.shapes, @diary.shapes)

    latest = @diary.latest_day()
    @diary.save_next_day(sag.shape_on(@flesh, latest + 1, @diary.shapes[latest]))
  }

  @today = day
}

pub fn Month.shape(self) -> Shape { @diary.shapes[@today] }

// The shape on the way from yesterday to today, which is still `lag` of a day off.
pub fn Month.shape_before(self, lag: F64) -> Shape {
  claim if lag == 0.0 { identical(result, @shape()) }

  var shape = @shape()
  if lag == 0.0 or @today == 0 { return shape }
  (yesterday, today) = (@diary.shapes[@today - 1], @diary.shapes[@today])
  for node, edit place in shape { place += (yesterday[node] - today[node]) * lag }
  shape
}
