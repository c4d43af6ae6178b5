// The third rule: going back to an earlier day restores exactly that day's saved shape.
import ./calendar { Day, last_day }

// A shape for each day so far, starting with Halloween.
pub type Diary<Shape> { pub readonly shapes: List<Shape> }
  claim 1 <= @shapes.size <= last_day + 1
  // A day that has been saved is never changed or lost, by any method that's here now or added
  // later.
  claim every method { keeps_days(old @shapes, @shapes) }

pub spec fn keeps_days<Shape>(before: [Shape], after: [Shape]) -> Bool {
  before.size <= after.size and every day in 0..before.size { identical(after[day], before[day]) }
}

pub fn Diary.new<Shape>(take halloween: Shape) -> Diary<Shape> {
  claim result.shapes.size == 1 and identical(result.shapes[0], old halloween)

  Diary { shapes: [halloween] }
}

pub fn Diary.latest_day(self) -> Day { @shapes.size - 1 }

pub fn Diary.save_next_day(edit self, take shape: Shape) {
  proved require @latest_day() < last_day
  claim @latest_day() == old @latest_day() + 1
  claim identical(@shapes[@latest_day()], old shape)

  @shapes.push(shape)
}
