// One carving's November. Days are worked out when they're first needed, and saved in the diary.
import ./calendar { Day, last_day }
import ./diary { Diary, keeps_days }
import ./flesh { Flesh }
import ./mesh { Shape }
import ./sag

pub type Month { pub readonly flesh: Flesh, pub readonly diary: Diary<Shape> }
  claim every method { keeps_days((old self).diary.shapes, @diary.shapes) }

pub fn Month.new(take flesh: Flesh) -> Month {
  diary = Diary<Shape>.new(flesh.mesh.fresh)
  Month { flesh, diary }
}

pub fn Month.live_until(edit self, day: Day) {
  claim @diary.latest_day() >= day

  while @diary.latest_day() < day {
    invariant keeps_days((old self).diary.shapes, @diary.shapes)

    latest = @diary.latest_day()
    @diary.save_next_day(sag.shape_on(@flesh, latest + 1, @diary.shapes[latest]))
  }
}
