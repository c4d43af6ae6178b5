// The third rule: going back to an earlier day restores exactly that day's saved shape.
import ./calendar { Day, last_day }

// An entry for each day so far, starting with Halloween.
pub type Diary<Entry> { pub readonly entries: List<Entry> }
  claim 1 <= @entries.size <= last_day + 1
  // A day that has been saved is never changed or lost, by any other method that's here now or
  // added later.
  claim every method except [forget_from] { keeps_days(old @entries, @entries) }

pub spec fn keeps_days<Entry>(before: [Entry], after: [Entry]) -> Bool {
  keeps_days_before(before.size, before, after)
}

// Whether all the days that were saved before that one are still there, just as they were.
pub spec fn keeps_days_before<Entry>(first: Int, before: [Entry], after: [Entry]) -> Bool {
  count = min(first, before.size)
  count <= after.size and every day in 0..count { identical(after[day], before[day]) }
}

pub fn Diary.new<Entry>(take halloween: Entry) -> Diary<Entry> {
  claim result.entries.size == 1 and identical(result.entries[0], old halloween)

  Diary { entries: [halloween] }
}

pub fn Diary.latest_day(self) -> Day { @entries.size - 1 }

pub fn Diary.save_next_day(edit self, take entry: Entry) {
  proved require @latest_day() < last_day
  claim @latest_day() == old @latest_day() + 1
  claim identical(@entries[@latest_day()], old entry)

  @entries.push(entry)
}

pub fn Diary.forget_from(edit self, day: Int) {
  proved require day > 0
  claim @entries.size == min(old @entries.size, day)
  claim keeps_days_before(day, old @entries, @entries)

  @entries.truncate(min(@entries.size, day))
}
