part of month

proof fn has_cuts_so_far(month: Month, day: Day) {
  require day <= month.diary.latest_day()
  claim every cut: Cut {
    month.diary.entries[day].carving.cuts.has(cut) == (month.cuts.has(cut) and cut.day <= day)
  }

  if day > 0 { has_cuts_so_far(month, day - 1) }
}

proof fn more_cuts_leave_less(fewer: [Cut], more: [Cut], sample: Sample) {
  require every cut in fewer { more.has(cut) }
  claim if is_attached(uncut(more), sample) { is_attached(uncut(fewer), sample) }

  shell.stays_attached(uncut(more), uncut(fewer), sample)
}

proof fn air_stays_air(before: Month, after: Month, day: Day, air: Sample) {
  require every cut in before.cuts { after.cuts.has(cut) }
  require day <= before.diary.latest_day(), day <= after.diary.latest_day()
  claim if after.flesh_on(day)[air] { before.flesh_on(day)[air] }

  has_cuts_so_far(before, day)
  has_cuts_so_far(after, day)
  more_cuts_leave_less(
    before.diary.entries[day].carving.cuts,
    after.diary.entries[day].carving.cuts,
    air,
  )
}

proof fn never_firms_overnight(month: Month, day: Day, sample: Sample, asked: Day) {
  require 0 < day <= month.diary.latest_day()
  claim softness(month.exposure_on(day, sample), asked)
    >= softness(month.exposure_on(day - 1, sample), asked)
}

// Once an opening has let the air in, it counts on any day that one asks about.
proof fn air_has_got_in(
  month: Month,
  day: Day,
  sample: Sample,
  since: Day,
  air: Sample,
  asked: Day,
) {
  require day <= month.diary.latest_day() and (since < day or since == 0)
  require not month.flesh_on(since)[air]

  spec depth = min(squared_distance(sample, air), reach * reach)
  claim softness(month.exposure_on(day, sample), asked)
    >= softness(Exposure { depth, since }, asked)

  decreases day

  opening = Exposure { depth, since }
  if day == 0 {
    nearer_the_air_is_softer(month.exposure_on(0, sample), opening, asked)
  } else if since < day - 1 or since == 0 {
    air_has_got_in(month, day - 1, sample, since, air, asked)
    never_firms_overnight(month, day, sample, asked)
  } else if month.diary.entries[since].is_cut {
    (before, after) = (month.exposure_on(since, sample), month.exposure_on(day, sample))
    prove month.diary.entries[day].morning.flesh.is_aired_from(
      month.diary.entries[since].evening.flesh.value,
      month.diary.entries[since].carving.value,
      since,
    )
    prove every nearest: Depth {
      if is_depth_of(month.flesh_on(since), sample, nearest)
          and after == before.or_worse(Exposure { depth: nearest, since }) {
        softness(after, asked) >= softness(opening, asked)
      }
    } by {
      nearer_the_air_is_softer(Exposure { depth: nearest, since }, opening, asked)
    }
  } else {
    // That air was there the day before.
    air_has_got_in(month, day - 1, sample, since - 1, air, asked)
    nearer_the_air_is_softer(Exposure { depth, since: since - 1 }, opening, asked)
  }
}
