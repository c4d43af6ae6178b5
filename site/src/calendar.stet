// The days from Halloween, which is day 0, to the end of November.

pub const last_day = 30

pub type Day = Int where 0 <= it <= last_day

pub const portrait_days: List<Day> = [0, 7, 14, 21, last_day]

// A moment between two days is on the way to the later one.
pub fn day_of(moment: F64) -> Day {
  claim every day: Day {
    if moment == F64(day) { result == day and F64(result) - moment == 0.0 }
  } by {
    cases day
  }

  moment.ceil().to_int_clamped(0, last_day)
}

pub fn date_of(day: Day) -> Text {
  if day == 0 { "October 31" } else { "November {day}" }
}

pub fn short_date_of(day: Day) -> Text {
  if day == 0 { "Oct 31" } else { "Nov {day}" }
}

pub table condition_on(day: Day) -> Str {
  0       => "Fresh and firm"
  1..=4   => "Drying at the edges"
  5..=10  => "Going leathery"
  11..=17 => "Rubbery"
  18..=24 => "Sagging"
  25..=29 => "Folding in"
  else    => "Ready for the compost"
}
