// The state of the calendar: which day it is, and whether the days are passing by themselves.
import ./calendar { Day, last_day }

pub const day_length = 400ms

pub var today: Day = 0
pub var is_playing = false

// The day that the picture shows. It takes a while to catch up with `today`.
pub var pictured: Day = 0

pub fn set_pictured(day: Day) { @pictured = day }

pub fn go_to(day: Day) {
  @is_playing = false
  @today = day
}

pub fn toggle_playing() {
  if @today == last_day { @today = 0 }
  @is_playing = not @is_playing
}

task pass_days {
  run while @is_playing

  loop {
    await sleep(day_length)
    @today = min(@today + 1, last_day)
    if @today == last_day { @is_playing = false }
  }
}
