// The date, and the controls that change it.
import icons { Icon }
import ./calendar { Day, condition_on, date_of, last_day, portrait_days, short_date_of }
import ./days
import ./workbench

fn percent_along(day: Day) -> F64 { 100.0 * F64(day) / F64(last_day) }

pub view Timeline() {
  // A finger that lands on the slider moves its thumb at once, though it may only mean to scroll.
  // So that day is held back until the finger slides along or lifts.
  var is_landing = false
  var held_day: Day? = none
  live thumb_day: Day = @held_day else days.today

  fn slide_to(day: Day) {
    @held_day = if @is_landing { some(day) } else { none }
    if not @is_landing { days.go_to(day) }
  }

  fn end_touch(is_scrolling: Bool) {
    @is_landing = false
    if @held_day.take() is some(day) and not is_scrolling { days.go_to(day) }
  }

  <div class="timeline">
    <button
      class="primary play"
      aria-label={if days.is_playing { "Pause" } else { "Let the days pass" }}
      on.click={days.toggle_playing()}
    >
      if days.is_playing { <Icon name={icons.pause}/> } else { <Icon name={icons.play}/> }
    </button>
    <p class="date">
      <strong>{date_of(days.today)}</strong>
      <span>{condition_on(days.today)}</span>
    </p>
    <div class="track" on.pointermove={@is_landing = false}>
      <input
        type="range"
        aria-label="Day"
        aria-valuetext={date_of(days.today)}
        min="0"
        max={last_day}
        value={@thumb_day}
        on.input={slide_to(value)}
        on.pointerdown={@is_landing = event.touch}
        on.pointerup={end_touch(is_scrolling: false)}
        on.pointercancel={end_touch(is_scrolling: true)}
      />
      <div class="nicks">
        for day in workbench.carved_days {
          <span
            role="img"
            aria-label="Carved on {date_of(day)}"
            style.left="{percent_along(day)}%"
          ></span>
        }
      </div>
      <div class="marks" aria-hidden="true">
        for day in portrait_days {
          <span style.left="{percent_along(day)}%">{short_date_of(day)}</span>
        }
      </div>
    </div>
  </div>
}
