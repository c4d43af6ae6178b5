// The state of the knife: the stroke that's under way, until it ends and becomes a step.
import widgets/toasts
import ./calendar { Day }
import ./carving { takes_flesh }
import ./face { Cut, made_before }
import ./line { Line }
import ./pumpkin { flesh_of }
import ./rim { RimWatch }
import ./stroke { Stroke }
import ./vector { Vector }
import ./workbench

var stroke: Stroke? = none
var rim_watch = RimWatch()

// The day of the latest stroke. It outlasts the stroke, whose day's flesh is still needed then.
var day: Day = 0

live flesh = flesh_of(made_before(workbench.face, @day + 1))
live swept = @stroke?.cuts else List<Cut>()

// Until a stroke takes flesh, it's neither shown nor saved, so it changes nothing.
live unsaved = if not @swept.is_empty() and takes_flesh(@flesh, @swept) { @swept } else { [] }

// The face, with as much of the stroke as has been cut.
pub live cuts = workbench.face + @unsaved

pub live closing_gaps = @stroke?.closing_gaps() else List<Line>()
pub live is_cutting = @stroke is not none

pub fn begin_stroke(take stroke: Stroke) {
  workbench.stop_tracing()
  @day = stroke.day()
  @stroke = stroke
}

pub fn move(to: Vector) {
  if edit @stroke is some(stroke) { stroke.extend(to) }
}

// Closes the stroke's loop, if its start is near.
pub fn release() {
  if edit @stroke is some(stroke) { stroke.release() }
}

// Ends the stroke where it is. What has been cut stays cut.
pub fn end_stroke() {
  if edit @stroke is some(stroke) { stroke.catch_up() }
  made = copy @unsaved
  ended = @stroke.take() else return
  took_flesh = not made.is_empty()
  if took_flesh { workbench.add_stroke(made) }
  if @rim_watch.note(workbench.pumpkin_count, ended, took_flesh, () => @flesh) { explain_rim() }
}

// A toast with a button goes when its action restarts, so these don't pile up over the tools.
action explain_rim() {
  restart if running

  _ = await toasts.show_with_button(rim.message, "OK", duration: 5s)
}
