// The state of the carving: the face so far, and the stroke that's being cut.
import widgets/toasts
import ./blade { Blade }
import ./calendar { Day }
import ./carving { takes_flesh }
import ./face { Cut, made_before, november_days_of }
import ./history { Step }
import ./line { Line }
import ./pumpkin { flesh_of }
import ./rim { RimWatch }
import ./saving
import ./stroke { Stroke }
import ./surface_cache
import ./vector { Vector }

var undone: List<Step> = []
var stroke: Stroke? = none
pub var is_mirrored = false
pub var blade = Blade.regular

// The day of the latest stroke.
var day: Day = 0

var rim_watch = RimWatch()

// A new pumpkin may begin with the same cuts as the old one, so they're counted.
pub var pumpkin_count = 0

// Whether the latest change should be acted out, a cut at a time, as a stencil is.
pub var is_traced = true

live face = saving.history.face()
live flesh = flesh_of(made_before(@face, @day + 1))

live swept = @stroke?.cuts else List<Cut>()

// Until a stroke takes flesh, it's neither shown nor saved, so it changes nothing.
live unsaved = if not @swept.is_empty() and takes_flesh(@flesh, @swept) { @swept } else { [] }

pub live cuts = @face + @unsaved

pub live carved_days: List<Day> = november_days_of(@face)

pub live closing_gaps: List<Line> = match @stroke?.closing_gap() {
  some(gap) => if @is_mirrored { [gap, gap.mirrored()] } else { [gap] }
  none => []
}

pub live is_cutting = @stroke is not none
pub live can_undo = not saving.history.steps.is_empty()
pub live can_redo = not @undone.is_empty()

pub fn press_knife(at: Vector, day: Day, is_steady: Bool) {
  @is_traced = false
  @day = day
  @stroke = Stroke(at, surface_cache.surface_on(day, @face), is_steady, @is_mirrored, @blade)
}

pub fn move_knife(to: Vector) {
  if edit @stroke is some(stroke) { stroke.extend(to) }
}

pub fn release_knife() {
  if edit @stroke is some(stroke) { stroke.release() }
  put_down_knife()
}

// Ends the stroke where it is. What has been cut stays cut.
pub fn put_down_knife() {
  if edit @stroke is some(stroke) { stroke.catch_up() }

  // Every change to the face starts here. A tab that was frozen may have missed another tab's save.
  saving.read_again()
  made = copy @unsaved
  ended = @stroke.take() else return
  if not made.is_empty() { take_step(:stroke(made)) }
  if @rim_watch.note(ended, not made.is_empty(), () => @flesh) { explain_rim() }
}

// A toast with a button goes when its action restarts, so these don't pile up over the tools.
action explain_rim() {
  restart if running

  message = "The rim can’t be cut, so a piece that touches it stays in."
  _ = await toasts.show_with_button(message, "OK", duration: 5s)
}

pub fn toggle_mirror() {
  put_down_knife()
  @is_mirrored = not @is_mirrored
}

pub fn choose_blade(blade: Blade) {
  put_down_knife()
  @blade = blade
}

// Fetches a new pumpkin, and makes these cuts in it.
pub fn start_with(cuts: [Cut]) {
  put_down_knife()
  @is_traced = true
  if cuts != @face { take_step(:new_pumpkin(cuts)) }
}

// Returns the day of the step that it takes back, if there is one.
pub fn undo_cut() -> Day? {
  // A step that another tab has made is shown before it can be taken back.
  seen = copy saving.history
  saving.read_again()
  if saving.history != seen { return none }
  put_down_knife()
  @is_traced = false
  var earlier = copy saving.history
  step = try earlier.undo()
  @undone.push(step)
  saving.save(earlier)
  step.day()
}

// Returns the day of the step that it makes again, if there is one.
pub fn redo_cut() -> Day? {
  put_down_knife()
  @is_traced = false
  step = try @undone.pop()
  add(step)
  step.day()
}

pub fn forget_redo() { @undone.clear() }

fn take_step(step: Step) {
  forget_redo()
  add(step)
}

fn add(step: Step) {
  if step is :new_pumpkin(_) {
    @pumpkin_count += 1
    @rim_watch = RimWatch()
  }

  var later = copy saving.history
  later.add(step)
  saving.save(later)
}
