// The state of the face, and the steps that change it. Call `saving.read_again` before any change,
// as hand.stet does, or it may be saved over a step that another tab has made.
import ./calendar { Day }
import ./face { Cut, november_days_of }
import ./history { Step }
import ./saving

var undone: List<Step> = []

// A new pumpkin may begin with the same cuts as the old one, so they're counted.
pub var pumpkin_count = 0

// Whether the latest change should be acted out, a cut at a time, as a stencil is.
pub var is_traced = true

pub live face = saving.history.face()
pub live carved_days: List<Day> = november_days_of(@face)
pub live can_undo = not saving.history.steps.is_empty()
pub live can_redo = not @undone.is_empty()

pub fn stop_tracing() { @is_traced = false }

pub fn add_stroke(cuts: [Cut]) { take_step(:stroke(cuts)) }

// Fetches a new pumpkin, and makes these cuts in it.
pub fn start_with(cuts: [Cut]) {
  @is_traced = true
  if cuts != @face { take_step(:new_pumpkin(cuts)) }
}

// Returns the day of the step that it takes back, if there is one.
pub fn undo_step() -> Day? {
  stop_tracing()
  var earlier = copy saving.history
  step = try earlier.undo()
  @undone.push(step)
  saving.save(earlier)
  step.day()
}

// Returns the day of the step that it makes again, if there is one.
pub fn redo_step() -> Day? {
  stop_tracing()
  step = try @undone.pop()
  add(step)
  step.day()
}

pub fn forget_redo() { @undone.clear() }

fn take_step(step: Step) {
  forget_redo()
  add(step)
}

fn add(step: Step) {
  if step is :new_pumpkin(_) { @pumpkin_count += 1 }
  var later = copy saving.history
  later.add(step)
  saving.save(later)
}
