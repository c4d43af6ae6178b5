// The state of the carving: the face so far, and the stroke that's being cut.
import widgets/toasts
import ./carving { takes_flesh }
import ./face { Cut }
import ./history { Step }
import ./pumpkin { flesh_of }
import ./saving
import ./stroke { Stroke }
import ./surface { Line }
import ./vector { Vector }

var undone: List<Step> = []
var stroke: Stroke? = none
pub var is_mirrored = false

// Whether the latest change should be acted out, a cut at a time, as a stencil is.
pub var is_traced = true

live face = saving.history.face()
live flesh = flesh_of(@face)

live swept = @stroke?.cuts else List<Cut>()

// Until a stroke takes flesh, it's neither shown nor saved, so it changes nothing.
live unsaved = if not @swept.is_empty() and takes_flesh(@flesh, @swept) { @swept } else { [] }

pub live cuts = @face + @unsaved

pub live closing_gaps: List<Line> = match @stroke?.closing_gap() {
  some(gap) => if @is_mirrored { [gap, gap.mirrored()] } else { [gap] }
  none => []
}

pub live is_cutting = @stroke is not none
pub live can_undo = not saving.history.steps.is_empty()
pub live can_redo = not @undone.is_empty()

pub fn press_knife(at: Vector, is_steady: Bool) {
  @is_traced = false
  @stroke = Stroke(at, is_steady, @is_mirrored)
}

pub fn move_knife(to: Vector) {
  if edit @stroke is some(stroke) { stroke.extend(to) }
}

pub fn release_knife() {
  if edit @stroke is some(stroke) { stroke.close_if_near() }
  put_down_knife()
}

// Ends the stroke where it is. What has been cut stays cut.
pub fn put_down_knife() {
  // Every change to the face starts here. A tab that was frozen may have missed another tab's save.
  saving.read_again()
  if not @unsaved.is_empty() {
    take_step(:stroke(@unsaved))
    if @stroke?.has_left_oval == true { explain_rim() }
  }

  @stroke = none
}

// A toast with a button goes when its action restarts, so these don't pile up over the tools.
action explain_rim() {
  restart if running

  message = "The rim can’t be cut, so a piece that touches it stays in."
  _ = await toasts.show_with_button(message, "OK", duration: 5s)
}

pub fn toggle_mirror() {
  put_down_knife()
  @is_mirrored = not @is_mirrored
}

// Fetches a new pumpkin, and makes these cuts in it.
pub fn start_with(cuts: [Cut]) {
  put_down_knife()
  @is_traced = true
  if cuts != @face { take_step(:new_pumpkin(cuts)) }
}

pub fn undo_cut() {
  // A step that another tab has made is shown before it can be taken back.
  seen = copy saving.history
  saving.read_again()
  if saving.history != seen { return }
  put_down_knife()
  @is_traced = false
  var earlier = copy saving.history
  @undone.push(earlier.undo() else return)
  saving.save(earlier)
}

pub fn redo_cut() {
  put_down_knife()
  @is_traced = false
  add(@undone.pop() else return)
}

pub fn forget_redo() { @undone.clear() }

fn take_step(step: Step) {
  forget_redo()
  add(step)
}

fn add(step: Step) {
  var later = copy saving.history
  later.add(step)
  saving.save(later)
}
