// The state of the carving: the face so far, and the stroke that's being cut.
import storage
import extra/undo
import ./face { Cut, Face, with_mirror_images }
import ./stencils { Stencil }
import ./stroke { Stroke }
import ./vector { Vector }

var history = undo.History<Face>.new(max_steps: 200)
var stroke: Stroke? = none
pub var is_mirrored = false

// Whether the latest change should be acted out, a cut at a time, as a stencil is.
pub var is_traced = true

live saved =
  storage.slot("face", Face { cuts: Stencil.classic.cuts() }, on.outside_change: @history.clear())

live drawn = @stroke?.cuts else List<Cut>()
live unsaved = if @is_mirrored { with_mirror_images(@drawn) } else { @drawn }

pub live cuts = @saved.value.cuts + @unsaved
pub live is_cutting = @stroke is not none
pub live can_undo = @history.can_undo()
pub live can_redo = @history.can_redo()

pub fn press_knife(at: Vector) {
  @is_traced = false
  @stroke = Stroke(at)
}

pub fn move_knife(to: Vector) {
  if edit @stroke is some(stroke) { stroke.extend(to) }
}

pub fn release_knife() {
  if edit @stroke is some(stroke) { stroke.close_if_near() }
  put_down_knife()
}

// Ends the stroke where it is. What has been cut stays cut.
pub fn put_down_knife() {
  // Every change to the face starts here. A tab that was frozen may have missed another tab's save.
  @saved.read_again()
  change_to(@cuts)
  @stroke = none
}

pub fn toggle_mirror() {
  put_down_knife()
  @is_mirrored = not @is_mirrored
}

// Fetches a new pumpkin, and makes these cuts in it.
pub fn start_with(cuts: [Cut]) {
  put_down_knife()
  @is_traced = true
  change_to(cuts)
}

pub fn undo_cut() {
  var face = step_through_history()
  if @history.undo(edit face) { @saved.set(face) }
}

pub fn redo_cut() {
  var face = step_through_history()
  if @history.redo(edit face) { @saved.set(face) }
}

fn step_through_history() -> Face {
  put_down_knife()
  @is_traced = false
  @saved.value
}

fn change_to(take cuts: List<Cut>) {
  if cuts == @saved.value.cuts { return }
  @history.record(@saved.value)
  @saved.set(Face { cuts })
}
