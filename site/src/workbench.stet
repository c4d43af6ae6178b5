// The state of the carving: the face so far, and the stroke that's being cut.
import ./face { Cut, Spot }
import ./stencils { Stencil }
import ./stroke { Stroke }

var finished = Stencil.classic.cuts()
var stroke: Stroke? = none

pub live cuts = @finished + (@stroke?.cuts else List<Cut>())
pub live is_cutting = @stroke is not none

pub fn press_knife(at: Spot) { @stroke = Stroke(at) }

pub fn move_knife(to: Spot) {
  if edit @stroke is some(stroke) { stroke.extend(to) }
}

pub fn release_knife() {
  if edit @stroke is some(stroke) { stroke.close_if_near() }
  put_down_knife()
}

// Ends the stroke where it is. What has been cut stays cut.
pub fn put_down_knife() {
  done = @stroke.take() else return
  @finished.extend(done.cuts)
}
