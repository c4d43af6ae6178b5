// The state of the hand: which tool it holds, how the knife is set, and what that's doing to the
// pumpkin.
import ./blade { Blade }
import ./calendar { Day }
import ./days
import ./face { Cut }
import ./form
import ./knife
import ./saving
import ./stroke { Stroke }
import ./surface_cache
import ./vector { Vector }
import ./wobble { Flick, Prod }
import ./workbench

pub type Tool = knife | finger

// A touch that's shorter than this is a flick.
const flick_ms = 250.0

var chosen_tool = Tool.knife
var knife_day: Day = 0
pub var blade = Blade.regular
pub var is_mirrored = false
var pressed_at_ms = 0.0
pub var prod: Prod? = none

// The latest flick. They're counted so that two in the same place can be told apart.
pub var flick = Flick { at: Vector {}, direction: Vector {} }
pub var flick_count = 0

// The knife is only out on the day that it was picked up for.
pub live tool = if days.today == @knife_day { @chosen_tool } else { Tool.finger }

// The knife stills a wobble, though a shortcut can start another while it's out.
var is_flicked = false
pub live holds_still = @tool == :knife and not @is_flicked

// Whoever slides back to that day still has a finger out, so they can't carve by mistake.
task put_knife_away {
  run while days.today != @knife_day

  catch_up_and_end_stroke()
  @chosen_tool = :finger
}

pub fn choose(tool: Tool) {
  let_go()
  if tool == :knife { take_knife_to(days.today) } else { @chosen_tool = tool }
}

fn take_knife_to(day: Day) {
  days.go_to(day)
  @knife_day = day
  @chosen_tool = :knife
  @is_flicked = false
}

// Whatever the hand does next, it does to the latest face, and with no stroke under way. The face
// comes first, since a stroke is only kept if it takes flesh from that.
fn catch_up_and_end_stroke() {
  saving.read_again()
  knife.end_stroke()
}

pub fn choose_blade(blade: Blade) {
  catch_up_and_end_stroke()
  @blade = blade
}

pub fn toggle_mirror() {
  catch_up_and_end_stroke()
  @is_mirrored = not @is_mirrored
}

// Starts a new pumpkin on Halloween, with these cuts in it.
pub fn start_with(cuts: [Cut]) {
  catch_up_and_end_stroke()
  @prod = none
  take_knife_to(0)
  workbench.start_with(cuts)
}

pub fn undo() {
  // A step that another tab has made is shown before it can be taken back.
  seen = copy saving.history
  saving.read_again()
  if saving.history != seen { return }
  knife.end_stroke()
  take_knife_to(workbench.undo_step() else return)
}

pub fn redo() {
  catch_up_and_end_stroke()
  take_knife_to(workbench.redo_step() else return)
}

pub fn press(at: Vector, time_ms: F64, is_steady: Bool) {
  match @tool {
    :knife => {
      take_knife_to(days.today)
      surface = surface_cache.surface_on(days.today, workbench.face)
      knife.begin_stroke(Stroke(at, surface, is_steady, @is_mirrored, @blade))
    }
    :finger => {
      @prod = Prod { at }
      @pressed_at_ms = time_ms
    }
  }
}

pub fn move(to: Vector) {
  knife.move(to)
  if edit @prod is some(prod) { prod.pull = to - prod.at }
}

pub fn release(time_ms: F64) {
  knife.release()
  catch_up_and_end_stroke()
  Prod { at, pull } = @prod.take() else return
  if time_ms - @pressed_at_ms >= flick_ms { return }
  if pull.length() > 12.0 { send(Flick { at, direction: pull.direction() }) } else { flick_at(at) }
}

// Ends a gesture that was interrupted, without closing a loop or flicking.
pub fn let_go() {
  catch_up_and_end_stroke()
  @prod = none
}

// A flick on one side sends the pumpkin toward the other.
fn flick_at(at: Vector) {
  send(Flick {
    at,
    direction: Vector { x: if at.x < form.center.x { 0.95 } else { -0.95 }, y: 0.3 },
  })
}

// The rim can't be cut away, so there's always something there to hit.
pub fn flick_the_side() {
  flick_at(Vector { x: if @flick_count % 2 == 0 { 30.0 } else { 610.0 }, y: 360.0 })
}

fn send(flick: Flick) {
  @flick = flick
  @flick_count += 1
  @is_flicked = true
}
