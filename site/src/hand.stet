// The state of the hand: which tool it holds, and what that's doing to the pumpkin.
import ./calendar { Day }
import ./days
import ./form
import ./vector { Vector }
import ./wobble { Flick, Prod }
import ./workbench

pub type Tool = knife | finger

// A touch that's shorter than this is a flick.
const flick_ms = 250.0

var chosen_tool = Tool.knife
var knife_day: Day = 0
var pressed_at_ms = 0.0
pub var prod: Prod? = none

// The latest flick. They're counted so that two in the same place can be told apart.
pub var flick = Flick { at: Vector {}, direction: Vector {} }
pub var flick_count = 0

// The knife is only out on the day that it was picked up for.
pub live tool = if days.today == @knife_day { @chosen_tool } else { Tool.finger }

// The knife stills a wobble, though a shortcut can start another while it's out.
var is_flicked = false
pub live holds_still = @tool == :knife and not @is_flicked

// Whoever slides back to that day still has a finger out, so they can't carve by mistake.
task put_knife_away {
  run while days.today != @knife_day

  workbench.put_down_knife()
  @chosen_tool = :finger
}

pub fn choose(tool: Tool) {
  let_go()
  if tool == :knife { take_knife_to(days.today) } else { @chosen_tool = tool }
}

pub fn take_knife_to(day: Day) {
  days.go_to(day)
  @knife_day = day
  @chosen_tool = :knife
  @is_flicked = false
}

pub fn undo() { take_knife_to(workbench.undo_cut() else return) }

pub fn redo() { take_knife_to(workbench.redo_cut() else return) }

pub fn press(at: Vector, time_ms: F64, is_steady: Bool) {
  match @tool {
    :knife => {
      take_knife_to(days.today)
      workbench.press_knife(at, days.today, is_steady)
    }
    :finger => {
      @prod = Prod { at }
      @pressed_at_ms = time_ms
    }
  }
}

pub fn move(to: Vector) {
  workbench.move_knife(to)
  if edit @prod is some(prod) { prod.pull = to - prod.at }
}

pub fn release(time_ms: F64) {
  workbench.release_knife()
  Prod { at, pull } = @prod.take() else return
  if time_ms - @pressed_at_ms >= flick_ms { return }
  if pull.length() > 12.0 { send(Flick { at, direction: pull.direction() }) } else { flick_at(at) }
}

// Ends a gesture that was interrupted, without closing a loop or flicking.
pub fn let_go() {
  workbench.put_down_knife()
  @prod = none
}

// A flick on one side sends the pumpkin toward the other.
fn flick_at(at: Vector) {
  send(Flick {
    at,
    direction: Vector { x: if at.x < form.center.x { 0.95 } else { -0.95 }, y: 0.3 },
  })
}

// The rim can't be cut away, so there's always something there to hit.
pub fn flick_the_side() {
  flick_at(Vector { x: if @flick_count % 2 == 0 { 30.0 } else { 610.0 }, y: 360.0 })
}

fn send(flick: Flick) {
  @flick = flick
  @flick_count += 1
  @is_flicked = true
}
