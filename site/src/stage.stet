// The picture, and the pointer's way into it.
import browser
import ./brush { pumpkin_corner, scene_width }
import ./days
import ./hand
import ./performance { Performance, Wish }
import ./vector { Vector }
import ./workbench

var canvas_width = scene_width

// Only one pointer is followed, so that a second finger or a resting palm does no harm.
var pointer: Int? = none

live wish = Wish {
  cuts: workbench.cuts,
  is_cutting: workbench.is_cutting,
  is_traced: workbench.is_traced,
  day: days.today,
  prod: hand.prod,
  flick: hand.flick,
  flick_count: hand.flick_count,
  canvas_width: @canvas_width,
}

fn perform(stage: HTMLElement) {
  ResizeObserver(_ => measure(stage)).observe(stage)
  var performance = Performance()
  var last_frame = await Window.next_frame()
  loop {
    now = await Window.next_frame()

    // A hidden tab gets no frames, so a long gap counts as a short one.
    seconds = min(now - last_frame, 50.0) / 1000.0
    last_frame = now
    granted = copy @wish
    if not performance.play_frame(granted, seconds) { await until @wish != granted }
  }
}

fn measure(stage: HTMLElement) {
  @canvas_width =
    (F64(stage.client_width) * window.device_pixel_ratio).clamp(200.0, 2.0 * scene_width)
}

fn place_of(event: PointerEvent) -> Vector {
  Vector { x: event.x, y: event.y } * (scene_width / event.width) - pumpkin_corner
}

fn press(event: PointerEvent) {
  if event.button != 0 or @pointer is not none { return }
  @pointer = event.id
  hand.press(place_of(event), event.time_stamp)
}

fn move(event: PointerEvent) {
  if @pointer == event.id { hand.move(place_of(event)) }
}

fn release(event: PointerEvent) {
  if @pointer != event.id { return }
  @pointer = none
  hand.release(event.time_stamp)
}

fn interrupt() {
  @pointer = none
  hand.let_go()
}

// A button that's let go in another window is never reported.
task notice_leaving {
  loop {
    await Window.wait_for(["blur"])
    interrupt()
  }
}

pub view Stage() {
  <div
    class="stage"
    class.carving={hand.tool == :knife}
    class.mirrored={workbench.is_mirrored}
    class.cutting={workbench.is_cutting}
    role="img"
    aria-label="A pumpkin on a porch"
    on.mount={await perform(element)}
    on.pointerdown={press(event)}
    on.pointermove={move(event)}
    on.pointerup={release(event)}
    on.pointercancel={if @pointer == event.id { interrupt() }}
  >
    <canvas id="scenery"></canvas>
    <canvas id="lantern"></canvas>
    <canvas id="glow" width="420" height="340"></canvas>
    <div class="knife-reach"></div>
  </div>
}
