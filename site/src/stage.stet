// The picture, and the ways into it for the pointer and the keyboard.
import browser
import ./brush { pumpkin_corner, scene_height, scene_width }
import ./calendar { date_of }
import ./days
import ./face { Spot }
import ./form
import ./hand
import ./knife
import ./look { fresh_oval }
import ./outline { Outline }
import ./performance { Performance, Wish }
import ./vector { Vector }
import ./workbench

type Source = pointer(id: Int) | keyboard

const cursor_step = 10.0
const fine_cursor_step = 2.0

var canvas_width = scene_width

// Only one source holds the tool at a time, so that a second finger or a resting palm does no harm.
var holder: Source? = none
var cursor = Vector { x: 315.0, y: 180.0 }
var shows_cursor = false
var reach = fresh_oval

pub fn show_oval(take outline: Outline) { @reach = outline }

live wish = Wish {
  cuts: knife.cuts,
  pumpkin_count: workbench.pumpkin_count,
  is_cutting: knife.is_cutting,
  is_traced: workbench.is_traced,
  day: days.today,
  prod: hand.prod,
  flick: hand.flick,
  flick_count: hand.flick_count,
  holds_still: hand.holds_still,
  canvas_width: @canvas_width,
}

fn perform(stage: HTMLElement) {
  ResizeObserver(_ => measure(stage)).observe(stage)
  var performance = Performance()
  var last_frame = await Window.next_frame()
  loop {
    now = await Window.next_frame()

    // A hidden tab gets no frames, so a long gap counts as a short one.
    seconds = min(now - last_frame, 50.0) / 1000.0
    last_frame = now
    granted = copy @wish
    if not performance.play_frame(granted, seconds) { await until @wish != granted }
  }
}

fn measure(stage: HTMLElement) {
  @canvas_width =
    (F64(stage.client_width) * window.device_pixel_ratio).clamp(200.0, 2.0 * scene_width)
}

fn place_of(event: PointerEvent) -> Vector {
  Vector { x: event.x, y: event.y } * (scene_width / event.width) - pumpkin_corner
}

// A page that's busy gets one event for many moves, and that has only the last of their places.
fn path_of(event: PointerEvent) -> List<Vector> {
  own = browser.event_of(event.handle)?.as<browser.PointerEvent>() else return [place_of(event)]

  // Some browsers can't say, and none can on a site without https.
  moves = own.get_coalesced_events() catch _ { return [place_of(event)] }
  moves.map(move => place_of(PointerEvent {
    ..event,
    x: event.x + move.client_x - event.client_x,
    y: event.y + move.client_y - event.client_y,
  })) + [place_of(event)]
}

fn press(source: Source, at: Vector, time_ms: F64) {
  if @holder is not none { return }
  @holder = source
  hand.press(at, time_ms, is_steady: source == :keyboard)
}

fn move(source: Source, to: Vector) {
  if @holder == source { hand.move(to) }
}

fn release(source: Source, time_ms: F64) {
  if @holder != source { return }
  @holder = none
  hand.release(time_ms)
}

fn interrupt() {
  @holder = none
  hand.let_go()
}

// The arrow keys move a cursor, and Space is its button.
fn press_key(event: KeyEvent) {
  if event.key == " " {
    event.prevent_default()
    @shows_cursor = true
    if not event.repeat { press(:keyboard, @cursor, event.time_stamp) }
  } else if step_for(event.key) is some(step) {
    event.prevent_default()
    @shows_cursor = true
    length = if event.shift { fine_cursor_step } else { cursor_step }
    @cursor = Spot.nearest(@cursor + step * length).place()
    move(:keyboard, @cursor)
  }
}

table step_for(key: Str) -> Vector? {
  "ArrowLeft"  => Vector { x: -1.0 }
  "ArrowRight" => Vector { x: 1.0 }
  "ArrowUp"    => Vector { y: -1.0 }
  "ArrowDown"  => Vector { y: 1.0 }
  else         => none
}

// A button that's let go in another window is never reported.
task notice_leaving {
  loop {
    await Window.wait_for(["blur"])
    interrupt()
  }
}

pub view Stage() {
  <div
    class="stage"
    class.carving={hand.tool == :knife}
    class.cutting={knife.is_cutting}
    role="application"
    tabindex="0"
    aria-label="The pumpkin on {date_of(days.today)}"
    aria-describedby="cursor-keys"
    on.mount={await perform(element)}
    on.pointerdown={
      @shows_cursor = false
      if event.button == 0 { press(:pointer(event.id), place_of(event), event.time_stamp) }
    }
    on.pointermove={for place in path_of(event) { move(:pointer(event.id), place) }}
    on.pointerup={
      move(:pointer(event.id), place_of(event))
      release(:pointer(event.id), event.time_stamp)
    }
    on.pointercancel={if @holder == Source.pointer(event.id) { interrupt() }}
    on.lostpointercapture={if @holder == Source.pointer(event.id) { interrupt() }}
    on.keydown={press_key(event)}
    on.keyup={if event.key == " " { release(:keyboard, event.time_stamp) }}
    on.blur={
      @shows_cursor = false
      if @holder == Source.keyboard { interrupt() }
    }
  >
    <canvas id="scenery"></canvas>
    <canvas id="lantern"></canvas>
    <canvas id="glow" width="420" height="340"></canvas>
    <Guides/>
    if @shows_cursor {
      place = @cursor + pumpkin_corner
      <div
        class="cursor"
        style.left="{100.0 * place.x / scene_width}%"
        style.top="{100.0 * place.y / scene_height}%"
      ></div>
    }
    <p id="cursor-keys">
      "The arrow keys move the cursor, in small steps with Shift. Hold Space to cut or press."
    </p>
  </div>
}

// They aren't on a canvas, so they're in no snapshot or portrait.
view Guides() {
  <svg
    viewBox="{-pumpkin_corner.x} {-pumpkin_corner.y} {scene_width} {scene_height}"
    aria-hidden="true"
  >
    if hand.tool == :knife { <Reach/> }
    <g class="closing">
      for i, gap in knife.closing_gaps key i {
        <line x1={gap.from.x} y1={gap.from.y} x2={gap.to.x} y2={gap.to.y}/>
      }
    </g>
  </svg>
}

// The oval sags with the pumpkin, but the mirror stays upright.
view Reach() {
  <polygon
    class="knife-reach"
    points={@reach.points.map(it => "{it.x.to_fixed(1)},{it.y.to_fixed(1)}").join(" ")}
  />
  if hand.is_mirrored {
    x = form.face_center.x
    heights = @reach.points.filter(it => (it.x - x).abs() < 15.0).map(it => it.y)
    <line class="mirror" x1={x} y1={heights.min()} x2={x} y2={heights.max()}/>
  }
}
