// Helpers for the page tests. Places are in the pumpkin's own pixels.
import json
import test_tabs { BrowserTab, TestColor, css, open_blank_tab, wait }
import ./brush { pumpkin_corner, scene_width }
import ./calendar { Day }
import ./face { Cut }
import ./history { History }
import ./outline { Outline }
import ./pumpkin { Pumpkin }
import ./stencils { Stencil }

pub const rim_message = "The rim can’t be cut, so a piece that touches it stays in."

// A loop whose middle is at (240, 225).
pub const triangle: List<(Int, Int)> = [(200, 200), (280, 200), (240, 270), (200, 200)]

// A box on the left of the forehead, whose middle is at (260, 165).
pub const window: List<(Int, Int)> = [(235, 135), (235, 195), (285, 195), (285, 135), (235, 135)]

// Three sides of a box on the forehead, whose middle is at (315, 190).
pub const flap: List<(Int, Int)> = [(280, 160), (280, 230), (350, 230), (350, 160)]

// The size of a browser's window. `scale` is how many of its pixels the picture has to each of its
// own, if a test relies on that. At double size, a slit's width can be measured.
pub table Screen | width: Int | height: Int | frame_rate: Int | scale: F64? {
  small          | 1000       | 700         | 20              | none
  life_size      | 1264       | 900         | 20              | 1.0
  double_size    | 2200       | 1480        | 5               | 2.0
}

pub fn open_page(screen: Screen = :small) -> BrowserTab {
  tab = open_blank_tab()
  tab.resize(screen.width, screen.height)
  tab.set_frame_rate(screen.frame_rate)
  tab.visit("/")
  settle()
  if screen.scale is some(scale) {
    expect tab.bounding_box(css(".stage")).width == scale * scene_width
  }

  tab
}

pub fn open_blank(screen: Screen = :small) -> BrowserTab {
  tab = open_page(screen)
  tab.click("Blank")
  settle()
  tab
}

pub fn open_on_day(day: Day) -> BrowserTab {
  tab = open_page()
  go_to(tab, day)
  tab
}

// Sets the date, and waits for the picture to get there.
pub fn go_to(tab: BrowserTab, day: Day) {
  tab.type("Day", "{day}")
  settle()
}

// Goes to a day, and takes out the knife.
pub fn carve_on(tab: BrowserTab, day: Day) {
  go_to(tab, day)
  tab.click("Carve")
}

// Long enough for a stencil to be cut, and for its pieces to fall.
pub fn settle() { wait(3500ms) }

pub fn on_stage(tab: BrowserTab, x: Int, y: Int) -> (F64, F64) {
  scale = tab.bounding_box(css(".stage")).width / scene_width
  ((F64(x) + pumpkin_corner.x) * scale, (F64(y) + pumpkin_corner.y) * scale)
}

pub fn point(tab: BrowserTab, x: Int, y: Int) {
  (across, down) = on_stage(tab, x, y)
  tab.point_at(css(".stage"), across, down)
}

// Presses the pointer at the first point, and drags it through the rest without letting go.
pub fn hold(tab: BrowserTab, points: [(Int, Int)]) {
  for i, (x, y) in points {
    point(tab, x, y)
    if i == 0 { tab.pointer_down() }
  }
}

pub fn drag(tab: BrowserTab, points: [(Int, Int)]) {
  hold(tab, points)
  tab.pointer_up()
  wait(1500ms)
}

pub fn color(tab: BrowserTab, x: Int, y: Int) -> TestColor {
  (across, down) = on_stage(tab, x, y)
  tab.color_at(css("#lantern"), across, down)
}

// Only the candlelit inside is this yellow.
pub fn is_open(tab: BrowserTab, x: Int, y: Int) -> Bool {
  seen = color(tab, x, y)
  seen.r > 230 and seen.g > 170 and seen.b < 160
}

// The colors down a line that crosses an eye and the mouth.
pub fn stripe(tab: BrowserTab) -> List<TestColor> {
  List.filled_by(24, i => color(tab, 215, 30 + 20 * i))
}

pub fn taken_dates(tab: BrowserTab) -> List<Text> { tab.texts(css(".portrait.taken")) }

pub fn saved_history(tab: BrowserTab) -> History {
  json.decode<History>(tab.stored(:unsent, "history") else panic("nothing has been saved"))
}

pub fn saved_cuts(tab: BrowserTab) -> List<Cut> { saved_history(tab).face() }

// The browser encodes a picture in real time, which the test's clock doesn't wait for.
// `becomes_true` would skip straight to its deadline, so this asks again and again.
pub fn once_encoded(condition: fn() -> Bool) -> Bool {
  for _ in 0..5000 {
    if condition() { return true }
    wait(1ms)
  }

  false
}

// The classic face's silhouette and holes on a day, worked out without the page.
pub fn classic_outlines(day: Day) -> List<Outline> {
  var pumpkin = Pumpkin()
  _ = pumpkin.carve(Stencil.classic.cuts())
  look = pumpkin.show(F64(day))
  [look.silhouette] + look.holes
}

// A point on the top of its left shoulder, which sinks by three pixels a day or more.
pub fn classic_shoulder(day: Day) -> (Int, Int) {
  top = classic_outlines(day)[0].points.filter(point => point.y < 270.0)
  shoulder = top.min_by(point => (point.x - 200.0).abs()) else panic("it has a top")
  (shoulder.x.round().to_int_clamped(), shoulder.y.round().to_int_clamped())
}
