// Dragging the knife in November, through the page. Places are where the pointer is on that day.
import test_tabs { BrowserTab, TestColor, css, role, wait }
import ./calendar { Day }
import ./helpers { carved }
import ./tabs {
  carve_on, color, drag, go_to, hold, is_open, on_stage, open_blank, open_on_day, open_page, point,
  rim_message, saved_cuts, settle, stripe, taken_dates,
}

with test_tabs

// The days that are marked on the slider, by where the marks are.
fn marked_days(tab: BrowserTab) -> List<Int> {
  if tab.count(css(".nicks span")) == 0 { return [] }
  slider = tab.bounding_box("Day")
  tab.bounding_boxes(css(".nicks span")).map(mark => {
    share = (mark.x + mark.width / 2.0 - slider.x - 13.0) / (slider.width - 26.0)
    (30.0 * share).round().to_int_clamped()
  })
}

// The colors down the middle of the face.
fn middle(tab: BrowserTab) -> List<TestColor> {
  List.filled_by(20, i => color(tab, 300, 200 + 10 * i))
}

// The same line, in a portrait.
fn middle_of_portrait(tab: BrowserTab, day: Int) -> List<TestColor> {
  canvas = css("#portrait-{day}")
  scale = tab.bounding_box(canvas).width / 840.0
  List.filled_by(20, i => tab.color_at(canvas, 405.0 * scale, F64(292 + 10 * i) * scale))
}

// These are all on the face as it has sagged by the middle of the month.
const low_triangle: List<(Int, Int)> = [(260, 280), (370, 280), (315, 370), (260, 280)]
const low_flap: List<(Int, Int)> = [(260, 240), (260, 340), (370, 340), (370, 240)]
const across: List<(Int, Int)> = [(230, 290), (400, 290)]

test "a triangle that's cut on November 14 falls, and the days before it stay as they were" {
  set_time_limit(120s)
  tab = open_blank()
  go_to(tab, 30)
  portraits = [0, 7].map(day => middle_of_portrait(tab, day))
  go_to(tab, 13)
  day_before = middle(tab)
  go_to(tab, 14)
  cheek = stripe(tab)
  tab.click("Carve")
  expect tab.value("Day") == "14"
  drag(tab, low_triangle)
  expect is_open(tab, 315, 310) and stripe(tab) == cheek

  // The cut reaches 2.6 pixels beyond the pointer's path, or a little less where it's squashed.
  expect is_open(tab, 315, 281) and not is_open(tab, 315, 276)
  expect taken_dates(tab) == ["Oct 31", "Nov 7", "Nov 14"]
  expect marked_days(tab) == [14] and tab.is_visible(role(:img, "Carved on November 14"))
  expect middle_of_portrait(tab, 14)[11].g > 190
  go_to(tab, 13)
  expect middle(tab) == day_before
  expect [0, 7].map(day => middle_of_portrait(tab, day)) == portraits
  go_to(tab, 30)
  expect taken_dates(tab).size == 5
}

test "a Halloween flap falls on the day that its last side is cut, whichever stroke came first" {
  set_time_limit(120s)
  tab = open_blank()
  strokes: List<(Int, List<(Int, Int)>)> = [(0, low_flap), (10, across)]
  for i, (day, points) in if each(false, true) { strokes.reversed() } else { strokes } {
    carve_on(tab, day)
    drag(tab, points)
    expect is_open(tab, 315, 320) == (i == 1 and day == 10)
  }

  expect marked_days(tab) == [10]
  for (day, y) in [(9, 330), (10, 330), (11, 330), (20, 350), (0, 310)] {
    go_to(tab, day)
    expect is_open(tab, 315, y) == (day >= 10)
  }
}

// The colors down the chin and the porch, which a piece from the middle falls past.
fn below_face(tab: BrowserTab) -> List<TestColor> {
  List.filled_by(12, i => color(tab, 330, 450 + 10 * i))
}

test "a piece falls as it looked, is back in place the day before, and is seen to fall again" {
  set_time_limit(120s)
  tab = open_on_day(25)
  tab.click("Carve")

  // This is the brown flesh between the eyes.
  rind = color(tab, 318, 300)
  hold(tab, [(285, 270), (350, 270), (350, 320), (285, 320), (285, 270)])
  tab.pointer_up()
  wait(100ms)
  falling = color(tab, 318, 298)
  expect (falling.r - rind.r).abs() < 25 and (falling.g - rind.g).abs() < 20
  settle()
  expect is_open(tab, 318, 300)
  at_rest = below_face(tab)
  go_to(tab, 24)
  expect not is_open(tab, 318, 300)
  day_before = below_face(tab)
  tab.type("Day", "25")
  wait(600ms)
  expect below_face(tab) != at_rest

  // Going back puts a piece in place, even if it's still on the way down.
  tab.set_frame_rate(40)
  settle()
  go_to(tab, 24)
  tab.type("Day", "25")
  wait(350ms)
  tab.type("Day", "24")
  wait(250ms)
  expect below_face(tab) == day_before
}

test "Undo doesn't drop the other pieces of its day a second time" {
  set_time_limit(120s)
  tab = open_blank()
  carve_on(tab, 14)
  drag(tab, low_triangle)
  at_rest = middle(tab)
  drag(tab, [(450, 290), (450, 370)])
  tab.click("Undo")
  wait(100ms)
  expect middle(tab) == at_rest
}

// Whether there's freshly cut flesh on the way down from a place in a hole. One pixel of that color
// may just be where a brown wall meets the candlelight.
fn has_clean_wall(tab: BrowserTab, x: Int, y: Int) -> Bool {
  List.filled_by(70, i => color(tab, x, y + i)).count(it => it.r > 240 and 140 < it.g < 195) >= 3
}

test "a new hole has a clean wall beside an old one that's brown, and then browns too" {
  set_time_limit(120s)
  tab = open_blank()
  drag(tab, [(150, 250), (230, 250), (230, 330), (150, 330), (150, 250)])
  expect has_clean_wall(tab, 190, 290)
  carve_on(tab, 20)
  drag(tab, [(400, 280), (480, 280), (480, 360), (400, 360), (400, 280)])
  expect is_open(tab, 190, 330) and not has_clean_wall(tab, 190, 330)
  expect has_clean_wall(tab, 440, 330)
  go_to(tab, 30)
  expect is_open(tab, 450, 365) and not has_clean_wall(tab, 450, 365)
}

test "a stroke in a sunken eye changes nothing, and one where the eye was cuts the brow" {
  set_time_limit(120s)
  tab = open_on_day(30)
  carve_on(tab, 21)
  drag(tab, [(205, 295), (215, 305)])
  expect taken_dates(tab).size == 5 and tab.is_disabled("Undo")
  brow = color(tab, 210, 230)
  drag(tab, [(205, 225), (215, 235)])
  expect color(tab, 210, 230) != brow and taken_dates(tab).size == 4 and tab.is_enabled("Undo")
}

test "the oval sags with the pumpkin, and the rim that has sunk in its place can't be cut" {
  set_time_limit(120s)
  tab = open_blank()
  carve_on(tab, 30)
  (stage, oval) = (tab.bounding_box(css(".stage")), tab.bounding_box(css(".knife-reach")))
  expect on_stage(tab, 315, 220).1 < oval.y - stage.y < on_stage(tab, 315, 232).1
  drag(tab, [(270, 200), (360, 200)])
  expect saved_cuts(tab).is_empty() and taken_dates(tab).size == 5
  expect tab.count(css(".toast")) == 0

  tab.click("Mirror")
  expect ["x1", "x2"].all(name => tab.attribute(css(".mirror"), name) == "315")
  expect tab.attribute(css(".mirror"), "y1")?.to_float() is some(top) and 220.0 < top < 235.0
}

test "a stroke is the same whether or not the picture had caught up with the date" {
  set_time_limit(120s)
  tab = open_blank()
  carve_on(tab, 14)
  drag(tab, low_triangle)
  (patient, cheek) = (saved_cuts(tab), stripe(tab))

  // The picture last saw November 14 with another face.
  tab.click("Howl")
  go_to(tab, 14)
  tab.click("Blank")
  tab.type("Day", "14")
  tab.click("Carve")
  hold(tab, low_triangle[..2])
  wait(100ms)
  expect stripe(tab) == cheek
  for (x, y) in low_triangle[2..] { point(tab, x, y) }
  tab.pointer_up()
  expect saved_cuts(tab) == patient
}

test "Undo and Redo go to each step's day, after a reload too" {
  set_time_limit(120s)
  tab = open_blank()
  blank = stripe(tab)
  carve_on(tab, 20)
  drag(tab, [(450, 290), (450, 370)])
  late_slit = color(tab, 450, 305)
  carve_on(tab, 5)
  drag(tab, [(200, 250), (200, 320)])
  early_slit = color(tab, 200, 305)
  go_to(tab, 30)
  last_day = List.filled_by(100, i => color(tab, 150 + 4 * i, 360))
  tab.reload()
  settle()
  expect tab.value("Day") == "0" and stripe(tab) == blank and marked_days(tab) == [5, 20]
  for (button, day, x, is_cut) in [
    ("Undo", "5", 200, false), ("Undo", "20", 450, false), ("Redo", "20", 450, true),
    ("Redo", "5", 200, true),
  ] {
    tab.click(button)
    settle()
    expect tab.value("Day") == day and tab.attribute("Carve", "aria-pressed") == "true"
    expect (color(tab, x, 305) == if x == 200 { early_slit } else { late_slit }) == is_cut
  }

  go_to(tab, 30)
  expect List.filled_by(100, i => color(tab, 150 + 4 * i, 360)) == last_day
}

test "Blank starts a new pumpkin on Halloween, and Undo brings back the November strokes" {
  set_time_limit(120s)
  tab = open_blank()
  carve_on(tab, 14)
  drag(tab, low_triangle)
  with_hole = middle(tab)
  tab.click("Blank")
  settle()
  expect tab.value("Day") == "0" and taken_dates(tab) == ["Oct 31"] and marked_days(tab).is_empty()
  go_to(tab, 14)
  expect not is_open(tab, 315, 310)
  tab.click("Carve")
  tab.click("Undo")
  expect tab.value("Day") == "0" and marked_days(tab) == [14]
  go_to(tab, 14)
  expect middle(tab) == with_hole
}

test "two tabs that carve different days at once keep both strokes, and their own dates" {
  set_time_limit(120s)
  (early, late) = (open_blank(), open_page())
  for (tab, day) in [(early, 5), (late, 14)] { carve_on(tab, day) }

  hold(early, [(150, 250), (210, 250), (180, 320), (150, 250)])
  hold(late, low_triangle)
  early.pointer_up()
  late.pointer_up()
  settle()
  expect early.value("Day") == "5" and is_open(early, 180, 275) and not is_open(early, 315, 290)
  expect late.value("Day") == "14" and is_open(late, 178, 300) and is_open(late, 315, 310)
  early.click("Undo")
  settle()
  expect early.value("Day") == "14" and middle(early) == middle(late)
  expect is_open(late, 178, 300) and not is_open(late, 315, 310)
}

test "the mirror, the closing line, the keyboard and the rim's message work in November" {
  set_time_limit(120s)
  tab = open_blank()
  carve_on(tab, 21)
  tab.click("Mirror")
  hold(tab, [(160, 300), (240, 300), (200, 370), (170, 315)])
  expect tab.count(css(".closing line")) == 2
  tab.pointer_up()
  wait(1500ms)
  expect is_open(tab, 200, 320) and is_open(tab, 430, 320)

  tab.click("Mirror")
  tab.focus(css(".stage"))
  for _ in 0..6 { tab.press("down") }
  tab.key_down("space")
  for key in ["right", "down", "left", "up"] {
    for _ in 0..5 { tab.press(key) }
  }

  tab.key_up("space")
  wait(1500ms)
  expect is_open(tab, 340, 260) and tab.count(css(".toast")) == 0

  // On Halloween, this would all have been inside the oval.
  drag(tab, [(280, 150), (280, 230)])
  expect tab.is_visible(rim_message)
}

// The colors in a square round a place.
fn colors_near(tab: BrowserTab, x: Int, y: Int) -> List<TestColor> {
  List.filled_by(49, i => color(tab, x - 6 + 2 * (i % 7), y - 6 + 2 * (i / 7)))
}

// Two Fine slits leave a thread between them on Halloween, and the knife is out on November 28.
fn open_with_thread() -> BrowserTab {
  tab = open_blank(:life_size)
  tab.click("Fine")
  drag(tab, [(200, 200), (315, 380), (430, 200)])
  drag(tab, [(230, 232), (310, 358)])
  carve_on(tab, 28)
  tab
}

fn cross_thread(tab: BrowserTab) {
  tab.click("Regular")
  drag(tab, [(236, 360), (256, 349)])
}

test "a thread that's crossed once in November is cut just there, and both of its parts stay" {
  set_time_limit(120s)
  tab = open_with_thread()
  (slits, far_away) = (saved_cuts(tab), colors_near(tab, 266, 383))
  cross_thread(tab)

  var carving = carved(slits)
  expect carving.outlines()[1..].size == 2
  expect carving.cut(saved_cuts(tab)[slits.size..]).is_empty()
  expect carving.outlines()[1..].size == 1 and colors_near(tab, 266, 383) == far_away
}

// The colors round the place where the thread was crossed, and round its lower part.
fn thread_on(tab: BrowserTab, day: Day) -> List<TestColor> {
  go_to(tab, day)
  colors_near(tab, 246, 355) + colors_near(tab, 266, 383) + middle(tab)
}

test "a thread that's crossed in November looks the same after Undo and Redo, and a reload" {
  set_time_limit(120s)
  tab = open_with_thread()
  uncut = thread_on(tab, 28)
  cross_thread(tab)
  seen = [28, 30].map(day => thread_on(tab, day))
  expect seen[0] != uncut
  for button in ["Carve", "Undo", "Redo"] { tab.click(button) }
  expect [28, 30].map(day => thread_on(tab, day)) == seen
  tab.reload()
  settle()
  expect [28, 30].map(day => thread_on(tab, day)) == seen
}
