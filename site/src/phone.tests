// The page on a touch screen.
import test_tabs { BoundingBox, BrowserTab, css, open_blank_tab, wait }
import ./tabs { on_stage, open_page, settle, stripe }

with test_tabs

fn open_phone(width: Int, height: Int) -> BrowserTab {
  tab = open_blank_tab()
  tab.add_touch_screen()
  tab.resize(width, height)
  tab.set_frame_rate(10)
  tab.visit("/")
  settle()
  tab
}

fn is_on_screen(box: BoundingBox, width: Int, height: Int) -> Bool {
  box.x >= 0.0
    and box.y >= 0.0
    and box.x + box.width <= F64(width)
    and box.y + box.height <= F64(height)
}

// Swipes up the screen, at this distance from its left.
fn swipe_up(tab: BrowserTab, x: F64, from: F64, to: F64) {
  page = css("main")
  box = tab.bounding_box(page)
  tab.finger_down(page, x - box.x, from - box.y)
  tab.finger_move(page, x - box.x, to - box.y)
  tab.finger_up()
  wait(200ms)
}

test "on a phone that's on its side, a swipe beside the picture reaches the controls and cuts nothing" {
  set_time_limit(120s)
  (width, height) = each((667, 331), (844, 340))
  tab = open_phone(width, height)
  var unseen: List<Text> = ["Day", "Undo"]
  for _ in 0..6 {
    stage = tab.bounding_box(css(".stage"))
    expect F64(width) - stage.x - stage.width >= 100.0 and is_on_screen(stage, width, height)
    unseen.retain(control => not is_on_screen(tab.bounding_box(control), width, height))
    swipe_up(tab, F64(width) - 50.0, 300.0, 160.0)
  }

  expect unseen.is_empty() and tab.is_disabled("Undo") and tab.value("Day") == "0"
}

test "a swipe that begins on the slider scrolls to the controls, and leaves the date alone" {
  tab = open_phone(667, 331)
  slider = tab.bounding_box("Day")
  middle = slider.y + slider.height / 2.0
  swipe_up(tab, slider.x + slider.width / 2.0, middle, middle - 100.0)
  expect tab.bounding_box("Day").y < slider.y - 50.0 and tab.value("Day") == "0"
  expect tab.is_visible("Undo")
}

test "a finger sets the date as it slides along the slider, or when it's tapped there" {
  tab = open_phone(667, 331)
  width = tab.bounding_box("Day").width
  tab.finger_down("Day", each(13.0, width / 3.0), 17.0)
  tab.finger_move("Day", width / 2.0, 17.0)
  expect tab.texts(css(".date strong")) == ["November 15"]
  tab.finger_up()
  tab.finger_down("Day", width - 13.0, 17.0)
  tab.finger_up()
  expect tab.texts(css(".date strong")) == ["November 30"]
}

test "on any touch screen that's on its side, the picture fits, with room to scroll beside it" {
  set_time_limit(120s)
  tab = open_phone(667, 331)
  for width in [568, 667, 740, 844, 899, 900, 932, 1024] {
    for height in [260, 331, 400, 470, 520, 600, 640].filter(it => it < width) {
      tab.resize(width, height)
      wait(200ms)
      stage = tab.bounding_box(css(".stage"))
      expect stage.height <= F64(height) and not tab.overflows_horizontally(css("html"))
      expect F64(width) - stage.x - stage.width >= 100.0
      expect tab.bounding_box("Snapshot").overlaps(stage)
      expect not tab.bounding_box("Snapshot").overlaps(tab.bounding_box(css(".knife-reach")))
    }
  }
}

test "a finger on that picture still carves, and prods" {
  set_time_limit(120s)
  tab = open_phone(667, 331)
  tab.click(each("Carve", "Prod"))
  (before, at_rest) = (tab.bounding_box(css(".stage")), stripe(tab))
  for i, (x, y) in [(215, 310), (215, 130)] {
    (across, down) = on_stage(tab, x, y)
    if i == 0 {
      tab.finger_down(css(".stage"), across, down)
    } else {
      tab.finger_move(css(".stage"), across, down)
    }
  }

  wait(500ms)
  expect stripe(tab) != at_rest and tab.bounding_box(css(".stage")) == before
}

test "an upright phone and a desktop window have the picture as large as ever, over the slider" {
  set_time_limit(120s)
  (is_phone, width, height, stage_width) = each(
    (true, 390, 800, 362.0),
    (true, 320, 480, 292.0),
    (false, 1264, 900, 840.0),
    (false, 1200, 450, 480.0),
    (false, 844, 340, 732.0),
  )
  tab = if is_phone { open_phone(width, height) } else { open_page() }
  tab.resize(width, height)
  wait(200ms)
  (stage, timeline) = (tab.bounding_box(css(".stage")), tab.bounding_box(css(".timeline")))
  expect stage.width == stage_width and timeline.width == stage_width and timeline.x == stage.x
  expect timeline.y == stage.y + stage.height + 14.0
}
