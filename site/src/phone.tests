// The page on a touch screen.
import test_tabs { BoundingBox, BrowserTab, css, open_blank_tab, wait }
import ./tabs { settle }

with test_tabs

fn open_phone(width: Int, height: Int) -> BrowserTab {
  tab = open_blank_tab()
  tab.add_touch_screen()
  tab.resize(width, height)
  tab.set_frame_rate(10)
  tab.visit("/")
  settle()
  tab
}

fn is_on_screen(box: BoundingBox, width: Int, height: Int) -> Bool {
  box.x >= 0.0
    and box.y >= 0.0
    and box.x + box.width <= F64(width)
    and box.y + box.height <= F64(height)
}

// Swipes up the screen, at this distance from its left.
fn swipe_up(tab: BrowserTab, x: F64, from: F64, to: F64) {
  page = css("main")
  box = tab.bounding_box(page)
  tab.finger_down(page, x - box.x, from - box.y)
  tab.finger_move(page, x - box.x, to - box.y)
  tab.finger_up()
  wait(200ms)
}

test "on a phone that's on its side, a swipe beside the picture reaches the controls and cuts nothing" {
  set_time_limit(120s)
  (width, height) = each((667, 331), (844, 340))
  tab = open_phone(width, height)
  var unseen: List<Text> = ["Day", "Undo"]
  for _ in 0..6 {
    stage = tab.bounding_box(css(".stage"))
    expect F64(width) - stage.x - stage.width >= 100.0 and is_on_screen(stage, width, height)
    unseen.retain(control => not is_on_screen(tab.bounding_box(control), width, height))
    swipe_up(tab, F64(width) - 50.0, 300.0, 160.0)
  }

  expect unseen.is_empty() and tab.is_disabled("Undo") and tab.value("Day") == "0"
}
