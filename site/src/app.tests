import test_tabs { css, wait }
import ./tabs { is_open, once_encoded, open_page }

with test_tabs

test "the picture, the camera and the slider are all on a laptop's first screen" {
  tab = open_page()
  tab.resize(1366, 650)
  for target in [css(".stage"), "Snapshot", css(".timeline")] {
    box = tab.bounding_box(target)
    expect box.y + box.height <= 650.0
  }
}

test "the page fits a small phone" {
  tab = open_page()
  tab.resize(320, 640)
  wait(200ms)
  expect not tab.overflows_horizontally(css("html"))
}

test "a hole can be cut with the keyboard alone, and undone" {
  tab = open_page()
  tab.focus(css(".stage"))
  tab.key_down("space")
  for key in ["right", "up", "left", "down"] {
    for _ in 0..5 { tab.press(key) }
  }

  tab.key_up("space")
  wait(2s)
  expect is_open(tab, 340, 150)
  tab.press("ctrl+z")
  wait(200ms)
  expect not is_open(tab, 340, 150)
}

test "leaving the picture with Space held down ends the cut" {
  tab = open_page()
  tab.focus(css(".stage"))
  tab.key_down("space")
  tab.press("up")
  expect tab.count(css(".cutting")) == 1
  tab.focus("Mirror")
  expect tab.count(css(".cutting")) == 0 and tab.is_enabled("Undo")
}

test "the shortcuts play the days and take a snapshot, and Undo is ignored after Halloween" {
  tab = open_page()
  tab.click("Howl")
  tab.press("p")
  wait(900ms)
  tab.press("p")
  tab.press("ctrl+z")
  tab.press("s")
  wait(1s)
  expect tab.value("Day") == "2"
  expect once_encoded(() => tab.is_visible("Snapshot from November 2"))
  expect is_open(tab, 370, 350)
}

test "clicking and typing at random breaks nothing" {
  set_time_limit(120s)
  tab = open_page()
  tab.run_random_steps(40)
}
