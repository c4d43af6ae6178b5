import test_tabs { BoundingBox, BrowserTab, css, wait }
import ./tabs {
  drag, go_to, hold, is_open, once_encoded, open_blank, open_page, settle, stripe, triangle,
}

with test_tabs

test "the picture, the camera and the slider are all on a laptop's first screen" {
  tab = open_page()
  tab.resize(1366, 650)
  for target in [css(".stage"), "Snapshot", css(".timeline")] {
    box = tab.bounding_box(target)
    expect box.y + box.height <= 650.0
  }
}

test "the page fits a small phone" {
  tab = open_page()
  tab.resize(320, 640)
  wait(200ms)
  expect not tab.overflows_horizontally(css("html"))
}

fn moon(tab: BrowserTab) -> BoundingBox {
  stage = tab.bounding_box(css(".stage"))
  scale = stage.width / 840.0
  expect tab.color_at(css("#scenery"), 724.0 * scale, 96.0 * scale).g > 200
  BoundingBox {
    x: stage.x + 688.0 * scale,
    y: stage.y + 60.0 * scale,
    width: 72.0 * scale,
    height: 72.0 * scale,
  }
}

test "on a phone, Snapshot doesn't cover the moon" {
  tab = open_page()
  tab.resize(390, 800)
  wait(200ms)
  expect not tab.bounding_box("Snapshot").overlaps(moon(tab))
}

test "in a window of any size, Snapshot is clear of the moon and the oval" {
  set_time_limit(120s)
  tab = open_page()
  for width in [320, 360, 430, 600, 899, 900, 1366] {
    for height in [360, 800] {
      tab.resize(width, height)
      wait(200ms)
      camera = tab.bounding_box("Snapshot")
      expect not camera.overlaps(moon(tab))
      expect not camera.overlaps(tab.bounding_box(css(".knife-reach")))
    }
  }
}

test "the shortcuts play the days and take a snapshot, and Undo is ignored while the knife is away" {
  tab = open_page()
  tab.click("Howl")
  tab.press("p")
  wait(900ms)
  tab.press("p")
  tab.press("ctrl+z")
  tab.press("s")
  wait(1s)
  expect tab.value("Day") == "2"
  expect once_encoded(() => tab.is_visible("Snapshot from November 2"))
  expect is_open(tab, 370, 350)
}

test "clicking and typing at random breaks nothing" {
  set_time_limit(120s)
  tab = open_page()
  tab.run_random_steps(40)
}

// This looks to one side of the candle's flame, which is too white to count.
fn is_mouth_open(tab: BrowserTab) -> Bool {
  any y in 350..450 by 2 { is_open(tab, 265, y) }
}

test "the first face in README.md can be carved, aged and prodded as it says" {
  set_time_limit(120s)
  tab = open_blank(:life_size)
  tab.click("Mirror")
  drag(tab, triangle)
  tab.click("Mirror")
  drag(tab, [(170, 350), (315, 360), (460, 350), (315, 390), (170, 350)])
  settle()
  expect is_open(tab, 240, 225) and is_open(tab, 390, 225) and is_mouth_open(tab)
  halloween = stripe(tab)

  go_to(tab, 21)
  expect tab.attribute("Prod", "aria-pressed") == "true"
  expect not is_mouth_open(tab)
  at_rest = stripe(tab)
  drag(tab, [(150, 330)])
  expect stripe(tab) != at_rest

  go_to(tab, 0)
  expect stripe(tab) == halloween
  hold(tab, [(150, 330)])
  tab.pointer_up()
  wait(100ms)
  expect stripe(tab) != halloween
  wait(1s)
  expect stripe(tab) == halloween
}
