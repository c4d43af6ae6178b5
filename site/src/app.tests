import test_tabs { BoundingBox, BrowserTab, css, wait }
import ./tabs { is_open, once_encoded, open_page }

with test_tabs

test "the picture, the camera and the slider are all on a laptop's first screen" {
  tab = open_page()
  tab.resize(1366, 650)
  for target in [css(".stage"), "Snapshot", css(".timeline")] {
    box = tab.bounding_box(target)
    expect box.y + box.height <= 650.0
  }
}

test "the page fits a small phone" {
  tab = open_page()
  tab.resize(320, 640)
  wait(200ms)
  expect not tab.overflows_horizontally(css("html"))
}

fn moon(tab: BrowserTab) -> BoundingBox {
  stage = tab.bounding_box(css(".stage"))
  scale = stage.width / 840.0
  expect tab.color_at(css("#scenery"), 724.0 * scale, 96.0 * scale).g > 200
  BoundingBox {
    x: stage.x + 688.0 * scale,
    y: stage.y + 60.0 * scale,
    width: 72.0 * scale,
    height: 72.0 * scale,
  }
}

test "on a phone, Snapshot doesn't cover the moon" {
  tab = open_page()
  tab.resize(390, 800)
  wait(200ms)
  expect not tab.bounding_box("Snapshot").overlaps(moon(tab))
}

test "in a window of any size, Snapshot is clear of the moon and the oval" {
  set_time_limit(120s)
  tab = open_page()
  for width in [320, 360, 430, 600, 899, 900, 1366] {
    for height in [360, 800] {
      tab.resize(width, height)
      wait(200ms)
      camera = tab.bounding_box("Snapshot")
      expect not camera.overlaps(moon(tab))
      expect not camera.overlaps(tab.bounding_box(css(".knife-reach")))
    }
  }
}

test "the shortcuts play the days and take a snapshot, and Undo is ignored while the knife is away" {
  tab = open_page()
  tab.click("Howl")
  tab.press("p")
  wait(900ms)
  tab.press("p")
  tab.press("ctrl+z")
  tab.press("s")
  wait(1s)
  expect tab.value("Day") == "2"
  expect once_encoded(() => tab.is_visible("Snapshot from November 2"))
  expect is_open(tab, 370, 350)
}

test "clicking and typing at random breaks nothing" {
  set_time_limit(120s)
  tab = open_page()
  tab.run_random_steps(40)
}
