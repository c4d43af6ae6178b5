import test_tabs { BoundingBox, BrowserTab, css, wait }
import ./face { Spot }
import ./helpers { path }
import ./tabs { is_open, on_stage, once_encoded, open_page, saved_cuts }

with test_tabs

test "the picture, the camera and the slider are all on a laptop's first screen" {
  tab = open_page()
  tab.resize(1366, 650)
  for target in [css(".stage"), "Snapshot", css(".timeline")] {
    box = tab.bounding_box(target)
    expect box.y + box.height <= 650.0
  }
}

test "the page fits a small phone" {
  tab = open_page()
  tab.resize(320, 640)
  wait(200ms)
  expect not tab.overflows_horizontally(css("html"))
}

fn moon(tab: BrowserTab) -> BoundingBox {
  stage = tab.bounding_box(css(".stage"))
  scale = stage.width / 840.0
  expect tab.color_at(css("#scenery"), 724.0 * scale, 96.0 * scale).g > 200
  BoundingBox {
    x: stage.x + 688.0 * scale,
    y: stage.y + 60.0 * scale,
    width: 72.0 * scale,
    height: 72.0 * scale,
  }
}

test "on a phone, Snapshot doesn't cover the moon" {
  tab = open_page()
  tab.resize(390, 800)
  wait(200ms)
  expect not tab.bounding_box("Snapshot").overlaps(moon(tab))
}

test "in a window of any size, Snapshot is clear of the moon and the oval" {
  set_time_limit(120s)
  tab = open_page()
  for width in [320, 360, 430, 600, 899, 900, 1366] {
    for height in [360, 800] {
      tab.resize(width, height)
      wait(200ms)
      camera = tab.bounding_box("Snapshot")
      expect not camera.overlaps(moon(tab))
      expect not camera.overlaps(tab.bounding_box(css(".knife-reach")))
    }
  }
}

test "a hole can be cut with the keyboard alone, and undone" {
  tab = open_page()
  tab.focus(css(".stage"))
  tab.key_down("space")
  for key in ["right", "up", "left", "down"] {
    for _ in 0..5 { tab.press(key) }
  }

  tab.key_up("space")
  wait(2s)
  expect is_open(tab, 340, 150)
  tab.press("ctrl+z")
  wait(200ms)
  expect not is_open(tab, 340, 150)
}

fn cut_with_keys(keys: [Str]) -> BrowserTab {
  tab = open_page()
  tab.click("Blank")
  tab.focus(css(".stage"))
  tab.key_down("space")
  for key in keys { tab.press(key) }
  tab.key_up("space")
  tab
}

test "with Shift, the keyboard cuts a slant that stays within two pixels of a straight line" {
  tab = cut_with_keys(List.filled_by(40, i => if i % 2 == 0 {
    "shift+right"
  } else {
    "shift+down"
  }))

  (stage, cursor) = (tab.bounding_box(css(".stage")), tab.bounding_box(css(".cursor")))
  (across, down) = on_stage(tab, 355, 220)
  expect (cursor.x + cursor.width / 2.0 - stage.x).is_near(across, 0.3)
  expect (cursor.y + cursor.height / 2.0 - stage.y).is_near(down, 0.3)

  (start, end) = (Spot { x: 315, y: 180 }, Spot { x: 355, y: 220 })
  cuts = saved_cuts(tab)
  expect cuts.first()?.from == start and cuts.last()?.to == end
  for cut in cuts {
    expect cut.to.place().distance_to_segment(start.place(), end.place()) <= 2.0
  }
}

test "the keyboard cuts each step, which is ten pixels, or two with Shift" {
  tab = cut_with_keys(["shift+left", "up", "shift+up", "shift+right"])
  expect saved_cuts(tab) == path([(315, 180), (313, 180), (313, 170), (313, 168), (315, 168)])
}

test "leaving the picture with Space held down ends the cut" {
  tab = open_page()
  tab.focus(css(".stage"))
  tab.key_down("space")
  tab.press("up")
  expect tab.count(css(".cutting")) == 1
  tab.focus("Mirror")
  expect tab.count(css(".cutting")) == 0 and tab.is_enabled("Undo")
}

test "the shortcuts play the days and take a snapshot, and Undo is ignored while the knife is away" {
  tab = open_page()
  tab.click("Howl")
  tab.press("p")
  wait(900ms)
  tab.press("p")
  tab.press("ctrl+z")
  tab.press("s")
  wait(1s)
  expect tab.value("Day") == "2"
  expect once_encoded(() => tab.is_visible("Snapshot from November 2"))
  expect is_open(tab, 370, 350)
}

test "clicking and typing at random breaks nothing" {
  set_time_limit(120s)
  tab = open_page()
  tab.run_random_steps(40)
}
