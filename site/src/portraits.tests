import test_tabs { BrowserTab, TestColor, css }
import ./brush { pumpkin_corner, scene_width }
import ./pictures { Picture }
import ./tabs {
  classic_shoulder, drag, go_to, once_encoded, open_on_day, open_page, settle, taken_dates, window,
}

with test_tabs

fn color_in(tab: BrowserTab, day: Int, x: F64, y: F64) -> TestColor {
  canvas = css("#portrait-{day}")
  scale = tab.bounding_box(canvas).width / scene_width
  tab.color_at(canvas, (x + pumpkin_corner.x) * scale, (y + pumpkin_corner.y) * scale)
}

test "a portrait is taken as each week is reached, and kept on going back" {
  set_time_limit(120s)
  tab = open_on_day(13)
  expect taken_dates(tab) == ["Oct 31", "Nov 7"]
  tab.click("Go to November 30")
  settle()
  tab.click("Go to November 7")
  expect tab.value("Day") == "7"
  expect taken_dates(tab) == ["Oct 31", "Nov 7", "Nov 14", "Nov 21", "Nov 30"]

  // As the crown sinks, there's sky where there was rind.
  expect portrait_days.map(day => color_in(tab, day, 200.0, 112.0).r > 120)
    == [true, true, true, false, false]
}

test "each portrait has its own day's shape, even if the days fly by in the middle of a wobble" {
  set_time_limit(120s)
  tab = open_on_day(6)
  tab.click("Give it a flick")
  go_to(tab, 30)
  for day in portrait_days {
    (x, y) = classic_shoulder(day)
    expect color_in(tab, day, F64(x), F64(y - 2)).r < 120
    expect color_in(tab, day, F64(x), F64(y + 2)).r > 120
  }
}

test "cutting again clears the later portraits, and retakes the first" {
  tab = open_on_day(7)
  expect color_in(tab, 0, 260.0, 165.0).g < 190
  tab.type("Day", "0")
  tab.click("Carve")
  drag(tab, window)
  expect taken_dates(tab) == ["Oct 31"]
  expect color_in(tab, 0, 260.0, 165.0).g > 190
}

test "a stroke inside a hole leaves the month's portraits, and nothing to undo" {
  set_time_limit(120s)
  tab = open_on_day(30)
  tab.type("Day", "0")
  tab.click("Carve")
  drag(tab, [(205, 225), (215, 235)])
  expect taken_dates(tab) == ["Oct 31", "Nov 7", "Nov 14", "Nov 21", "Nov 30"]
  expect tab.is_disabled("Undo")
  tab.click("Save strip")
  expect once_encoded(() => tab.downloads().size == 1)
  expect tab.downloads()[0].body.be32(16) == 5 * 525 + 6 * 24
}

test "the strip is a PNG with room for each portrait so far" {
  tab = open_page()
  expect tab.is_disabled("Save strip")
  tab.click("Go to November 14")
  settle()
  tab.click("Save strip")
  expect once_encoded(() => tab.downloads().size == 1)
  strip = tab.downloads()[0]
  expect strip.name == "pumpkin-through-november.png" and strip.body[1..4] == "PNG"
  expect strip.body.be32(16) == 3 * 525 + 4 * 24
}

test "the strip has each week's portrait in its own place, from left to right" {
  set_time_limit(120s)
  tab = open_on_day(30)
  tab.click("Save strip")
  expect once_encoded(() => tab.downloads().size == 1)
  strip = Picture.read(tab.downloads()[0].body)
  for i, day in portrait_days {
    canvas = css("#portrait-{day}")
    box = tab.bounding_box(canvas)
    for (x, y) in [(10, 10), (190, 140), (200, 230), (262, 330), (510, 410)] {
      on_page = tab.color_at(
        canvas,
        (F64(x) + 0.5) * box.width / 525.0,
        (F64(y) + 0.5) * box.height / 425.0,
      )
      expect strip.color(24 + 549 * i + x, 24 + y) == on_page
    }
  }
}
