import test_tabs { BrowserTab, css, wait }
import ./tabs {
  classic_outlines, classic_shoulder, color, drag, go_to, is_open, open_on_day, open_page, stripe,
  window,
}

with test_tabs

fn date(tab: BrowserTab) -> List<Text> { tab.texts(css(".date > *")) }

test "by the end of the month the crown has sunk, and the middle of the grin has shut" {
  tab = open_page()
  expect date(tab) == ["October 31", "Fresh and firm"]
  expect color(tab, 200, 110).a == 255 and is_open(tab, 250, 400)
  go_to(tab, 30)
  expect date(tab) == ["November 30", "Ready for the compost"]
  expect color(tab, 200, 110).a == 0
  expect every y in 395..490 by 5 { not is_open(tab, 250, y) }
}

test "going back shows exactly what was seen on that day" {
  tab = open_page()
  go_to(tab, 12)
  seen = stripe(tab)
  go_to(tab, 13)
  expect stripe(tab) != seen
  go_to(tab, 12)
  expect stripe(tab) == seen
}

test "the picture has the shape of the day that the slider is on, going forward or back" {
  set_time_limit(120s)
  tab = open_page()
  for day in [20, 21, 15] {
    go_to(tab, day)
    (x, y) = classic_shoulder(day)
    expect color(tab, x, y - 2).a == 0 and color(tab, x, y + 2).a == 255
  }
}

test "late in the month the rind is brown beside an eye, and still orange on the forehead" {
  set_time_limit(120s)
  tab = open_on_day(25)
  eye = classic_outlines(25)[1]
  peak = eye.points.min_by(point => point.y) else panic("an eye has an edge")
  (x, y) = (peak.x.to_int_clamped(), peak.y.to_int_clamped())
  expect color(tab, x, y - 8).a == 255 and color(tab, x, y - 8).r < 160
  expect color(tab, x, y - 60).r > 190
}

test "a hole that's cut after going back to Halloween is there in November" {
  set_time_limit(120s)
  tab = open_on_day(2)
  expect not is_open(tab, 260, 170)
  tab.type("Day", "0")
  tab.click("Carve")
  drag(tab, window)
  go_to(tab, 2)
  expect is_open(tab, 260, 170)
}

test "the days pass until they're paused, or the slider is moved" {
  tab = open_page()
  tab.click("Let the days pass")
  wait(1300ms)
  tab.click("Pause")
  wait(1s)
  expect date(tab)[0] == "November 3" and tab.value("Day") == "3"
  tab.click("Let the days pass")
  tab.type("Day", "1")
  wait(1s)
  expect date(tab)[0] == "November 1"
}

test "the days stop at the end of the month, and then start again from Halloween" {
  tab = open_page()
  tab.type("Day", "29")
  tab.click("Let the days pass")
  wait(1s)
  expect date(tab)[0] == "November 30"
  tab.click("Let the days pass")
  expect date(tab)[0] == "October 31"
}

test "a new pumpkin starts on Halloween" {
  tab = open_page()
  tab.type("Day", "9")
  tab.click("Howl")
  expect date(tab)[0] == "October 31"
}

test "after a reload it's Halloween with Undo, and each day comes out as it did before" {
  set_time_limit(120s)
  tab = open_page()
  drag(tab, window)
  go_to(tab, 9)
  seen = stripe(tab)
  tab.reload()
  expect date(tab)[0] == "October 31" and tab.is_enabled("Undo")
  go_to(tab, 9)
  expect stripe(tab) == seen
}
