import test_tabs { BrowserTab, css, wait }
import ./tabs { color, is_open, open_page, settle, stripe }

with test_tabs

fn date(tab: BrowserTab) -> List<Text> { tab.texts(css(".date > *")) }

test "by the end of the month the crown has sunk, and the middle of the grin has shut" {
  tab = open_page()
  expect date(tab) == ["October 31", "Fresh and firm"]
  expect color(tab, 200, 110).a == 255 and is_open(tab, 250, 400)
  tab.type("Day", "30")
  settle()
  expect date(tab) == ["November 30", "Ready for the compost"]
  expect color(tab, 200, 110).a == 0
  expect every y in 395..490 by 5 { not is_open(tab, 250, y) }
}

test "going back shows exactly what was seen on that day" {
  tab = open_page()
  tab.type("Day", "12")
  settle()
  seen = stripe(tab)
  tab.type("Day", "13")
  settle()
  expect stripe(tab) != seen
  tab.type("Day", "12")
  settle()
  expect stripe(tab) == seen
}

test "the days pass until they're paused, or the slider is moved" {
  tab = open_page()
  tab.click("Let the days pass")
  wait(1300ms)
  tab.click("Pause")
  wait(1s)
  expect date(tab)[0] == "November 3" and tab.value("Day") == "3"
  tab.click("Let the days pass")
  tab.type("Day", "1")
  wait(1s)
  expect date(tab)[0] == "November 1"
}

test "the days stop at the end of the month, and then start again from Halloween" {
  tab = open_page()
  tab.type("Day", "29")
  tab.click("Let the days pass")
  wait(1s)
  expect date(tab)[0] == "November 30"
  tab.click("Let the days pass")
  expect date(tab)[0] == "October 31"
}

test "a new pumpkin starts on Halloween" {
  tab = open_page()
  tab.type("Day", "9")
  tab.click("Howl")
  expect date(tab)[0] == "October 31"
}
