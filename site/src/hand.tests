import test_tabs { BrowserTab, css, wait }
import ./tabs {
  color, drag, hold, is_open, on_stage, open_on_day, open_page, point, settle, stripe, window,
}

with test_tabs

fn is_holding(tab: BrowserTab, tool: Str) -> Bool { tab.attribute(tool, "aria-pressed") == "true" }

test "a tap sets it wobbling, and it settles to exactly what it was" {
  set_time_limit(120s)
  tab = open_on_day(20)
  at_rest = stripe(tab)
  drag(tab, [(150, 330)])
  expect stripe(tab) != at_rest
  settle()
  expect stripe(tab) == at_rest
}

test "on Halloween the shudder is over within a second" {
  tab = open_page()
  tab.click("Prod")
  at_rest = stripe(tab)
  tab.click("Give it a flick")
  wait(100ms)
  expect stripe(tab) != at_rest
  wait(900ms)
  expect stripe(tab) == at_rest
}

test "a dent lasts while it's held, and is gone on coming back to that day" {
  set_time_limit(120s)
  tab = open_on_day(10)
  at_rest = stripe(tab)
  hold(tab, [(215, 300)])
  settle()
  expect stripe(tab) != at_rest
  tab.pointer_up()
  tab.type("Day", "11")
  wait(500ms)
  tab.type("Day", "10")
  wait(300ms)
  expect stripe(tab) == at_rest
}

test "the knife is put away when the days pass, until it's asked for" {
  tab = open_on_day(2)
  expect is_holding(tab, "Prod")
  tab.type("Day", "0")
  drag(tab, window)
  expect is_holding(tab, "Prod") and not is_open(tab, 260, 165)
  tab.type("Day", "2")
  tab.click("Carve")
  drag(tab, window)
  expect tab.value("Day") == "2" and is_holding(tab, "Carve") and is_open(tab, 260, 165)
  tab.type("Day", each("0", "3"))
  wait(100ms)
  tab.type("Day", "2")
  expect is_holding(tab, "Prod")
}

test "Carve pauses the days and stills a wobble" {
  set_time_limit(120s)
  tab = open_on_day(20)
  at_rest = stripe(tab)
  tab.click("Give it a flick")
  wait(100ms)
  expect stripe(tab) != at_rest
  tab.click("Let the days pass")
  tab.click("Carve")
  wait(100ms)
  expect stripe(tab) == at_rest
  wait(1s)
  expect tab.value("Day") == "20" and is_holding(tab, "Carve")

  // So does pressing the knife, after a flick by the shortcut.
  tab.press("f")
  wait(100ms)
  expect stripe(tab) != at_rest
  hold(tab, [(315, 200)])
  wait(100ms)
  expect stripe(tab) == at_rest
}

test "a stroke ends if the day changes in the middle of it" {
  tab = open_page()
  hold(tab, window[..3])
  tab.type("Day", "1")
  point(tab, 285, 135)
  point(tab, 235, 135)
  tab.pointer_up()
  settle()
  expect tab.value("Day") == "1" and not is_open(tab, 260, 168)
  tab.click("Carve")
  expect tab.is_enabled("Undo")
}

// The first place on the right, at the height of the eyes, that the pumpkin doesn't cover.
fn right_edge(tab: BrowserTab) -> Int {
  var x = 560
  while color(tab, x, 250).a == 255 { x += 2 }
  x
}

test "a tap on the left cheek swings the whole pumpkin to the right" {
  set_time_limit(120s)
  tab = open_on_day(20)
  at_rest = right_edge(tab)
  hold(tab, [(150, 330)])
  tab.pointer_up()
  wait(100ms)
  expect right_edge(tab) >= at_rest + 4
}

test "a quick swipe sends it the way of the swipe, even from the other cheek" {
  set_time_limit(120s)
  tab = open_on_day(20)
  at_rest = right_edge(tab)
  hold(tab, [(440, 330), (480, 330)])
  tab.pointer_up()
  wait(100ms)
  expect right_edge(tab) >= at_rest + 4
}

test "a finger that's held drags the flesh after it, and lets it spring back" {
  set_time_limit(120s)
  tab = open_on_day(20)
  at_rest = right_edge(tab)
  hold(tab, [(at_rest - 20, 250), (at_rest + 40, 250)])
  wait(1s)
  held = right_edge(tab)
  expect held >= at_rest + 8
  tab.pointer_up()
  wait(100ms)
  expect right_edge(tab) < held
}

test "letting go of a long press isn't a flick" {
  set_time_limit(120s)
  tab = open_on_day(20)
  at_rest = right_edge(tab)
  hold(tab, [(150, 330)])
  wait(500ms)
  tab.pointer_up()
  wait(100ms)
  expect right_edge(tab) <= at_rest
}

test "however a pointer is taken away, its tool lets go, and the next pointer can take it up" {
  set_time_limit(120s)
  tab = open_page()
  tab.click(each("Carve", "Prod"))
  at_rest = stripe(tab)
  hold(tab, [(215, 300)])
  tab.fire_event(css(".stage"), each("pointercancel", "lostpointercapture"))
  point(tab, 215, 140)
  settle()
  expect stripe(tab) == at_rest

  (across, down) = on_stage(tab, 215, 300)
  tab.finger_down(css(".stage"), across, down)
  tab.finger_move(css(".stage"), across, down - 100.0)
  wait(500ms)
  expect stripe(tab) != at_rest
}
