import test_tabs { BrowserTab, wait }
import ./tabs { drag, hold, is_open, open_page, settle, stripe }

with test_tabs

// Its middle is at (240, 225).
const triangle: List<(Int, Int)> = [(200, 200), (280, 200), (240, 270), (200, 200)]

test "a face that was replaced comes back with Undo after a reload" {
  set_time_limit(120s)
  tab = open_page()
  tab.click("Blank")
  settle()
  blank = stripe(tab)
  drag(tab, triangle)
  settle()
  carved = stripe(tab)
  tab.click("Fangs")
  tab.reload()
  settle()
  expect is_open(tab, 230, 395) and tab.is_enabled("Undo")
  tab.click("Undo")
  settle()
  expect stripe(tab) == carved and is_open(tab, 240, 225)
  expect not is_open(tab, 230, 395) and not is_open(tab, 410, 240)
  tab.click("Undo")
  settle()
  expect stripe(tab) == blank and not is_open(tab, 240, 225)
  tab.click("Redo")
  settle()
  expect stripe(tab) == carved and is_open(tab, 240, 225)
}

// Cuts a slit at this distance from the left, without waiting for the picture.
fn slit(tab: BrowserTab, x: Int) {
  hold(tab, [(x, 270), (x, 310)])
  tab.pointer_up()
}

test "twenty of twenty-five strokes can be undone after a reload" {
  set_time_limit(120s)
  tab = open_page()
  tab.click("Blank")
  settle()
  places = List.filled_by(25, i => 135 + 15 * i)
  rind = places.map(x => tabs.color(tab, x, 290))
  for x in places { slit(tab, x) }
  tab.reload()
  settle()
  for _ in 0..20 {
    expect tab.is_enabled("Undo")
    tab.click("Undo")
  }

  wait(200ms)
  for i, x in places { expect (tabs.color(tab, x, 290) != rind[i]) == (i < 5) }
}
