import json
import test_tabs { BrowserTab, TestColor, wait }
import ./helpers { box }
import ./history { History }
import ./tabs { color, drag, hold, is_open, open_page, settle, stripe, window }

with test_tabs

test "a stencil replaces the face, and Undo brings the old one back" {
  tab = open_page()
  expect is_open(tab, 211, 220) and tab.is_disabled("Undo")
  tab.click("Blank")
  settle()
  expect not is_open(tab, 211, 220)
  tab.click("Howl")
  settle()
  expect is_open(tab, 370, 340) and not is_open(tab, 315, 285)
  tab.click("Undo")
  tab.click("Undo")
  settle()
  expect is_open(tab, 315, 285) and not is_open(tab, 370, 340) and tab.is_disabled("Undo")
}

test "Undo takes back a whole stroke, and Redo cuts it again" {
  tab = open_page()
  drag(tab, window)
  expect is_open(tab, 260, 165)
  tab.click("Undo")
  wait(200ms)
  expect not is_open(tab, 260, 165) and is_open(tab, 211, 220)
  tab.click("Redo")
  settle()
  expect is_open(tab, 260, 165) and tab.is_disabled("Redo")
}

test "a click with the knife, or choosing the same stencil, leaves nothing to undo" {
  tab = open_page()
  drag(tab, [(260, 165)])
  tab.click("Classic")
  expect tab.is_disabled("Undo")
}

test "the mirror cuts both sides, while it's on" {
  tab = open_page()
  drag(tab, window)
  expect not is_open(tab, 370, 165)
  tab.click("Mirror")
  drag(tab, window)
  expect is_open(tab, 370, 165)
}

test "a stencil that's chosen while another is being cut replaces it" {
  tab = open_page()
  tab.click("Howl")
  wait(1400ms)
  tab.click("Classic")
  settle()
  expect is_open(tab, 315, 285) and not is_open(tab, 370, 340)
}

// The colors down the chin and the porch, which the howl's mouth falls past.
fn below_mouth(tab: BrowserTab) -> List<TestColor> {
  List.filled_by(12, i => color(tab, 330, 450 + 10 * i))
}

// Stops while its mouth is on the way down.
fn start_howl(tab: BrowserTab) {
  tab.click("Howl")
  wait(1600ms)
}

test "a piece is seen to fall, but not over a new pumpkin" {
  set_time_limit(120s)
  tab = open_page()
  start_howl(tab)
  falling = below_mouth(tab)
  settle()
  expect below_mouth(tab) != falling

  tab.click("Blank")
  settle()
  blank = below_mouth(tab)
  start_howl(tab)
  tab.click("Blank")
  wait(100ms)
  expect below_mouth(tab) == blank
}

test "Undo doesn't drop the rest of the face's pieces a second time" {
  tab = open_page()
  before = stripe(tab)
  drag(tab, window)
  tab.click("Undo")
  wait(100ms)
  expect stripe(tab) == before
}

test "the face is still there after a reload" {
  tab = open_page()
  drag(tab, window)
  tab.reload()
  settle()
  expect is_open(tab, 260, 165)
}

test "a saved face that can't be read gives way to the classic one" {
  tab = open_page()
  cuts = `[{"from":{"x":-5,"y":0},"to":{"x":9999,"y":0}}]`
  match each("face", "history") {
    "face" => tab.store(:local, "face", `{"cuts":` + cuts + `}`)
    else => tab.store(:unsent, "history", `{"first":` + cuts + `,"steps":[]}`)
  }

  tab.reload()
  settle()
  expect is_open(tab, 211, 220)
}

test "carving carries on when nothing can be saved" {
  tab = open_page()
  tab.set_storage_full(true)
  drag(tab, window)
  expect is_open(tab, 260, 165)
  drag(tab, window.map(((x, y)) => (x + 110, y)))
  expect is_open(tab, 260, 165) and is_open(tab, 370, 165)
  tab.click("Undo")
  expect is_open(tab, 260, 165) and not is_open(tab, 370, 165)
}

test "a stroke joins what another tab did meanwhile, and Undo can't erase that tab's work" {
  tab = open_page()
  tab.click("Howl")
  hold(tab, window)
  tab.store(:unsent, "history", json.encode(History([])))
  tab.pointer_up()
  settle()
  expect is_open(tab, 260, 165) and not is_open(tab, 370, 340)
  tab.click("Undo")
  expect tab.is_disabled("Undo")
}

test "a stroke joins what another tab did while this one was frozen" {
  tab = open_page()
  tab.hide()
  tab.store(:unsent, "history", json.encode(History(box(345, 135, 395, 195))), is_heard: false)
  tab.show()
  drag(tab, window)
  expect is_open(tab, 260, 165) and is_open(tab, 370, 165)
}

test "whatever a tab does after missing another's save, Undo leads back to that face" {
  set_time_limit(120s)
  tab = open_page()
  for button in ["Howl", "Goofy", "Undo"] { tab.click(button) }
  theirs = json.encode(History(box(345, 135, 395, 195)))
  tab.store(:unsent, "history", theirs, is_heard: false)
  match each("a stroke", "Blank", "Undo", "Redo", "Mirror") {
    "a stroke" => drag(tab, window)
    button => tab.click(button)
  }

  if tab.stored(:unsent, "history") != theirs { tab.click("Undo") }
  expect tab.stored(:unsent, "history") == theirs
}
