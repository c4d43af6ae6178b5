import json
import test_tabs { BrowserTab }
import ./helpers { box }
import ./tabs { drag, is_open, open_page, saved_history, settle, triangle }

with test_tabs

// Opens the page with a face that its first version saved, which is a hole at (370, 165).
fn open_former_face(repeats: Int = 1) -> BrowserTab {
  tab = open_page()
  cuts = List.filled(repeats, box(345, 135, 395, 195)).flat_map(cuts => cuts)
  tab.store(:local, "face", json.encode(Face { cuts }))
  tab.reload()
  settle()
  tab
}

test "a face that the first version saved opens with nothing to undo, and can be carved on" {
  tab = open_former_face()
  expect is_open(tab, 370, 165) and not is_open(tab, 211, 220) and tab.is_disabled("Undo")
  expect tab.stored_keys(:unsent).is_empty()
  drag(tab, triangle)
  tab.reload()
  settle()
  expect is_open(tab, 370, 165) and is_open(tab, 240, 225)
  tab.click("Undo")
  settle()
  expect is_open(tab, 370, 165) and not is_open(tab, 240, 225) and tab.is_disabled("Undo")
}

// Chromium gives a site this many characters, counting its keys.
const quota = 5 * 1024 * 1024

// Fills storage until the page has room for a little under so many characters in all.
fn leave_room(tab: BrowserTab, room: Int) { tab.store(:local, "other", "x".repeat(quota - room)) }

const failure = "Your changes couldn't be saved on this device."

test "when storage runs short, it keeps the face and as many of the latest steps as fit" {
  set_time_limit(120s)
  tab = open_page()
  stencils = [Stencil.fangs, :goofy, :classic, :fangs, :goofy, :howl]
  kept = each(0, 1, 3, 5)
  var wanted = History(stencils[5 - kept].cuts())
  for stencil in stencils[6 - kept..] { wanted.add(:new_pumpkin(stencil.cuts())) }
  leave_room(tab, json.encode(wanted).size + 200)
  for stencil in stencils { tab.click(stencil.label) }
  expect saved_history(tab) == wanted and not tab.is_visible(failure)
  tab.reload()
  settle()
  expect is_open(tab, 370, 340) and tab.is_enabled("Undo") == (kept > 0)
}

test "the steps that didn't fit can still be undone until the page is left" {
  tab = open_page()
  leave_room(tab, 200)
  tab.click("Blank")
  expect saved_history(tab) == History([]) and not tab.is_visible(failure)
  tab.click("Undo")
  settle()
  expect is_open(tab, 211, 220) and tab.is_visible(failure)
}

test "another tab's work isn't saved over by a tab whose own couldn't be saved" {
  tab = open_page()
  tab.set_storage_full(true)
  drag(tab, triangle)
  tab.set_storage_full(false)
  theirs = History(box(345, 135, 395, 195))
  tab.store(:unsent, "history", json.encode(theirs))
  tab.click("Undo")
  expect saved_history(tab) == theirs
}

test "the first version's face is given up before a step is" {
  tab = open_former_face(repeats: 50)
  leave_room(tab, 15_000)
  tab.click("Blank")
  tab.reload()
  settle()
  tab.click("Undo")
  settle()
  expect is_open(tab, 370, 165) and tab.stored(:local, "face") is none
}

test "with no room for a second copy of the first version's face, strokes are still saved" {
  tab = open_former_face(repeats: 50)
  leave_room(tab, 15_000)
  drag(tab, triangle)
  tab.reload()
  settle()
  expect is_open(tab, 370, 165) and is_open(tab, 240, 225)
}

test "the first version's face stays if nothing can be saved in its place" {
  tab = open_former_face(repeats: 50)
  text = tab.stored(:local, "face") else panic("it was stored")
  if each(true, false) { tab.set_storage_full(true) } else { leave_room(tab, text.size + 100) }
  drag(tab, triangle)
  expect tab.is_visible(failure) and is_open(tab, 370, 165) and is_open(tab, 240, 225)
  expect tab.stored(:local, "face") == text
}
