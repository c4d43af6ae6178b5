// Choosing a blade, through the page.
import test_tabs { BrowserTab, TestColor, css, role, wait }
import ./blade { Blade }
import ./brush { pumpkin_corner }
import ./helpers { cut_with, path }
import ./stencils { Stencil }
import ./tabs {
  color, drag, go_to, hold, is_open, open_blank, open_page, point, rim_message, saved_cuts,
  saved_history, settle, stripe,
}

with test_tabs

fn cut(tab: BrowserTab, blade: Str, points: [(Int, Int)]) {
  tab.click(blade)
  drag(tab, points)
}

fn chosen(tab: BrowserTab) -> List<Text> { tab.texts(css(".blades [aria-pressed=true]")) }

// The colors for ten pixels on each side of a place, at every half pixel.
fn across(tab: BrowserTab, x: Int, y: Int) -> List<TestColor> {
  List.filled_by(40, i => {
    (left, top) = (F64(x - 10) + pumpkin_corner.x, F64(y) + pumpkin_corner.y)
    tab.color_at(css("#lantern"), 2.0 * left + F64(i) + 0.5, 2.0 * top + 0.5)
  })
}

// How wide an opening is, between the middles of the dark lines on its two edges.
fn opening(rind: [TestColor], now: [TestColor]) -> F64 {
  darkness = List.filled_by(rind.size, i => max(rind[i].r - now[i].r - 20, 0))
  dark = List.filled_by(rind.size, i => i).filter(i => darkness[i] > 0)
  middles = [true, false].map(is_left => {
    edge = dark.filter(i => (2 * i < dark[0] + dark[dark.size - 1]) == is_left)
    F64(edge.sum(i => i * darkness[i])) / F64(edge.sum(i => darkness[i]))
  })

  (middles[1] - middles[0]) / 2.0
}

fn three_slits(tab: BrowserTab) -> List<List<TestColor>> {
  [201, 315, 429].map(x => across(tab, x, 290))
}

test "each blade's slit has its own width, and keeps it through Undo, Redo and a reload" {
  set_time_limit(120s)
  tab = open_blank(:double_size)
  rind = three_slits(tab)
  expect chosen(tab) == ["Regular"]
  for (blade, x) in [("Fine", 201), ("Regular", 315), ("Broad", 429)] {
    cut(tab, blade, [(x, 240), (x, 340)])
    expect chosen(tab) == [blade]
  }

  slits = three_slits(tab)
  expect 2.6 < opening(rind[0], slits[0]) <= 3.5
  expect opening(rind[1], slits[1]).is_near(5.2, 0.3)
  expect 11.0 <= opening(rind[2], slits[2]) <= 13.0

  tab.click("Fine")
  tab.click("Undo")
  settle()
  expect three_slits(tab) == slits[..2] + rind[2..]
  tab.click("Redo")
  settle()
  expect three_slits(tab) == slits and chosen(tab) == ["Fine"]
  tab.reload()
  settle()
  expect three_slits(tab) == slits and chosen(tab) == ["Regular"]
}

test "two close whiskers are one slot with Regular, and have a thread between them with Fine" {
  set_time_limit(120s)
  tab = open_blank(:double_size)
  blade = each("Regular", "Fine")
  rind = color(tab, 250, 303)
  for y in [300, 305] { cut(tab, blade, [(200, y), (300, y)]) }

  // Only the wall of the cut shows in so thin a slit, and that's paler than the rind.
  expect [300, 303, 305].map(y => color(tab, 250, y).g > rind.g + 20)
    == [true, blade == "Regular", true]
}

test "a Broad slot's mirror image is just as wide, and one Undo takes both back" {
  set_time_limit(120s)
  tab = open_blank(:double_size)
  rind = [180, 450].map(x => across(tab, x, 290))
  tab.click("Mirror")
  cut(tab, "Broad", [(180, 260), (180, 320)])
  (left, right) = (opening(rind[0], across(tab, 180, 290)), opening(rind[1], across(tab, 450, 290)))
  expect 11.0 <= left <= 13.0 and right.is_near(left, 0.1)
  tab.click("Undo")
  settle()
  expect [180, 450].map(x => across(tab, x, 290)) == rind
}

test "a stencil is cut with Regular, and leaves the choice alone" {
  set_time_limit(120s)
  tab = open_page()
  halloween = stripe(tab)
  go_to(tab, 30)
  last_day = stripe(tab)
  expect tab.count(role(:group, "Blade")) == 0
  for button in ["Carve", "Broad", "Blank", "Classic"] { tab.click(button) }
  settle()
  expect saved_cuts(tab) == Stencil.classic.cuts() and stripe(tab) == halloween
  go_to(tab, 30)
  expect stripe(tab) == last_day
  tab.click("Carve")
  expect tab.count(role(:group, "Blade")) == 1 and chosen(tab) == ["Broad"]
}

test "just inside the eye, Regular changes nothing, and Broad shaves its edge" {
  tab = open_page()
  edge = color(tab, 210, 258)
  cut(tab, "Regular", [(200, 253), (220, 253)])
  expect color(tab, 210, 258) == edge and tab.is_disabled("Undo")
  cut(tab, "Broad", [(200, 253), (220, 253)])
  expect color(tab, 210, 258).g > edge.g + 20 and saved_history(tab).steps.size == 1
}

test "a Broad slot ends at the oval, with the message about the rim" {
  set_time_limit(120s)
  tab = open_blank(:double_size)
  rim = [80, 95, 105, 109].map(y => across(tab, 315, y))
  cut(tab, "Broad", [(315, 200), (315, 80)])
  expect is_open(tab, 315, 113) and [80, 95, 105, 109].map(y => across(tab, 315, y)) == rim
  expect tab.is_visible(rim_message)
}

test "Broad cuts a slot on November 14, and the day before stays as it was" {
  set_time_limit(120s)
  tab = open_blank(:double_size)
  tab.set_frame_rate(20)
  [day_before, rind] = [13, 14].map(day => {
    go_to(tab, day)
    across(tab, 315, 310)
  }) else panic("there are two")

  tab.click("Carve")
  cut(tab, "Broad", [(315, 260), (315, 360)])
  expect 10.0 <= opening(rind, across(tab, 315, 310)) <= 15.0
  expect tab.count(css(".nicks span")) == 1
  go_to(tab, 13)
  expect across(tab, 315, 310) == day_before
}

test "choosing a blade leaves the pumpkin, the portraits, Undo and Redo alone" {
  set_time_limit(120s)
  tab = open_page()
  for button in ["Howl", "Goofy", "Undo", "Go to November 7"] { tab.click(button) }
  settle()
  tab.type("Day", "0")
  tab.click("Carve")
  settle()
  (history, face) = (saved_history(tab), stripe(tab))
  for blade in ["Fine", "Broad", "Broad", "Regular"] {
    tab.click(blade)
    wait(200ms)
    expect saved_history(tab) == history and stripe(tab) == face and tab.is_enabled("Redo")
    expect tab.count(css(".portrait.taken")) == 2
  }
}

test "choosing a blade by keyboard ends a stroke, which keeps the blade that it began with" {
  tab = open_page()
  tab.click("Blank")
  tab.click("Fine")
  hold(tab, [(200, 200), (300, 200), (210, 220)])
  tab.focus("Mirror")
  tab.press("shift+tab")
  tab.press(each("enter", "space"))
  expect chosen(tab) == ["Broad"]
  point(tab, 205, 210)
  tab.pointer_up()
  expect saved_cuts(tab) == cut_with(:fine, path([(200, 200), (300, 200), (210, 220)]))
}

test "two tabs that carve at once each have their own blade, and see the other's width" {
  set_time_limit(120s)
  (one, other) = (open_page(), open_page())
  one.click("Blank")
  one.click("Broad")
  expect chosen(other) == ["Regular"]
  other.click("Fine")
  hold(one, [(200, 240), (200, 340)])
  hold(other, [(430, 240), (430, 340)])
  one.pointer_up()
  other.pointer_up()
  settle()
  expect chosen(one) == ["Broad"] and chosen(other) == ["Fine"]
  expect saved_cuts(one).map(it => it.blade) == [:broad, :fine]
  for tab in [one, other] { expect is_open(tab, 203, 290) and not is_open(tab, 433, 290) }
}

test "what a page with no blades saved is cut with Regular, whichever blade is chosen" {
  set_time_limit(120s)
  tab = open_blank(:double_size)
  rind = across(tab, 315, 290)
  tab.click("Broad")
  slit = `{"from":{"x":315,"y":240},"to":{"x":315,"y":340}}`
  tab.store(:unsent, "history", `{"first":[],"steps":[{"stroke":[` + slit + `]}]}`)
  settle()
  expect opening(rind, across(tab, 315, 290)).is_near(5.2, 0.3)
}

test "the blades fit a small phone, above Mirror, and nothing jumps when they're put away" {
  tab = open_page()
  tab.resize(320, 640)
  wait(200ms)
  expect tab.texts(css(".blades button")) == ["Fine", "Regular", "Broad"]
  mirror = tab.bounding_box("Mirror")
  for blade in Blade.all {
    button = tab.bounding_box(blade.label)
    expect button.x >= 0.0 and button.x + button.width <= 320.0
    expect 0.0 < mirror.y - button.y - button.height < 16.0
    expect not tab.overflows_horizontally(blade.label)
  }

  height = tab.bounding_box(css(".edits")).height
  tab.click("Prod")
  expect tab.bounding_box(css(".edits")).height == height
}
