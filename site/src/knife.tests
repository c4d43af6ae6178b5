// Dragging the knife on Halloween, through the page.
import test_tabs { BrowserTab, css, wait }
import ./helpers { path, slowly }
import ./history { Step }
import ./tabs {
  color, drag, flap, hold, is_open, on_stage, open_blank, open_page, point, saved_cuts,
  saved_history, settle,
}

with test_tabs

test "a click that only trembles cuts nothing, and isn't a step" {
  tab = open_blank(:life_size)
  (rind, stored) = (color(tab, 316, 300), tab.stored(:unsent, "history"))
  drag(tab, [(315, 300), (317, 300)])
  expect color(tab, 316, 300) == rind and tab.stored(:unsent, "history") == stored
}

test "a flap stays in place until its last side is cut" {
  tab = open_page()
  drag(tab, flap)
  expect not is_open(tab, 315, 190)
  drag(tab, [(275, 160), (355, 160)])
  expect is_open(tab, 315, 190)
}

test "a piece starts to fall as soon as it's free, while the knife is still down" {
  tab = open_page()
  hold(tab, flap + [(280, 160)])
  wait(100ms)
  expect not is_open(tab, 315, 190)
  wait(1s)
  expect is_open(tab, 315, 190)
}

test "a box that's cut slowly, in two strokes with the same ends, falls out" {
  set_time_limit(120s)
  tab = open_blank(:life_size)
  tab.click(each("Regular", "Fine"))
  for x in [272, 358] {
    drag(tab, slowly([(315, 250), (x, 250), (x, 310), (315, 310)]))
  }

  expect is_open(tab, 315, 280)
}

test "a quick slash that runs off the pumpkin cuts along the pointer's line" {
  tab = open_blank()
  (on_line, above_it) = (color(tab, 500, 223), color(tab, 500, 208))
  drag(tab, [(450, 250), (730, 100)])
  expect color(tab, 500, 223) != on_line and color(tab, 500, 208) == above_it
}

test "a stroke across the sky leaves the portraits and Redo as they were" {
  tab = open_page()
  for button in ["Howl", "Undo", "Go to November 7"] { tab.click(button) }
  settle()
  tab.type("Day", "0")
  tab.click("Carve")
  drag(tab, [(0, 0), (200, -40)])
  expect tab.count(css(".portrait.taken")) == 2 and tab.is_enabled("Redo")
}

test "a slow stroke that's interrupted is cut as far as it went" {
  tab = open_blank(:life_size)
  hold(tab, slowly([(300, 300), (307, 300)]))
  tab.fire_event(css(".stage"), "pointercancel")
  expect saved_cuts(tab) == path([(300, 300), (304, 300), (307, 300)])
}

test "letting go near the start closes the loop" {
  tab = open_page()
  drag(tab, flap + [(298, 160)])
  expect is_open(tab, 315, 190)
}

// A flap with a neck of 22 pixels, whose middle is at (315, 290).
const bottle: List<(Int, Int)> = [
  (300, 200), (300, 220), (250, 260), (250, 330), (380, 330), (380, 260), (322, 220), (322, 200),
]

// The ends of each dashed line.
fn closing_lines(tab: BrowserTab) -> List<List<Int>> {
  List.filled_by(tab.count(css(".closing line")), i => {
    ["x1", "y1", "x2", "y2"].map(name => {
      text = tab.attribute(css(".closing line:nth-of-type({i + 1})"), name)
      (text?.to_float() else panic("a line has both ends")).round().to_int_clamped()
    })
  })
}

test "a dashed line warns that letting go will close the loop, and then it does" {
  tab = open_blank()
  hold(tab, bottle)
  wait(1500ms)
  expect closing_lines(tab) == [[322, 200, 300, 200]] and not is_open(tab, 315, 290)
  (stage, line) = (tab.bounding_box(css(".stage")), tab.bounding_box(css(".closing line")))
  (across, down) = on_stage(tab, 311, 200)
  expect (line.x + line.width / 2.0 - stage.x).is_near(across, 1.0)
  expect (line.y + line.height / 2.0 - stage.y).is_near(down, 1.0)
  tab.pointer_up()
  wait(1500ms)
  expect closing_lines(tab).is_empty() and is_open(tab, 315, 290)
}

test "the closing line goes if the knife moves on, and then the piece stays in" {
  tab = open_blank()
  hold(tab, bottle + [(340, 200)])
  expect closing_lines(tab).is_empty()
  tab.pointer_up()
  wait(1500ms)
  expect not is_open(tab, 315, 290)
}

test "the closing line has a mirror image while the mirror is on" {
  tab = open_blank()
  tab.click("Mirror")
  hold(tab, [(200, 200), (280, 200), (240, 270), (210, 215)])
  expect closing_lines(tab) == [[210, 215, 200, 200], [420, 215, 430, 200]]
}

test "a loop closes if the knife has been 40 pixels from its start, but not if only 39" {
  tab = open_blank(:life_size)
  (x, closes) = each((240, true), (239, false))
  corners = [(200, 200), (x, 200), (210, 215)]
  hold(tab, corners)
  expect closing_lines(tab).size == if closes { 1 } else { 0 }
  tab.pointer_up()
  expect saved_cuts(tab) == path(if closes { corners + [(200, 200)] } else { corners })
}

test "a drag of three pixels isn't a step, and one of four is" {
  tab = open_blank(:life_size)
  before = saved_history(tab)
  drag(tab, [(315, 300), (318, 300)])
  expect saved_history(tab) == before
  drag(tab, [(315, 300), (319, 300)])
  expect saved_history(tab).steps == before.steps + [Step.stroke(path([(315, 300), (319, 300)]))]
}

test "pressing Mirror by keyboard ends a stroke, with no mirror image and no closing line" {
  tab = open_blank(:life_size)
  before = saved_history(tab)
  corners = [(200, 200), (300, 200), (210, 220)]
  hold(tab, corners)
  tab.press_in("Mirror", "enter")
  point(tab, 205, 210)
  tab.pointer_up()
  expect saved_history(tab).steps == before.steps + [Step.stroke(path(corners))]
  expect tab.attribute("Mirror", "aria-pressed") == "true"
}
