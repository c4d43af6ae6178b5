// The picture and its oval, and how a mouse, a finger or the keyboard takes hold of a tool.
import test_tabs { BrowserTab, css, wait }
import ./face { Spot }
import ./form { face_center, face_radii }
import ./helpers { path }
import ./tabs {
  color, drag, flap, go_to, hold, is_open, on_stage, open_blank, open_page, point, saved_cuts,
  saved_history, stripe,
}

with test_tabs

test "the rind is orange, and candlelight shows through an eye" {
  tab = open_page()
  rind = color(tab, 315, 150)
  expect rind.r > 180 and rind.g < 160 and rind.b < 90
  expect is_open(tab, 211, 220)
}

test "the dashed oval is where the knife can reach" {
  tab = open_page()
  (stage, oval) = (tab.bounding_box(css(".stage")), tab.bounding_box(css(".knife-reach")))
  (first, last) = (Spot.nearest(face_center - face_radii), Spot.nearest(face_center + face_radii))
  (left, top) = on_stage(tab, first.x, first.y)
  (right, bottom) = on_stage(tab, last.x, last.y)
  expect (oval.x - stage.x).is_near(left, 1.0) and oval.width.is_near(right - left, 1.0)
  expect (oval.y - stage.y).is_near(top, 1.0) and oval.height.is_near(bottom - top, 1.0)
}

test "a second finger doesn't cut, and an interrupted stroke is kept as far as it went" {
  tab = open_page()
  for i, (x, y) in flap + [(298, 160)] {
    (across, down) = on_stage(tab, x, y)
    if i == 0 {
      tab.finger_down(css(".stage"), across, down)
    } else {
      tab.finger_move(css(".stage"), across, down)
    }

    if i == 1 { tab.finger_down(css(".stage"), 10.0, 10.0, finger: 2) }
  }

  tab.cancel_touch()
  wait(1500ms)
  expect not is_open(tab, 315, 190) and tab.count(css(".cutting")) == 0
  drag(tab, [(275, 160), (305, 160)])
  expect is_open(tab, 315, 190)
}

// That's all that the page hears if a button is let go while the browser's own menu is open.
test "a stroke ends if the pointer is taken away with no word of its release" {
  tab = open_page()
  hold(tab, flap[..2])
  tab.fire_event(css(".stage"), "lostpointercapture")
  for (x, y) in flap[2..] + flap[..1] { point(tab, x, y) }
  wait(1500ms)
  expect tab.count(css(".cutting")) == 0 and not is_open(tab, 315, 190) and tab.is_enabled("Undo")
}

test "the oval shows whenever the knife is out, wherever the mouse is" {
  tab = open_blank()
  tab.hover("Mirror")
  expect tab.is_visible(css(".knife-reach"))
  tab.click("Prod")
  point(tab, 315, 290)
  expect not tab.is_visible(css(".knife-reach"))
}

test "a hole can be cut with the keyboard alone, and undone" {
  tab = open_page()
  tab.focus(css(".stage"))
  tab.key_down("space")
  for key in ["right", "up", "left", "down"] {
    for _ in 0..5 { tab.press(key) }
  }

  tab.key_up("space")
  wait(2s)
  expect is_open(tab, 340, 150)
  tab.press("ctrl+z")
  wait(200ms)
  expect not is_open(tab, 340, 150)
}

fn cut_with_keys(keys: [Str]) -> BrowserTab {
  tab = open_page()
  tab.click("Blank")
  tab.focus(css(".stage"))
  tab.key_down("space")
  for key in keys { tab.press(key) }
  tab.key_up("space")
  tab
}

test "with Shift, the keyboard cuts a slant that stays within two pixels of a straight line" {
  tab = cut_with_keys(List.filled_by(40, i => if i % 2 == 0 {
    "shift+right"
  } else {
    "shift+down"
  }))

  (stage, ring) = (tab.bounding_box(css(".stage")), tab.bounding_box(css(".cursor")))
  (across, down) = on_stage(tab, 355, 220)
  expect (ring.x + ring.width / 2.0 - stage.x).is_near(across, 0.3)
  expect (ring.y + ring.height / 2.0 - stage.y).is_near(down, 0.3)

  (start, end) = (Spot { x: 315, y: 180 }, Spot { x: 355, y: 220 })
  cuts = saved_cuts(tab)
  expect cuts.first()?.from == start and cuts.last()?.to == end
  for cut in cuts {
    expect cut.to.place().distance_to_segment(start.place(), end.place()) <= 2.0
  }
}

test "the keyboard cuts each step, which is ten pixels, or two with Shift" {
  tab = cut_with_keys(["shift+left", "up", "shift+up", "shift+right"])
  expect saved_cuts(tab) == path([(315, 180), (313, 180), (313, 170), (313, 168), (315, 168)])
}

test "leaving the picture with Space held down ends the cut" {
  tab = open_page()
  tab.focus(css(".stage"))
  tab.key_down("space")
  tab.press("up")
  expect tab.count(css(".cutting")) == 1
  tab.focus("Mirror")
  expect tab.count(css(".cutting")) == 0 and tab.is_enabled("Undo")
}

test "a tap of Space in November sets it wobbling, leaves no mark, and isn't a step" {
  set_time_limit(120s)
  tab = open_blank(:life_size)
  go_to(tab, 20)
  (at_rest, before) = (stripe(tab), saved_history(tab))
  tab.press_in(css(".stage"), "space")
  wait(100ms)
  expect stripe(tab) != at_rest
  wait(6s)
  expect stripe(tab) == at_rest and saved_history(tab) == before
}
