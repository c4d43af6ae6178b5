import test_tabs { BrowserTab, css, wait }
import ./face { Spot }
import ./form { face_center, face_radii }
import ./tabs {
  color, drag, hold, is_open, on_stage, open_blank, open_page, point, rim_message, settle,
}

with test_tabs

// Three sides of a box on the forehead, whose middle is at (315, 190).
const flap: List<(Int, Int)> = [(280, 160), (280, 230), (350, 230), (350, 160)]

test "the rind is orange, and candlelight shows through an eye" {
  tab = open_page()
  rind = color(tab, 315, 150)
  expect rind.r > 180 and rind.g < 160 and rind.b < 90
  expect is_open(tab, 211, 220)
}

test "the dashed oval is where the knife can reach" {
  tab = open_page()
  (stage, oval) = (tab.bounding_box(css(".stage")), tab.bounding_box(css(".knife-reach")))
  (first, last) = (Spot.nearest(face_center - face_radii), Spot.nearest(face_center + face_radii))
  (left, top) = on_stage(tab, first.x, first.y)
  (right, bottom) = on_stage(tab, last.x, last.y)
  expect (oval.x - stage.x).is_near(left, 1.0) and oval.width.is_near(right - left, 1.0)
  expect (oval.y - stage.y).is_near(top, 1.0) and oval.height.is_near(bottom - top, 1.0)
}

test "a flap stays in place until its last side is cut" {
  tab = open_page()
  drag(tab, flap)
  expect not is_open(tab, 315, 190)
  drag(tab, [(275, 160), (355, 160)])
  expect is_open(tab, 315, 190)
}

test "a piece starts to fall as soon as it's free, while the knife is still down" {
  tab = open_page()
  hold(tab, flap + [(280, 160)])
  wait(100ms)
  expect not is_open(tab, 315, 190)
  wait(1s)
  expect is_open(tab, 315, 190)
}

test "letting go near the start closes the loop" {
  tab = open_page()
  drag(tab, flap + [(298, 160)])
  expect is_open(tab, 315, 190)
}

test "a quick slash that runs off the pumpkin cuts along the pointer's line" {
  tab = open_blank()
  (on_line, above_it) = (color(tab, 500, 223), color(tab, 500, 208))
  drag(tab, [(450, 250), (730, 100)])
  expect color(tab, 500, 223) != on_line and color(tab, 500, 208) == above_it
}

test "a stroke across the sky leaves the portraits and Redo as they were" {
  tab = open_page()
  for button in ["Howl", "Undo", "Go to November 7"] { tab.click(button) }
  settle()
  tab.type("Day", "0")
  tab.click("Carve")
  drag(tab, [(0, 0), (200, -40)])
  expect tab.count(css(".portrait.taken")) == 2 and tab.is_enabled("Redo")
}

test "a second finger doesn't cut, and an interrupted stroke is kept as far as it went" {
  tab = open_page()
  for i, (x, y) in flap + [(298, 160)] {
    (across, down) = on_stage(tab, x, y)
    if i == 0 {
      tab.finger_down(css(".stage"), across, down)
    } else {
      tab.finger_move(css(".stage"), across, down)
    }

    if i == 1 { tab.finger_down(css(".stage"), 10.0, 10.0, finger: 2) }
  }

  tab.cancel_touch()
  wait(1500ms)
  expect not is_open(tab, 315, 190) and tab.count(css(".cutting")) == 0
  drag(tab, [(275, 160), (305, 160)])
  expect is_open(tab, 315, 190)
}

// That's all that the page hears if a button is let go while the browser's own menu is open.
test "a stroke ends if the pointer is taken away with no word of its release" {
  tab = open_page()
  hold(tab, flap[..2])
  tab.fire_event(css(".stage"), "lostpointercapture")
  for (x, y) in flap[2..] + flap[..1] { point(tab, x, y) }
  wait(1500ms)
  expect tab.count(css(".cutting")) == 0 and not is_open(tab, 315, 190) and tab.is_enabled("Undo")
}

// A flap with a neck of 22 pixels, whose middle is at (315, 290).
const bottle: List<(Int, Int)> = [
  (300, 200), (300, 220), (250, 260), (250, 330), (380, 330), (380, 260), (322, 220), (322, 200),
]

// The ends of each dashed line.
fn closing_lines(tab: BrowserTab) -> List<List<Int>> {
  List.filled_by(tab.count(css(".closing line")), i => {
    ["x1", "y1", "x2", "y2"].map(name => {
      text = tab.attribute(css(".closing line:nth-of-type({i + 1})"), name)
      (text?.to_float() else panic("a line has both ends")).round().to_int_clamped()
    })
  })
}

test "a dashed line warns that letting go will close the loop, and then it does" {
  tab = open_blank()
  hold(tab, bottle)
  wait(1500ms)
  expect closing_lines(tab) == [[322, 200, 300, 200]] and not is_open(tab, 315, 290)
  (stage, line) = (tab.bounding_box(css(".stage")), tab.bounding_box(css(".closing line")))
  (across, down) = on_stage(tab, 311, 200)
  expect (line.x + line.width / 2.0 - stage.x).is_near(across, 1.0)
  expect (line.y + line.height / 2.0 - stage.y).is_near(down, 1.0)
  tab.pointer_up()
  wait(1500ms)
  expect closing_lines(tab).is_empty() and is_open(tab, 315, 290)
}

test "the line goes if the knife moves on, and then the piece stays in" {
  tab = open_blank()
  hold(tab, bottle + [(340, 200)])
  expect closing_lines(tab).is_empty()
  tab.pointer_up()
  wait(1500ms)
  expect not is_open(tab, 315, 290)
}

test "the line has a mirror image while the mirror is on" {
  tab = open_blank()
  tab.click("Mirror")
  hold(tab, [(200, 200), (280, 200), (240, 270), (210, 215)])
  expect closing_lines(tab) == [[210, 215, 200, 200], [420, 215, 430, 200]]
}

test "the oval shows whenever the knife is out, wherever the mouse is" {
  tab = open_blank()
  tab.hover("Mirror")
  expect tab.is_visible(css(".knife-reach"))
  tab.click("Prod")
  point(tab, 315, 290)
  expect not tab.is_visible(css(".knife-reach"))
}

test "a loop that strays outside the oval drops nothing, and a message says why" {
  tab = open_blank()
  drag(tab, [(200, 200), (280, 200), (240, 270), (200, 200)])
  expect not tab.is_visible(rim_message)
  drag(tab, [(100, 130), (240, 130), (240, 240), (100, 240), (100, 130)])
  expect tab.is_visible(rim_message) and not is_open(tab, 170, 210)
}

test "that message needs a stroke that both takes flesh and strays, at any point along it" {
  set_time_limit(120s)
  tab = open_blank()
  strokes: List<(List<(Int, Int)>, Bool)> = [
    ([(315, 109), (315, 150)], true),
    ([(280, 150), (290, 100), (300, 150)], true),
    ([(200, 291), (60, 291)], true),
    ([(400, 291), (565, 291)], false),
    ([(0, 0), (200, -40)], false),
    ([(315, 109), (315, 150)], false),
  ]

  for (points, is_told) in strokes {
    drag(tab, points)
    expect tab.is_visible(rim_message) == is_told
    wait(5s)
  }
}

test "many such strokes leave just one message, so that the tools aren't covered" {
  tab = open_blank()
  for x in [280, 300, 320] { drag(tab, [(x, 100), (x, 150)]) }
  expect tab.count(css(".toast")) == 1
}

test "the message comes too if such a stroke is ended by the day changing" {
  tab = open_blank()
  hold(tab, [(315, 100), (315, 150)])
  tab.type("Day", "1")
  wait(1s)
  expect tab.is_visible(rim_message)
}
