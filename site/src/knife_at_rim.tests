// When the message about the rim comes, through the page. Places are where the pointer is on that
// day.
import math { tau }
import test_tabs { css, wait }
import ./tabs { carve_on, drag, hold, is_open, open_blank, open_page, rim_message, saved_cuts }

with test_tabs

test "a loop that strays outside the oval drops nothing, and a message says why" {
  tab = open_blank()
  drag(tab, [(200, 200), (280, 200), (240, 270), (200, 200)])
  expect not tab.is_visible(rim_message)
  drag(tab, [(100, 130), (240, 130), (240, 240), (100, 240), (100, 130)])
  expect tab.is_visible(rim_message) and not is_open(tab, 170, 210)
}

test "a lone open stroke brings the message if it takes flesh and strays anywhere along it" {
  set_time_limit(120s)
  tab = open_blank()
  strokes: List<(List<(Int, Int)>, Bool)> = [
    ([(315, 109), (315, 150)], true),
    ([(280, 150), (290, 100), (300, 150)], true),
    ([(200, 291), (60, 291)], true),
    ([(400, 291), (565, 291)], false),
    ([(0, 0), (200, -40)], false),
    ([(315, 109), (315, 150)], false),
  ]

  for (points, is_told) in strokes {
    drag(tab, points)
    expect tab.is_visible(rim_message) == is_told
    wait(5s)
  }
}

test "many strokes that meet the rim leave just one message, so the tools aren't covered" {
  tab = open_blank()
  for x in [280, 300, 320] { drag(tab, [(x, 100), (x, 150)]) }
  expect tab.count(css(".toast")) == 1
}

test "a stroke that meets the rim brings the message even if a change of day ends it" {
  tab = open_blank()
  hold(tab, [(315, 100), (315, 150)])
  tab.type("Day", "1")
  wait(1s)
  expect tab.is_visible(rim_message)
}

test "a box that's only just inside the oval falls or is explained, and one that's well in falls" {
  tab = open_blank(:life_size)
  tab.click("Fine")
  top = each(112, 118)
  drag(tab, [(295, 180), (295, top), (335, top), (335, 180), (295, 180)])
  (has_fallen, is_told) = (is_open(tab, 315, 150), tab.is_visible(rim_message))
  expect if top == 112 { has_fallen or is_told } else { has_fallen and not is_told }
}

test "a ring that's only just inside the sagged oval falls, or brings the message" {
  set_time_limit(120s)
  tab = open_page(:life_size)
  carve_on(tab, 30)
  expect not is_open(tab, 375, 285)
  drag(tab, List.filled_by(25, i => {
    angle = tau * F64(i) / 24.0
    (
      (375.0 + 35.0 * angle.sin()).round().to_int_clamped(),
      (305.0 - 35.0 * angle.cos()).round().to_int_clamped(),
    )
  }))

  expect is_open(tab, 375, 285) or tab.is_visible(rim_message)
}

test "a loop that goes right round the oval takes no flesh, and the message says why" {
  tab = open_blank(:life_size)
  drag(tab, [
    (315, 80), (520, 150), (590, 290), (520, 430), (315, 500), (110, 430), (40, 290), (110, 150),
    (315, 80),
  ])
  expect tab.is_visible(rim_message) and saved_cuts(tab).is_empty()
}

test "strokes that take no flesh are explained just when they've gone round some of the pumpkin" {
  set_time_limit(120s)
  tab = open_page(:life_size)

  // These are the middles of boxes on the rim, in the sky and in an eye.
  (day, middles) =
    each((0, [(315, 75), (0, 0), (211, 228)]), (21, [(315, 160), (315, 20), (210, 300)]))
  carve_on(tab, day)
  for sides in [4, 2, 1] {
    for i, (x, y) in middles {
      corners = [(x - 8, y - 6), (x + 8, y - 6), (x + 8, y + 6), (x - 8, y + 6), (x - 8, y - 6)]
      for first in 0..4 by sides {
        expect not tab.is_visible(rim_message)
        hold(tab, corners[first..=first + sides])
        tab.pointer_up()
      }

      expect tab.is_visible(rim_message) == (i == 0)
      if i == 0 { tab.click("OK") }
    }
  }

  expect tab.is_disabled("Undo")
}

test "a stroke that closes a flap along the rim is explained, before the flap is cut or after" {
  set_time_limit(120s)
  tab = open_blank(:life_size)
  top = each(100, 112)
  strokes: List<(Str, List<(Int, Int)>)> = [
    ("Broad", [(295, 116), (295, 180), (335, 180), (335, 116)]),
    ("Fine", [(295, 112), (295, top), (335, top), (335, 112)]),
  ]

  for (blade, points) in if each(false, true) { strokes.reversed() } else { strokes } {
    expect not tab.is_visible(rim_message)
    tab.click(blade)
    drag(tab, points)
  }

  expect tab.is_visible(rim_message) and not is_open(tab, 315, 150)
}

// One half of a box that's wholly on the rim. Its left is at 307, and its right at 323.
fn half_box(x: Int) -> List<(Int, Int)> { [(315, 69), (x, 69), (x, 81), (315, 81)] }

test "half of a box on the rim cuts nothing, and brings the message only if Mirror closes it" {
  tab = open_blank(:life_size)
  has_mirror = each(false, true)
  if has_mirror { tab.click("Mirror") }
  drag(tab, half_box(307))
  expect saved_cuts(tab).is_empty() and tab.is_visible(rim_message) == has_mirror
}

test "two halves of a box on the rim bring the message, unless a new pumpkin comes between" {
  tab = open_blank(:life_size)
  is_replaced = each(false, true)
  drag(tab, half_box(307))
  if is_replaced { tab.click("Howl") }
  drag(tab, half_box(323))
  expect tab.is_visible(rim_message) == not is_replaced
}
