// How a drag becomes a cut, through the page. Places are where the pointer is on that day.
import math { tau }
import test_tabs { BrowserTab, TestColor, css }
import ./helpers { carved, path, slowly }
import ./tabs {
  carve_on, color, drag, hold, is_open, open_blank, open_page, rim_message, saved_cuts,
}

with test_tabs

test "a box that's cut slowly, in two strokes with the same ends, falls out" {
  set_time_limit(120s)
  tab = open_blank(:life_size)
  tab.click(each("Regular", "Fine"))
  for x in [272, 358] {
    drag(tab, slowly([(315, 250), (x, 250), (x, 310), (315, 310)]))
  }

  expect is_open(tab, 315, 280)
}

test "a click that only trembles cuts nothing, and isn't a step" {
  tab = open_blank(:life_size)
  (rind, stored) = (color(tab, 316, 300), tab.stored(:unsent, "history"))
  drag(tab, [(315, 300), (317, 300)])
  expect color(tab, 316, 300) == rind and tab.stored(:unsent, "history") == stored
}

test "a slow stroke that's interrupted is cut as far as it went" {
  tab = open_blank(:life_size)
  hold(tab, slowly([(300, 300), (307, 300)]))
  tab.fire_event(css(".stage"), "pointercancel")
  expect saved_cuts(tab) == path([(300, 300), (304, 300), (307, 300)])
}

// The colors in a square round a place.
fn colors_near(tab: BrowserTab, x: Int, y: Int) -> List<TestColor> {
  List.filled_by(49, i => color(tab, x - 6 + 2 * (i % 7), y - 6 + 2 * (i / 7)))
}

test "a thread that's crossed once in November is cut just there, and both of its parts stay" {
  set_time_limit(120s)
  tab = open_blank(:life_size)
  tab.click("Fine")
  drag(tab, [(200, 200), (315, 380), (430, 200)])
  drag(tab, [(230, 232), (310, 358)])
  carve_on(tab, 28)
  (slits, far_away) = (saved_cuts(tab), colors_near(tab, 266, 383))
  tab.click("Regular")
  drag(tab, [(236, 360), (256, 349)])

  var carving = carved(slits)
  expect carving.outlines()[1..].size == 2
  expect carving.cut(saved_cuts(tab)[slits.size..]).is_empty()
  expect carving.outlines()[1..].size == 1 and colors_near(tab, 266, 383) == far_away
}

test "a box that's only just inside the oval falls or is explained, and one that's well in falls" {
  tab = open_blank(:life_size)
  tab.click("Fine")
  top = each(112, 118)
  drag(tab, [(295, 180), (295, top), (335, top), (335, 180), (295, 180)])
  (has_fallen, is_told) = (is_open(tab, 315, 150), tab.is_visible(rim_message))
  expect if top == 112 { has_fallen or is_told } else { has_fallen and not is_told }
}

test "so does a ring that's only just inside the oval as that has sagged" {
  set_time_limit(120s)
  tab = open_page(:life_size)
  carve_on(tab, 30)
  expect not is_open(tab, 375, 285)
  drag(tab, List.filled_by(25, i => {
    angle = tau * F64(i) / 24.0
    (
      (375.0 + 35.0 * angle.sin()).round().to_int_clamped(),
      (305.0 - 35.0 * angle.cos()).round().to_int_clamped(),
    )
  }))

  expect is_open(tab, 375, 285) or tab.is_visible(rim_message)
}

test "a loop that goes right round the oval takes no flesh, and the message says why" {
  tab = open_blank(:life_size)
  drag(tab, [
    (315, 80), (520, 150), (590, 290), (520, 430), (315, 500), (110, 430), (40, 290), (110, 150),
    (315, 80),
  ])
  expect tab.is_visible(rim_message) and saved_cuts(tab).is_empty()
}

test "strokes that take no flesh are explained just when they've gone round some of the pumpkin" {
  set_time_limit(120s)
  tab = open_page(:life_size)

  // These are the middles of boxes on the rim, in the sky and in an eye.
  (day, middles) =
    each((0, [(315, 75), (0, 0), (211, 228)]), (21, [(315, 160), (315, 20), (210, 300)]))
  carve_on(tab, day)
  for sides in [4, 2, 1] {
    for i, (x, y) in middles {
      corners = [(x - 8, y - 6), (x + 8, y - 6), (x + 8, y + 6), (x - 8, y + 6), (x - 8, y - 6)]
      for first in 0..4 by sides {
        expect not tab.is_visible(rim_message)
        hold(tab, corners[first..=first + sides])
        tab.pointer_up()
      }

      expect tab.is_visible(rim_message) == (i == 0)
      if i == 0 { tab.click("OK") }
    }
  }

  expect tab.is_disabled("Undo")
}

test "so is one that closes a flap along the rim, whether it comes before the flap or after" {
  set_time_limit(120s)
  tab = open_blank(:life_size)
  top = each(100, 112)
  strokes: List<(Str, List<(Int, Int)>)> = [
    ("Broad", [(295, 116), (295, 180), (335, 180), (335, 116)]),
    ("Fine", [(295, 112), (295, top), (335, top), (335, 112)]),
  ]

  for (blade, points) in if each(false, true) { strokes.reversed() } else { strokes } {
    expect not tab.is_visible(rim_message)
    tab.click(blade)
    drag(tab, points)
  }

  expect tab.is_visible(rim_message) and not is_open(tab, 315, 150)
}
