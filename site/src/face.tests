import json
import ./helpers { path }

test "a cut's twin is as far to the other side of the pumpkin's middle" {
  expect with_mirror_images(path([(300, 200), (0, 250)]))
    == path([(300, 200), (0, 250)]) + path([(330, 200), (630, 250)])
}

test "a cut is saved with its blade, unless that's Regular, as it was before there was a choice" {
  cut = path([(1, 2), (3, 4)])[0]
  ends = `{"from":{"x":1,"y":2},"to":{"x":3,"y":4}`
  (blade, text) = each(
    (Blade.fine, ends + `,"blade":"fine"}`),
    (Blade.regular, ends + `}`),
    (Blade.broad, ends + `,"blade":"broad"}`),
  )
  expect json.encode(Cut { ..cut, blade }) == text
    and json.decode<Cut>(text) == Cut { ..cut, blade }
}

test "a cut is saved with the samples that it spares" {
  cut = Cut { ..path([(1, 2), (3, 4)])[0], day: 9, spared: [211, 212] }
  text = `{"from":{"x":1,"y":2},"to":{"x":3,"y":4},"day":9,"spared":[211,212]}`
  expect json.encode(cut) == text and json.decode<Cut>(text) == cut
}
