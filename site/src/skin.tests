import ./face { Cut }
import ./flesh { Flesh }
import ./helpers { carved, dated, month_of, path, slit_flesh }

// How much of its red a row of the skin has kept.
fn redness(skin: Skin, fresh: Skin, y: Int) -> F64 {
  (from, to) = (y * form.width + 200, y * form.width + 430)
  F64(skin[from..to].sum(it => Int(it & 255))) / F64(fresh[from..to].sum(it => Int(it & 255)))
}

test "there isn't a speck on it on Halloween" {
  (grains, exposures) = (rind.grains(), slit_flesh().exposures)
  expect skin_on(0, grains, exposures, puckers(exposures)) == fresh_skin(grains)
}

test "the rind darkens from the cut inward" {
  (grains, exposures) = (rind.grains(), slit_flesh().exposures)
  (skin, fresh) = (skin_on(25, grains, exposures, puckers(exposures)), fresh_skin(grains))
  expect redness(skin, fresh, 294) < 0.7
  expect 0.75 < redness(skin, fresh, 265) < 0.95
  expect redness(skin, fresh, 180) > 0.95
}

// The mean difference in red between two skins, over a square whose top left corner is given.
fn difference(a: Skin, b: Skin, x: Int, y: Int) -> Int {
  square = List.filled_by(400, i => (y + i / 20) * form.width + x + i % 20)
  square.sum(at => (Int(a[at] & 255) - Int(b[at] & 255)).abs()) / 400
}

test "the rind browns and puckers beside a cut, and not past the end of it" {
  (grains, exposures) = (rind.grains(), Flesh(carved(path([(150, 300), (300, 300)]))).exposures)
  skin = skin_on(25, grains, exposures, puckers(exposures))
  (fresh, smooth) =
    (fresh_skin(grains), skin_on(25, grains, exposures, List.filled(grains.size, 0.0)))
  expect difference(skin, fresh, 200, 275) > 50 and difference(skin, fresh, 400, 275) < 20
  expect difference(skin, smooth, 200, 275) > 10 and difference(skin, smooth, 400, 275) == 0
}

fn skin_of(cuts: [Cut], day: Day) -> Skin {
  var month = month_of(cuts)
  month.turn_to(day)
  skin_on(day, rind.grains(), month.flesh().exposures, puckers(month.flesh().exposures))
}

test "a November cut leaves the rind as it was that day, and then browns only its own" {
  set_time_limit(120s)
  old_slit = path([(150, 250), (150, 330)])
  both = old_slit + dated(20, path([(450, 250), (450, 330)]))
  is_unchanged = skin_of(both, 20) == skin_of(old_slit, 20)
  expect is_unchanged
  (with_it, without) = (skin_of(both, 30), skin_of(old_slit, 30))
  expect difference(with_it, without, 453, 280) > 8
  expect every x in [130, 155, 200, 380] { difference(with_it, without, x, 280) == 0 }
}
