import ./flesh { Flesh }
import ./helpers { carved, path, slit_flesh }

// How much of its red a row of the skin has kept.
fn redness(skin: Skin, fresh: Skin, y: Int) -> F64 {
  (from, to) = (y * form.width + 200, y * form.width + 430)
  F64(skin[from..to].sum(it => Int(it & 255))) / F64(fresh[from..to].sum(it => Int(it & 255)))
}

test "there isn't a speck on it on Halloween" {
  (grains, exposures) = (rind.grains(), slit_flesh().exposures)
  expect skin_on(0, grains, exposures, puckers(exposures)) == fresh_skin(grains)
}

test "the rind darkens from the cut inward" {
  (grains, exposures) = (rind.grains(), slit_flesh().exposures)
  (skin, fresh) = (skin_on(25, grains, exposures, puckers(exposures)), fresh_skin(grains))
  expect redness(skin, fresh, 294) < 0.7
  expect 0.75 < redness(skin, fresh, 265) < 0.95
  expect redness(skin, fresh, 180) > 0.95
}

// The mean difference in red between two skins, over a square whose top left corner is given.
fn difference(a: Skin, b: Skin, x: Int, y: Int) -> Int {
  square = List.filled_by(400, i => (y + i / 20) * form.width + x + i % 20)
  square.sum(at => (Int(a[at] & 255) - Int(b[at] & 255)).abs()) / 400
}

test "the rind browns and puckers beside a cut, and not past the end of it" {
  (grains, exposures) = (rind.grains(), Flesh(carved(path([(150, 300), (300, 300)]))).exposures)
  skin = skin_on(25, grains, exposures, puckers(exposures))
  (fresh, smooth) =
    (fresh_skin(grains), skin_on(25, grains, exposures, List.filled(grains.size, 0.0)))
  expect difference(skin, fresh, 200, 275) > 50 and difference(skin, fresh, 400, 275) < 20
  expect difference(skin, smooth, 200, 275) > 10 and difference(skin, smooth, 400, 275) == 0
}
