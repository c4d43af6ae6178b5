import ./carving { Carving }
import ./helpers { path }

// The depths round one level slit, which is cut at a height of 300.
fn slit_depths() -> Depths {
  var carving = Carving()
  _ = carving.cut(path([(150, 300), (480, 300)]))
  air.depths(carving.shell.flesh)
}

// How much of its red a row of the skin has kept.
fn redness(skin: Skin, fresh: Skin, y: Int) -> F64 {
  (from, to) = (y * form.width + 200, y * form.width + 430)
  F64(skin[from..to].sum(it => Int(it & 255))) / F64(fresh[from..to].sum(it => Int(it & 255)))
}

test "there isn't a speck on it on Halloween" {
  (grains, depths) = (rind.grains(), slit_depths())
  expect skin_on(0, grains, depths, puckers(depths)) == fresh_skin(grains)
}

test "the rind darkens from the cut inward" {
  (grains, depths) = (rind.grains(), slit_depths())
  (skin, fresh) = (skin_on(25, grains, depths, puckers(depths)), fresh_skin(grains))
  expect redness(skin, fresh, 294) < 0.7
  expect 0.75 < redness(skin, fresh, 265) < 0.95
  expect redness(skin, fresh, 180) > 0.95
}
