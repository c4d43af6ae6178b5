// One pumpkin. This module runs as Wasm, so the page holds only a handle to it.
import ./calendar { Day, day_of, last_day }
import ./carving { Carving, uncut }
import ./diary { keeps_days }
import ./face { Cut }
import ./flesh { Flesh }
import ./grid { Sample }
import ./look { Look }
import ./mesh { Shape }
import ./month { Month }
import ./outline { Piece }
import ./rind { Grain }
import ./shell { Mask, is_attached }
import ./skin { Skin }
import ./wobble { Flick, Prod }

// `aging` is too slow to set up for each move of the knife, so it waits until it's needed.
pub unique type Pumpkin { grains: List<Grain>, carving: Carving, aging: Aging? = none }
  // The month is always that of the face as it is now, and the rind is always today's.
  claim if @aging is some(aging) { aging.is_of(@carving, @grains) }
  // Only the knife changes the face, and nothing else changes or loses a day that has been saved.
  claim every method except [carve, start_over] {
    identical(@carving, old @carving) and keeps_days((old self).saved_shapes(), @saved_shapes())
  }
  claim every method { identical(@grains, old @grains) }

type Aging { month: Month, puckers: List<F64>, todays_skin: Skin }

// Whether all that's kept for the month is what this carving would give afresh.
spec fn Aging.is_of(self, carving: Carving, grains: [Grain]) -> Bool {
  exposures = @month.flesh.exposures
  is_untouched = @month.today == 0 and @todays_skin == skin.fresh_skin(grains)
  identical(@month.flesh, Flesh(carving))
    and identical(@puckers, skin.puckers(exposures))
    and (is_untouched or @todays_skin == skin.skin_on(@month.today, grains, exposures, @puckers))
}

pub spec fn Pumpkin.cuts(self) -> [Cut] { @carving.cuts }

spec fn Pumpkin.saved_shapes(self) -> [Shape] {
  if @aging is some(aging) { aging.month.diary.shapes } else { [] }
}

spec fn Pumpkin.today(self) -> Day { @aging?.month.today else 0 }

pub spec fn Pumpkin.is_still(self) -> Bool {
  if @aging is some(aging) { aging.month.is_still() } else { true }
}

// Whether a look is this face, in the shape that's saved for a day and in that day's rind.
pub spec fn Pumpkin.looks_on(self, day: Day, look: Look) -> Bool {
  if day == 0 { return identical(look, Look.fresh(@carving)) }
  flesh = Flesh(@carving)
  its_skin = skin.skin_on(day, @grains, flesh.exposures, skin.puckers(flesh.exposures))
  day < @saved_shapes().size
    and identical(look, Look.of(flesh, @saved_shapes()[day], its_skin, F64(day) / F64(last_day)))
}

// The flesh that a face leaves, whether or not the picture has caught up with it.
export fn flesh_of(cuts: [Cut]) -> Mask {
  claim every sample: Sample { result[sample] == is_attached(uncut(cuts), sample) }

  var carving = Carving()
  _ = carving.cut(cuts)
  carving.shell.flesh
}

export fn Pumpkin.new() -> Pumpkin {
  claim result.cuts().is_empty()

  Pumpkin { grains: rind.grains(), carving: Carving() }
}

// The rind as it is on Halloween, as an image of `form.width` by `form.height`.
export fn Pumpkin.fresh_pixels(self) -> List<u8> { skin.pixels_of(skin.fresh_skin(@grains)) }

export fn Pumpkin.start_over(edit self) {
  claim @cuts().is_empty()

  @carving = Carving()
  @aging = none
}

// Makes the cuts, and returns whatever falls out. The month starts again.
export fn Pumpkin.carve(edit self, cuts: [Cut]) -> List<Piece> {
  claim @cuts() == (old self).cuts() + cuts

  @aging = none
  @carving.cut(cuts)
}

export fn Pumpkin.flick(edit self, flick: Flick) {
  @start_aging()
  if edit @aging is some(aging) { aging.month.flick(flick) }
}

// Lets some seconds go by, and returns whether it's still wobbling.
export fn Pumpkin.advance(edit self, prod: Prod?, seconds: F64) -> Bool {
  claim result == not @is_still()

  if prod is not none { @start_aging() }
  edit aging = @aging else return false
  aging.month.advance(prod, seconds)
  not aging.month.is_still()
}

// Moves to a moment, which is counted in days from Halloween, and returns how the pumpkin looks.
export fn Pumpkin.show(edit self, moment: F64) -> Look {
  // On a whole day it has that day's saved look, unless it's wobbling. Going back stills it.
  claim every day: Day {
    if moment == F64(day) and (day < (old self).today() or (old self).is_still()) {
      @looks_on(day, result)
    }
  }

  claim every day: Day {
    if moment == F64(day) { @today() == day }
  }

  if moment == 0.0 and @aging is none { return Look.fresh(@carving) }
  @start_aging()
  edit aging = @aging else panic("aging has started")
  day = day_of(moment)
  if day != aging.month.today {
    aging.month.turn_to(day)
    aging.todays_skin = skin.skin_on(day, @grains, aging.month.flesh.exposures, aging.puckers)
  }

  if day == 0 and aging.month.is_still() { return Look.fresh(@carving) }
  shape = aging.month.shape_before(F64(day) - moment)
  Look.of(aging.month.flesh, shape, aging.todays_skin, moment / F64(last_day))
}

// How it looks at rest on a day that it has reached, whatever it's doing now.
export fn Pumpkin.portrait(self, day: Day) -> Look {
  claim @looks_on(day, result)

  if day == 0 { return Look.fresh(@carving) }
  Aging { month, puckers, .. } = @aging else panic("a later day has been reached")
  that_days_skin = skin.skin_on(day, @grains, month.flesh.exposures, puckers)
  Look.of(month.flesh, month.diary.shapes[day], that_days_skin, F64(day) / F64(last_day))
}

fn Pumpkin.start_aging(edit self) {
  claim @aging is not none
  claim @today() == (old self).today() and @is_still() == (old self).is_still()

  if @aging is not none { return }
  flesh = Flesh(@carving)
  puckers = skin.puckers(flesh.exposures)
  @aging = Aging { month: Month(flesh), puckers, todays_skin: skin.fresh_skin(@grains) }
}
