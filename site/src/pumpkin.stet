// One pumpkin. This module runs as Wasm, so the page holds only a handle to it.
import ./calendar { Day, last_day }
import ./carving { Carving }
import ./face { Cut }
import ./flesh { Flesh }
import ./look { Look }
import ./month { Month }
import ./outline { Piece }
import ./rind { Grain }
import ./skin { Skin }
import ./wobble { Flick, Prod }

// `aging` is too slow to set up for each move of the knife, so it waits until it's needed.
pub unique type Pumpkin { grains: List<Grain>, carving: Carving, aging: Aging? = none }

type Aging { month: Month, puckers: List<F64>, todays_skin: Skin }

export fn Pumpkin.new() -> Pumpkin { Pumpkin { grains: rind.grains(), carving: Carving() } }

// The rind as it is on Halloween, as an image of `form.width` by `form.height`.
export fn Pumpkin.fresh_pixels(self) -> List<u8> { skin.pixels_of(skin.fresh_skin(@grains)) }

export fn Pumpkin.start_over(edit self) {
  @carving = Carving()
  @aging = none
}

// Makes the cuts, and returns whatever falls out. The month starts again.
export fn Pumpkin.carve(edit self, cuts: [Cut]) -> List<Piece> {
  @aging = none
  @carving.cut(cuts)
}

export fn Pumpkin.flick(edit self, flick: Flick) {
  @start_aging()
  if edit @aging is some(aging) { aging.month.flick(flick) }
}

// Lets some seconds go by, and returns whether it's still wobbling.
export fn Pumpkin.advance(edit self, prod: Prod?, seconds: F64) -> Bool {
  if prod is not none { @start_aging() }
  edit aging = @aging else return false
  aging.month.advance(prod, seconds)
  not aging.month.is_still()
}

// Moves to a moment, which is counted in days from Halloween, and returns how the pumpkin looks.
export fn Pumpkin.show(edit self, moment: F64) -> Look {
  if moment == 0.0 and @aging is none { return Look.fresh(@carving) }
  @start_aging()
  edit aging = @aging else panic("aging has started")
  day = moment.ceil().to_int_clamped(0, last_day)
  if day != aging.month.today {
    aging.month.turn_to(day)
    aging.todays_skin = skin.skin_on(day, @grains, aging.month.flesh.depths, aging.puckers)
  }

  if day == 0 and aging.month.is_still() { return Look.fresh(@carving) }
  shape = aging.month.shape_before(F64(day) - moment)
  Look.of(aging.month.flesh, shape, aging.todays_skin, moment / F64(last_day))
}

// How it looks at rest on a day that it has reached, whatever it's doing now.
export fn Pumpkin.portrait(self, day: Day) -> Look {
  if day == 0 { return Look.fresh(@carving) }
  Aging { month, puckers, .. } = @aging else panic("a later day has been reached")
  that_days_skin = skin.skin_on(day, @grains, month.flesh.depths, puckers)
  Look.of(month.flesh, month.diary.shapes[day], that_days_skin, F64(day) / F64(last_day))
}

fn Pumpkin.start_aging(edit self) {
  if @aging is not none { return }
  flesh = Flesh(@carving)
  puckers = skin.puckers(flesh.depths)
  @aging = Aging { month: Month(flesh), puckers, todays_skin: skin.fresh_skin(@grains) }
}
