// One pumpkin. This module runs as Wasm, so the page holds only a handle to it.
import ./calendar { Day, day_of, last_day }
import ./carving { Carving, uncut }
import ./diary { keeps_days, keeps_days_before }
import ./entry { Entry }
import ./face { Cut, first_day_of, made_on }
import ./grid { Sample }
import ./look { Debris, Look }
import ./month { Month }
import ./outline { Piece }
import ./rind { Grain }
import ./shell { Mask, is_attached }
import ./skin { Skin }
import ./surface { Surface }
import ./wobble { Flick, Prod }

// `aging` is too slow to set up for each move of the knife, so it waits until it's needed.
pub unique type Pumpkin {
  grains: List<Grain>,
  face: List<Cut> = [],
  halloween: Carving,
  aging: Aging? = none,
}
  claim @halloween.cuts == made_on(@face, 0)
  // The month is always that of the face as it is now, and the rind is always today's.
  claim if @aging is some(aging) {
    aging.month.cuts == @face
      and identical(aging.month.diary.entries[0].carving.value, @halloween)
      and aging.has_todays_rind(@grains)
  }
  // Only the knife and Undo change the face, and nothing else changes or loses a day that has been
  // saved.
  claim every method except [carve, keep_first] {
    @face == old @face
      and identical(@halloween, old @halloween)
      and keeps_days((old self).saved_days(), @saved_days())
  }
  claim every method { identical(@grains, old @grains) }

type Aging { month: Month, puckers: List<F64>, todays_skin: Skin }

// Whether the rind that's kept is what today's flesh would give afresh.
spec fn Aging.has_todays_rind(self, grains: [Grain]) -> Bool {
  exposures = @month.flesh().exposures
  is_untouched = @month.today == 0 and @todays_skin == skin.fresh_skin(grains)
  identical(@puckers, skin.puckers(exposures))
    and (is_untouched or @todays_skin == skin.skin_on(@month.today, grains, exposures, @puckers))
}

fn Aging.turn_to(edit self, day: Day, grains: [Grain]) {
  if day == @month.today { return }
  earlier = @month.today
  @month.turn_to(day)
  exposures = @month.flesh().exposures
  if exposures != @month.diary.entries[earlier].evening.flesh.exposures {
    @puckers = skin.puckers(exposures)
  }

  @todays_skin = skin.skin_on(day, grains, exposures, @puckers)
}

pub spec fn Pumpkin.cuts(self) -> [Cut] { @face }

spec fn Pumpkin.saved_days(self) -> [Entry] {
  if @aging is some(aging) { aging.month.diary.entries } else { [] }
}

spec fn Pumpkin.today(self) -> Day { @aging?.month.today else 0 }

pub spec fn Pumpkin.is_still(self) -> Bool {
  if @aging is some(aging) { aging.month.is_still() } else { true }
}

// Whether a look is this face, in the flesh and shape that are saved for a day and in that day's
// rind.
pub spec fn Pumpkin.looks_on(self, day: Day, look: Look) -> Bool {
  if day == 0 { return identical(look, Look.fresh(@halloween)) }
  if day >= @saved_days().size { return false }
  saved = @saved_days()[day].evening
  its_skin = skin.skin_on(day, @grains, saved.flesh.exposures, skin.puckers(saved.flesh.exposures))
  identical(look, Look.of(saved.flesh.value, saved.shape, its_skin, F64(day) / F64(last_day)))
}

// The flesh that a face leaves, whether or not the picture has caught up with it.
export fn flesh_of(cuts: [Cut]) -> Mask {
  claim every sample: Sample { result[sample] == is_attached(uncut(cuts), sample) }

  var carving = Carving()
  _ = carving.cut(cuts)
  carving.shell.flesh
}

// The surface that a face has on a day. It works out every day up to that one, so it's slow.
export fn surface_of(cuts: [Cut], day: Day) -> Surface {
  var halloween = Carving()
  _ = halloween.cut(made_on(cuts, 0))
  var month = Month(halloween, cuts)
  month.turn_to(day)
  month.surface()
}

export fn Pumpkin.new() -> Pumpkin {
  claim result.cuts().is_empty()

  Pumpkin { grains: rind.grains(), halloween: Carving() }
}

// The rind as it is on Halloween, as an image of `form.width` by `form.height`.
export fn Pumpkin.fresh_pixels(self) -> List<u8> { skin.pixels_of(skin.fresh_skin(@grains)) }

// Takes back all but so many of the cuts. The month starts again from the first day that loses one.
export fn Pumpkin.keep_first(edit self, count: Size) {
  require count <= @face.size
  spec first_day = first_day_of((old self).cuts()[count..])
  claim @cuts() == (old self).cuts()[..count]
  claim keeps_days_before(first_day, (old self).saved_days(), @saved_days())
  claim if first_day > 0 { identical(@halloween, old @halloween) }

  first = first_day_of(@face[count..])
  @face.truncate(count)
  if first == 0 {
    @aging = none
    @halloween = Carving()
    _ = @halloween.cut(made_on(@face, 0))
  } else if edit @aging is some(aging) {
    aging.turn_to(min(aging.month.today, first - 1), @grains)
    aging.month.keep_first(count)
  }
}

// Adds cuts of any days. The month starts again from the first of those, and if that has been
// reached, this turns back to it and returns whatever falls out.
export fn Pumpkin.carve(edit self, cuts: [Cut]) -> List<Piece> {
  claim @cuts() == (old self).cuts() + cuts

  // A cut never changes any day before its own.
  claim keeps_days_before(first_day_of(cuts), (old self).saved_days(), @saved_days())
  claim if first_day_of(cuts) > 0 { identical(@halloween, old @halloween) }

  first = first_day_of(cuts)
  @face.extend(cuts)
  if first == 0 {
    @aging = none
    return @halloween.cut(made_on(cuts, 0))
  }

  edit aging = @aging else return []
  aging.turn_to(min(aging.month.today, first), @grains)
  aging.month.carve(cuts)
}

export fn Pumpkin.flick(edit self, flick: Flick) {
  @start_aging()
  if edit @aging is some(aging) { aging.month.flick(flick) }
}

export fn Pumpkin.hold_still(edit self) {
  claim @is_still()

  if edit @aging is some(aging) { aging.month.hold_still() }
}

// Lets some seconds go by, and returns whether it's still wobbling.
export fn Pumpkin.advance(edit self, prod: Prod?, seconds: F64) -> Bool {
  claim result == not @is_still()

  if prod is not none { @start_aging() }
  edit aging = @aging else return false
  aging.month.advance(prod, seconds)
  not aging.month.is_still()
}

// Moves to a moment, which is counted in days from Halloween, and returns how the pumpkin looks.
export fn Pumpkin.show(edit self, moment: F64) -> Look {
  // On a whole day it has that day's saved look, unless it's wobbling. Going back stills it.
  claim every day: Day {
    if moment == F64(day) and (day < (old self).today() or (old self).is_still()) {
      @looks_on(day, result)
    }
  }

  claim every day: Day {
    if moment == F64(day) { @today() == day }
  }

  if moment == 0.0 and @aging is none { return Look.fresh(@halloween) }
  @start_aging()
  edit aging = @aging else panic("aging didn't start")
  day = day_of(moment)
  aging.turn_to(day, @grains)
  if day == 0 and aging.month.is_still() { return Look.fresh(@halloween) }
  shape = aging.month.shape_before(F64(day) - moment)
  Look.of(aging.month.flesh(), shape, aging.todays_skin, moment / F64(last_day))
}

// The pieces that fall on the day that it's at.
export fn Pumpkin.fallen(self) -> List<Piece> {
  if @aging is some(aging) { aging.month.entry().fallen } else { [] }
}

// How some of those would look at a moment of that day, if they were still in place.
export fn Pumpkin.debris(self, pieces: [Piece], moment: F64) -> Debris {
  if moment == 0.0 { return Debris { pieces } }
  Aging { month, todays_skin, .. } = @started_aging()
  shape = month.morning_before(F64(month.today) - moment)
  Debris.of(pieces, month.entry().morning.flesh.value, shape, todays_skin)
}

// The surface of the November day that it's at.
export fn Pumpkin.surface(self) -> Surface { @started_aging().month.surface() }

// How it looks at rest on a day that it has reached, whatever it's doing now.
export fn Pumpkin.portrait(self, day: Day) -> Look {
  claim @looks_on(day, result)

  if day == 0 { return Look.fresh(@halloween) }
  Aging { month, puckers, .. } = @started_aging()
  saved = month.diary.entries[day].evening
  exposures = saved.flesh.exposures
  that_days_skin = if exposures == month.flesh().exposures {
    skin.skin_on(day, @grains, exposures, puckers)
  } else {
    skin.skin_on(day, @grains, exposures, skin.puckers(exposures))
  }

  Look.of(saved.flesh.value, saved.shape, that_days_skin, F64(day) / F64(last_day))
}

fn Pumpkin.start_aging(edit self) {
  claim @aging is not none
  claim @today() == (old self).today() and @is_still() == (old self).is_still()

  if @aging is not none { return }
  month = Month(@halloween, @face)
  puckers = skin.puckers(month.flesh().exposures)
  @aging = Aging { month, puckers, todays_skin: skin.fresh_skin(@grains) }
}

// For whatever may only be asked about a day in November once `show` has reached it.
fn Pumpkin.started_aging(self) -> read Aging {
  @aging else panic("the pumpkin was asked about November before it had begun to age")
}
