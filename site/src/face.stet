// A face is the list of cuts that made it. That's all that we need to save.
import json { Json }
import ./blade { Blade }
import ./calendar { Day, last_day }
import ./form
import ./grid { Sample }
import ./vector { Vector }

pub data Spot { x: Int, y: Int } where 0 <= x <= form.width and 0 <= y <= form.height
pub Spot is Json

// A straight pass of the knife. Whatever its day, its ends are where that flesh lay on Halloween,
// so it stays on the same flesh however that sags.
pub data Cut {
  from: Spot,
  to: Spot,
  day: Day = 0,
  blade: Blade = :regular,
  // Samples that lay beside it on Halloween, but had sagged away from the knife by its day, as the
  // other lip of a slit does. It leaves them alone.
  spared: List<Sample> = [],
}

pub Cut is Json { omits_defaults = true }

pub data Face { cuts: List<Cut> }
pub Face is Json

pub fn Spot.nearest(place: Vector) -> Spot {
  Spot {
    x: place.x.round().to_int_clamped(0, form.width),
    y: place.y.round().to_int_clamped(0, form.height),
  }
}

pub fn Spot.place(self) -> Vector { Vector { x: F64(@x), y: F64(@y) } }

// How far a sample lay from the middle of the blade's path, on Halloween.
pub fn Cut.distance_to(self, sample: Sample) -> F64 {
  form.place_of(sample).distance_to_segment(@from.place(), @to.place())
}

// The cuts that join some spots, in order.
pub fn through(spots: [Spot]) -> List<Cut> {
  List.filled_by(max(spots.size - 1, 0), i => Cut { from: spots[i], to: spots[i + 1] })
}

pub fn made_on(cuts: [Cut], day: Day) -> List<Cut> { cuts.filter(cut => cut.day == day) }

pub fn made_before(cuts: [Cut], day: Int) -> List<Cut> { cuts.filter(cut => cut.day < day) }

// The first day that any of these cuts is made on, or the day after the last if there are none.
pub fn first_day_of(cuts: [Cut]) -> Int {
  claim 0 <= result <= last_day + 1 and every cut in cuts { result <= cut.day }
  claim cuts.is_empty() or any cut in cuts { result == cut.day }
  claim if cuts.is_empty() { result == last_day + 1 }

  var first = last_day + 1
  for cut in cuts { first = min(first, cut.day) }
  first
}

// Adding cuts to the end of a face, or taking them off, leaves the days before theirs alone.
pub proof fn earlier_days_are_left_alone(start: [Cut], end: [Cut], cuts: [Cut]) {
  require cuts == start + end
  claim every day: Day {
    made_on(cuts, day) == made_on(start, day) + made_on(end, day)
  }

  claim every day: Day {
    if day < first_day_of(end) { made_on(cuts, day) == made_on(start, day) }
  }
}

// The days after Halloween that have a cut, in order.
pub fn november_days_of(cuts: [Cut]) -> List<Day> {
  var is_cut = [false; last_day + 1]
  for cut in cuts { is_cut[cut.day] = true }
  List<Day>.filled_by(last_day, i => i + 1).filter(day => is_cut[day])
}

// Each cut is followed at once by its twin, so that a stroke that grows only adds to the end.
pub fn with_mirror_images(cuts: [Cut]) -> List<Cut> {
  cuts.flat_map(cut => [cut, Cut { ..cut, from: cut.from.mirrored(), to: cut.to.mirrored() }])
}

fn Spot.mirrored(self) -> Spot { Spot { x: form.width - @x, y: @y } }
