// The second rule: flesh softens according to its distance from each opening, and how long that has
// been open.
import ./air { Depth, reach }
import ./calendar { Day, last_day }
import ./grid { sample_count }

pub const mush = 1000

// From 0, for flesh as firm as on the day it was carved, up to `mush`.
pub type Softness = Int where 0 <= it <= mush

// Even flesh that the air never reaches gives a little by the end of the month.
const sealed_per_day = 6

// How far the air works in each day, in tenths of a sample.
const pace = 9

// How far some flesh is from an opening, and the day on which that was made.
pub data Exposure { depth: Depth, since: Day = 0 }
pub type Exposures = List<Exposure> where it.size == sample_count

// Softness spreads inward behind a front, and is greatest at the cut itself.
pub fn softness(exposure: Exposure, day: Day) -> Softness {
  claim if day == 0 { result == 0 }
  claim if day == last_day and exposure.since == 0 and exposure.depth <= 1 { result >= 950 }
  claim if exposure.depth == reach * reach { result <= 200 }

  sealed = sealed_per_day * day
  exposed =
    max(front(day) - exposure.arrival(), 0) * (mush - sealed_per_day * last_day) / front(last_day)
  sealed + exposed
}

// How far in the air has worked from a Halloween cut, in tenths of a sample.
fn front(day: Day) -> Int { day * pace }

// Where that front will have got to when the air arrives here.
fn Exposure.arrival(self) -> Int { front(@since) + tenths_of_a_sample(@depth) }

fn tenths_of_a_sample(depth: Depth) -> Int { (depth * 100).isqrt() }

// The distance in samples at which a Halloween cut would do as much.
pub fn Exposure.halloween_distance(self) -> F64 { F64(@depth).sqrt() + F64(front(@since)) / 10.0 }

// The day on which a cut beside this flesh would have had to be made, to do as much to it.
pub fn Exposure.edge_day(self) -> Day {
  ((@arrival() - tenths_of_a_sample(1)) / pace).clamp(0, last_day)
}

// All fronts move at one pace, so the opening whose air arrives first does most on every day.
pub fn Exposure.or_worse(self, other: Exposure) -> Exposure {
  claim result == self or result == other
  claim every day: Day {
    softness(result, day) == max(softness(self, day), softness(other, day))
  }

  if other.arrival() < @arrival() { other } else { self }
}

pub proof fn nearer_the_air_is_softer(near: Exposure, far: Exposure, day: Day) {
  require near.depth <= far.depth, near.since <= far.since
  claim softness(near, day) >= softness(far, day)

  prove tenths_of_a_sample(near.depth) <= tenths_of_a_sample(far.depth)
}

pub proof fn nothing_is_firmer_than_sealed(exposure: Exposure, sealed: Exposure, day: Day) {
  require sealed.depth == reach * reach or sealed.since >= day
  claim softness(exposure, day) >= softness(sealed, day)
}

pub proof fn every_day_is_softer_than_the_last(exposure: Exposure, earlier: Day, later: Day) {
  require earlier < later
  claim softness(exposure, earlier) < softness(exposure, later)
}

// By its third day, a cut's edge is softer than flesh that's five samples in or more.
pub proof fn the_edge_goes_first(inner: Exposure, day: Day) {
  require day >= inner.since + 3 and inner.depth >= 25
  claim softness(Exposure { ..inner, depth: 1 }, day) > softness(inner, day)
}

// The air adds nothing until the day after an opening is made. From then on, it adds just what it
// would have in as many days from a Halloween cut.
pub proof fn every_opening_keeps_the_same_pace(exposure: Exposure, day: Day) {
  spec (sealed, days_open) = (Exposure { depth: reach * reach }, max(day - exposure.since, 0))
  claim softness(exposure, day) - softness(sealed, day)
    == softness(Exposure { depth: exposure.depth }, days_open) - softness(sealed, days_open)
}
