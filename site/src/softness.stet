// The second rule: flesh softens according to its distance from open air.
import ./air { Depth, reach }
import ./calendar { Day, last_day }

pub const mush = 1000

// From 0, for flesh as firm as on the day it was carved, up to `mush`.
pub type Softness = Int where 0 <= it <= mush

// Even flesh that the air never reaches gives a little by the end of the month.
const sealed_per_day = 6

// Softness spreads inward behind a front, and is greatest at the cut itself.
pub fn softness(depth: Depth, day: Day) -> Softness {
  claim if day == 0 { result == 0 }
  claim if day == last_day and depth <= 1 { result >= 950 }
  claim if depth == reach * reach { result <= 200 }

  sealed = sealed_per_day * day
  exposed = max(front(day) - tenths_of_a_sample(depth), 0) * (mush - sealed_per_day * last_day)
    / front(last_day)
  sealed + exposed
}

// How far in the air has worked, in tenths of a sample.
fn front(day: Day) -> Int { day * 9 }

fn tenths_of_a_sample(depth: Depth) -> Int { (depth * 100).isqrt() }

pub proof fn nearer_the_air_is_softer(near: Depth, far: Depth, day: Day) {
  require near <= far
  claim softness(near, day) >= softness(far, day)

  prove tenths_of_a_sample(near) <= tenths_of_a_sample(far)
}

pub proof fn every_day_is_softer_than_the_last(depth: Depth, earlier: Day, later: Day) {
  require earlier < later
  claim softness(depth, earlier) < softness(depth, later)
}

// By the third day, a cut edge is softer than flesh that's five samples in or more.
pub proof fn the_edge_goes_first(inner: Depth, day: Day) {
  require day >= 3 and inner >= 25
  claim softness(1, day) > softness(inner, day)
}
