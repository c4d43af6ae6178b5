// Tells a tooth from a cheek, by looking all round a patch to see how far the flesh runs.
import math { tau }
import ./form { place_of, sample_under, spacing }
import ./mesh { Patch }
import ./shell { Mask }
import ./vector { Vector, ramp }

const looks = 24
const longest_look = 20

pub data Jut {
  // From the root toward the tip.
  direction: Vector,
  // From 0 for a cheek or a plain lip, to 1 for a thin tooth.
  thinness: F64,
  // How far the patch is to the left of the tooth's middle line, in pixels.
  from_spine: F64,
}

pub fn Jut.of(flesh: Mask, patch: Patch) -> Jut {
  var middle = Vector {}
  for sample in patch.samples { middle += place_of(sample) / F64(patch.samples.size) }

  var toward_root = Vector {}, breadth = 0.0
  for look in 0..looks {
    angle = tau * F64(look) / F64(looks)
    heading = Vector { x: angle.cos(), y: angle.sin() }
    run = run_of_flesh(flesh, middle, heading) / (F64(longest_look) * spacing)
    toward_root += heading * run.powi(4)
    breadth += run / F64(looks)
  }

  direction = -toward_root.direction()
  (left, right) = (
    run_of_flesh(flesh, middle, direction.turned_left()),
    run_of_flesh(flesh, middle, -direction.turned_left()),
  )
  Jut { direction, thinness: ramp(breadth, 0.58, 0.4), from_spine: (right - left) / 2.0 }
}

// How many pixels one can go in a straight line without reaching air.
fn run_of_flesh(flesh: Mask, from: Vector, heading: Vector) -> F64 {
  var steps = 1
  while steps < longest_look and flesh[sample_under(from + heading * (F64(steps) * spacing))] {
    steps += 1
  }

  F64(steps) * spacing
}
