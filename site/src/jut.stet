// Tells a tooth from a cheek, by looking all round a patch to see how far the flesh runs.
import math { tau }
import ./form { place_of, sample_nearest, spacing }
import ./mesh { Mesh, Patch }
import ./shell { Mask }
import ./vector { Vector, mix, ramp }

// With fewer, they would all run out of the side of a thin tooth that lies aslant.
const looks = 72
const longest_look = 20

pub data Jut {
  // From the root toward the tip.
  direction: Vector,
  // From 0 for a cheek or a plain lip, to 1 for a thin tooth.
  thinness: F64,
  // Across the tooth, toward the side that will be on the outside of its curl.
  outward: Vector,
  // How far the middle of the patch is that way from the tooth's middle line, in pixels.
  from_spine: F64,
  // How soft it already was when it became a tooth. Only what it has softened since then curls it.
  softness_when_cut: F64 = 0.0,
}

// There's one for each patch. The patches of a tooth all curl the same way, or they'd cancel out.
// A tooth that has begun to curl, as one of the `earlier` juts, keeps to its side.
pub fn juts_of(flesh: Mask, mesh: Mesh, earlier: [Jut] = []) -> List<Jut> {
  var juts = mesh.patches.map(patch => Jut.of(flesh, patch))
  for tooth in teeth_among(juts, mesh) {
    var outward = outside_of_curl(tooth, juts, mesh)
    if not earlier.is_empty()
        and tooth.sum(it => earlier[it].outward.along(outward) * earlier[it].thinness) < 0.0 {
      outward = -outward
    }

    for patch in tooth {
      edit jut = juts[patch]
      if jut.outward.along(outward) < 0.0 {
        (jut.outward, jut.from_spine) = (-jut.outward, -jut.from_spine)
      }
    }
  }

  juts
}

// The juts once there have been more cuts, given each patch's earlier jut and its softness by then.
pub fn juts_after(earlier: [Jut], flesh: Mask, mesh: Mesh, softnesses: [F64]) -> List<Jut> {
  var juts = juts_of(flesh, mesh, earlier: earlier)
  for patch, edit jut in juts {
    was = earlier[patch]
    new_share = if jut.thinness > was.thinness { 1.0 - was.thinness / jut.thinness } else { 0.0 }
    jut.softness_when_cut = mix(was.softness_when_cut, softnesses[patch], new_share)
  }

  juts
}

// The patches of each tooth. It runs from its thinnest one, for as long as the flesh gets no
// thinner, so it doesn't cross the gum into the next.
fn teeth_among(juts: [Jut], mesh: Mesh) -> List<List<Int>> {
  var patches_at = List.filled(mesh.fresh.size, List<Int>())
  for index, patch in mesh.patches {
    for node in patch.nodes { patches_at[node].push(index) }
  }

  var teeth = List<List<Int>>(), is_free = juts.map(jut => jut.thinness > 0.0)
  for tip in List.filled_by(juts.size, index => index).sorted_by(index => -juts[index].thinness) {
    var tooth = List<Int>(), waiting: List<Int> = [tip]
    while waiting.pop() is some(patch) {
      if not is_free[patch] { continue }
      is_free[patch] = false
      tooth.push(patch)
      beside = mesh.patches[patch].nodes.flat_map(node => patches_at[node])
      waiting.append(beside.filter(next => juts[next].thinness <= juts[patch].thinness))
    }

    if not tooth.is_empty() { teeth.push(tooth) }
  }

  teeth
}

// It's across the tooth as a whole, on the side that's away from the middle of the face.
fn outside_of_curl(tooth: [Int], juts: [Jut], mesh: Mesh) -> Vector {
  // The angles are doubled while they're added up, so that opposite ways along a line agree.
  var doubled = Vector {}, off_center = 0.0
  for patch in tooth {
    weight = juts[patch].thinness * mesh.patches[patch].fullness()
    doubled += juts[patch].outward.turned_by(juts[patch].outward) * weight
    off_center += (mesh.patches[patch].middle().x - form.center.x) * weight
  }

  angle = doubled.y.atan2(doubled.x) / 2.0
  Vector { x: angle.cos(), y: angle.sin() } * (if off_center < 0.0 { -1.0 } else { 1.0 })
}

fn Jut.of(flesh: Mask, patch: Patch) -> Jut {
  var middle = Vector {}
  for sample in patch.samples { middle += place_of(sample) / F64(patch.samples.size) }

  var toward_root = Vector {}, breadth = 0.0
  for look in 0..looks {
    angle = tau * F64(look) / F64(looks)
    heading = Vector { x: angle.cos(), y: angle.sin() }
    run = run_of_flesh(flesh, middle, heading) / (F64(longest_look) * spacing)
    toward_root += heading * run.powi(4)
    breadth += run / F64(looks)
  }

  direction = -toward_root.direction()
  outward = direction.turned_left()
  off_center = (run_of_flesh(flesh, middle, -outward) - run_of_flesh(flesh, middle, outward)) / 2.0

  // The flesh may be all at one side of its patch.
  from_spine = off_center + (patch.middle() - middle).along(outward)
  Jut { direction, thinness: ramp(breadth, 0.58, 0.4), outward, from_spine }
}

// How many pixels one can go in a straight line without reaching air.
fn run_of_flesh(flesh: Mask, from: Vector, heading: Vector) -> F64 {
  var steps = 1
  while steps < longest_look and flesh[sample_nearest(from, heading * (F64(steps) * spacing))] {
    steps += 1
  }

  F64(steps) * spacing
}
