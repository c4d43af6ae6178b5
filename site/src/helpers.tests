// Helpers for the tests that need no page. Those for the page tests are in tabs.tests.
import codec
import math { tau }
import random
import sha256
import ./blade { Blade }
import ./calendar { Day }
import ./carving { Carving }
import ./face { Cut, Spot, made_on, through }
import ./flesh { Flesh }
import ./mesh { Shape }
import ./month { Month }
import ./outline { Outline }
import ./stroke { Stroke }
import ./surface { Surface }
import ./vector { Vector, mix }

// The cuts along a line through some points.
pub fn path(points: [(Int, Int)]) -> List<Cut> { through(points.map(((x, y)) => Spot { x, y })) }

pub fn box(left: Int, top: Int, right: Int, bottom: Int) -> List<Cut> {
  path([(left, top), (right, top), (right, bottom), (left, bottom), (left, top)])
}

pub fn dated(day: Day, cuts: [Cut]) -> List<Cut> { cuts.map(cut => Cut { ..cut, day }) }

pub fn cut_with(blade: Blade, cuts: [Cut]) -> List<Cut> { cuts.map(cut => Cut { ..cut, blade }) }

pub fn carved(cuts: [Cut]) -> Carving {
  var carving = Carving()
  _ = carving.cut(cuts)
  carving
}

// How wide each opening is at some height, from left to right.
pub fn widths_at(y: F64, holes: [Outline]) -> List<F64> {
  var edges = List<F64>()
  for hole in holes {
    for i, from in hole.points {
      to = hole.points[(i + 1) % hole.points.size]
      if (from.y < y) != (to.y < y) {
        edges.push(mix(from.x, to.x, (y - from.y) / (to.y - from.y)))
      }
    }
  }

  edges.sorted().chunks(2).map(pair => pair[1] - pair[0])
}

pub fn month_of(cuts: [Cut]) -> Month { Month(carved(made_on(cuts, 0)), cuts) }

// A face as it is at the end of some day.
pub data Aged { carving: Carving, flesh: Flesh, shape: Shape, surface: Surface }

pub fn aged(cuts: [Cut], day: Day) -> Aged {
  var month = month_of(cuts)
  month.turn_to(day)
  Aged {
    carving: month.entry().carving.value,
    flesh: month.flesh(),
    shape: month.shape(),
    surface: month.surface(),
  }
}

// Where a place of Halloween's is seen now.
pub fn Aged.seen(self, place: Vector) -> Vector { @flesh.mesh.pin(place).place_in(@shape) }

pub fn places(points: [(Int, Int)]) -> List<Vector> {
  points.map(((x, y)) => Vector { x: F64(x), y: F64(y) })
}

// A whole stroke through some corners, from the press to the release. `pace` is the longest move
// that the hand makes, which is otherwise from corner to corner.
pub fn drawn(
  corners: [Vector],
  surface: Surface,
  blade: Blade = :regular,
  is_mirrored: Bool = false,
  pace: F64 = 1e9,
) -> Stroke {
  var stroke = Stroke(corners[0], surface, is_mirrored: is_mirrored, blade: blade)
  for i in 1..corners.size {
    span = corners[i] - corners[i - 1]
    count = (span.length() / pace).ceil().to_int_clamped()
    for left in reverse 0..count { stroke.extend(corners[i] - span * (F64(left) / F64(count))) }
  }

  stroke.release()
  stroke
}

pub fn slit_flesh() -> Flesh { Flesh(carved(path([(150, 300), (480, 300)]))) }

// Three whole patches of that flesh: 1 to 5 samples from the slit, 5 to 10, and out of the air's
// reach.
pub fn patches_above_slit(flesh: Flesh) -> List<Int> {
  [290.0, 275.0, 200.0].map(y => flesh.mesh.owners.at(Vector { x: 310.0, y }))
}

// Up to five strokes across the face, which may be slashes, smooth curls or shaky wanderings.
// Generated points would mostly fall in the corners, where the knife doesn't reach.
pub fn scribble(seed: u32) -> List<Cut> {
  var rng = random.new(seed), cuts = List<Cut>()
  for _ in 0..1 + rng.below(5) {
    (stride, shake, points) = [(200.0, tau, 6), (18.0, 0.3, 50), (18.0, 1.5, 50)][rng.below(3)]
    bend = (rng.float() - 0.5) * 0.8
    var at = Vector { x: 100.0 + rng.float() * 430.0, y: 130.0 + rng.float() * 320.0 }
    var heading = rng.float() * tau, spots = List<Spot>()
    for _ in 0..2 + rng.below(points) {
      spots.push(Spot.nearest(at))
      heading += bend + (rng.float() - 0.5) * shake
      at += Vector { x: heading.cos(), y: heading.sin() } * stride
    }

    cuts.append(through(spots))
  }

  cuts
}

// The same strokes, with the blade changing every few cuts.
pub fn mixed_scribble(seed: u32) -> List<Cut> {
  var rng = random.new(seed)
  scribble(seed).chunks(12).list().flat_map(cuts => cut_with(Blade.all[rng.below(3)], cuts))
}

// The same path, a pixel at a time.
pub fn slowly(corners: [(Int, Int)]) -> List<(Int, Int)> {
  var points: List<(Int, Int)> = corners[..1]
  for cut in path(corners) {
    span = cut.to.place() - cut.from.place()
    count = max((cut.to.x - cut.from.x).abs(), (cut.to.y - cut.from.y).abs())
    for i in 1..=count {
      spot = Spot.nearest(cut.from.place() + span * (F64(i) / F64(count)))
      points.push((spot.x, spot.y))
    }
  }

  points
}

// Stands for something that's too long to write out in a test.
pub fn digest(bytes: [u8]) -> Text { codec.hex(sha256.sha256(bytes))[..16] }
