// All that's needed to paint the pumpkin at one moment.
import math { tau }
import ./calendar { Day }
import ./carving { Carving }
import ./flesh { Flesh }
import ./form
import ./outline { Outline, Piece }
import ./skin { Skin }
import ./vector { Vector }
import ./warp

const oval_points = 120

// The edge of what the knife can reach.
pub const fresh_oval = Outline {
  points: List.filled_by(oval_points, i => {
    angle = tau * F64(i) / F64(oval_points)
    form.face_center
      + Vector { x: form.face_radii.x * angle.cos(), y: form.face_radii.y * angle.sin() }
  }),
}

pub data Look {
  // An image of `warp.width` by `warp.height`, or none if the rind is fresh and hasn't moved.
  pixels: List<u8>? = none,
  silhouette: Outline,
  holes: List<Outline>,
  // For each point of each hole, the day from which the edge there has been browning.
  edge_days: List<List<Day>>,
  oval: Outline = fresh_oval,
  stem_foot: Vector = form.stem_foot,
  // In radians, clockwise.
  stem_tilt: F64 = 0.0,
  // From 0 on Halloween to 1 at the end of November.
  age: F64 = 0.0,
}

pub fn Look.fresh(carving: Carving) -> Look {
  outlines = carving.outlines()
  Look {
    silhouette: outlines[0],
    holes: outlines[1..],
    edge_days: outlines[1..].map(hole => List<Day>.filled(hole.points.size, 0)),
  }
}

pub fn Look.of(flesh: Flesh, shape: [Vector], skin: Skin, age: F64) -> Look {
  left = flesh.mesh.pin(form.stem_foot - Vector { x: 30.0 }).place_in(shape)
  right = flesh.mesh.pin(form.stem_foot + Vector { x: 30.0 }).place_in(shape)
  Look {
    pixels: warp.warped(skin, flesh.mesh, shape),
    silhouette: moved(flesh.silhouette, flesh, shape),
    holes: flesh.holes.map(hole => moved(hole, flesh, shape)),
    edge_days: flesh.holes.map(hole => hole.points.map(point => edge_day(flesh, point))),
    oval: moved(fresh_oval, flesh, shape),
    stem_foot: (left + right) / 2.0,
    stem_tilt: (right.y - left.y).atan2(right.x - left.x),
    age,
  }
}

// A point of an outline is between a sample of flesh and one of air, and goes by the fresher.
fn edge_day(flesh: Flesh, point: Vector) -> Day {
  step = Vector { x: form.spacing, y: form.spacing } * 0.99
  (first, second) = (form.sample_under(point), form.sample_under(point + step))
  max(flesh.exposures[first].edge_day(), flesh.exposures[second].edge_day())
}

// Pieces that have come free, as they looked just before.
pub data Debris { pieces: List<Piece>, pixels: List<u8>? = none }

// The flesh has to be that from which they were cut.
pub fn Debris.of(pieces: [Piece], flesh: Flesh, shape: [Vector], skin: Skin) -> Debris {
  Debris {
    pieces: pieces.map(piece => Piece {
      edge: moved(piece.edge, flesh, shape),
      holes: piece.holes.map(hole => moved(hole, flesh, shape)),
    }),
    pixels: warp.warped(skin, flesh.mesh, shape),
  }
}

fn moved(outline: Outline, flesh: Flesh, shape: [Vector]) -> Outline {
  Outline { points: outline.points.map(point => flesh.mesh.pin(point).place_in(shape)) }
}
