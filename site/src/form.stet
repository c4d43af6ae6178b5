// The form of a fresh pumpkin: a squat, ribbed ball that's seen from a little above. Lengths are in
// the picture's pixels, from the top left corner of the grid.
import ./grid { Sample, column_of, row_of }
import ./vector { Vector, ramp }

// The distance between two samples.
pub const spacing = 3.0

pub const width = 630
pub const height = 540
pub const center = Vector { x: 315.0, y: 276.0 }
pub const radii = Vector { x: 300.0, y: 250.0 }
pub const ground = 518.0
pub const stem_foot = Vector { x: 315.0, y: 58.0 }

pub const face_center = Vector {
  x: F64(grid.face_column) * spacing,
  y: F64(grid.face_row) * spacing,
}

pub const face_radii = Vector {
  x: F64(grid.face_half_width) * spacing,
  y: F64(grid.face_half_height) * spacing,
}

// How far we look down on it, in radians.
const tilt = 0.36

pub fn place_of(sample: Sample) -> Vector {
  Vector { x: F64(column_of(sample)) * spacing, y: F64(row_of(sample)) * spacing }
}

pub fn mirrored(place: Vector) -> Vector { Vector { ..place, x: F64(width) - place.x } }

// The sample at the top left corner of the grid square that a place is in.
pub fn sample_under(place: Vector) -> Sample {
  column = (place.x / spacing).to_int_clamped(0, grid.columns - 1)
  grid.sample_at(column, (place.y / spacing).to_int_clamped(0, grid.rows - 1))
}

// Half a square on, the sample under a place is the one that's nearest to it. `offset` moves the
// place, and is added last: rounding settles a tie, and a saved face has to age as it did.
pub fn sample_nearest(place: Vector, offset: Vector = Vector {}) -> Sample {
  sample_under(place + Vector { x: spacing, y: spacing } / 2.0 + offset)
}

// In these units, an oval that's so much larger than the face's is a circle of radius 1.
pub fn in_radii(offset: Vector, beyond: F64 = 0.0) -> Vector {
  Vector { x: offset.x / (face_radii.x + beyond), y: offset.y / (face_radii.y + beyond) }
}

// The oval's radius runs from 180 pixels to 252, and this one stands for them all. It makes an
// inset a sixth too large at the top and the bottom, and a sixth too small at the sides.
const mean_face_radius = 210.0

// Roughly how far a place is inside the oval that the knife can reach. It's negative on the rim.
pub fn face_inset(place: Vector) -> F64 {
  (1.0 - in_radii(place - face_center).length()) * mean_face_radius
}

// From 0 on the face, to 1 once a place is well onto the rim.
pub fn rimness(place: Vector) -> F64 { ramp(face_inset(place), 10.0, -30.0) }

// From 0 higher up, to 1 where the pumpkin stands on the porch.
pub fn baseness(place: Vector) -> F64 { ramp(place.y, 470.0, 505.0) }

// Where a place is on a ball of radius 1, with z toward the viewer. A pumpkin has broader shoulders
// than a ball, and a dip at the top. A place that's off the pumpkin is more than 1 from the center.
pub fn on_ball(place: Vector) -> Vector {
  x = (place.x - center.x) / radii.x
  y = (place.y - center.y) / radii.y
  squared = x * x + y * y + 1e-9
  shoulders = 1.0 - 0.26 * x * x * y * y / (squared * squared)
  dip = 1.0 + 0.04 * ramp(x.abs(), 0.5, 0.0) * y * y
  scale = shoulders * dip
  Vector { x: x * scale, y: y * scale, z: max(1.0 - squared * scale * scale, 0.0).sqrt() }
}

// The angle round the stem, which is 0 at the front.
pub fn longitude(ball: Vector) -> F64 { ball.x.atan2(ball.z * tilt.cos() + ball.y * tilt.sin()) }

// The height of the ribs, from 0 in a groove to 1 on a crest. They're a little uneven.
pub fn rib_height(longitude: F64) -> F64 {
  wave = (longitude * 7.0 + 0.42 * (longitude * 3.0 + 1.0).sin() + 1.1).sin()
  ((wave * wave + 0.006).sqrt()).sqrt()
}

// Roughly how far a place is inside the pumpkin's silhouette. It's negative outside.
pub fn silhouette_inset(place: Vector) -> F64 {
  ball = on_ball(place)
  groove = 1.0 - rib_height(longitude(ball.direction()))
  (1.0 - ball.length() - 0.04 * groove * ball.y.abs()) * radii.y
}
