// A place or a movement on the pumpkin. x points right and y points down, and z is how far the
// shell has sunk inward. The methods below all work in the plane of the picture, and so ignore z.
pub data Vector { x: F64 = 0.0, y: F64 = 0.0, z: F64 = 0.0 }
pub Vector is vector

pub fn Vector.along(self, other: Vector) -> F64 { @x * other.x + @y * other.y }
pub fn Vector.across(self, other: Vector) -> F64 { @x * other.y - @y * other.x }
pub fn Vector.length(self) -> F64 { @along(self).sqrt() }

// A quarter turn counterclockwise, as it's seen on the screen.
pub fn Vector.turned_left(self) -> Vector { Vector { x: @y, y: -@x } }

// `turn` is a direction, and says where one that points right would end up.
pub fn Vector.turned_by(self, turn: Vector) -> Vector {
  Vector { x: @x * turn.x - @y * turn.y, y: @x * turn.y + @y * turn.x, z: @z }
}

// The same direction at a length of 1. A vector of zero has no direction, and stays zero.
pub fn Vector.direction(self) -> Vector {
  length = @length()
  if length == 0.0 { Vector {} } else { Vector { x: @x / length, y: @y / length } }
}

pub fn Vector.distance_to_segment(self, from: Vector, to: Vector) -> F64 {
  span = to - from
  if span.length() == 0.0 { return (self - from).length() }
  share = ((self - from).along(span) / span.along(span)).clamp(0.0, 1.0)
  (self - (from + span * share)).length()
}

pub fn Vector.distance_to_path(self, path: [Vector]) -> F64 {
  var nearest = (self - path[0]).length()
  for i in 1..path.size {
    nearest = min(nearest, @distance_to_segment(path[i - 1], path[i]))
  }

  nearest
}

pub fn mix(from: F64, to: F64, share: F64) -> F64 { from + (to - from) * share }

// Rises smoothly from 0 to 1 as `value` goes from `from` to `to`, which may be in either order.
pub fn ramp(value: F64, from: F64, to: F64) -> F64 {
  share = ((value - from) / (to - from)).clamp(0.0, 1.0)
  share * share * (3.0 - 2.0 * share)
}
