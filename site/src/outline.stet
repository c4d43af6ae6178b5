// Traces the edges of the flesh.
import ./form { place_of }
import ./grid { Sample, columns, sample_count }
import ./shell { Mask }
import ./vector { Vector, mix }

// A closed loop, which keeps the flesh on its right.
pub data Outline { points: List<Vector> }

// The area is negative for a hole.
pub fn Outline.area(self) -> F64 {
  var doubled = 0.0
  for i, point in @points { doubled += point.across(@points[(i + 1) % @points.size]) }
  doubled / 2.0
}

pub fn Outline.is_hole(self) -> Bool { @area() < 0.0 }

pub fn Outline.middle(self) -> Vector {
  var sum = Vector {}
  for point in @points { sum += point }
  sum / F64(@points.size)
}

// The same loop, so far into the flesh.
pub fn Outline.inset(self, distance: F64) -> Outline {
  count = @points.size
  Outline {
    points: List.filled_by(count, i => {
      heading = (@points[(i + 1) % count] - @points[(i + count - 1) % count]).direction()
      @points[i] - heading.turned_left() * distance
    }),
  }
}

fn Outline.surrounds(self, place: Vector) -> Bool {
  var is_inside = false
  for i, from in @points {
    to = @points[(i + 1) % @points.size]
    crosses_row = (from.y < place.y) != (to.y < place.y)
    if crosses_row and place.x < mix(from.x, to.x, (place.y - from.y) / (to.y - from.y)) {
      is_inside = not is_inside
    }
  }

  is_inside
}

// One lump of flesh.
pub data Piece { edge: Outline, holes: List<Outline> = [] }

// Gives each hole to the smallest piece that surrounds it.
pub fn into_pieces(outlines: [Outline]) -> List<Piece> {
  var pieces =
    outlines.filter(it => not it.is_hole()).sorted_by(it => it.area()).map(edge => Piece { edge })
  for hole in outlines {
    if not hole.is_hole() { continue }
    owner = pieces.find_where(piece => piece.edge.surrounds(hole.points[0]))
      else panic("a hole is always in a piece")
    pieces[owner].holes.push(hole)
  }

  pieces
}

// The steps to a sample's neighbors, clockwise from the one above it.
const steps = [-columns, 1, columns, -1]

// One side of a solid sample, with air beyond it.
data Crossing { sample: Sample, side: Int }

// Every outline of the solid samples, none of which may be at the edge of the grid. `margins` says
// how far each sample is from the true edge, which lets an outline pass smoothly between samples.
pub fn trace_outlines(solid: Mask, margins: [F64]) -> List<Outline> {
  var outlines = List<Outline>()
  var is_traced = List.filled(sample_count, false)
  for sample in 0..sample_count {
    // Every loop has air above flesh somewhere, so that's the only side that we need to start from.
    if not solid[sample] or solid[sample - columns] or is_traced[sample] { continue }
    start = Crossing { sample, side: 0 }
    var crossing = start, points = List<Vector>()
    loop {
      if crossing.side == 0 { is_traced[crossing.sample] = true }
      points.push(crossing.place(margins))
      crossing = crossing.next(solid)
      if crossing == start { break }
    }

    outlines.push(Outline { points })
  }

  outlines
}

fn Crossing.next(self, solid: Mask) -> Crossing {
  forward = (@side + 1) % 4
  ahead = @sample + steps[forward]
  if not solid[ahead] { return Crossing { sample: @sample, side: forward } }
  corner = ahead + steps[@side]
  if solid[corner] {
    Crossing { sample: corner, side: (@side + 3) % 4 }
  } else {
    Crossing { sample: ahead, side: @side }
  }
}

fn Crossing.place(self, margins: [F64]) -> Vector {
  beyond = @sample + steps[@side]
  (inside, outside) = (margins[@sample].abs(), margins[beyond].abs())
  share = (inside / (inside + outside + 1e-9)).clamp(0.02, 0.98)
  place_of(@sample) + (place_of(beyond) - place_of(@sample)) * share
}
