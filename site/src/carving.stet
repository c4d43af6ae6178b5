// Applies the knife to the shell, and keeps the exact edges of the cuts for drawing.
import ./face { Cut }
import ./form { place_of, sample_under }
import ./grid { Sample, column_of, row_of, sample_at, sample_count }
import ./outline { Outline, Piece, into_pieces, trace_outlines }
import ./shell { Mask, Shell }
import ./vector { Vector }

// Half the width of a cut. A cut has to be wider than the diagonal of a grid square, or it could
// slip between the samples and leave the two sides joined.
pub const knife_radius = 2.6

pub type Carving {
  pub readonly shell: Shell,
  in_silhouette: Mask,
  // How far each sample is from the nearest edge. It's negative in a cut, and outside the pumpkin.
  margins: List<F64>,
}

pub fn Carving.new() -> Carving {
  margins = List.filled_by(sample_count, sample => form.silhouette_inset(place_of(sample)))
  Carving { shell: Shell(), in_silhouette: margins.map(margin => margin > 0.0), margins }
}

// Makes the cuts, and returns whatever falls out.
pub fn Carving.cut(edit self, cuts: [Cut]) -> List<Piece> {
  var kerf: Mask = List.filled(sample_count, false)
  for cut in cuts {
    (from, to) = (cut.from.place(), cut.to.place())
    for sample in samples_around(from, to) {
      clearance = place_of(sample).distance_to_segment(from, to) - knife_radius
      if clearance < 0.0 { kerf[sample] = true }

      // A cut ends where it meets the rim.
      @margins[sample] = min(@margins[sample], max(clearance, -form.face_inset(place_of(sample))))
    }
  }

  fallen = @shell.cut(kerf)
  into_pieces(trace_outlines(fallen, @margins))
}

// The flesh that can be seen. The shell's rim carries on past the silhouette, to the edge of the
// grid.
pub fn Carving.solid(self) -> Mask {
  List.filled_by(sample_count, sample => @shell.flesh[sample] and @in_silhouette[sample])
}

// The silhouette comes first, and then the holes.
pub fn Carving.outlines(self) -> List<Outline> { trace_outlines(@solid(), @margins) }

// The samples in a box round a cut, with room for those on both sides of its edges.
fn samples_around(from: Vector, to: Vector) -> List<Sample> {
  room = knife_radius + 2.0 * form.spacing
  first = sample_under(Vector { x: min(from.x, to.x) - room, y: min(from.y, to.y) - room })
  last = sample_under(Vector { x: max(from.x, to.x) + room, y: max(from.y, to.y) + room })
  var samples = List<Sample>()
  for row in row_of(first)..=row_of(last) {
    for column in column_of(first)..=column_of(last) { samples.push(sample_at(column, row)) }
  }

  samples
}
