// Applies the knife to the shell, and keeps the exact edges of the cuts for drawing.
import ./blade { Blade }
import ./cells { Cell, Cells }
import ./face { Cut }
import ./form { place_of, sample_under }
import ./grid { Sample, column_of, is_rim, row_of, sample_at, sample_count }
import ./outline { Outline, Piece, into_pieces, trace_outlines }
import ./shell { Mask, Shell, is_attached }
import ./vector { Vector }

part proofs/carving

// The knife takes what it touches, apart from the rim.
pub spec fn is_under_knife(cuts: [Cut], sample: Sample) -> Bool {
  not is_rim(sample) and any cut in cuts { touches(cut, sample) }
}

// The claims go by this, and the code by `clearance`. Keep them apart, so that each checks the
// other.
pub spec fn touches(cut: Cut, sample: Sample) -> Bool {
  place_of(sample).distance_to_segment(cut.from.place(), cut.to.place()) < cut.blade.radius
    and not cut.spared.has(sample)
}

// The flesh that some cuts would leave in a whole pumpkin, if nothing fell.
pub spec fn uncut(cuts: [Cut]) -> [Bool] {
  claim result.size == sample_count
  claim every sample: Sample { result[sample] == not is_under_knife(cuts, sample) }

  range_list(0, sample_count).map(sample => not is_under_knife(cuts, sample))
}

pub type Carving {
  pub readonly shell: Shell,
  in_silhouette: Mask,
  // How far each sample is from the nearest edge. It's negative in a cut, and outside the pumpkin.
  margins: List<F64>,
  // The samples that Fine has passed over.
  fine_kerf: Mask = List.filled(sample_count, false),
  // Every cut so far.
  pub readonly cuts: ProofOnly<List<Cut>> = proof_only([]),
}
  // The flesh is exactly what all those cuts leave joined to the rim. So it doesn't matter whether
  // they were made one at a time, or all at once as they are after Undo or a reload.
  claim every sample: Sample { @shell.flesh[sample] == is_attached(uncut(@cuts), sample) }
  claim every sample: Sample {
    if @fine_kerf[sample] {
      any cut in @cuts { cut.blade == :fine }
    }
  }

pub fn Carving.new() -> Carving {
  claim result.cuts.is_empty()

  margins = List.filled_by(sample_count, sample => form.silhouette_inset(place_of(sample)))
  Carving { shell: Shell(), in_silhouette: margins.map(margin => margin > 0.0), margins }
}

// Makes the cuts, and returns whatever falls out.
pub fn Carving.cut(edit self, cuts: [Cut]) -> List<Piece> {
  claim @cuts == old @cuts + cuts

  // The pieces are traced round exactly the flesh that has gone, and that the knife didn't take.
  claim identical(
    result,
    into_pieces(trace_outlines(lost((old self).shell.flesh, @shell.flesh, cuts), @margins)),
  )

  kerf = kerf_of(cuts, edit @margins, edit @fine_kerf)
  spec before = @shell.flesh
  fallen = @shell.cut(kerf)
  prove every sample: Sample {
    @shell.flesh[sample] == is_attached(uncut(@cuts + cuts), sample)
  } by {
    shell.cuts_add_up(
      uncut(@cuts),
      before,
      shell.without_kerf(before, kerf),
      uncut(@cuts + cuts),
      sample,
    )
  }

  @cuts = proof_only(@cuts + cuts)
  into_pieces(trace_outlines(fallen, @margins))
}

// The flesh that has gone, and that these cuts didn't take themselves.
pub spec fn lost(before: Mask, after: Mask, cuts: [Cut]) -> [Bool] {
  range_list(0, sample_count)
    .map(it => before[it] and not after[it] and not is_under_knife(cuts, it))
}

// How far a sample is beyond the edge of a cut, which is negative if the cut touches it. It's none
// if the cut spares that sample, and so changes neither the sample nor the edges beside it.
fn clearance(cut: Cut, sample: Sample) -> F64? {
  claim touches(cut, sample) == (result is some(gap) and gap < 0.0)

  if cut.spared.has(sample) { none } else { cut.distance_to(sample) - cut.blade.radius }
}

// Whether the knife would take any of this flesh.
pub fn takes_flesh(flesh: Mask, cuts: [Cut]) -> Bool {
  claim result == any sample: Sample { flesh[sample] and is_under_knife(cuts, sample) }

  cuts.any(cut => cut_takes_flesh(flesh, cut))
}

fn cut_takes_flesh(flesh: Mask, cut: Cut) -> Bool {
  claim result == any it: Sample { flesh[it] and not is_rim(it) and touches(cut, it) }

  around = samples_around(cut)
  prove every sample: Sample {
    if touches(cut, sample) { around.has(sample) }
  } by {
    box_covers_cut(cut, sample)
  }

  around.any(it => flesh[it] and not is_rim(it) and clearance(cut, it) is some(gap) and gap < 0.0)
}

// The strokes that take no flesh are just those that would leave a face as it is. So ignoring one
// never keeps a piece from falling.
pub proof fn idle_strokes_change_nothing(face: Carving, later: Carving, stroke: [Cut]) {
  require later.cuts == face.cuts + stroke
  claim takes_flesh(face.shell.flesh, stroke) == (later.shell.flesh != face.shell.flesh)

  (before, first, second) = (face.shell.flesh, uncut(face.cuts), uncut(later.cuts))
  prove every it: Sample { second[it] == (first[it] and not is_under_knife(stroke, it)) }
  if takes_flesh(before, stroke) {
    prove every it: Sample {
      if is_under_knife(stroke, it) { not later.shell.flesh[it] }
    }
  } else {
    prove every it: Sample { later.shell.flesh[it] == before[it] } by {
      shell.cuts_add_up(first, before, before, second, it)
    }
  }
}

// The samples that the knife passes over and doesn't spare. It also brings the margins and Fine's
// own kerf up to date.
fn kerf_of(cuts: [Cut], edit margins: [F64], edit fine_kerf: Mask) -> Mask {
  claim every sample: Sample {
    result[sample] == any cut in cuts { touches(cut, sample) }
  }

  claim fine_kerf == old fine_kerf or any cut in cuts { cut.blade == :fine }

  var kerf: Mask = List.filled(sample_count, false)
  for done, cut in cuts {
    invariant every sample: Sample {
      kerf[sample] == any earlier in cuts[..done] { touches(earlier, sample) }
    }

    around = samples_around(cut)
    spec before = kerf
    for seen, sample in around {
      invariant every other: Sample {
        kerf[other] == (before[other] or (around[..seen].has(other) and touches(cut, other)))
      }

      gap = clearance(cut, sample) else continue
      if gap < 0.0 {
        kerf[sample] = true
        if cut.blade == :fine { fine_kerf[sample] = true }
      }

      // A cut ends where it meets the rim.
      margins[sample] = min(margins[sample], max(gap, -form.face_inset(place_of(sample))))
    }

    prove every sample: Sample {
      if touches(cut, sample) { around.has(sample) }
    } by {
      box_covers_cut(cut, sample)
    }
  }

  kerf
}

// The flesh that can be seen. The shell's rim carries on past the silhouette, to the edge of the
// grid.
fn Carving.solid(self) -> Mask {
  List.filled_by(sample_count, sample => @shell.flesh[sample] and @in_silhouette[sample])
}

pub fn Carving.cells(self) -> Cells {
  // A pumpkin that Fine hasn't cut is meshed in whole squares, as it was before there were blades.
  claim (any cut in @cuts { cut.blade == :fine }) or every cell: Cell { not result.is_half(cell) }

  Cells(@solid(), @fine_kerf)
}

// The silhouette comes first, and then the holes.
pub fn Carving.outlines(self) -> List<Outline> { trace_outlines(@solid(), @margins) }

// The samples in a box round a cut, with room for those on both sides of its edges.
pub fn samples_around(cut: Cut) -> List<Sample> {
  claim every sample: Sample {
    if is_in_box(sample, box_around(cut)) { result.has(sample) }
  }

  (first, last) = box_around(cut)
  var samples = List<Sample>()
  for row in row_of(first)..=row_of(last) {
    for column in column_of(first)..=column_of(last) {
      invariant every sample: Sample {
        if is_in_box(sample, (first, last)) and sample < row * grid.columns + column {
          samples.has(sample)
        }
      }

      samples.push(sample_at(column, row))
    }
  }

  samples
}

// The top left and bottom right samples of that box.
fn box_around(cut: Cut) -> (Sample, Sample) {
  (from, to) = (cut.from.place(), cut.to.place())
  room = cut.blade.radius + 2.0 * form.spacing
  first = sample_under(Vector { x: min(from.x, to.x) - room, y: min(from.y, to.y) - room })
  last = sample_under(Vector { x: max(from.x, to.x) + room, y: max(from.y, to.y) + room })
  (first, last)
}
