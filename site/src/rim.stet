// When the page explains that the rim can't be cut. A stroke that meets the rim is explained at
// once if it takes flesh. If it takes none, it's explained once it has helped to go right round a
// piece.
import ./blade { Blade }
import ./face { Cut }
import ./form { place_of }
import ./grid { Sample, neighbors, sample_count }
import ./line { Line }
import ./shell { Mask }
import ./stroke { Stroke }

pub const message = "The rim can’t be cut, so a piece that touches it stays in."

pub type RimWatch {
  // Which pumpkin the trail is on. A new one starts with none.
  pumpkin_count: Int = 0,
  // Where strokes have gone that met the rim and took no flesh, and so haven't been explained.
  idle_trail: List<Line> = [],
}

pub fn RimWatch.new() -> RimWatch { RimWatch {} }

// Takes note of a stroke that has ended, and returns whether the message is due. `flesh_left` is
// slow to work out, and most strokes don't need it.
pub fn RimWatch.note(
  edit self,
  pumpkin_count: Int,
  stroke: Stroke,
  took_flesh: Bool,
  flesh_left: fn() -> Mask,
) -> Bool {
  if pumpkin_count != @pumpkin_count { self = RimWatch { pumpkin_count } }
  has_met_rim = meets_rim(stroke)
  if has_met_rim and not took_flesh { @idle_trail.extend(stroke.trail) }
  has_gone_round = not @idle_trail.is_empty() and would_free_a_piece(@idle_trail, flesh_left())
  if has_gone_round { @idle_trail.clear() }
  has_gone_round or (has_met_rim and took_flesh)
}

// Whether it strays outside the oval, or comes near enough to be stopped by the rim.
pub fn meets_rim(stroke: Stroke) -> Bool {
  stroke.trail.any(leaves_oval) or stroke.cuts.any(grazes_rim)
}

// The oval is convex, so a straight line can only leave it at an end.
fn leaves_oval(line: Line) -> Bool {
  min(form.face_inset(line.from), form.face_inset(line.to)) < 0.0
}

// A cut that passes between two samples is always within Fine's radius of one of them. If that may
// be the rim's, it may leave the two joined.
fn grazes_rim(cut: Cut) -> Bool {
  [cut.from, cut.to].any(end => {
    form.in_radii(end.place() - form.face_center, -Blade.fine.radius).length() > 1.0
  })
}

// Whether these lines would part some of the pumpkin from the rest, if the rim could be cut.
fn would_free_a_piece(trail: [Line], flesh: Mask) -> Bool {
  var is_left =
    List.filled_by(sample_count, it => flesh[it] and form.silhouette_inset(place_of(it)) > 0.0)
  for line in trail {
    // Steps of under a pixel leave no gap in the line.
    steps = 1 + (line.to - line.from).length().to_int_clamped()
    for step in 0..=steps {
      is_left[form.sample_nearest(line.at(F64(step) / F64(steps)))] = false
    }
  }

  is_in_pieces(is_left)
}

// With the rim cut too, there's nothing to hang from, so all that counts is whether there's more
// than one piece. A flood from any sample clears its whole piece, and what's left must be another.
fn is_in_pieces(take is_left: List<Bool>) -> Bool {
  var waiting: List<Sample> = [is_left.find(true) else return false]
  while waiting.pop() is some(sample) {
    if is_left[sample] { waiting.extend(neighbors(sample)) }
    is_left[sample] = false
  }

  is_left.has(true)
}
