// One drag of the knife, from the press to the release.
import ./face { Cut, Spot }
import ./form
import ./vector { Vector }

// A hand that has moved less than this is only trembling.
const shortest_cut = 4.0

// Letting go this near the start closes the loop, if the knife has been well away from there.
const closing_distance = 26.0

// The knife has a width, so it still nicks the face from just outside the oval.
const reach = form.face_radii + Vector { x: 4.0, y: 4.0 }

// Unlike a cut, it may lie off the pumpkin.
pub data Gap { from: Vector, to: Vector }

pub fn Gap.mirrored(self) -> Gap {
  width = F64(form.width)
  Gap { from: Vector { ..@from, x: width - @from.x }, to: Vector { ..@to, x: width - @to.x } }
}

pub type Stroke {
  start: Vector,
  tip: Vector,
  // A keyboard doesn't tremble, so even its shortest move is cut.
  is_steady: Bool,
  has_left_start: Bool = false,
  pub readonly has_left_oval: Bool,
  pub readonly cuts: List<Cut> = [],
}

pub fn Stroke.new(start: Vector, is_steady: Bool = false) -> Stroke {
  Stroke { start, tip: start, is_steady, has_left_oval: is_outside_oval(start) }
}

pub fn Stroke.extend(edit self, to: Vector) {
  // The oval is convex, so a straight move can only leave it at an end.
  if is_outside_oval(to) { @has_left_oval = true }
  if to == @tip or (not @is_steady and distance(@tip, to) < shortest_cut) { return }
  @cut_to(to)
  if distance(@start, to) > 1.5 * closing_distance { @has_left_start = true }
}

// The gap from the knife to the start, if letting go now would cut across it.
pub fn Stroke.closing_gap(self) -> Gap? {
  is_near = @has_left_start and 0.0 < distance(@tip, @start) <= closing_distance
  if is_near { Gap { from: @tip, to: @start } } else { none }
}

pub fn Stroke.close_if_near(edit self) {
  if @closing_gap() is some(gap) { @cut_to(gap.to) }
}

fn Stroke.cut_to(edit self, to: Vector) {
  if part_in_reach(@tip, to) is some(cut) { @cuts.push(cut) }
  @tip = to
}

// The part of a move that's within reach of the face. Its two ends have to differ.
fn part_in_reach(from: Vector, to: Vector) -> Cut? {
  // In these units the oval is a circle of radius 1. `nearest`, `first` and `last` are shares of
  // the way along the move.
  (offset, span) = (in_reaches(from - form.face_center), in_reaches(to - from))
  nearest = -offset.along(span) / span.along(span)
  aside = (offset + span * nearest).length()
  if aside >= 1.0 { return none }
  half_chord = (1.0 - aside * aside).sqrt() / span.length()
  (first, last) = (max(nearest - half_chord, 0.0), min(nearest + half_chord, 1.0))
  if first >= last { return none }
  Cut {
    from: Spot.nearest(from + (to - from) * first),
    to: Spot.nearest(from + (to - from) * last),
  }
}

fn is_outside_oval(place: Vector) -> Bool { form.face_inset(place) < 0.0 }

fn in_reaches(offset: Vector) -> Vector { Vector { x: offset.x / reach.x, y: offset.y / reach.y } }

fn distance(a: Vector, b: Vector) -> F64 { (a - b).length() }
