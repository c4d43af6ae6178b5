// One drag of the knife, from the press to the release.
import ./face { Cut, Spot }
import ./vector { Vector }

// A hand that has moved less than this is only trembling.
const shortest_cut = 4.0

// Letting go this near the start closes the loop, if the knife has been well away from there.
const closing_distance = 26.0

pub type Stroke {
  start: Spot,
  tip: Spot,
  has_left_start: Bool = false,
  pub readonly cuts: List<Cut> = [],
}

pub fn Stroke.new(at: Vector) -> Stroke {
  Stroke { start: Spot.nearest(at), tip: Spot.nearest(at) }
}

pub fn Stroke.extend(edit self, pointer: Vector) {
  to = Spot.nearest(pointer)
  if distance(@tip, to) < shortest_cut { return }
  @cut_to(to)
  if distance(@start, to) > 1.5 * closing_distance { @has_left_start = true }
}

pub fn Stroke.close_if_near(edit self) {
  if @has_left_start and 0.0 < distance(@tip, @start) <= closing_distance { @cut_to(@start) }
}

fn Stroke.cut_to(edit self, to: Spot) {
  @cuts.push(Cut { from: @tip, to })
  @tip = to
}

fn distance(a: Spot, b: Spot) -> F64 { (a.place() - b.place()).length() }
