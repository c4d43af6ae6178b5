// One drag of the knife, from the press to the release.
import ./blade { Blade }
import ./calendar { Day }
import ./face { Cut, Spot, with_mirror_images }
import ./form
import ./line { Line }
import ./surface { Surface }
import ./vector { Vector }

// A hand that has moved less than this is only trembling.
const shortest_cut = 4.0

// A cut may be this far from the hand's path through the flesh, which smooths out the steps between
// a screen's pixels. With its ends rounded, the path is still under even Fine's blade.
const leeway = 0.75

// Letting go this near the start closes the loop, if the knife has been well away from there.
const closing_distance = 26.0

// Its places are in the picture, and its trail and its cuts are in the flesh.
pub type Stroke {
  surface: Surface,
  start: Vector,
  // Where the last cut ended, and each place that the hand has been since.
  waiting: List<Vector>,
  // A keyboard doesn't tremble, so even its shortest move is cut.
  is_steady: Bool,
  is_mirrored: Bool,
  pub readonly blade: Blade,
  has_set_off: Bool = false,
  has_left_start: Bool = false,
  // Where it has gone in the flesh, whether or not that can be cut.
  pub readonly trail: List<Line> = [],
  pub readonly cuts: List<Cut> = [],
}
  // All of it is cut with the blade that it began with, its mirror image and closing line too.
  claim every cut in @cuts { cut.blade == @blade }
  claim every method { @blade == old @blade }

pub fn Stroke.new(
  start: Vector,
  take surface: Surface,
  is_steady: Bool = false,
  is_mirrored: Bool = false,
  blade: Blade = :regular,
) -> Stroke {
  claim result.blade == blade

  Stroke { surface, start, waiting: [start], is_steady, is_mirrored, blade }
}

pub fn Stroke.day(self) -> Day { @surface.day() }

fn Stroke.tip(self) -> Vector { @waiting[@waiting.size - 1] }

pub fn Stroke.extend(edit self, to: Vector) {
  if to == @tip() { return }
  @waiting.push(to)
  if distance(@start, to) > 1.5 * closing_distance { @has_left_start = true }
  if @is_steady or distance(@waiting[0], to) >= shortest_cut {
    @has_set_off = true
    @catch_up()
  }
}

// The gap from the knife to the start, if letting go now would cut across it.
fn Stroke.closing_gap(self) -> Line? {
  is_near = @has_left_start and 0.0 < distance(@tip(), @start) <= closing_distance
  if is_near { Line { from: @tip(), to: @start } } else { none }
}

// That gap, and its mirror image if the stroke has one.
pub fn Stroke.closing_gaps(self) -> List<Line> {
  gap = @closing_gap() else return []
  if @is_mirrored { [gap, gap.mirrored()] } else { [gap] }
}

// Lets go, which closes the loop if the start is near.
pub fn Stroke.release(edit self) {
  @catch_up()
  if @closing_gap() is some(gap) { @extend(gap.to) }
  @catch_up()
}

// Cuts as far as the hand has gone, unless that has only ever trembled.
pub fn Stroke.catch_up(edit self) {
  if not @has_set_off or @waiting.size == 1 { return }
  path = replace(edit @waiting, [@tip()])
  own = @pass_along(path)
  Pass { trail, cuts } = if @is_mirrored { @with_mirror_image(own, path) } else { own }
  @trail.extend(trail)
  @cuts.extend(cuts)
}

// What the knife does along one stretch of the hand's path.
data Pass { trail: List<Line>, cuts: List<Cut> }

fn Stroke.pass_along(self, path: [Vector]) -> Pass {
  trail = @surface.under(path, @blade).flat_map(straightened)
  cuts = trail
    .filter_map(line => part_in_reach(line, @blade))
    .map(cut => Cut { ..cut, day: @surface.day(), spared: @surface.spared_by(cut, path) })
  Pass { trail, cuts }
}

fn Stroke.with_mirror_image(self, own: Pass, path: [Vector]) -> Pass {
  match @surface {
    // A fresh face is the same on both sides, so each cut has an exact twin.
    :fresh => Pass {
      trail: own.trail + own.trail.map(line => line.mirrored()),
      cuts: with_mirror_images(own.cuts),
    }
    // The pumpkin leans as it sags, so the mirror image has to find its own flesh.
    :sagged(_) => {
      image = @pass_along(path.map(form.mirrored))
      Pass { trail: own.trail + image.trail, cuts: own.cuts + image.cuts }
    }
  }
}

// Lines that follow a path to within `leeway`, with few corners.
fn straightened(path: [Vector]) -> List<Line> {
  var lines = List<Line>(), stretches: List<(Int, Int)> = [(0, path.size - 1)]
  while stretches.pop() is some((first, last)) {
    (from, to) = (path[first], path[last])
    var corner = first, furthest = leeway
    for at in first + 1..last {
      aside = path[at].distance_to_segment(from, to)
      if aside > furthest { (corner, furthest) = (at, aside) }
    }

    if corner != first {
      stretches.extend([(corner, last), (first, corner)])
    } else if from != to {
      lines.push(Line { from, to })
    }
  }

  lines
}

// The part of a line that's within reach of the face. Its two ends have to differ.
fn part_in_reach(line: Line, blade: Blade) -> Cut? {
  Line { from, to } = line

  // In these units the oval is a circle of radius 1. `nearest`, `first` and `last` are shares of
  // the way along the line.
  (offset, span) = (in_reaches(from - form.face_center, blade), in_reaches(to - from, blade))
  nearest = -offset.along(span) / span.along(span)
  aside = (offset + span * nearest).length()
  if aside >= 1.0 { return none }
  half_chord = (1.0 - aside * aside).sqrt() / span.length()
  (first, last) = (max(nearest - half_chord, 0.0), min(nearest + half_chord, 1.0))
  if first >= last { return none }
  Cut { from: Spot.nearest(line.at(first)), to: Spot.nearest(line.at(last)), blade }
}

// A blade has a width, so it still nicks the face from just outside the oval. Its reach goes this
// much further, so that no nick is lost when a cut's ends are rounded, which moves them by up to
// 0.71. The rest is to spare, and makes Regular's reach a round four pixels.
const spare_reach = 1.4

fn in_reaches(offset: Vector, blade: Blade) -> Vector {
  form.in_radii(offset, blade.radius + spare_reach)
}

fn distance(a: Vector, b: Vector) -> F64 { (a - b).length() }
