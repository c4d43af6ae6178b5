part of carving

spec fn is_in_box(sample: Sample, box: (Sample, Sample)) -> Bool {
  column_of(box.0) <= column_of(sample) <= column_of(box.1)
    and row_of(box.0) <= row_of(sample) <= row_of(box.1)
}

// The knife touches nothing outside the box round its cut, even with rounding.
proof fn box_covers_cut(cut: Cut, sample: Sample) {
  require touches(cut, sample)
  claim is_in_box(sample, box_around(cut))

  (from, to, place) = (cut.from.place(), cut.to.place(), place_of(sample))
  prove is_on_grid(from) and is_on_grid(to) and is_on_grid(place)
  near_segment(place, from, to, cut.blade)
  room = cut.blade.radius + 2.0 * form.spacing
  comes_no_later(Vector { x: min(from.x, to.x) - room, y: min(from.y, to.y) - room }, sample)
  comes_no_sooner(Vector { x: max(from.x, to.x) + room, y: max(from.y, to.y) + room }, sample)
}

spec fn is_on_grid(place: Vector) -> Bool { 0.0 <= place.x <= 630.0 and 0.0 <= place.y <= 540.0 }

spec fn is_about_between(value: F64, a: F64, b: F64, slack: F64) -> Bool {
  min(a, b) - slack <= value <= max(a, b) + slack
}

proof fn near_segment(place: Vector, from: Vector, to: Vector, blade: Blade) {
  require is_on_grid(place), is_on_grid(from), is_on_grid(to)
  require place.distance_to_segment(from, to) < blade.radius
  claim is_about_between(place.x, from.x, to.x, blade.radius + 1.5)
  claim is_about_between(place.y, from.y, to.y, blade.radius + 1.5)

  span = to - from
  if span.length() == 0.0 {
    is_short(place - from, blade)
  } else {
    share = ((place - from).along(span) / span.along(span)).clamp(0.0, 1.0)
    prove 0.0 <= share <= 1.0
    stays_between(from.x, to.x, share)
    stays_between(from.y, to.y, share)
    is_short(place - (from + span * share), blade)
  }
}

proof fn stays_between(a: F64, b: F64, share: F64) {
  require 0.0 <= a <= 630.0, 0.0 <= b <= 630.0, 0.0 <= share <= 1.0
  claim is_about_between(a + (b - a) * share, a, b, 0.1)
}

proof fn is_short(offset: Vector, blade: Blade) {
  require offset.x.abs() <= 1000.0, offset.y.abs() <= 1000.0, offset.length() < blade.radius
  claim offset.x.abs() <= blade.radius + 0.5 and offset.y.abs() <= blade.radius + 0.5
}

proof fn comes_no_later(corner: Vector, sample: Sample) {
  require -20.0 <= corner.x <= place_of(sample).x - 3.0,
    -20.0 <= corner.y <= place_of(sample).y - 3.0
  claim column_of(sample_under(corner)) <= column_of(sample)
  claim row_of(sample_under(corner)) <= row_of(sample)
}

proof fn comes_no_sooner(corner: Vector, sample: Sample) {
  require place_of(sample).x + 3.0 <= corner.x <= 700.0,
    place_of(sample).y + 3.0 <= corner.y <= 700.0
  claim column_of(sample_under(corner)) >= column_of(sample)
  claim row_of(sample_under(corner)) >= row_of(sample)
}
