// One face's November. A day is worked out when it's first reached, and saved in the diary.
import ./air { Depth, is_depth_of, reach, squared_distance }
import ./calendar { Day }
import ./carving { Carving, uncut }
import ./diary { Diary, keeps_days, keeps_days_before }
import ./entry { Entry }
import ./face { Cut, earlier_days_are_left_alone, first_day_of, made_before, made_on }
import ./flesh { Flesh }
import ./grid { Sample }
import ./mesh { Shape }
import ./outline { Piece }
import ./shell { Mask, is_attached }
import ./softness { Exposure, nearer_the_air_is_softer, nothing_is_firmer_than_sealed, softness }
import ./surface { Surface }
import ./vector { Vector }
import ./wobble { Flick, Prod, Wobble }

part proofs/month

pub type Month {
  // The cuts of every day, in the order that they were made.
  pub readonly cuts: List<Cut>,
  pub readonly diary: Diary<Entry>,
  pub readonly today: Day = 0,
  wobble: Wobble? = none,
}
  claim @today <= @diary.latest_day()
  // Each saved day follows from the day before and its own cuts. So no prod leaves a mark on it,
  // and nor does a cut of a later day.
  claim identical(@diary.entries[0], Entry.halloween(@diary.entries[0].carving.value))
  claim @diary.entries[0].is_fresh() and @diary.entries[0].carving.cuts == made_on(@cuts, 0)
  claim every day in 1..@diary.entries.size {
    @diary.entries[day].follows(@diary.entries[day - 1], day, made_on(@cuts, day))
  }
  // A wobble has today's softness, and comes to rest in today's saved shape.
  claim if @wobble is some(wobble) {
    @diary.entries[@today].evening.flesh.bends_as(wobble.body.panels, @today)
      and identical(wobble.rest, @diary.entries[@today].evening.shape)
  }
  // Only a change to the cuts alters a day that has been saved.
  claim every method except [carve, keep_first] {
    @cuts == old @cuts and keeps_days((old self).diary.entries, @diary.entries)
  }
  claim every method except [turn_to] { @today == old @today }

spec fn Month.flesh_on(self, day: Day) -> Mask { @diary.entries[day].carving.shell.flesh }

// What a sample's softness goes by on a day, in the sag, in a wobble and in the rind.
spec fn Month.exposure_on(self, day: Day, sample: Sample) -> Exposure {
  @diary.entries[day].evening.flesh.exposures[sample]
}

// Each day has exactly the flesh that its own cuts and those of earlier days leave joined to the
// rim.
pub proof fn free_pieces_have_fallen(month: Month, day: Day, sample: Sample) {
  require day <= month.diary.latest_day()
  claim month.flesh_on(day)[sample] == is_attached(uncut(made_before(month.cuts, day + 1)), sample)

  has_cuts_so_far(month, day)
  more_cuts_leave_less(
    month.diary.entries[day].carving.cuts,
    made_before(month.cuts, day + 1),
    sample,
  )
  more_cuts_leave_less(
    made_before(month.cuts, day + 1),
    month.diary.entries[day].carving.cuts,
    sample,
  )
}

// Flesh is at least as soft as any day's opening would make it alone.
pub proof fn every_opening_softens(
  month: Month,
  day: Day,
  sample: Sample,
  since: Day,
  air: Sample,
) {
  require since <= day <= month.diary.latest_day() and not month.flesh_on(since)[air]

  spec depth = min(squared_distance(sample, air), reach * reach)
  claim softness(month.exposure_on(day, sample), day) >= softness(Exposure { depth, since }, day)

  if since < day or since == 0 {
    air_has_got_in(month, day, sample, since, air, day)
  } else {
    nothing_is_firmer_than_sealed(month.exposure_on(day, sample), Exposure { depth, since }, day)
  }
}

// And it's no softer, since it goes by its true distance from the air of some day so far.
pub proof fn only_openings_soften(month: Month, day: Day, sample: Sample) {
  require day <= month.diary.latest_day()

  spec exposure = month.exposure_on(day, sample)
  claim exposure.since <= day
    and is_depth_of(month.flesh_on(exposure.since), sample, exposure.depth)

  if day > 0 { only_openings_soften(month, day - 1, sample) }
}

// More cuts, on whatever days, never make any flesh firmer on any day.
pub proof fn no_cut_makes_flesh_firmer(before: Month, after: Month, day: Day, sample: Sample) {
  require every cut in before.cuts { after.cuts.has(cut) }
  require day <= before.diary.latest_day(), day <= after.diary.latest_day()
  claim softness(after.exposure_on(day, sample), day)
    >= softness(before.exposure_on(day, sample), day)

  exposure = before.exposure_on(day, sample)
  only_openings_soften(before, day, sample)

  // The air that it went by is still air, unless it was out of reach of any.
  if exposure.depth < reach * reach {
    prove every air: Sample {
      if not before.flesh_on(exposure.since)[air]
          and exposure.depth == squared_distance(sample, air) {
        softness(after.exposure_on(day, sample), day) >= softness(exposure, day)
      }
    } by {
      air_stays_air(before, after, exposure.since, air)
      every_opening_softens(after, day, sample, exposure.since, air)
    }
  }
}

// The same carvings always have the same days, so they can be worked out afresh after a reload.
pub proof fn days_follow_from_the_carvings(a: Month, b: Month, day: Day) {
  require day <= a.diary.latest_day(), day <= b.diary.latest_day()
  require every it in 0..=day {
    identical(a.diary.entries[it].carving, b.diary.entries[it].carving)
      and made_on(a.cuts, it) == made_on(b.cuts, it)
  }

  claim identical(a.diary.entries[day].evening, b.diary.entries[day].evening)

  if day > 0 { days_follow_from_the_carvings(a, b, day - 1) }
}

pub fn Month.new(halloween: Carving, take cuts: List<Cut>) -> Month {
  proved require halloween.cuts == made_on(cuts, 0)
  claim identical(result.diary.entries[0].carving.value, halloween) and result.cuts == old cuts
  claim result.today == 0 and result.is_still()

  Month { cuts, diary: Diary<Entry>.new(Entry.halloween(halloween)) }
}

// Today's, in the diary.
pub fn Month.entry(self) -> read Entry { @diary.entries[@today] }

pub fn Month.flesh(self) -> read Flesh { @entry().evening.flesh.value }

// Today's cuts move no flesh, so the morning's surface does for all of them.
pub fn Month.surface(self) -> Surface {
  if @today == 0 { return :fresh }
  Surface.in_november(@today, @entry().morning.flesh.mesh, @entry().morning.shape)
}

pub fn Month.turn_to(edit self, day: Day) {
  claim @today == day
  claim if day < old @today {
    identical(@shape(), (old self).diary.entries[day].evening.shape)
  }

  claim if day < old @today or old @is_still() { @is_still() }

  while @diary.latest_day() < day {
    next = @diary.latest_day() + 1
    var entry = @diary.entries[next - 1].next(next)
    _ = entry.cut(made_on(@cuts, next))
    @diary.save_next_day(entry)
  }

  // A wobble carries on while the days pass, but doesn't follow anyone back.
  earlier = @wobble.take()
  (from, to) = (@diary.entries[@today].evening, @diary.entries[day].evening)
  if day >= @today and earlier is some(wobble) {
    var later = Wobble(to.flesh.value, day, to.shape)
    later.take_over(wobble, from.flesh.mesh, to.flesh.mesh)
    @wobble = later
  }

  @today = day
}

// Adds cuts to today or to later days in November, and returns whatever falls out today.
pub fn Month.carve(edit self, cuts: [Cut]) -> List<Piece> {
  proved require first_day_of(cuts) >= max(@today, 1)
  claim @cuts == old @cuts + cuts
  claim keeps_days_before(first_day_of(cuts), (old self).diary.entries, @diary.entries)
  claim @flesh().exposures == (old self).flesh().exposures

  spec earlier = @cuts
  first = first_day_of(cuts)
  if first > @today {
    @diary.forget_from(first)
    @cuts.extend(cuts)
    proof earlier_days_are_left_alone(earlier, cuts, @cuts)
    return []
  }

  var entry = copy @entry()
  pieces = entry.cut(made_on(cuts, first))
  @wobble = none
  @diary.forget_from(first)
  @diary.save_next_day(entry)
  @cuts.extend(cuts)
  proof earlier_days_are_left_alone(earlier, cuts, @cuts)
  pieces
}

// Takes back all but so many of the cuts. Those that go have to be of days after today.
pub fn Month.keep_first(edit self, count: Size) {
  proved require count <= @cuts.size and first_day_of(@cuts[count..]) > @today
  claim @cuts == (old @cuts)[..count]
  claim keeps_days_before(
    first_day_of((old @cuts)[count..]),
    (old self).diary.entries,
    @diary.entries,
  )

  proof earlier_days_are_left_alone(@cuts[..count], @cuts[count..], @cuts)
  @diary.forget_from(first_day_of(@cuts[count..]))
  @cuts.truncate(count)
}

pub fn Month.flick(edit self, flick: Flick) {
  claim before Wobble.flick(_, _) { (old self).has_flesh_near(flick.at) }

  if not @has_flesh_near(flick.at) { return }
  @stir()
  if edit @wobble is some(wobble) { wobble.flick(flick) }
}

// Lets some seconds go by, with a finger on the pumpkin or without.
pub fn Month.advance(edit self, prod: Prod?, seconds: F64) {
  // A wobble feels a finger that's on the flesh, and no other.
  claim before Wobble.advance(_, _, felt, _) {
    identical(felt, if prod is some(it) and (old self).has_flesh_near(it.at) { prod } else { none })
  }

  touch = if prod is some(finger) and @has_flesh_near(finger.at) { prod } else { none }
  if touch is not none { @stir() }
  if edit @wobble is some(wobble) {
    wobble.advance(@diary.entries[@today].evening.flesh.value, touch, seconds)
    if wobble.is_over() { @wobble = none }
  }
}

pub fn Month.hold_still(edit self) { @wobble = none }

fn Month.stir(edit self) {
  if @is_still() { @wobble = Wobble(@flesh(), @today, @entry().evening.shape) }
}

fn Month.has_flesh_near(self, at: Vector) -> Bool {
  @entry().evening.shape.any(node => (node - at).length() < 30.0)
}

pub fn Month.is_still(self) -> Bool { @wobble is none }

pub fn Month.shape(self) -> Shape {
  claim if @is_still() { identical(result, @entry().evening.shape) }

  if @wobble is some(wobble) { wobble.shape() } else { @entry().evening.shape }
}

// The shape on the way from yesterday to today, which is still `lag` of a day off.
pub fn Month.shape_before(self, lag: F64) -> Shape {
  claim if lag == 0.0 { identical(result, @shape()) }

  var shape = @shape()
  if lag == 0.0 or @today == 0 { return shape }
  (before, today) = (@diary.entries[@today - 1].evening, @entry().evening.shape)
  yesterday = before.flesh.mesh.hand_on(before.shape, @flesh().mesh)
  for node, edit place in shape { place += (yesterday[node] - today[node]) * lag }
  shape
}

// The same, as it would be at rest without today's cuts.
pub fn Month.morning_before(self, lag: F64) -> Shape {
  var shape = copy @entry().morning.shape
  yesterday = @diary.entries[@today - 1].evening.shape
  for node, edit place in shape { place += (yesterday[node] - place) * lag }
  shape
}
