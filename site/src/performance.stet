// Brings the picture into line with what the person has asked for, one frame at a time.
import ./calendar { Day, day_of, last_day, portrait_days }
import ./change { Change, Loss }
import ./days { day_length }
import ./easel { Easel }
import ./face { Cut, first_day_of, made_on }
import ./outline { Piece }
import ./portraits
import ./pumpkin { Pumpkin }
import ./scraps { Scrap, let_fall }
import ./stage
import ./surface_cache
import ./wobble { Flick, Prod }

part proofs/performance

const seconds_to_trace = 1.6

// What the page's controls ask for.
pub data Wish {
  cuts: List<Cut>,
  pumpkin_count: Int,
  is_cutting: Bool,
  is_traced: Bool,
  day: Day,
  prod: Prod?,
  flick: Flick,
  flick_count: Int,
  holds_still: Bool,
  canvas_width: F64,
}

pub unique type Performance {
  pumpkin: Pumpkin,
  easel: Easel,
  carved: List<Cut> = [],
  pumpkin_count: Int = 0,
  scraps: List<Scrap> = [],
  // In days from Halloween. It follows the day that's wished for, so that the shape changes
  // smoothly.
  moment: F64 = 0.0,
  flick_count: Int = 0,
  portraits_taken: Int = 0,
  // The day that `surface_cache` was last filled for, until a change to the face makes that stale.
  cached_day: Day? = none,
  canvas_width: F64 = 0.0,
}
  // The pumpkin has had just these cuts, with none left over from an earlier face.
  claim @pumpkin.cuts() == @carved

pub fn Performance.new() -> Performance {
  pumpkin = Pumpkin()
  easel = Easel(pumpkin.fresh_pixels())
  Performance { pumpkin, easel }
}

// Returns whether anything is still moving.
pub fn Performance.play_frame(edit self, wish: Wish, seconds: F64) -> Bool {
  claim wish.cuts.starts_with(@carved)

  // It only comes to rest with all of the face cut, and on the day that's wished for.
  claim if not result {
    @carved == wish.cuts and @moment == F64(wish.day) and @pumpkin.is_still()
  }

  // What it leaves on the canvas then is that day's saved look.
  claim Easel.paint.calls.size == 1
  claim if not result {
    any Easel.paint(_, look, scraps) returned _ {
      @pumpkin.looks_on(wish.day, look) and scraps.is_empty()
    }
  }

  if wish.canvas_width != @canvas_width {
    @canvas_width = wish.canvas_width
    @easel.resize(@canvas_width)
  }

  let_fall(edit @scraps, seconds)
  @carve(wish, seconds)
  if wish.flick_count != @flick_count {
    @flick_count = wish.flick_count
    @pumpkin.flick(wish.flick)
  }

  if wish.holds_still { @pumpkin.hold_still() }
  is_wobbling = @pumpkin.advance(wish.prod, seconds)

  // The knife cuts the day that's wished for, so that has to be what's under it.
  last_pictured = day_of(@moment)
  @moment = if wish.is_cutting { F64(wish.day) } else { glide(@moment, F64(wish.day), seconds) }
  look = @pumpkin.show(@moment)
  pictured = day_of(@moment)

  // A piece falls each time that its day comes, and is back in place before it.
  if pictured > last_pictured { @drop(@pumpkin.fallen()) }
  @scraps.retain(scrap => scrap.day <= pictured)
  @easel.paint(look, @scraps)
  stage.show_oval(look.oval)
  days.set_pictured(pictured)
  if wish.day > 0 and pictured == wish.day and @cached_day != wish.day {
    @cached_day = wish.day
    surface_cache.keep(@pumpkin.surface(), @carved)
  }

  if not wish.is_cutting and @carved.size == wish.cuts.size { @take_portraits() }
  portraits.show_taken(@portraits_taken)
  is_wobbling or not @scraps.is_empty() or @carved.size < wish.cuts.size or @moment != F64(wish.day)
}

fn Performance.take_portraits(edit self) {
  // What's painted in a day's frame is that day's saved look.
  claim before Easel.paint_portrait(_, pen, look) {
    last portraits.pen_for(day) returned its_pen
      and identical(pen, its_pen)
      and (old self).pumpkin.looks_on(day, look)
  }

  while portrait_days.get(@portraits_taken) is some(day) and F64(day) <= @moment {
    @easel.paint_portrait(portraits.pen_for(day), @pumpkin.portrait(day))
    @portraits_taken += 1
  }
}

// Going forward it takes at most a day at a time, since each new day takes a while to work out.
fn glide(from: F64, to: F64, seconds: F64) -> F64 {
  distance = (to - from).abs()
  step = max(1000.0 / F64(day_length.ms()), 9.0 * (distance - 1.0)) * seconds
  if to < from { max(from - 2.0 * step, to) } else { min(from + min(step, 1.0), to) }
}

// Brings the pumpkin's cuts toward those that are wished for.
fn Performance.carve(edit self, wish: Wish, seconds: F64) {
  claim wish.cuts.starts_with(@carved)

  // A change to the face starts the month again from its own day, along with the portraits. Those
  // of earlier days stay.
  claim every day: Day {
    if made_on(wish.cuts, day) != made_on(old @carved, day) {
      @moment <= F64(day) and @portraits_taken <= portraits_before(day)
    }
  }

  claim if wish.pumpkin_count == old @pumpkin_count and wish.cuts.starts_with(old @carved) {
    @portraits_taken
      >= min(old @portraits_taken, portraits_before(first_day_of(wish.cuts[old @carved.size..])))
  }

  // No piece of an old pumpkin goes on falling over a new one.
  claim if wish.pumpkin_count != old @pumpkin_count
      or not made_on(wish.cuts, 0).starts_with(made_on(old @carved, 0)) {
    @scraps.size == Scrap.new.calls.size
  }

  is_new_pumpkin = wish.pumpkin_count != @pumpkin_count
  if wish.cuts == @carved and not is_new_pumpkin { return }
  @pumpkin_count = wish.pumpkin_count
  change = Change.between(@carved, wish.cuts, is_new_pumpkin)
  @start_again_from(change.first_day)
  prove every day: Day {
    if change.first_day <= day {
      @moment <= F64(day) and @portraits_taken <= portraits_before(day)
    }
  } by {
    later_days_come_after(@moment, change.first_day, day)
  }

  if change.loss is some(loss) { @take_back(loss) }
  pieces = @add_cuts(wish.cuts_due(@carved.size, seconds))

  // Undo recarves the rest of the face, whose pieces have been seen to fall already.
  if wish.is_traced or not change.takes_cuts_back { @drop(pieces) }
}

fn Performance.take_back(edit self, loss: Loss) {
  @pumpkin.keep_first(loss.kept)
  @carved.truncate(loss.kept)
  @scraps.retain(scrap => scrap.day < loss.day)
}

// The cuts to make in this frame, once so many have been made. A stencil is traced a few at a time,
// for as long as it's Halloween.
fn Wish.cuts_due(self, made: Size, seconds: F64) -> [Cut] {
  waiting = @cuts[made..]
  if not @is_traced or @day > 0 { return waiting }
  share = (F64(@cuts.size) * seconds / seconds_to_trace).ceil().to_int_clamped(1, Int.max_value())
  waiting[..min(share, waiting.size)]
}

// Returns whatever falls out.
fn Performance.add_cuts(edit self, cuts: [Cut]) -> List<Piece> {
  @carved.extend(cuts)
  @pumpkin.carve(cuts)
}

fn Performance.drop(edit self, pieces: [Piece]) {
  claim @scraps.size == old @scraps.size + Scrap.new.calls.size

  if pieces.is_empty() { return }
  debris = @pumpkin.debris(pieces, @moment)
  (rind, day) = (@easel.keep_rind(debris), day_of(@moment))
  @scraps.append(debris.pieces.map(piece => Scrap(piece, rind, day)))
}

fn Performance.start_again_from(edit self, day: Int) {
  require 0 <= day <= last_day + 1
  claim @moment <= F64(day) and @portraits_taken == min(old @portraits_taken, portraits_before(day))

  if not (@moment <= F64(day)) { @moment = F64(day) }
  @portraits_taken = min(@portraits_taken, portraits_before(day))
  if @cached_day is some(cached) and day < cached { @cached_day = none }
}

fn portraits_before(day: Int) -> Int { portrait_days.count(it => it < day) }
