// Brings the picture into line with what the person has asked for, one frame at a time.
import ./calendar { Day, day_of, portrait_days }
import ./days { day_length }
import ./easel { Easel }
import ./face { Cut }
import ./portraits
import ./pumpkin { Pumpkin }
import ./scraps { Scrap, let_fall }
import ./wobble { Flick, Prod }

const seconds_to_trace = 1.6

// What the page's controls ask for.
pub data Wish {
  cuts: List<Cut>,
  is_cutting: Bool,
  is_traced: Bool,
  day: Day,
  prod: Prod?,
  flick: Flick,
  flick_count: Int,
  canvas_width: F64,
}

pub unique type Performance {
  pumpkin: Pumpkin,
  easel: Easel,
  carved: List<Cut> = [],
  scraps: List<Scrap> = [],
  // In days from Halloween. It follows the day that's wished for, so that the shape changes
  // smoothly.
  moment: F64 = 0.0,
  flick_count: Int = 0,
  portraits_taken: Int = 0,
  canvas_width: F64 = 0.0,
}
  // The pumpkin has had just these cuts, with none left over from an earlier face.
  claim @pumpkin.cuts() == @carved

pub fn Performance.new() -> Performance {
  pumpkin = Pumpkin()
  easel = Easel(pumpkin.fresh_pixels())
  Performance { pumpkin, easel }
}

// Returns whether anything is still moving.
pub fn Performance.play_frame(edit self, wish: Wish, seconds: F64) -> Bool {
  claim wish.cuts.starts_with(@carved)

  // It only comes to rest with all of the face cut, and on the day that's wished for.
  claim if not result {
    @carved == wish.cuts and @moment == F64(wish.day) and @pumpkin.is_still()
  }

  // What it leaves on the canvas then is that day's saved look.
  claim Easel.paint.calls.size == 1
  claim if not result {
    any Easel.paint(_, look, scraps) returned _ {
      @pumpkin.looks_on(wish.day, look) and scraps.is_empty()
    }
  }

  if wish.canvas_width != @canvas_width {
    @canvas_width = wish.canvas_width
    @easel.resize(@canvas_width)
  }

  let_fall(edit @scraps, seconds)
  @carve(wish, seconds)
  if wish.flick_count != @flick_count {
    @flick_count = wish.flick_count
    @pumpkin.flick(wish.flick)
  }

  is_wobbling = @pumpkin.advance(wish.prod, seconds)
  @moment = glide(@moment, F64(wish.day), seconds)
  @easel.paint(@pumpkin.show(@moment), @scraps)
  days.set_pictured(day_of(@moment))
  if not wish.is_cutting and @carved.size == wish.cuts.size { @take_portraits() }
  portraits.show_taken(@portraits_taken)
  is_wobbling or not @scraps.is_empty() or @carved.size < wish.cuts.size or @moment != F64(wish.day)
}

fn Performance.take_portraits(edit self) {
  // What's painted in a day's frame is that day's saved look.
  claim before Easel.paint_portrait(_, pen, look) {
    last portraits.pen_for(day) returned its_pen
      and identical(pen, its_pen)
      and (old self).pumpkin.looks_on(day, look)
  }

  while portrait_days.get(@portraits_taken) is some(day) and F64(day) <= @moment {
    @easel.paint_portrait(portraits.pen_for(day), @pumpkin.portrait(day))
    @portraits_taken += 1
  }
}

// Going forward it takes at most a day at a time, since each new day takes a while to work out.
fn glide(from: F64, to: F64, seconds: F64) -> F64 {
  distance = (to - from).abs()
  step = max(1000.0 / F64(day_length.ms()), 9.0 * (distance - 1.0)) * seconds
  if to < from { max(from - 2.0 * step, to) } else { min(from + min(step, 1.0), to) }
}

fn Performance.carve(edit self, wish: Wish, seconds: F64) {
  claim wish.cuts.starts_with(@carved)

  // Any change to the face starts the month again, along with its portraits.
  claim if wish.cuts != old @carved { @moment == 0.0 and @portraits_taken == 0 }

  // No piece of an old pumpkin goes on falling over a new one.
  claim if not wish.cuts.starts_with(old @carved) { @scraps.size == Scrap.new.calls.size }

  if wish.cuts == @carved { return }
  @moment = 0.0
  @portraits_taken = 0
  is_new_pumpkin = not wish.cuts.starts_with(@carved)
  if is_new_pumpkin {
    @pumpkin.keep_first(0)
    @carved.clear()
    @scraps.clear()
  }

  waiting = wish.cuts[@carved.size..]
  share =
    (F64(wish.cuts.size) * seconds / seconds_to_trace).ceil().to_int_clamped(1, Int.max_value())
  next = if wish.is_traced and wish.day == 0 {
    waiting[..min(share, waiting.size)]
  } else {
    waiting
  }

  pieces = @pumpkin.carve(next)
  @carved.extend(next)

  // Undo recarves the rest of the face, whose pieces have been seen to fall already.
  if wish.is_traced or not is_new_pumpkin { @scraps.append(pieces.map(piece => Scrap(piece))) }
}
