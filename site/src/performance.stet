// Brings the picture into line with what the person has asked for, one frame at a time.
import ./easel { Easel }
import ./face { Cut }
import ./pumpkin { Pumpkin }
import ./scraps { Scrap, let_fall }

const seconds_to_trace = 1.6

// What the page's controls ask for.
pub data Wish { cuts: List<Cut>, is_traced: Bool, canvas_width: F64 }

pub unique type Performance {
  pumpkin: Pumpkin,
  easel: Easel,
  carved: List<Cut> = [],
  scraps: List<Scrap> = [],
  canvas_width: F64 = 0.0,
}

pub fn Performance.new() -> Performance {
  pumpkin = Pumpkin()
  easel = Easel(pumpkin.fresh_pixels())
  Performance { pumpkin, easel }
}

// Returns whether anything is still moving.
pub fn Performance.play_frame(edit self, wish: Wish, seconds: F64) -> Bool {
  if wish.canvas_width != @canvas_width {
    @canvas_width = wish.canvas_width
    @easel.resize(@canvas_width)
  }

  let_fall(edit @scraps, seconds)
  @carve(wish, seconds)
  @easel.paint(@pumpkin.look(), @scraps)
  not @scraps.is_empty() or @carved.size < wish.cuts.size
}

fn Performance.carve(edit self, wish: Wish, seconds: F64) {
  if wish.cuts == @carved { return }
  is_new_pumpkin = not wish.cuts.starts_with(@carved)
  if is_new_pumpkin {
    @pumpkin.start_over()
    @carved.clear()
    @scraps.clear()
  }

  waiting = wish.cuts[@carved.size..]
  share =
    (F64(wish.cuts.size) * seconds / seconds_to_trace).ceil().to_int_clamped(1, Int.max_value())
  next = if wish.is_traced { waiting[..min(share, waiting.size)] } else { waiting }
  pieces = @pumpkin.carve(next)
  @carved.extend(next)

  // Undo recarves the rest of the face, whose pieces have been seen to fall already.
  if wish.is_traced or not is_new_pumpkin { @scraps.append(pieces.map(piece => Scrap(piece))) }
}
