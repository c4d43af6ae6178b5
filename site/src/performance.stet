// Brings the picture into line with what the person has asked for, one frame at a time.
import ./easel { Easel }
import ./face { Cut }
import ./pumpkin { Pumpkin }
import ./scraps { Scrap, let_fall }

// What the page's controls ask for.
pub data Wish { cuts: List<Cut>, canvas_width: F64 }

pub unique type Performance {
  pumpkin: Pumpkin,
  easel: Easel,
  carved: List<Cut> = [],
  scraps: List<Scrap> = [],
  canvas_width: F64 = 0.0,
}

pub fn Performance.new() -> Performance {
  pumpkin = Pumpkin()
  easel = Easel(pumpkin.fresh_pixels())
  Performance { pumpkin, easel }
}

// Returns whether anything is still moving.
pub fn Performance.play_frame(edit self, wish: Wish, seconds: F64) -> Bool {
  if wish.canvas_width != @canvas_width {
    @canvas_width = wish.canvas_width
    @easel.resize(@canvas_width)
  }

  let_fall(edit @scraps, seconds)
  @carve(wish)
  @easel.paint(@pumpkin.look(), @scraps)
  not @scraps.is_empty()
}

fn Performance.carve(edit self, wish: Wish) {
  if wish.cuts == @carved { return }
  @scraps.append(@pumpkin.carve(wish.cuts[@carved.size..]).map(piece => Scrap(piece)))
  @carved = wish.cuts
}
