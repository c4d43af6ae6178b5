// The canvases that the scene is painted on. They're stacked, so that each is only painted when it
// changes, and so that the style sheet can make the glow flicker.
import browser
import ./brush { Pen, pen_of, put_pixels, spare_pen, start_scene }
import ./form
import ./lantern
import ./look { Look }
import ./scraps { Scrap }
import ./warp

pub type Easel { lantern: Pen, glow: Pen, fresh_rind: Pen, warped_rind: Pen }

pub fn Easel.new(fresh_pixels: [u8]) -> Easel {
  fresh_rind = spare_pen(form.width, form.height)
  put_pixels(fresh_rind, fresh_pixels)
  Easel {
    lantern: pen_of(document.element("canvas#lantern")),
    glow: pen_of(document.element("canvas#glow")),
    fresh_rind,
    warped_rind: spare_pen(warp.width, warp.height),
  }
}

// `width` is in the screen's own pixels. This wipes the canvas.
pub fn Easel.resize(self, width: F64) {
  @lantern.canvas.width = width.round()
  @lantern.canvas.height = (width * brush.scene_height / brush.scene_width).round()
}

pub fn Easel.paint(self, look: Look, scraps: [Scrap]) {
  start_scene(@lantern)
  lantern.paint_lantern(@lantern, look, @rind_for(look))
  for scrap in scraps { scrap.paint(@lantern, @fresh_rind) }
  start_scene(@glow)
  lantern.paint_glow(@glow, look)
}

fn Easel.rind_for(self, look: Look) -> Pen {
  pixels = look.pixels else return @fresh_rind
  put_pixels(@warped_rind, pixels)
  @warped_rind
}
