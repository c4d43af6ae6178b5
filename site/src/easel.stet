// The canvases that the scene is painted on. They're stacked, so that each is only painted when it
// changes, and so that the style sheet can make the glow flicker.
import browser
import ./brush { Pen, pen_of, put_pixels, spare_pen, start_scene }
import ./form
import ./lantern
import ./look { Debris, Look }
import ./scenery { paint_scenery }
import ./scraps { Scrap }
import ./warp

pub type Easel {
  scenery: Pen,
  lantern: Pen,
  glow: Pen,
  fresh_rind: Pen,
  warped_rind: Pen,
  // The age that the scenery was last painted for.
  scenery_age: F64? = none,
}

pub fn Easel.new(fresh_pixels: [u8]) -> Easel {
  fresh_rind = spare_pen(form.width, form.height)
  put_pixels(fresh_rind, fresh_pixels)
  Easel {
    scenery: pen_of(document.element("canvas#scenery")),
    lantern: pen_of(document.element("canvas#lantern")),
    glow: pen_of(document.element("canvas#glow")),
    fresh_rind,
    warped_rind: spare_pen(warp.width, warp.height),
  }
}

// `width` is in the screen's own pixels. This wipes the canvases.
pub fn Easel.resize(edit self, width: F64) {
  for pen in [@scenery, @lantern] {
    pen.canvas.width = width.round()
    pen.canvas.height = (width * brush.scene_height / brush.scene_width).round()
  }

  @scenery_age = none
}

pub fn Easel.paint(edit self, look: Look, scraps: [Scrap]) {
  if @scenery_age != look.age {
    @scenery_age = look.age
    start_scene(@scenery)
    paint_scenery(@scenery, look.age)
  }

  start_scene(@lantern)
  lantern.paint_lantern(@lantern, look, @rind_for(look))
  for scrap in scraps { scrap.paint(@lantern) }
  start_scene(@glow)
  lantern.paint_glow(@glow, look)
}

// Paints all the layers on one canvas.
pub fn Easel.paint_portrait(self, pen: Pen, look: Look) {
  start_scene(pen)
  paint_scenery(pen, look.age)
  lantern.paint_lantern(pen, look, @rind_for(look))
  pen.global_composite_operation = :screen
  lantern.paint_glow(pen, look)
  pen.global_composite_operation = :source_over
}

fn Easel.rind_for(self, look: Look) -> Pen {
  pixels = look.pixels else return @fresh_rind
  put_pixels(@warped_rind, pixels)
  @warped_rind
}

// Falling pieces keep the rind that they had, while the pumpkin's goes on changing.
pub fn Easel.keep_rind(self, debris: Debris) -> Pen {
  pixels = debris.pixels else return @fresh_rind
  rind = spare_pen(warp.width, warp.height)
  put_pixels(rind, pixels)
  rind
}

// The picture as it is now, with its layers merged.
pub fn flattened() -> HTMLCanvasElement {
  scenery = document.element("canvas#scenery")
  pen = spare_pen(scenery.width, scenery.height)
  pen.draw_image(scenery, 0, 0)
  pen.draw_image(document.element("canvas#lantern"), 0, 0)
  pen.global_composite_operation = :screen
  pen.draw_image(document.element("canvas#glow"), 0, 0, scenery.width, scenery.height)
  pen.canvas
}
