// Small helpers for painting on a canvas.
import browser
import math { tau }
import ./color { Color }
import ./form
import ./outline { Outline }
import ./vector { Vector, ramp }

pub type Pen = CanvasRenderingContext2D

// The size of the whole picture, and where the pumpkin's top left corner is in it.
pub const scene_width = 840.0
pub const scene_height = 680.0
pub const pumpkin_corner = Vector { x: 105.0, y: 92.0 }

// A canvas that isn't on the page.
pub fn spare_pen(width: Int, height: Int) -> Pen {
  canvas = document.create_element("canvas")
  canvas.width = width
  canvas.height = height
  pen_of(canvas)
}

pub fn pen_of(canvas: HTMLCanvasElement) -> Pen {
  canvas.get_context("2d") else panic("a canvas has a 2D context")
}

// Fills the whole canvas from an image of the same size, which has four bytes for each pixel.
pub fn put_pixels(pen: Pen, pixels: [u8]) {
  pen.put_image_data(ImageData(pixels, pen.canvas.width), 0, 0)
}

// A warped rind has a margin all round it, and a fresh one has none.
pub fn draw_rind(pen: Pen, rind: Pen) {
  pen.draw_image(
    rind.canvas,
    (form.width - rind.canvas.width) / 2,
    (form.height - rind.canvas.height) / 2,
  )
}

// Clears the canvas, and scales it so that the scene fills it.
pub fn start_scene(pen: Pen) {
  pen.reset_transform()
  pen.clear_rect(0, 0, pen.canvas.width, pen.canvas.height)
  pen.scale(F64(pen.canvas.width) / scene_width, F64(pen.canvas.height) / scene_height)
}

pub fn path_of(outlines: [Outline]) -> Path2D {
  path = Path2D()
  for outline in outlines {
    for i, point in outline.points {
      if i == 0 { path.move_to(point.x, point.y) } else { path.line_to(point.x, point.y) }
    }

    path.close_path()
  }

  path
}

pub fn fill_oval(pen: Pen, x: F64, y: F64, half_width: F64, half_height: F64) {
  pen.begin_path()
  pen.ellipse(x, y, half_width, half_height, 0, 0, tau)
  pen.fill()
}

// An oval that fades away smoothly toward its edge.
pub fn fill_haze(pen: Pen, middle: Vector, radii: Vector, color: Color, alpha: F64) {
  gradient = pen.create_radial_gradient(0, 0, 0, 0, 0, 1)
  for stop in [0.0, 0.25, 0.5, 0.75, 1.0] {
    gradient.add_color_stop(stop, color.css(alpha * ramp(stop, 1.0, 0.0)))
  }

  pen.save()
  pen.translate(middle.x, middle.y)
  pen.scale(radii.x, radii.y)
  pen.fill_style = gradient
  fill_oval(pen, 0.0, 0.0, 1.0, 1.0)
  pen.restore()
}

// Spreads some colors evenly along a gradient.
pub fn with_stops(gradient: CanvasGradient, colors: [Str]) -> CanvasGradient {
  for i, color in colors {
    gradient.add_color_stop(F64(i) / F64(colors.size - 1), color)
  }

  gradient
}
