// Pieces that have been cut free, as they tip out and tumble off the porch.
import browser
import ./brush { Pen, draw_rind, path_of, pumpkin_corner }
import ./calendar { Day }
import ./form
import ./outline { Piece }
import ./vector { Vector }

// In pixels a second, each second.
const gravity = 1500.0

// By now even the largest piece is out of the picture.
const seconds_to_fall = 1.3

// `rind` holds the picture of the rind that it was cut from.
pub type Scrap {
  path: Path2D,
  middle: Vector,
  rind: Pen,
  pub readonly day: Day,
  seconds: F64 = 0.0,
}

pub fn Scrap.new(piece: Piece, rind: Pen, day: Day) -> Scrap {
  Scrap { path: path_of([piece.edge] + piece.holes), middle: piece.edge.middle(), rind, day }
}

pub fn let_fall(edit scraps: List<Scrap>, seconds: F64) {
  for edit scrap in scraps { scrap.seconds += seconds }
  scraps.retain(scrap => scrap.seconds < seconds_to_fall)
}

pub fn Scrap.paint(self, pen: Pen) {
  outward = (@middle.x - form.center.x) / form.radii.x + 0.15
  place = pumpkin_corner
    + @middle
    + Vector { x: outward * 150.0, y: gravity / 2.0 * @seconds - 70.0 } * @seconds

  // The flesh is drawn first, as a few copies that stand out behind the rind.
  for depth in reverse 0..8 {
    pen.save()
    pen.translate(place.x, place.y - F64(depth) * min(@seconds * 8.0, 2.0))
    pen.rotate(outward * 3.0 * @seconds * @seconds)
    pen.scale(1.0 + 0.3 * @seconds, 1.0 - 0.25 * @seconds)
    pen.translate(-@middle.x, -@middle.y)
    if depth > 0 {
      pen.fill_style = "#f5b04a"
      pen.fill(@path)
    } else {
      pen.stroke_style = "#7a2404"
      pen.line_width = 2.5
      pen.stroke(@path)
      pen.clip(@path)
      draw_rind(pen, @rind)
    }

    pen.restore()
  }
}
