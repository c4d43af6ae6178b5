// Paints the pumpkin: the candlelit inside, the walls of the cuts, the rind and the stem.
import browser
import math { tau }
import ./brush { Pen, draw_rind, fill_haze, fill_oval, path_of, pumpkin_corner, with_stops }
import ./calendar { Day, last_day }
import ./color { Color, rgb }
import ./form
import ./look { Look }
import ./outline { Outline }
import ./vector { Vector, mix, ramp }

const shadow = rgb(10.0, 3.0, 6.0)
const flame = Vector { x: 315.0, y: 392.0 }

// The walls of the cuts are copies of the shell, each a little further toward this point.
const vanishing_point = Vector { x: 315.0, y: 130.0 }
const wall_layers = 10
const strip_width = 4.0

// `rind` holds the picture of the rind.
pub fn paint_lantern(pen: Pen, look: Look, rind: Pen) {
  flesh = path_of([look.silhouette] + look.holes)
  holes = path_of(look.holes)
  pen.save()
  pen.translate(pumpkin_corner.x, pumpkin_corner.y)
  paint_shadow(pen, look.age)

  pen.save()
  pen.clip(holes)
  paint_inside(pen)
  paint_walls(pen, flesh, look)
  pen.restore()

  pen.save()
  pen.clip(flesh)
  draw_rind(pen, rind)
  pen.restore()

  pen.line_join = :round
  for day, edge in edges_by_day(look, look.holes) {
    age = age_since(day, look)
    pen.line_width = mix(1.4, 2.6, age)
    pen.stroke_style = rgb(122.0, 36.0, 4.0).toward(rgb(44.0, 20.0, 8.0), ramp(age, 0.0, 0.7)).css()
    pen.stroke(edge)
  }

  paint_stem(pen, look)
  pen.restore()
}

// Each edge browns in its own time, so they're gathered by the day on which that began. `holes`
// has a point for each of the look's.
fn edges_by_day(look: Look, holes: [Outline]) -> Map<Day, Path2D> {
  var edges = Map<Day, Path2D>()
  for hole, days in look.edge_days {
    points = holes[hole].points
    if days.all(day => day == days[0]) {
      edges.get_or_insert(days[0], Path2D()).add_path(path_of([holes[hole]]))
      continue
    }

    for i, day in days {
      if not edges.has(day) { edges[day] = Path2D() }
      (from, to) = (points[i], points[(i + 1) % points.size])
      if i == 0 or day != days[i - 1] { edges[day].move_to(from.x, from.y) }
      edges[day].line_to(to.x, to.y)
    }
  }

  edges
}

fn age_since(day: Day, look: Look) -> F64 { max(look.age - F64(day) / F64(last_day), 0.0) }

fn paint_shadow(pen: Pen, age: F64) {
  under = Vector { x: form.center.x + 14.0, y: form.ground - 8.0 }
  fill_haze(pen, under, Vector { x: 370.0 + 50.0 * age, y: 62.0 }, shadow, 0.95)
  fill_haze(pen, under, Vector { x: 270.0 + 90.0 * age, y: 36.0 }, shadow, 1.0)
}

fn paint_inside(pen: Pen) {
  light = pen.create_radial_gradient(flame.x, flame.y, 8, flame.x, flame.y - 30.0, 330)
  pen.fill_style = with_stops(light, ["#ffe98a", "#ffdc5e", "#ffcb3d", "#fdb226", "#f08c14"])
  pen.fill_rect(0, 0, form.width, form.height)

  // The ribs of the far wall show faintly.
  pen.stroke_style = "#e07a1026"
  pen.line_width = 9
  for rib in 0..6 {
    pen.begin_path()
    pen.ellipse(form.center.x, 290, 22 + 46 * rib, 230, 0, 0, tau)
    pen.stroke()
  }

  paint_candle(pen)
}

fn paint_candle(pen: Pen) {
  pen.fill_style = "#ffe9b4"
  pen.fill_rect(flame.x - 24.0, flame.y + 26.0, 48, 80)
  pen.fill_style = "#fff6d8"
  fill_oval(pen, flame.x, flame.y + 26.0, 24.0, 6.0)
  fill_haze(pen, flame, Vector { x: 70.0, y: 80.0 }, rgb(255.0, 246.0, 200.0), 1.0)
  pen.fill_style = "#fffef4"
  pen.begin_path()
  pen.move_to(flame.x, flame.y - 30.0)
  pen.bezier_curve_to(
    flame.x + 6.0,
    flame.y - 8.0,
    flame.x + 18.0,
    flame.y + 20.0,
    flame.x,
    flame.y + 22.0,
  )
  pen.bezier_curve_to(
    flame.x - 18.0,
    flame.y + 20.0,
    flame.x - 6.0,
    flame.y - 8.0,
    flame.x,
    flame.y - 30.0,
  )
  pen.fill()
}

fn paint_walls(pen: Pen, flesh: Path2D, look: Look) {
  // Only a strip of each layer shows, along its edges. Those of November's cuts are painted over.
  strips = if look.edge_days.any(days => days.any(day => day > 0)) {
    edges_by_day(look, look.holes.map(hole => hole.inset(strip_width / 2.0 - 0.5)))
  } else {
    Map<Day, Path2D>()
  }

  pen.line_width = strip_width
  pen.line_join = :round
  for layer in reverse 0..=wall_layers {
    depth = F64(layer) / F64(wall_layers)
    scale = mix(1.0, mix(0.935, 0.975, look.age), depth)
    pen.save()
    pen.translate(vanishing_point.x * (1.0 - scale), vanishing_point.y * (1.0 - scale))
    pen.scale(scale, scale)
    pen.fill_style = wall_color(look.age, depth).css()
    pen.fill(flesh)
    for day, strip in strips {
      if day == 0 { continue }
      pen.stroke_style = wall_color(age_since(day, look), depth).css()
      pen.stroke(strip)
    }

    pen.restore()
  }
}

fn wall_color(age: F64, depth: F64) -> Color {
  outer = rgb(255.0, 204.0, 96.0).toward(rgb(120.0, 52.0, 14.0), age)
  inner = rgb(238.0, 128.0, 18.0).toward(rgb(236.0, 122.0, 22.0), age)
  outer.toward(inner, depth)
}

fn paint_stem(pen: Pen, look: Look) {
  pen.save()
  pen.translate(look.stem_foot.x, look.stem_foot.y)
  fill_haze(pen, Vector { x: 10.0, y: 4.0 }, Vector { x: 70.0, y: 20.0 }, shadow, 0.6)

  // It dries out, and keels over as the crown caves in.
  pen.rotate(look.stem_tilt)
  pen.transform(1, 0, -0.4 * look.age * look.age, 1.0 - 0.2 * look.age, 0, 0)
  lit = rgb(139.0, 138.0, 66.0).toward(rgb(132.0, 102.0, 70.0), look.age)
  pen.fill_style = with_stops(pen.create_linear_gradient(-30, -30, 34, -10), [
    lit.css(),
    (lit * 0.6).css(),
    (lit * 0.25).css(),
  ])
  pen.fill(
    Path2D(
      "M-42 4Q-20-6-19-36Q-17-78 18-98L40-76Q17-62 18-34Q20-6 44 3Q28 5 22 12Q10 8 0 15Q-10 8-24 12Q-28 5-42 4Z"
    )
  )
  pen.line_width = 2
  pen.line_cap = :round
  pen.stroke_style = "#1a1a0877"
  pen.stroke(
    Path2D("M-22 9Q-10-8-10-36Q-8-72 24-91M0 12Q-2-10-1-36Q1-66 29-86M21 9Q8-8 9-34Q9-62 35-80")
  )
  pen.fill_style = "#b7a968"
  pen.begin_path()
  pen.ellipse(29, -87, 15.5, 6, 0.79, 0, tau)
  pen.fill()
  pen.restore()
}

// The light that spills from the holes. It's added to the rest of the picture.
pub fn paint_glow(pen: Pen, look: Look) {
  holes = path_of(look.holes)

  // The more that's open, the more light falls on the porch.
  openness = ramp(-look.holes.sum(hole => hole.area()), -4000.0, 34000.0)
  if not look.holes.is_empty() {
    spill = rgb(255.0, 130.0, 30.0)
    middle = pumpkin_corner + Vector { x: form.center.x, y: form.ground + 56.0 }
    fill_haze(pen, middle, Vector { x: 330.0, y: 52.0 }, spill, 0.45 * openness)
  }

  // Only the holes' blurred shadow is wanted, so the holes themselves are drawn off the canvas.
  // A shadow is measured in the canvas's own pixels.
  scale = F64(pen.canvas.width) / brush.scene_width
  pen.save()
  pen.translate(pumpkin_corner.x - brush.scene_width, pumpkin_corner.y)
  pen.shadow_offset_x = pen.canvas.width
  pen.fill_style = "black"
  for (blur, color) in [(70.0, "#ff5a0ab0"), (18.0, "#ff8a1e70")] {
    pen.shadow_blur = blur * scale
    pen.shadow_color = color
    pen.fill(holes)
  }

  pen.restore()
}
