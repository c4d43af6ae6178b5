// Paints what's behind the pumpkin. Over the month the moon goes through its phases, the tree drops
// its leaves on the porch, and the first snow comes. `age` runs from 0 to 1.
import browser
import math { pi, tau }
import ./brush { Pen, fill_haze, fill_oval, scene_height, scene_width, with_stops }
import ./color { rgb }
import ./noise { scatter }
import ./vector { Vector, mix, ramp }

const porch_edge = 500.0
const leaf_count = 150
const leaf_colors = ["#a8431c", "#c4691f", "#7d2f1a", "#b98a2a"]

pub fn paint_scenery(pen: Pen, age: F64) {
  paint_sky(pen, age)
  paint_moon(pen, age)
  paint_village(pen, age)
  paint_porch(pen, age)
  paint_tree(pen)
  paint_leaves(pen, age)
  paint_snow(pen, age)
}

fn winter(age: F64) -> F64 { ramp(age, 0.72, 1.0) }

fn paint_sky(pen: Pen, age: F64) {
  high = rgb(14.0, 10.0, 36.0).toward(rgb(8.0, 16.0, 38.0), age)
  middle = rgb(44.0, 24.0, 72.0).toward(rgb(26.0, 42.0, 78.0), age)
  low = rgb(128.0, 56.0, 84.0).toward(rgb(72.0, 96.0, 132.0), age)
  pen.fill_style =
    with_stops(pen.create_linear_gradient(0, 0, 0, 440), [high.css(), middle.css(), low.css()])
  pen.fill_rect(0, 0, scene_width, porch_edge)
  for star in 0..90 {
    height = scatter(star, 2)
    size = 0.5 + scatter(star, 3).powi(3)
    pen.fill_style = rgb(255.0, 244.0, 224.0).css(0.8 * (1.0 - height))
    fill_oval(
      pen,
      (scatter(star, 1) * scene_width + 60.0 * age) % scene_width,
      height * 360.0,
      size,
      size,
    )
  }
}

// It's full on Halloween, new in the middle of the month, and full again at the end.
fn paint_moon(pen: Pen, age: F64) {
  radius = 36.0
  fullness = (age * tau).cos()
  pen.save()
  pen.translate(724, 96)
  pen.rotate(0.35)
  if age > 0.5 { pen.scale(-1, 1) }
  halo = rgb(200.0, 205.0, 255.0)
  fill_haze(pen, Vector {}, Vector { x: 130.0, y: 130.0 }, halo, 0.14 + 0.12 * fullness)
  pen.fill_style = "#c8d0ff14"
  fill_oval(pen, 0.0, 0.0, radius, radius)
  pen.begin_path()
  pen.arc(0, 0, radius, pi / 2.0, -pi / 2.0)
  pen.ellipse(
    0,
    0,
    radius * fullness.abs(),
    radius,
    0,
    -pi / 2.0,
    pi / 2.0,
    counterclockwise: fullness < 0.0,
  )
  pen.fill_style = "#f6efd8"
  pen.fill()
  pen.clip()
  pen.fill_style = "#8f8a9a30"
  for (x, y, size) in [
    (-12.0, -11.0, 10.0), (11.0, 8.0, 7.5), (-8.0, 18.0, 5.0), (14.0, -15.0, 4.0),
  ] {
    fill_oval(pen, x, y, size, size)
  }

  pen.restore()
}

fn paint_village(pen: Pen, age: F64) {
  pen.fill_style = rgb(46.0, 26.0, 62.0).toward(rgb(58.0, 74.0, 108.0), age).css()
  pen.fill(Path2D("M0 404Q120 362 290 408T600 392Q730 356 840 384V500H0Z"))
  pen.fill_style = rgb(22.0, 14.0, 36.0).toward(rgb(24.0, 32.0, 56.0), age).css()
  pen.fill(Path2D("M0 452Q200 424 420 450T840 436V500H0Z"))
  pen.fill(
    Path2D(
      "M34 450V414H28L58 388 72 400V388H80V407L88 414H82V450ZM752 452V404H746L772 380 798 404H834V452Z"
    )
  )
  pen.fill_style = "#f7b955"
  for (x, y) in [(44, 420), (64, 420), (760, 412), (777, 412), (810, 418)] {
    pen.fill_rect(x, y, 7, 10)
  }
}

fn paint_porch(pen: Pen, age: F64) {
  far = rgb(40.0, 25.0, 32.0).toward(rgb(92.0, 104.0, 138.0), 0.8 * winter(age))
  near = rgb(72.0, 43.0, 36.0).toward(rgb(64.0, 60.0, 80.0), 0.8 * winter(age))
  pen.fill_style =
    with_stops(pen.create_linear_gradient(0, porch_edge, 0, scene_height), [far.css(), near.css()])
  pen.fill_rect(0, porch_edge, scene_width, scene_height - porch_edge)

  // The boards run away from us. Every sixth line is a gap, and those between are the grain.
  for line in -42..=42 {
    is_gap = line % 6 == 0
    across = F64(line) * 12.0 + 30.0 + (if is_gap { 0.0 } else { scatter(line, 4) * 9.0 })
    pen.stroke_style = if is_gap { "#0c060cb0" } else { "#0c060c22" }
    pen.line_width = if is_gap { 2.2 } else { 1.0 }
    pen.begin_path()
    pen.move_to(scene_width / 2.0 + across, porch_edge)
    pen.line_to(scene_width / 2.0 + across * 1.9, scene_height)
    pen.stroke()
  }

  pen.fill_style = "#b9a6d626"
  pen.fill_rect(0, porch_edge, scene_width, 2)
}

// Each bough is a curve from its root, by way of a bend, to its tip.
data Bough { root: Vector, bend: Vector, tip: Vector, width: F64 }

fn bough(x0: F64, y0: F64, x1: F64, y1: F64, x2: F64, y2: F64, width: F64) -> Bough {
  Bough {
    root: Vector { x: x0, y: y0 },
    bend: Vector { x: x1, y: y1 },
    tip: Vector { x: x2, y: y2 },
    width,
  }
}

const boughs = [
  bough(-10.0, 130.0, 110.0, 40.0, 300.0, 44.0, 13.0),
  bough(50.0, 92.0, 120.0, 100.0, 168.0, 142.0, 6.0),
  bough(96.0, 70.0, 126.0, 24.0, 196.0, 6.0, 6.0),
  bough(180.0, 50.0, 218.0, 62.0, 250.0, 94.0, 4.0),
  bough(-10.0, 170.0, 50.0, 176.0, 92.0, 232.0, 7.0),
  bough(-10.0, 64.0, 20.0, 24.0, 70.0, 8.0, 7.0),
]

fn Bough.place(self, share: F64) -> Vector {
  @root * (1.0 - share).powi(2) + @bend * (2.0 * share * (1.0 - share)) + @tip * share.powi(2)
}

fn paint_tree(pen: Pen) {
  pen.fill_style = "#0a0612"
  for it in boughs {
    pen.begin_path()
    pen.move_to(it.root.x, it.root.y - it.width / 2.0)
    pen.quadratic_curve_to(it.bend.x, it.bend.y - it.width / 2.0, it.tip.x, it.tip.y)
    pen.quadratic_curve_to(it.bend.x, it.bend.y + it.width / 2.0, it.root.x, it.root.y + it.width)
    pen.fill()
  }
}

// Each leaf has its own day to fall, and every third one lands on the porch.
fn paint_leaves(pen: Pen, age: F64) {
  shape = Path2D("M-11 0Q-3-8 4-5L12 0 4 5Q-3 8-11 0Z")
  for leaf in 0..leaf_count {
    has_fallen = age > mix(-0.15, 0.9, scatter(leaf, 5))
    if has_fallen and leaf % 3 != 0 { continue }
    pen.save()
    if has_fallen {
      nearness = scatter(leaf, 6)
      pen.translate(scatter(leaf, 7) * scene_width, mix(porch_edge + 8.0, scene_height, nearness))
      pen.scale(mix(0.9, 1.8, nearness), mix(0.35, 0.85, nearness))
    } else {
      offset = Vector { x: scatter(leaf, 6) - 0.5, y: scatter(leaf, 7) - 0.4 } * 30.0
      place = boughs[leaf % boughs.size].place(scatter(leaf, 8).sqrt()) + offset
      pen.translate(place.x, place.y)
    }

    pen.rotate(scatter(leaf, 9) * tau)
    pen.global_alpha = 0.7
    pen.fill_style = leaf_colors[leaf / boughs.size % leaf_colors.size]
    pen.fill(shape)
    pen.restore()
  }
}

fn paint_snow(pen: Pen, age: F64) {
  for flake in 0..(170.0 * winter(age)).to_int_clamped(0, 170) {
    size = mix(0.8, 2.4, scatter(flake, 10))
    pen.fill_style = rgb(235.0, 242.0, 255.0).css(size / 3.0)
    drop = (scatter(flake, 12) + age * size * 2.0) % 1.0
    fill_oval(pen, scatter(flake, 11) * scene_width, drop * scene_height, size, size)
  }
}
