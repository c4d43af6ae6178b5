// Ready-made faces, for a quick start and for anyone who can't draw with a pointer.
import math { tau }
import ./face { Cut, Spot, through }
import ./form
import ./vector { Vector }

pub table Stencil | label: Str {
  classic         | "Classic"
  fangs           | "Fangs"
  goofy           | "Goofy"
  howl            | "Howl"
}

// Points are measured from the middle of the face.
type Corners = List<(Int, Int)>

pub fn Stencil.holes(self) -> List<List<Vector>> {
  match self {
    :classic => pair([(-158, -34), (-104, -124), (-48, -40)]) + [
      symmetric([(0, -34), (28, 16)]),
      symmetric([
        (0, 66), (34, 65), (37, 98), (70, 94), (72, 60), (130, 46), (196, 14), (172, 74),
        (136, 110), (126, 88), (98, 98), (102, 128), (56, 143), (18, 148), (16, 118),
      ]),
    ]
    :fangs => pair([(-176, -104), (-108, -78), (-38, -34), (-84, -20), (-130, -28), (-162, -58)])
      + pair([(-8, -8), (-10, 22), (-30, 24)])
      + [
        symmetric([
          (0, 84), (18, 58), (36, 80), (54, 55), (78, 120), (102, 48), (150, 34), (208, 0),
          (186, 66), (154, 106), (138, 74), (124, 124), (84, 144), (42, 154), (24, 118), (8, 156),
        ]),
      ]
    :goofy => [
      eye_with_pupil(-92.0, -66.0, 56.0),
      eye_with_pupil(88.0, -58.0, 42.0),
      corners([
        (-176, 30), (-112, 48), (-50, 54), (-48, 104), (-8, 106), (-6, 56), (6, 56), (8, 102),
        (48, 98), (48, 52), (116, 38), (182, 6), (164, 70), (118, 120), (56, 148), (-14, 153),
        (-84, 136), (-142, 94),
      ]),
    ]
    :howl => pair([
      (-160, -40), (-132, -86), (-92, -118), (-52, -128), (-46, -78), (-66, -42), (-110, -28),
    ]) + [oval(0.0, 76.0, 92.0, 68.0)]
  }
}

// The cuts are short, so that the knife can be seen to travel along them.
pub fn Stencil.cuts(self) -> List<Cut> {
  claim every cut in result { cut.blade == :regular }

  @holes().flat_map(
    hole => through(in_short_steps(hole).map(point => Spot.nearest(form.face_center + point)))
  )
}

fn in_short_steps(hole: [Vector]) -> List<Vector> {
  var points: List<Vector> = [hole[0]]
  for i, from in hole {
    to = hole[(i + 1) % hole.size]
    steps = ((to - from).length() / 45.0).ceil().to_int_clamped(1, 20)
    for step in 1..=steps { points.push(from + (to - from) * (F64(step) / F64(steps))) }
  }

  points
}

fn corners(points: Corners) -> List<Vector> {
  points.map(((x, y)) => Vector { x: F64(x), y: F64(y) })
}

fn mirrored(points: Corners) -> List<Vector> { corners(points.map(((x, y)) => (-x, y))) }

fn pair(left: Corners) -> List<List<Vector>> { [corners(left), mirrored(left)] }

fn symmetric(right_half: Corners) -> List<Vector> {
  corners(right_half) + mirrored(right_half).reversed()
}

fn oval(x: F64, y: F64, half_width: F64, half_height: F64) -> List<Vector> {
  List.filled_by(28, i => {
    angle = tau * F64(i) / 28.0
    Vector { x: x + half_width * angle.sin(), y: y + half_height * angle.cos() }
  })
}

// The pupil is left standing on a stalk at the bottom of the eye.
fn eye_with_pupil(x: F64, y: F64, radius: F64) -> List<Vector> {
  pupil = oval(x, y + radius * 0.4, radius * 0.45, radius * 0.45)
  oval(x, y, radius, radius)[1..] + pupil[3..26].reversed()
}
