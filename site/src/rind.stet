// Works out how the fresh rind catches the light, pixel by pixel.
import ./color { Color, rgb }
import ./form
import ./noise { noise, scatter }
import ./vector { Vector, mix, ramp }

// What one pixel of the rind keeps for the whole month. Each part runs from about 0 to 1.
pub data Grain {
  lamplight: F64,
  moonlight: F64,
  gloss: F64,
  tint: F64,
  // These only show once it has softened.
  blotch: F64,
  spores: F64,
  crease: F64,
}

// The porch lamp is above and to the left, and the moon is behind on the right.
const lamp = Vector { x: -0.48, y: -0.44, z: 0.76 }
const lamp_glint = Vector { x: -0.33, y: -0.42, z: 0.845 }
const moon = Vector { x: 0.86, y: -0.46, z: -0.2 }

pub fn grains() -> List<Grain> {
  List.filled_by(
    form.width * form.height,
    pixel => grain_at(pixel % form.width, pixel / form.width),
  )
}

fn grain_at(x: Int, y: Int) -> Grain {
  place = Vector { x: F64(x), y: F64(y) }
  ball = form.on_ball(place)
  longitude = form.longitude(ball)
  rib = form.rib_height(longitude)
  streak = noise(longitude * 46.0, place.y / 70.0)
  pores = noise(place.x / 2.2, place.y / 2.6) - 0.5

  // The ribs tip the surface sideways, and the stem sits in a hollow.
  slope = (form.rib_height(longitude + 0.012) - form.rib_height(longitude - 0.012)) / 0.024
  sideways = (form.stem_foot - place).direction().turned_left() * 0.35 - Vector { x: 0.65 }
  to_stem = form.stem_foot - place
  hollow = ramp(Vector { x: to_stem.x / 2.6, y: to_stem.y }.length(), 46.0, 4.0)
  normal =
    unit(ball + sideways * (slope * 0.085 + (streak - 0.5) * 0.06) + Vector { y: pores * 0.035 })

  shelter = mix(0.5, 1.0, rib) * mix(1.0, 0.45, hollow) * mix(1.0, 0.4, ramp(ball.y, 0.72, 1.02))
  freckle = if scatter(x / 2, y / 2) > 0.996 { 0.3 } else { 0.0 }
  Grain {
    lamplight: (0.27 + 0.78 * ramp(facing(normal, lamp), -0.5, 1.05)) * shelter,
    moonlight: ramp(facing(normal, moon), 0.35, 1.0) * shelter,
    gloss: (facing(normal, lamp_glint).powi(70) * 0.6 + facing(normal, lamp_glint).powi(9) * 0.2)
      * rib,
    tint: rib * 0.45 + streak * 0.2 + noise(place.x / 60.0, place.y / 80.0) * 0.35 + freckle,
    blotch: noise(place.x / 34.0, place.y / 34.0) * 0.7 + noise(place.x / 9.0, place.y / 9.0) * 0.3,
    spores: noise(place.x / 26.0 + 40.0, place.y / 22.0) * 0.45
      + noise(place.x / 7.0, place.y / 7.0 + 40.0) * 0.35
      + scatter(x, y) * 0.1
      + pores * 0.1,
    crease: crease_at(place + Vector { y: rib * 14.0 }),
  }
}

// The rind folds into bands across its ribs, which are lit from above.
fn crease_at(place: Vector) -> F64 {
  (x, y) = (place.x / 46.0, place.y / 9.0 + noise(place.x / 40.0, place.y / 40.0) * 2.5)
  noise(x, y + 0.25) - noise(x, y - 0.25)
}

fn unit(v: Vector) -> Vector { v / (v.along(v) + v.z * v.z).sqrt() }

fn facing(normal: Vector, light: Vector) -> F64 {
  max(normal.along(light) + normal.z * light.z, 0.0)
}

pub fn Grain.fresh_color(self) -> Color {
  rgb(226.0, 78.0, 8.0).toward(rgb(255.0, 142.0, 22.0), @tint)
}

// How a color looks here. Shadows are redder than highlights, since light scatters in the flesh.
pub fn Grain.lit(self, color: Color, shine: F64) -> Color {
  warm = rgb(color.red, color.green * mix(0.62, 1.0, @lamplight), color.blue)
  warm * @lamplight
    + rgb(34.0, 52.0, 92.0) * @moonlight
    + rgb(90.0, 130.0, 150.0) * (@gloss * shine)
}
