// Colors the rind for some day: it dulls, browns, wrinkles and grows mold wherever it has softened.
import ./air { reach }
import ./calendar { Day }
import ./color { Color, Pixel, opaque, rgb }
import ./form { place_of, sample_under, spacing }
import ./grid { columns, sample_count }
import ./noise { noise }
import ./rind { Grain }
import ./softness { Exposures, mush, softness }
import ./vector { Vector, mix, ramp }

pub type Skin = List<Pixel>

// The folds that gather round the cuts, for each pixel. They're from -1 in shadow to 1 in the
// light.
pub fn puckers(exposures: Exposures) -> List<F64> {
  distances = blurred(blurred(exposures.map(it => F64(it.depth).sqrt() * spacing)))

  // Unlike those, these don't jump where one opening takes over from another.
  remoteness = blurred(blurred(exposures.map(it => it.halloween_distance() * spacing)))
  furthest = F64(reach) * spacing

  // Noise that's looked up at the nearest cut is the same all the way out from it, which makes
  // rays.
  sources = List.filled_by(
    sample_count,
    sample => place_of(sample) - slope_at(remoteness, sample) * (distances[sample] * 0.8),
  )
  (across, down) = (sources.map(it => it.x), sources.map(it => it.y))
  List.filled_by(form.width * form.height, pixel => {
    (x, y) = (pixel % form.width, pixel / form.width)
    strength = ramp(between_samples(distances, x, y), furthest * 0.85, 0.0)
    if strength == 0.0 { return 0.0 }

    // A late cut's folds end about where its air will have got to by the end of the month.
    fade = ramp(between_samples(remoteness, x, y), furthest, furthest * 0.85)
    (u, v) = (between_samples(across, x, y) / 7.0, between_samples(down, x, y) / 7.0)
    (noise(u + 0.25, v + 0.25) - noise(u - 0.25, v - 0.25)) * 1.6 * strength * fade
  })
}

fn is_inland(sample: Int) -> Bool { columns <= sample < sample_count - columns }

fn blurred(values: [F64]) -> List<F64> {
  List.filled_by(sample_count, at => {
    if not is_inland(at) { return values[at] }
    (values[at] + values[at - 1] + values[at + 1] + values[at - columns] + values[at + columns])
      / 5.0
  })
}

fn slope_at(values: [F64], at: Int) -> Vector {
  if not is_inland(at) { return Vector {} }
  Vector { x: values[at + 1] - values[at - 1], y: values[at + columns] - values[at - columns] }
    / (2.0 * spacing)
}

const pixels_in_square = 3

// Blends the values at the four samples round a pixel.
fn between_samples(values: [F64], x: Int, y: Int) -> F64 {
  at = y / pixels_in_square * columns + x / pixels_in_square
  across = F64(x % pixels_in_square) / spacing
  above = mix(values[at], values[at + 1], across)
  below = mix(values[at + columns], values[at + columns + 1], across)
  mix(above, below, F64(y % pixels_in_square) / spacing)
}

pub fn fresh_skin(grains: [Grain]) -> Skin {
  grains.map(grain => grain.lit(grain.fresh_color(), 1.0).pixel())
}

pub fn skin_on(day: Day, grains: [Grain], exposures: Exposures, puckers: [F64]) -> Skin {
  softnesses = exposures.map(exposure => F64(softness(exposure, day)) / F64(mush))
  List.filled_by(grains.size, pixel => {
    soft = between_samples(softnesses, pixel % form.width, pixel / form.width)
    aged(grains[pixel], soft, puckers[pixel]).pixel()
  })
}

fn aged(grain: Grain, softness: F64, pucker: F64) -> Color {
  // Decay is blotchy, but always follows the softness.
  decay = softness * mix(0.7, 1.2, grain.blotch)
  color = grain.fresh_color()
    .toward(rgb(214.0, 128.0, 44.0), ramp(decay, 0.0, 0.42) * 0.8)
    .toward(rgb(166.0, 92.0, 36.0), ramp(decay, 0.25, 0.8))
    .toward(rgb(84.0, 52.0, 30.0), ramp(decay, 0.68, 1.1))
    .toward(rgb(40.0, 38.0, 26.0), ramp(grain.spores + decay * 0.5, 0.86, 1.0) * 0.7)
    .toward(rgb(226.0, 255.0, 200.0), ramp(grain.spores + decay * 0.5, 0.98, 1.16) * 0.85)
  folds = 1.0 + pucker * ramp(softness, 0.0, 0.6) * 0.5 + grain.crease * min(softness, 0.2) * 1.6
  grain.lit(color, 1.0 - 0.8 * ramp(softness, 0.0, 0.25)) * folds
}

pub fn pixels_of(skin: Skin) -> List<u8> {
  var pixels = List.filled(skin.size * 4, u8(0))
  for at, pixel in skin { pixels.store_le32(4 * at, pixel | opaque) }
  pixels
}
