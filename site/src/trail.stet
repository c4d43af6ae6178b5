// A stroke that the rim has kept from taking any flesh can still help to go right round a piece.
import ./form { place_of, spacing }
import ./grid { Sample, neighbors, sample_count }
import ./line { Line }
import ./shell { Mask }
import ./vector { Vector }

// Whether these lines would part some of the pumpkin from the rest, if the rim could be cut.
pub fn would_free_a_piece(trail: [Line], flesh: Mask) -> Bool {
  var is_left =
    List.filled_by(sample_count, it => flesh[it] and form.silhouette_inset(place_of(it)) > 0.0)
  to_nearest = Vector { x: spacing, y: spacing } / 2.0
  for line in trail {
    steps = 1 + (line.to - line.from).length().to_int_clamped()
    for step in 0..=steps {
      is_left[form.sample_under(line.at(F64(step) / F64(steps)) + to_nearest)] = false
    }
  }

  // This takes away one whole piece.
  var waiting: List<Sample> = [is_left.find(true) else return false]
  while waiting.pop() is some(sample) {
    if is_left[sample] { waiting.extend(neighbors(sample)) }
    is_left[sample] = false
  }

  is_left.has(true)
}
