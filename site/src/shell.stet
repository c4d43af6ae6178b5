// The first rule: any piece that's cut completely free falls out, and nothing still attached does.
import ./grid { Sample, are_neighbors, is_rim, neighbors, sample_count }

part proofs/shell

// Whether each sample of the grid is in some set, such as the flesh.
pub type Mask = List<Bool> where it.size == sample_count

// Whether one can walk from a sample to the rim in at most so many steps, all of them on flesh.
pub spec fn reaches_rim(flesh: [Bool], sample: Sample, steps: Int) -> Bool {
  decreases steps

  if flesh.size != sample_count or not flesh[sample] or steps < 0 { return false }
  if is_rim(sample) { return true }
  steps > 0 and any next: Sample {
    are_neighbors(sample, next) and reaches_rim(flesh, next, steps - 1)
  }
}

pub spec data Walk { steps: Int }

pub spec fn is_attached(flesh: [Bool], sample: Sample) -> Bool {
  any walk: Walk { reaches_rim(flesh, sample, walk.steps) }
}

// The flesh that's left once the knife has taken the kerf, before anything has fallen.
pub fn without_kerf(flesh: Mask, kerf: Mask) -> Mask {
  claim every sample: Sample {
    result[sample] == (flesh[sample] and (is_rim(sample) or not kerf[sample]))
  }

  List.filled_by(sample_count, sample => flesh[sample] and (not kerf[sample] or is_rim(sample)))
}

pub type Shell { pub readonly flesh: Mask }
  // Nothing is ever left hanging in the air, and the rim is always whole.
  claim every sample: Sample {
    if @flesh[sample] { is_attached(@flesh, sample) }
  }
  claim every sample: Sample {
    if is_rim(sample) { @flesh[sample] }
  }

pub fn Shell.new() -> Shell {
  claim every sample: Sample { result.flesh[sample] }

  flesh = List.filled(sample_count, true)
  prove every sample: Sample { is_attached(flesh, sample) } by { whole_is_attached(flesh, sample) }
  Shell { flesh }
}

// Takes away the samples that the knife passed through, and returns those that then fall out.
pub fn Shell.cut(edit self, kerf: Mask) -> Mask {
  spec left = without_kerf(old @flesh, kerf)
  claim every sample: Sample { @flesh[sample] == is_attached(left, sample) }
  claim every sample: Sample {
    result[sample] == (left[sample] and not is_attached(left, sample))
  }

  // Flesh never grows back, and none goes missing unless it's cut or it's seen to fall.
  claim every sample: Sample {
    if @flesh[sample] { (old @flesh)[sample] and not result[sample] }
  }

  claim every sample: Sample {
    if (old @flesh)[sample] { @flesh[sample] or kerf[sample] or result[sample] }
  }

  remaining = without_kerf(@flesh, kerf)
  kept = attached(remaining)
  prove every sample: Sample {
    if kept[sample] { is_attached(kept, sample) }
  } by {
    stays_attached(remaining, kept, sample)
  }

  fallen = List.filled_by(sample_count, sample => remaining[sample] and not kept[sample])
  @flesh = kept
  fallen
}

// Finds the flesh that's attached, by flooding inward from the rim.
fn attached(flesh: Mask) -> Mask {
  claim every sample: Sample { result[sample] == is_attached(flesh, sample) }

  var reached: Mask = List.filled(sample_count, false)
  var waiting = List<Sample>()
  for start in 0..sample_count {
    invariant every sample: Sample {
      reached[sample] == (sample < start and flesh[sample] and is_rim(sample))
    }

    if flesh[start] and is_rim(start) {
      reached[start] = true
      waiting.push(start)
    }
  }

  while waiting.pop() is some(current) {
    invariant is_flooding(flesh, reached, waiting)
    invariant every sample: Sample {
      if reached[sample] { waiting.has(sample) or has_spread(flesh, reached, sample) }
    }

    around = neighbors(current)
    for done, next in around {
      invariant is_flooding(flesh, reached, waiting) and reached[current]
      invariant every sample: Sample {
        if reached[sample] and sample != current {
          waiting.has(sample) or has_spread(flesh, reached, sample)
        }
      }

      invariant every i in 0..done {
        if flesh[around[i]] { reached[around[i]] }
      }

      if flesh[next] and not reached[next] {
        proof neighbor_is_attached(flesh, current, next)
        reached[next] = true
        waiting.push(next)
      }
    }
  }

  prove every sample: Sample {
    if is_attached(flesh, sample) { reached[sample] }
  } by {
    flood_is_complete(flesh, reached, sample)
  }

  reached
}
