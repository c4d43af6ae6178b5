part of shell

// The flood covers the rim, has only reached what's attached, and only spreads from what it has
// reached.
spec fn is_flooding(flesh: Mask, reached: Mask, waiting: [Sample]) -> Bool {
  (every sample: Sample {
    if flesh[sample] and is_rim(sample) { reached[sample] }
  })
    and (every sample: Sample {
      if reached[sample] { is_attached(flesh, sample) }
    })
    and (every sample in waiting { reached[sample] })
}

spec fn has_spread(flesh: Mask, reached: Mask, sample: Sample) -> Bool {
  every next: Sample {
    if are_neighbors(sample, next) and flesh[next] { reached[next] }
  }
}

proof fn neighbor_is_attached(flesh: Mask, sample: Sample, next: Sample) {
  require is_attached(flesh, sample) and are_neighbors(sample, next) and flesh[next]
  claim is_attached(flesh, next)

  prove every walk: Walk {
    if reaches_rim(flesh, sample, walk.steps) { is_attached(flesh, next) }
  } by {
    prove reaches_rim(flesh, next, walk.steps + 1)
  }
}

// In an uncut shell, one can walk straight to the left edge.
proof fn whole_is_attached(flesh: Mask, sample: Sample) {
  require every other: Sample { flesh[other] }
  claim is_attached(flesh, sample)
  decreases sample

  if not is_rim(sample) {
    whole_is_attached(flesh, sample - 1)
    neighbor_is_attached(flesh, sample - 1, sample)
  }
}

// A flood that covers the rim, and can't spread any further, covers every walk to the rim.
proof fn flood_is_complete(flesh: Mask, reached: Mask, sample: Sample) {
  require is_flooded(flesh, reached)
  claim if is_attached(flesh, sample) { reached[sample] }

  prove every walk: Walk {
    if reaches_rim(flesh, sample, walk.steps) { reached[sample] }
  } by {
    flood_covers_walk(flesh, reached, sample, walk.steps)
  }
}

spec fn is_flooded(flesh: Mask, reached: Mask) -> Bool {
  (every sample: Sample {
    if flesh[sample] and is_rim(sample) { reached[sample] }
  })
    and (every sample: Sample {
      if reached[sample] { has_spread(flesh, reached, sample) }
    })
}

proof fn flood_covers_walk(flesh: Mask, reached: Mask, sample: Sample, steps: Int) {
  require is_flooded(flesh, reached) and reaches_rim(flesh, sample, steps)
  claim reached[sample]
  decreases steps

  if not is_rim(sample) {
    prove every next: Sample {
      if are_neighbors(sample, next) and reaches_rim(flesh, next, steps - 1) { reached[sample] }
    } by {
      flood_covers_walk(flesh, reached, next, steps - 1)
    }
  }
}

// A walk to the rim only crosses attached flesh, so it's still there when the rest has fallen.
pub proof fn stays_attached(flesh: Mask, kept: Mask, sample: Sample) {
  require every other: Sample {
    if is_attached(flesh, other) { kept[other] }
  }

  claim if is_attached(flesh, sample) { is_attached(kept, sample) }

  prove every walk: Walk {
    if reaches_rim(flesh, sample, walk.steps) { is_attached(kept, sample) }
  } by {
    walk_is_kept(flesh, kept, sample, walk.steps)
  }
}

proof fn walk_is_kept(flesh: Mask, kept: Mask, sample: Sample, steps: Int) {
  require every other: Sample {
    if is_attached(flesh, other) { kept[other] }
  }

  require reaches_rim(flesh, sample, steps)
  claim is_attached(kept, sample)
  decreases steps

  if not is_rim(sample) {
    prove every next: Sample {
      if are_neighbors(sample, next) and reaches_rim(flesh, next, steps - 1) {
        is_attached(kept, sample)
      }
    } by {
      walk_is_kept(flesh, kept, next, steps - 1)
      neighbor_is_attached(kept, next, sample)
    }
  }
}

// Some cuts leave `first`, of which `kept` stays. More cuts leave `left` of that, and would have
// left `second` if nothing had fallen in between. The same flesh stays either way.
pub proof fn cuts_add_up(first: Mask, kept: Mask, left: Mask, second: Mask, sample: Sample) {
  require every other: Sample { kept[other] == is_attached(first, other) }
  require every other: Sample {
    if second[other] { first[other] }
  }

  require every other: Sample { left[other] == (kept[other] and second[other]) }
  claim is_attached(left, sample) == is_attached(second, sample)

  prove every other: Sample {
    if is_attached(second, other) { left[other] }
  } by {
    stays_attached(second, first, other)
  }

  // A walk to the rim in either one is a walk in the other.
  stays_attached(second, left, sample)
  stays_attached(left, second, sample)
}
