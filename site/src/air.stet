// Measures how far each sample of flesh is from open air. The rind keeps the air out, so it only
// gets in where there's a cut.
import ./grid { Sample, column_of, columns, row_of, rows, sample_at, sample_count }
import ./shell { Mask }

part proofs/air

// The air never gets further than this many samples into the flesh, so we measure no further.
pub const reach = 30

// The square of a distance in samples, which unlike the distance is always a whole number.
pub type Depth = Int where 0 <= it <= reach * reach
pub type Depths = List<Depth> where it.size == sample_count

spec fn squared(n: Int) -> Int { n * n }

pub spec fn squared_distance(a: Sample, b: Sample) -> Int {
  squared(column_of(a) - column_of(b)) + squared(row_of(a) - row_of(b))
}

pub spec fn has_air_at(flesh: Mask, sample: Sample, depth: Int) -> Bool {
  any air: Sample { not flesh[air] and depth == squared_distance(sample, air) }
}

// No air is nearer than this depth, and some is exactly that near, unless it's all out of reach.
pub spec fn is_depth_of(flesh: Mask, sample: Sample, depth: Int) -> Bool {
  (every air: Sample { flesh[air] or depth <= squared_distance(sample, air) })
    and (depth == reach * reach or has_air_at(flesh, sample, depth))
}

// A squared distance is a part across plus a part down. So we find the nearest air in each row, and
// then the best of those answers in each column.
pub fn depths(flesh: Mask) -> Depths {
  claim every sample: Sample { is_depth_of(flesh, sample, result[sample]) }

  across = List.filled_by(rows, row => depths_along(flesh, row))
  lines = List.filled_by(columns, column => List.filled_by(rows, row => across[row][column]))
  prove every sample: Sample {
    every depth: Depth {
      if is_least(lines[column_of(sample)], row_of(sample), depth) {
        is_depth_of(flesh, sample, depth)
      }
    }
  } by {
    rows_combine(flesh, lines[column_of(sample)], sample, depth)
  }

  List.filled_by(sample_count, sample => least(lines[column_of(sample)], row_of(sample)))
}

// The depths in one row, if only that row's air is counted.
fn depths_along(flesh: Mask, row: Int) -> List<Depth> {
  require 0 <= row < rows
  claim result.size == columns
  claim every column in 0..columns { is_depth_in_row(flesh, column, row, result[column]) }

  line = List<Depth>.filled_by(columns, column => if flesh[sample_at(column, row)] {
    reach * reach
  } else {
    0
  })

  List.filled_by(columns, column => least(line, column))
}

spec fn is_depth_in_row(flesh: Mask, column: Int, row: Int, depth: Int) -> Bool {
  (every air in 0..columns { flesh[sample_at(air, row)] or depth <= squared(column - air) })
    and (depth == reach * reach or any air in 0..columns {
      not flesh[sample_at(air, row)] and depth == squared(column - air)
    })
}

spec fn is_least(line: [Depth], at: Int, depth: Int) -> Bool {
  (every from in 0..line.size { depth <= line[from] + squared(at - from) })
    and (any from in 0..line.size { depth == line[from] + squared(at - from) })
}

// The least depth at one place in a line, when it may be measured by way of any other place.
fn least(line: [Depth], at: Int) -> Depth {
  require 0 <= at < line.size
  claim is_least(line, at, result)

  var best = line[at]
  for from in max(at - reach, 0)..min(at + reach, line.size) {
    // `best` is the least of the ways that have been tried. One that's out of reach can't be less.
    invariant every earlier in 0..from { best <= line[earlier] + squared(at - earlier) }

    depth = line[from] + (at - from) * (at - from)
    if depth < best { best = depth }
  }

  best
}
