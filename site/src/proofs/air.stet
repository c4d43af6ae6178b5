part of air

// The nearest air of all is the nearest in its own row, so the best of the rows' answers is right.
proof fn rows_combine(flesh: Mask, line: [Depth], sample: Sample, depth: Depth) {
  require line.size == rows and is_least(line, row_of(sample), depth)
  require every row in 0..rows { is_depth_in_row(flesh, column_of(sample), row, line[row]) }
  claim is_depth_of(flesh, sample, depth)

  prove every air: Sample { flesh[air] or depth <= squared_distance(sample, air) } by {
    prove air == sample_at(column_of(air), row_of(air))
    prove is_depth_in_row(flesh, column_of(sample), row_of(air), line[row_of(air)])
    prove depth <= line[row_of(air)] + squared(row_of(sample) - row_of(air))
  }

  prove every row in 0..rows {
    if depth < reach * reach and depth == line[row] + squared(row_of(sample) - row) {
      has_air_at(flesh, sample, depth)
    }
  } by {
    prove squared(row_of(sample) - row) >= 0
    prove is_depth_in_row(flesh, column_of(sample), row, line[row])
    prove every column in 0..columns {
      if not flesh[sample_at(column, row)] and line[row] == squared(column_of(sample) - column) {
        has_air_at(flesh, sample, depth)
      }
    } by {
      air = sample_at(column, row)
      prove column_of(air) == column and row_of(air) == row
      prove depth == squared_distance(sample, air)
    }
  }
}
