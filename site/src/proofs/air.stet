part of air

// The nearest air of all is the nearest in its own row, so the best of the rows' answers is right.
proof fn rows_combine(flesh: Mask, line: [Depth], sample: Sample, depth: Depth) {
  require line.size == rows and is_least(line, row_of(sample), depth)
  require every row in 0..rows { is_depth_in_row(flesh, column_of(sample), row, line[row]) }
  claim is_depth_of(flesh, sample, depth)
}
