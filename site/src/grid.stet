// The front of the pumpkin is sampled on a grid, and each sample is either flesh or air.

pub const columns = 211
pub const rows = 181
pub const sample_count = columns * rows

// A sample's number, counting along each row from the top left.
pub type Sample = Int where 0 <= it < sample_count

pub fn sample_at(column: Int, row: Int) -> Sample { row * columns + column }
pub fn column_of(sample: Sample) -> Int { sample % columns }
pub fn row_of(sample: Sample) -> Int { sample / columns }

// The knife can reach an oval, which has this center and these radii, in samples.
pub const face_column = 105
pub const face_row = 97
pub const face_half_width = 84
pub const face_half_height = 60

// The rim is all that lies outside that oval. It's where the shell curves away to join the back of
// the pumpkin, so it can't be cut, and it's what everything else hangs from.
pub fn is_rim(sample: Sample) -> Bool {
  across = (column_of(sample) - face_column) * face_half_height
  down = (row_of(sample) - face_row) * face_half_width
  radius = face_half_width * face_half_height
  across * across + down * down >= radius * radius
}

// Two samples hold on to each other if they're side by side. Meeting at a corner isn't enough.
pub spec fn are_neighbors(a: Sample, b: Sample) -> Bool {
  (column_of(a) - column_of(b)).abs() + (row_of(a) - row_of(b)).abs() == 1
}

// A sample at the edge of the grid stands in for each neighbor that it lacks.
pub fn neighbors(sample: Sample) -> [Sample; 4] {
  claim every other in result { other == sample or are_neighbors(sample, other) }
  claim every other: Sample {
    if are_neighbors(sample, other) { result.has(other) }
  }

  [
    if column_of(sample) > 0 { sample - 1 } else { sample },
    if column_of(sample) < columns - 1 { sample + 1 } else { sample },
    if row_of(sample) > 0 { sample - columns } else { sample },
    if row_of(sample) < rows - 1 { sample + columns } else { sample },
  ]
}
