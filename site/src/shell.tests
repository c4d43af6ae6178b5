import ./grid { column_of, row_of, sample_at }

data Box { left: Int, top: Int, size: Int }

fn Box.holds(self, sample: Sample) -> Bool {
  @left <= column_of(sample) < @left + @size and @top <= row_of(sample) < @top + @size
}

// A cut round the box, one sample wide, that misses the samples in `gaps`.
fn around(box: Box, gaps: [Sample] = []) -> Mask {
  outer = Box { left: box.left - 1, top: box.top - 1, size: box.size + 2 }
  List.filled_by(sample_count, it => outer.holds(it) and not box.holds(it) and not gaps.has(it))
}

fn size_of(mask: Mask) -> Int { mask.count(it => it) }

const eye = Box { left: 90, top: 80, size: 10 }

test "a piece that's cut all the way round falls out" {
  var shell = Shell()
  fallen = shell.cut(around(eye))
  expect every it in 0..sample_count { fallen[it] == eye.holds(it) }
  expect size_of(shell.flesh) == sample_count - 12 * 12
}

test "a piece hangs by a single sample, until that's cut too" {
  var shell = Shell()
  expect size_of(shell.cut(around(eye, gaps: [sample_at(95, 79)]))) == 0
  expect size_of(shell.cut(around(eye))) == 100
}

test "a piece that only touches at a corner falls" {
  var shell = Shell()
  expect size_of(shell.cut(around(eye, gaps: [sample_at(89, 79)]))) == 100
}

test "a pupil that hangs from a loose piece goes with it" {
  var shell = Shell()
  pupil = Box { left: 93, top: 83, size: 3 }
  expect size_of(shell.cut(around(pupil, gaps: [sample_at(94, 82)]))) == 0
  expect size_of(shell.cut(around(eye))) == 100 - 15
}

test "the rim can't be cut, so a slice across the whole face frees nothing" {
  var shell = Shell()
  expect size_of(shell.cut(List.filled_by(sample_count, it => row_of(it) == grid.face_row))) == 0
  expect size_of(shell.flesh) == sample_count - (2 * grid.face_half_width - 1)
}
