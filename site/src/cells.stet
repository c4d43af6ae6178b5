// The cells that patches are made of. A cell is a square of the grid, with the flesh at its
// corners, or half of one if Fine has passed between two opposite corners.
import ./form { place_of, sample_under, spacing }
import ./grid { Sample, columns, sample_count }
import ./shell { Mask }
import ./vector { Vector }

pub const cell_count = 2 * sample_count

// A square is named by the sample at its top left corner, and so is the upper half of one that's
// split. The lower half is `sample_count` further on.
pub type Cell = Int where 0 <= it < cell_count

// Which way the cut runs across a square, from left to right.
pub type Split = whole | downhill | uphill

// The step to the square beyond each side, and those to the corners at that side's ends.
pub table Side | step: Int | first: Int | second: Int {
  left         | -1        | 0          | columns
  right        | 1         | 1          | columns + 1
  top          | -columns  | 0          | 1
  bottom       | columns   | columns    | columns + 1
}

pub type Cells { solid: Mask, splits: List<Split> }

pub fn Cells.new(take solid: Mask, fine_kerf: Mask) -> Cells {
  splits = List.filled_by(sample_count, square => split_of(solid, fine_kerf, square))
  Cells { solid, splits }
}

// A wider blade leaves two opposite corners only where it has nicked a square without crossing it.
fn split_of(solid: Mask, fine_kerf: Mask, square: Sample) -> Split {
  if not has_corners(square) { return :whole }
  [a, b, c, d] = corners_of(square)
  if solid[a] != solid[d] or solid[b] != solid[c] or solid[a] == solid[b] { return :whole }
  if not corners_of(square).any(corner => fine_kerf[corner]) { return :whole }
  if solid[a] { :uphill } else { :downhill }
}

fn has_corners(square: Sample) -> Bool { square + columns + 1 < sample_count }

fn corners_of(square: Sample) -> [Sample; 4] {
  [square, square + 1, square + columns, square + columns + 1]
}

pub fn square_of(cell: Cell) -> Sample { cell % sample_count }

pub fn Cells.is_half(self, cell: Cell) -> Bool { @splits[square_of(cell)] != :whole }

// The cell that has one of a square's corners.
fn Cells.with_corner(self, square: Sample, corner: Sample) -> Cell {
  if corner >= square + columns and @is_half(square) { square + sample_count } else { square }
}

pub fn Cells.holds_flesh(self, cell: Cell) -> Bool {
  if cell >= sample_count { return @is_half(cell) }
  has_corners(cell) and corners_of(cell).any(corner => @solid[corner])
}

pub fn Cells.flesh_in(self, cell: Cell) -> List<Sample> {
  corners_of(square_of(cell)).filter(corner => @is_flesh_of(cell, corner))
}

// Two cells are joined if they have the same flesh at either end of the side that they share.
pub fn Cells.joined_across(self, cell: Cell, side: Side) -> Cell? {
  square = square_of(cell)
  for corner in [square + side.first, square + side.second] {
    if @is_flesh_of(cell, corner) { return @with_corner(square + side.step, corner) }
  }

  none
}

fn Cells.is_flesh_of(self, cell: Cell, corner: Sample) -> Bool {
  @solid[corner] and @with_corner(square_of(cell), corner) == cell
}

// The patch that each square belongs to. Few squares are split, so those are listed apart.
pub data Owners { squares: List<Int>, halves: Map<Sample, Halves> }
pub data Halves { split: Split, upper: Int, lower: Int }

// Stands in `squares` for one that's in `halves`.
const two_owners = -2

// `patches` has one for each cell.
pub fn Cells.owners(self, patches: [Int]) -> Owners {
  var owners = Owners { squares: patches[..sample_count], halves: Map() }
  for square, split in @splits {
    if split == :whole { continue }
    owners.squares[square] = two_owners
    owners.halves[square] = Halves {
      split,
      upper: patches[square],
      lower: patches[square + sample_count],
    }
  }

  owners
}

pub fn Owners.at(self, place: Vector) -> Int {
  square = sample_under(place)
  if @squares[square] != two_owners { return @squares[square] }
  Halves { split, upper, lower } = @halves.get(square) else panic("a split square is listed")
  Vector { x, y, .. } = place - place_of(square)
  is_lower = if split == :downhill { y > x } else { x + y > spacing }
  if is_lower { lower } else { upper }
}
