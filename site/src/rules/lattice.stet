// The pegs that links are drawn between. They stand in a lattice of triangles, so every link
// between neighbors is the same length, and no two links can cross.
import json { Json }

// A column is half a link wide, so a row has a peg in every other column.
pub const columns = 27
pub const rows = 13
pub const peg_count = (columns * rows + 1) / 2

// Pegs are numbered in reading order, so of two pegs the lesser is higher, or else further left.
pub type Peg = Int where 0 <= it < peg_count

// The numbers of two neighbors differ by no more than this.
pub const reach = (columns + 1) / 2

pub fn column_of(peg: Peg) -> Int { peg * 2 % columns }
pub fn row_of(peg: Peg) -> Int { peg * 2 / columns }

// The rule for ties at a fork relies on this.
pub proof fn pegs_are_in_reading_order(a: Peg, b: Peg) {
  claim (a < b)
    == (row_of(a) < row_of(b) or (row_of(a) == row_of(b) and column_of(a) < column_of(b)))
}

pub fn peg_at(column: Int, row: Int) -> Peg? {
  if not (0 <= column < columns and 0 <= row < rows) or (column + row) % 2 != 0 { return none }
  Peg.of((row * columns + column) / 2)
}

pub fn are_neighbors(a: Peg, b: Peg) -> Bool {
  apart = ((column_of(a) - column_of(b)).abs(), (row_of(a) - row_of(b)).abs())
  apart == (2, 0) or apart == (1, 1)
}

pub fn neighbors(peg: Peg) -> List<Peg> {
  steps = [(-1, -1), (1, -1), (-2, 0), (2, 0), (-1, 1), (1, 1)]
  steps.filter_map(((across, down)) => peg_at(column_of(peg) + across, row_of(peg) + down))
}

// Two neighboring pegs, as the place for a channel. It's the same whichever end it was drawn from.
pub data Link { first: Peg, second: Peg } where first < second
pub Link is Json

// Links are ranked in reading order, which is the same however they were drawn.
pub fn Link.rank(self) -> Int { @first * peg_count + @second }

pub fn link_between(a: Peg, b: Peg) -> Link? {
  if a == b or not are_neighbors(a, b) { return none }
  Link { first: min(a, b), second: max(a, b) }
}

// Oil and drops come in halfway down the left edge, and leave by the right edge.
pub const inlet: Peg = 81

pub table Outlet | peg: Peg {
  upper          | 40
  middle         | 94
  lower          | 148
}

pub fn outlet_at(peg: Peg) -> Outlet? {
  claim every outlet: Outlet { (result == outlet) == (outlet.peg == peg) }

  if column_of(peg) != columns - 1 { return none }
  Outlet.all.first_where(outlet => outlet.peg == peg)
}
