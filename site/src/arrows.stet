// How the arrow keys walk from peg to peg.
import ./rules/lattice { Link, Peg, column_of, peg_at, row_of }

pub type Arrow = left | right | up | down

pub table arrow_for(key: Str) -> Arrow? {
  "ArrowLeft"  => :left
  "ArrowRight" => :right
  "ArrowUp"    => :up
  "ArrowDown"  => :down
  else         => none
}

// No link is upright, so up and down slant to the side that the walker last went to.
pub type Walker { pub readonly peg: Peg = lattice.inlet, faces_left: Bool = false }

pub fn Walker.new() -> Walker { Walker {} }

// Returns the link that was crossed, or none at the edge of the plate.
pub fn Walker.step(edit self, arrow: Arrow) -> Link? {
  (column, row, side) = (column_of(@peg), row_of(@peg), if @faces_left { -1 } else { 1 })
  next = try match arrow {
    :left => peg_at(column - 2, row)
    :right => peg_at(column + 2, row)
    :up => peg_at(column + side, row - 1) else peg_at(column - side, row - 1)
    :down => peg_at(column + side, row + 1) else peg_at(column - side, row + 1)
  }

  link = lattice.link_between(@peg, next) else panic("a step has to reach a neighbor")
  (@peg, @faces_left) = (next, column_of(next) < column)
  link
}
