// The tile, which is as long as it needs to be, and keeps a mark for every drop that has left the
// channels.
import ./channel { Drop }
import ./lattice { Outlet }

// A beat is the time from one drop's release to the next's. Marks are timed in parts of a beat, so
// that the tile's columns still line up after the spacing has been changed.
pub const beat = 240

// How many beats a row holds. A repeat makes straight columns when a row holds a whole number of
// its turns.
pub type RowBeats = Int where 12 <= it <= 60

// A mark has no outlet if its drop was blotted up from a channel that was erased. Its `time`
// stands still while the pump does, and its `tick` doesn't.
pub data Mark { drop: Drop, outlet: Outlet?, time: Size, tick: Size = 0 }

// The marks are in the order that they were printed.
pub data Tile { marks: List<Mark> = [] }

// How many times the drop with this number has been printed.
pub spec fn Tile.copies(self, number: Int) -> Int {
  @marks.count(mark => mark.drop.number == number)
}

pub spec fn Tile.has_mark(self, drop: Drop, outlet: Outlet?) -> Bool {
  any mark in @marks { mark.drop == drop and mark.outlet == outlet }
}

// How long the drop took from the inlet to the tile. The first drop is released after one beat.
pub fn Mark.journey(self) -> Int { @time - (@drop.number + 1) * beat }
