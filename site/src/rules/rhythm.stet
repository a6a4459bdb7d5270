// Reads the latest marks on the tile for a pattern.
import ./channel { Drop }
import ./tile { Mark, Tile, beat }

// `repeats` holds how many drops go by before the pattern comes round again.
pub type Rhythm = too_soon | repeats(Int) | disorder

pub const longest_repeat = 60

// A repeat counts once it has held for two whole turns after its first, and for this many drops.
const least_evidence = 36

// Two journeys that differ by less than this look the same on the tile.
const tolerance = beat / 8

// This many of the latest marks are read. Half are enough to show the longest repeat, and the rest
// allow for drops that take a long way round.
const window = 6 * longest_repeat

// The marks that are read. They're all given one glaze, so that colors can't count.
fn latest(tile: Tile) -> List<Mark> {
  tile.marks[max(tile.marks.size - window, 0)..].map(in_cobalt)
}

fn in_cobalt(mark: Mark) -> Mark { Mark { ..mark, drop: Drop { ..mark.drop, glaze: :cobalt } } }

pub proof fn ignores_glazes(one: Tile, other: Tile) {
  require one.marks.size == other.marks.size
  require every i, mark in one.marks { in_cobalt(mark) == in_cobalt(other.marks[i]) }
  claim identical(latest(one), latest(other))
}

// Drops with a lower number than `first_drop` aren't read, so that a pattern from before a change
// doesn't count.
pub fn find(tile: Tile, first_drop: Int) -> Rhythm { find_among(latest(tile), first_drop) }

fn find_among(marks: [Mark], first_drop: Int) -> Rhythm {
  recent = marks.filter(mark => mark.drop.number >= first_drop)
  arrivals = longest_run(recent.sorted_by(mark => mark.drop.number))
  periods = List
    .filled_by(longest_repeat, k => k + 1)
    .filter(period => repeats_every(arrivals, period, max(2 * period, least_evidence)))
  if periods.last() is some(longest) {
    // A short repeat has to last for a whole turn of the longest, or it's only a stretch of that.
    shortest = periods.first_where(period => repeats_every(arrivals, period, longest))
    return :repeats(shortest else longest)
  }

  if arrivals.size < 3 * longest_repeat and recent.size < window { :too_soon } else { :disorder }
}

// The longest run of marks with no drop missing. A drop can be overtaken by way of another branch,
// so some may still be on their way.
fn longest_run(marks: [Mark]) -> List<Mark> {
  var start = 0, longest = marks[..0]
  for i in 0..marks.size {
    if i > 0 and marks[i].drop.number != marks[i - 1].drop.number + 1 { start = i }
    if i + 1 - start >= longest.size { longest = marks[start..i + 1] }
  }

  longest
}

// Whether the last `count` arrivals all repeat the turn before them.
fn repeats_every(arrivals: [Mark], period: Int, count: Int) -> Bool {
  start = arrivals.size - count - period
  if start < 0 { return false }

  // Comparing each mark with the first turn, and not the turn before, catches a slow drift.
  for i in period..arrivals.size - start {
    (mark, model) = (arrivals[start + i], arrivals[start + i % period])
    if mark.outlet != model.outlet or (mark.journey() - model.journey()).abs() >= tolerance {
      return false
    }
  }

  true
}
