// Reads the latest marks on the tile for a pattern.
import ./tile { Mark, Tile, beat }

// `repeats` holds how many drops go by before the pattern comes round again.
pub type Rhythm = too_soon | repeats(Int) | disorder

pub const longest_repeat = 60

// A repeat counts once it has held for two whole turns after its first, and for this many drops.
const least_evidence = 36

// Two journeys that differ by less than this look the same on the tile.
const tolerance = beat / 8

// Only the drops from number `since` on are read, so that a pattern from before a change doesn't
// count.
pub fn find(tile: Tile, since: Int) -> Rhythm {
  arrivals = latest_arrivals(tile, since)
  for period in 1..=longest_repeat {
    if repeats_every(arrivals, period) { return :repeats(period) }
  }

  if arrivals.size < 3 * longest_repeat { :too_soon } else { :disorder }
}

// The latest marks, in the order of their drops' release. A drop can be overtaken by way of another
// branch, so these stop short of the first that's still on its way.
fn latest_arrivals(tile: Tile, since: Int) -> List<Mark> {
  recent = tile.marks[max(tile.marks.size - 6 * longest_repeat, 0)..]
  var arrivals =
    recent.filter(mark => mark.drop.number >= since).sorted_by(mark => mark.drop.number)
  for i in max(arrivals.size - longest_repeat, 1)..arrivals.size {
    if arrivals[i].drop.number != arrivals[i - 1].drop.number + 1 {
      arrivals.truncate(i)
      break
    }
  }

  arrivals
}

fn repeats_every(arrivals: [Mark], period: Int) -> Bool {
  start = arrivals.size - max(2 * period, least_evidence) - period
  if start < 0 { return false }

  // Comparing each mark with the first turn, and not the turn before, catches a slow drift.
  for i in period..arrivals.size - start {
    (mark, model) = (arrivals[start + i], arrivals[start + i % period])
    if mark.outlet != model.outlet or (mark.journey() - model.journey()).abs() >= tolerance {
      return false
    }
  }

  true
}
