// A chip is already under way when it first appears. This is the one way that it gets so, whether
// it's for the page's opening, a layout, Surprise or a trial. They differ in how long they run, and
// in that a trial's chip gets its idle links only once it's chosen.
import ./chip { Chip, Feed }
import ./idle
import ./lattice { Outlet }
import ./plan { Plan }

// A new chip with just the plan's working links, once it has had its head start, or else run for
// `beats`. The idle links are left out, since even a dead end could change how a flow is rounded.
pub fn bare_chip(plan: Plan, feed: Feed, beats: Int? = none) -> Chip {
  ticks = (beats else head_start(plan)) * feed.spacing
  Chip(idle.working_part(plan)).after(ticks, feed)
}

// The same, with the idle links put back, so that it can go on the plate.
pub fn chip_for_plate(plan: Plan, feed: Feed, beats: Int? = none) -> Chip {
  bare_chip(plan, feed, beats: beats).extended(plan)
}

// Enough beats to fill most of the tile. The fewer outlets share it, the more rows each has.
pub fn head_start(plan: Plan) -> Int {
  working = idle.working_part(plan)
  outlets = Outlet.all.count(
    outlet => working.widths.any((link, _) => link.first == outlet.peg or link.second == outlet.peg)
  )
  100 + 600 / max(outlets, 1)
}
