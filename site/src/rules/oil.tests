import random
import ./channel { Drop, Width }
import ./lattice { Link, Outlet }
import ./plan { Plan }
import ./sketches { traced }

fn channels_of(plan: Plan) -> List<Channel> {
  plan.widths.map((link, width) => Channel(link, width))
}

// A stem of five links, a loop with two links on each side, and a stem to the middle outlet.
fn diamond() -> List<Channel> {
  channels_of(traced([(0, 6, `-----/\-------`), (10, 6, `\/`)]))
}

const upper_side = 5
const lower_side = 14

test "two branches that are alike share the oil exactly" {
  found = flows(diamond())
  expect found[0] == 504_000
  expect found[upper_side] == -252_000 and found[lower_side] == 252_000
}

test "a drop slows the branch that it's in, and speeds up the other" {
  var channels = diamond()
  if channels[lower_side].room() >= 0 {
    channels[lower_side].admit(Drop { number: 0, glaze: :jade }, 0)
  }

  // The sides now have resistances of 200 and 350.
  found = flows(channels)
  expect found[upper_side] == -320_727 and found[lower_side] == 183_273
}

test "nothing flows in a dead end, on an island, or when there's no way out" {
  var plan = Plan {}
  plan.trace(0, 6, `------------`)
  plan.trace(4, 6, `//`)
  plan.trace(3, 11, `--`)
  expect flows(channels_of(plan)).all(flow => flow == 0)

  plan.trace(24, 6, `-`)
  expect flows(channels_of(plan)) == List.filled(12, 504_000) + [0, 0, 0, 0, 504_000]
  expect flows([]).is_empty()
}

// A straight line to the middle outlet, in a tangle of others that have any width and drops.
fn tangle(seed: u32) -> List<Channel> {
  var rng = random.new(seed), plan = Plan {}
  plan.trace(0, 6, `-------------`)
  for peg in 0..peg_count {
    for other in lattice.neighbors(peg) {
      link = lattice.link_between(peg, other) else continue
      if rng.below(4) == 0 { plan.draw(link) }
      plan.resize(link, rng.below(3) - 1)
    }
  }

  var channels = channels_of(plan)
  for edit channel in channels {
    if rng.below(3) == 0 and channel.room() >= 0 {
      channel.admit(Drop { number: 0, glaze: :jade }, 0)
    }
  }

  channels
}

// Kirchhoff's two laws have only one solution, so these two tests check the whole answer.
test "as much oil leaves each peg as enters it, but for rounding" (seed: u32) {
  channels = tangle(seed)
  var surplus = List.filled(peg_count, 0)
  surplus[lattice.inlet] = pump_flow
  for i, flow in flows(channels) {
    surplus[channels[i].from] -= flow
    surplus[channels[i].to] += flow
  }

  for peg, amount in surplus {
    expect lattice.outlet_at(peg) is not none or amount.abs() <= 3
  }

  expect (Outlet.all.sum(outlet => surplus[outlet.peg]) - pump_flow).abs() <= 8
}

test "every way back from the outlets to a peg climbs by the same pressure" (seed: u32) {
  channels = tangle(seed)
  found = flows(channels)

  // Each pressure comes with the most that rounding the flows could have put it out by.
  var known = Map<Int, (F64, F64)>()
  for outlet in Outlet.all { known[outlet.peg] = (0.0, 0.0) }
  for _ in 0..40 {
    for i, channel in channels {
      (fall, error) = (F64(found[i]) * channel.resistance(), 0.501 * channel.resistance())
      match (known.get(channel.from), known.get(channel.to)) {
        (some(from), some(to)) => expect (from.0 - to.0 - fall).abs() <= from.1 + to.1 + error
        (some(from), none) => known[channel.to] = (from.0 - fall, from.1 + error)
        (none, some(to)) => known[channel.from] = (to.0 + fall, to.1 + error)
        (none, none) => {}
      }
    }
  }

  expect known.has(lattice.inlet)
}

// A straight line with a loop on each side, where each is the other's mirror image. There are
// `in_each_loop` drops in each loop, and `between` in the straight run that they bypass.
fn mirrored_loops(height: Int, top: Int, in_each_loop: Int, between: Int) -> List<Channel> {
  var plan = Plan {}
  plan.trace(0, 6, `-------------`)
  plan.trace(4, 6, `/`.repeat(height) + `-`.repeat(top) + `\`.repeat(height))
  plan.trace(4, 6, `\`.repeat(height) + `-`.repeat(top) + `/`.repeat(height))

  var channels = channels_of(plan)
  loop_size = 2 * height + top
  fill(edit channels[2..2 + height + top], between)
  fill(edit channels[13..13 + loop_size], in_each_loop)
  fill(edit channels[13 + loop_size..], in_each_loop)
  channels
}

fn fill(edit channels: [Channel], drops: Int) {
  for number in 0..drops {
    edit next = channels[number % channels.size]
    if next.room() >= 0 { next.admit(Drop { number, glaze: :jade }, channel.length) }
  }
}

// Each loop's true flow is 177,187.5, which is just where rounding could go either way.
test "two loops that are alike tie, even when their flow ends in a half" {
  found = flows(mirrored_loops(4, 2, 6, 11))
  expect -found[13] == found[23] > found[2]
}

test "in a chip that's its own mirror image, each link has just the flow of its twin" {
  (height, top) = (each(1..=6), each(0..=4))
  loop_size = 2 * height + top
  for in_each_loop in 0..=2 * loop_size {
    for between in 0..=3 * (height + top) {
      found = flows(mirrored_loops(height, top, in_each_loop, between)).map(flow => flow.abs())
      expect found[13..13 + loop_size] == found[13 + loop_size..]
    }
  }
}
