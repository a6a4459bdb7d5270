// Plans for tests: traced from routes, scribbled at random, or with their links in another order.
// `chip_after` runs one.
import random
import ./channel { Width }
import ./chip { Chip, Feed, Spacing }
import ./lattice { Link, Peg }
import ./plan { Plan }

// Each route starts at a column and a row, and is written as `Plan.trace` reads it.
pub fn traced(routes: [(Int, Int, Str)], onto: Plan = Plan {}) -> Plan {
  var plan = copy onto
  for (column, row, route) in routes { plan.trace(column, row, route) }
  plan
}

// A chip with all of the plan's links, in three glazes, once it has run for this many ticks.
pub fn chip_after(plan: Plan, ticks: Int, spacing: Spacing = 30) -> Chip {
  Chip(plan).after(ticks, Feed { spacing, glazes: 3 })
}

pub fn random_link(edit rng: random.Rng) -> Link {
  peg: Peg = rng.below(lattice.peg_count)
  near = lattice.neighbors(peg)
  lattice.link_between(peg, near[rng.below(near.size)]) else panic("they're neighbors")
}

// Draws a random link so many times, and pinches or widens each by up to `most_steps`.
pub fn scribble(edit plan: Plan, edit rng: random.Rng, times: Int, most_steps: Int) {
  for _ in 0..times {
    link = random_link(edit rng)
    plan.draw(link)
    plan.resize(link, rng.below(2 * most_steps + 1) - most_steps)
  }
}

const paths: List<(Width, Str)> = [
  (:plain, "12-13 8-9-10-11-25-39-40 30-43-56-69-82-81 31-45-59 32-33-34-35-36-37-51-65"),
  (:plain, "51-64-77-90-103-116-129-115-101-87-100 77-91-105-119-106-93-79 93-94 111-112-113"),
  (:plain, "141-142-143 168-155-169 154-168-167-154"),
  (:wide, "55-56 58-59 69-83-97-111 85-99-113-127-114-101 141-127-128-129-143-157-170-156"),
  (:narrow, "1-15-16-17 18-5-19-33 56-57-58 75-62-49-36-50-64-78-92-106-105-104"),
  (:narrow, "103-102-115-128 141-155-156"),
  (:pinched, "3-17 4-5 16-30-44-58 19-32 59-72-85 65-79 75-89-103 100-113 104-117-130-143-156"),
  (:pinched, "106-120-134"),
  (:hair, "1-2-3-4-18-19-20-21-34-47-33 2-16 8-21-22-23-24-25 59-73-87 69-68-54-55-68-81"),
  (:hair, "75-61-47-60-73-86-85 103-104 134-133-132-131-144-157-156 17-18-32-31-30-17"),
  (:hair, "134-147-148-134"),
  (:plain, "156-169"),
]

// At 0.22 s, two of this tangle's drops reach a merge in one tick. Its link 12-13 is a stray.
pub fn dead_heat() -> Plan {
  var plan = Plan {}
  for (width, line) in paths {
    for path in line.split(' ') {
      pegs = path.split('-').list().map(peg => Peg(peg.to_int() else panic("it's a number")))
      for i in 1..pegs.size {
        link = lattice.link_between(pegs[i - 1], pegs[i]) else panic("they're neighbors")
        plan.widths[link] = width
      }
    }
  }

  plan
}

// Just these links of a plan, in this order.
fn drawn_as(links: [Link], plan: Plan) -> Plan {
  Plan { widths: Map.of(links, link => (link, plan.widths[link])) }
}

pub fn backward(plan: Plan) -> Plan { drawn_as(plan.widths.keys().reversed(), plan) }

pub fn shuffled(plan: Plan, edit rng: random.Rng) -> Plan {
  var links = plan.widths.keys()
  rng.shuffle(edit links)
  drawn_as(links, plan)
}
