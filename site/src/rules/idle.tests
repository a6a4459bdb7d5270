import random
import ./lattice { Link, Outlet }
import ./layouts { Layout }
import ./sketches { scribble, traced }

const line = Layout.line.plan()

fn adds_only_idle_links(routes: [(Int, Int, Str)]) -> Bool {
  plan = traced(routes, onto: line)
  plan != line and working_part(plan) == line
}

fn is_all_working(plan: Plan) -> Bool { working_part(plan) == plan }

test "a stray stroke is idle, and so is a ring that isn't joined to the inlet, even at an outlet" {
  expect adds_only_idle_links([(0, 0, `---`)])
  expect adds_only_idle_links([(0, 0, `-j`), (0, 0, `\`)])
  expect adds_only_idle_links([(24, 2, `-j`), (24, 2, `\`)])
}

test "a dead end is idle, even one that forks, or starts at the inlet or an outlet" {
  expect adds_only_idle_links([(4, 6, `//--<`), (6, 4, `\-`)])
  expect adds_only_idle_links([(0, 6, `/`), (25, 5, `\`)])
}

test "a ring on a stalk is working, and so is a way from one outlet to another" {
  expect is_all_working(traced([(4, 6, `//-`), (6, 4, `/\`)], onto: line))
  expect is_all_working(traced([(26, 6, `jj\\`)], onto: line))
}

test "no link of a layout is idle" { expect is_all_working(each(Layout.all).plan()) }

test "a line that's cut anywhere has no working link" {
  var plan = copy line
  plan.erase(plan.widths.keys()[each(0..13)])
  expect working_part(plan) == Plan {} and is_all_working(Plan {})
}

// The model goes one link at a time. It follows every chain from the inlet, and then takes away,
// again and again, any link that's alone at a peg other than the inlet or an outlet.
fn pegs_of(link: Link) -> List<Peg> { [link.first, link.second] }

fn is_alone_at(peg: Peg, links: [Link]) -> Bool {
  peg != lattice.inlet
    and not Outlet.all.any(outlet => outlet.peg == peg)
    and links.count(link => pegs_of(link).has(peg)) == 1
}

fn working_links(plan: Plan) -> List<Link> {
  var chained = plan.widths.keys().filter(link => pegs_of(link).has(lattice.inlet)), done = 0
  while done < chained.size {
    ends = pegs_of(chained[done])
    for link, _ in plan.widths {
      if pegs_of(link).any(peg => ends.has(peg)) and not chained.has(link) { chained.push(link) }
    }

    done += 1
  }

  var left = plan.widths.keys()
  while left.find_where(link => pegs_of(link).any(peg => is_alone_at(peg, left))) is some(tip) {
    _ = left.remove(tip)
  }

  left.filter(link => chained.has(link))
}

// At about a third of all the links, they begin to join up.
test "the working links are those that a slow model finds, with their widths" (seed: u32) {
  set_time_limit(2m)
  var rng = random.new(seed), plan = Plan {}
  times = 100 + rng.below(250)
  scribble(edit plan, edit rng, times: times, most_steps: 1)
  expect working_part(plan).widths.map((link, width) => (link, width))
    == working_links(plan).map(link => (link, plan.widths[link]))
}
