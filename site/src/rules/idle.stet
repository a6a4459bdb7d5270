// Which of a plan's links are idle: those that no chain joins to the inlet, and those in dead ends.
// The rest are working, whether or not any oil runs in them.
import ./lattice { Link, Outlet, Peg }
import ./plan { Plan }

// The working links, with their widths.
pub fn working_part(plan: Plan) -> Plan {
  claim terminates
  claim never panics
  claim is_part_of(result, plan)
  claim every link, _ in plan.widths {
    result.widths.has(link)
      == (pegs_joined_to_inlet(plan).has(link.first) and without_dead_ends(plan).widths.has(link))
  }

  (joined, trimmed) = (pegs_joined_to_inlet(plan), without_dead_ends(plan))
  Plan { widths: trimmed.widths.filter((link, _) => joined.has(link.first)) }
}

// Whether these pegs include the inlet, and no link leads out of them.
spec fn enclose_inlet(pegs: Set<Peg>, plan: Plan) -> Bool {
  pegs.has(lattice.inlet)
    and every link, _ in plan.widths { pegs.has(link.first) == pegs.has(link.second) }
}

fn pegs_joined_to_inlet(plan: Plan) -> Set<Peg> {
  // No chain from the inlet leads out of these pegs, and no fewer would do.
  claim enclose_inlet(result, plan)
  claim every pegs: Set<Peg> {
    if enclose_inlet(pegs, plan) {
      every peg in result { pegs.has(peg) }
    }
  }

  var joined = Set.of([lattice.inlet])
  loop {
    decreases lattice.peg_count - joined.size

    spec size = joined.size
    var has_grown = false
    for link, _ in plan.widths {
      invariant joined.has(lattice.inlet)
      invariant joined.size >= size + (if has_grown { 1 } else { 0 })
      invariant has_grown or every done, _ in plan.widths {
        _rest.has(done) or joined.has(done.first) == joined.has(done.second)
      }

      if joined.has(link.first) == joined.has(link.second) { continue }
      joined.add(link.first)
      joined.add(link.second)
      has_grown = true
    }

    if not has_grown { return joined }
    proof pigeonhole_in_range(joined.keys(), peg => peg, 0, lattice.peg_count)
  }
}

pub spec fn is_part_of(part: Plan, whole: Plan) -> Bool {
  every link, width in part.widths { whole.widths.get(link) == width }
}

spec fn touches(link: Link, peg: Peg) -> Bool { link.first == peg or link.second == peg }

// Whether the link is the only one at a peg that isn't the inlet's or an outlet's.
spec fn is_loose_at(plan: Plan, link: Link, peg: Peg) -> Bool {
  peg != lattice.inlet
    and (every outlet: Outlet { outlet.peg != peg })
    and every other, _ in plan.widths { other == link or not touches(other, peg) }
}

spec fn has_no_loose_end(plan: Plan) -> Bool {
  every link, _ in plan.widths {
    not is_loose_at(plan, link, link.first) and not is_loose_at(plan, link, link.second)
  }
}

fn without_dead_ends(plan: Plan) -> Plan {
  // What's left is the largest part that has no loose end.
  claim is_part_of(result, plan) and has_no_loose_end(result)
  claim every part: Plan {
    if is_part_of(part, plan) and has_no_loose_end(part) { is_part_of(part, result) }
  }

  var rest = copy plan
  loop {
    decreases rest.widths.size

    held = pegs_that_hold(rest)
    if rest.widths.all((link, _) => held.has(link.first) and held.has(link.second)) { return rest }
    rest.widths.retain((link, _) => held.has(link.first) and held.has(link.second))
  }
}

// The pegs where a link doesn't end loose: the inlet, the outlets, and any where links meet.
fn pegs_that_hold(plan: Plan) -> Set<Peg> {
  claim every link, _ in plan.widths {
    every peg: Peg {
      if touches(link, peg) { result.has(peg) != is_loose_at(plan, link, peg) }
    }
  }

  var touched = Set<Peg>(), held = Set<Peg>()
  for link, _ in plan.widths {
    invariant every peg: Peg {
      touched.has(peg) == any done, _ in plan.widths { not _rest.has(done) and touches(done, peg) }
    }

    invariant every peg in held { touched.has(peg) }
    invariant every done, _ in plan.widths {
      every peg: Peg {
        if not _rest.has(done) and touches(done, peg) {
          held.has(peg)
            == (is_port(peg) or any other, _ in plan.widths {
              not _rest.has(other) and other != done and touches(other, peg)
            })
        }
      }
    }

    for peg in [link.first, link.second] {
      if touched.has(peg) or is_port(peg) { held.add(peg) }
      touched.add(peg)
    }
  }

  held
}

fn is_port(peg: Peg) -> Bool { peg == lattice.inlet or lattice.outlet_at(peg) is not none }
