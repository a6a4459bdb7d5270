// Which of a plan's links are idle: those that no chain joins to the inlet, and those in dead ends.
// The rest are working, whether or not any oil runs in them.
import ./lattice { Peg }
import ./plan { Plan }

// The working links, with their widths.
pub fn working_part(plan: Plan) -> Plan {
  (joined, trimmed) = (pegs_joined_to_inlet(plan), without_dead_ends(plan))
  Plan { widths: trimmed.widths.filter((link, _) => joined.has(link.first)) }
}

fn pegs_joined_to_inlet(plan: Plan) -> Set<Peg> {
  var joined = Set.of([lattice.inlet])
  loop {
    var has_grown = false
    for link, _ in plan.widths {
      if joined.has(link.first) == joined.has(link.second) { continue }
      joined.add(link.first)
      joined.add(link.second)
      has_grown = true
    }

    if not has_grown { return joined }
  }
}

fn without_dead_ends(plan: Plan) -> Plan {
  var rest = copy plan
  loop {
    held = pegs_that_hold(rest)
    if rest.widths.all((link, _) => held.has(link.first) and held.has(link.second)) { return rest }
    rest.widths.retain((link, _) => held.has(link.first) and held.has(link.second))
  }
}

// The pegs where a link doesn't end loose: the inlet, the outlets, and any where links meet.
fn pegs_that_hold(plan: Plan) -> Set<Peg> {
  var touched = Set<Peg>(), held = Set<Peg>()
  for link, _ in plan.widths {
    for peg in [link.first, link.second] {
      if touched.has(peg) or peg == lattice.inlet or lattice.outlet_at(peg) is not none {
        held.add(peg)
      }

      touched.add(peg)
    }
  }

  held
}
