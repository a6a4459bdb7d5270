// Invents a chip. It starts with a route to one outlet, and adds branches wherever they fit.
import random { Rng }
import ./lattice { Outlet, Peg, column_of, row_of }
import ./plan { Plan }

pub fn plan(seed: Int) -> Plan {
  var rng = random.new(seed), made = Plan {}
  var outlets = List.filled_by(Outlet.all.size, k => Outlet.all[k])
  rng.shuffle(edit outlets)

  made.trace(0, 6, "-" + route(2, 6, 24, row_of(outlets[0].peg), 2 + rng.below(9)) + "-")
  for outlet in outlets[1..2 + rng.below(2)] { add_branch(edit made, outlet, edit rng) }
  for _ in 0..3 + rng.below(3) { add_branch(edit made, none, edit rng) }

  links = made.widths.keys()
  for _ in 0..3 { made.resize(links[rng.below(links.size)], -2) }
  made
}

// A route that climbs or dives to the row `via`, runs level, and then makes for its end.
fn route(column: Int, row: Int, end_column: Int, end_row: Int, via: Int) -> Text {
  level = (end_column - column - (via - row).abs() - (end_row - via).abs()) / 2
  slope(via - row) + "-".repeat(level) + slope(end_row - via)
}

fn slope(rows_down: Int) -> Text {
  (if rows_down < 0 { `/` } else { `\` }).repeat(rows_down.abs())
}

// Adds a branch that leads to an outlet, or else back into the channels, if it can find room.
fn add_branch(edit made: Plan, outlet: Outlet?, edit rng: Rng) {
  used = pegs_of(made)
  choices = used.filter(peg => 2 <= column_of(peg) <= 24)
  for _ in 0..200 {
    from = choices[rng.below(choices.size)]
    to: Peg = if outlet is some(port) { port.peg - 1 } else { choices[rng.below(choices.size)] }
    via = rng.below(lattice.rows)
    climb = (via - row_of(from)).abs() + (row_of(to) - via).abs()
    if column_of(to) - column_of(from) < max(climb, 5) { continue }

    steps = route(column_of(from), row_of(from), column_of(to), row_of(to), via)
    whole = if outlet is none { steps } else { steps + "-" }
    var branch = Plan {}
    branch.trace(column_of(from), row_of(from), whole)
    if not has_room(pegs_of(branch), used, [from, if outlet is none { to } else { from }]) {
      continue
    }

    made.trace(column_of(from), row_of(from), whole)
    return
  }
}

fn pegs_of(made: Plan) -> List<Peg> {
  made.widths.keys().flat_map(link => [link.first, link.second])
}

// A branch meets the other channels only at its joints, and keeps clear of them once it has left.
fn has_room(branch: [Peg], used: [Peg], joints: [Peg]) -> Bool {
  branch.all(peg => {
    if joints.has(peg) { return true }
    is_leaving = joints.any(joint => lattice.are_neighbors(joint, peg))
    not used.has(peg) and (is_leaving or not lattice.neighbors(peg).any(near => used.has(near)))
  })
}
