// The links that have been drawn, and their widths, with no oil or drops. This is what a person
// edits, and what undoing a stroke brings back.
import ./channel { Width }
import ./lattice { Link, Peg }

pub data Plan { widths: Map<Link, Width> = Map() }

// The same plan, with no trace of the order in which its links were drawn.
pub fn Plan.in_reading_order(self) -> Plan {
  claim result == self and result.is_in_reading_order()

  links = @widths.keys().sorted_by(link => link.rank())
  Plan { widths: Map.of(links, link => (link, @widths[link])) }
}

pub spec fn Plan.is_in_reading_order(self) -> Bool {
  @widths.keys().strictly_sorted((one, other) => one.rank() < other.rank())
}

pub proof fn has_one_reading_order(one: Plan, other: Plan) {
  require one == other, one.is_in_reading_order(), other.is_in_reading_order()
  claim identical(one, other)

  same_members_sorted(one.widths.keys(), other.widths.keys(), (a, b) => a.rank() < b.rank())
  maps_go_by_entries()
}

// Adds a link, unless it's there already.
pub fn Plan.draw(edit self, link: Link) {
  if not @widths.has(link) { @widths[link] = :plain }
}

pub fn Plan.erase(edit self, link: Link) { _ = @widths.swap_remove(link) }

// Widens a link by some steps, or narrows it if they're negative, as far as widths go.
pub fn Plan.resize(edit self, link: Link, steps: Int) {
  width = @widths.get(link) else return
  @widths[link] = Width.all[(Int(width) + steps).clamp(0, Width.all.size - 1)]
}

// Draws a path from a column and row. In `route`, `-` goes right, `/` goes up and right, and `\`
// goes down and right, while `j` goes down and left. A `<` pinches the last link by a step, and a
// `>` widens it.
pub fn Plan.trace(edit self, column: Int, row: Int, route: Str) {
  var at: Peg = lattice.peg_at(column, row) else panic("a route has to start at a peg")
  var last: Link? = none
  for letter in route.chars {
    if letter is '<' | '>' {
      @resize(last else panic("there's no link to resize"), if letter == '<' { -1 } else { 1 })
      continue
    }

    next = step_from(at, letter) else panic("the route {route} leaves the lattice")
    link = lattice.link_between(at, next) else panic("a step has to reach a neighbor")
    @draw(link)
    (at, last) = (next, link)
  }
}

fn step_from(peg: Peg, letter: Char) -> Peg? {
  (across, down) = match letter {
    '-' => (2, 0)
    '/' => (1, -1)
    '\\' => (1, 1)
    'j' => (-1, 1)
    else => return none
  }

  lattice.peg_at(lattice.column_of(peg) + across, lattice.row_of(peg) + down)
}
