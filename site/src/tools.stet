// What a stroke of the pointer across the plate does to the plan.
import shading { Vec2 }
import ./picture/shapes { distance_to_line }
import ./picture/stage { place_of }
import ./rules/lattice { Link, Peg }
import ./rules/plan { Plan }

pub table Tool | title: Str | hint: Str {
  draw         | "Draw"     | "Drag from peg to peg to cut a channel. Tap one to pinch it."
  pinch        | "Pinch"    | "Tap or rub a channel to narrow it."
  widen        | "Widen"    | "Tap or rub a channel to widen it."
  erase        | "Erase"    | "Rub a channel out. Its drops are blotted on the tile."
}

pub fn Tool.use_on(self, edit plan: Plan, link: Link) {
  match self {
    :draw => plan.draw(link)
    :pinch => plan.resize(link, -1)
    :widen => plan.resize(link, 1)
    :erase => plan.erase(link)
  }
}

// A stroke takes hold of a peg, or touches a link, once it's this near.
const peg_reach: F32 = 0.42
const link_reach: F32 = 0.36

// A press that moves less than this is a tap.
const tap_slack: F32 = 0.2

// `before` is the plan as it was at the press, and `plan` is what the stroke has made of it.
// `anchor` is the peg that the pen last passed. `touched` has the links that have had their
// turn, so that one stroke changes each just once.
pub type Gesture {
  pub readonly tool: Tool,
  pub readonly before: Plan,
  pub readonly plan: Plan,
  pub readonly anchor: Peg,
  start: Vec2,
  at: Vec2,
  is_tap: Bool = true,
  touched: Set<Link> = Set(),
}

pub fn Gesture.begin(tool: Tool, at: Vec2, plan: Plan) -> Gesture {
  var gesture = Gesture { tool, before: plan, plan, anchor: nearest_peg(at), start: at, at }
  gesture.apply()
  gesture
}

// A quick pointer is reported only now and then, so this goes to it in short steps.
pub fn Gesture.move_to(edit self, to: Vec2) {
  if (to - @start).length() > tap_slack { @is_tap = false }
  if @is_tap { return }

  from = @at
  steps = ((to - from).length() / 0.1).ceil().to_int_clamped(1, 400)
  for step in 1..=steps {
    @at = from.mix(to, F32(step) / F32(steps))
    @apply()
  }
}

pub fn Gesture.finish(edit self) {
  if @tool == :draw and @is_tap and link_near(@start, @plan) is some(link) {
    @plan.resize(link, -1)
  }
}

fn Gesture.apply(edit self) {
  if @tool == :draw { @draw() } else if @touch() is some(link) { @tool.use_on(edit @plan, link) }
}

// The link under the pointer, unless this stroke has already touched it. It goes by the plan
// from before the stroke, so that an erased link doesn't hand the pointer on to its neighbor.
fn Gesture.touch(edit self) -> Link? {
  link = try link_near(@at, @before)
  if @touched.has(link) { return none }
  @touched.add(link)
  link
}

// Joins the anchor to the peg under the pointer, by way of any that were skipped.
fn Gesture.draw(edit self) {
  goal = nearest_peg(@at)
  if (place_of(goal) - @at).length() > peg_reach { return }

  while @anchor != goal {
    next = nearest_of(lattice.neighbors(@anchor), place_of(goal))
    @plan.draw(lattice.link_between(@anchor, next) else panic("neighbors have a link"))
    @anchor = next
  }
}

pub fn nearest_peg(at: Vec2) -> Peg {
  nearest_of(List.filled_by(lattice.peg_count, peg => Peg(peg)), at)
}

fn nearest_of(pegs: [Peg], at: Vec2) -> Peg {
  pegs.min_by(peg => (place_of(peg) - at).length())
    else panic("there are always pegs to choose from")
}

// Of two that are just as near, it's the first in reading order.
pub fn link_near(at: Vec2, plan: Plan) -> Link? {
  link = try plan.widths.keys().min_by(link => (distance_to(link, at), link.rank()))
  if distance_to(link, at) < link_reach { link } else { none }
}

fn distance_to(link: Link, at: Vec2) -> F32 {
  distance_to_line(at, place_of(link.first), place_of(link.second))
}
