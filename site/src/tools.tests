import shading { vec2 }
import ./looking { grid }
import ./rules/sketches { backward, traced }
import ./rules/surprise

// The plan after a stroke that's pressed at the first place, and let go at the last.
fn stroked(plan: Plan, tool: Tool, path: [Vec2]) -> Plan {
  var gesture = Gesture.begin(tool, path[0], plan)
  for at in path[1..] { gesture.move_to(at) }
  gesture.finish()
  gesture.plan
}

test "a drag draws through every peg on its way, however quick or shaky it is" {
  expect stroked(Plan {}, :draw, [grid(0, 6), grid(6, 6), grid(9, 3)]) == traced([(0, 6, `---///`)])

  shaky =
    List.filled_by(13, k => grid(F32(k) / 2, 6) + vec2(0, if k % 2 == 0 { 0.25 } else { -0.25 }))
  expect stroked(Plan {}, :draw, shaky) == traced([(0, 6, `---`)])
}

test "a drag between any two pegs joins them without a break" (from: Peg, to: Peg) {
  links = stroked(Plan {}, :draw, [place_of(from), place_of(to)]).widths.keys()
  for peg in 0..lattice.peg_count {
    arms = links.count(link => link.first == peg or link.second == peg)
    expect (arms % 2 == 1) == ((peg == from) != (peg == to))
  }
}

test "a tap with the pen pinches a link, and draws nothing" {
  line = traced([(0, 6, `---`)])
  expect stroked(line, :draw, [grid(3, 6), grid(3.1, 6)]) == traced([(0, 6, `--<-`)])
  expect stroked(line, :draw, [grid(3, 9)]) == line
  expect stroked(line, :draw, [grid(0, 6), grid(6, 6)]) == line
}

test "rubbing to and fro changes each link once" {
  (line, rub) = (traced([(0, 6, `----`)]), [grid(3, 6), grid(5, 6), grid(3, 6)])
  expect stroked(line, :pinch, rub) == traced([(0, 6, `--<-<-`)])
  expect stroked(line, :widen, rub) == traced([(0, 6, `-->->-`)])
}

test "the eraser takes the link that it's on, and spares the next" {
  expect stroked(traced([(0, 6, `---`)]), :erase, [grid(4.2, 6), grid(5.5, 6), grid(4.2, 6)])
    == traced([(0, 6, `--`)])
}

// On a peg, or outside a bend, two links can be just as near.
test "a stroke changes the same links in any order of drawing" (seed: u32, tool: Tool) {
  plan = surprise.plan(seed)
  for link, _ in plan.widths {
    tap = [place_of(link.first)]
    expect stroked(plan, tool, tap) == stroked(backward(plan), tool, tap)
  }
}
