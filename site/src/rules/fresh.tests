import ./lattice { Link }
import ./layouts { Layout }
import ./sketches { traced }
import ./surprise

test "the head start is 700, 400 or 300 beats, by the outlets that a working link touches" {
  for (routes, beats) in [
    (List<(Int, Int, Str)>(), 700),
    ([(24, 2, `-`), (24, 10, `-`)], 700),
    ([(24, 2, `-j`), (24, 2, `\`)], 700),
    ([(22, 6, `////`), (24, 10, `-`)], 400),
    ([(26, 6, `jj\\`)], 400),
    ([(22, 6, `////`), (22, 6, `\\\\`)], 300),
  ] {
    var plan = traced(routes, onto: Layout.line.plan())
    expect head_start(plan) == beats

    plan.erase(Link { first: 81, second: 82 })
    expect head_start(plan) == 700
  }
}

// The head start would otherwise differ from a run of all that's on the plate.
test "Surprise draws no idle link" (seed: u32) {
  plan = surprise.plan(seed)
  expect idle.working_part(plan) == plan
}
