test "the inlet and the outlets are on opposite edges" {
  expect peg_at(0, 6) == inlet
  expect [2, 6, 10].map(row => peg_at(26, row)) == Outlet.all.map(outlet => some(outlet.peg))
  expect outlet_at(Outlet.lower.peg) == :lower and outlet_at(inlet) is none
}

test "a peg is found at its own column and row" (peg: Peg) {
  expect peg_at(column_of(peg), row_of(peg)) == peg
}

test "links join neighbors, and never wrap around an edge" {
  peg = each(0..peg_count)
  for other in 0..peg_count {
    expect (link_between(peg, other) is not none) == neighbors(peg).has(other)
    expect link_between(peg, other) == link_between(other, peg)
  }

  expect neighbors(peg).all(other => (other - peg).abs() <= reach)
}

expect neighbors(0) == [1, 14]
expect neighbors(inlet) == [68, 82, 95]
expect peg_at(1, 0) is none and peg_at(-1, 1) is none and peg_at(0, 14) is none
