test "a route draws its links, and pinches the one before a <" {
  var plan = Plan {}
  plan.trace(0, 6, `-/<<\>j`)
  drawn = plan.widths.map((link, width) => (Int(link.first), Int(link.second), width))
  expect drawn == [(81, 82, :plain), (69, 82, :pinched), (69, 83, :wide), (83, 96, :plain)]
}

test "a width stops at its limits, and drawing over a link leaves it as it is" {
  link = Link { first: 0, second: 1 }
  var plan = Plan {}
  plan.resize(link, -1)
  expect plan == Plan {}

  plan.draw(link)
  plan.resize(link, -9)
  plan.draw(link)
  expect plan.widths.get(link) == :hair

  plan.resize(link, 9)
  expect plan.widths.get(link) == :wide

  plan.erase(link)
  expect plan == Plan {}
}
