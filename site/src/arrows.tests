test "the arrows can cross every link, starting from the inlet" {
  var reached: List<Walker> = [Walker()], crossed = Set<Link>(), done = 0
  while done < reached.size {
    for arrow in Arrow.all {
      var walker = copy reached[done]
      if walker.step(arrow) is some(link) { crossed.add(link) }
      if not reached.has(walker) { reached.push(walker) }
    }

    done += 1
  }

  // Each row has 13 or 12 level links, and there are 26 slanting ones between each two rows.
  expect crossed.size == 7 * 13 + 6 * 12 + 12 * 26
}

test "up and down slant the way that the walker last went, and turn back at an edge" {
  var walker = Walker()
  path = [Arrow.right, :up, :up, :left, :down, :down, :down, :left].map(arrow => {
    _ = walker.step(arrow)
    (column_of(walker.peg), row_of(walker.peg))
  })

  expect path == [(2, 6), (3, 5), (4, 4), (2, 4), (1, 5), (0, 6), (1, 7), (1, 7)]
}
