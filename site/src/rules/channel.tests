fn holding(positions: [Position], width: Width = :plain) -> Channel {
  var channel = Channel(Link { first: 0, second: 1 }, width)
  for number, at in positions {
    if channel.room() >= 0 { channel.admit(Drop { number, glaze: :cobalt }, at) }
  }

  channel
}

fn Channel.contents(self) -> List<(Int, Int)> {
  @riders.map(rider => (Int(rider.drop.number), Int(rider.at)))
}

test "each drop adds resistance, and so does a pinch" {
  expect holding([]).resistance() == 100.0
  expect holding([50_000]).resistance() == 250.0
  expect holding([50_000, 0]).resistance() == 400.0
  expect 177.0 < holding([], width: :narrow).resistance() < 178.0
}

test "the oil carries every drop at the same pace, which is faster in a pinch" {
  var plain = holding([50_000, 0]), narrow = holding([50_000, 0], width: :narrow)
  plain.set_flow(300_000)
  narrow.set_flow(300_000)
  plain.carry(length)
  narrow.carry(length)
  expect plain.contents() == [(0, 53_000), (1, 3_000)]
  expect narrow.contents() == [(0, 54_000), (1, 4_000)]
}

test "drops queue behind one that's held up" {
  var channel = holding([50_000, 0])
  channel.set_flow(pump_flow)
  for _ in 0..20 { channel.carry(60_000) }
  expect channel.contents() == [(0, 60_000), (1, 18_000)]
  expect not channel.has_arrival()
}

test "when the oil turns round, the last drop in is the first out" {
  var channel = holding([70_000, 10_000])
  channel.set_flow(-pump_flow)
  expect (channel.from, channel.to) == (1, 0)
  expect channel.contents() == [(1, 90_000), (0, 30_000)]

  channel.carry(length)
  channel.carry(length)
  expect channel.has_arrival()
  if channel.has_arrival() { expect channel.let_out().number == 1 }
}

test "a new drop stays behind the last one" {
  expect holding([50_000, 30_000]).contents() == [(0, 50_000), (1, 8_000)]
  expect holding([41_999]).room() < 0
}
