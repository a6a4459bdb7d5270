// What holds partway through a tick. It's only here to prove the claims in chip.stet.
part of chip

// Whether only the drops have changed.
spec fn have_same_oil(before: [Channel], after: [Channel]) -> Bool {
  after.size == before.size and every i, channel in after {
    channel.from == before[i].from
      and channel.to == before[i].to
      and channel.width == before[i].width
      and channel.flow == before[i].flow
  }
}

// Whether every drop has moved fairly so far, in a tick that began at `start`. No channel has
// turned round yet.
spec fn is_under_way(start: Chip, now: Chip) -> Bool {
  have_same_oil(start.channels, now.channels) and every i, channel in now.channels {
    every rider in channel.riders { motion.is_fair_move(start, i, rider.drop, rider.at) }
  }
}
