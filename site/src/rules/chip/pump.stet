// The pump, which releases drops at the inlet, and is held up when there's no room for one.
part of chip

// Releases a drop once `spacing` ticks have passed since the last, as soon as there's room for it.
fn Chip.pump(edit self, feed: Feed) {
  claim has_pumped(old self, self)
  claim has_kept_the_spacing(old self, self, feed) and is_on_time(old self, self, feed)
  claim motion.keeps_distance(old self, self)
  claim identical(@tile, old @tile)
  claim only_the_strongest_gained(old @channels, @channels, lattice.inlet)

  next = fork.way_out(@channels, lattice.inlet) else return
  @wait = min(@wait + 1, feed.spacing)
  @now = max(@now, @released * beat + @wait * beat / feed.spacing)
  if @wait < feed.spacing { return }
  if @channels[next].room() < 0 {
    @last_held = @released
    return
  }

  @channels[next].admit(Drop { number: @released, glaze: feed.glaze(@released) }, 0)
  @released += 1
  @wait = 0
}

// Whether the oil has a way from the inlet to an outlet. The pump waits while it hasn't.
pub fn Chip.is_flowing(self) -> Bool { fork.way_out(@channels, lattice.inlet) is not none }

// The pump counts as held up until this many drops in a row have been released on time.
const drops_to_recover = 30

pub fn Chip.is_held_up(self) -> Bool {
  // The drops after the one that was held have all been on time.
  claim result == (@is_flowing() and @last_held is some(held) and @released - (held + 1) < 30)

  @last_held is some(number) and @released <= number + drops_to_recover and @is_flowing()
}

// The rest is what `Chip.tick` claims of the pump.

// Drops are released one at a time, and never sooner than the spacing says.
spec fn has_kept_the_spacing(before: Chip, after: Chip, feed: Feed) -> Bool {
  if after.released == before.released { return after.wait <= before.wait + 1 }
  after.released == before.released + 1 and before.wait + 1 >= feed.spacing and after.wait == 0
}

// While oil leaves the inlet, every tick counts toward the next drop. That's released as soon as
// it's due, unless another is in the mouth of the strongest branch.
spec fn is_on_time(before: Chip, after: Chip, feed: Feed) -> Bool {
  every i, _ in before.channels {
    if fork.is_strongest(before.channels, lattice.inlet, i) and after.released == before.released {
      after.wait == min(before.wait + 1, feed.spacing)
        and (after.wait < feed.spacing
          or (after.channels.get(i) is some(branch)
            and any rider in branch.riders { branch.distance(lattice.inlet, rider) < gap }))
    }
  }
}

// A drop is held up just when it's due, oil leaves the inlet, and yet it isn't released.
spec fn has_noted_any_wait(before: Chip, after: Chip, feed: Feed) -> Bool {
  if before.is_flowing() and before.wait + 1 >= feed.spacing and after.released == before.released {
    after.last_held == before.released
  } else {
    after.last_held == before.last_held
  }
}
