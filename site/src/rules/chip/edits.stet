// How a chip is edited to match a plan, while it keeps its drops.
part of chip

// Changes the channels to match a plan. The drops in any that have gone are blotted on the tile.
pub fn Chip.follow(edit self, plan: Plan) {
  claim @matches(plan)
  claim @is_edit_of(old self, plan)

  ordered = plan.in_reading_order()
  prove every link: Link { ordered.widths.has(link) == plan.widths.has(link) }
  @resize_or_erase(ordered)
  prove @is_edit_of(old self, plan)
  @add_missing(ordered)
  prove @is_edit_of(old self, plan)
  @settle_flows()
}

fn Chip.resize_or_erase(edit self, plan: Plan) {
  claim every channel in @channels { plan.widths.get(channel.link()) == channel.width }
  claim @is_edit_of(old self, plan)

  spec start = self
  for index in reverse 0..@channels.size {
    invariant every i in 0..index { @channels[i] == start.channels[i] }

    // Each channel that has had its turn still has its drops, or has had them blotted.
    invariant every i in index..start.channels.size {
      @has_kept_or_blotted(start.channels[i], plan)
    }

    // Nothing has been printed but the drops of channels that were erased.
    invariant every i in start.tile.marks.size..@tile.marks.size {
      is_fair_blot(@tile.marks[i], start.channels, plan)
    }

    if plan.widths.get(@channels[index].link()) is some(width) {
      @channels[index].width = width
    } else {
      @blot(index)
    }
  }
}

fn Chip.blot(edit self, index: Size) {
  spec gone = (old @channels)[index]
  claim identical(self, Chip { ..old self, channels: @channels, tile: @tile })
  claim @channels == (old @channels)[..index] + (old @channels)[index + 1..]
  claim every rider in gone.riders { @tile.has_mark(rider.drop, none) }
  claim every i in old @tile.marks.size..@tile.marks.size {
    @tile.marks[i].outlet is none and gone.holds(@tile.marks[i].drop)
  }

  erased = @channels.remove(index)
  for rider in erased.riders {
    @tile.marks.push(Mark { drop: rider.drop, outlet: none, time: @now, tick: @ticks })
  }
}

fn Chip.add_missing(edit self, plan: Plan) {
  proved require plan.is_in_reading_order()
  proved require every channel in @channels { plan.widths.get(channel.link()) == channel.width }
  claim @is_extension_of(old self) and @matches(plan)

  links = plan.widths.keys()
  for index, link in links {
    invariant index <= @channels.size and every i in 0..index { @channels[i].link() == links[i] }
    invariant every channel in @channels { plan.widths.get(channel.link()) == channel.width }
    invariant @is_extension_of(old self)

    if @channels.get(index)?.link() != link {
      @channels.insert(index, Channel(link, plan.widths[link]))
    }
  }
}

// The rest is what an edit claims.

// Whether the chip has just the plan's channels, at the plan's widths.
pub spec fn Chip.matches(self, plan: Plan) -> Bool {
  (every channel in @channels { plan.widths.get(channel.link()) == channel.width })
    and every link, _ in plan.widths {
      any channel in @channels { channel.link() == link }
    }
}

// Whether the chip has only been edited to fit a plan since it was `earlier`. The drops in each
// channel that's gone are blotted, nothing else is printed, and the other drops and the pump are
// just as they were.
pub spec fn Chip.is_edit_of(self, earlier: Chip, plan: Plan) -> Bool {
  (@released, @wait, @last_held) == (earlier.released, earlier.wait, earlier.last_held)
    and (every was in earlier.channels { @has_kept_or_blotted(was, plan) })
    and every i in earlier.tile.marks.size..@tile.marks.size {
      is_fair_blot(@tile.marks[i], earlier.channels, plan)
    }
}

spec fn Chip.has_kept_or_blotted(self, was: Channel, plan: Plan) -> Bool {
  if plan.widths.has(was.link()) {
    any channel in @channels { channel.stands_as(was) }
  } else {
    every rider in was.riders { @tile.has_mark(rider.drop, none) }
  }
}

spec fn is_fair_blot(mark: Mark, before: [Channel], plan: Plan) -> Bool {
  mark.outlet is none
    and any was in before { was.holds(mark.drop) and not plan.widths.has(was.link()) }
}
