// Changed copies of a chip. A chip that has run unseen, in one glaze or without its idle links, is
// made fit for the plate by these.
part of chip

// The glazes all flow alike, so this is the chip that the same run would have made in the feed's.
pub fn Chip.reglazed(self, feed: Feed) -> Chip {
  claim result.is_reglazed(self, feed)

  channels = @channels.map(channel => channel.reglazed(number => feed.glaze(number)))
  marks =
    @tile.marks.map(mark => Mark { ..mark, drop: mark.drop.reglazed(number => feed.glaze(number)) })
  Chip { ..self, channels, tile: Tile { marks } }
}

// The same chip, with the plan's other links too. They're meant to be idle, so that no oil runs in
// them, and the flows needn't be worked out again.
pub fn Chip.extended(self, plan: Plan) -> Chip {
  require every channel in @channels { plan.widths.get(channel.link()) == channel.width }
  claim result.matches(plan) and result.is_extension_of(self)
  claim result.is_held_up() == @is_held_up()

  var chip = self
  chip.add_missing(plan.in_reading_order())
  chip
}

// The rest is what those two claim.

// Whether every drop and mark has the feed's glaze for its number, and all else is as in `other`.
pub spec fn Chip.is_reglazed(self, other: Chip, feed: Feed) -> Bool {
  identical(self, Chip { ..other, channels: @channels, tile: @tile })
    and have_same_oil(other.channels, @channels)
    and (every i, channel in @channels {
      channel.riders.size == other.channels[i].riders.size
        and every k, was in other.channels[i].riders {
          channel.riders[k] == Rider { ..was, drop: in_glaze(was.drop, feed) }
        }
    })
    and @tile.marks.size == other.tile.marks.size
    and every i, was in other.tile.marks {
      @tile.marks[i] == Mark { ..was, drop: in_glaze(was.drop, feed) }
    }
}

spec fn in_glaze(drop: Drop, feed: Feed) -> Drop { Drop { ..drop, glaze: feed.glaze(drop.number) } }

// Whether this is `other` but for some more channels, which have no drops and no flow.
pub spec fn Chip.is_extension_of(self, other: Chip) -> Bool {
  identical(self, Chip { ..other, channels: @channels })
    and (every was in other.channels { @channels.has(was) })
    and other.has_busy_channels_of(self)
}

// Whether two chips are the same but for channels that have no drops and no flow.
pub spec fn Chip.differs_only_in_empty_channels(self, other: Chip) -> Bool {
  identical(self, Chip { ..other, channels: @channels })
    and @has_busy_channels_of(other)
    and other.has_busy_channels_of(self)
}

spec fn Chip.has_busy_channels_of(self, other: Chip) -> Bool {
  every channel in other.channels {
    @channels.has(channel) or (channel.riders.is_empty() and channel.flow == 0)
  }
}
