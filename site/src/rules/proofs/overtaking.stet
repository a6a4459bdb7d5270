// Why fair moves keep drops in order: no drop goes as far in a tick as the gap between two.
part of overtaking

pub proof fn follows_from_fair_moves(before: Chip, after: Chip) {
  require motion.moves_fairly(before, after)
  claim never_happens(before, after)

  prove every route: List<Size> {
    every rear: Drop {
      every front: Drop {
        if is_route(before.channels, route) and is_behind(before, before, route, rear, front) {
          not is_behind(before, after, route, front, rear)
        }
      }
    }
  } by {
    on_route(before, after, route, rear, front)
  }
}

proof fn on_route(before: Chip, after: Chip, route: [Size], rear: Drop, front: Drop) {
  require motion.moves_fairly(before, after), is_route(before.channels, route)
  claim if is_behind(before, before, route, rear, front) {
    not is_behind(before, after, route, front, rear)
  }

  prove every p, index in route {
    every was in before.channels[index].riders {
      every q, later in route {
        every now in after.channels[later].riders {
          if was.drop == now.drop {
            is_short_step(
              p,
              was.at,
              q,
              after.channels[later].distance(before.channels[later].from, now),
            )
          }
        }
      }
    }
  } by {
    takes_a_short_step(before, after, route, p, was, q, now)
  }
}

// From a position in channel `p` of a route, to one in channel `q`.
spec fn is_short_step(p: Int, from: Int, q: Int, to: Int) -> Bool {
  (q == p and from <= to <= from + top_pace)
    or (q == p + 1 and from + top_pace >= length and to <= top_pace)
}

proof fn takes_a_short_step(
  before: Chip,
  after: Chip,
  route: [Size],
  p: Int,
  was: Rider,
  q: Int,
  now: Rider,
) {
  require motion.moves_fairly(before, after), is_route(before.channels, route)
  require 0 <= p < route.size, 0 <= q < route.size, was.drop == now.drop
  require before.channels[route[p]].riders.has(was), after.channels[route[q]].riders.has(now)
  claim is_short_step(
    p,
    was.at,
    q,
    after.channels[route[q]].distance(before.channels[route[q]].from, now),
  )

  if before.channels[route[p]].riders.find(was) is some(k) {
    chip.is_in_one_place(before, route[p], k)
  }
}
