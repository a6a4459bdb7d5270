// Drops never pass each other, along any number of channels. `Chip.tick` claims this.
import ./channel { Channel, Drop, Rider, gap, length, top_pace }
import ./chip { Chip }
import ./motion

part proofs/overtaking

// Any two drops that are on a route both before and after a tick are still in the same order. A
// branch, which runs from one junction to the next, is such a route.
pub spec fn never_happens(before: Chip, after: Chip) -> Bool {
  every route: List<Size> {
    every rear: Drop {
      every front: Drop {
        if is_route(before.channels, route) and is_behind(before, before, route, rear, front) {
          not is_behind(before, after, route, front, rear)
        }
      }
    }
  }
}

// Whether these are the indexes of channels that each lead into the next, with no peg met twice.
pub spec fn is_route(channels: [Channel], route: [Size]) -> Bool {
  (every index in route { index < channels.size }) and every p, one in route {
    every q, other in route { (channels[one].to == channels[other].from) == (q == p + 1) }
  }
}

// Whether `rear` is behind `front` on the route `now`, going the way that its oil ran `before`.
pub spec fn is_behind(before: Chip, now: Chip, route: [Size], rear: Drop, front: Drop) -> Bool {
  any p, one in route {
    any q, other in route {
      before.channels.get(one) is some(was)
        and now.channels.get(one) is some(ours)
        and now.channels.get(other) is some(theirs)
        and any r in ours.riders {
          r.drop == rear and any s in theirs.riders {
            s.drop == front
              and (p < q or (p == q and ours.distance(was.from, r) < theirs.distance(was.from, s)))
          }
        }
    }
  }
}
