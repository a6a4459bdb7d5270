import ./channel { Drop, Flow }
import ./lattice { Link }

// The peg at the middle of these tests, and its neighbors.
const hub = 83
const up_left = 69
const up_right = 70
const right = 84
const down_left = 96
const down_right = 97

fn running(from: Peg, to: Peg, flow: Flow, drop_at: Position? = none, number: Size = 0) -> Channel {
  var channel = Channel(Link { first: min(from, to), second: max(from, to) }, :plain)
  channel.set_flow(if from < to { flow } else { -flow })
  if drop_at is some(at) and channel.room() >= 0 {
    channel.admit(Drop { number, glaze: :jade }, at)
  }

  channel
}

test "the strongest outward flow wins, however strong the inward ones are" {
  channels = [
    running(up_left, hub, 900),
    running(hub, up_right, 200),
    running(hub, down_right, 400),
    running(hub, right, 300),
  ]
  expect way_out(channels, hub) == 2
  expect way_out(channels, right) is none
}

test "a tie goes to the higher branch, whichever was drawn first" {
  (upper, lower) = (running(hub, up_right, 500), running(hub, down_right, 500))
  expect way_out([upper, lower], hub) == 0
  expect way_out([lower, upper], hub) == 1
}

test "no drop takes a branch where the oil is still" {
  expect way_out([running(hub, right, 0)], hub) is none
}

test "of two drops that are about to merge, the nearer goes first" {
  (near, far) = (
    running(down_left, hub, 200_000, drop_at: 70_000),
    running(up_left, hub, 200_000, drop_at: 57_000),
  )
  channels = [near, far, running(hub, right, 400_000)]
  expect stop_line(channels, near) == length
  expect stop_line(channels, far) == length - gap
}

test "in a dead heat, the older drop goes first, whichever branch it's in" {
  (first_from, second_from) = each((up_left, down_left), (down_left, up_left))
  (older, younger) = (
    running(first_from, hub, 200_000, drop_at: 57_000, number: 3),
    running(second_from, hub, 200_000, drop_at: 57_000, number: 4),
  )
  expect stop_line([younger, older], older) == length
  expect stop_line([younger, older], younger) == length - gap
}

test "a drop that has all but stopped holds nobody up" {
  (stalled, moving) =
    (running(up_left, hub, 500, drop_at: 90_000), running(down_left, hub, 200_000, drop_at: 57_000))
  expect stop_line([stalled, moving], moving) == length
}

test "a drop keeps its distance from one that has just gone through the peg" {
  following = running(up_left, hub, 200_000, drop_at: 60_000)
  expect stop_line([following, running(hub, right, 200_000, drop_at: 10_000)], following) == 68_000
}
