import random
import ./channel { Drop }
import ./lattice { Outlet }

// A tile of drops that each left by `outlet(number)`, after a journey of `delay(number)`.
fn printed(count: Size, outlet: fn(Int) -> Outlet, delay: fn(Int) -> Int) -> Tile {
  marks = List.filled_by(count, number => Mark {
    drop: Drop { number, glaze: :cobalt },
    outlet: outlet(number),
    time: (number + 1) * beat + delay(number),
  })

  Tile { marks: marks.sorted_by(mark => mark.time) }
}

test "even arrivals at one outlet repeat with every drop, once there are enough to tell" {
  expect find(Tile {}, 0) == :too_soon
  expect find(printed(36, _ => :middle, _ => 900), 0) == :too_soon
  expect find(printed(37, _ => :middle, _ => 900), 0) == :repeats(1)
}

test "a repeat takes in both the outlets and the timing" {
  by_turns = printed(200, n => Outlet.all[n % 3], _ => 900)
  limping = printed(200, n => Outlet.all[n % 3], n => 900 + n % 2 * beat / 2)
  expect find(by_turns, 0) == :repeats(3)
  expect find(limping, 0) == :repeats(6)
}

test "drops that are overtaken, or still on their way, don't hide a repeat" {
  var tile = printed(200, _ => :middle, n => if n % 7 == 0 { 20 * beat } else { beat })
  tile.marks.truncate(180)
  expect find(tile, 0) == :repeats(7)
}

test "the longest repeat is found, and one that's longer counts as disorder" {
  expect find(printed(400, _ => :middle, n => n % 60 * 40), 0) == :repeats(60)
  expect find(printed(400, _ => :middle, n => n % 61 * 40), 0) == :disorder
}

test "neither a slow drift nor noise is a repeat" {
  rolls = List.filled_by(400, n => random.new(n).below(3))
  expect find(printed(400, _ => :middle, n => 2 * n), 0) == :disorder
  expect find(printed(400, n => Outlet.all[rolls[n]], _ => 900), 0) == :disorder
}

test "marks from before a change aren't read" {
  expect find(printed(200, _ => :middle, _ => 900), 190) == :too_soon
}

test "a long repeat isn't mistaken for the steady stretch within it" {
  expect find(printed(445, _ => :middle, n => if n % 50 == 0 { 1000 } else { 900 }), 0)
    == :repeats(50)
}

test "drops that take a very long way round are still part of the repeat" {
  delay = each(80, 130) * beat
  var tile = printed(800, _ => :middle, n => if n % 7 == 0 { delay } else { beat })
  tile.marks.truncate(500)
  expect find(tile, 0) == :repeats(7)
}

type Period = Int where 1 <= it <= longest_repeat
type Detour = Int where 0 <= it <= 170

// Just one drop in each turn goes to the upper outlet, so no shorter turn fits. Each drop of the
// turn may take a detour of many beats.
test "any repeat is named the same all the way through its turn" (
  period: Period,
  detour: Detour,
  takes_detour: List<Bool>,
) {
  tile = printed(
    800,
    n => if n % period == 0 { :upper } else { :middle },
    n => if takes_detour.get(n % period) == true { 900 + detour * beat } else { 900 },
  )
  for count in 500..500 + period {
    expect find(Tile { marks: tile.marks[..count] }, 0) == :repeats(period)
  }
}
