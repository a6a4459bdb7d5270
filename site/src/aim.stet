// The cursor's shape, which shows what the hand is about to act on.
import ./hand
import ./picture/cursor { Cursor }
import ./picture/stage { place_of, plate }
import ./studio
import ./tools

pub fn cursor_now() -> Cursor? {
  color = if hand.tool == :erase { cursor.red } else { cursor.gold }
  if hand.walked_to is some(reached) {
    return Cursor { from: place_of(reached), to: place_of(reached), radius: 0.46, color }
  }

  place = try hand.at
  if plate.distance(place) > 0 { return none }

  if hand.tool == :draw {
    peg = place_of(hand.anchor else tools.nearest_peg(place))
    to = if hand.anchor is none { peg } else { place }
    return Cursor { from: peg, to, radius: 0.24, color }
  }

  link = tools.link_near(place, studio.experiment.plan)
    else return Cursor { from: place, to: place, radius: 0.12, color }
  (first, second) = (place_of(link.first), place_of(link.second))
  Cursor { from: first.mix(second, 0.2), to: first.mix(second, 0.8), radius: 0.34, color }
}
