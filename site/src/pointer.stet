// What a pointer's event says: where it is on the bench, and whether it's held down.
import browser
import shading { Vec2, vec2 }
import ./picture/stage { Stage }

pub fn stage_of(event: PointerEvent) -> Stage { Stage(F32(event.width), F32(event.height)) }

pub fn place_under(event: PointerEvent) -> Vec2 {
  stage_of(event).place_at(vec2(F32(event.x), F32(event.y)))
}

pub fn is_over_tile(event: PointerEvent) -> Bool {
  stage_of(event).tile.distance(place_under(event)) < 0
}

// This goes by the buttons, since a pen or a trackpad can be down with no pressure.
pub fn is_hovering(event: PointerEvent) -> Bool {
  browser.event_of(event.handle)?.as<MouseEvent>()?.buttons == 0
}
