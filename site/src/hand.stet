// The person's hand: the tool that it holds, where it is, and the stroke that it's making.
import browser
import shading { Vec2, vec2 }
import ./arrows { Walker }
import ./picture/cursor { Cursor }
import ./picture/sheet { row_height }
import ./picture/stage { Stage, place_of, plate }
import ./rules/chip { Spacing }
import ./rules/layouts { Layout }
import ./studio
import ./tools { Gesture, Tool }

pub var tool = Tool.draw
var at: Vec2? = none
var gesture: Gesture? = none
var holds_tile = false

// Whether a stroke that's under way has changed the channels.
pub live is_redrawing = @gesture is some(stroke) and stroke.plan != stroke.before

// Only the pointer that pressed first is heard, so that a second finger can't scribble.
var pressed_by: Int? = none

// The arrow keys have a cursor of their own, which shows until the pointer moves or the focus goes.
var walker = Walker()
var is_walking = false

const rows_in_a_page = 4.0

// A stroke is always made with the tool that the page shows.
tested claim if @gesture is some(stroke) { stroke.tool == @tool }

pub fn pick_up(chosen: Tool) {
  if chosen != @tool { let_go() }
  @tool = chosen
}

fn stage_of(event: PointerEvent) -> Stage { Stage(F32(event.width), F32(event.height)) }

fn place_under(event: PointerEvent) -> Vec2 {
  stage_of(event).place_at(vec2(F32(event.x), F32(event.y)))
}

fn is_over_tile(event: PointerEvent) -> Bool {
  stage_of(event).tile.distance(place_under(event)) < 0
}

// The page can miss the release of a mouse or a pen, as when another window takes it.
fn is_from_pressed_mouse_or_pen(event: PointerEvent) -> Bool {
  @pressed_by == event.id and not event.touch
}

// This goes by the buttons, since a pen or a trackpad can be down with no pressure.
pub fn let_go_if_released(event: PointerEvent) {
  if not is_from_pressed_mouse_or_pen(event) { return }
  if browser.event_of(event.handle)?.as<MouseEvent>()?.buttons == 0 { let_go() }
}

pub fn press(event: PointerEvent) {
  // It can only press again once it has been released.
  if is_from_pressed_mouse_or_pen(event) { let_go() }
  if @pressed_by is not none or event.button != 0 { return }
  place = place_under(event)
  (@pressed_by, @at, @holds_tile) = (event.id, place, is_over_tile(event))
  if plate.distance(place) > 0 { return }

  stroke = Gesture.begin(@tool, place, studio.experiment.plan)
  studio.redraw(stroke.plan)
  @gesture = stroke
}

pub fn move(event: PointerEvent) {
  let_go_if_released(event)
  if @pressed_by is some(id) and id != event.id { return }
  place = place_under(event)
  if @holds_tile and @at is some(last) { studio.scroll_back(F64((place.y - last.y) / row_height)) }
  (@at, @is_walking) = (place, false)
  if edit @gesture is some(stroke) {
    stroke.move_to(place)
    studio.redraw(stroke.plan)
  }
}

pub fn lift(event: PointerEvent) {
  if @pressed_by != event.id { return }
  if edit @gesture is some(stroke) {
    stroke.finish()
    studio.redraw(stroke.plan)
  }

  let_go()
  if event.touch { @at = none }
}

// Ends the stroke where it has got to.
pub fn let_go() {
  (@pressed_by, @holds_tile) = (none, false)
  if @gesture.take() is some(stroke) { studio.finish_stroke(stroke.before) }
}

// Each of these ends the stroke first, since one that went on would put its own plan back.
pub fn start_over(layout: Layout) {
  let_go()
  studio.start_over(layout.plan(), layout.spacing)
}

// An unfinished entry does nothing, so it leaves a stroke alone too.
pub fn choose_entry(spacing: Spacing) {
  if studio.experiment.survey.entry(spacing) is none { return }
  let_go()
  studio.choose_entry(spacing)
}

pub fn invent() {
  let_go()
  studio.invent()
}

pub fn undo() {
  let_go()
  studio.undo()
}

pub fn redo() {
  let_go()
  studio.redo()
}

pub fn turn_wheel(event: PointerEvent) {
  rows = rows_turned_back(event) else return
  event.prevent_default()
  studio.scroll_back(rows)
}

// The wheel is left to the browser away from the tile, and when Ctrl makes it zoom.
fn rows_turned_back(event: PointerEvent) -> F64? {
  if event.ctrl or not is_over_tile(event) { return none }
  -event.dy * F64(stage_of(event).pixel_size / row_height)
}

pub fn leave(event: PointerEvent) {
  let_go_if_released(event)
  @at = none
}

// With Shift, an arrow uses the tool on the link that it crosses.
pub fn hear(key: KeyEvent) {
  if key.ctrl or key.meta or key.alt { return }
  if key.key is "PageUp" | "PageDown" {
    key.prevent_default()
    studio.scroll_back(if key.key == "PageUp" { rows_in_a_page } else { -rows_in_a_page })
    return
  }

  arrow = arrows.arrow_for(key.key) else return
  key.prevent_default()
  let_go()
  @is_walking = true
  if @walker.step(arrow) is some(link) and key.shift {
    before = copy studio.experiment.plan
    var plan = copy before
    @tool.use_on(edit plan, link)
    studio.redraw(plan)
    studio.finish_stroke(before)
  }
}

pub fn stop_walking() { @is_walking = false }

pub fn cursor_now() -> Cursor? {
  color = if @tool == :erase { cursor.red } else { cursor.gold }
  if @is_walking {
    return Cursor { from: place_of(@walker.peg), to: place_of(@walker.peg), radius: 0.46, color }
  }

  place = try @at
  if plate.distance(place) > 0 { return none }

  if @tool == :draw {
    peg = place_of(@gesture?.anchor else tools.nearest_peg(place))
    return Cursor { from: peg, to: if @gesture is none { peg } else { place }, radius: 0.24, color }
  }

  link = tools.link_near(place, studio.experiment.plan)
    else return Cursor { from: place, to: place, radius: 0.12, color }
  (first, second) = (place_of(link.first), place_of(link.second))
  Cursor { from: first.mix(second, 0.2), to: first.mix(second, 0.8), radius: 0.34, color }
}
