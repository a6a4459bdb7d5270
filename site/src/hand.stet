// The person's hand: the tool that it holds, where it is, and the stroke that it's making.
import browser
import shading { Vec2 }
import ./picture/sheet { row_height }
import ./picture/stage { plate }
import ./pointer { is_over_tile, place_under }
import ./rules/chip { Spacing }
import ./rules/lattice { Link, Peg }
import ./rules/layouts { Layout }
import ./studio
import ./tools { Gesture, Tool }

pub var tool = Tool.draw
pub var at: Vec2? = none
var gesture: Gesture? = none
var holds_tile = false

// Whether a stroke that's under way has changed the channels.
pub live is_redrawing = @gesture is some(stroke) and stroke.plan != stroke.before

// Only the pointer that pressed first is heard, so that a second finger can't scribble.
var pressed_by: Int? = none

// The peg that the arrow keys have reached. The hand is there until the pointer moves or the focus
// goes.
pub var walked_to: Peg? = none

// The peg that the stroke last passed.
pub live anchor = @gesture?.anchor

// A stroke is always made with the tool that the page shows.
tested claim if @gesture is some(stroke) { stroke.tool == @tool }

pub fn pick_up(chosen: Tool) {
  if chosen != @tool { let_go() }
  @tool = chosen
}

// The page can miss the release of a mouse or a pen, as when another window takes it.
fn is_from_pressed_mouse_or_pen(event: PointerEvent) -> Bool {
  @pressed_by == event.id and not event.touch
}

// This goes by the buttons, since a pen or a trackpad can be down with no pressure.
pub fn let_go_if_released(event: PointerEvent) {
  if not is_from_pressed_mouse_or_pen(event) { return }
  if browser.event_of(event.handle)?.as<MouseEvent>()?.buttons == 0 { let_go() }
}

pub fn press(event: PointerEvent) {
  // It can only press again once it has been released.
  if is_from_pressed_mouse_or_pen(event) { let_go() }
  if @pressed_by is not none or event.button != 0 { return }
  place = place_under(event)
  (@pressed_by, @at, @holds_tile) = (event.id, place, is_over_tile(event))
  if plate.distance(place) > 0 { return }

  stroke = Gesture.begin(@tool, place, studio.experiment.plan)
  studio.redraw(stroke.plan)
  @gesture = stroke
}

pub fn move(event: PointerEvent) {
  let_go_if_released(event)
  if @pressed_by is some(id) and id != event.id { return }
  place = place_under(event)
  if @holds_tile and @at is some(last) { studio.scroll_back(F64((place.y - last.y) / row_height)) }
  (@at, @walked_to) = (place, none)
  if edit @gesture is some(stroke) {
    stroke.move_to(place)
    studio.redraw(stroke.plan)
  }
}

pub fn lift(event: PointerEvent) {
  if @pressed_by != event.id { return }
  if edit @gesture is some(stroke) {
    stroke.finish()
    studio.redraw(stroke.plan)
  }

  let_go()
  if event.touch { @at = none }
}

pub fn leave(event: PointerEvent) {
  let_go_if_released(event)
  @at = none
}

// Ends the stroke where it has got to.
pub fn let_go() {
  (@pressed_by, @holds_tile) = (none, false)
  if @gesture.take() is some(stroke) { studio.finish_stroke(stroke.before) }
}

// Each of these ends the stroke first, since one that went on would put its own plan back.
pub fn start_over(layout: Layout) {
  let_go()
  studio.start_over(layout.plan(), layout.spacing)
}

// An unfinished entry does nothing, so it leaves a stroke alone too.
pub fn choose_entry(spacing: Spacing) {
  if studio.experiment.survey.entry(spacing) is none { return }
  let_go()
  studio.choose_entry(spacing)
}

pub fn invent() {
  let_go()
  studio.invent()
}

pub fn undo() {
  let_go()
  studio.undo()
}

pub fn redo() {
  let_go()
  studio.redo()
}

pub fn walk_to(peg: Peg) {
  let_go()
  @walked_to = peg
}

pub fn stop_walking() { @walked_to = none }

// A whole stroke of one link, as the keyboard makes.
pub fn use_tool_on(link: Link) {
  before = copy studio.experiment.plan
  var plan = copy before
  @tool.use_on(edit plan, link)
  studio.redraw(plan)
  studio.finish_stroke(before)
}
