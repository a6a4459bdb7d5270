// The person's hand: the tool that it holds, where it is, and what it's pressing on.
import shading { Vec2 }
import ./picture/sheet { row_height }
import ./picture/stage { plate }
import ./pointer { is_hovering, is_over_tile, place_under }
import ./rules/chip { Spacing }
import ./rules/lattice { Link, Peg }
import ./rules/layouts { Layout }
import ./studio
import ./tools { Gesture, Tool }

// A press on the plate makes a stroke, and one on the tile drags it. Elsewhere it holds nothing.
type Grip = stroke(Gesture) | tile | nothing

// Only the pointer that pressed first is heard until it lets go, so a second finger can't scribble.
data Press { pointer_id: Int, grip: Grip }

pub var tool = Tool.draw
pub var at: Vec2? = none
var held: Press? = none

// The peg that the arrow keys have reached. The hand is there until the pointer moves or the focus
// goes.
pub var walked_to: Peg? = none

// The peg that a stroke that's under way last passed, and whether it has changed the plan.
pub live anchor: Peg? = if @held?.grip is some(:stroke(stroke)) { stroke.anchor } else { none }
pub live is_redrawing = @held?.grip is some(:stroke(stroke)) and stroke.plan != stroke.before

// A stroke is always made with the tool that the page shows.
tested claim if @held?.grip is some(:stroke(stroke)) { stroke.tool == @tool }

pub fn pick_up(chosen: Tool) {
  if chosen != @tool { let_go() }
  @tool = chosen
}

pub fn press(event: PointerEvent) {
  catch_missed_release(event, is_new_press: true)
  if @held is not none or event.button != 0 { return }
  @at = place_under(event)
  @held = Press { pointer_id: event.id, grip: take_hold(event) }
}

fn take_hold(event: PointerEvent) -> Grip {
  if is_over_tile(event) { return :tile }
  if plate.distance(place_under(event)) > 0 { return :nothing }

  stroke = Gesture.begin(@tool, place_under(event), studio.experiment.plan)
  studio.redraw(stroke.plan)
  :stroke(stroke)
}

pub fn move(event: PointerEvent) {
  catch_missed_release(event)
  if @held is some(press) and press.pointer_id != event.id { return }
  (last, place) = (@at, place_under(event))
  (@at, @walked_to) = (place, none)
  edit press = @held else return
  match edit press.grip {
    :stroke(stroke) => {
      stroke.move_to(place)
      studio.redraw(stroke.plan)
    }
    :tile => if last is some(from) { studio.scroll_back(F64((place.y - from.y) / row_height)) }
    :nothing => {}
  }
}

pub fn lift(event: PointerEvent) {
  if @held?.pointer_id != event.id { return }
  if edit @held is some(Press { grip: :stroke(stroke), .. }) {
    stroke.finish()
    studio.redraw(stroke.plan)
  }

  let_go()
  if event.touch { @at = none }
}

pub fn leave(event: PointerEvent) {
  catch_missed_release(event)
  @at = none
}

// The page can miss the release of a mouse or a pen, as when another window takes it. That
// pointer's next event gives it away, and any of four can be the next, so each is checked here:
// - A move over the canvas, before it can carry the stroke on.
// - A move over the rest of the page, which only <main> hears.
// - Leaving the canvas, which no move follows if a pen is lifted away or a mouse leaves the window.
// - Another press, which no move comes before if a pen can't hover.
pub fn catch_missed_release(event: PointerEvent, is_new_press: Bool = false) {
  if @held?.pointer_id != event.id or event.touch { return }
  if is_new_press or is_hovering(event) { let_go() }
}

// Ends the press, and any stroke where it has got to.
pub fn let_go() {
  if @held.take()?.grip is some(:stroke(stroke)) { studio.finish_stroke(stroke.before) }
}

// Each of these ends the stroke first, since one that went on would put its own plan back.
pub fn start_over(layout: Layout) {
  let_go()
  studio.start_over(layout.plan(), layout.spacing)
}

// An unfinished entry does nothing, so it leaves a stroke alone too.
pub fn choose_entry(spacing: Spacing) {
  if studio.experiment.survey.entry(spacing) is none { return }
  let_go()
  studio.choose_entry(spacing)
}

pub fn invent() {
  let_go()
  studio.invent()
}

pub fn undo() {
  let_go()
  studio.undo()
}

pub fn redo() {
  let_go()
  studio.redo()
}

pub fn walk_to(peg: Peg) {
  let_go()
  @walked_to = peg
}

pub fn stop_walking() { @walked_to = none }

// A whole stroke of one link, as the keyboard makes.
pub fn use_tool_on(link: Link) {
  before = copy studio.experiment.plan
  var plan = copy before
  @tool.use_on(edit plan, link)
  studio.redraw(plan)
  studio.finish_stroke(before)
}
