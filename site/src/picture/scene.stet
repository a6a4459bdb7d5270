// Draws each frame, from the bench upward. A Scene holds what's only for show.
import browser
import graphics { Frame }
import shading { mix }
import ../rules/channel { Channel, pump_flow }
import ../rules/experiment { Experiment }
import ../rules/lattice { Link }
import ../rules/tile { RowBeats }
import ./ceramic
import ./course
import ./cursor { Cursor }
import ./drops
import ./fittings
import ./glass
import ./motes { Motes }
import ./sheet { Sheet }
import ./stage { Stage }
import ./strokes

// `glows` has each channel's share of the pump's flow. The flow jumps whenever a drop turns a
// corner, so these follow it gently, or the channels would flicker.
pub type Scene { motes: Motes, glows: Map<Link, F32> = Map() }

pub fn Scene.new() -> Scene { Scene { motes: Motes() } }

// `ticks` is how many the chip has run in these seconds. Motes would be a blur at a high speed, so
// they go only so fast.
pub fn Scene.advance(edit self, channels: [Channel], seconds: F32, ticks: Int) {
  @motes.drift(channels, F32(min(ticks, 4)))
  @glows = Map.of(channels, channel => {
    share = F32(channel.flow) / pump_flow
    (channel.link(), mix(@glows.get(channel.link()) else share, share, min(seconds * 12, 1)))
  })
}

pub fn Scene.draw(
  self,
  canvas: HTMLCanvasElement,
  experiment: Experiment,
  row_beats: RowBeats,
  rows_back: F64,
  pointing: Cursor?,
) {
  (chip, channels) = (experiment.chip, experiment.chip.channels)
  var frame = Frame(canvas)
  stage = Stage(F32(frame.width), F32(frame.height))
  sheet = Sheet(stage.tile, chip, row_beats, rows_back)
  courses = course.courses(channels)
  glows = channels.map(channel => @glows.get(channel.link()) else 0)
  oil = glass.map_oil(edit frame, stage, courses, glows)

  frame.render_to_screen(shading.black, (edit pass) => {
    pass.camera = stage.camera
    glass.draw(edit pass, stage, oil)
    motes.draw(edit pass, stage, @motes.streaks(channels, courses), oil)
    fittings.draw_needles(edit pass, stage, channels)
    drops.draw(
      edit pass,
      stage,
      [drops.forming(chip, experiment.feed)] + drops.afloat(channels, courses),
    )
    fittings.draw_ports(edit pass, stage)

    ceramic.draw(edit pass, stage, sheet)
    strokes.draw(edit pass, stage, strokes.printed(sheet, chip))
    drops.draw(edit pass, stage, drops.in_flight(chip, sheet))
    if pointing is some(outline) { cursor.draw(edit pass, stage, [outline]) }
  })
}
