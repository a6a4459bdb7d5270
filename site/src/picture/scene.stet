// Draws one frame, from the bench upward.
import browser
import graphics { Frame }
import shading
import ../rules/experiment { Experiment }
import ./course
import ./cursor { Cursor }
import ./drops
import ./fittings
import ./glass
import ./ceramic
import ./sheet { RowBeats, Sheet }
import ./stage { Stage }
import ./strokes

pub fn draw(
  canvas: HTMLCanvasElement,
  experiment: Experiment,
  row_beats: RowBeats,
  pointing: Cursor?,
) {
  (chip, feed) = (experiment.chip, experiment.feed)
  var frame = Frame(canvas)
  stage = Stage(F32(frame.width), F32(frame.height))
  courses = course.courses(chip.channels)
  sheet = Sheet(stage.tile, chip, row_beats, 0)
  oil = glass.map_oil(edit frame, stage, chip.channels, courses)
  frame.render_to_screen(shading.black, (edit pass) => {
    pass.camera = stage.camera
    glass.draw(edit pass, stage, oil)
    fittings.draw_needles(edit pass, stage, chip.channels)
    drops.draw(edit pass, stage, [drops.forming(chip, feed)] + drops.afloat(chip.channels, courses))
    fittings.draw_ports(edit pass, stage)
    ceramic.draw(edit pass, stage, sheet)
    strokes.draw(edit pass, stage, strokes.printed(sheet, chip))
    drops.draw(edit pass, stage, drops.in_flight(chip, sheet))
    if pointing is some(outline) { cursor.draw(edit pass, stage, [outline]) }
  })
}
