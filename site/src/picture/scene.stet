// Draws one frame, from the bench upward.
import browser
import graphics { Frame }
import shading
import ../rules/chip { Chip }
import ./course
import ./glass
import ./stage { Stage }

pub fn draw(canvas: HTMLCanvasElement, chip: Chip) {
  var frame = Frame(canvas)
  stage = Stage(F32(frame.width), F32(frame.height))
  courses = course.courses(chip.channels)
  oil = glass.map_oil(edit frame, stage, chip.channels, courses)
  frame.render_to_screen(shading.black, (edit pass) => {
    pass.camera = stage.camera
    glass.draw(edit pass, stage, oil)
  })
}
