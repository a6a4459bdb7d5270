// Draws one frame, from the bench upward.
import browser
import graphics { Frame }
import shading
import ../rules/chip { Chip, Feed }
import ./course
import ./drops
import ./fittings
import ./glass
import ./stage { Stage }

pub fn draw(canvas: HTMLCanvasElement, chip: Chip, feed: Feed) {
  var frame = Frame(canvas)
  stage = Stage(F32(frame.width), F32(frame.height))
  courses = course.courses(chip.channels)
  oil = glass.map_oil(edit frame, stage, chip.channels, courses)
  frame.render_to_screen(shading.black, (edit pass) => {
    pass.camera = stage.camera
    glass.draw(edit pass, stage, oil)
    fittings.draw_needles(edit pass, stage, chip.channels)
    drops.draw(edit pass, stage, drops.afloat(chip.channels, courses) + [drops.forming(chip, feed)])
    fittings.draw_ports(edit pass, stage)
  })
}
