// The glaze that's printed on the tile. Each arrival is a bead, which is drawn out into a tail
// until the next one comes, so that both the order of the drops and the gaps between them show.
import gpu
import graphics { RenderPass }
import shading { Quad, Rgb, Rgba, Vec2, mix, noise, saturate, smoothstep, vec2 }
import ../rules/chip { Chip }
import ../rules/tile { Mark, beat }
import ./ceramic { slip }
import ./glaze
import ./shapes { Rect, coverage }
import ./sheet { Band, Sheet }
import ./stage { Stage }

// A bead runs out of glaze after this long.
const longest_tail = 7 * beat

// A bead is at least this far on from the one before, so that some of each shows.
const least_step = beat / 5

// `head` is the middle of the bead, and `clip` is the part of the tile that it may show in.
pub data Stroke { head: Vec2, radii: Vec2, tail: F32, color: Rgb, clip: Rect }

pub fn printed(sheet: Sheet, chip: Chip) -> List<Stroke> {
  marks = sheet.visible(chip.tile.marks)
  var strokes = List<Stroke>()
  for band in sheet.bands {
    in_band = spread_out(marks.filter(mark => mark.outlet == band.outlet))
    for i, mark in in_band {
      until = in_band.get(i + 1)?.time else max(chip.now, mark.time)
      if sheet.flight_of(mark) >= 1 { strokes.append(strokes_for(mark, until, sheet, band)) }
    }
  }

  strokes + marks.filter(mark => mark.outlet is none).map(mark => blot(mark, sheet))
}

// The tile's clock stops while a queue holds up the pump, so marks can have the very same time.
fn spread_out(take marks: List<Mark>) -> List<Mark> {
  for i in 1..marks.size {
    marks[i].time = max(marks[i].time, marks[i - 1].time + least_step)
  }

  marks
}

// A tail that runs off the end of a row goes on at the start of the next.
fn strokes_for(mark: Mark, until: Int, sheet: Sheet, band: Band) -> List<Stroke> {
  duration = min(until - mark.time, longest_tail)
  drawn_out = saturate((sheet.flight_of(mark) - 1) * 2)
  first_row = sheet.row_of(mark.time)
  List.filled_by(sheet.row_of(mark.time + duration) - first_row + 1, k => Stroke {
    head: sheet.place_in(band, first_row + k, mark.time),
    radii: sheet.bead_radii(),
    tail: F32(duration) / beat * sheet.beat_width() * drawn_out,
    color: glaze.color_of(mark.drop.glaze),
    clip: band.area,
  })
}

fn blot(mark: Mark, sheet: Sheet) -> Stroke {
  Stroke {
    head: sheet.place_of_blot(mark),
    radii: vec2(0.14, 0.14),
    tail: 0,
    color: glaze.color_of(mark.drop.glaze),
    clip: sheet.tile,
  }
}

pub fn draw(edit pass: RenderPass, stage: Stage, strokes: [Stroke]) {
  pass.draw_quads(
    gpu.Buffer.of(strokes),
    :alpha,
    stroke => Quad.stroke(
      stroke.head,
      stroke.head + vec2(stroke.tail + 0.01, 0),
      stroke.radii.y + 0.05,
    ),
    (pixel, stroke) => stroke.color_at(pixel.position_2d(), stage),
  )
}

fn Stroke.color_at(self, at: Vec2, stage: Stage) -> Rgba {
  from_head = at - @head
  along = saturate(from_head.x / max(@tail, 0.001))
  in_bead = from_head / @radii
  to_bead = (in_bead.length() - 1) * @radii.x
  half_width = @radii.y * (1 - along.pow(1.7) * 0.92)
  to_tail = max(from_head.y.abs() - half_width, max(-from_head.x, from_head.x - @tail))
  edge = min(to_bead, to_tail)

  // The glaze thins along the tail, is streaked by the brush, and pools at its edge.
  streaks = noise(vec2(from_head.x * 2 + @head.x * 9, from_head.y / half_width * 3.5))
  thickness =
    mix(0.95, 0.42, along.sqrt()) + (streaks - 0.5) * 0.22 + smoothstep(-0.035, 0, edge) * 0.2
  wash = slip * @color.map(channel => max(channel, 0.004).pow(thickness))
  color = wash.mix(glaze.dome(@color, in_bead), smoothstep(1.1, 0.8, in_bead.length()) * 0.6)
  color.with_alpha(coverage(max(edge, @clip.distance(at)), stage.pixel_size))
}
