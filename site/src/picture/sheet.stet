// Where marks go on the tile. Each outlet that's in use has a band of rows. Time runs along a row
// from left to right, and finished rows move up, as paper does in a typewriter.
import shading { Vec2, random, smoothstep, vec2 }
import ../rules/chip { Chip }
import ../rules/lattice { Outlet }
import ../rules/rhythm { Rhythm }
import ../rules/tile { Mark, RowBeats, beat }
import ./shapes { Rect }

pub const usual_row: RowBeats = 24

// The whole number of turns that's nearest to a usual row.
pub fn fitting(found: Rhythm) -> RowBeats? {
  :repeats(period) = found else return none
  RowBeats.of(period * max((usual_row + period / 2) / period, 1))
}

pub const row_height: F32 = 0.33
const border: F32 = 0.6
const band_gap: F32 = 0.3
const flight_ticks = 45

pub data Band { outlet: Outlet, area: Rect }

// `bottom_row` is the row at the foot of each band, which is fractional while the rows are moving.
pub type Sheet {
  pub readonly tile: Rect,
  pub readonly bands: List<Band> = [],
  pub readonly row_beats: RowBeats,
  bottom_row: F64,
  ticks: Size,
}

// `rows_back` is how far the viewer has scrolled into the past.
pub fn Sheet.new(tile: Rect, chip: Chip, row_beats: RowBeats, rows_back: F64) -> Sheet {
  // The rows move up during the last beat of a row, so the next is in view before it has any marks.
  row_time = row_beats * beat
  moved = smoothstep(beat, 0, F32(row_time - chip.now % row_time))
  latest_row = F64(chip.now / row_time) + F64(moved)
  var sheet = Sheet {
    tile,
    row_beats,
    bottom_row: max(latest_row - rows_back, 0.0),
    ticks: chip.ticks,
  }

  recent = sheet.within(chip.tile.marks, tile.size.y / 2)
  outlets = Outlet.all.filter(
    outlet => chip.channels.any(channel => channel.to == outlet.peg and channel.flow > 0)
      or recent.any(mark => mark.outlet == outlet)
  )
  sheet.bands = bands_for(if outlets.is_empty() { [Outlet.middle] } else { outlets }, tile)
  sheet
}

fn bands_for(outlets: List<Outlet>, tile: Rect) -> List<Band> {
  inner = tile.grown(-border)
  pitch = (inner.size.y + band_gap) / F32(outlets.size)
  rows = ((pitch - band_gap) / row_height).floor()
  size = vec2(inner.size.x, rows * row_height)
  spare = (pitch - band_gap - size.y) / 2
  List.filled_by(outlets.size, k => Band {
    outlet: outlets[k],
    area: Rect { top_left: inner.top_left + vec2(0, F32(k) * pitch + spare), size },
  })
}

// The marks in the rows that would show in a band of this height.
fn Sheet.within(self, marks: [Mark], height: F32) -> [Mark] {
  top_row = @bottom_row - F64(height / row_height)
  start = marks.partition_point(mark => F64(@row_of(mark.time)) < top_row)
  end = marks.partition_point(mark => F64(@row_of(mark.time)) < @bottom_row + 1.0)
  marks[start..max(start, end)]
}

pub fn Sheet.visible(self, marks: [Mark]) -> [Mark] {
  @within(marks, @bands.first()?.area.size.y else 0)
}

// Whether the mark's row has come into view, which it hasn't while the viewer is looking back.
pub fn Sheet.shows(self, mark: Mark) -> Bool { F64(@row_of(mark.time)) <= @bottom_row + 1.0 }

pub fn Sheet.row_time(self) -> Int { @row_beats * beat }
pub fn Sheet.row_of(self, time: Int) -> Int { time / @row_time() }

// How far a mark's drop has got on its way from the outlet. It has landed once this is 1.
pub fn Sheet.flight_of(self, mark: Mark) -> F32 { F32(@ticks - mark.tick) / flight_ticks }

// A row has half a beat to spare at each end, so that no bead hangs over the edge.
pub fn Sheet.beat_width(self) -> F32 { (@tile.size.x - 2 * border) / F32(@row_beats + 1) }

pub fn Sheet.bead_radii(self) -> Vec2 {
  vec2(min(@beat_width() * 0.52, row_height * 0.46), row_height * 0.46)
}

// The place for a time in a band. A time at the very end of a row could also be the start of the
// next, so the caller says which row it means.
pub fn Sheet.place_in(self, band: Band, row: Int, time: Int) -> Vec2 {
  beats = F32(time - row * @row_time()) / beat
  rows_up = F32(@bottom_row - F64(row))
  band.area.top_left
    + vec2((beats + 0.5) * @beat_width(), band.area.size.y - (rows_up + 0.5) * row_height)
}

// Where a drop that has come out of an outlet lands, if that outlet's band is showing.
pub fn Sheet.place_of(self, mark: Mark) -> Vec2? {
  band = try @bands.first_where(band => band.outlet == mark.outlet)
  @place_in(band, @row_of(mark.time), mark.time)
}

// Blots are scattered along the tile's bottom border.
pub fn Sheet.place_of_blot(self, mark: Mark) -> Vec2 {
  scatter = vec2(random(2 * mark.drop.number), random(2 * mark.drop.number + 1))
  corner = vec2(@tile.top_left.x + border, @tile.bottom_right().y - border * 0.62)
  corner + scatter * vec2(@tile.size.x - 2 * border, border * 0.24)
}
