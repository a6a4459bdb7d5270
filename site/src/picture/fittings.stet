// The brass on the plate: a ring round the inlet and each outlet, and a needle at each fork that
// points the way that the next drop will go.
import gpu
import graphics { RenderPass }
import shading { Quad, Rgba, Vec2, black, smoothstep, srgb, vec2, white }
import ../rules/channel { Channel }
import ../rules/fork
import ../rules/lattice { Outlet, Peg }
import ./course
import ./shapes { coverage, distance_to_line, toward_lamp }
import ./stage { Stage, place_of }

const brass = srgb(0xd9a441)
const needle_ink = srgb(0x6b4a12)

const ring_radius: F32 = 0.33
const ring_thickness: F32 = 0.085

pub fn draw_ports(edit pass: RenderPass, stage: Stage) {
  ports = [lattice.inlet] + Outlet.all.map(outlet => outlet.peg)
  pass.draw_quads(
    gpu.Buffer.of(ports.map(peg => place_of(peg))),
    :premultiplied,
    center => Quad.square(center, 0.6),
    (pixel, center) => ring_at(pixel.position_2d() - center, stage),
  )
}

fn ring_at(offset: Vec2, stage: Stage) -> Rgba {
  across = (offset.length() - ring_radius) / ring_thickness
  facing = offset.normalize_or_zero().dot(toward_lamp) * across
  metal = (brass * (0.7 + facing * 0.5 - across * across * 0.25)).mix(
    white,
    smoothstep(0.22, 0, (facing - 0.5).abs()) * 0.35,
  )
  shade = smoothstep(0.19, 0.03, ((offset + toward_lamp * 0.05).length() - ring_radius).abs())
  black.with_alpha(shade * 0.65)
    .mix(metal.opaque(), coverage((across.abs() - 1) * ring_thickness, stage.pixel_size))
}

pub data Needle { at: Vec2, heading: Vec2 }

// A fork is a peg that oil leaves by more than one channel.
pub fn needles(channels: [Channel]) -> List<Needle> {
  var found = List<Needle>()
  for index, arms in course.meetings(channels) {
    peg: Peg = index
    if arms.count(arm => channels[arm].from == peg and channels[arm].flow > 0) < 2 { continue }

    chosen = fork.way_out(channels, peg) else continue
    found.push(Needle { at: place_of(peg), heading: place_of(channels[chosen].to) - place_of(peg) })
  }

  found
}

pub fn draw_needles(edit pass: RenderPass, stage: Stage, channels: [Channel]) {
  pass.draw_quads(
    gpu.Buffer.of(needles(channels)),
    :alpha,
    needle => Quad.square(needle.at, 0.55),
    (pixel, needle) => needle_ink.with_alpha(
      coverage(needle.distance(pixel.position_2d()), stage.pixel_size) * 0.85
    ),
  )
}

// It's a shaft from the middle of the fork, with an arrowhead in the chosen branch.
fn Needle.distance(self, at: Vec2) -> F32 {
  local = vec2((at - @at).dot(@heading), (at - @at).cross(@heading).abs())
  tip = vec2(0.36, 0)
  strokes =
    min(distance_to_line(local, Vec2.zero(), tip), distance_to_line(local, vec2(0.26, 0.075), tip))
  min(strokes - 0.017, local.length() - 0.05)
}
