// Draws single cells. From afar each is a speck, and close up it has a skin, lobes and a nucleus.
import gpu
import graphics { Fragment, RenderPass }
import shading { Quad, Rgb, Rgba, Vec2, mix, sin, smoothstep, vec2, white }
import ../life/amoeba { Amoeba }
import ../life/seat { Seat }
import ../life/spore { Spore }
import ../life/stalk { Stalk }
import ../rules/fates { Cell }
import ./lens { Lens }
import ./palette

// It's `stretch` times as long as a round one, along `heading`. `lobes` is how uneven its outline
// is, and `quirk` is any number that makes it differ from its neighbors.
pub data Mote {
  was: Vec2,
  at: Vec2,
  color: Rgb,
  radius: F32,
  heading: Vec2 = vec2(1, 0),
  stretch: F32 = 1,
  lobes: F32 = 0,
  quirk: F32 = 0,
  opacity: F32 = 1,
}

// An amoeba is plump while it feeds. A starving one lights up and reaches forward as it pulses.
pub fn of_amoeba(cell: Amoeba) -> Mote {
  rested = F32(cell.relay.ticks_rested())
  flash = smoothstep(1, 6, rested) * smoothstep(20, 8, rested)
  plumpness = smoothstep(amoeba.starves_after, 0, F32(cell.hunger))
  Mote {
    was: cell.was,
    at: cell.at,
    color: palette.color(cell.strain) * (0.24 + plumpness * 0.5 + flash * 1.2) + flash * 0.1,
    radius: 0.36 + plumpness * 0.17,
    heading: cell.heading,
    stretch: 1.1 + flash * 0.5,
    lobes: 0.16,
    quirk: cell.quirk,
    opacity: smoothstep(0, 60, cell.reserves()),
  }
}

// A cell that has joined the others. One that will serve in the stalk turns pale.
pub fn of_member(cell: Cell, seats: [Seat]) -> Mote {
  (place, color) = (seats[cell.number], palette.color(cell.strain))
  Mote {
    was: place.was,
    at: place.at,
    color: if cell.will_serve { color.mix(white, 0.14) * 1.25 } else { color * 0.95 },
    radius: 0.22,
    opacity: 0.7,
  }
}

// The cells of the stem wither with it, and spores that have fallen rot.
pub fn of_stalk(body: Stalk) -> List<Mote> {
  (opacity, rotted) = (0.6 * (1 - body.faded()), body.rotted())
  (body.outcome.stalk + body.spores_held()).map(cell => {
    mote = of_member(cell, body.seats)
    Mote { ..mote, color: mote.color.mix(palette.rot, rotted), opacity }
  })
}

// A spore shines while it's high in the air. One that's drying out fades before it lands.
pub fn of_spore(flier: Spore) -> Mote {
  height = smoothstep(0, 40, F32(flier.flight_left))
  Mote {
    was: flier.was,
    at: flier.at,
    color: palette.color(flier.strain) * (0.5 + height * 1.3) + height * 0.2,
    radius: 0.22,
    heading: flier.velocity.normalize() else vec2(1, 0),
    stretch: 1.35,
    opacity: if flier.will_survive { 1 } else { height },
  }
}

pub fn draw(edit pass: RenderPass, motes: gpu.Buffer<Mote>, view: Lens) {
  pass.draw_quads(
    motes,
    :alpha,
    mote => mote.quad(view),
    (pixel, mote) => mote.color_at(pixel, view),
  )
}

// How far the quad reaches from its center, with room for the lobes and a soft edge.
fn Mote.reach(self, view: Lens) -> F32 { @radius * (1 + 2 * @lobes) + view.pixel }

pub fn Mote.center(self, view: Lens) -> Vec2 { @was.mix(@at, view.progress) }

fn Mote.quad(self, view: Lens) -> Quad {
  forward = @heading * @reach(view)
  Quad {
    center: @center(view),
    across: forward * @stretch,
    down: forward.perpendicular() * (2 / (1 + @stretch)),
  }
}

fn Mote.color_at(self, pixel: Fragment, view: Lens) -> Rgba {
  offset = (pixel.uv * 2 - 1) * @reach(view)
  angle = offset.y.atan2(offset.x + 1e-6)
  ripple = sin(angle * 3 + @quirk * 40 + view.seconds * 2)
    + sin(angle * 5 + @quirk * 90 - view.seconds * 3) * 0.6
  outside = offset.length() - @radius * (1 + ripple * @lobes)

  skin = smoothstep(@radius * -0.45, 0, outside)
  nucleus = smoothstep(@radius * 0.34, @radius * 0.2, (offset + vec2(@radius * 0.15, 0)).length())
  closeness = smoothstep(2, 6, @radius / view.pixel)
  light = mix(1, 0.5 + skin * 0.9 + nucleus * 0.9, closeness)
  (@color * light).with_alpha(view.coverage(outside) * @opacity)
}
