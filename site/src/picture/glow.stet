// The last touches on a frame: bright things glow, and the brightest fade gently toward white.
import graphics { Frame, Texture }
import shading { Rgb, Vec2, black, exp, transparent, vec2 }

const side = 256

// A blurred copy of the picture's bright parts. Blurring dim cells too would mix them into mud.
pub fn halo(edit frame: Frame, picture: Texture) -> Texture {
  aspect = F32(frame.width) / F32(frame.height)
  smeared = blur(edit frame, picture, vec2(1 / aspect, 0) / side, dimming: 0.25)
  blur(edit frame, smeared, vec2(0, 1) / side)
}

fn blur(edit frame: Frame, picture: Texture, stride: Vec2, dimming: F32 = 0) -> Texture {
  frame.render_to_texture(side, side, transparent, (edit pass) => pass.fill(pixel => {
    var sum = black
    for k in -5..=5 {
      light = pixel.sample(picture, pixel.uv + stride * F32(k)).rgb()
      sum += (light - dimming).max(black) * exp(F32(k).powi(2) / -10)
    }

    sum / 5.5
  }))
}

pub fn expose(light: Rgb) -> Rgb { light.map(amount => 1 - exp(amount * -1.25)) }
