// The viewer's lamp, which slugs crawl toward.
import shading { Vec2, saturate }

// `brightness` runs from 0 to 1.
pub data Lamp { at: Vec2 = Vec2.zero(), brightness: F32 = 0, is_on: Bool = false }

// It cools slowly, so that even a tap turns a slug's head.
pub fn Lamp.tick(edit self) {
  @brightness = saturate(@brightness + (if @is_on { 0.25 } else { -0.02 }))
}
