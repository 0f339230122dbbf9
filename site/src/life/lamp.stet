// The viewer's lamp, which slugs crawl toward.
import shading { Vec2, saturate }

// `brightness` runs from 0 to 1.
pub data Lamp { at: Vec2 = Vec2.zero(), brightness: F32 = 0 }

pub fn Lamp.shine(edit self, at: Vec2) { self = Lamp { at, brightness: 1 } }

// It cools slowly, so that even a tap turns a slug's head.
pub fn Lamp.tick(edit self) { @brightness = saturate(@brightness - 0.015) }
