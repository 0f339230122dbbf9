// The dish's space and time. Places are measured from its center, in about the width of an amoeba.
import math { tau }
import random { Rng }
import shading { Vec2, direction }

pub const radius: F32 = 96
pub const ticks_per_second = 20

// Whether a cell can get to this place.
pub fn has(at: Vec2) -> Bool { at.length_squared() <= (radius - 1) * (radius - 1) }

// The nearest place that's at least `margin` inside the wall.
pub fn keep_inside(at: Vec2, margin: F32 = 1) -> Vec2 {
  reach = radius - margin
  if at.length_squared() <= reach * reach { at } else { at.normalize_or_zero() * reach }
}

pub fn random_heading(edit rng: Rng) -> Vec2 { direction(F32(rng.float()) * tau) }

// A place that's picked evenly from a disk around the origin.
pub fn random_within(edit rng: Rng, reach: F32) -> Vec2 {
  random_heading(edit rng) * (F32(rng.float()).sqrt() * reach)
}
