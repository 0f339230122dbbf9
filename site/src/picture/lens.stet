// What every shader needs to know about the frame that's being drawn.
import shading { Camera2d, Vec2, Vec3, saturate, smoothstep, vec3 }
import ../life/lamp { Lamp }

// `pixel` is the width of a pixel in the dish's units. Frames come faster than ticks, so `progress`
// says how far this one is from the tick before last (0) to the last (1).
pub data Lens { camera: Camera2d, pixel: F32, progress: F32, seconds: F32, lamp: Lamp }

// How much of a pixel a shape covers, given how far the pixel is outside its outline.
pub fn Lens.coverage(self, outside: F32) -> F32 { smoothstep(@pixel * 0.8, @pixel * -0.8, outside) }

// The light comes from the upper left, until the lamp takes over.
pub fn Lens.toward_light(self, at: Vec2) -> Vec3 {
  toward_lamp = Vec3.of(@lamp.at - at, 30).normalize_or_zero()
  vec3(-0.55, -0.6, 0.58).mix(toward_lamp, @lamp.brightness).normalize_or_zero()
}

// How brightly a wet surface that faces this way mirrors the light.
pub fn Lens.glint(self, at: Vec2, normal: Vec3) -> F32 {
  halfway = (@toward_light(at) + vec3(0, 0, 1)).normalize_or_zero()
  saturate(normal.dot(halfway)).powi(40)
}
