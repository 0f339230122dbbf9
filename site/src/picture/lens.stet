// What every shader needs to know about the frame that's being drawn.
import shading { Camera2d, smoothstep }

// `pixel` is the width of a pixel in the dish's units. Frames come faster than ticks, so `progress`
// says how far this one is from the tick before last (0) to the last (1).
pub data Lens { camera: Camera2d, pixel: F32, progress: F32, seconds: F32 }

// How much of a pixel a shape covers, given how far the pixel is outside its outline.
pub fn Lens.coverage(self, outside: F32) -> F32 { smoothstep(@pixel * 0.8, @pixel * -0.8, outside) }
