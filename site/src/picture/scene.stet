// The GPU's copy of the world, and the order in which its parts are drawn.
import browser
import gpu
import graphics { Frame }
import shading { black, transparent }
import ../life/world { World }
import ./glow
import ./ground { Ground }
import ./lens { Lens }
import ./motes { Mote }

pub type Scene { ground: Ground, amoebas: gpu.Buffer<Mote> }

pub fn Scene.new(source: World) -> Scene {
  Scene { ground: Ground(source.agar), amoebas: gpu.Buffer.of(source.amoebas.map(motes.of_amoeba)) }
}

// Call this when the world has changed, which is less often than it's drawn.
pub fn Scene.follow(edit self, source: World) {
  @ground.follow(source.agar)
  @amoebas = gpu.Buffer.of(source.amoebas.map(motes.of_amoeba))
}

pub fn Scene.draw(self, canvas: HTMLCanvasElement, view: Lens) {
  var frame = Frame(canvas)
  amounts = @ground.texture(edit frame, view)
  picture = frame.render_to_texture(frame.width, frame.height, transparent, (edit pass) => {
    pass.camera = view.camera
    pass.fill(pixel => ground.color_at(pixel, amounts, view))
    motes.draw(edit pass, @amoebas, view)
  })

  halo = glow.halo(edit frame, picture)
  frame.render_to_screen(black, (edit pass) => pass.fill(pixel => {
    glow.expose((pixel.sample(picture, pixel.uv) + pixel.sample(halo, pixel.uv) * 0.22).rgb())
  }))
}
