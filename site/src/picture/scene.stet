// The GPU's copy of the world, and the order in which its parts are drawn.
import browser
import gpu
import graphics { Frame }
import shading { black, transparent }
import ../life/world { World }
import ./flesh
import ./glow
import ./ground { Ground }
import ./lens { Lens }
import ./motes { Mote }

// `crews` are the cells in mounds and slugs.
pub type Scene { ground: Ground, amoebas: gpu.Buffer<Mote>, crews: gpu.Buffer<Mote> }

pub fn Scene.new(source: World) -> Scene { of(source, Ground(source.agar)) }

// Call this when the world has changed, which is less often than it's drawn.
pub fn Scene.follow(edit self, source: World) { self = of(source, @ground.next(source.agar)) }

fn of(source: World, take floor: Ground) -> Scene {
  var crews = List<Mote>()
  for heap in source.mounds {
    for cell in heap.crew.aboard { crews.push(motes.of_member(cell, heap.seats)) }
  }

  for crawler in source.slugs {
    for cell in crawler.crew.aboard { crews.push(motes.of_member(cell, crawler.seats)) }
  }

  Scene {
    ground: floor,
    amoebas: gpu.Buffer.of(source.amoebas.map(motes.of_amoeba)),
    crews: gpu.Buffer.of(crews),
  }
}

pub fn Scene.draw(self, canvas: HTMLCanvasElement, view: Lens) {
  var frame = Frame(canvas)
  amounts = @ground.texture(edit frame, view)
  blots = flesh.texture(edit frame, @crews, view)
  picture = frame.render_to_texture(frame.width, frame.height, transparent, (edit pass) => {
    pass.camera = view.camera
    pass.fill(pixel => ground.color_at(pixel, amounts, view))
    motes.draw(edit pass, @amoebas, view)
    pass.fill_with_alpha(:alpha, pixel => flesh.color_at(pixel, blots, view))
    motes.draw(edit pass, @crews, view)
    pass.fill_with_alpha(:add, pixel => flesh.gloss_at(pixel, blots, view))
  })

  halo = glow.halo(edit frame, picture)
  frame.render_to_screen(black, (edit pass) => pass.fill(pixel => {
    glow.expose((pixel.sample(picture, pixel.uv) + pixel.sample(halo, pixel.uv) * 0.22).rgb())
  }))
}
