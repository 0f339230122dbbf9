// The GPU's copy of the world, and the order in which its parts are drawn.
import browser
import gpu
import graphics { Frame }
import shading { black, transparent }
import ../life/world { World }
import ./flesh
import ./fruit { Fruit }
import ./glow
import ./ground { Ground }
import ./lens { Lens }
import ./motes { Mote }
import ./overlay { Brush }
import ./ripples { Ripple }

// `crews` are the cells in mounds and slugs, and `lifted` are those in stalks or blown from them.
pub type Scene {
  ground: Ground,
  amoebas: gpu.Buffer<Mote>,
  crews: gpu.Buffer<Mote>,
  fruits: gpu.Buffer<Fruit>,
  lifted: gpu.Buffer<Mote>,
  ripples: gpu.Buffer<Ripple>,
}

pub fn Scene.new(source: World) -> Scene { of(source, Ground(source.agar)) }

// Call this when the world has ticked, and its waves glide on from where they were.
pub fn Scene.follow(edit self, source: World) { self = of(source, @ground.next(source.agar)) }

fn of(source: World, take floor: Ground) -> Scene {
  var crews = List<Mote>(), lifted = List<Mote>()
  for heap in source.mounds {
    for cell in heap.crew.aboard { crews.push(motes.of_member(cell, heap.seats)) }
  }

  for crawler in source.slugs {
    for cell in crawler.crew.aboard { crews.push(motes.of_member(cell, crawler.seats)) }
  }

  // A stalk is still a lump of flesh until it begins to rise.
  for body in source.stalks {
    edit layer = if body.risen() < 0.2 { crews } else { lifted }
    layer.append(motes.of_stalk(body))
  }

  lifted.append(source.spores.map(motes.of_spore))
  Scene {
    ground: floor,
    amoebas: gpu.Buffer.of(source.amoebas.map(motes.of_amoeba)),
    crews: gpu.Buffer.of(crews),
    fruits: gpu.Buffer.of(source.stalks.map(fruit.of)),
    lifted: gpu.Buffer.of(lifted),
    ripples: gpu.Buffer.of(ripples.of(source.dewdrops)),
  }
}

pub fn Scene.draw(self, canvas: HTMLCanvasElement, view: Lens, brush: Brush) {
  var frame = Frame(canvas)
  amounts = @ground.texture(edit frame, view)
  blots = flesh.texture(edit frame, @crews, view)
  picture = frame.render_to_texture(frame.width, frame.height, transparent, (edit pass) => {
    pass.camera = view.camera
    pass.fill(pixel => ground.color_at(pixel, amounts, view))
    ripples.draw(edit pass, @ripples, view)
    motes.draw(edit pass, @amoebas, view)
    pass.fill_with_alpha(:alpha, pixel => flesh.color_at(pixel, blots, view))
    motes.draw(edit pass, @crews, view)
    pass.fill_with_alpha(:add, pixel => flesh.gloss_at(pixel, blots, view))
    fruit.draw_behind_cells(edit pass, @fruits, view)
    motes.draw(edit pass, @lifted, view)
    fruit.draw_over_cells(edit pass, @fruits, view)
  })

  halo = glow.halo(edit frame, picture)
  frame.render_to_screen(black, (edit pass) => pass.fill(pixel => {
    at = view.camera.top_left + pixel.uv * view.camera.size
    color = (pixel.sample(picture, pixel.uv) + pixel.sample(halo, pixel.uv) * 0.3).rgb()
    glow.expose(overlay.lit(color, at, view) + brush.outline_at(at, view))
  }))
}
