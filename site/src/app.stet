// The page: it finds a GPU, and then moves the world on and draws it in each frame.
import browser
import gpu
import graphics
import shading { Camera2d, vec2 }
import ./life/dish
import ./life/opening
import ./page/pace { Pace }
import ./picture/lens { Lens }
import ./picture/scene { Scene }

var screen: HTMLCanvasElement? = none
var has_gpu: Bool? = none

// A browser may take its GPU away, as after a long sleep, and then have none for a while.
task find_gpu {
  loop {
    @has_gpu = await gpu.start()
    if @has_gpu == true {
      await gpu.lost()
      @has_gpu = none
    }

    await sleep(2s)
  }
}

task play {
  run while @has_gpu == true and @screen is some(canvas)

  var world = opening.new(1), shown = Scene(world), clock = Pace()
  var last_frame = await Window.next_frame()
  loop {
    now = await Window.next_frame()
    ticks = clock.advance(now - replace(edit last_frame, now))
    for _ in 0..ticks { world.tick() }
    if ticks > 0 { shown.follow(world) }

    graphics.resize_to_display(canvas)
    pixel = 210 / F32(max(min(canvas.width, canvas.height), 1))
    size = vec2(F32(canvas.width), F32(canvas.height)) * pixel
    seconds = F32((F64(world.ticks) + clock.progress) / dish.ticks_per_second)
    camera = Camera2d { top_left: size / -2, size }
    shown.draw(canvas, Lens {
      camera,
      pixel,
      progress: F32(clock.progress),
      seconds,
      lamp: world.lamp,
    })
  }
}

view Page() {
  <main>
    <canvas role="img" aria-label="A dish of social amoebas" on.mount={@screen = element}></canvas>
    if @has_gpu == false { <p>"This page needs a browser that has WebGPU."</p> }
  </main>
}
