// The page: it finds a GPU, and then moves the world on and draws it in each frame.
import browser
import gpu
import graphics
import extra/zoomable/buttons
import widgets/shortcuts
import ./life/agar { Agar }
import ./life/amoeba { Amoeba }
import ./life/dish
import ./life/mound { Mound }
import ./life/world { World }
import ./page/aim
import ./page/controls
import ./page/double_clicks
import ./page/experiment_form
import ./page/guide
import ./page/hand
import ./page/notebook
import ./page/pace { Pace }
import ./page/progress
import ./page/readings
import ./page/toolbar
import ./page/viewport { Viewport }
import ./picture/lens { Lens }
import ./picture/overlay { Brush }
import ./picture/scene { Scene }
import ./rules/relay { Relay }

// The claims of these two ticks say when a pulse may begin, and when it reaches the agar. Nothing
// else on the page has a relay hear, call or pour. That doesn't stop code from replacing a relay.
claim never uses Relay.hear except [Amoeba.tick, Mound.tick]
claim never uses Relay.call except [Amoeba.tick, Mound.tick]
claim never uses Agar.pour except [Amoeba.tick, Mound.tick]

var screen: HTMLCanvasElement? = none
var has_gpu: Bool? = none
var gpus_found = 0

// A browser may take its GPU away, as after a long sleep, and then have none for a while.
task find_gpu {
  loop {
    @has_gpu = await gpu.start()
    if @has_gpu == true {
      @gpus_found += 1
      await gpu.lost()
      @has_gpu = none
    }

    await sleep(2s)
  }
}

// Has the browser ask before the page is reloaded, closed or left.
task guard_records {
  run while readings.log.has_unsaved_experiment

  window.on_beforeunload(event => event.prevent_default())
  await until false
}

task play {
  run while @gpus_found > 0 and @screen is some(canvas)
  restart on controls.this_run

  // The world is kept on the CPU, so it outlives a GPU that's lost.
  var world = controls.this_run.start(controls.willingness)
  readings.begin(controls.this_run, world)

  // Dabs or a harvest that are still waiting for a frame were meant for the last dish.
  _ = hand.take_dabs(0)
  _ = controls.take_harvest()
  loop {
    if @has_gpu == true { await show(edit world, canvas) } else { await sleep(100ms) }
  }
}

// Moves the world on and draws it, for as long as this GPU lasts.
fn show(edit world: World, canvas: HTMLCanvasElement) {
  this_gpu = @gpus_found
  var shown = Scene(world), clock = Pace()
  var last_frame = await Window.next_frame()
  loop {
    now = await Window.next_frame()
    if @has_gpu != true or @gpus_found != this_gpu { return }

    // A harvest's frame has no tick, so it takes the dish as it was last seen, and no wave glides
    // on into the clean one.
    harvests = controls.take_harvest()
    speed = if world.is_finished() or harvests { 0.0 } else { controls.speed }
    ticks = clock.advance(now - replace(edit last_frame, now), speed: speed)
    has_changed = advance(edit world, ticks, now)
    if harvests { world.harvest() }
    if ticks > 0 { shown.follow(world) } else if has_changed or harvests { shown = Scene(world) }
    readings.keep_up_with(world)

    graphics.resize_to_display(canvas)
    shown.draw(canvas, lens_for(canvas, world, clock), brush())
  }
}

// Runs the ticks that are due, and applies the viewer's tool. Returns whether anything changed.
fn advance(edit world: World, ticks: Int, now: F64) -> Bool {
  world.set_controls(controls.willingness, controls.refills)
  for _ in 0..ticks { world.tick() }
  if ticks > 0 { hand.keep_dabbing() }

  dabs = hand.take_dabs(now)
  for dab in dabs { dab.apply(edit world) }
  ticks > 0 or not dabs.is_empty()
}

fn lens_for(canvas: HTMLCanvasElement, world: World, clock: Pace) -> Lens {
  (width, height) = (F64(max(canvas.width, 1)), F64(max(canvas.height, 1)))
  camera = Viewport { zoom: hand.magnification, width, height }.camera()
  Lens {
    camera,
    pixel: camera.size.y / F32(height),
    progress: F32(clock.progress),
    seconds: F32((F64(world.ticks) + clock.progress) / dish.ticks_per_second),
    lamp: world.lamp,
  }
}

fn brush() -> Brush {
  if readings.is_finished { return Brush {} }
  if hand.place is some(at) { Brush { at, reach: hand.tool.reach } } else { Brush {} }
}

view Page() {
  var keys = shortcuts.Listener()

  <main
    class="dark"
    on.keydown={
      if event.repeat { return }
      if @keys.press(event, controls.commands) is some(wanted) { controls.perform(wanted) }
    }
    on.contextmenu={hand.stop_own_menu(event)}
  >
    <double_clicks.Guard>
      <toolbar.Toolbar/>
      <Stage/>
      <notebook.Notebook/>
      if controls.shows_form { <experiment_form.Form/> }
      if controls.shows_guide { <guide.Guide/> }
    </double_clicks.Guard>
  </main>
}

// A real pointer takes over from the keyboard's.
fn press_dish(event: PointerEvent) {
  aim.put_away()
  hand.press(event)
}

view Stage() {
  <div class="stage">
    <canvas
      role="application"
      tabindex="0"
      aria-label="A dish of social amoebas, which gather into slugs and rise as stalks"
      class.movable={hand.tool == :move}
      on.mount={@screen = element}
      on.pointerdown={if not double_clicks.is_second_half(event) { press_dish(event) }}
      on.pointermove={hand.drag(event)}
      on.pointerup={hand.lift(event)}
      on.pointercancel={hand.cancel(event)}
      on.pointerleave={hand.leave()}
      on.contextmenu={event.prevent_default()}
      on.wheel={hand.turn_wheel(event)}
      on.keydown={aim.key_down(event)}
      on.keyup={aim.key_up(event)}
      on.blur={aim.put_away()}
    ></canvas>
    <aim.Sight/>
    if @has_gpu == false {
      <p role="alert">"This page needs a browser that has WebGPU."</p>
    }
    if readings.pointed_at is some(found) {
      <p class="specimen"><strong>{found.title}</strong>{found.detail}</p>
    }
    <progress.Progress/>
    <progress.Ending/>
    <toolbar.Hint/>
    <buttons.Buttons
      can_zoom_in={hand.magnification.scale < viewport.closest}
      can_zoom_out={hand.magnification.scale > 1}
      on.zoom={hand.zoom_by(value)}
    />
  </div>
}
