// What the sliders for willingness reach, and what a finger that only scrolls does to them.
import random { Rng }
import sim { always }
import test_tabs { BrowserTab, css, wait }
import ../life/opening
import ../rules/strains { Strain }
import ./helpers/looking { open_dish }
import ./helpers/student { headings, open_page, rows, saved_lines, start, survivors, wait_for }

with test_tabs

const cheat = ".notebook .strain-cheat input"
const planned_cheat = ".experiment-form .strain-cheat input"

fn open_phone(height: Int) -> BrowserTab {
  tab = open_page()
  tab.resize(360, height)
  tab
}

// Puts a finger this fraction of the way along a slider, and moves it by each of these in turn.
fn swipe(tab: BrowserTab, slider: Text, along: F64, moves: [(F64, F64)]) {
  box = tab.bounding_box(slider)
  tab.finger_down(slider, box.width * along, box.height / 2.0)
  var (x, y) = (box.width * along, box.height / 2.0)
  for (right, down) in moves {
    wait(150ms)
    (x, y) = (x + right, y + down)
    tab.finger_move(slider, x, y)
  }

  tab.finger_up()
  wait(300ms)
}

// The page's figures for willingness, and what its fields and switches hold.
fn settings(tab: BrowserTab, panel: Str) -> List<Text> {
  tab.texts(css(".percent, :checked"))
    + Strain.all.map(strain => tab.value(css("{panel} .strain-{strain.name} input")))
}

// A move of this length from a place, in either direction that stays on a screen of this size.
fn on_screen(from: F64, size: F64, length: F64, edit rng: Rng) -> F64 {
  either = if rng.chance(0.5) { length } else { -length }
  if 0 < from + either < size - 1 { either } else { -either }
}

test "a swipe up from a slider's track or its knob only scrolls, and the run is as if left alone" {
  set_time_limit(40m)
  tab = open_phone(740)
  start(tab, ["100", "100", "100"], "2")
  for along in [0.5, 0.06] {
    tab.hover(css(cheat))
    before = tab.bounding_box(css(cheat)).y
    swipe(tab, css(cheat), along, [(0.0, -200.0)])
    expect tab.bounding_box(css(cheat)).y < before - 100.0
    expect tab.value(css(cheat)) == "2" and tab.texts(css(".percent")) == ["65%", "40%", "2%"]
  }

  wait_for(tab, "The experiment has finished")
  expect headings(tab).map(line => line.ends_with(" untouched")) == [true, true]
  expect survivors(tab) == [263, 458, 677, 26, 69, 146]
}

test "a swipe leaves the form's slider alone, and a tap or a sideways drag sets the notebook's" {
  set_time_limit(8m)
  tab = open_phone(640)
  tab.click("Experiment")
  swipe(tab, css(planned_cheat), 0.5, [(0.0, -200.0)])
  expect tab.value(css(planned_cheat)) == "2"
  tab.click("Start")
  wait(1s)
  expect rows(tab)[2].starts_with("Cheat 2% ") and headings(tab)[0].ends_with(" untouched")

  tab.tap(css(cheat))
  wait(300ms)
  expect tab.value(css(cheat)) == "50" and tab.texts(css(".percent"))[2] == "50%"
  expect headings(tab)[0].ends_with(" touched")

  swipe(tab, css(cheat), 0.5, [(110.0, 0.0)])
  expect tab.value(css(cheat)) == "100" and tab.texts(css(".percent"))[2] == "100%"
}

test "no swipe that's mostly up or down changes any control that it starts on, even for a moment" {
  set_time_limit(20m)
  var tab = open_phone(640), rng = random.new(1)
  start(tab, ["100", "100", "100"], "1")
  tab.click("Pause")
  panel = each(".notebook", ".experiment-form")
  if panel == ".experiment-form" { tab.click("Experiment") }
  controls = Strain.all.map(strain => css("{panel} .strain-{strain.name} input"))
    + [css("{panel} [type=checkbox]")]
  before = settings(tab, panel)
  for k in 0..24 {
    (control, along) = (controls[k % 4], 0.05 + rng.float() * 0.9)
    tab.hover(control)
    box = tab.bounding_box(control)

    // The finger wavers first, and then goes up to 40 degrees off the vertical.
    waver = F64(rng.between(-8, 8))
    down = on_screen(box.y + box.height / 2.0, 640, F64(rng.between(30, 120)), edit rng)
    right = on_screen(box.x + box.width * along, 360, down * rng.float() * 0.84, edit rng)
    always(
      () => settings(tab, panel) == before,
      () => swipe(tab, control, along, [(waver, 0.0), (right - waver, down)]),
    )
  }

  expect headings(tab)[0].ends_with(" untouched")
}

test "after a swipe, the keys, the mouse, a tap and a sideways drag each still set a slider" {
  set_time_limit(8m)
  tab = open_phone(740)
  slider = css(each(cheat, planned_cheat))
  if slider == css(planned_cheat) { tab.click("Experiment") }
  (width, percent) =
    (tab.bounding_box(slider).width, css(".strain-cheat:has(input:focus) .percent"))
  swipe(tab, slider, 0.5, [(0.0, -200.0)])
  tab.press_in(slider, "right")
  expect tab.texts(percent) == ["3%"]

  // The mouse sets it as soon as it's pressed, and a drag may stray up or down.
  swipe(tab, slider, 0.5, [(0.0, 60.0)])
  tab.point_at(slider, width / 2.0, 12)
  tab.pointer_down()
  expect tab.texts(percent) == ["50%"]
  tab.point_at(slider, width, -150)
  tab.pointer_up()
  expect tab.texts(percent) == ["100%"]

  swipe(tab, slider, 0.5, [(3.0, 3.0)])
  expect tab.texts(percent) == ["50%"] and tab.value(slider) == "50"

  // So may a finger's, and the figure follows it before it's lifted.
  tab.finger_down(slider, width / 2.0, 12)
  tab.finger_move(slider, width, 12)
  expect tab.texts(percent) == ["100%"]
  tab.finger_move(slider, 0, -150)
  tab.finger_up()
  expect tab.texts(percent) == ["0%"] and tab.value(slider) == "0"
}

test "the sliders reach the dish that's running, and its next mound has their willingness" {
  set_time_limit(12m)
  var tab = open_dish(), world = opening.new(1)
  tab.set_gpu_drawing(false)
  for strain in Strain.all { tab.type("{strain.label} willingness", "100") }
  while not world.mounds.any(heap => heap.seats.size > 50) { world.tick() }

  tab.click("Faster")
  looking.point_at(tab, world.mounds[0].at)
  wait(50ms * (world.ticks / 3))
  expect tab.has_text(css(".specimen"), "A mound")
    and tab.has_text(css(".specimen"), "100% will serve")
}

test "a slider that's moved in a finished dish changes the next run, and touches neither" {
  set_time_limit(40m)
  tab = open_page()
  start(tab, ["100", "100", "100"], "1", dish: "9,999")
  wait_for(tab, "The experiment has finished")
  expect survivors(tab) == [273, 330, 546]
  expect headings(tab) == ["Generation 1: 21 stood, 2 buckled, untouched"]

  tab.type("Cheat willingness", "30")
  wait(300ms)
  tab.click("Run again")
  wait(300ms)
  wait_for(tab, "The experiment has finished")
  expect survivors(tab) == [621, 910, 1053]
  expect headings(tab) == ["Generation 1: 23 stood, 0 buckled, untouched"]

  lines = saved_lines(tab)
  expect lines.size == 6 and lines.all(line => line.ends_with(",no"))
  expect lines[2].starts_with("2,9999,no,1,Cheat,2,")
  expect lines[5].starts_with("3,9999,no,1,Cheat,30,")
}
