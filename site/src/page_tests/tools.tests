// Feed, Starve, Lamp and Sow, by mouse and by finger, in a dish that's running or paused.
import shading { direction, vec2 }
import test_tabs { css, wait }
import ../life/census { Census }
import ../life/opening
import ../page/tools { Dab, Tool }
import ./helpers/looking { close_up, color_at, is_lawn, open_dish, strain_of, stroke }
import ./helpers/student { founders, harvest, open_page, stage_bar, stage_bars, start, survivors }

with test_tabs

test "feeding spreads a lawn along the whole stroke, and starving wipes it away" {
  set_time_limit(8m)
  tab = open_dish()
  (from, middle, to) = (vec2(-68, 52), vec2(-55, 66), vec2(-42, 80))
  expect not is_lawn(color_at(tab, middle))

  stroke(tab, "Feed", to, from)
  expect is_lawn(color_at(tab, middle)) and is_lawn(color_at(tab, from))

  stroke(tab, "Starve", to, middle)
  expect not is_lawn(color_at(tab, middle)) and is_lawn(color_at(tab, from))
}

test "the lamp shines where it's held, and cools when it's let go" {
  set_time_limit(8m)
  (tab, place) = (open_dish(), vec2(-60, 66))
  looking.point_at(tab, place)
  tab.pointer_down()
  looking.skip(tab, 70)
  expect color_at(tab, place).r > 240 and color_at(tab, vec2(90, 90)).r < 30

  tab.pointer_up()
  looking.skip(tab, 70)
  expect color_at(tab, vec2(-70, 76)).r < 30
}

test "the brush is outlined, and sows the strain that's picked" {
  set_time_limit(8m)
  (tab, place) = (open_dish(), vec2(-60, 64))
  tab.set_gpu_drawing(false)
  tab.click("Sow")
  tab.click("Sow Generous")

  looking.point_at(tab, place)
  tab.pointer_down()
  looking.skip(tab, 100)
  expect color_at(tab, place + vec2(-6, 0)).r > 70
  expect List
    .filled_by(6, k => place + direction(F32(k)) * 2)
    .any(at => strain_of(color_at(tab, at)) == :generous)
}

test "Sow stops at 10,000 spores, and a harvest keeps them all" {
  set_time_limit(20m)
  tab = open_page()
  start(tab, ["100", "100", "100"], "2")
  wait(20s)
  for label in ["Pause", "Sow", "Sow Generous"] { tab.click(label) }

  // Each drag crosses the middle 400 pixels of the dish.
  box = tab.bounding_box(css("canvas"))
  for _ in 0..140 {
    tab.point_at(css("canvas"), box.width / 2.0 - 200.0, box.height / 2.0)
    tab.pointer_down()
    tab.point_at(css("canvas"), box.width / 2.0 + 200.0, box.height / 2.0)
    tab.pointer_up()
  }

  wait(300ms)
  tab.click("Sow Fair")
  tab.click(css("canvas"))
  harvest(tab)
  expect survivors(tab) == [10_000, 0, 0] and founders(tab)[3..] == [10_000, 0, 0]
}

test "while the dish is paused, sowing shows in the notebook" {
  set_time_limit(8m)
  tab = open_dish()
  tab.press("p")
  expect tab.is_visible("Cheat 25%")
  stroke(tab, "Sow", vec2(-80, 0), vec2(80, 0))
  expect tab.is_visible("Cheat 26%")
}

test "while the dish is paused, one tap of Starve cuts the wave in the picture" {
  set_time_limit(8m)
  tab = open_dish()
  crest = looking.bare_crest(opening.new(1))
  expect color_at(tab, crest).b > 140

  tab.press("p")
  looking.tap(tab, "Starve", crest)
  expect color_at(tab, crest).b < 90
}

test "whenever it's paused, and after any tool, the page shows the dish as it is" {
  set_time_limit(12m)
  var tab = open_dish(), world = opening.new(1)

  // The page's world is a tick ahead of its picture.
  for _ in 0..2 { world.tick() }
  for ticks, tool in Tool.all {
    for _ in 0..=ticks { world.tick() }
    tab.set_gpu_drawing(false)
    wait(50ms * (ticks + 1))
    tab.press("p")

    crest = looking.bare_crest(world)
    Dab { tool, at: crest, strain: :cheat }.apply(edit world)
    looking.tap(tab, tool.label, crest)
    expect stage_bars(tab)
      == census.Stage.all.map(stage => (Census(world).share_at(stage) * 100.0).to_fixed(2))
    expect (color_at(tab, crest).b < 90) == (tool == :starve)
    tab.press("p")
  }
}

test "a pinch sows nothing, and a finger that taps or rests does" {
  set_time_limit(8m)
  tab = open_dish()
  tab.set_gpu_drawing(false)
  tab.press("p")
  tab.click("Sow")
  for finger in [1, 2] {
    looking.finger_down(tab, finger, vec2(F32(finger) * 20, 0))
    wait(100ms)
  }

  looking.finger_move(tab, 2, vec2(60, 0))
  for finger in [1, 2] { tab.finger_up(finger: finger) }
  wait(500ms)

  // Had the pinch not zoomed in, this would go all the way out.
  tab.click("Zoom out")
  expect tab.is_enabled("Zoom out") and stage_bar(tab, :dispersing) == "0.00"

  // Each dab is three spores, among some ten thousand cells.
  tab.tap(css("canvas"))
  wait(50ms)
  expect stage_bar(tab, :dispersing) == "0.03"

  looking.finger_down(tab, 1, vec2(0, 0))
  wait(300ms)
  expect stage_bar(tab, :dispersing) == "0.06"
}

test "the right button spreads no food in a paused dish, where the left does" {
  set_time_limit(8m)
  (tab, place) = (open_dish(), close_up(vec2(-60, 62)))
  tab.set_gpu_drawing(false)
  for label in ["Pause", "Zoom in"] { tab.click(label) }
  stroke(tab, "Move", vec2(-35, 35), vec2(35, -35))
  tab.set_gpu_drawing(false)
  tab.click("Feed")
  looking.point_at(tab, place)
  tab.right_click(css("canvas"))
  looking.skip(tab, 1)
  expect not is_lawn(color_at(tab, place))

  looking.tap(tab, "Feed", place)
  expect is_lawn(color_at(tab, place))
}
