import shading { Vec2, direction, vec2 }
import test_tabs { css, open_tab, wait }
import ../life/census { Census }
import ../life/opening
import ./helpers/looking {
  color_at, is_flesh, is_lawn, open_dish, places_with, strain_of, stroke, typical_blue,
}
import ../page/controls
import ../page/tools { Dab, Tool }
import ../rules/strains { Strain }
import ./helpers/student { fate_rows, food_switch, stage_bar, stage_bars }

with test_tabs

test "a browser with no GPU is told so" {
  expect open_tab("/").is_visible("This page needs a browser that has WebGPU.")
}

test "the dish shows its wall, food and waves, and each amoeba in its strain's color" {
  set_time_limit(8m)
  (tab, world) = (open_dish(), opening.new(1))
  expect color_at(tab, vec2(97.4, 0)).b > color_at(tab, vec2(102, 0)).b + 15
  expect is_lawn(color_at(tab, vec2(62, -60)))

  for strain in Strain.all {
    resting = world.amoebas.filter(cell => cell.strain == strain and cell.relay.rest_left == 10)
    alone =
      resting.filter(cell => world.amoebas.count(other => (other.at - cell.at).length() < 1.5) == 1)
    for cell in alone[..4] { expect strain_of(color_at(tab, cell.at)) == strain }
  }

  expect typical_blue(tab, places_with(world.agar.signal, 30, 999)) > 140
  expect typical_blue(tab, places_with(world.agar.signal, 0, 0.5)) < 90
}

test "mounds, slugs, trails, stalks and spores are drawn where they are" {
  set_time_limit(12m)
  var tab = open_dish(), world = opening.new(1)
  for _ in 0..=600 { world.tick() }
  looking.skip(tab, 600)
  for crawler in world.slugs { expect is_flesh(color_at(tab, crawler.middle())) }
  for heap in world.mounds.filter(heap => heap.seats.size > 50) {
    expect is_flesh(color_at(tab, heap.at))
  }

  expect world.slugs.size > 2 and world.mounds.size > 2

  for _ in 0..400 { world.tick() }
  looking.skip(tab, 400)
  ripe = world.stalks.filter(body => body.risen() == 1 and body.spores_held().size > 150)
  expect ripe.size > 2
  for body in ripe {
    expect is_flesh(color_at(tab, body.stem().point(0.4)))
    expect is_flesh(color_at(tab, body.stem().point(1) + vec2(1.8, 0)))
  }

  landed = world.spores.filter(flier => not flier.is_flying())
  expect landed[..10].count(flier => strain_of(color_at(tab, flier.at)) == flier.strain) >= 7

  (slimy, bare) = (places_with(world.agar.slime, 0.25, 1), places_with(world.agar.slime, 0, 0))
  expect typical_blue(tab, slimy) > typical_blue(tab, bare) + 8
  expect fate_rows(tab).map(row => row.trail)
    == Strain.all.map(strain => world.ledger.of(strain).trail)
}

test "feeding spreads a lawn along the whole stroke, and starving wipes it away" {
  set_time_limit(8m)
  tab = open_dish()
  (from, middle, to) = (vec2(-68, 52), vec2(-55, 66), vec2(-42, 80))
  expect not is_lawn(color_at(tab, middle))

  stroke(tab, "Feed", to, from)
  expect is_lawn(color_at(tab, middle)) and is_lawn(color_at(tab, from))

  stroke(tab, "Starve", to, middle)
  expect not is_lawn(color_at(tab, middle)) and is_lawn(color_at(tab, from))
}

test "the lamp shines where it's held, and cools when it's let go" {
  set_time_limit(8m)
  (tab, place) = (open_dish(), vec2(-60, 66))
  looking.point_at(tab, place)
  tab.pointer_down()
  looking.skip(tab, 70)
  expect color_at(tab, place).r > 240 and color_at(tab, vec2(90, 90)).r < 30

  tab.pointer_up()
  looking.skip(tab, 70)
  expect color_at(tab, vec2(-70, 76)).r < 30
}

test "zooming in enlarges the dish, and the Move tool drags it" {
  set_time_limit(8m)
  tab = open_dish()
  tab.click("Zoom in")
  stroke(tab, "Move", vec2(40, -40), vec2(-40, 40))

  // The lawn at (62, -60) is twice as far from the center, less the drag.
  expect is_lawn(color_at(tab, vec2(44, -40)))
  expect not is_lawn(color_at(tab, vec2(66, -64)))
}

test "a pinch zooms about the fingers, whatever the tool" {
  set_time_limit(8m)
  tab = open_dish()
  expect not is_lawn(color_at(tab, vec2(78, -78)))

  // The canvas is made square, since the dish stays centered along a side that it doesn't fill.
  tab.set_gpu_drawing(false)
  tab.resize(1100, 631)
  tab.click("Feed")
  looking.finger_down(tab, 1, vec2(40, -40))
  looking.finger_down(tab, 2, vec2(60, -60))
  looking.finger_move(tab, 1, vec2(30, -30))
  looking.finger_move(tab, 2, vec2(70, -70))
  for finger in [1, 2] { tab.finger_up(finger: finger) }
  looking.skip(tab, 1)

  // The lawn at (64, -64) and the wall at (68.9, -68.9) are now twice as far from (50, -50).
  expect is_lawn(color_at(tab, vec2(78, -78)))
  expect color_at(tab, vec2(87.8, -87.8)).b > color_at(tab, vec2(94, -94)).b + 15
}

test "the wheel zooms in to single cells and out again, as far as the limits" {
  set_time_limit(8m)
  var tab = open_dish(), world = opening.new(1)
  world.tick()
  tab.set_gpu_drawing(false)
  tab.press("p")
  for _ in 0..20 { tab.scroll_by(css("canvas"), 0, -200) }
  looking.skip(tab, 1)
  expect tab.is_disabled("Zoom in") and tab.is_enabled("Zoom out")

  // A test turns the wheel at the canvas's middle, so each cell is eight times as far from there.
  near = world.amoebas.filter(cell => cell.at.length() < 12)
  alone =
    near.filter(cell => world.amoebas.count(other => (other.at - cell.at).length() < 1.5) == 1)
  expect alone.size >= 4
  for cell in alone { expect strain_of(color_at(tab, cell.was * 8)) == cell.strain }

  tab.set_gpu_drawing(false)
  for _ in 0..20 { tab.scroll_by(css("canvas"), 0, 200) }
  expect tab.is_enabled("Zoom in") and tab.is_disabled("Zoom out")
}

test "the refill switch holds back the next generation until it's turned on again" {
  set_time_limit(12m)
  tab = open_dish()
  tab.set_gpu_drawing(false)
  expect tab.is_checked(food_switch)
  tab.click(food_switch)
  expect not tab.is_checked(food_switch)

  // The page runs for as long as a dish with refills takes to be grazing again.
  var refilled = opening.new(1)
  while Census(refilled).main_stage() != :grazing { refilled.tick() }
  tab.press("f")
  wait(50ms * (refilled.ticks / 3) + 1s)
  expect tab.texts(css(".cycle [aria-current=true]")) == ["Scatter"]

  tab.click(food_switch)
  wait(2s)
  expect tab.texts(css(".cycle [aria-current=true]")) == ["Graze"]
}

test "keys pick a tool and open the guide" {
  tab = open_tab("/")
  tab.press("1")
  expect tab.is_visible("Drag to spread bacteria. Fed amoebas fall silent and divide.")
  expect tab.attribute("Feed", "aria-pressed") == "true"

  tab.press("?")
  expect tab.is_visible("Things to try") and tab.is_visible("Experiments to run")
  expect tab.has_text(css(".guide"), "15 wild spores of each strain")
  expect tab.has_text(css(".guide"), "harvesting too early can lose everything")
  tab.click("Back to the dish")
  expect not tab.is_visible("Things to try")
}

test "the dish survives the loss of its GPU, and is only replaced when that's asked for" {
  set_time_limit(8m)
  (tab, place) = (open_dish(), vec2(-60, 62))
  stroke(tab, "Feed", place, place)
  tab.lose_gpu(missing_for: 1s)
  looking.skip(tab, 50)
  expect is_lawn(color_at(tab, place))

  tab.click("New dish")
  looking.skip(tab, 3)
  expect not is_lawn(color_at(tab, place)) and is_lawn(color_at(tab, vec2(62, -60)))
}

test "the notebook names the stage of life, and gives each strain's fates" {
  set_time_limit(8m)
  (tab, world) = (open_dish(), opening.new(1))
  expect tab.texts(css(".cycle [aria-current=true]")) == ["Pulse"]
  shares = Strain.all.map(strain => (Census(world).share_of(strain) * 100.0).to_fixed(0))
  expect tab.texts(css(".shares li"))
    == ["Generous {shares[0]}%", "Fair {shares[1]}%", "Cheat {shares[2]}%"]

  // The cheats' band is as tall a part of the chart as their share.
  (band, chart) = (
    tab.bounding_box(css("polygon.strain-cheat")),
    tab.bounding_box(css("polygon.strain-generous")),
  )
  expect (band.height / chart.height - Census(world).share_of(:cheat)).abs() < 0.01

  var expected = List<Text>()
  for strain in Strain.all {
    stalk = world.stalks.sum(body => body.outcome.stalk.count(cell => cell.strain == strain))
    spores = world.stalks.sum(body => body.outcome.spores.count(cell => cell.strain == strain))
    expected.append(["{strain.label}", "{stalk + spores}", "{stalk}", "{spores}", "(0)", "0"])
  }

  expect tab.texts(css(".fates tbody td")) == expected
}

test "if too few will serve, the stalks of a new dish buckle, and the chart says so" {
  set_time_limit(8m)
  tab = open_dish()
  expect tab.texts(css(".outcomes li")) == ["2 stood", "0 buckled, under 25%", "Last 1 min"]

  tab.set_gpu_drawing(false)
  for strain in Strain.all { tab.type("{strain.label} willingness", "10") }
  tab.click("New dish")
  looking.skip(tab, 3)
  expect tab.texts(css(".percent")) == ["10%", "10%", "10%"]
  expect tab.texts(css(".outcomes li")) == ["0 stood", "2 buckled, under 25%", "Last 1 min"]
  expect tab.count(css("g.buckled")) == 2

  for body in opening.new(2, willingness: strains.by_strain(_ => 10)).stalks {
    head = body.stem().point(1)
    expect head.y >= body.foot.y and is_flesh(color_at(tab, head + vec2(0, 1.5)))
  }
}

test "a slug stays put while the dish is paused, and pointing at it describes it" {
  set_time_limit(8m)
  var tab = open_dish(), world = opening.new(1)
  for _ in 0..5 { world.tick() }
  looking.skip(tab, 4)

  crawler = world.slugs[0]
  tab.press("p")
  looking.point_at(tab, crawler.middle())
  looking.skip(tab, 100)
  expect tab.texts(css(".specimen strong")) == ["A slug of {crawler.crew.aboard.size} cells"]
}

test "Faster runs three ticks for one, and dew makes a ripple where it falls" {
  set_time_limit(8m)
  var tab = open_dish(), world = opening.new(1), frames = 0
  while not world.dewdrops.any(drop => drop.age >= 12) {
    for _ in 0..3 { world.tick() }
    frames += 1
  }

  tab.press("f")
  looking.skip(tab, frames)

  // Cells and waves come and go around a circle, and only a ripple is pale all the way around.
  for k in 0..8 {
    ray = List.filled_by(9, step => direction(F32(k) * 0.8) * (17.2 + F32(step) * 0.3))
    expect ray.any(offset => color_at(tab, world.dewdrops[0].at + offset).r > 90)
  }
}

test "the brush is outlined, and sows the strain that's picked" {
  set_time_limit(8m)
  (tab, place) = (open_dish(), vec2(-60, 64))
  tab.set_gpu_drawing(false)
  tab.click("Sow")
  tab.click("Sow Generous")

  looking.point_at(tab, place)
  tab.pointer_down()
  looking.skip(tab, 100)
  expect color_at(tab, place + vec2(-6, 0)).r > 70
  expect List
    .filled_by(6, k => place + direction(F32(k)) * 2)
    .any(at => strain_of(color_at(tab, at)) == :generous)
}

// Where a place is drawn in the next test, once it has zoomed in and dragged.
fn close_up(at: Vec2) -> Vec2 { at * 2 + vec2(70, -70) }

test "close up, a slug has a skin around its cells, and a stalk has a drop and a foot" {
  set_time_limit(8m)
  var tab = open_dish(), world = opening.new(1)
  world.tick()
  tab.set_gpu_drawing(false)
  tab.press("p")
  tab.click("Zoom in")
  stroke(tab, "Move", vec2(-35, 35), vec2(35, -35))

  lowest = world.slugs[1].seats.max_by(place => place.at.y) else panic("the slug has cells")
  expect color_at(tab, close_up(lowest.at + vec2(0, 0.5))).g > 80
  for body in world.stalks {
    stem = body.stem()
    expect color_at(tab, close_up(stem.foot - vec2(stem.length * 0.115, 0))).g > 80
    expect color_at(tab, close_up(stem.point(1) - vec2(0, body.head_size().y + 0.35))).r > 150
  }
}

test "while the dish is paused, sowing shows in the notebook" {
  set_time_limit(8m)
  tab = open_dish()
  tab.press("p")
  expect tab.is_visible("Cheat 25%")
  stroke(tab, "Sow", vec2(-80, 0), vec2(80, 0))
  expect tab.is_visible("Cheat 26%")
}

test "while the dish is paused, one tap of Starve cuts the wave in the picture" {
  set_time_limit(8m)
  tab = open_dish()
  crest = looking.bare_crest(opening.new(1))
  expect color_at(tab, crest).b > 140

  tab.press("p")
  looking.tap(tab, "Starve", crest)
  expect color_at(tab, crest).b < 90
}

test "whenever it's paused, and after any tool, the page shows the dish as it is" {
  set_time_limit(12m)
  var tab = open_dish(), world = opening.new(1)

  // The page's world is a tick ahead of its picture.
  for _ in 0..2 { world.tick() }
  for ticks, tool in Tool.all {
    for _ in 0..=ticks { world.tick() }
    tab.set_gpu_drawing(false)
    wait(50ms * (ticks + 1))
    tab.press("p")

    crest = looking.bare_crest(world)
    Dab { tool, at: crest, strain: :cheat }.apply(edit world)
    looking.tap(tab, tool.label, crest)
    expect stage_bars(tab)
      == census.Stage.all.map(stage => (Census(world).share_at(stage) * 100.0).to_fixed(2))
    expect (color_at(tab, crest).b < 90) == (tool == :starve)
    tab.press("p")
  }
}

test "holding P down pauses the dish once" {
  tab = open_tab("/")
  tab.key_down("p")
  tab.key_repeat("p")
  expect tab.attribute("Pause", "aria-pressed") == "true"
}

test "holding any shortcut does no more than pressing it" {
  for command in controls.commands {
    tab = open_tab("/")
    tab.key_down(command.keys)
    pressed = (tab.screen(), tab.texts(css("[aria-pressed=true]")))
    for _ in 0..3 {
      tab.key_repeat(command.keys)
      expect (tab.screen(), tab.texts(css("[aria-pressed=true]"))) == pressed
    }

    tab.close()
  }
}

test "a pinch sows nothing, and a finger that taps or rests does" {
  set_time_limit(8m)
  tab = open_dish()
  tab.set_gpu_drawing(false)
  tab.press("p")
  tab.click("Sow")
  for finger in [1, 2] {
    looking.finger_down(tab, finger, vec2(F32(finger) * 20, 0))
    wait(100ms)
  }

  looking.finger_move(tab, 2, vec2(60, 0))
  for finger in [1, 2] { tab.finger_up(finger: finger) }
  wait(500ms)

  // Had the pinch not zoomed in, this would go all the way out.
  tab.click("Zoom out")
  expect tab.is_enabled("Zoom out") and stage_bar(tab, :dispersing) == "0.00"

  // Each dab is three spores, among some ten thousand cells.
  tab.tap(css("canvas"))
  wait(50ms)
  expect stage_bar(tab, :dispersing) == "0.03"

  looking.finger_down(tab, 1, vec2(0, 0))
  wait(300ms)
  expect stage_bar(tab, :dispersing) == "0.06"
}

test "a slug is no longer described once a zoom has moved it from under the pointer" {
  set_time_limit(8m)
  tab = open_dish()
  tab.set_gpu_drawing(false)
  tab.press("p")
  looking.point_at(tab, opening.new(1).slugs[1].middle())
  wait(50ms)
  expect tab.count(css(".specimen")) == 1

  tab.press_in("Zoom in", "enter")
  wait(50ms)
  expect tab.count(css(".specimen")) == 0
}

test "the keyboard alone can point at a slug, and sow beside it" {
  set_time_limit(8m)
  (tab, crawler) = (open_dish(), opening.new(1).slugs[1])
  tab.set_gpu_drawing(false)
  tab.press("4")
  tab.press_in("Guide", "tab")
  expect tab.is_focused(css("canvas"))

  looking.aim_by(tab, -2, 15)
  tab.key_down("space")
  wait(50ms)
  expect tab.texts(css(".specimen strong")) == ["A slug of {crawler.crew.aboard.size} cells"]

  // The tool is let go when the focus leaves, since the canvas won't hear the key come up.
  tab.press("tab")
  wait(1s)
  tab.press("p")
  wait(50ms)
  expect stage_bar(tab, :dispersing) == "0.06" and tab.count(css(".specimen")) == 0
}

// Makes a stroke with each tool in a paused dish, from where the last one ended. Returns what the
// notebook then shows, and the picture's colors around there.
fn after_every_tool(by_keyboard: Bool) -> (List<Text>, List<test_tabs.TestColor>) {
  var tab = open_dish(), at = vec2(5, 0)
  tab.set_gpu_drawing(false)
  tab.press("p")
  tab.click("Zoom in")
  if by_keyboard { looking.aim_by(tab, 1, 0) } else { looking.point_at(tab, at) }
  for k, (right, down) in [(-1, 0), (0, 1), (1, 0), (0, -1), (1, 0)] {
    tab.press("{k + 1}")
    if by_keyboard { tab.key_down("space") } else { tab.pointer_down() }
    for _ in 0..8 {
      at += vec2(F32(right), F32(down)) * 5
      if by_keyboard { looking.aim_by(tab, right, down) } else { looking.point_at(tab, at) }
    }

    if by_keyboard { tab.key_up("space") } else { tab.pointer_up() }
    wait(50ms)
  }

  looking.skip(tab, 1)
  places = List.filled_by(9, k => vec2(F32(k % 3), F32(k / 3)) * 30 - 10)
  seen = (stage_bars(tab), places.map(place => color_at(tab, place)))
  tab.close()
  seen
}

test "each tool does by keyboard just what it does by mouse" {
  set_time_limit(12m)
  expect after_every_tool(true) == after_every_tool(false)
}

test "the sliders reach the dish that's running, and its next mound has their willingness" {
  set_time_limit(12m)
  var tab = open_dish(), world = opening.new(1)
  tab.set_gpu_drawing(false)
  for strain in Strain.all { tab.type("{strain.label} willingness", "100") }
  while not world.mounds.any(heap => heap.seats.size > 50) { world.tick() }

  tab.click("Faster")
  looking.point_at(tab, world.mounds[0].at)
  wait(50ms * (world.ticks / 3))
  expect tab.has_text(css(".specimen"), "A mound")
    and tab.has_text(css(".specimen"), "100% will serve")
}

test "the first dish opens with two stalks that stood, so nothing has rotted" {
  set_time_limit(8m)
  expect open_dish().texts(css(".fates tr")) == [
    "Strain Joined = Stalk + Spores (of which Rotted) + Trail",
    "Generous 224 138 86 (0) 0",
    "Fair 412 182 230 (0) 0",
    "Cheat 213 4 209 (0) 0",
  ]
}

test "if none will serve, every spore is counted as rotted, in a table that fits a phone" {
  set_time_limit(8m)
  tab = open_dish()
  tab.set_gpu_drawing(false)
  tab.resize(360, 740)
  for strain in Strain.all { tab.type("{strain.label} willingness", "0") }
  tab.click("New dish")
  wait(200ms)

  for row in 1..=3 {
    [_, _, stalk, spores, rotted, _] =
      tab.texts(css(".fates tbody tr:nth-child({row}) td")) else panic("a row has six cells")
    expect stalk == "0" and spores != "0" and rotted == "({spores})"
  }

  expect not tab.overflows_horizontally(css("html, .notebook, .notebook div"))
}

test "Show all brings the heads at the top wall into sight, and tools stay under the pointer" {
  set_time_limit(12m)
  (width, height) = each((1280, 720), (360, 740))
  tab = open_dish()
  tab.set_gpu_drawing(false)
  tab.resize(width, height)
  tab.click("Faster")
  looking.point_at(tab, vec2(0, -94))
  tab.pointer_down()
  wait(40s / 3)
  tab.pointer_up()
  tab.click("Pause")
  tab.click("Show all")
  looking.skip(tab, 1)
  expect tab.is_disabled("Show all") and tab.is_disabled("Zoom out")
  for k in 0..4 {
    outward = direction(F32(k) * 1.57 + 0.9)
    expect color_at(tab, from_afar(outward * 97.4)).b
      > color_at(tab, from_afar(outward * 103)).b + 15
  }

  // Going down from the canvas's top, the first flesh is a head that's beyond the first picture.
  var top: Vec2? = none
  for k in 0..200 {
    at = vec2(F32(k % 20) * 4 - 40, F32(k / 20) * 3 - 134)
    if is_flesh(color_at(tab, from_afar(at))) {
      top = at
      break
    }
  }

  head = top else panic("a stalk has risen past the top wall")
  expect -134 < head.y < -105
  tab.set_gpu_drawing(false)
  looking.point_at(tab, from_afar(head))
  wait(50ms)
  expect tab.has_text(css(".specimen"), "A stalk in which")

  (place, beside) = (vec2(-60, 60), [vec2(-76, 44), vec2(-44, 76)])
  looking.tap(tab, "Feed", from_afar(place))
  expect [vec2(-7, 0), vec2(7, 0), vec2(0, -7), vec2(0, 7)].count(
    offset => is_lawn(color_at(tab, from_afar(place + offset)))
  ) >= 3
  expect not beside.any(at => is_lawn(color_at(tab, from_afar(at))))
}

// Where a place is drawn once the picture is zoomed all the way out.
fn from_afar(at: Vec2) -> Vec2 { at * 210 / 270 }

test "the right button spreads no food in a paused dish, where the left does" {
  set_time_limit(8m)
  (tab, place) = (open_dish(), close_up(vec2(-60, 62)))
  tab.set_gpu_drawing(false)
  for label in ["Pause", "Zoom in"] { tab.click(label) }
  stroke(tab, "Move", vec2(-35, 35), vec2(35, -35))
  tab.set_gpu_drawing(false)
  tab.click("Feed")
  looking.point_at(tab, place)
  tab.right_click(css("canvas"))
  looking.skip(tab, 1)
  expect not is_lawn(color_at(tab, place))

  looking.tap(tab, "Feed", place)
  expect is_lawn(color_at(tab, place))
}
