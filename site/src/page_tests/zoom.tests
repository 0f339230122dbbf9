// Zooming and dragging the picture.
import shading { Vec2, direction, vec2 }
import test_tabs { css, wait }
import ../life/opening
import ./helpers/looking { color_at, is_flesh, is_lawn, open_dish, strain_of, stroke }

with test_tabs

// Where a place is drawn once the picture is zoomed all the way out.
fn from_afar(at: Vec2) -> Vec2 { at * 210 / 270 }

test "zooming in enlarges the dish, and the Move tool drags it" {
  set_time_limit(8m)
  tab = open_dish()
  tab.click("Zoom in")
  stroke(tab, "Move", vec2(40, -40), vec2(-40, 40))

  // The lawn at (62, -60) is twice as far from the center, less the drag.
  expect is_lawn(color_at(tab, vec2(44, -40)))
  expect not is_lawn(color_at(tab, vec2(66, -64)))
}

test "a pinch zooms about the fingers, whatever the tool" {
  set_time_limit(8m)
  tab = open_dish()
  expect not is_lawn(color_at(tab, vec2(78, -78)))

  // The canvas is made square, since the dish stays centered along a side that it doesn't fill.
  tab.set_gpu_drawing(false)
  tab.resize(1100, 631)
  tab.click("Feed")
  looking.finger_down(tab, 1, vec2(40, -40))
  looking.finger_down(tab, 2, vec2(60, -60))
  looking.finger_move(tab, 1, vec2(30, -30))
  looking.finger_move(tab, 2, vec2(70, -70))
  for finger in [1, 2] { tab.finger_up(finger: finger) }
  looking.skip(tab, 1)

  // The lawn at (64, -64) and the wall at (68.9, -68.9) are now twice as far from (50, -50).
  expect is_lawn(color_at(tab, vec2(78, -78)))
  expect color_at(tab, vec2(87.8, -87.8)).b > color_at(tab, vec2(94, -94)).b + 15
}

test "the wheel zooms in to single cells and out again, as far as the limits" {
  set_time_limit(8m)
  var tab = open_dish(), world = opening.new(1)
  world.tick()
  tab.set_gpu_drawing(false)
  tab.press("p")
  for _ in 0..20 { tab.scroll_by(css("canvas"), 0, -200) }
  looking.skip(tab, 1)
  expect tab.is_disabled("Zoom in") and tab.is_enabled("Zoom out")

  // A test turns the wheel at the canvas's middle, so each cell is eight times as far from there.
  near = world.amoebas.filter(cell => cell.at.length() < 12)
  alone =
    near.filter(cell => world.amoebas.count(other => (other.at - cell.at).length() < 1.5) == 1)
  expect alone.size >= 4
  for cell in alone { expect strain_of(color_at(tab, cell.was * 8)) == cell.strain }

  tab.set_gpu_drawing(false)
  for _ in 0..20 { tab.scroll_by(css("canvas"), 0, 200) }
  expect tab.is_enabled("Zoom in") and tab.is_disabled("Zoom out")
}

test "Show all brings the heads at the top wall into sight, and tools stay under the pointer" {
  set_time_limit(12m)
  (width, height) = each((1280, 720), (360, 740))
  tab = open_dish()
  tab.set_gpu_drawing(false)
  tab.resize(width, height)
  tab.click("Faster")
  looking.point_at(tab, vec2(0, -94))
  tab.pointer_down()
  wait(40s / 3)
  tab.pointer_up()
  tab.click("Pause")
  tab.click("Show all")
  looking.skip(tab, 1)
  expect tab.is_disabled("Show all") and tab.is_disabled("Zoom out")
  for k in 0..4 {
    outward = direction(F32(k) * 1.57 + 0.9)
    expect color_at(tab, from_afar(outward * 97.4)).b
      > color_at(tab, from_afar(outward * 103)).b + 15
  }

  // Going down from the canvas's top, the first flesh is a head that's beyond the first picture.
  var top: Vec2? = none
  for k in 0..200 {
    at = vec2(F32(k % 20) * 4 - 40, F32(k / 20) * 3 - 134)
    if is_flesh(color_at(tab, from_afar(at))) {
      top = at
      break
    }
  }

  head = top else panic("a stalk has risen past the top wall")
  expect -134 < head.y < -105
  tab.set_gpu_drawing(false)
  looking.point_at(tab, from_afar(head))
  wait(50ms)
  expect tab.has_text(css(".specimen"), "A stalk in which")

  (place, beside) = (vec2(-60, 60), [vec2(-76, 44), vec2(-44, 76)])
  looking.tap(tab, "Feed", from_afar(place))
  expect [vec2(-7, 0), vec2(7, 0), vec2(0, -7), vec2(0, 7)].count(
    offset => is_lawn(color_at(tab, from_afar(place + offset)))
  ) >= 3
  expect not beside.any(at => is_lawn(color_at(tab, from_afar(at))))
}
