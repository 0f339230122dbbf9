// What the page says about the body that the pointer is on.
import test_tabs { css, wait }
import ../life/opening
import ./helpers/looking { open_dish }

with test_tabs

test "a slug stays put while the dish is paused, and pointing at it describes it" {
  set_time_limit(8m)
  var tab = open_dish(), world = opening.new(1)
  for _ in 0..5 { world.tick() }
  looking.skip(tab, 4)

  crawler = world.slugs[0]
  tab.press("p")
  looking.point_at(tab, crawler.middle())
  looking.skip(tab, 100)
  expect tab.texts(css(".specimen strong")) == ["A slug of {crawler.crew.aboard.size} cells"]
}

test "a slug is no longer described once a zoom has moved it from under the pointer" {
  set_time_limit(8m)
  tab = open_dish()
  tab.set_gpu_drawing(false)
  tab.press("p")
  looking.point_at(tab, opening.new(1).slugs[1].middle())
  wait(50ms)
  expect tab.count(css(".specimen")) == 1

  tab.press_in("Zoom in", "enter")
  wait(50ms)
  expect tab.count(css(".specimen")) == 0
}
