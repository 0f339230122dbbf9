// Finding a GPU, and losing it. The page's other tests are in page_tests/.
import shading { vec2 }
import test_tabs { open_tab }
import ./page_tests/helpers/looking { color_at, is_lawn, open_dish, stroke }

with test_tabs

test "a browser with no GPU is told so" {
  expect open_tab("/").is_visible("This page needs a browser that has WebGPU.")
}

test "the dish survives the loss of its GPU, and is only replaced when that's asked for" {
  set_time_limit(8m)
  (tab, place) = (open_dish(), vec2(-60, 62))
  stroke(tab, "Feed", place, place)
  tab.lose_gpu(missing_for: 1s)
  looking.skip(tab, 50)
  expect is_lawn(color_at(tab, place))

  tab.click("New dish")
  looking.skip(tab, 3)
  expect not is_lawn(color_at(tab, place)) and is_lawn(color_at(tab, vec2(62, -60)))
}
