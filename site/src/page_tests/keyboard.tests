// The shortcuts, and using the page with no mouse.
import shading { vec2 }
import test_tabs { css, open_tab, wait }
import ../life/opening
import ../page/controls
import ./helpers/looking { color_at, open_dish }
import ./helpers/student { field, open_page, progress, rows, stage_bar, stage_bars }

with test_tabs

// Makes a stroke with each tool in a paused dish, from where the last one ended. Returns what the
// notebook then shows, and the picture's colors around there.
fn after_every_tool(by_keyboard: Bool) -> (List<Text>, List<test_tabs.TestColor>) {
  var tab = open_dish(), at = vec2(5, 0)
  tab.set_gpu_drawing(false)
  tab.press("p")
  tab.click("Zoom in")
  if by_keyboard { looking.aim_by(tab, 1, 0) } else { looking.point_at(tab, at) }
  for k, (right, down) in [(-1, 0), (0, 1), (1, 0), (0, -1), (1, 0)] {
    tab.press("{k + 1}")
    if by_keyboard { tab.key_down("space") } else { tab.pointer_down() }
    for _ in 0..8 {
      at += vec2(F32(right), F32(down)) * 5
      if by_keyboard { looking.aim_by(tab, right, down) } else { looking.point_at(tab, at) }
    }

    if by_keyboard { tab.key_up("space") } else { tab.pointer_up() }
    wait(50ms)
  }

  looking.skip(tab, 1)
  places = List.filled_by(9, k => vec2(F32(k % 3), F32(k / 3)) * 30 - 10)
  seen = (stage_bars(tab), places.map(place => color_at(tab, place)))
  tab.close()
  seen
}

test "keys pick a tool and open the guide" {
  tab = open_tab("/")
  tab.press("1")
  expect tab.is_visible("Drag to spread bacteria. Fed amoebas fall silent and divide.")
  expect tab.attribute("Feed", "aria-pressed") == "true"

  tab.press("?")
  expect tab.is_visible("Things to try") and tab.is_visible("Experiments to run")
  expect tab.has_text(css(".guide"), "15 wild spores of each strain")
  expect tab.has_text(css(".guide"), "harvesting too early can lose everything")
  tab.click("Back to the dish")
  expect not tab.is_visible("Things to try")
}

test "holding P down pauses the dish once" {
  tab = open_tab("/")
  tab.key_down("p")
  tab.key_repeat("p")
  expect tab.attribute("Pause", "aria-pressed") == "true"
}

test "holding any shortcut does no more than pressing it" {
  for command in controls.commands {
    tab = open_tab("/")
    tab.key_down(command.keys)
    pressed = (tab.screen(), tab.texts(css("[aria-pressed=true]")))
    for _ in 0..3 {
      tab.key_repeat(command.keys)
      expect (tab.screen(), tab.texts(css("[aria-pressed=true]"))) == pressed
    }

    tab.close()
  }
}

test "the keyboard alone can point at a slug, and sow beside it" {
  set_time_limit(8m)
  (tab, crawler) = (open_dish(), opening.new(1).slugs[1])
  tab.set_gpu_drawing(false)
  tab.press("4")
  tab.press_in("Guide", "tab")
  expect tab.is_focused(css("canvas"))

  looking.aim_by(tab, -2, 15)
  tab.key_down("space")
  wait(50ms)
  expect tab.texts(css(".specimen strong")) == ["A slug of {crawler.crew.aboard.size} cells"]

  // The tool is let go when the focus leaves, since the canvas won't hear the key come up.
  tab.press("tab")
  wait(1s)
  tab.press("p")
  wait(50ms)
  expect stage_bar(tab, :dispersing) == "0.06" and tab.count(css(".specimen")) == 0
}

test "each tool does by keyboard just what it does by mouse" {
  set_time_limit(12m)
  expect after_every_tool(true) == after_every_tool(false)
}

test "on a phone, the keyboard alone can start an experiment, see its record and run it again" {
  set_time_limit(8m)
  tab = open_page()
  tab.resize(360, 740)
  tab.press_in("Experiment", "enter")
  expect tab.is_focused(field("generous"))

  // A digit that's typed in the form isn't a shortcut for a tool.
  for key in ["end", "1", "enter"] { tab.press(key) }
  expect tab.count(css(".field-error")) == 1 and not tab.overflows_horizontally(css("html, dialog"))
  for key in ["end", "backspace", "backspace", "tab", "tab", "tab", "right", "enter"] {
    tab.press(key)
  }

  wait(300ms)
  expect rows(tab)[0] == "Generous 66% 10 0 0 0 (0) 0 …" and tab.is_focused("Experiment")
  expect tab.attribute("Lamp", "aria-pressed") == "true"

  for key in ["tab", "enter"] { tab.press(key) }
  wait(300ms)
  expect progress(tab) == ["Generation 1 of 5", "Run 3, dish 1"]

  tab.press_in("See the record", "enter")
  wait(300ms)
  box = tab.bounding_box(css(".record"))
  expect tab.is_focused(css(".record")) and 0 <= box.y and box.y + box.height <= 740
  expect not tab.overflows_horizontally(css("html, .toolbar, .notebook, .data-table"))
}

test "on a phone, the keyboard alone can harvest, and the keys still work afterward" {
  set_time_limit(8m)
  (tab, key) = (open_page(), each("enter", "space"))
  tab.resize(360, 740)
  box = tab.bounding_box("Harvest")
  expect box.x >= 0 and box.x + box.width <= 360 and box.y + box.height <= 740
  expect not tab.overflows_horizontally(css("html, .toolbar, .toolbar button"))

  tab.press_in("Faster", "tab")
  expect tab.is_focused("Harvest")
  tab.press(key)
  wait(300ms)
  expect progress(tab)[0] == "Generation 2" and tab.is_disabled("Harvest")

  tab.press("p")
  tab.press("tab")
  expect tab.attribute("Pause", "aria-pressed") == "true" and tab.is_focused("New dish")
}
