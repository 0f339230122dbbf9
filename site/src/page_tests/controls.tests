// Start, Run again, New dish, Faster and the food switch.
import shading { direction }
import test_tabs { css, wait }
import ../life/census { Census }
import ../life/opening
import ./helpers/looking { color_at, open_dish }
import ./helpers/student {
  field, food_switch, founders, headings, open_page, progress, record_rows, rows, saved_lines,
  start, survivors,
}

with test_tabs

test "Start gives a clean dish, unpaused and with fresh food on, and New dish counts its own" {
  set_time_limit(8m)
  tab = open_page()
  tab.click("Pause")
  tab.click(food_switch)
  start(tab, ["1,000", "1000", "1000"], "4", dish: "57")
  expect progress(tab) == ["Generation 1 of 4", "Run 2, dish 57"]
  expect tab.attribute("Pause", "aria-pressed") == "false" and tab.is_checked(food_switch)
  expect headings(tab) == ["Generation 1, unfinished: 0 stood, 0 buckled, untouched"]
  expect rows(tab) == [
    "Generous 65% 1000 0 0 0 (0) 0 …",
    "Fair 40% 1000 0 0 0 (0) 0 …",
    "Cheat 2% 1000 0 0 0 (0) 0 …",
  ]
  expect tab.texts(css(".fates tbody tr"))[0] == "Generous 0 0 0 (0) 0"

  tab.click("New dish")
  wait(300ms)
  expect progress(tab) == ["Generation 1", "Run 3, dish 2"]
}

test "Run again restarts either kind of dish as it began, with the sliders as they now stand" {
  set_time_limit(8m)
  tab = open_page()
  opened = rows(tab)
  tab.click("Pause")
  tab.click(food_switch)
  tab.click("Run again")
  wait(300ms)
  expect progress(tab) == ["Generation 1", "Run 2, dish 1"] and rows(tab) == opened
  expect tab.attribute("Pause", "aria-pressed") == "false" and tab.is_checked(food_switch)

  // What's typed in the form has no say until Start is pressed.
  start(tab, ["7", "0", "9"], "2", dish: "40")
  tab.click("Experiment")
  tab.type(field("fair"), "500")
  tab.click("Cancel")
  tab.type("Cheat willingness", "10")
  wait(1s)
  expect headings(tab) == ["Generation 1, unfinished: 0 stood, 0 buckled, touched"]

  // No frame comes between this dab and the next run.
  tab.click(css("canvas"))
  tab.click("Run again")
  wait(1s)
  expect progress(tab) == ["Generation 1 of 2", "Run 4, dish 40"]
  expect headings(tab) == ["Generation 1, unfinished: 0 stood, 0 buckled, untouched"]
  expect record_rows(tab).map(row => (row.willingness, row.founders)) == [(65, 7), (40, 0), (10, 9)]
}

test "New dish leaves the food switch as it is, and Run again puts it back that way" {
  set_time_limit(8m)
  tab = open_page()
  tab.click(food_switch)
  tab.click("New dish")
  expect not tab.is_checked(food_switch)

  tab.click(food_switch)
  tab.click("Run again")
  wait(1s)
  expect not tab.is_checked(food_switch) and progress(tab) == ["Generation 1", "Run 3, dish 2"]
  expect headings(tab)[0].ends_with(" untouched")
}

test "Faster runs three ticks for one, and dew makes a ripple where it falls" {
  set_time_limit(8m)
  var tab = open_dish(), world = opening.new(1), frames = 0
  while not world.dewdrops.any(drop => drop.age >= 12) {
    for _ in 0..3 { world.tick() }
    frames += 1
  }

  tab.press("f")
  looking.skip(tab, frames)

  // Cells and waves come and go around a circle, and only a ripple is pale all the way around.
  for k in 0..8 {
    ray = List.filled_by(9, step => direction(F32(k) * 0.8) * (17.2 + F32(step) * 0.3))
    expect ray.any(offset => color_at(tab, world.dewdrops[0].at + offset).r > 90)
  }
}

test "the refill switch holds back the next generation until it's turned on again" {
  set_time_limit(12m)
  tab = open_dish()
  tab.set_gpu_drawing(false)
  expect tab.is_checked(food_switch)
  tab.click(food_switch)
  expect not tab.is_checked(food_switch)

  // The page runs for as long as a dish with refills takes to be grazing again.
  var refilled = opening.new(1)
  while Census(refilled).main_stage() != :grazing { refilled.tick() }
  tab.press("f")
  wait(50ms * (refilled.ticks / 3) + 1s)
  expect tab.texts(css(".cycle [aria-current=true]")) == ["Scatter"]

  tab.click(food_switch)
  wait(2s)
  expect tab.texts(css(".cycle [aria-current=true]")) == ["Graze"]
}

test "no generation ends while fresh food is off, and the switch touches the one that waited" {
  set_time_limit(40m)
  tab = open_page()
  start(tab, ["100", "100", "100"], "2")
  tab.click(food_switch)
  wait(3m)
  expect headings(tab).size == 1 and headings(tab)[0].starts_with("Generation 1, unfinished")
  expect tab.is_disabled("Save")

  tab.click(food_switch)
  wait(300ms)
  expect headings(tab)[0].ends_with(" touched") and headings(tab)[1].ends_with(" untouched")
  expect saved_lines(tab).map(line => line.ends_with(",yes")) == [true, true, true]
  expect founders(tab)[3..] == survivors(tab) and survivors(tab).all(count => count > 0)
}
