// The Harvest button.
import shading { vec2 }
import test_tabs { TestColor, css, wait }
import ../life/opening
import ./helpers/looking
import ./helpers/student {
  allow_wild_spores, food_switch, founders, harvest, headings, open_page, progress, saved_lines,
  start, survivors, wait_for,
}

with test_tabs

fn is_bare(color: TestColor) -> Bool { max(color.r, color.g) < 40 and color.b < 60 }

test "a paused dish shows its harvest at once, stays paused, and then goes on untouched" {
  set_time_limit(40m)
  tab = open_page()
  allow_wild_spores(tab)
  start(tab, ["100", "100", "100"], "3")
  wait(20s)
  tab.click("Pause")
  harvest(tab)
  expect tab.attribute("Pause", "aria-pressed") == "true"
    and progress(tab)[0] == "Generation 2 of 3"
  expect founders(tab) == [100, 100, 100, 15, 15, 15]
  expect tab.texts(css(".cycle [aria-current=true]")) == ["Scatter"]
  expect tab.texts(css(".beginning text")) == ["1", "2", "1", "2"]
  expect saved_lines(tab) == [
    "2,1,yes,1,Generous,65,100,0,0,0,0,0,0,0,0,yes",
    "2,1,yes,1,Fair,40,100,0,0,0,0,0,0,0,0,yes",
    "2,1,yes,1,Cheat,2,100,0,0,0,0,0,0,0,0,yes",
  ]

  wait(5s)
  expect tab.is_disabled("Harvest")
  tab.click("Pause")
  wait(2s)
  expect tab.is_disabled("Harvest")
  wait(1s)
  expect tab.is_enabled("Harvest")

  wait_for(tab, "Generation 3 of 3")
  expect headings(tab)[0].ends_with(" touched") and headings(tab)[1].ends_with(" untouched")
}

test "spores that were just sown survive a harvest, and without them the dish dies out" {
  set_time_limit(20m)
  tab = open_page()
  start(tab, ["100", "100", "100"], "3")
  wait(20s)
  tab.click("Pause")
  tab.click("Sow")
  tab.click("Sow Fair")

  // No frame comes between the dab and the harvest.
  tab.click(css("canvas"))
  harvest(tab)
  expect survivors(tab) == [0, 3, 0] and founders(tab)[3..] == [0, 3, 0]
  expect tab.count(css(".survivors .bar")) == 1
    and tab.count(css(".survivors .bar.strain-fair")) == 1

  tab.click("Run again")
  wait(20s)
  tab.click("Pause")
  harvest(tab)
  expect tab.is_visible("The dish has died out") and survivors(tab) == [0, 0, 0]

  tab.click("Pause")
  wait(5s)
  looking.skip(tab, 4)
  expect not looking.is_lawn(looking.color_at(tab, vec2(0, 40))) and tab.is_disabled("Harvest")
}

test "a harvest finishes an experiment's last generation, and leaves no mark on the next run" {
  set_time_limit(40m)
  tab = open_page()
  start(tab, ["270", "0", "30"], "1")
  wait(85s)
  harvest(tab)
  expect tab.is_visible("The experiment has finished") and tab.is_disabled("Harvest")
  expect headings(tab) == ["Generation 1: 23 stood, 0 buckled, touched"]

  wait(5s)
  looking.skip(tab, 4)
  expect not looking.is_lawn(looking.color_at(tab, vec2(0, 40)))

  tab.set_gpu_drawing(false)
  tab.click("Run again")
  wait(1s)
  wait_for(tab, "The experiment has finished")
  expect headings(tab) == ["Generation 1: 23 stood, 0 buckled, untouched"]
  expect survivors(tab) == [2880, 0, 843]
}

test "Harvest is disabled while the lawn grows, and while fresh food is off" {
  set_time_limit(8m)
  tab = open_page()
  start(tab, ["100", "100", "100"], "3")
  expect tab.is_disabled("Harvest")
  wait(5s)
  expect tab.is_enabled("Harvest")

  for is_on in [false, true] {
    tab.click(food_switch)
    wait(300ms)
    expect tab.is_enabled("Harvest") == is_on and progress(tab)[0] == "Generation 1 of 3"
  }
}

test "a harvest that's still waiting for a frame doesn't reach the next dish" {
  set_time_limit(8m)
  tab = open_page()
  tab.click("Harvest")
  tab.click("Run again")
  wait(1s)
  expect headings(tab) == ["Generation 1, unfinished: 2 stood, 0 buckled, untouched"]
}

test "a harvest washes the lawn, the waves, the stalks and the trails from a paused picture" {
  set_time_limit(8m)
  (tab, first) = (looking.open_dish(), opening.new(1))
  lawn = looking.places_with(first.agar.food, 0.9, 1)
  marks = [looking.bare_crest(first), first.stalks[0].stem().point(1), first.slugs[0].middle()]
    + looking.places_with(first.agar.slime, 0.5, 1)
  tab.click("Pause")
  expect lawn.any(at => looking.is_lawn(looking.color_at(tab, at)))
  expect marks.all(at => not is_bare(looking.color_at(tab, at)))

  tab.click("Harvest")
  looking.skip(tab, 1)

  // A scattered spore may happen to lie on one of them.
  expect (lawn + marks).count(at => not is_bare(looking.color_at(tab, at))) <= 1
}
