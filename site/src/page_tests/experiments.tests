// Whole generations, played through the page.
import math { tau }
import shading { direction, vec2 }
import test_tabs { BrowserTab, becomes_true, css, wait }
import ./helpers/looking
import ../rules/ledger { Fates }
import ../rules/strains { Strain }
import ./helpers/student {
  fate_rows, food_switch, founders, headings, open_page, progress, record_rows, rows, saved_lines,
  start, survivors, wait_for,
}

with test_tabs

// How tall each strain's part of each bar is drawn, in percent of its chart.
fn bars(tab: BrowserTab, chart: Str) -> List<(Int, Int, Int)> {
  whole = tab.bounding_box(css(".{chart} .ground")).height
  parts = Strain.all.map(
    strain => tab.bounding_boxes(css(".{chart} .bar.strain-{strain.name}"))
      .map(box => (box.height / whole * 100.0).round().to_int_clamped())
  )
  List.filled_by(parts[0].size, k => (parts[0][k], parts[1][k], parts[2][k]))
}

test "the page opens on generation 1, whose survivors and 15 wild spores found the next" {
  set_time_limit(20m)
  tab = open_page()
  expect headings(tab) == ["Generation 1, unfinished: 2 stood, 0 buckled, untouched"]
  expect tab.texts(css(".record thead tr"))
    == ["Strain Willingness Founders Joined Stalk Spores (Rotted) Trail Survivors"]
  expect rows(tab) == [
    "Generous 65% 3760 224 138 86 (0) 0 …",
    "Fair 40% 4045 412 182 230 (0) 0 …",
    "Cheat 2% 2585 213 4 209 (0) 0 …",
  ]

  expect tab.is_disabled("Save")
  wait_for(tab, "Generation 2")
  expect progress(tab) == ["Generation 2", "Run 1, dish 1"]
  expect headings(tab) == [
    "Generation 1: 23 stood, 0 buckled, untouched",
    "Generation 2, unfinished: 0 stood, 0 buckled, untouched",
  ]
  expect rows(tab) == [
    "Generous 65% 3760 3950 2442 1391 (0) 117 614",
    "Fair 40% 4045 3952 1562 2290 (0) 100 773",
    "Cheat 2% 2585 2470 43 2350 (0) 77 820",
    "Generous 65% 629 0 0 0 (0) 0 …",
    "Fair 40% 788 0 0 0 (0) 0 …",
    "Cheat 2% 835 0 0 0 (0) 0 …",
  ]

  expect bars(tab, "founders") == [(36, 39, 25), (28, 35, 37)]
    and bars(tab, "survivors") == [(28, 35, 37)]
  expect tab.count(css(".survivors .unfinished")) == 1
  expect tab.texts(css(".beginning text")) == ["1", "2", "1", "2"]

  // The generation is still saved once its dish has gone.
  tab.click("New dish")
  wait(300ms)
  expect saved_lines(tab) == [
    "1,1,yes,1,Generous,65,3760,3950,2442,1391,0,117,614,23,0,no",
    "1,1,yes,1,Fair,40,4045,3952,1562,2290,0,100,773,23,0,no",
    "1,1,yes,1,Cheat,2,2585,2470,43,2350,0,77,820,23,0,no",
  ]
}

test "a dab and a slider touch just their own generation, and the record sums to the fates" {
  set_time_limit(40m)
  tab = open_page()
  start(tab, ["100", "100", "100"], "3")
  wait_for(tab, "Generation 2 of 3")
  tab.click("Pause")
  tab.click("Feed")
  tab.click(css("canvas"))
  tab.type("Cheat willingness", "10")
  wait(300ms)
  tab.click("Pause")
  wait_for(tab, "The experiment has finished")
  expect tab.is_visible("It ran for 3 generations.")

  expect headings(tab).map(line => line.words().list().last() else "")
    == ["untouched", "touched", "untouched"]
  record = record_rows(tab)
  expect [2, 5, 8].map(cheats => record[cheats].willingness) == [2, 2, 10]
  for k, totals in fate_rows(tab) {
    parts = [k, k + 3, k + 6].map(row => record[row].fates)
    expect totals == Fates {
      joined: parts.sum(part => part.joined),
      stalk: parts.sum(part => part.stalk),
      spores: parts.sum(part => part.spores),
      rotted: parts.sum(part => part.rotted),
      trail: parts.sum(part => part.trail),
    }
  }
}

test "cheats alone die out, and then the dish stands still and only zooming changes the picture" {
  set_time_limit(40m)
  tab = open_page()
  start(tab, ["0", "0", "300"], "10")
  wait_for(tab, "The dish has died out")
  expect tab.is_visible("Generation 1 left no survivor, so the experiment has finished early.")
  expect headings(tab).size == 1 and headings(tab)[0].starts_with("Generation 1: 0 stood, ")
  cheats = record_rows(tab)[Int(Strain.cheat)]
  expect cheats.fates.rotted == cheats.fates.spores > 0 and cheats.survivors == 0

  tab.set_frame_rate(20)
  wait(200ms)
  looking.skip(tab, 1)
  places = [vec2(-60, 50), vec2(50, 60), vec2(0, -70), vec2(97.4, 0)]
  (picture, notebook) = (places.map(at => looking.color_at(tab, at)), tab.texts(css(".notebook")))
  tab.set_gpu_drawing(false)
  for k, tool in ["Feed", "Lamp", "Sow"] {
    tab.click(tool)
    looking.point_at(tab, places[k])
    tab.pointer_down()
    tab.pointer_up()
    wait(50ms)
  }

  tab.set_frame_rate(1)
  wait(1m)
  tab.set_frame_rate(20)
  wait(1s)
  looking.skip(tab, 1)
  expect places.map(at => looking.color_at(tab, at)) == picture
  expect tab.texts(css(".notebook")) == notebook and progress(tab)[0] == "Generation 1 of 10"

  tab.set_gpu_drawing(false)
  tab.click("Zoom in")
  looking.skip(tab, 1)
  expect looking.color_at(tab, places[3]) != picture[3]
}

test "cheats still die out after Sow is dragged around the wall" {
  set_time_limit(40m)
  tab = open_page()
  start(tab, ["0", "0", "300"], "10")
  tab.click("Pause")
  tab.click("Sow")

  // The circle is 326 pixels from the picture's middle.
  for k in 0..=36 {
    looking.point_at(tab, direction(F32(k) * tau / 36) * 95.08)
    if k == 0 { tab.pointer_down() }
  }

  tab.pointer_up()
  wait(300ms)
  tab.click("Pause")
  expect becomes_true(10m, () => tab.is_visible(css(".ending strong")))
  expect tab.is_visible("The dish has died out") and headings(tab).size <= 4
  expect headings(tab)[0].ends_with(" touched")
}

test "a run that's repeated at another speed and frame rate, with a pause and a zoom, saves the same" {
  set_time_limit(80m)
  tab = open_page()
  start(tab, ["270", "0", "30"], "4")
  wait_for(tab, "The experiment has finished")
  counts = record_rows(tab).map(row => F64(row.survivors else panic("it has ended")))
  cheats = [0, 3, 6].map(k => counts[k + 2] / (counts[k] + counts[k + 2]))
  expect 0.1 < cheats[0] < cheats[1] < cheats[2] and cheats[2] > 0.5

  tab.click("See the record")
  wait(1s)
  expect student.generations_without_heading(tab) == []

  finished = tab.texts(css(".notebook"))
  tab.click("Feed")
  tab.click(css("canvas"))
  wait(1s)
  expect tab.texts(css(".notebook")) == finished

  tab.click("Run again")
  tab.click("Faster")
  tab.set_frame_rate(20)
  wait(20s)
  tab.click("Pause")
  tab.click("Zoom in")
  wait(5s)
  tab.click("Pause")
  wait_for(tab, "The experiment has finished")

  lines = saved_lines(tab)
  expect lines.size == 24 and lines.all(line => line.ends_with(",no"))
  expect lines[0].starts_with("2,1,no,1,Generous,65,270,")
  expect lines[1].starts_with("2,1,no,1,Fair,40,0,0,0,0,0,0,0,")
  for k in 0..12 {
    expect lines[k].starts_with("2,") and lines[k + 12] == "3{lines[k][1..]}"
  }
}

test "no generation ends while fresh food is off, and the switch touches the one that waited" {
  set_time_limit(40m)
  tab = open_page()
  start(tab, ["100", "100", "100"], "2")
  tab.click(food_switch)
  wait(3m)
  expect headings(tab).size == 1 and headings(tab)[0].starts_with("Generation 1, unfinished")
  expect tab.is_disabled("Save")

  tab.click(food_switch)
  wait(300ms)
  expect headings(tab)[0].ends_with(" touched") and headings(tab)[1].ends_with(" untouched")
  expect saved_lines(tab).map(line => line.ends_with(",yes")) == [true, true, true]
  expect founders(tab)[3..] == survivors(tab) and survivors(tab).all(count => count > 0)
}

test "cheats do worse among kin, and Save has both runs" {
  set_time_limit(40m)
  tab = open_page()
  for count in ["5", "1,000"] {
    start(tab, [count, "0", count], "1")
    wait_for(tab, "The experiment has finished")
  }

  expect saved_lines(tab) == [
    "2,1,no,1,Generous,65,5,6114,3776,2090,9,248,1764,19,6,no",
    "2,1,no,1,Fair,40,0,0,0,0,0,0,0,19,6,no",
    "2,1,no,1,Cheat,2,5,3067,54,2895,1596,118,311,19,6,no",
    "3,1,no,1,Generous,65,1000,5785,3654,1918,16,213,303,29,1,no",
    "3,1,no,1,Fair,40,0,0,0,0,0,0,0,29,1,no",
    "3,1,no,1,Cheat,2,1000,5894,98,5577,68,219,779,29,1,no",
  ]
}

test "a slider that's moved in a finished dish changes the next run, and touches neither" {
  set_time_limit(40m)
  tab = open_page()
  start(tab, ["100", "100", "100"], "1", dish: "9,999")
  wait_for(tab, "The experiment has finished")
  expect survivors(tab) == [273, 330, 546]
  expect headings(tab) == ["Generation 1: 21 stood, 2 buckled, untouched"]

  tab.type("Cheat willingness", "30")
  wait(300ms)
  tab.click("Run again")
  wait(300ms)
  wait_for(tab, "The experiment has finished")
  expect survivors(tab) == [621, 910, 1053]
  expect headings(tab) == ["Generation 1: 23 stood, 0 buckled, untouched"]

  lines = saved_lines(tab)
  expect lines.size == 6 and lines.all(line => line.ends_with(",no"))
  expect lines[2].starts_with("2,9999,no,1,Cheat,2,")
  expect lines[5].starts_with("3,9999,no,1,Cheat,30,")
}

test "if every cell serves, the stalks stand with no spore, and the dish dies out" {
  set_time_limit(40m)
  tab = open_page()
  for strain in Strain.all { tab.type("{strain.label} willingness", "100") }
  start(tab, ["100", "100", "100"], "3")
  wait_for(tab, "The dish has died out")
  expect headings(tab) == ["Generation 1: 23 stood, 0 buckled, untouched"]
  expect rows(tab) == [
    "Generous 100% 100 3355 3223 0 (0) 132 0",
    "Fair 100% 100 3046 2937 0 (0) 109 0",
    "Cheat 100% 100 3403 3282 0 (0) 121 0",
  ]
}
