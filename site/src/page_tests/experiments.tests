// Whole experiments, played through the page until they finish.
import math { tau }
import shading { direction, vec2 }
import test_tabs { becomes_true, css, wait }
import ../rules/strains { Strain }
import ./helpers/looking
import ./helpers/student {
  headings, open_page, progress, record_rows, rows, saved_lines, start, wait_for,
}

with test_tabs

test "cheats alone die out, and then the dish stands still and only zooming changes the picture" {
  set_time_limit(40m)
  tab = open_page()
  start(tab, ["0", "0", "300"], "10")
  wait_for(tab, "The dish has died out")
  expect tab.is_visible("Generation 1 left no survivor, so the experiment has finished early.")
  expect headings(tab).size == 1 and headings(tab)[0].starts_with("Generation 1: 0 stood, ")
  cheats = record_rows(tab)[Int(Strain.cheat)]
  expect cheats.fates.rotted == cheats.fates.spores > 0 and cheats.survivors == 0

  tab.set_frame_rate(20)
  wait(200ms)
  looking.skip(tab, 1)
  places = [vec2(-60, 50), vec2(50, 60), vec2(0, -70), vec2(97.4, 0)]
  (picture, notebook) = (places.map(at => looking.color_at(tab, at)), tab.texts(css(".notebook")))
  tab.set_gpu_drawing(false)
  for k, tool in ["Feed", "Lamp", "Sow"] {
    tab.click(tool)
    looking.point_at(tab, places[k])
    tab.pointer_down()
    tab.pointer_up()
    wait(50ms)
  }

  tab.set_frame_rate(1)
  wait(1m)
  tab.set_frame_rate(20)
  wait(1s)
  looking.skip(tab, 1)
  expect places.map(at => looking.color_at(tab, at)) == picture
  expect tab.texts(css(".notebook")) == notebook and progress(tab)[0] == "Generation 1 of 10"

  tab.set_gpu_drawing(false)
  tab.click("Zoom in")
  looking.skip(tab, 1)
  expect looking.color_at(tab, places[3]) != picture[3]
}

test "cheats still die out after Sow is dragged around the wall" {
  set_time_limit(40m)
  tab = open_page()
  start(tab, ["0", "0", "300"], "10")
  tab.click("Pause")
  tab.click("Sow")

  // The circle is 326 pixels from the picture's middle.
  for k in 0..=36 {
    looking.point_at(tab, direction(F32(k) * tau / 36) * 95.08)
    if k == 0 { tab.pointer_down() }
  }

  tab.pointer_up()
  wait(300ms)
  tab.click("Pause")
  expect becomes_true(10m, () => tab.is_visible(css(".ending strong")))
  expect tab.is_visible("The dish has died out") and headings(tab).size <= 4
  expect headings(tab)[0].ends_with(" touched")
}

test "a run that's repeated at another speed and frame rate, with a pause and a zoom, saves the same" {
  set_time_limit(80m)
  tab = open_page()
  start(tab, ["270", "0", "30"], "4")
  wait_for(tab, "The experiment has finished")
  counts = record_rows(tab).map(row => F64(row.survivors else panic("it has ended")))
  cheats = [0, 3, 6].map(k => counts[k + 2] / (counts[k] + counts[k + 2]))
  expect 0.1 < cheats[0] < cheats[1] < cheats[2] and cheats[2] > 0.5

  tab.click("See the record")
  wait(1s)
  expect student.generations_without_heading(tab) == []

  finished = tab.texts(css(".notebook"))
  tab.click("Feed")
  tab.click(css("canvas"))
  wait(1s)
  expect tab.texts(css(".notebook")) == finished

  tab.click("Run again")
  tab.click("Faster")
  tab.set_frame_rate(20)
  wait(20s)
  tab.click("Pause")
  tab.click("Zoom in")
  wait(5s)
  tab.click("Pause")
  wait_for(tab, "The experiment has finished")

  lines = saved_lines(tab)
  expect lines.size == 24 and lines.all(line => line.ends_with(",no"))
  expect lines[0].starts_with("2,1,no,1,Generous,65,270,")
  expect lines[1].starts_with("2,1,no,1,Fair,40,0,0,0,0,0,0,0,")
  for k in 0..12 {
    expect lines[k].starts_with("2,") and lines[k + 12] == "3{lines[k][1..]}"
  }
}

test "cheats do worse among kin, and Save has both runs" {
  set_time_limit(40m)
  tab = open_page()
  for count in ["5", "1,000"] {
    start(tab, [count, "0", count], "1")
    wait_for(tab, "The experiment has finished")
  }

  expect saved_lines(tab) == [
    "2,1,no,1,Generous,65,5,6114,3776,2090,9,248,1764,19,6,no",
    "2,1,no,1,Fair,40,0,0,0,0,0,0,0,19,6,no",
    "2,1,no,1,Cheat,2,5,3067,54,2895,1596,118,311,19,6,no",
    "3,1,no,1,Generous,65,1000,5785,3654,1918,16,213,303,29,1,no",
    "3,1,no,1,Fair,40,0,0,0,0,0,0,0,29,1,no",
    "3,1,no,1,Cheat,2,1000,5894,98,5577,68,219,779,29,1,no",
  ]
}

test "if every cell serves, the stalks stand with no spore, and the dish dies out" {
  set_time_limit(40m)
  tab = open_page()
  for strain in Strain.all { tab.type("{strain.label} willingness", "100") }
  start(tab, ["100", "100", "100"], "3")
  wait_for(tab, "The dish has died out")
  expect headings(tab) == ["Generation 1: 23 stood, 0 buckled, untouched"]
  expect rows(tab) == [
    "Generous 100% 100 3355 3223 0 (0) 132 0",
    "Fair 100% 100 3046 2937 0 (0) 109 0",
    "Cheat 100% 100 3403 3282 0 (0) 121 0",
  ]
}
