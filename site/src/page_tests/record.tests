// The record's table and bars, and the file that Save makes of it.
import test_tabs { BrowserTab, css, wait }
import ../rules/ledger { Fates }
import ../rules/strains { Strain }
import ./helpers/student {
  fate_rows, harvest, headings, open_page, progress, record_rows, rows, saved_lines, start,
  wait_for,
}

with test_tabs

// How tall each strain's part of each bar is drawn, in percent of its chart.
fn bars(tab: BrowserTab, chart: Str) -> List<(Int, Int, Int)> {
  whole = tab.bounding_box(css(".{chart} .ground")).height
  parts = Strain.all.map(
    strain => tab.bounding_boxes(css(".{chart} .bar.strain-{strain.name}"))
      .map(box => (box.height / whole * 100.0).round().to_int_clamped())
  )
  List.filled_by(parts[0].size, k => (parts[0][k], parts[1][k], parts[2][k]))
}

test "the page opens on generation 1, whose survivors and 15 wild spores found the next" {
  set_time_limit(20m)
  tab = open_page()
  expect headings(tab) == ["Generation 1, unfinished: 2 stood, 0 buckled, untouched"]
  expect tab.texts(css(".record thead tr"))
    == ["Strain Willingness Founders Joined Stalk Spores (Rotted) Trail Survivors"]
  expect rows(tab) == [
    "Generous 65% 3760 224 138 86 (0) 0 …",
    "Fair 40% 4045 412 182 230 (0) 0 …",
    "Cheat 2% 2585 213 4 209 (0) 0 …",
  ]

  expect tab.is_disabled("Save")
  wait_for(tab, "Generation 2")
  expect progress(tab) == ["Generation 2", "Run 1, dish 1"]
  expect headings(tab) == [
    "Generation 1: 23 stood, 0 buckled, untouched",
    "Generation 2, unfinished: 0 stood, 0 buckled, untouched",
  ]
  expect rows(tab) == [
    "Generous 65% 3760 3950 2442 1391 (0) 117 614",
    "Fair 40% 4045 3952 1562 2290 (0) 100 773",
    "Cheat 2% 2585 2470 43 2350 (0) 77 820",
    "Generous 65% 629 0 0 0 (0) 0 …",
    "Fair 40% 788 0 0 0 (0) 0 …",
    "Cheat 2% 835 0 0 0 (0) 0 …",
  ]

  expect bars(tab, "founders") == [(36, 39, 25), (28, 35, 37)]
    and bars(tab, "survivors") == [(28, 35, 37)]
  expect tab.count(css(".survivors .unfinished")) == 1
  expect tab.texts(css(".beginning text")) == ["1", "2", "1", "2"]

  // The generation is still saved once its dish has gone.
  tab.click("New dish")
  wait(300ms)
  expect saved_lines(tab) == [
    "1,1,yes,1,Generous,65,3760,3950,2442,1391,0,117,614,23,0,no",
    "1,1,yes,1,Fair,40,4045,3952,1562,2290,0,100,773,23,0,no",
    "1,1,yes,1,Cheat,2,2585,2470,43,2350,0,77,820,23,0,no",
  ]
}

test "a dab and a slider touch just their own generation, and the record sums to the fates" {
  set_time_limit(40m)
  tab = open_page()
  start(tab, ["100", "100", "100"], "3")
  wait_for(tab, "Generation 2 of 3")
  tab.click("Pause")
  tab.click("Feed")
  tab.click(css("canvas"))
  tab.type("Cheat willingness", "10")
  wait(300ms)
  tab.click("Pause")
  wait_for(tab, "The experiment has finished")
  expect tab.is_visible("It ran for 3 generations.")

  expect headings(tab).map(line => line.words().list().last() else "")
    == ["untouched", "touched", "untouched"]
  record = record_rows(tab)
  expect [2, 5, 8].map(cheats => record[cheats].willingness) == [2, 2, 10]
  for k, totals in fate_rows(tab) {
    parts = [k, k + 3, k + 6].map(row => record[row].fates)
    expect totals == Fates {
      joined: parts.sum(part => part.joined),
      stalk: parts.sum(part => part.stalk),
      spores: parts.sum(part => part.spores),
      rotted: parts.sum(part => part.rotted),
      trail: parts.sum(part => part.trail),
    }
  }
}

test "wherever a long record is scrolled to, the rows in sight have their generation's heading" {
  set_time_limit(8m)
  tab = open_page()
  for _ in 0..7 {
    harvest(tab)
    wait(2500ms)
  }

  tab.click("Pause")
  for (width, height) in [(1280, 720), (360, 740)] {
    tab.resize(width, height)
    tab.click("See the record")
    tab.scroll_by(css(".record .data-table"), 0, 1000)
    wait(1s)
    first_row = css(".record tbody tr:nth-child(2)")
    expect tab.bounding_box(first_row).y < tab.bounding_box(css(".record .data-table")).y
    for _ in 0..12 {
      expect student.generations_without_heading(tab) == []
      tab.scroll_by(css(".record .data-table"), 0, -37)
    }

    expect not tab.bounding_box(first_row)
      .overlaps(tab.bounding_boxes(css(".generation strong"))[0])
  }
}
