// Whole generations, played through the page.
import test_tabs { css, wait }
import ./student { counts_in, headings, open_bench, progress, rows, start, wait_for }

with test_tabs

test "the page opens on generation 1, whose survivors and 15 wild spores found the next" {
  set_time_limit(12m)
  tab = open_bench()
  expect headings(tab) == ["Generation 1, unfinished: 2 stood, 0 buckled, untouched"]
  expect tab.texts(css(".record thead tr"))
    == ["Strain Willingness Founders Joined Stalk Spores (Rotted) Trail Survivors"]
  expect rows(tab) == [
    "Generous 65% 3760 224 138 86 (0) 0 …",
    "Fair 40% 4045 412 182 230 (0) 0 …",
    "Cheat 2% 2585 213 4 209 (0) 0 …",
  ]

  wait_for(tab, "Generation 2")
  expect progress(tab) == ["Generation 2", "Run 1, dish 1"]
  expect headings(tab) == [
    "Generation 1: 23 stood, 0 buckled, untouched",
    "Generation 2, unfinished: 0 stood, 0 buckled, untouched",
  ]
  expect rows(tab) == [
    "Generous 65% 3760 3950 2442 1391 (0) 117 614",
    "Fair 40% 4045 3952 1562 2290 (0) 100 773",
    "Cheat 2% 2585 2470 43 2350 (0) 77 820",
    "Generous 65% 629 0 0 0 (0) 0 …",
    "Fair 40% 788 0 0 0 (0) 0 …",
    "Cheat 2% 835 0 0 0 (0) 0 …",
  ]
}

test "a dab and a slider touch just their own generation, and the record sums to the fates" {
  set_time_limit(20m)
  tab = open_bench()
  start(tab, ["100", "100", "100"], "3")
  wait_for(tab, "Generation 2 of 3")
  tab.click("Pause")
  tab.click("Feed")
  tab.click(css("canvas"))
  tab.type("Cheat willingness", "10")
  wait(300ms)
  tab.click("Pause")
  wait_for(tab, "Generation 3 of 3")
  wait(80s)

  expect headings(tab).map(line => line.words().list().last() else "")
    == ["untouched", "touched", "untouched"]
  record = rows(tab).map(counts_in)
  expect [2, 5, 8].map(k => record[k][0]) == [2, 2, 10]
  for k, totals in tab.texts(css(".fates tbody tr")).map(counts_in) {
    expect totals == [2, 3, 4, 5, 6].map(
      column => record[k][column] + record[k + 3][column] + record[k + 6][column]
    )
  }
}
