import test_tabs { BrowserTab, css, open_tab, wait }
import ./helpers/student {
  field, food_switch, headings, open_page, progress, record_rows, rows, start, wild_spores_box,
}

with test_tabs

fn entries(tab: BrowserTab) -> List<Text> {
  ["generous", "fair", "cheat", "dish", "generations"].map(name => tab.value(field(name)))
}

test "the form opens with its usual values, and remembers others whether or not it starts" {
  tab = open_tab("/")
  tab.click("Experiment")
  expect entries(tab) == ["100", "100", "100", "1", "5"] and not tab.is_checked(wild_spores_box)
  expect tab.texts(css(".experiment-form .percent")) == ["65%", "40%", "2%"]

  tab.type(field("fair"), "2.5")
  tab.type(css(".experiment-form .strain-cheat input"), "9")
  tab.click(wild_spores_box)
  tab.click("Cancel")
  tab.click("Experiment")
  expect entries(tab) == ["100", "2.5", "100", "1", "5"] and tab.is_checked(wild_spores_box)
  expect tab.texts(css(".experiment-form .percent")) == ["65%", "40%", "9%"]

  tab.click("Cancel")
  start(tab, ["7", "8", "9"], "30", dish: "9999")
  tab.click("Experiment")
  expect entries(tab) == ["7", "8", "9", "9999", "30"] and tab.is_checked(wild_spores_box)
}

test "the form's sliders follow the notebook's, and only reach the dish at Start" {
  tab = open_tab("/")
  tab.type("Fair willingness", "50")
  tab.click("Experiment")
  tab.type(css(".experiment-form .strain-cheat input"), "9")
  expect tab.texts(css(".experiment-form .percent")) == ["65%", "50%", "9%"]

  tab.press("escape")
  expect tab.texts(css(".percent")) == ["65%", "50%", "2%"]
  start(tab, ["1", "1", "1"], "1")
  expect tab.texts(css(".percent")) == ["65%", "50%", "9%"]
}

test "a bad number is explained beside its field, and the dish that was running goes on" {
  set_time_limit(8m)
  tab = open_page()
  tab.click("Experiment")
  for (name, typed, why) in [
    ("cheat", "1,001", "Enter a whole number from 0 to 1,000."),
    ("generous", "-1", "Enter a whole number from 0 to 1,000."),
    ("fair", "2.5", "Enter a whole number."),
    ("generous", "", "This is required."),
    ("dish", "0", "Enter a whole number from 1 to 9,999."),
    ("dish", "10000", "Enter a whole number from 1 to 9,999."),
    ("generations", "0", "Enter a whole number from 1 to 30."),
    ("generations", "31", "Enter a whole number from 1 to 30."),
  ] {
    tab.type(field(name), typed)
    tab.click("Start")
    expect tab.texts(css(".field-error")) == [why] and tab.is_focused(field(name))
    expect tab.texts(css("label:has([name={name}]) + .field-error")) == [why]
    tab.type(field(name), "1")
  }

  tab.type(css(".experiment-form .strain-cheat input"), "9")
  for name in ["generous", "fair", "cheat"] { tab.type(field(name), "0") }
  tab.click("Start")
  expect tab.texts(css("[name=founders] .field-error"))
    == ["There has to be at least one founder in all."]

  tab.click("Cancel")
  wait(300ms)
  expect progress(tab) == ["Generation 1", "Run 1, dish 1"]
  expect headings(tab) == ["Generation 1, unfinished: 2 stood, 0 buckled, untouched"]
}

test "Start gives a clean dish, unpaused and with fresh food on, and New dish counts its own" {
  set_time_limit(8m)
  tab = open_page()
  tab.click("Pause")
  tab.click(food_switch)
  start(tab, ["1,000", "1000", "1000"], "4", dish: "57")
  expect progress(tab) == ["Generation 1 of 4", "Run 2, dish 57"]
  expect tab.attribute("Pause", "aria-pressed") == "false" and tab.is_checked(food_switch)
  expect headings(tab) == ["Generation 1, unfinished: 0 stood, 0 buckled, untouched"]
  expect rows(tab) == [
    "Generous 65% 1000 0 0 0 (0) 0 …",
    "Fair 40% 1000 0 0 0 (0) 0 …",
    "Cheat 2% 1000 0 0 0 (0) 0 …",
  ]
  expect tab.texts(css(".fates tbody tr"))[0] == "Generous 0 0 0 (0) 0"

  tab.click("New dish")
  wait(300ms)
  expect progress(tab) == ["Generation 1", "Run 3, dish 2"]
}

test "Run again restarts either kind of dish as it began, with the sliders as they now stand" {
  set_time_limit(8m)
  tab = open_page()
  opened = rows(tab)
  tab.click("Pause")
  tab.click(food_switch)
  tab.click("Run again")
  wait(300ms)
  expect progress(tab) == ["Generation 1", "Run 2, dish 1"] and rows(tab) == opened
  expect tab.attribute("Pause", "aria-pressed") == "false" and tab.is_checked(food_switch)

  // What's typed in the form has no say until Start is pressed.
  start(tab, ["7", "0", "9"], "2", dish: "40")
  tab.click("Experiment")
  tab.type(field("fair"), "500")
  tab.click("Cancel")
  tab.type("Cheat willingness", "10")
  wait(1s)
  expect headings(tab) == ["Generation 1, unfinished: 0 stood, 0 buckled, touched"]

  // No frame comes between this dab and the next run.
  tab.click(css("canvas"))
  tab.click("Run again")
  wait(1s)
  expect progress(tab) == ["Generation 1 of 2", "Run 4, dish 40"]
  expect headings(tab) == ["Generation 1, unfinished: 0 stood, 0 buckled, untouched"]
  expect record_rows(tab).map(row => (row.willingness, row.founders)) == [(65, 7), (40, 0), (10, 9)]
}

test "New dish leaves the food switch as it is, and Run again puts it back that way" {
  set_time_limit(8m)
  tab = open_page()
  tab.click(food_switch)
  tab.click("New dish")
  expect not tab.is_checked(food_switch)

  tab.click(food_switch)
  tab.click("Run again")
  wait(1s)
  expect not tab.is_checked(food_switch) and progress(tab) == ["Generation 1", "Run 3, dish 2"]
  expect headings(tab)[0].ends_with(" untouched")
}

test "the charts' percent scales are level with what they measure" {
  set_time_limit(8m)
  tab = open_page()
  expect tab.texts(css(".chart .scale text"))[..5] == ["0%", "25%", "50%", "75%", "100%"]
  lines = tab.bounding_boxes(css(".chart .scale line")).map(box => box.y + box.height / 2.0)
  (all, too_few) =
    (tab.bounding_box(css("polygon.strain-generous")), tab.bounding_box(css(".too-few")))
  expect (lines[0] - (all.y + all.height)).abs() < 0.1 and (lines[4] - all.y).abs() < 0.1
  expect (lines[6] - too_few.y).abs() < 0.1
}

test "at 1280 by 720, the Cheat row of the table of fates and every button show whole" {
  set_time_limit(8m)
  tab = open_page()
  boxes = tab.bounding_boxes(css(".fates tbody tr, .toolbar button"))
  expect boxes.size == 3 + 13 and boxes.all(box => box.y + box.height <= 720)
}
