// The form that sets up an experiment.
import test_tabs { BrowserTab, css, open_tab, wait }
import ./helpers/student { field, headings, open_page, progress, start, wild_spores_box }

with test_tabs

fn entries(tab: BrowserTab) -> List<Text> {
  ["generous", "fair", "cheat", "dish", "generations"].map(name => tab.value(field(name)))
}

test "the form opens with its usual values, and remembers others whether or not it starts" {
  tab = open_tab("/")
  tab.click("Experiment")
  expect entries(tab) == ["100", "100", "100", "1", "5"] and not tab.is_checked(wild_spores_box)
  expect tab.texts(css(".experiment-form .percent")) == ["65%", "40%", "2%"]

  tab.type(field("fair"), "2.5")
  tab.type(css(".experiment-form .strain-cheat input"), "9")
  tab.click(wild_spores_box)
  tab.click("Cancel")
  tab.click("Experiment")
  expect entries(tab) == ["100", "2.5", "100", "1", "5"] and tab.is_checked(wild_spores_box)
  expect tab.texts(css(".experiment-form .percent")) == ["65%", "40%", "9%"]

  tab.click("Cancel")
  start(tab, ["7", "8", "9"], "30", dish: "9999")
  tab.click("Experiment")
  expect entries(tab) == ["7", "8", "9", "9999", "30"] and tab.is_checked(wild_spores_box)
}

test "the form's sliders follow the notebook's, and only reach the dish at Start" {
  tab = open_tab("/")
  tab.type("Fair willingness", "50")
  tab.click("Experiment")
  tab.type(css(".experiment-form .strain-cheat input"), "9")
  expect tab.texts(css(".experiment-form .percent")) == ["65%", "50%", "9%"]

  tab.press("escape")
  expect tab.texts(css(".percent")) == ["65%", "50%", "2%"]
  start(tab, ["1", "1", "1"], "1")
  expect tab.texts(css(".percent")) == ["65%", "50%", "9%"]
}

test "a bad number is explained beside its field, and the dish that was running goes on" {
  set_time_limit(8m)
  tab = open_page()
  tab.click("Experiment")
  for (name, typed, why) in [
    ("cheat", "1,001", "Enter a whole number from 0 to 1,000."),
    ("generous", "-1", "Enter a whole number from 0 to 1,000."),
    ("fair", "2.5", "Enter a whole number."),
    ("generous", "", "This is required."),
    ("dish", "0", "Enter a whole number from 1 to 9,999."),
    ("dish", "10000", "Enter a whole number from 1 to 9,999."),
    ("generations", "0", "Enter a whole number from 1 to 30."),
    ("generations", "31", "Enter a whole number from 1 to 30."),
  ] {
    tab.type(field(name), typed)
    tab.click("Start")
    expect tab.texts(css(".field-error")) == [why] and tab.is_focused(field(name))
    expect tab.texts(css("label:has([name={name}]) + .field-error")) == [why]
    tab.type(field(name), "1")
  }

  tab.type(css(".experiment-form .strain-cheat input"), "9")
  for name in ["generous", "fair", "cheat"] { tab.type(field(name), "0") }
  tab.click("Start")
  expect tab.texts(css("[name=founders] .field-error"))
    == ["There has to be at least one founder in all."]

  tab.click("Cancel")
  wait(300ms)
  expect progress(tab) == ["Generation 1", "Run 1, dish 1"]
  expect headings(tab) == ["Generation 1, unfinished: 2 stood, 0 buckled, untouched"]
}
