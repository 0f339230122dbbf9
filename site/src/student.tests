// Helpers for tests that run experiments through the page.
import test_tabs { BrowserTab, css, open_blank_tab, wait }
import ./rules/strains { Strain }

// Opens the page with a GPU that draws nothing, since drawing is slow in a test.
pub fn open_page(frames_a_second: Int = 7) -> BrowserTab {
  tab = open_blank_tab()
  tab.add_gpu()
  tab.set_gpu_drawing(false)
  tab.resize(1280, 720)
  tab.set_frame_rate(frames_a_second)
  tab.visit("/")
  wait(300ms)
  tab
}

pub fn field(name: Str) -> Text { css("[name={name}]") }

// Fills in the form and presses Start.
pub fn start(tab: BrowserTab, founders: [Str], generations: Str, dish: Str = "1") {
  tab.click("Experiment")
  for k, strain in Strain.all { tab.type(field(strain.name), founders[k]) }
  tab.type(field("dish"), dish)
  tab.type(field("generations"), generations)
  tab.click("Start")
  wait(300ms)
}

pub fn progress(tab: BrowserTab) -> List<Text> { tab.texts(css(".progress :is(strong, span)")) }

// Lets the dish run until the words over it are these.
pub fn wait_for(tab: BrowserTab, words: Str) {
  for _ in 0..600 {
    if tab.is_visible(words) { return }
    wait(1s)
  }

  panic("the page never said: {words}")
}

// The record's line for each generation, and its line for each strain in each.
pub fn headings(tab: BrowserTab) -> List<Text> { tab.texts(css(".record .generation")) }
pub fn rows(tab: BrowserTab) -> List<Text> { tab.texts(css(".record tbody tr:not(.generation)")) }

// The generations that have a row in sight, but their heading beneath the column names or above
// the window.
pub fn generations_without_heading(tab: BrowserTab) -> List<Int> {
  names = tab.bounding_box(css(".record th:first-child"))
  top = max(names.y + names.height, 0.0)
  last_rows = tab.bounding_boxes(css(".record tbody tr:has(.strain-cheat)"))
  var found = List<Int>()
  for k, heading in tab.bounding_boxes(css(".record .generation strong")) {
    if heading.y < top < last_rows[k].y + last_rows[k].height { found.push(k + 1) }
  }

  found
}

pub fn counts_in(row: Text) -> List<Int> {
  row
    .replace("%", "")
    .replace("(", "")
    .replace(")", "")
    .words()
    .list()
    .filter_map(word => word.to_int())
}

// Presses Save, and returns the file's lines after its header.
pub fn saved_lines(tab: BrowserTab) -> List<Text> {
  tab.click("Save")
  file = tab.downloads().last() else panic("Save downloads a file")
  lines = file.text().lines().map(line => Text(line))
  expect file.name == "who-becomes-the-stalk.csv" and lines[0].starts_with("run,dish,wild,")
  lines[1..]
}

// The corners of an SVG polygon.
pub fn points_in(outline: Str) -> List<(F64, F64)> {
  outline.words().list().map(point => {
    (x, some(y)) = point.cut(',') else panic("a point has two numbers")
    (x.to_float() else panic("x is a number"), y.to_float() else panic("y is a number"))
  })
}
