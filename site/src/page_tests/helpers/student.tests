// Helpers for tests that run experiments through the page.
import test_tabs { BrowserTab, css, open_blank_tab, wait }
import ../../life/census { Stage }
import ../../rules/ledger { Fates }
import ../../rules/strains { Strain }

pub const food_switch = "Add fresh food after each generation"
pub const wild_spores_box = "Wild spores come with each lawn after the first"

// Opens the page with a GPU that draws nothing, since drawing is slow in a test.
pub fn open_page(frames_a_second: Int = 7) -> BrowserTab {
  tab = open_blank_tab()
  tab.add_gpu()
  tab.set_gpu_drawing(false)
  tab.resize(1280, 720)
  tab.set_frame_rate(frames_a_second)
  tab.visit("/")
  wait(300ms)
  tab
}

pub fn field(name: Str) -> Text { css("[name={name}]") }

// Fills in the form and presses Start.
pub fn start(tab: BrowserTab, founders: [Str], generations: Str, dish: Str = "1") {
  tab.click("Experiment")
  for k, strain in Strain.all { tab.type(field(strain.name), founders[k]) }
  tab.type(field("dish"), dish)
  tab.type(field("generations"), generations)
  tab.click("Start")
  wait(300ms)
}

// The form remembers this for the next Start.
pub fn allow_wild_spores(tab: BrowserTab) {
  for label in ["Experiment", wild_spores_box, "Cancel"] { tab.click(label) }
}

pub fn harvest(tab: BrowserTab) {
  tab.click("Harvest")
  wait(300ms)
}

pub fn progress(tab: BrowserTab) -> List<Text> { tab.texts(css(".progress :is(strong, span)")) }

// Lets the dish run until the words over it are these.
pub fn wait_for(tab: BrowserTab, words: Str) {
  for _ in 0..600 {
    if tab.is_visible(words) { return }
    wait(1s)
  }

  panic("the page never said: {words}")
}

// The record's line for each generation, and its line for each strain in each.
pub fn headings(tab: BrowserTab) -> List<Text> { tab.texts(css(".record .generation")) }
pub fn rows(tab: BrowserTab) -> List<Text> { tab.texts(css(".record tbody tr:not(.generation)")) }

// The numbers in one of the record's rows. It has no `survivors` until its generation has ended.
pub data RecordRow { willingness: Int, founders: Int, fates: Fates, survivors: Int? }

pub fn record_rows(tab: BrowserTab) -> List<RecordRow> {
  rows(tab).map(row => {
    counts = counts_in(row)
    RecordRow {
      willingness: counts[0],
      founders: counts[1],
      fates: as_fates(counts[2..7]),
      survivors: counts.get(7),
    }
  })
}

pub fn founders(tab: BrowserTab) -> List<Int> { record_rows(tab).map(row => row.founders) }

// Those of the generations that have ended.
pub fn survivors(tab: BrowserTab) -> List<Int> { record_rows(tab).filter_map(row => row.survivors) }

// The table of fates, with a row for each strain.
pub fn fate_rows(tab: BrowserTab) -> List<Fates> {
  tab.texts(css(".fates tbody tr")).map(row => as_fates(counts_in(row)))
}

fn as_fates(counts: [Int]) -> Fates {
  [joined, stalk, spores, rotted, trail] = counts else panic("a row has five counts of fates")
  Fates { joined, stalk, spores, rotted, trail }
}

fn counts_in(row: Text) -> List<Int> {
  bare = row.replace("%", "").replace("(", "").replace(")", "")
  bare.words().list().filter_map(word => word.to_int())
}

// The height of each stage's bar, in percent.
pub fn stage_bars(tab: BrowserTab) -> List<Text> { Stage.all.map(stage => stage_bar(tab, stage)) }

pub fn stage_bar(tab: BrowserTab, stage: Stage) -> Text {
  style = tab.attribute(css(".cycle li:nth-child({Int(stage) + 1}) span span"), "style") else ""
  (_, some(height)) = style.cut('%').0.cut(':') else panic("each bar has a height")
  (height.trim().to_float() else panic("a height is a number")).to_fixed(2)
}

// The generations that have a row in sight, but their heading beneath the column names or above
// the window.
pub fn generations_without_heading(tab: BrowserTab) -> List<Int> {
  names = tab.bounding_box(css(".record th:first-child"))
  top = max(names.y + names.height, 0.0)
  last_rows = tab.bounding_boxes(css(".record tbody tr:has(.strain-cheat)"))
  var found = List<Int>()
  for k, heading in tab.bounding_boxes(css(".record .generation strong")) {
    if heading.y < top < last_rows[k].y + last_rows[k].height { found.push(k + 1) }
  }

  found
}

// Presses Save, and returns the file's lines after its header.
pub fn saved_lines(tab: BrowserTab) -> List<Text> {
  tab.click("Save")
  file = tab.downloads().last() else panic("Save downloads a file")
  lines = file.text().lines().map(line => Text(line))
  expect file.name == "who-becomes-the-stalk.csv" and lines[0].starts_with("run,dish,wild,")
  lines[1..]
}

// The corners of an SVG polygon.
pub fn points_in(outline: Str) -> List<(F64, F64)> {
  outline.words().list().map(point => {
    (x, some(y)) = point.cut(',') else panic("a point has two numbers")
    (x.to_float() else panic("x is a number"), y.to_float() else panic("y is a number"))
  })
}
