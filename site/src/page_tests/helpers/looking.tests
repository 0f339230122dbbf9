// Helpers for tests that look at the picture. The first dish is always the same, so a test can make
// its own copy of the world, and look on the screen for what's in that.
import shading { Vec2, vec2 }
import test_tabs { BrowserTab, TestColor, css, open_blank_tab, wait }
import ../../life/field { Field }
import ../../life/world { World }
import ../../rules/strains { Strain }

// Opens the page and lets it draw, which takes one tick.
pub fn open_dish() -> BrowserTab {
  tab = open_blank_tab()
  tab.add_gpu()
  tab.resize(1100, 735)
  tab.set_frame_rate(20)
  tab.visit("/")
  wait(110ms)
  tab
}

// Lets the page run for this many ticks without drawing, which is slow in a test, and then draws.
pub fn skip(tab: BrowserTab, ticks: Int) {
  tab.set_gpu_drawing(false)
  wait(50ms * (ticks - 1))
  tab.set_gpu_drawing(true)
  wait(50ms)
}

// Where a place in the dish is first drawn. The canvas's shorter side shows 210 of its units.
pub fn on_screen(tab: BrowserTab, at: Vec2) -> (F64, F64) {
  box = tab.bounding_box(css("canvas"))
  scale = min(box.width, box.height) / 210.0
  (box.width / 2.0 + F64(at.x) * scale, box.height / 2.0 + F64(at.y) * scale)
}

pub fn color_at(tab: BrowserTab, at: Vec2) -> TestColor {
  (x, y) = on_screen(tab, at)
  tab.color_at(css("canvas"), x, y)
}

// The strain that a color looks like: green, yellow or pink.
pub fn strain_of(color: TestColor) -> Strain? {
  if color.g > color.r + 20 and color.g > color.b - 15 { return :generous }
  if color.r > color.b + 15 and color.g > color.b + 5 { return :fair }
  if color.r > color.g + 20 and color.b > color.g { return :cheat }
  none
}

// Only living things are this bright in red or green. The agar is dark, and its waves are blue.
pub fn is_flesh(color: TestColor) -> Bool { max(color.r, color.g) > max(color.b, 110) }

// Nine scattered places where a field's amount is within these limits.
pub fn places_with(amounts: Field, least: F32, most: F32) -> List<Vec2> {
  places = List.filled_by(3600, k => vec2(F32(k % 60), F32(k / 60)) * 2 - 59.5)
  found = places.filter(at => least <= amounts.at(field.square_at(at)) <= most)
  List.filled_by(9, k => found[k * found.size / 9])
}

// A place on the crest of a wave, where no cell hides the agar.
pub fn bare_crest(source: World) -> Vec2 {
  places = List.filled_by(14_400, k => vec2(F32(k % 120), F32(k / 120)) - 59.5)
  crests = places.filter(at => source.agar.signal.at(field.square_at(at)) >= 30)
  crests.first_where(at => source.amoebas.all(cell => (cell.at - at).length() > 1.3))
    else panic("the waves have gaps between their cells")
}

// It's the median, since a cell may be in the way at any one place.
pub fn typical_blue(tab: BrowserTab, places: [Vec2]) -> Int {
  places.map(at => color_at(tab, at).b).sorted()[places.size / 2]
}

pub fn point_at(tab: BrowserTab, at: Vec2) {
  (x, y) = on_screen(tab, at)
  tab.point_at(css("canvas"), x, y)
}

// Picks a tool and drags it across the dish in one move.
pub fn stroke(tab: BrowserTab, tool: Str, from: Vec2, to: Vec2) {
  tab.set_gpu_drawing(false)
  tab.click(tool)
  point_at(tab, from)
  tab.pointer_down()
  point_at(tab, to)
  tab.pointer_up()
  skip(tab, 1)
}

pub fn tap(tab: BrowserTab, tool: Str, at: Vec2) {
  tab.set_gpu_drawing(false)
  tab.click(tool)
  point_at(tab, at)
  tab.pointer_down()
  tab.pointer_up()
  skip(tab, 1)
}

// Presses arrow keys on the canvas. Each moves the aim by five units, as the dish is first drawn.
pub fn aim_by(tab: BrowserTab, right: Int, down: Int) {
  for _ in 0..right.abs() {
    tab.press_in(css("canvas"), if right > 0 { "right" } else { "left" })
  }

  for _ in 0..down.abs() {
    tab.press_in(css("canvas"), if down > 0 { "down" } else { "up" })
  }
}

pub fn finger_down(tab: BrowserTab, finger: Int, at: Vec2) {
  (x, y) = on_screen(tab, at)
  tab.finger_down(css("canvas"), x, y, finger: finger)
}

pub fn finger_move(tab: BrowserTab, finger: Int, to: Vec2) {
  (x, y) = on_screen(tab, to)
  tab.finger_move(css("canvas"), x, y, finger: finger)
}

pub fn is_lawn(color: TestColor) -> Bool { 120 > color.g > max(color.r, color.b) + 5 }

// Where a place is drawn after one Zoom in, and a drag from (-35, 35) to (35, -35).
pub fn close_up(at: Vec2) -> Vec2 { at * 2 + vec2(70, -70) }
