// The sliders under a finger, which may only be scrolling past.
import test_tabs { BrowserTab, css, wait }
import ./student { counts_in, headings, open_bench, rows, start, wait_for }

with test_tabs

const cheat = ".notebook .strain-cheat input"
const planned_cheat = ".bench .strain-cheat input"

fn open_phone(height: Int) -> BrowserTab {
  tab = open_bench()
  tab.resize(360, height)
  tab
}

// Puts a finger this fraction of the way along a slider, and moves it by each of these in turn.
fn swipe(tab: BrowserTab, slider: Text, along: F64, moves: [(F64, F64)]) {
  box = tab.bounding_box(slider)
  tab.finger_down(slider, box.width * along, box.height / 2.0)
  var (x, y) = (box.width * along, box.height / 2.0)
  for (right, down) in moves {
    wait(150ms)
    (x, y) = (x + right, y + down)
    tab.finger_move(slider, x, y)
  }

  tab.finger_up()
  wait(300ms)
}

test "a swipe up from a slider's track or its knob only scrolls, and the run is as if left alone" {
  set_time_limit(40m)
  tab = open_phone(740)
  start(tab, ["100", "100", "100"], "2")
  for along in [0.5, 0.06] {
    tab.hover(css(cheat))
    before = tab.bounding_box(css(cheat)).y
    swipe(tab, css(cheat), along, [(0.0, -200.0)])
    expect tab.bounding_box(css(cheat)).y < before - 100.0
    expect tab.value(css(cheat)) == "2" and tab.texts(css(".percent")) == ["65%", "40%", "2%"]
  }

  wait_for(tab, "The experiment has finished")
  expect headings(tab).map(line => line.ends_with(" untouched")) == [true, true]
  expect rows(tab).map(row => counts_in(row)[7]) == [263, 458, 677, 26, 69, 146]
}

test "a swipe leaves the form's slider alone, and a tap or a sideways drag sets the notebook's" {
  set_time_limit(8m)
  tab = open_phone(640)
  tab.click("Experiment")
  swipe(tab, css(planned_cheat), 0.5, [(0.0, -200.0)])
  expect tab.value(css(planned_cheat)) == "2"
  tab.click("Start")
  wait(1s)
  expect rows(tab)[2].starts_with("Cheat 2% ") and headings(tab)[0].ends_with(" untouched")

  tab.tap(css(cheat))
  wait(300ms)
  expect tab.value(css(cheat)) == "50" and tab.texts(css(".percent"))[2] == "50%"
  expect headings(tab)[0].ends_with(" touched")

  swipe(tab, css(cheat), 0.5, [(110.0, 0.0)])
  expect tab.value(css(cheat)) == "100" and tab.texts(css(".percent"))[2] == "100%"
}
