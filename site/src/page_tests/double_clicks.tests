// Presses that come just after the form or the guide has closed.
import random
import test_tabs { BrowserTab, css, wait }
import ./helpers/student { field, headings, open_page, progress, survivors, wait_for }

with test_tabs

// The notebook only reads a running dish twice a second.
fn is_touched(tab: BrowserTab, after: Duration = 1s) -> Bool {
  wait(after)
  headings(tab)[0].ends_with(" touched")
}

// The middle of a target, in the window's pixels.
fn middle_of(tab: BrowserTab, target: Str) -> (F64, F64) {
  box = tab.bounding_box(target)
  (box.x + box.width / 2.0, box.y + box.height / 2.0)
}

// The element that's on top everywhere, and a place in the window as that element measures it.
fn locate(tab: BrowserTab, x: F64, y: F64) -> (Text, F64, F64) {
  top = css(if tab.count(css("dialog")) > 0 { "dialog" } else { "main" })
  box = tab.bounding_box(top)
  (top, x - box.x, y - box.y)
}

fn press_at(tab: BrowserTab, x: F64, y: F64, is_finger: Bool = false, held: Duration = 0ms) {
  (top, right, down) = locate(tab, x, y)
  if is_finger {
    tab.finger_down(top, right, down)
  } else {
    tab.point_at(top, right, down)
    tab.pointer_down()
  }

  wait(held)
  if is_finger { tab.finger_up() } else { tab.pointer_up() }
}

fn double_click(tab: BrowserTab, target: Str) {
  tab.hover(target)
  (x, y) = middle_of(tab, target)
  press_at(tab, x, y)
  wait(150ms)
  press_at(tab, x, y)
}

// All that the page says and holds, and where the focus is.
fn state(tab: BrowserTab) -> List<Text> {
  wait(300ms)
  [tab.screen()] + tab.texts(css("[aria-pressed=true], label:has(:checked), main :focus"))
}

test "a double click on Start, Cancel or Back to the dish leaves the run as if left alone" {
  set_time_limit(20m)
  tab = open_page()
  tab.click("Experiment")
  tab.type(field("generations"), "1")
  double_click(tab, "Start")
  expect not is_touched(tab) and progress(tab) == ["Generation 1 of 1", "Run 2, dish 1"]

  wait(55s)
  for (opener, closer) in [("Experiment", "Cancel"), ("Guide", "Back to the dish")] {
    tab.click(opener)
    double_click(tab, closer)
    expect not is_touched(tab) and tab.count(css("dialog")) == 0
  }

  wait_for(tab, "The experiment has finished")
  expect not is_touched(tab) and survivors(tab) == [263, 458, 677]

  tab.click("Run again")
  tab.click("Experiment")
  (x, y) = middle_of(tab, "Cancel")
  press_at(tab, x, y)
  wait(1s)
  press_at(tab, x, y)
  expect is_touched(tab)
}

test "whatever is beneath a press that closes a dialog, a second press there does nothing" {
  set_time_limit(20m)
  var tab = open_page(), rng = random.new(1)
  (is_finger, opener) = (each(false, true), each("Experiment", "Guide"))
  tab.resize(1920, 900)
  wait(3s)
  tab.click("Pause")
  targets = ["Feed", "Pause", "Harvest", "New dish", "Run again", "Guide", "Zoom in"].map(Text)
    + ["See the record", "Fair willingness", css("[role=switch]")]
  for (x, y) in targets.map(target => middle_of(tab, target)) + [(150.0, 360.0)] {
    tab.press_in(opener, "enter")
    tab.press("escape")
    before = state(tab)

    // In so wide a window, each of these is outside the dialog, where a press closes it too.
    tab.press_in(opener, "enter")
    press_at(tab, x, y, is_finger: is_finger)
    wait(1ms * rng.between(0, 490))
    (right, down) = (F64(rng.between(-8, 8)), F64(rng.between(-8, 8)))
    press_at(tab, x + right, y + down, is_finger: is_finger, held: 1ms * rng.between(0, 400))
    expect state(tab) == before
  }
}

test "a press is dropped just if it's within half a second and 30 pixels of the closing one" {
  set_time_limit(20m)
  tab = open_page()
  is_finger = each(false, true)
  for (later, right, down, is_dropped) in [
    (490ms, 0.0, 0.0, true),
    (510ms, 0.0, 0.0, false),
    (100ms, -29.0, 0.0, true),
    (100ms, -31.0, 0.0, false),
    (490ms, -20.0, -21.0, true),
    (100ms, -22.0, -22.0, false),
  ] {
    tab.click("Run again")
    tab.click("Experiment")
    (x, y) = middle_of(tab, "Cancel")
    press_at(tab, x, y, is_finger: is_finger)
    wait(later)
    press_at(tab, x + right, y + down, is_finger: is_finger)
    expect is_touched(tab) != is_dropped
  }
}

test "a dropped press doesn't start the half second again, and the keys work all through it" {
  set_time_limit(8m)
  tab = open_page()
  for label in ["Pause", "Experiment"] { tab.click(label) }
  (x, y) = middle_of(tab, "Cancel")
  press_at(tab, x, y)
  wait(300ms)
  press_at(tab, x, y)
  tab.press_in("Faster", "enter")
  press_at(tab, x, y)
  expect tab.attribute("Faster", "aria-pressed") == "true" and not is_touched(tab, after: 300ms)

  press_at(tab, x, y)
  expect is_touched(tab)
}

test "no press is dropped after a click that leaves the form open, or a key that closes it" {
  set_time_limit(8m)
  tab = open_page()
  tab.click("Experiment")
  (x, y) = middle_of(tab, css(".experiment-form [type=checkbox]"))
  for is_checked in [true, false] {
    press_at(tab, x, y)
    expect tab.is_checked(css(".experiment-form [type=checkbox]")) == is_checked
  }

  tab.press("escape")
  press_at(tab, x, y)
  expect is_touched(tab)
}
