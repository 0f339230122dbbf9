// Presses that come just after the form or the guide has closed.
import test_tabs { BrowserTab, css, wait }
import ./student { counts_in, field, headings, open_bench, progress, rows, wait_for }

with test_tabs

fn is_touched(tab: BrowserTab) -> Bool {
  wait(300ms)
  headings(tab)[0].ends_with(" touched")
}

// The middle of a target, in the window's pixels.
fn middle_of(tab: BrowserTab, target: Str) -> (F64, F64) {
  box = tab.bounding_box(target)
  (box.x + box.width / 2.0, box.y + box.height / 2.0)
}

// The element that's on top everywhere, and a place in the window as that element measures it.
fn locate(tab: BrowserTab, x: F64, y: F64) -> (Text, F64, F64) {
  top = css(if tab.count(css("dialog")) > 0 { "dialog" } else { "main" })
  box = tab.bounding_box(top)
  (top, x - box.x, y - box.y)
}

fn click_at(tab: BrowserTab, x: F64, y: F64) {
  (top, right, down) = locate(tab, x, y)
  tab.point_at(top, right, down)
  tab.pointer_down()
  tab.pointer_up()
}

fn double_click(tab: BrowserTab, target: Str) {
  tab.hover(target)
  (x, y) = middle_of(tab, target)
  click_at(tab, x, y)
  wait(150ms)
  click_at(tab, x, y)
}

test "a double click on Start, Cancel or Back to the dish leaves the run as if left alone" {
  set_time_limit(20m)
  tab = open_bench()
  tab.click("Experiment")
  tab.type(field("generations"), "1")
  double_click(tab, "Start")
  expect not is_touched(tab) and progress(tab) == ["Generation 1 of 1", "Run 2, dish 1"]

  wait(55s)
  for (opener, closer) in [("Experiment", "Cancel"), ("Guide", "Back to the dish")] {
    tab.click(opener)
    double_click(tab, closer)
    expect not is_touched(tab) and tab.count(css("dialog")) == 0
  }

  wait_for(tab, "The experiment has finished")
  expect not is_touched(tab) and rows(tab).map(row => counts_in(row)[7]) == [263, 458, 677]

  tab.click("Run again")
  tab.click("Experiment")
  (x, y) = middle_of(tab, "Cancel")
  click_at(tab, x, y)
  wait(1s)
  click_at(tab, x, y)
  expect is_touched(tab)
}
