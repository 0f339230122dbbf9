// Whether the browser asks before the page is left.
import test_tabs { BrowserTab, wait }
import ./student { open_bench, start }

with test_tabs

// Nothing may have asked before this.
fn reload_asks(tab: BrowserTab) -> Bool {
  expect tab.browser_messages() == []
  tab.reload()
  asked = tab.browser_messages() == ["Leave site?"]
  tab.close()
  asked
}

fn harvest_after(tab: BrowserTab, time: Duration) {
  wait(time)
  tab.click("Harvest")
}

test "a reload asks from an experiment's first harvest until Save, and again after the next" {
  set_time_limit(20m)
  (tab, last) = (open_bench(), each(0..=5))
  for step in 0..=last {
    match step {
      0 => harvest_after(tab, 0s)
      1 => {
        for label in ["Experiment", "Wild spores come with each lawn after the first", "Cancel"] {
          tab.click(label)
        }

        start(tab, ["100", "100", "100"], "3")
      }
      2 => harvest_after(tab, 20s)
      3 => tab.click("New dish")
      4 => tab.click("Save")
      else => {
        start(tab, ["100", "100", "100"], "3")
        harvest_after(tab, 3s)
      }
    }

    wait(300ms)
  }

  expect reload_asks(tab) == [false, false, true, true, false, true][last]
}
