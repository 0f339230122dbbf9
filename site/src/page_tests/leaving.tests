// Whether the browser asks before the page is left.
import random
import test_tabs { BrowserTab, wait }
import ./helpers/student { allow_wild_spores, open_page, saved_lines, start, wait_for }

with test_tabs

// Nothing may have asked before this.
fn reload_asks(tab: BrowserTab) -> Bool {
  expect tab.browser_messages() == []
  tab.reload()
  asked = tab.browser_messages() == ["Leave site?"]
  tab.close()
  asked
}

fn harvest_after(tab: BrowserTab, time: Duration) {
  wait(time)
  tab.click("Harvest")
}

type Step = experiment | new_dish | run_again | end_generation | save | see_record

// Each experiment here has one generation.
fn take_step(tab: BrowserTab, step: Step) {
  match step {
    :experiment => start(tab, ["1", "0", "0"], "1")
    :new_dish => tab.click("New dish")
    :run_again => tab.click("Run again")
    :end_generation => {
      wait(3s)
      if tab.is_enabled("Harvest") { tab.click("Harvest") }
    }
    :save => if tab.is_enabled("Save") { tab.click("Save") }
    :see_record => tab.click("See the record")
  }

  wait(300ms)
}

test "a reload asks from an experiment's first harvest until Save, and again after the next" {
  set_time_limit(20m)
  (tab, last) = (open_page(), each(0..=5))
  for step in 0..=last {
    match step {
      0 => harvest_after(tab, 0s)
      1 => {
        allow_wild_spores(tab)
        start(tab, ["100", "100", "100"], "3")
      }
      2 => harvest_after(tab, 20s)
      3 => tab.click("New dish")
      4 => tab.click("Save")
      else => {
        start(tab, ["100", "100", "100"], "3")
        harvest_after(tab, 3s)
      }
    }

    wait(300ms)
  }

  expect reload_asks(tab) == [false, false, true, true, false, true][last]
}

test "a New dish that's run again is saved, but gives no reason to ask" {
  set_time_limit(20m)
  (tab, saves) = (open_page(), each(false, true))
  for label in ["New dish", "Run again"] { tab.click(label) }
  wait_for(tab, "Generation 2")
  if saves {
    lines = saved_lines(tab)
    expect lines.size == 3
    expect lines[0] == "3,2,yes,1,Generous,65,3804,4037,2522,1385,16,130,554,24,1,no"
  } else {
    expect not reload_asks(tab)
  }
}

test "whatever was done, a reload asks just if it would lose an experiment's ended generation" {
  set_time_limit(40m)
  var tab = open_page(), rng = random.new(1), asked = 0
  for _ in 0..12 {
    var is_experiment = false, is_unsaved = false
    for _ in 0..rng.between(3, 8) {
      step = if rng.chance(0.3) { Step.end_generation } else { Step.all[rng.below(Step.all.size)] }
      was_going = not tab.is_visible("The experiment has finished")
      take_step(tab, step)
      match step {
        :experiment => is_experiment = true
        :new_dish => is_experiment = false
        :end_generation if is_experiment and was_going => is_unsaved = true
        :save => is_unsaved = false
        else => {}
      }
    }

    // Nothing within the page has asked.
    expect tab.browser_messages().size == asked
    tab.reload()
    if is_unsaved { asked += 1 }
    expect tab.browser_messages() == List.filled(asked, Text("Leave site?"))
    wait(300ms)
  }

  expect 3 <= asked <= 9
}
