// How the viewer has set the experiment up, and the commands that change it.
import widgets/shortcuts { Command }
import ../life/setup { Experiment, Setup }
import ../rules/strains { Percent, Strain }
import ./hand
import ./run { Run }
import ./tools { Tool }

pub var is_paused = false
pub var is_fast = false
pub var shows_guide = false
pub var shows_form = false
pub var refills = true
pub var willingness = strains.usual_willingness

// The form's sliders follow the notebook's, but reach no dish until Start. So setting up the next
// experiment doesn't touch the one that's running.
pub var planned_willingness = strains.usual_willingness

pub var this_run = Run {}

// Everyone gets the same dishes from New dish, in the same order.
var opening_dishes = 1

// A press of Harvest waits here for the next frame.
var wants_harvest = false

pub live speed = if @is_paused { 0.0 } else if @is_fast { 3.0 } else { 1.0 }

pub fn take_harvest() -> Bool { replace(edit @wants_harvest, false) }

pub fn close_form() { @shows_form = false }
pub fn close_guide() { @shows_guide = false }

pub fn set_refills(is_on: Bool) { @refills = is_on }

pub fn set_willingness(strain: Strain, percent: Percent) {
  @willingness.of(strain) = percent
  plan_willingness(strain, percent)
}

pub fn plan_willingness(strain: Strain, percent: Percent) {
  @planned_willingness.of(strain) = percent
}

pub fn start(design: Experiment) {
  @willingness = @planned_willingness
  (@shows_form, @is_paused, @refills) = (false, false, true)
  begin_run(:experiment(design))
}

fn begin_run(next: Setup) {
  @this_run = Run { number: @this_run.number + 1, setup: next, refills: @refills }
}

pub type Action = pick(Tool) | pause | hurry | harvest | new_dish | run_again | open_form | guide

pub const commands: List<Command<Action>> = [
  Command { id: :pick(:feed), label: "Feed", keys: "1" },
  Command { id: :pick(:starve), label: "Starve", keys: "2" },
  Command { id: :pick(:lamp), label: "Lamp", keys: "3" },
  Command { id: :pick(:sow), label: "Sow", keys: "4" },
  Command { id: :pick(:move), label: "Move", keys: "5" },
  Command { id: :pause, label: "Pause", keys: "p" },
  Command { id: :hurry, label: "Three times as fast", keys: "f" },
  Command { id: :guide, label: "This guide", keys: "?" },
]

pub fn perform(wanted: Action) {
  match wanted {
    :pick(tool) => hand.pick(tool)
    :pause => @is_paused = not @is_paused
    :hurry => @is_fast = not @is_fast
    :harvest => @wants_harvest = true
    :new_dish => {
      @opening_dishes += 1
      begin_run(:opening(@opening_dishes))
    }
    :run_again => {
      (@is_paused, @refills) = (false, @this_run.refills)
      begin_run(@this_run.setup)
    }
    :open_form => @shows_form = true
    :guide => @shows_guide = not @shows_guide
  }
}
