// How the viewer has set the experiment up, and the commands that change it.
import widgets/shortcuts { Command }
import ../rules/strains { Percent, Strain }
import ./hand
import ./tools { Tool }

pub var is_paused = false
pub var is_fast = false
pub var shows_guide = false
pub var refills = true
pub var willingness = strains.usual_willingness

// Everyone gets the same dishes in the same order, so an experiment can be repeated.
pub var seed = 1

pub live speed = if @is_paused { 0.0 } else if @is_fast { 3.0 } else { 1.0 }

pub fn set_refills(is_on: Bool) { @refills = is_on }
pub fn set_willingness(strain: Strain, percent: Percent) { @willingness.of(strain) = percent }

pub type Action = pick(Tool) | pause | hurry | start_over | guide

pub const commands: List<Command<Action>> = [
  Command { id: :pick(:feed), label: "Feed", keys: "1" },
  Command { id: :pick(:starve), label: "Starve", keys: "2" },
  Command { id: :pick(:lamp), label: "Lamp", keys: "3" },
  Command { id: :pick(:sow), label: "Sow", keys: "4" },
  Command { id: :pick(:move), label: "Move", keys: "5" },
  Command { id: :pause, label: "Pause", keys: "p" },
  Command { id: :hurry, label: "Three times as fast", keys: "f" },
  Command { id: :guide, label: "This guide", keys: "?" },
]

pub fn perform(wanted: Action) {
  match wanted {
    :pick(tool) => hand.pick(tool)
    :pause => @is_paused = not @is_paused
    :hurry => @is_fast = not @is_fast
    :start_over => @seed += 1
    :guide => @shows_guide = not @shows_guide
  }
}
