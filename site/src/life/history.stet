// The last few generations, as the page charts them.
import ../rules/fates { Outcome }
import ../rules/strains { Percent }
import ./census { Census }
import ./dish

pub const ticks_between_counts = 2 * dish.ticks_per_second
const ticks_kept = 12 * 60 * dish.ticks_per_second

pub data Fruiting { tick: Int, service: Percent, stood: Bool }

// Both lists run from the oldest to the newest.
pub type History {
  pub readonly counts: List<Census> = [],
  pub readonly fruitings: List<Fruiting> = [],
}

pub fn History.new() -> History { History {} }

pub fn History.add_count(edit self, take count: Census) {
  @counts.retain(earlier => earlier.tick >= count.tick - ticks_kept)
  @fruitings.retain(earlier => earlier.tick >= count.tick - ticks_kept)
  @counts.push(count)
}

pub fn History.add_fruiting(edit self, tick: Int, outcome: Outcome) {
  @fruitings.push(Fruiting { tick, service: outcome.service(), stood: outcome.can_stand() })
}
