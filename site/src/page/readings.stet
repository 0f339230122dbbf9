// What the page last read from the world. Views follow these, and not the world, which changes in
// every tick.
import ../life/census { Census }
import ../life/history { History }
import ../life/world { World }
import ../rules/ledger { Ledger }
import ./controls
import ./hand
import ./specimen { Specimen }

const ticks_between_readings = 10

pub var living = Census.empty()
pub var fates = Ledger()
pub var past = History()
pub var pointed_at: Specimen? = none

pub fn read_from(source: World) {
  @living = Census(source)
  @fates = source.ledger
  @past = source.history
}

// A paused dish is always read, since a tool can change it and no tick will come.
pub fn keep_up_with(source: World) {
  is_due = source.ticks >= @living.tick + ticks_between_readings
  if is_due or controls.is_paused { read_from(source) }
  @pointed_at = if hand.place is some(place) { specimen.at(source, place) } else { none }
}
