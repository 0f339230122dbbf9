// What the page last read from the world. Views follow these, and not the world, which changes in
// every tick.
import ../life/census { Census }
import ../life/history { History }
import ../life/world { World }
import ../rules/ledger { Ledger }
import ../rules/record { Record }
import ./controls
import ./hand
import ./logbook { Logbook }
import ./run { Run }
import ./specimen { Specimen }

const ticks_between_readings = 10

pub var shown_run = Run {}
pub var living = Census.empty()
pub var fates = Ledger()
pub var record = Record()
pub var past = History()
pub var log = Logbook()
pub var can_harvest = false
pub var pointed_at: Specimen? = none

pub live is_finished = @record.ending() is not none

pub fn begin(fresh: Run, source: World) {
  @shown_run = fresh
  read_from(source)
}

pub fn mark_saved() { @log.mark_saved() }

fn read_from(source: World) {
  @living = Census(source)
  @fates = source.ledger
  @record = source.record
  @past = source.history
}

// A paused dish is always read, since a tool can change it and no tick will come. The end of a
// generation is read at once, since the dish may stop or be replaced before the next reading.
pub fn keep_up_with(source: World) {
  is_due = source.ticks >= @living.tick + ticks_between_readings
  has_ended = source.record.number() != @record.number() or source.is_finished() != @is_finished
  if has_ended { @log.keep(@shown_run, source.record) }
  if is_due or has_ended or controls.is_paused { read_from(source) }
  @can_harvest = source.can_harvest()
  @pointed_at = if hand.place is some(place) { specimen.at(source, place) } else { none }
}
