// When a starving cell sends a pulse of signal. Other modules can only change a Relay through
// these methods, so the rules here hold whatever they do.

// The least signal that a cell can hear.
pub const threshold: F32 = 1.0

// A cell's rest begins as it starts a pulse. It takes a few ticks to make the signal, and then
// pours it out for a few more.
pub const rest_ticks = 40
pub const delay_ticks = 5
pub const pulse_ticks = 4

pub type Rest = Int where 0 <= it <= rest_ticks

pub type Relay { pub readonly rest_left: Rest }

pub fn Relay.new(rest_left: Rest = 0) -> Relay { Relay { rest_left } }

pub fn Relay.ticks_rested(self) -> Rest { rest_ticks - @rest_left }

pub fn Relay.is_pulsing(self) -> Bool { delay_ticks <= @ticks_rested() < delay_ticks + pulse_ticks }

// Lets one tick pass, in which the cell hears this much signal. Returns whether it relays a pulse.
pub fn Relay.hear(edit self, signal: F32) -> Bool {
  claim result == (signal >= threshold and old @rest_left == 0)
  claim @rest_left == (if result { rest_ticks } else { max(old @rest_left - 1, 0) })

  // Signal is only ever poured out early in a rest.
  claim if @is_pulsing() { (old self).ticks_rested() < delay_ticks + pulse_ticks }

  if @rest_left > 0 {
    @rest_left -= 1
    return false
  }

  signal >= threshold and @call()
}

// Starts a pulse unprompted, as the first cell of a wave has to. Returns false if it's resting.
pub fn Relay.call(edit self) -> Bool {
  claim result == (old @rest_left == 0)
  claim @rest_left == (if result { rest_ticks } else { old @rest_left })

  if @rest_left > 0 { return false }
  @rest_left = rest_ticks
  true
}

// The cell after it has heard these signals, one in each tick, and how many of them it relayed.
spec fn after_hearing(relay: Relay, signals: [F32]) -> (Relay, Int) {
  signal = signals.first() else return (relay, 0)
  var next = relay
  relays = next.hear(signal)
  (last, count) = after_hearing(next, signals[1..])
  (last, count + (if relays { 1 } else { 0 }))
}

// If a cell answered its own echo, waves would run backward and the dish would fill with signal. No
// run of signals, however loud, gets a pulse out of a cell before its rest is over.
pub proof fn ignores_echoes(relay: Relay, signals: [F32]) {
  require signals.size <= relay.rest_left
  claim after_hearing(relay, signals).1 == 0

  if signals.size > 0 {
    ignores_echoes(Relay(rest_left: relay.rest_left - 1), signals[1..])
  }
}
