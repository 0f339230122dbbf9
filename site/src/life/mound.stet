// A heap of cells where streams meet. It calls more of them in, until it's ready to be a slug.
import random { Rng }
import shading { Vec2, mix, smoothstep }
import ../rules/fates { Crew, number_of }
import ../rules/relay { Relay }
import ../rules/strains { ByStrain, Percent, Strain }
import ./agar { Agar }
import ./amoeba { Amoeba }
import ./dish
import ./field
import ./seat { Seat }

const throng_reach: F32 = 6
const pull_reach: F32 = 24
const shortest_ticks = 50
const longest_ticks = 170
const pulse_strength: F32 = 900

// `seats` has one for each cell that has joined, by its number.
pub type Mound {
  pub readonly at: Vec2,
  pub readonly crew: Crew = Crew(),
  pub readonly seats: List<Seat> = [],
  pub readonly relay: Relay = Relay(),
  capacity: Int,
  age: Int = 0,
}
  claim @crew.trail.is_empty()

// The middle of the throng around a cell, if that's large enough to start a mound. The hungrier the
// cell is, the fewer it waits for, so that even the scraps of a broken stream get their chance.
pub fn site_near(founder: Amoeba, loose: [Amoeba]) -> Vec2? {
  if not founder.is_streaming() { return none }
  var throng: F32 = 0, sum = Vec2.zero()
  for cell in loose {
    if cell.is_streaming() and (cell.at - founder.at).length_squared() < throng_reach.powi(2) {
      throng += 1
      sum += cell.at
    }
  }

  needed = mix(170, 70, smoothstep(620, 820, F32(founder.hunger)))
  if throng >= needed { dish.keep_inside(sum / throng, margin: 8) } else { none }
}

pub fn Mound.new(at: Vec2, edit rng: Rng) -> Mound { Mound { at, capacity: rng.between(350, 750) } }

// The number of a strain's cells that are in this mound or still loose.
spec fn Mound.loose_or_aboard(self, loose: [Amoeba], strain: Strain) -> Int {
  loose.count(cell => cell.strain == strain) + number_of(strain, @crew.aboard)
}

// Draws the nearby streaming cells closer, and takes in those that touch it while it has room.
pub fn Mound.gather(
  edit self,
  edit loose: List<Amoeba>,
  willingness: ByStrain<Percent>,
  edit rng: Rng,
) {
  // Each amoeba that leaves the agar joins the crew, and joins it once.
  claim loose.size + @crew.joined.size == old loose.size + old @crew.joined.size

  // It keeps its strain, and is as willing to serve as that strain is.
  claim every strain: Strain {
    @loose_or_aboard(loose, strain) == (old self).loose_or_aboard(old loose, strain)
  }

  claim before Crew.join(_, strain, percent, _) { percent == willingness.of(strain) }
  claim (old @crew.joined).is_prefix_of(@crew.joined)

  reach = seat.heap_radius(@seats.size) + 1
  for k in reverse 0..loose.size {
    invariant every strain: Strain {
      @loose_or_aboard(loose, strain) == (old self).loose_or_aboard(old loose, strain)
    }

    distance = (loose[k].at - @at).length()
    if distance > reach + pull_reach or not loose[k].is_streaming() { continue }
    if distance > reach {
      loose[k].be_drawn(@at, smoothstep(reach + pull_reach, reach, distance))
    } else if @seats.size < @capacity {
      cell = loose.swap_remove(k)
      @crew.join(cell.strain, willingness.of(cell.strain), rng.below(100))
      @seats.push(Seat(cell.at, @seats.size))
    }
  }
}

pub fn Mound.is_ready(self) -> Bool {
  @age >= (if @seats.size < @capacity { longest_ticks } else { shortest_ticks })
}

pub fn Mound.tick(edit self, edit ground: Agar, edit rng: Rng) {
  claim @crew == old @crew
  claim if old @relay.rest_left > 0 { @relay.rest_left == old @relay.rest_left - 1 }
  claim if @relay.is_pulsing() {
    identical(ground.signal, (old ground.signal).plus(field.square_at(@at), pulse_strength))
  } else {
    identical(ground.signal, old ground.signal)
  }

  @age += 1

  // Its cells pulse as one, soon after each rest, which keeps the streams coming.
  has_called = rng.chance(0.3) and @relay.call()
  if not has_called { _ = @relay.hear(0) }
  ground.pour(@relay, field.square_at(@at), pulse_strength)

  // The heap swirls, and fastest in the middle.
  radius = seat.heap_radius(@seats.size)
  for edit place in @seats {
    place.slide(@at + place.in_disk(angle: F32(@age) * (0.07 - place.rank * 0.04)) * radius, 0.12)
  }
}
