// A slug, which crawls toward the light and leaves slime and a few of its cells behind.
import random { Rng }
import shading { Vec2, direction, mix, noise, sin, smoothstep, vec2 }
import ../rules/fates { Crew, number_of }
import ../rules/relay
import ../rules/strains { Strain }
import ./agar { Agar }
import ./amoeba { Amoeba }
import ./dish
import ./lamp { Lamp }
import ./mound { Mound }
import ./seat { Seat }

const segments = 12
const speed: F32 = 0.25
const straggle_chance = 0.06

// A slug steers clear of anything that's this near to its tip.
const personal_space: F32 = 17

// `spine` runs from the tip to the tail. It fruits when its `wanderlust`, in ticks, has run out.
pub type Slug {
  pub readonly crew: Crew,
  pub readonly seats: List<Seat>,
  spine: List<Vec2>,
  heading: Vec2,
  wanderlust: F32,
  age: Int = 0,
}

pub fn Slug.new(take heap: Mound, edit rng: Rng) -> Slug {
  claim result.crew == heap.crew and result.age == 0

  Slug {
    spine: List.filled(segments + 1, heap.at),
    crew: heap.crew,
    seats: heap.seats,
    heading: dish.random_heading(edit rng),
    wanderlust: F32(rng.between(230, 330)),
  }
}

pub fn Slug.tip(self) -> Vec2 { @spine[0] }
pub fn Slug.middle(self) -> Vec2 { @spine[segments / 2] }
pub fn Slug.is_ready(self) -> Bool { @wanderlust <= 0 }

// `others` are the places of the things that it should avoid, and may include its own middle.
pub fn Slug.tick(edit self, edit ground: Agar, light: Lamp, others: [Vec2]) {
  claim @crew == old @crew and @age == old @age + 1

  @age += 1

  // A distant light keeps a slug going, and one overhead tells it that it has arrived.
  overhead = smoothstep(14, 6, (light.at - @tip()).length())
  @wanderlust -= mix(1, mix(0.25, 3, overhead), light.brightness)

  @steer(light, others)
  @crawl(speed * (1 + light.brightness * 0.7 + sin(F32(@age) * 0.22) * 0.35))
  @seat_cells()

  // Slime is laid near the front, so that the trail reaches the place where the stalk will stand.
  ground.smear(@spine[3], @girth() + 0.8)
}

// It wanders, is drawn to the lamp, and shies away from the wall and from its neighbors.
fn Slug.steer(edit self, light: Lamp, others: [Vec2]) {
  tip = @tip()
  var wish = @heading.rotate(direction(noise(tip / 12 + vec2(F32(@age) / 90, 0)) - 0.5))
  wish += (light.at - tip).normalize_or_zero() * (3 * light.brightness)
  wish -= tip.normalize_or_zero()
    * (4 * smoothstep(dish.radius - 26, dish.radius - 4, tip.length()))
  for other in others {
    if other == @middle() { continue }
    wish += (tip - other).normalize_or_zero()
      * (5 * smoothstep(personal_space, 3, (tip - other).length()))
  }

  turn = @heading.cross(wish).atan2(@heading.dot(wish))
  @heading = @heading.rotate(direction((turn * 0.06).clamp(-0.045, 0.045)))
}

// Each joint stays put until the one ahead pulls it, so a new slug draws itself out of its mound.
fn Slug.crawl(edit self, distance: F32) {
  @spine[0] = dish.keep_inside(@tip() + @heading * distance, margin: 4)
  spacing = @full_length() / segments
  for k in 1..=segments {
    gap = @spine[k] - @spine[k - 1]
    if gap.length() > spacing {
      @spine[k] = @spine[k - 1] + gap.normalize_or_zero() * spacing
    }
  }
}

fn Slug.full_length(self) -> F32 { seat.heap_radius(@crew.aboard.size) * 4.4 + 1 }
fn Slug.girth(self) -> F32 { seat.heap_radius(@crew.aboard.size) * 0.42 }

// The cells that will serve sort themselves to the front, as they do in a real slug.
fn Slug.seat_cells(edit self) {
  front = F32(@crew.aboard.count(cell => cell.will_serve)) / F32(max(@crew.aboard.size, 1))

  // While the slug is new, its tail is still as wide as the mound was.
  heaped = smoothstep(@full_length(), 0, F32(@age) * speed) * seat.heap_radius(@crew.aboard.size)
  girth = @girth()
  for cell in @crew.aboard {
    edit place = @seats[cell.number]
    along = if cell.will_serve { place.rank * front } else { mix(front, 1, place.rank) }
    width = girth * (4 * along * (1 - along)).sqrt().sqrt() * (0.7 + along * 0.5)
    goal = beside(@spine, along, (place.side * 2 - 1) * width) + place.in_disk() * (heaped * along)
    place.slide(goal, 0.3)
  }
}

// The place that's a fraction of the way along a spine, and this far to one side of it.
fn beside(spine: [Vec2], along: F32, aside: F32) -> Vec2 {
  k = (along * segments).to_int_clamped(0, segments - 1)
  sideways = (spine[k + 1] - spine[k]).normalize_or_zero().perpendicular()
  spine[k].mix(spine[k + 1], along * segments - F32(k)) + sideways * aside
}

// Now and then a cell falls off. It's nearly spent, and won't last unless it finds food.
pub fn Slug.shed(edit self, edit rng: Rng) -> Amoeba? {
  claim @crew.joined == old @crew.joined
  claim @crew.trail.size == old @crew.trail.size + (if result is none { 0 } else { 1 })
  claim every strain: Strain {
    number_of(strain, old @crew.aboard) - number_of(strain, @crew.aboard)
      == (if result?.strain == strain { 1 } else { 0 })
  }

  // A straggler falls off rested, so none may fall before the last cell to join has had its rest.
  claim if result is not none { @age > relay.rest_ticks }

  if @age <= relay.rest_ticks or @crew.aboard.size <= 1 { return none }
  if not rng.chance(straggle_chance) { return none }
  cell = @crew.leave(rng.below(@crew.aboard.size))
  at = @spine[segments] + dish.random_within(edit rng, @girth() * 0.7)
  Amoeba { ..Amoeba(cell.strain, at, edit rng), hunger: amoeba.dies_after - 240 }
}
