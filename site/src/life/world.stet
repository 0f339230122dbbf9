// Everything in the dish, and how it moves on by a tick.
import random { Rng }
import ../rules/relay { Relay }
import ./agar { Agar }
import ./amoeba { Amoeba }

pub type World {
  pub readonly agar: Agar = Agar {},
  pub readonly amoebas: List<Amoeba> = [],
  pub readonly ticks: Int = 0,
  rng: Rng,
}

pub fn World.new(seed: Int) -> World { World { rng: random.new(seed) } }

pub fn World.add(edit self, take cell: Amoeba) { @amoebas.push(cell) }

pub fn World.tick(edit self) {
  @ticks += 1
  for edit cell in @amoebas { cell.tick(edit @agar, edit @rng) }
  @agar.tick()
}
