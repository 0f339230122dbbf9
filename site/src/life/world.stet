// Everything in the dish, and how it moves on by a tick.
import random { Rng }
import ../rules/relay { Relay }
import ./agar { Agar }
import ./amoeba { Amoeba }

// Beyond this the dish is too crowded for a cell to divide.
pub const most_amoebas = 14_000

pub type World {
  pub agar: Agar = Agar {},
  pub readonly amoebas: List<Amoeba> = [],
  pub readonly ticks: Int = 0,
  rng: Rng,
}

pub fn World.new(seed: Int) -> World { World { rng: random.new(seed) } }

pub fn World.add(edit self, take cell: Amoeba) { @amoebas.push(cell) }

pub fn World.tick(edit self) {
  @ticks += 1
  @tick_amoebas()
  @agar.tick()
}

fn World.tick_amoebas(edit self) {
  room = most_amoebas - @amoebas.size
  var born = List<Amoeba>()
  for edit cell in @amoebas {
    cell.tick(edit @agar, edit @rng)
    if born.size < room and cell.divide(edit @rng) is some(daughter) { born.push(daughter) }
  }

  @amoebas.retain(cell => cell.reserves() > 0)
  @amoebas.append(born)
}
