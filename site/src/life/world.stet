// Everything in the dish, and the rules that hold at every point in a run. Each job that changes it
// has a file in world/.
import random { Rng }
import shading { Vec2 }
import ../rules/fates { Cell, Fate, number_of }
import ../rules/ledger { Ledger }
import ../rules/record { Plan, Record }
import ../rules/strains { ByStrain, Percent, Strain, by_strain }
import ./agar { Agar }
import ./amoeba { Amoeba }
import ./census { Census }
import ./dew { Dew }
import ./dish
import ./field
import ./history { History }
import ./lamp { Lamp }
import ./mound { Mound }
import ./refill { Refill }
import ./slug { Slug }
import ./spore { Spore }
import ./stalk { Stalk }

part world/counts, world/fruiting, world/generations, world/harvest, world/sowing, world/tick

// Only the proofs remember `joined`, which is every cell that has joined a mound or come in a
// ready-made slug or stalk, `gone_stalks`, which is every stalk that has gone, and `washed`, which
// is every cell that had joined a mound or a slug that a harvest washed away.
pub type World {
  pub agar: Agar = Agar(),
  pub lamp: Lamp = Lamp {},
  pub refills_itself: Bool = true,
  pub willingness: ByStrain<Percent> = strains.usual_willingness,
  pub readonly amoebas: List<Amoeba> = [],
  pub readonly mounds: List<Mound> = [],
  pub readonly slugs: List<Slug> = [],
  pub readonly stalks: List<Stalk> = [],
  pub readonly spores: List<Spore> = [],
  pub readonly dewdrops: List<Dew> = [],
  pub readonly ledger: Ledger = Ledger(),
  pub readonly record: Record = Record(),
  pub readonly history: History = History(),
  pub readonly ticks: Int = 0,
  refill: Refill? = none,
  rng: Rng,
  joined: ProofOnly<List<Cell>> = proof_only([]),
  gone_stalks: ProofOnly<List<Stalk>> = proof_only([]),
  washed: ProofOnly<List<Cell>> = proof_only([]),
}
  // Every cell that has ever joined is in the ledger, unless its mound or slug has yet to fruit.
  claim every strain: Strain {
    number_of(strain, @joined) == joined_cells(@mounds, @slugs, strain) + @ledger.of(strain).joined
  }
  // The ledger has the fates in every stalk that has ever risen or buckled, and the washed cells as
  // left on the trail, and no others.
  claim every strain: Strain {
    every fate: Fate {
      @ledger.total(strain, fate)
        == cells_with_fate(@gone_stalks, strain, fate)
          + cells_with_fate(@stalks, strain, fate)
          + (if fate == :trail { number_of(strain, @washed) } else { 0 })
    }
  }
  // A strain's rotted spores are exactly its spores from the stalks that have buckled.
  claim every strain: Strain {
    @ledger.of(strain).rotted
      == rotted_spores(@gone_stalks, strain) + rotted_spores(@stalks, strain)
  }
  // The generations, with the unfinished one, sum to the ledger.
  claim every strain: Strain { @record.sums_to(@ledger.of(strain), strain) }
  // No stalk goes before its life has ended, or while it stands and still has a spore.
  claim every body in @gone_stalks { body.is_gone() and body.spores_to_come().is_empty() }

pub fn World.new(seed: Int) -> World { World { rng: random.new(seed) } }

// A clean dish with a growing lawn, and these founders scattered over it as spores.
pub fn World.founded(
  seed: Int,
  plan: Plan,
  founders: ByStrain<Size>,
  willingness: ByStrain<Percent>,
) -> World {
  claim every strain: Strain {
    loose_spores(result.spores, strain) == founders.of(strain)
      and result.living_cells(strain) == founders.of(strain)
      and result.record.latest.founders.of(strain) == founders.of(strain)
  }

  var start = World { rng: random.new(seed), record: Record(plan: plan), willingness }
  start.lay_lawn(founders)
  start.record.found(by_strain<Int>(strain => founders.of(strain)), willingness)
  start
}

pub fn World.is_finished(self) -> Bool { @record.ending() is not none }

pub fn World.add(edit self, take cell: Amoeba) { @amoebas.push(cell) }

pub fn World.let_loose(edit self, take crawler: Slug) {
  @joined = proof_only(@joined + crawler.crew.joined)
  @slugs.push(crawler)
}

pub fn World.raise(edit self, take body: Stalk) {
  @joined = proof_only(@joined + body.outcome.joined)
  plant(body, @ticks, edit @stalks, edit @ledger, edit @record, edit @history)
}

// Takes all that's alive in a new dish as the founders of its first generation.
pub fn World.count_founders(edit self) { @record.found(Census(self).strains, @willingness) }

// Marks the generation as one that the viewer has had a hand in.
pub fn World.touch(edit self) { @record.touch() }

// Follows the sliders and the food switch.
pub fn World.set_controls(edit self, willingness: ByStrain<Percent>, refills: Bool) {
  if willingness != @willingness or refills != @refills_itself { @touch() }
  @willingness = willingness
  @refills_itself = refills
}
