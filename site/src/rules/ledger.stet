// The running totals of what has become of each strain's cells, in every slug that has fruited
// or been washed away.
import ./fates { Cell, Fate, Outcome }
import ./strains { ByStrain, Strain, by_strain }

// `rotted` isn't a fourth fate, but those of the `spores` whose stalks buckled.
pub data Fates { joined: Int = 0, stalk: Int = 0, spores: Int = 0, trail: Int = 0, rotted: Int = 0 }

// No strain gains or loses a cell by passing through a slug.
pub type Ledger { totals: ByStrain<Fates> }
  claim every row in @totals.values { row.joined == row.stalk + row.spores + row.trail }
  claim every row in @totals.values { 0 <= row.rotted <= row.spores }

pub fn Ledger.new() -> Ledger { Ledger { totals: by_strain(_ => Fates {}) } }

pub fn Ledger.of(self, strain: Strain) -> Fates { @totals.of(strain) }

pub spec fn Ledger.total(self, strain: Strain, fate: Fate) -> Int {
  match fate {
    :stalk => @of(strain).stalk
    :spore => @of(strain).spores
    :trail => @of(strain).trail
  }
}

pub fn Ledger.add_fruiting(edit self, outcome: Outcome) {
  claim every strain: Strain {
    (before, now) = ((old self).of(strain), @of(strain))
    now.stalk == before.stalk + outcome.stalk.count(cell => cell.strain == strain)
      and now.spores == before.spores + outcome.spores.count(cell => cell.strain == strain)
      and now.trail == before.trail + outcome.trail.count(cell => cell.strain == strain)
  }

  @totals = by_strain(strain => @of(strain).plus(outcome, strain))
}

// Whether no strain's stalk cells or spores have changed since then.
pub spec fn Ledger.has_only_trail_since(self, earlier: Ledger) -> Bool {
  every strain: Strain {
    (before, now) = (earlier.of(strain), @of(strain))
    now.stalk == before.stalk and now.spores == before.spores and now.rotted == before.rotted
  }
}

// Counts cells that joined, and whose mound or slug will never fruit.
pub fn Ledger.add_washed(edit self, cells: [Cell]) {
  @totals = by_strain(strain => @of(strain).plus_washed(tally(cells, strain)))
}

fn Fates.plus_washed(self, count: Int) -> Fates {
  Fates { ..self, joined: @joined + count, trail: @trail + count }
}

fn Fates.plus(self, outcome: Outcome, strain: Strain) -> Fates {
  spores = tally(outcome.spores, strain)
  Fates {
    joined: @joined + tally(outcome.joined, strain),
    stalk: @stalk + tally(outcome.stalk, strain),
    spores: @spores + spores,
    trail: @trail + tally(outcome.trail, strain),
    rotted: @rotted + (if outcome.can_stand() { 0 } else { spores }),
  }
}

fn tally(cells: [Cell], strain: Strain) -> Int { cells.count(cell => cell.strain == strain) }
