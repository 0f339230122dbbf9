// What each of a dish's generations did.
import ./fates { Outcome }
import ./ledger { Fates, Ledger }
import ./strains { ByStrain, Percent, Strain, by_strain }

// This many of each strain drift in with a fresh lawn.
pub const wild_spores = 15

// `willingness` and `founders` are as they were at the tick when it `began`. It has no `survivors`
// until it has ended.
pub data Generation {
  began: Int = 0,
  willingness: ByStrain<Percent> = strains.usual_willingness,
  founders: ByStrain<Int> = by_strain(_ => 0),
  fates: Ledger = Ledger(),
  stood: Int = 0,
  buckled: Int = 0,
  is_touched: Bool = false,
  survivors: ByStrain<Int>? = none,
}

pub type Record {
  pub readonly earlier: List<Generation> = [],
  pub readonly latest: Generation = Generation {},
}
  // Each generation's founders are the last one's survivors plus its wild spores.
  claim every k in 1..@earlier.size { follows(@earlier[k], @earlier[k - 1], 15) }
  claim if @earlier.last() is some(last) { follows(@latest, last, 15) }

spec fn follows(next: Generation, last: Generation, wild: Int) -> Bool {
  last.survivors is some(survivors)
    and (every strain: Strain { next.founders.of(strain) == survivors.of(strain) + wild })
}

pub fn Record.new() -> Record { Record {} }

// The number of the latest generation.
pub fn Record.number(self) -> Int { @earlier.size + 1 }
pub fn Record.generations(self) -> List<Generation> { @earlier + [@latest] }

// Whether a strain's fates in every generation add up to these.
pub spec fn Record.sums_to(self, all: Fates, strain: Strain) -> Bool {
  all.joined == @total(strain, row => row.joined)
    and all.stalk == @total(strain, row => row.stalk)
    and all.spores == @total(strain, row => row.spores)
    and all.rotted == @total(strain, row => row.rotted)
    and all.left == @total(strain, row => row.left)
}

spec fn Record.total(self, strain: Strain, count: fn(Fates) -> Int) -> Int {
  @earlier.sum(one => count(one.fates.of(strain))) + count(@latest.fates.of(strain))
}

// Says how the first generation starts.
pub fn Record.found(edit self, founders: ByStrain<Int>, willingness: ByStrain<Percent>) {
  require @earlier.is_empty()

  @latest.founders = founders
  @latest.willingness = willingness
}

pub fn Record.touch(edit self) { @latest.is_touched = true }

pub fn Record.add_fruiting(edit self, outcome: Outcome) {
  @latest.fates.record(outcome)
  if outcome.can_stand() { @latest.stood += 1 } else { @latest.buckled += 1 }
}

// Ends the latest generation, and begins the next at this tick and with this willingness.
pub fn Record.end_generation(
  edit self,
  survivors: ByStrain<Int>,
  tick: Int,
  willingness: ByStrain<Percent>,
) {
  @latest.survivors = survivors
  founders = by_strain(strain => survivors.of(strain) + wild_spores)
  @earlier.push(replace(edit @latest, Generation { began: tick, willingness, founders }))
}
