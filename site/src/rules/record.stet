// What each of a dish's generations did.
import ./fates { Cell, Outcome }
import ./ledger { Fates, Ledger }
import ./strains { ByStrain, Percent, Strain, by_strain }

// This many of each strain drift in with a fresh lawn.
const wild_spores = 15

pub type Generations = Int where 1 <= it <= 30, "Enter a whole number from 1 to 30."

// A dish with no set number of `generations` goes on for as long as it has life or wild spores.
pub data Plan { generations: Generations? = none, has_wild_spores: Bool = true }

// How many of each strain come with each lawn after the first.
pub fn Plan.wild_spores(self) -> Size {
  if @has_wild_spores { wild_spores } else { 0 }
}

pub type Ending = completed | died_out

// `willingness` and `founders` are as they were at the tick when it `began`. It has no `survivors`
// until it has ended.
pub data Generation {
  began: Int = 0,
  willingness: ByStrain<Percent> = strains.usual_willingness,
  founders: ByStrain<Int> = by_strain(_ => 0),
  fates: Ledger = Ledger(),
  stood: Int = 0,
  buckled: Int = 0,
  is_touched: Bool = false,
  survivors: ByStrain<Int>? = none,
}

// The `latest` generation is unfinished, until the dish has finished.
pub type Record {
  pub readonly plan: Plan,
  pub readonly earlier: List<Generation> = [],
  pub readonly latest: Generation = Generation {},
}
  // Each generation's founders are the last one's survivors plus its wild spores.
  claim every k in 1..@earlier.size { follows(@earlier[k], @earlier[k - 1], @plan) }
  claim if @earlier.last() is some(last) { follows(@latest, last, @plan) }
  // A dish never runs past its last generation, or past one that leaves nothing to go on with.
  claim if @plan.generations is some(last) { @earlier.size < last }
  claim every one in @earlier { not is_dead_end(one, @plan) }
  // It finishes for those two reasons alone.
  claim if @latest.survivors is not none {
    @plan.generations == @earlier.size + 1 or is_dead_end(@latest, @plan)
  }
  // Once the next generation has begun, nothing changes the last one's record.
  claim every method { (old @earlier).is_prefix_of(@earlier) and @plan == old @plan }

spec fn is_dead_end(one: Generation, plan: Plan) -> Bool {
  not plan.has_wild_spores
    and one.survivors is some(survivors)
    and (every strain: Strain { survivors.of(strain) == 0 })
}

spec fn follows(next: Generation, last: Generation, plan: Plan) -> Bool {
  wild = if plan.has_wild_spores { 15 } else { 0 }
  last.survivors is some(survivors)
    and (every strain: Strain { next.founders.of(strain) == survivors.of(strain) + wild })
}

pub fn Record.new(plan: Plan = Plan {}) -> Record { Record { plan } }

// The number of the latest generation.
pub fn Record.number(self) -> Int { @earlier.size + 1 }
pub fn Record.generations(self) -> List<Generation> { @earlier + [@latest] }

// The last generation to have ended, or the first if none has.
pub spec fn Record.last_ended(self) -> Generation {
  if @latest.survivors is none and @earlier.last() is some(last) { last } else { @latest }
}

// Why the dish has finished, if it has.
pub fn Record.ending(self) -> Ending? {
  claim (result is none) == (@latest.survivors is none)
  claim if result == :completed { @plan.generations == @number() }
  claim if result == :died_out {
    is_dead_end(@latest, @plan) and @plan.generations != @number()
  }

  if @latest.survivors is none { return none }
  if @plan.generations == @number() { :completed } else { :died_out }
}

// Whether a strain's fates in every generation add up to these.
pub spec fn Record.sums_to(self, all: Fates, strain: Strain) -> Bool {
  all.joined == @total(strain, row => row.joined)
    and all.stalk == @total(strain, row => row.stalk)
    and all.spores == @total(strain, row => row.spores)
    and all.rotted == @total(strain, row => row.rotted)
    and all.trail == @total(strain, row => row.trail)
}

spec fn Record.total(self, strain: Strain, count: fn(Fates) -> Int) -> Int {
  @earlier.sum(one => count(one.fates.of(strain))) + count(@latest.fates.of(strain))
}

// Says how the first generation starts.
pub fn Record.found(edit self, founders: ByStrain<Int>, willingness: ByStrain<Percent>) {
  require @earlier.is_empty()

  @latest.founders = founders
  @latest.willingness = willingness
}

pub fn Record.touch(edit self) {
  if @ending() is none { @latest.is_touched = true }
}

pub fn Record.add_fruiting(edit self, outcome: Outcome) {
  claim @latest.stood == old @latest.stood + (if outcome.can_stand() { 1 } else { 0 })
  claim @latest.buckled == old @latest.buckled + (if outcome.can_stand() { 0 } else { 1 })

  @latest.fates.add_fruiting(outcome)
  if outcome.can_stand() { @latest.stood += 1 } else { @latest.buckled += 1 }
}

pub fn Record.add_washed(edit self, cells: [Cell]) { @latest.fates.add_washed(cells) }

// Ends the latest generation. Unless that finishes the dish, the next begins at this tick and with
// this willingness.
pub fn Record.end_generation(
  edit self,
  survivors: ByStrain<Int>,
  tick: Int,
  willingness: ByStrain<Percent>,
) {
  is_last = @plan.generations == @number()
  has_died_out = not @plan.has_wild_spores and survivors.values.all(count => count == 0)
  @latest.survivors = survivors
  if is_last or has_died_out { return }

  founders = by_strain(strain => survivors.of(strain) + @plan.wild_spores())
  @earlier.push(replace(edit @latest, Generation { began: tick, willingness, founders }))
}
