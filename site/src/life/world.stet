// Everything in the dish, and how it moves on by a tick.
import random { Rng }
import shading { Vec2 }
import ../rules/fates { Cell, Fate, number_of }
import ../rules/ledger { Ledger }
import ../rules/record { Plan, Record }
import ../rules/strains { ByStrain, Percent, Strain, by_strain }
import ./agar { Agar }
import ./amoeba { Amoeba }
import ./census { Census }
import ./dew { Dew }
import ./dish
import ./field
import ./history { History }
import ./lamp { Lamp }
import ./mound { Mound }
import ./refill { Refill }
import ./slug { Slug }
import ./spore { Spore }
import ./stalk { Stalk }

// With this many loose amoebas, no cell divides and no spore hatches.
const most_amoebas = 14_000

// With this many spores, no more can be sown.
const most_spores = 10_000

// No mound starts this near to another.
const mound_spacing: F32 = 22

// Only the proofs remember `joined`, which is every cell that has joined a mound or come in a
// ready-made slug or stalk, `gone_stalks`, which is every stalk that has gone, and `washed`, which
// is every cell that had joined a mound or a slug that a harvest washed away.
pub type World {
  pub agar: Agar = Agar(),
  pub lamp: Lamp = Lamp {},
  pub refills_itself: Bool = true,
  pub willingness: ByStrain<Percent> = strains.usual_willingness,
  pub readonly amoebas: List<Amoeba> = [],
  pub readonly mounds: List<Mound> = [],
  pub readonly slugs: List<Slug> = [],
  pub readonly stalks: List<Stalk> = [],
  pub readonly spores: List<Spore> = [],
  pub readonly dewdrops: List<Dew> = [],
  pub readonly ledger: Ledger = Ledger(),
  pub readonly record: Record = Record(),
  pub readonly history: History = History(),
  pub readonly ticks: Int = 0,
  refill: Refill? = none,
  rng: Rng,
  joined: ProofOnly<List<Cell>> = proof_only([]),
  gone_stalks: ProofOnly<List<Stalk>> = proof_only([]),
  washed: ProofOnly<List<Cell>> = proof_only([]),
}
  // Every cell that has ever joined is in the ledger, unless its mound or slug has yet to fruit.
  claim every strain: Strain {
    number_of(strain, @joined)
      == @mounds.sum(heap => number_of(strain, heap.crew.joined))
        + @slugs.sum(crawler => number_of(strain, crawler.crew.joined))
        + @ledger.of(strain).joined
  }
  // The ledger has the fates in every stalk that has ever risen or buckled, and the washed cells as
  // left on the trail, and no others.
  claim every strain: Strain {
    every fate: Fate {
      @ledger.total(strain, fate)
        == fated(@gone_stalks, strain, fate)
          + fated(@stalks, strain, fate)
          + (if fate == :trail { number_of(strain, @washed) } else { 0 })
    }
  }
  // A strain's rotted spores are exactly its spores from the stalks that have buckled.
  claim every strain: Strain {
    @ledger.of(strain).rotted == doomed(@gone_stalks, strain) + doomed(@stalks, strain)
  }
  // The generations, with the unfinished one, sum to the ledger.
  claim every strain: Strain { @record.sums_to(@ledger.of(strain), strain) }
  // No stalk goes before its life has ended, or while it stands and still has a spore.
  claim every body in @gone_stalks { body.is_gone() and body.spores_to_come().is_empty() }

// The number of a strain's cells that met this fate, in the slugs that made these bodies.
spec fn fated(bodies: [Stalk], strain: Strain, fate: Fate) -> Int {
  bodies.sum(body => body.outcome.total(strain, fate))
}

// The number of a strain's spores in those of these bodies that can't stand.
spec fn doomed(bodies: [Stalk], strain: Strain) -> Int {
  bodies.sum(body => if body.outcome.can_stand() { 0 } else { body.outcome.total(strain, :spore) })
}

pub fn World.new(seed: Int) -> World { World { rng: random.new(seed) } }

// A clean dish with a growing lawn, and these founders scattered over it as spores.
pub fn World.founded(
  seed: Int,
  plan: Plan,
  founders: ByStrain<Size>,
  willingness: ByStrain<Percent>,
) -> World {
  claim every strain: Strain {
    result.spores.count(flier => flier.strain == strain) == founders.of(strain)
      and result.living(strain) == founders.of(strain)
      and result.record.latest.founders.of(strain) == founders.of(strain)
  }

  var start = World { rng: random.new(seed), record: Record(plan: plan), willingness }
  start.lay_lawn(founders)
  start.record.found(by_strain<Int>(strain => founders.of(strain)), willingness)
  start
}

pub fn World.is_finished(self) -> Bool { @record.ending() is not none }

pub fn World.add(edit self, take cell: Amoeba) { @amoebas.push(cell) }

pub fn World.let_loose(edit self, take crawler: Slug) {
  @joined = proof_only(@joined + crawler.crew.joined)
  @slugs.push(crawler)
}

pub fn World.raise(edit self, take body: Stalk) {
  @joined = proof_only(@joined + body.outcome.joined)
  plant(body, @ticks, edit @stalks, edit @ledger, edit @record, edit @history)
}

// Takes all that's alive in a new dish as the founders of its first generation.
pub fn World.count_founders(edit self) { @record.found(Census(self).strains, @willingness) }

// Marks the generation as one that the viewer has had a hand in.
pub fn World.touch(edit self) { @record.touch() }

// Follows the sliders and the food switch.
pub fn World.set_controls(edit self, willingness: ByStrain<Percent>, refills: Bool) {
  if willingness != @willingness or refills != @refills_itself { @touch() }
  @willingness = willingness
  @refills_itself = refills
}

// The number of a strain's cells that are alive, leaving out the spores of a stalk that can't
// stand.
pub spec fn World.living(self, strain: Strain) -> Int {
  claim result >= 0

  @amoebas.count(cell => cell.strain == strain)
    + @mounds.sum(heap => number_of(strain, heap.crew.aboard))
    + @slugs.sum(crawler => number_of(strain, crawler.crew.aboard))
    + spore_count(@spores, @stalks, strain)
}

pub fn World.tick(edit self) {
  claim if (old self).is_finished() { identical(self, old self) }

  // With wild spores off, a strain that has no living cell never appears.
  claim every strain: Strain {
    if not @record.plan.has_wild_spores and (old self).living(strain) == 0 { @living(strain) == 0 }
  }

  if @is_finished() { return }
  if @ticks % history.ticks_between_counts == 0 { @take_count() }
  @ticks += 1
  @tick_amoebas()
  @start_mound()
  @tick_mounds()
  @tick_slugs()
  @tick_stalks()
  @tick_spores()
  @tick_refill()
  @tick_dew()
  @lamp.tick()
  @agar.tick()
}

fn World.take_count(edit self) { @history.add_count(Census(self)) }

fn World.tick_amoebas(edit self) {
  claim @amoebas.size <= max(old @amoebas.size, 14_000)
  claim every strain: Strain {
    if (old self).living(strain) == 0 { @living(strain) == 0 }
  }

  room = most_amoebas - @amoebas.size
  var born = List<Amoeba>()
  for edit cell in @amoebas {
    invariant every strain: Strain {
      if (old @amoebas).count(one => one.strain == strain) == 0 {
        @amoebas.count(one => one.strain == strain) + born.count(one => one.strain == strain) == 0
      }
    }

    cell.tick(edit @agar, edit @rng)
    if born.size < room and cell.divide(edit @rng) is some(daughter) { born.push(daughter) }
  }

  @amoebas.retain(cell => cell.reserves() > 0)
  @amoebas.append(born)
  prove every strain: Strain {
    if (old @amoebas).count(one => one.strain == strain) == 0 {
      @amoebas.count(one => one.strain == strain) == 0
    }
  }
}

fn World.tick_dew(edit self) {
  for edit drop in @dewdrops { drop.tick(edit @agar) }
  @dewdrops.retain(drop => not drop.is_dry())

  for _ in 0..dew.tries_per_tick {
    cell = @rng.choice(@amoebas) else return
    if dew.would_cut_wave(cell, @amoebas, @dewdrops) { @dewdrops.push(Dew { at: cell.at }) }
  }
}

fn World.start_mound(edit self) {
  claim every strain: Strain { @living(strain) == (old self).living(strain) }

  founder = @rng.choice(@amoebas) else return
  if @mounds.any(heap => (heap.at - founder.at).length() < mound_spacing) { return }
  if mound.site_near(founder, @amoebas) is some(site) { @mounds.push(Mound(site, edit @rng)) }
}

// The number of a strain's cells that are loose or in a mound, a slug or a fruiting body.
spec fn World.head_count(self, strain: Strain) -> Int {
  @amoebas.count(cell => cell.strain == strain)
    + @mounds.sum(heap => number_of(strain, heap.crew.aboard))
    + @slugs.sum(crawler => number_of(strain, crawler.crew.aboard))
    + fated(@stalks, strain, :stalk)
    + fated(@stalks, strain, :spore)
}

fn World.tick_mounds(edit self) {
  // No cell is lost, copied or changed in strain on its way into a mound, or on into a slug.
  claim every strain: Strain { @head_count(strain) == (old self).head_count(strain) }
  claim every strain: Strain { @living(strain) == (old self).living(strain) }

  for edit heap in @mounds {
    invariant every strain: Strain { @head_count(strain) == (old self).head_count(strain) }

    spec earlier = heap.crew.joined.size
    heap.gather(edit @amoebas, @willingness, edit @rng)
    @joined = proof_only(@joined + heap.crew.joined[earlier..])
    heap.tick(edit @agar, edit @rng)
  }

  if @mounds.find_where(heap => heap.is_ready()) is some(k) {
    // A mound is empty if its throng was fed before any of them could join.
    heap = @mounds.remove(k)
    if not heap.crew.aboard.is_empty() { @slugs.push(Slug(heap, edit @rng)) }
  }
}

fn World.tick_slugs(edit self) {
  // Nor is one on its way from a slug to the trail, or to a fruiting body.
  claim every strain: Strain { @head_count(strain) == (old self).head_count(strain) }
  claim every strain: Strain { @living(strain) <= (old self).living(strain) }

  obstacles = @slugs.map(crawler => crawler.middle())
    + @mounds.map(heap => heap.at)
    + @stalks.map(body => body.foot)
  for edit crawler in @slugs {
    invariant every strain: Strain { @head_count(strain) == (old self).head_count(strain) }
    invariant every strain: Strain {
      @slugs.sum(one => number_of(strain, one.crew.joined))
        == (old @slugs).sum(one => number_of(strain, one.crew.joined))
    }

    crawler.tick(edit @agar, @lamp, obstacles)
    if crawler.shed(edit @rng) is some(straggler) { @amoebas.push(straggler) }
  }

  if @slugs.find_where(crawler => crawler.is_ready()) is some(k) {
    body = Stalk(@slugs.remove(k), edit @rng)
    plant(body, @ticks, edit @stalks, edit @ledger, edit @record, edit @history)
  }
}

// It takes just these parts of a World, whose claims don't hold while a slug is becoming a stalk.
fn plant(
  take body: Stalk,
  tick: Int,
  edit stalks: List<Stalk>,
  edit book: Ledger,
  edit record: Record,
  edit past: History,
) {
  claim every strain: Strain {
    every fate: Fate {
      added = body.outcome.total(strain, fate)
      fated(stalks, strain, fate) == fated(old stalks, strain, fate) + added
        and book.total(strain, fate) == (old book).total(strain, fate) + added
    }
  }

  claim every strain: Strain {
    book.of(strain).joined == (old book).of(strain).joined + number_of(strain, body.outcome.joined)
  }

  claim every strain: Strain {
    added = doomed([body], strain)
    doomed(stalks, strain) == doomed(old stalks, strain) + added
      and book.of(strain).rotted == (old book).of(strain).rotted + added
  }

  claim every strain: Strain {
    if (old record).sums_to((old book).of(strain), strain) {
      record.sums_to(book.of(strain), strain)
    }
  }

  claim every strain: Strain {
    spore_count([], stalks, strain)
      <= spore_count([], old stalks, strain) + body.outcome.total(strain, :spore)
  }

  book.add_fruiting(body.outcome)
  record.add_fruiting(body.outcome)
  past.add_fruiting(tick, body.outcome)
  prove every strain: Strain {
    number_of(strain, body.spores_to_come()) <= body.outcome.total(strain, :spore)
  }

  stalks.push(body)

  // Those lower in the picture are nearer to the viewer, and are drawn last.
  stalks.sort_by(other => other.foot.y)
}

// The number of a strain's spores that are loose, or on a stalk that can stand.
spec fn spore_count(fliers: [Spore], bodies: [Stalk], strain: Strain) -> Int {
  fliers.count(flier => flier.strain == strain)
    + bodies.sum(body => number_of(strain, body.spores_to_come()))
}

fn World.tick_stalks(edit self) {
  claim every strain: Strain { @living(strain) == (old self).living(strain) }

  // Each cell that leaves a stalk is one spore on the wind, of its own strain.
  claim every strain: Strain {
    spore_count(@spores, @stalks, strain) == spore_count(old @spores, old @stalks, strain)
  }

  for edit body in @stalks {
    invariant every strain: Strain {
      spore_count(@spores, @stalks, strain) == spore_count(old @spores, old @stalks, strain)
    }

    body.tick()
    blow_on(edit body, edit @spores, edit @rng)
  }

  @clear_gone_stalks()
}

fn blow_on(edit body: Stalk, edit fliers: List<Spore>, edit rng: Rng) {
  claim body.outcome == old body.outcome
  claim if body.is_gone() { body.spores_to_come().is_empty() }
  claim every strain: Strain {
    spore_count(fliers, [body], strain) == spore_count(old fliers, [old body], strain)
  }

  // The air under the lid circles the dish, and drifts toward its middle.
  wind = (body.foot.perpendicular() - body.foot) / 220
  while body.release(wind, edit rng) is some(flier) {
    invariant every strain: Strain {
      spore_count(fliers, [body], strain) == spore_count(old fliers, [old body], strain)
    }

    fliers.push(flier)
  }
}

fn World.clear_gone_stalks(edit self) {
  proved require every body in @stalks { not body.is_gone() or body.spores_to_come().is_empty() }
  claim every strain: Strain {
    spore_count(@spores, @stalks, strain) == spore_count(old @spores, old @stalks, strain)
  }

  prove every strain: Strain {
    every fate: Fate {
      fated(@stalks, strain, fate)
        == fated(@stalks.filter(body => body.is_gone()), strain, fate)
          + fated(@stalks.filter(body => not body.is_gone()), strain, fate)
    }
  } by {
    filter_sum(@stalks, body => body.is_gone(), body => body.outcome.total(strain, fate))
  }

  @gone_stalks = proof_only(@gone_stalks + @stalks.filter(body => body.is_gone()))
  @stalks.retain(body => not body.is_gone())
}

spec fn World.single_cells(self, strain: Strain) -> Int {
  @spores.count(flier => flier.strain == strain) + @amoebas.count(cell => cell.strain == strain)
}

spec fn dying(fliers: [Spore], strain: Strain) -> Int {
  fliers.count(flier => flier.strain == strain and flier.is_about_to_die())
}

fn World.tick_spores(edit self) {
  // Unless it dries out or sleeps too long, a spore stays one, or is one amoeba of its own strain.
  claim every strain: Strain {
    @single_cells(strain) == (old self).single_cells(strain) - dying(old @spores, strain)
  }

  claim every strain: Strain { @living(strain) <= (old self).living(strain) }

  // Hatching never takes the dish past its limit, and no amoeba is touched to make room.
  claim @amoebas.size <= max(old @amoebas.size, 14_000)
  claim (old @amoebas).is_prefix_of(@amoebas)

  for k in reverse 0..@spores.size {
    invariant k <= @spores.size and identical(@spores[..k], (old @spores)[..k])
    invariant every strain: Strain {
      @single_cells(strain) == (old self).single_cells(strain) - dying((old @spores)[k..], strain)
    }

    @spores[k].tick()
    if @spores[k].is_lost() {
      _ = @spores.swap_remove(k)
    } else if @amoebas.size < most_amoebas and @spores[k].hatches(@agar, edit @rng) {
      hatched = @spores.swap_remove(k)
      @amoebas.push(Amoeba(hatched.strain, hatched.at, edit @rng))
    }
  }
}

// When a generation is over, the dish gets a fresh lawn, unless it has finished. A few wild spores
// of each strain may come with it, so that none is gone for good.
fn World.tick_refill(edit self) {
  proved require not @is_finished()
  spec ends = old @refills_itself and old @refill is none and (old self).is_quiet()

  // A generation ends just when all is still and fresh food is on. The next has its lawn at once.
  claim if not ends { identical(@record, old @record) }
  claim if ends {
    (@refill is none) == @is_finished()
      and @record.number() == old @record.number() + (if @is_finished() { 0 } else { 1 })
  }

  // Its survivors are the spores that were lying there, and the next one's founders are what's in
  // the dish.
  claim every strain: Strain {
    if ends {
      @record.last_ended().survivors?.of(strain)
          == (old @spores).count(flier => flier.strain == strain)
        and (@is_finished() or @record.latest.founders.of(strain) == @single_cells(strain))
    }
  }

  // No strain is favored, and no lawn goes without, however many spores the dish already has.
  claim every strain: Strain {
    is_fresh = old @refill is none and @refill is not none
    wild = if is_fresh and @record.plan.has_wild_spores { 15 } else { 0 }
    @single_cells(strain) == (old self).single_cells(strain) + wild
  }

  if edit @refill is some(lawn) {
    lawn.tick(edit @agar)
    if lawn.is_done() { @refill = none }
  } else if @refills_itself and @is_quiet() {
    @end_generation()
  }
}

fn World.end_generation(edit self) {
  proved require not @is_finished() and @refill is none
  claim (@refill is none) == @is_finished()
  claim @record.number() == old @record.number() + (if @is_finished() { 0 } else { 1 })
  claim @record.last_ended().is_touched == old @record.latest.is_touched
  claim every strain: Strain {
    lying = (old @spores).count(flier => flier.strain == strain)
    wild = if @record.plan.has_wild_spores and not @is_finished() { 15 } else { 0 }
    @record.last_ended().survivors?.of(strain) == lying
      and @spores.count(flier => flier.strain == strain) == lying + wild
      and (@is_finished() or @record.latest.founders.of(strain) == lying + wild)
  }

  survivors = by_strain(strain => @spores.count(flier => flier.strain == strain))
  @record.end_generation(survivors, @ticks, @willingness)
  if not @is_finished() { @lay_lawn(by_strain(_ => @record.plan.wild_spores())) }

  // The chart would otherwise carry the old shares on past the new generation's line.
  @take_count()
}

pub fn World.can_harvest(self) -> Bool {
  @refills_itself and @refill is none and not @is_finished()
}

// The number of a strain's loose spores that have landed, or will land without drying out.
spec fn sound(fliers: [Spore], strain: Strain) -> Int {
  fliers.count(flier => flier.strain == strain and flier.will_survive)
}

// Ends the generation now. The spores are collected, and scattered afresh over a clean dish.
pub fn World.harvest(edit self) {
  spec ends = old @refills_itself and old @refill is none and not (old self).is_finished()

  // It does nothing while fresh food is off or a lawn is growing, or in a finished dish. Otherwise
  // the next generation has its lawn at once, unless the dish finishes.
  claim if not ends { identical(self, old self) }
  claim if ends {
    (@refill is none) == @is_finished()
      and @record.number() == old @record.number() + (if @is_finished() { 0 } else { 1 })
      and @record.last_ended().is_touched
  }

  // The only living cells are the survivors and any wild spores, and they're the next founders.
  claim if ends {
    @amoebas.size + @mounds.size + @slugs.size + @stalks.size == 0
  }

  claim every strain: Strain {
    if ends {
      wild = if @record.plan.has_wild_spores and not @is_finished() { 15 } else { 0 }
      @record.last_ended().survivors?.of(strain) == @living(strain) - wild
        and (@is_finished() or @record.latest.founders.of(strain) == @living(strain))
    }
  }

  // No loose spore is lost unless it was going to dry out, and the only other survivors are from
  // stalks that can stand.
  claim every strain: Strain {
    if ends {
      gained = (@record.last_ended().survivors?.of(strain) else -1) - sound(old @spores, strain)
      0 <= gained <= spore_count([], old @stalks, strain)
    }
  }

  // With wild spores off, a strain that has no living cell doesn't appear.
  claim every strain: Strain {
    if not @record.plan.has_wild_spores and (old self).living(strain) == 0 { @living(strain) == 0 }
  }

  // The cells that are washed away make no stalk and no spore.
  claim @ledger.has_only_trail_since(old @ledger)

  if not @can_harvest() { return }
  @touch()

  // With a count on each side of it, a harvest is charted as a step.
  @take_count()
  @cut_stalks()

  // Each spore drew its chance of drying out as it left its stalk.
  survivors =
    by_strain<Size>(strain => @spores.count(flier => flier.strain == strain and flier.will_survive))
  prove every strain: Strain { survivors.of(strain) <= (old self).living(strain) }

  @wash()
  @scatter(survivors)
  @end_generation()
}

// Every stalk goes, and those that can stand first let go of their spores in the usual way.
fn World.cut_stalks(edit self) {
  claim @stalks.is_empty()
  claim every strain: Strain {
    spore_count(@spores, [], strain) == spore_count(old @spores, old @stalks, strain)
  }

  claim every strain: Strain {
    0 <= sound(@spores, strain) - sound(old @spores, strain) <= spore_count([], old @stalks, strain)
  }

  for edit body in @stalks {
    invariant (old @spores).is_prefix_of(@spores)
    invariant every strain: Strain {
      spore_count(@spores, @stalks, strain) == spore_count(old @spores, old @stalks, strain)
    }

    body.cut()
    blow_on(edit body, edit @spores, edit @rng)
  }

  spec blown = @spores[old @spores.size..]
  prove identical(@spores, old @spores + blown)
  prove every strain: Strain { sound(blown, strain) <= spore_count(blown, [], strain) }

  @clear_gone_stalks()
}

// Every cell that has joined must have a fate. A mound or a slug that's washed away makes no stalk
// and no spore, so its cells are left on the trail.
fn World.wash(edit self) {
  claim @amoebas.size + @mounds.size + @slugs.size + @spores.size == 0
  claim @ledger.has_only_trail_since(old @ledger)

  stranded =
    @mounds.flat_map(heap => heap.crew.joined) + @slugs.flat_map(crawler => crawler.crew.joined)
  prove every strain: Strain {
    number_of(strain, stranded)
      == @mounds.sum(heap => number_of(strain, heap.crew.joined))
        + @slugs.sum(crawler => number_of(strain, crawler.crew.joined))
  } by {
    count_by_parts(strain, @mounds, heap => heap.crew.joined)
    count_by_parts(strain, @slugs, crawler => crawler.crew.joined)
  }

  @ledger.add_washed(stranded)
  @record.add_washed(stranded)
  @washed = proof_only(@washed + stranded)
  (@amoebas, @mounds, @slugs, @spores, @dewdrops) = ([], [], [], [], [])
  @agar = Agar()
}

proof fn count_by_parts<T: Exact>(strain: Strain, parts: [T], cells_of: fn(T) -> List<Cell>) {
  claim number_of(strain, parts.flat_map(cells_of))
    == parts.sum(part => number_of(strain, cells_of(part)))

  if parts.size > 0 { count_by_parts(strain, parts[1..], cells_of) }
}

fn World.lay_lawn(edit self, spores: ByStrain<Size>) {
  @refill = Refill(edit @rng)
  @scatter(spores)
}

fn World.scatter(edit self, spores: ByStrain<Size>) {
  claim every strain: Strain {
    @spores.count(flier => flier.strain == strain)
      == (old @spores).count(flier => flier.strain == strain) + spores.of(strain)
  }

  for strain in Strain.all {
    @spores.append(scattered(strain, spores.of(strain), edit @rng))
  }
}

// They aren't sown, since the limit on sowing would leave out the strains that come last.
fn scattered(strain: Strain, count: Size, edit rng: Rng) -> List<Spore> {
  claim every other: Strain {
    result.count(flier => flier.strain == other) == (if other == strain { count } else { 0 })
  }

  var fliers = List<Spore>()
  for _ in 0..count {
    at = dish.random_within(edit rng, dish.radius - 10)
    fliers.push(Spore { strain, at, was: at })
  }

  fliers
}

fn World.is_quiet(self) -> Bool {
  // No cell is cut short, and no spore that could still hatch or dry out is taken for a survivor.
  claim if result { @amoebas.size + @mounds.size + @slugs.size == 0 }
  claim if result {
    every flier in @spores {
      flier.flight_left <= 0 and not (@agar.food.at(field.square_at(flier.at)) > 0.5)
    }
  }

  @amoebas.is_empty()
    and @mounds.is_empty()
    and @slugs.is_empty()
    and @stalks.all(body => body.is_spent())
    and @spores.all(flier => flier.is_settled(@agar))
}

// Scatters spores over a circle. Those that miss the dish are lost.
pub fn World.sow(edit self, strain: Strain, count: Int, center: Vec2, reach: F32) {
  for _ in 0..count {
    aimed = center + dish.random_within(edit @rng, reach)
    if dish.has(aimed) and @spores.size < most_spores {
      at = spore.resting_place(aimed)
      @spores.push(Spore { strain, at, was: at })
    }
  }
}
