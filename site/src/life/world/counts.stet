// The counts that the claims are stated in, each of one strain's cells. Only the proofs use them,
// and the code does its own counting.
//
// A cell is either loose, as an amoeba or a spore, or in a body: a mound, a slug or a stalk.
part of world

spec fn loose_amoebas(cells: [Amoeba], strain: Strain) -> Int {
  cells.count(cell => cell.strain == strain)
}

// Those that have landed, and those that are in the air.
spec fn loose_spores(fliers: [Spore], strain: Strain) -> Int {
  fliers.count(flier => flier.strain == strain)
}

// The loose spores that have landed, or will land without drying out.
spec fn surviving_spores(fliers: [Spore], strain: Strain) -> Int {
  fliers.count(flier => flier.strain == strain and flier.will_survive)
}

// The loose spores whose next tick is their last.
spec fn dying_spores(fliers: [Spore], strain: Strain) -> Int {
  fliers.count(flier => flier.strain == strain and flier.is_about_to_die())
}

// The spores that are still on those of these stalks that can stand.
spec fn lifted_spores(bodies: [Stalk], strain: Strain) -> Int {
  bodies.sum(body => number_of(strain, body.spores_to_come()))
}

// The spores of those of these stalks that can't stand.
spec fn rotted_spores(bodies: [Stalk], strain: Strain) -> Int {
  bodies.sum(body => if body.outcome.can_stand() { 0 } else { body.outcome.total(strain, :spore) })
}

// The cells that met this fate, in the slugs that made these stalks.
spec fn cells_with_fate(bodies: [Stalk], strain: Strain, fate: Fate) -> Int {
  bodies.sum(body => body.outcome.total(strain, fate))
}

// The cells that have joined these mounds and slugs, whether they're aboard or on the trail.
spec fn joined_cells(heaps: [Mound], crawlers: [Slug], strain: Strain) -> Int {
  heaps.sum(heap => number_of(strain, heap.crew.joined))
    + crawlers.sum(crawler => number_of(strain, crawler.crew.joined))
}

spec fn loose_and_lifted_spores(fliers: [Spore], bodies: [Stalk], strain: Strain) -> Int {
  loose_spores(fliers, strain) + lifted_spores(bodies, strain)
}

spec fn World.loose_cells(self, strain: Strain) -> Int {
  loose_amoebas(@amoebas, strain) + loose_spores(@spores, strain)
}

spec fn World.cells_in_mounds_and_slugs(self, strain: Strain) -> Int {
  @mounds.sum(heap => number_of(strain, heap.crew.aboard))
    + @slugs.sum(crawler => number_of(strain, crawler.crew.aboard))
}

// Every cell that could still have offspring, which leaves out stalk cells and rotted spores.
pub spec fn World.living_cells(self, strain: Strain) -> Int {
  claim result >= 0

  @loose_cells(strain) + @cells_in_mounds_and_slugs(strain) + lifted_spores(@stalks, strain)
}

// This counts a stalk as it was when it fruited, with its dead cells and all of its spores. So
// passing a cell on from the agar to a stalk doesn't change it.
spec fn World.amoebas_and_cells_in_bodies(self, strain: Strain) -> Int {
  loose_amoebas(@amoebas, strain)
    + @cells_in_mounds_and_slugs(strain)
    + cells_with_fate(@stalks, strain, :stalk)
    + cells_with_fate(@stalks, strain, :spore)
}

proof fn count_by_parts<T: Exact>(strain: Strain, parts: [T], cells_of: fn(T) -> List<Cell>) {
  claim number_of(strain, parts.flat_map(cells_of))
    == parts.sum(part => number_of(strain, cells_of(part)))

  if parts.size > 0 { count_by_parts(strain, parts[1..], cells_of) }
}
