// The counts that the claims are stated in. Only the proofs use them.
part of world

// The number of a strain's cells that are alive, leaving out the spores of a stalk that can't
// stand.
pub spec fn World.living(self, strain: Strain) -> Int {
  claim result >= 0

  @amoebas.count(cell => cell.strain == strain)
    + @mounds.sum(heap => number_of(strain, heap.crew.aboard))
    + @slugs.sum(crawler => number_of(strain, crawler.crew.aboard))
    + spore_count(@spores, @stalks, strain)
}

// The number of a strain's cells that are loose or in a mound, a slug or a fruiting body.
spec fn World.head_count(self, strain: Strain) -> Int {
  @amoebas.count(cell => cell.strain == strain)
    + @mounds.sum(heap => number_of(strain, heap.crew.aboard))
    + @slugs.sum(crawler => number_of(strain, crawler.crew.aboard))
    + fated(@stalks, strain, :stalk)
    + fated(@stalks, strain, :spore)
}

spec fn World.single_cells(self, strain: Strain) -> Int {
  @spores.count(flier => flier.strain == strain) + @amoebas.count(cell => cell.strain == strain)
}

// The number of a strain's spores that are loose, or on a stalk that can stand.
spec fn spore_count(fliers: [Spore], bodies: [Stalk], strain: Strain) -> Int {
  fliers.count(flier => flier.strain == strain)
    + bodies.sum(body => number_of(strain, body.spores_to_come()))
}

// The number of a strain's loose spores that have landed, or will land without drying out.
spec fn sound(fliers: [Spore], strain: Strain) -> Int {
  fliers.count(flier => flier.strain == strain and flier.will_survive)
}

spec fn dying(fliers: [Spore], strain: Strain) -> Int {
  fliers.count(flier => flier.strain == strain and flier.is_about_to_die())
}

// The number of a strain's cells that met this fate, in the slugs that made these bodies.
spec fn fated(bodies: [Stalk], strain: Strain, fate: Fate) -> Int {
  bodies.sum(body => body.outcome.total(strain, fate))
}

// The number of a strain's spores in those of these bodies that can't stand.
spec fn doomed(bodies: [Stalk], strain: Strain) -> Int {
  bodies.sum(body => if body.outcome.can_stand() { 0 } else { body.outcome.total(strain, :spore) })
}

proof fn count_by_parts<T: Exact>(strain: Strain, parts: [T], cells_of: fn(T) -> List<Cell>) {
  claim number_of(strain, parts.flat_map(cells_of))
    == parts.sum(part => number_of(strain, cells_of(part)))

  if parts.size > 0 { count_by_parts(strain, parts[1..], cells_of) }
}
