// How a generation ends, and how the next one's lawn is laid.
part of world

// Whether the generation with this number has just ended, by itself or by a harvest. The next one
// has its lawn at once, unless the dish has finished. The loose spores are the survivors and any
// wild spores that came with that lawn, and they're the next one's founders.
spec fn World.has_just_ended(self, number: Int) -> Bool {
  wild = if @record.plan.has_wild_spores and not @is_finished() { 15 } else { 0 }
  (@refill is none) == @is_finished()
    and @record.number() == number + (if @is_finished() { 0 } else { 1 })
    and (every strain: Strain {
      @record.last_ended().survivors?.of(strain) == loose_spores(@spores, strain) - wild
        and (@is_finished() or @record.latest.founders.of(strain) == loose_spores(@spores, strain))
    })
}

// Whether the last generation's survivors are just these spores.
spec fn World.was_survived_by(self, fliers: [Spore]) -> Bool {
  every strain: Strain {
    @record.last_ended().survivors?.of(strain) == loose_spores(fliers, strain)
  }
}

fn World.grow_lawn_or_end_generation(edit self) {
  proved require not @is_finished()
  spec ends = old @refills_itself and old @refill is none and (old self).is_quiet()

  // A generation ends just when all is still and fresh food is on. Its survivors are the spores
  // that were lying there, and no amoeba is left over to be a founder.
  claim if not ends { identical(@record, old @record) }
  claim if ends {
    @has_just_ended(old @record.number()) and @was_survived_by(old @spores) and @amoebas.is_empty()
  }

  // No strain is favored, and no lawn goes without, however many spores the dish already has.
  claim every strain: Strain {
    is_fresh = old @refill is none and @refill is not none
    wild = if is_fresh and @record.plan.has_wild_spores { 15 } else { 0 }
    @loose_cells(strain) == (old self).loose_cells(strain) + wild
  }

  if edit @refill is some(lawn) {
    lawn.tick(edit @agar)
    if lawn.is_done() { @refill = none }
  } else if @refills_itself and @is_quiet() {
    @end_generation()
  }
}

fn World.is_quiet(self) -> Bool {
  // No cell is cut short, and no spore that could still hatch or dry out is taken for a survivor.
  claim if result { @amoebas.size + @mounds.size + @slugs.size == 0 }
  claim if result {
    every flier in @spores {
      flier.flight_left <= 0 and not (@agar.food.at(field.square_at(flier.at)) > 0.5)
    }
  }

  @amoebas.is_empty()
    and @mounds.is_empty()
    and @slugs.is_empty()
    and @stalks.all(body => body.is_spent())
    and @spores.all(flier => flier.is_settled(@agar))
}

// The dish gets a fresh lawn, unless it has finished. A few wild spores of each strain may come
// with it, so that none is gone for good.
fn World.end_generation(edit self) {
  proved require not @is_finished() and @refill is none
  claim @has_just_ended(old @record.number()) and @was_survived_by(old @spores)
  claim @record.last_ended().is_touched == old @record.latest.is_touched

  survivors = by_strain(strain => @spores.count(flier => flier.strain == strain))
  @record.end_generation(survivors, @ticks, @willingness)
  if not @is_finished() { @lay_lawn(by_strain(_ => @record.plan.wild_spores())) }

  // The chart would otherwise carry the old shares on past the new generation's line.
  @take_count()
}

fn World.lay_lawn(edit self, spores: ByStrain<Size>) {
  @refill = Refill(edit @rng)
  @scatter(spores)
}
