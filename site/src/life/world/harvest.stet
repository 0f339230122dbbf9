// A harvest, which ends a generation at once.
part of world

pub fn World.can_harvest(self) -> Bool {
  @refills_itself and @refill is none and not @is_finished()
}

// Ends the generation now. The spores are collected, and scattered afresh over a clean dish.
pub fn World.harvest(edit self) {
  spec ends = old @refills_itself and old @refill is none and not (old self).is_finished()

  // It does nothing while fresh food is off or a lawn is growing, or in a finished dish.
  claim if not ends { identical(self, old self) }
  claim if ends {
    @has_just_ended(old @record.number()) and @record.last_ended().is_touched
  }

  // The only living cells are the loose spores, which are the survivors and any wild ones.
  claim if ends {
    @amoebas.size + @mounds.size + @slugs.size + @stalks.size == 0
  }

  // No loose spore is lost unless it was going to dry out, and the only other survivors are from
  // stalks that can stand.
  claim every strain: Strain {
    if ends {
      gained =
        (@record.last_ended().survivors?.of(strain) else -1) - surviving_spores(old @spores, strain)
      0 <= gained <= lifted_spores(old @stalks, strain)
    }
  }

  // With wild spores off, a strain that has no living cell doesn't appear.
  claim every strain: Strain {
    if not @record.plan.has_wild_spores and (old self).living_cells(strain) == 0 {
      @living_cells(strain) == 0
    }
  }

  // The cells that are washed away make no stalk and no spore.
  claim @ledger.has_only_trail_since(old @ledger)

  if not @can_harvest() { return }
  @touch()

  // With a count on each side of it, a harvest is charted as a step.
  @take_count()
  @cut_stalks()

  // Each spore drew its chance of drying out as it left its stalk.
  survivors =
    by_strain<Size>(strain => @spores.count(flier => flier.strain == strain and flier.will_survive))
  prove every strain: Strain { survivors.of(strain) <= (old self).living_cells(strain) }

  @wash()
  @scatter(survivors)
  @end_generation()
}

// Every stalk goes, and those that can stand first let go of their spores in the usual way.
fn World.cut_stalks(edit self) {
  claim @stalks.is_empty()
  claim every strain: Strain {
    loose_spores(@spores, strain) == loose_and_lifted_spores(old @spores, old @stalks, strain)
  }

  claim every strain: Strain {
    0
      <= surviving_spores(@spores, strain) - surviving_spores(old @spores, strain)
      <= lifted_spores(old @stalks, strain)
  }

  for edit body in @stalks {
    invariant (old @spores).is_prefix_of(@spores)
    invariant every strain: Strain {
      loose_and_lifted_spores(@spores, @stalks, strain)
        == loose_and_lifted_spores(old @spores, old @stalks, strain)
    }

    body.cut()
    blow_on(edit body, edit @spores, edit @rng)
  }

  spec blown = @spores[old @spores.size..]
  prove identical(@spores, old @spores + blown)
  prove every strain: Strain {
    surviving_spores(blown, strain) <= loose_spores(blown, strain)
  }

  @clear_gone_stalks()
}

// Every cell that has joined must have a fate. A mound or a slug that's washed away makes no stalk
// and no spore, so its cells are left on the trail.
fn World.wash(edit self) {
  claim @amoebas.size + @mounds.size + @slugs.size + @spores.size == 0
  claim @ledger.has_only_trail_since(old @ledger)

  stranded =
    @mounds.flat_map(heap => heap.crew.joined) + @slugs.flat_map(crawler => crawler.crew.joined)
  prove every strain: Strain {
    number_of(strain, stranded) == joined_cells(@mounds, @slugs, strain)
  } by {
    count_by_parts(strain, @mounds, heap => heap.crew.joined)
    count_by_parts(strain, @slugs, crawler => crawler.crew.joined)
  }

  @ledger.add_washed(stranded)
  @record.add_washed(stranded)
  @washed = proof_only(@washed + stranded)
  (@amoebas, @mounds, @slugs, @spores, @dewdrops) = ([], [], [], [], [])
  @agar = Agar()
}
