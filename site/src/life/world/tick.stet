// How the dish moves on by a tick. The steps for stalks are in fruiting.stet, and the step that
// ends a generation is in generations.stet.
part of world

// With this many loose amoebas, no cell divides and no spore hatches.
const most_amoebas = 14_000

// No mound starts this near to another.
const mound_spacing: F32 = 22

pub fn World.tick(edit self) {
  claim if (old self).is_finished() { identical(self, old self) }

  // With wild spores off, a strain that has no living cell never appears.
  claim every strain: Strain {
    if not @record.plan.has_wild_spores and (old self).living_cells(strain) == 0 {
      @living_cells(strain) == 0
    }
  }

  if @is_finished() { return }
  if @ticks % history.ticks_between_counts == 0 { @take_count() }
  @ticks += 1
  @tick_amoebas()
  @start_mound()
  @tick_mounds()
  @tick_slugs()
  @tick_stalks()
  @tick_spores()
  @grow_lawn_or_end_generation()
  @tick_dew()
  @lamp.tick()
  @agar.tick()
}

fn World.take_count(edit self) { @history.add_count(Census(self)) }

fn World.tick_amoebas(edit self) {
  claim @amoebas.size <= max(old @amoebas.size, 14_000)
  claim every strain: Strain {
    if (old self).living_cells(strain) == 0 { @living_cells(strain) == 0 }
  }

  room = most_amoebas - @amoebas.size
  var born = List<Amoeba>()
  for edit cell in @amoebas {
    invariant every strain: Strain {
      if loose_amoebas(old @amoebas, strain) == 0 {
        loose_amoebas(@amoebas, strain) + loose_amoebas(born, strain) == 0
      }
    }

    cell.tick(edit @agar, edit @rng)
    if born.size < room and cell.divide(edit @rng) is some(daughter) { born.push(daughter) }
  }

  @amoebas.retain(cell => cell.reserves() > 0)
  @amoebas.append(born)
  prove every strain: Strain {
    if loose_amoebas(old @amoebas, strain) == 0 { loose_amoebas(@amoebas, strain) == 0 }
  }
}

fn World.start_mound(edit self) {
  claim every strain: Strain { @living_cells(strain) == (old self).living_cells(strain) }

  founder = @rng.choice(@amoebas) else return
  if @mounds.any(heap => (heap.at - founder.at).length() < mound_spacing) { return }
  if mound.site_near(founder, @amoebas) is some(site) { @mounds.push(Mound(site, edit @rng)) }
}

fn World.tick_mounds(edit self) {
  // No cell is lost, copied or changed in strain on its way into a mound, or on into a slug.
  claim every strain: Strain {
    @amoebas_and_cells_in_bodies(strain) == (old self).amoebas_and_cells_in_bodies(strain)
  }

  claim every strain: Strain { @living_cells(strain) == (old self).living_cells(strain) }

  for edit heap in @mounds {
    invariant every strain: Strain {
      @amoebas_and_cells_in_bodies(strain) == (old self).amoebas_and_cells_in_bodies(strain)
    }

    spec earlier = heap.crew.joined.size
    heap.gather(edit @amoebas, @willingness, edit @rng)
    @joined = proof_only(@joined + heap.crew.joined[earlier..])
    heap.tick(edit @agar, edit @rng)
  }

  if @mounds.find_where(heap => heap.is_ready()) is some(k) {
    // A mound is empty if its throng was fed before any of them could join.
    heap = @mounds.remove(k)
    if not heap.crew.aboard.is_empty() { @slugs.push(Slug(heap, edit @rng)) }
  }
}

fn World.tick_slugs(edit self) {
  // Nor is one on its way from a slug to the trail, or to a fruiting body.
  claim every strain: Strain {
    @amoebas_and_cells_in_bodies(strain) == (old self).amoebas_and_cells_in_bodies(strain)
  }

  claim every strain: Strain { @living_cells(strain) <= (old self).living_cells(strain) }

  obstacles = @slugs.map(crawler => crawler.middle())
    + @mounds.map(heap => heap.at)
    + @stalks.map(body => body.foot)
  for edit crawler in @slugs {
    invariant every strain: Strain {
      @amoebas_and_cells_in_bodies(strain) == (old self).amoebas_and_cells_in_bodies(strain)
    }

    invariant every strain: Strain {
      @slugs.sum(one => number_of(strain, one.crew.joined))
        == (old @slugs).sum(one => number_of(strain, one.crew.joined))
    }

    crawler.tick(edit @agar, @lamp, obstacles)
    if crawler.shed(edit @rng) is some(straggler) { @amoebas.push(straggler) }
  }

  if @slugs.find_where(crawler => crawler.is_ready()) is some(k) {
    body = Stalk(@slugs.remove(k), edit @rng)
    plant(body, @ticks, edit @stalks, edit @ledger, edit @record, edit @history)
  }
}

fn World.tick_spores(edit self) {
  // Unless it dries out or sleeps too long, a spore stays one, or is one amoeba of its own strain.
  claim every strain: Strain {
    @loose_cells(strain) == (old self).loose_cells(strain) - dying_spores(old @spores, strain)
  }

  claim every strain: Strain { @living_cells(strain) <= (old self).living_cells(strain) }

  // Hatching never takes the dish past its limit, and no amoeba is touched to make room.
  claim @amoebas.size <= max(old @amoebas.size, 14_000)
  claim (old @amoebas).is_prefix_of(@amoebas)

  for k in reverse 0..@spores.size {
    invariant k <= @spores.size and identical(@spores[..k], (old @spores)[..k])
    invariant every strain: Strain {
      @loose_cells(strain)
        == (old self).loose_cells(strain) - dying_spores((old @spores)[k..], strain)
    }

    prove every strain: Strain {
      dying_spores((old @spores)[k..], strain)
        == dying_spores((old @spores)[k + 1..], strain) + dying_spores([@spores[k]], strain)
    }

    @spores[k].tick()
    if @spores[k].is_lost() {
      _ = @spores.swap_remove(k)
    } else if @amoebas.size < most_amoebas and @spores[k].hatches(@agar, edit @rng) {
      hatched = @spores.swap_remove(k)
      @amoebas.push(Amoeba(hatched.strain, hatched.at, edit @rng))
    }
  }
}

fn World.tick_dew(edit self) {
  for edit drop in @dewdrops { drop.tick(edit @agar) }
  @dewdrops.retain(drop => not drop.is_dry())

  for _ in 0..dew.tries_per_tick {
    cell = @rng.choice(@amoebas) else return
    if dew.would_cut_wave(cell, @amoebas, @dewdrops) { @dewdrops.push(Dew { at: cell.at }) }
  }
}
