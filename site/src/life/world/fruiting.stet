// A stalk's time in the dish: it's planted and counted, lets go of its spores, and is cleared away.
part of world

// It takes just these parts of a World, whose claims don't hold while a slug is becoming a stalk.
fn plant(
  take body: Stalk,
  tick: Int,
  edit stalks: List<Stalk>,
  edit book: Ledger,
  edit record: Record,
  edit past: History,
) {
  claim every strain: Strain {
    every fate: Fate {
      added = body.outcome.total(strain, fate)
      cells_with_fate(stalks, strain, fate) == cells_with_fate(old stalks, strain, fate) + added
        and book.total(strain, fate) == (old book).total(strain, fate) + added
    }
  }

  claim every strain: Strain {
    book.of(strain).joined == (old book).of(strain).joined + number_of(strain, body.outcome.joined)
  }

  claim every strain: Strain {
    added = rotted_spores([body], strain)
    rotted_spores(stalks, strain) == rotted_spores(old stalks, strain) + added
      and book.of(strain).rotted == (old book).of(strain).rotted + added
  }

  claim every strain: Strain {
    if (old record).sums_to((old book).of(strain), strain) {
      record.sums_to(book.of(strain), strain)
    }
  }

  claim every strain: Strain {
    lifted_spores(stalks, strain)
      <= lifted_spores(old stalks, strain) + body.outcome.total(strain, :spore)
  }

  book.add_fruiting(body.outcome)
  record.add_fruiting(body.outcome)
  past.add_fruiting(tick, body.outcome)
  prove every strain: Strain {
    number_of(strain, body.spores_to_come()) <= body.outcome.total(strain, :spore)
  }

  stalks.push(body)

  // Those lower in the picture are nearer to the viewer, and are drawn last.
  stalks.sort_by(other => other.foot.y)
}

fn World.tick_stalks(edit self) {
  claim every strain: Strain { @living_cells(strain) == (old self).living_cells(strain) }

  // Each cell that leaves a stalk is one spore on the wind, of its own strain.
  claim every strain: Strain {
    loose_and_lifted_spores(@spores, @stalks, strain)
      == loose_and_lifted_spores(old @spores, old @stalks, strain)
  }

  for edit body in @stalks {
    invariant every strain: Strain {
      loose_and_lifted_spores(@spores, @stalks, strain)
        == loose_and_lifted_spores(old @spores, old @stalks, strain)
    }

    body.tick()
    blow_on(edit body, edit @spores, edit @rng)
  }

  @clear_gone_stalks()
}

fn blow_on(edit body: Stalk, edit fliers: List<Spore>, edit rng: Rng) {
  claim body.outcome == old body.outcome
  claim if body.is_gone() { body.spores_to_come().is_empty() }
  claim every strain: Strain {
    loose_and_lifted_spores(fliers, [body], strain)
      == loose_and_lifted_spores(old fliers, [old body], strain)
  }

  // The air under the lid circles the dish, and drifts toward its middle.
  wind = (body.foot.perpendicular() - body.foot) / 220
  while body.release(wind, edit rng) is some(flier) {
    invariant every strain: Strain {
      loose_and_lifted_spores(fliers, [body], strain)
        == loose_and_lifted_spores(old fliers, [old body], strain)
    }

    fliers.push(flier)
  }
}

fn World.clear_gone_stalks(edit self) {
  proved require every body in @stalks { not body.is_gone() or body.spores_to_come().is_empty() }
  claim every strain: Strain {
    loose_and_lifted_spores(@spores, @stalks, strain)
      == loose_and_lifted_spores(old @spores, old @stalks, strain)
  }

  prove every strain: Strain {
    every fate: Fate {
      cells_with_fate(@stalks, strain, fate)
        == cells_with_fate(@stalks.filter(body => body.is_gone()), strain, fate)
          + cells_with_fate(@stalks.filter(body => not body.is_gone()), strain, fate)
    }
  } by {
    filter_sum(@stalks, body => body.is_gone(), body => body.outcome.total(strain, fate))
  }

  @gone_stalks = proof_only(@gone_stalks + @stalks.filter(body => body.is_gone()))
  @stalks.retain(body => not body.is_gone())
}
