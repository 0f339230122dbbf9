// Every generation that has ended since the page opened, and the file that Save makes of them.
import csv
import ../rules/record { Record }
import ../rules/strains { Strain }
import ./run { Run }

const header = "run,dish,wild,generation,strain,willingness,founders,joined,stalk,spores,rotted,trail,survivors,stood,buckled,touched"

// The runs are in the order that they began, by their numbers. The opening dish and New dish aren't
// experiments.
pub type Logbook {
  runs: Map<Int, (Run, Record)> = Map(),
  pub readonly has_unsaved_experiment: Bool = false,
}

pub fn Logbook.new() -> Logbook { Logbook {} }
pub fn Logbook.is_empty(self) -> Bool { @runs.is_empty() }

// Call this whenever one of a run's generations ends.
pub fn Logbook.keep(edit self, source: Run, kept: Record) {
  @runs[source.number] = (source, kept)
  if source.setup is :experiment(_) { @has_unsaved_experiment = true }
}

pub fn Logbook.mark_saved(edit self) { @has_unsaved_experiment = false }

pub fn Logbook.as_csv(self) -> Text {
  var out = csv.Writer.for_people(',', line_ending: :lf)
  for name in header.split(',') { out.write_cell(name) }
  for _, (source, kept) in @runs {
    for k, one in kept.generations() {
      survivors = one.survivors else continue
      for strain in Strain.all {
        fates = one.fates.of(strain)
        out.write_row([
          "{source.number}",
          "{source.setup.dish()}",
          yes_or_no(kept.plan.has_wild_spores),
          "{k + 1}",
          strain.label,
          "{one.willingness.of(strain)}",
          "{one.founders.of(strain)}",
          "{fates.joined}",
          "{fates.stalk}",
          "{fates.spores}",
          "{fates.rotted}",
          "{fates.trail}",
          "{survivors.of(strain)}",
          "{one.stood}",
          "{one.buckled}",
          yes_or_no(one.is_touched),
        ])
      }
    }
  }

  out.take_text()
}

fn yes_or_no(is_so: Bool) -> Text {
  if is_so { "yes" } else { "no" }
}
