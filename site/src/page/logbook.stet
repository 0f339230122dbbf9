// Every generation that has ended since the page opened, and the file that Save makes of them.
import csv
import ../rules/record { Record }
import ./record_lines { Line, lines_of }
import ./run { Run }

// The runs are in the order that they began, by their numbers. The opening dish and New dish aren't
// experiments.
pub type Logbook {
  runs: Map<Int, (Run, Record)> = Map(),
  pub readonly has_unsaved_experiment: Bool = false,
}

pub fn Logbook.new() -> Logbook { Logbook {} }
pub fn Logbook.is_empty(self) -> Bool { @runs.is_empty() }

// Call this whenever one of a run's generations ends.
pub fn Logbook.keep(edit self, source: Run, kept: Record) {
  @runs[source.number] = (source, kept)
  if source.setup is :experiment(_) { @has_unsaved_experiment = true }
}

pub fn Logbook.mark_saved(edit self) { @has_unsaved_experiment = false }

pub fn Logbook.as_csv(self) -> Text {
  var out = csv.Writer.for_people(',', line_ending: :lf)
  out.write_row(Column.all.map(column => column.name))
  for _, (source, kept) in @runs {
    for line in lines_of(kept) {
      if line.survivors is none { continue }
      out.write_row(Column.all.map(column => cell(column, source, kept, line)))
    }
  }

  out.take_text()
}

// The file's columns, in order. Their names are its header.
type Column =
  | run
  | dish
  | wild
  | generation
  | strain
  | willingness
  | founders
  | joined
  | stalk
  | spores
  | rotted
  | trail
  | survivors
  | stood
  | buckled
  | touched

fn cell(column: Column, source: Run, kept: Record, line: Line) -> Text {
  match column {
    :run => "{source.number}"
    :dish => "{source.setup.dish()}"
    :wild => yes_or_no(kept.plan.has_wild_spores)
    :generation => "{line.generation}"
    :strain => line.strain.label
    :willingness => "{line.willingness}"
    :founders => "{line.founders}"
    :joined => "{line.fates.joined}"
    :stalk => "{line.fates.stalk}"
    :spores => "{line.fates.spores}"
    :rotted => "{line.fates.rotted}"
    :trail => "{line.fates.trail}"
    :survivors => "{line.survivors else panic("only ended generations are saved")}"
    :stood => "{line.stood}"
    :buckled => "{line.buckled}"
    :touched => yes_or_no(line.is_touched)
  }
}

fn yes_or_no(is_so: Bool) -> Text {
  if is_so { "yes" } else { "no" }
}
