// A record as lines, with one for each strain in each generation. The notebook's table and the
// saved file are both made from these.
import fields
import ../rules/ledger { Fates }
import ../rules/record { Record }
import ../rules/strains { Percent, Strain }

// It has no `survivors` until its generation has ended. The last three fields are about the whole
// generation, and so are the same in each of its lines.
pub data Line {
  generation: Int,
  strain: Strain,
  willingness: Percent,
  founders: Int,
  fates: Fates,
  survivors: Int?,
  stood: Int,
  buckled: Int,
  is_touched: Bool,
}

pub Line is fields.Fields

pub fn lines_of(kept: Record) -> List<Line> {
  var lines = List<Line>()
  for k, one in kept.generations() {
    for strain in Strain.all {
      lines.push(Line {
        generation: k + 1,
        strain,
        willingness: one.willingness.of(strain),
        founders: one.founders.of(strain),
        fates: one.fates.of(strain),
        survivors: one.survivors.map(counts => counts.of(strain)),
        stood: one.stood,
        buckled: one.buckled,
        is_touched: one.is_touched,
      })
    }
  }

  lines
}
