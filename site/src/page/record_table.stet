// The current dish's record, with a heading for each generation and a row for each strain.
import fields
import extra/data_table { Query }
import ../rules/record { Generation, Record }
import ../rules/strains { Strain }
import ./readings

// The table has just one page, however long the dish has run.
const one_page = Query { page_size: 0xffff_ffff }

data Row {
  generation: Int,
  strain: Strain,
  willingness: Int,
  founders: Int,
  joined: Int,
  stalk: Int,
  spores: Int,
  rotted: Int,
  trail: Int,
  survivors: Int?,
}

Row is fields.Fields

fn rows_of(kept: Record) -> List<Row> {
  var rows = List<Row>()
  for k, one in kept.generations() {
    for strain in Strain.all {
      fates = one.fates.of(strain)
      rows.push(Row {
        generation: k + 1,
        strain,
        willingness: one.willingness.of(strain),
        founders: one.founders.of(strain),
        joined: fates.joined,
        stalk: fates.stalk,
        spores: fates.spores,
        rotted: fates.rotted,
        trail: fates.trail,
        survivors: one.survivors.map(counts => counts.of(strain)),
      })
    }
  }

  rows
}

fn count_column(field: Str, label: Str) -> data_table.Column {
  data_table.column(field, label, sortable: false, numeric: true)
}

pub view RecordTable() {
  live columns = [
    data_table.column("strain", "Strain", sortable: false),
    count_column("willingness", "Willingness"),
    count_column("founders", "Founders"),
    count_column("joined", "Joined"),
    count_column("stalk", "Stalk"),
    count_column("spores", "Spores"),
    count_column("rotted", "(Rotted)"),
    count_column("trail", "Trail"),
    count_column("survivors", "Survivors"),
  ]
  live generations = readings.record.generations()
  live rows = data_table.table(
    rows_of(readings.record),
    row => "{row.generation} {row.strain.name}",
    @columns,
    query: one_page,
  )

  <data_table.Table
    table={@rows}
    label="The record, by generation and strain"
    cards={false}
    follow={readings.shown_run.number}
  >
    view row(index, row) {
      number = row.record.generation
      if row.record.strain == :generous and @generations.get(number - 1) is some(one) {
        <Heading number={number} one={one} columns={@columns.size}/>
      }
      <data_table.TableRow table={@rows} index={index} row={row}>
        view cell(counts, field) {
          text = @rows.cell_text(counts, field)
          match field {
            "strain" => <span class="strain-{counts.strain.name}">{counts.strain.label}</span>
            "willingness" => "{text}%"
            "rotted" => <span class="muted">"({text})"</span>
            "survivors" if counts.survivors is none => "…"
            else => "{text}"
          }
        }
      </data_table.TableRow>
    }
  </data_table.Table>
}

view Heading(number: Int, one: Generation, columns: Int) {
  <tr class="generation" class.unfinished={one.survivors is none}>
    <td colspan={columns}>
      <strong>
        "Generation {number}"
        if one.survivors is none { ", unfinished" }
      </strong>
      ": {one.stood} stood, {one.buckled} buckled, "
      if one.is_touched { <em>"touched"</em> } else { "untouched" }
    </td>
  </tr>
}
