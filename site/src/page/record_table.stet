// The current dish's record, with a heading for each generation and a row for each strain.
import extra/data_table { Query }
import ./count_columns { Cell, count_column, strain_column }
import ./readings
import ./record_lines { Line, lines_of }

// The table has just one page, however long the dish has run.
const one_page = Query { page_size: 0xffff_ffff }

pub view RecordTable() {
  live columns = [
    strain_column(),
    count_column("willingness", "Willingness"),
    count_column("founders", "Founders"),
    count_column("fates.joined", "Joined"),
    count_column("fates.stalk", "Stalk"),
    count_column("fates.spores", "Spores"),
    count_column("fates.rotted", "(Rotted)"),
    count_column("fates.trail", "Trail"),
    count_column("survivors", "Survivors"),
  ]
  live rows = data_table.table(
    lines_of(readings.record),
    line => "{line.generation} {line.strain.name}",
    @columns,
    query: one_page,
  )

  <data_table.Table
    table={@rows}
    label="The record, by generation and strain"
    cards={false}
    follow={readings.shown_run.number}
  >
    view row(index, row) {
      if row.record.strain == :generous { <Heading line={row.record} columns={@columns.size}/> }
      <data_table.TableRow table={@rows} index={index} row={row}>
        view cell(line, field) {
          text = @rows.cell_text(line, field)
          match field {
            "willingness" => "{text}%"
            "survivors" if line.survivors is none => "…"
            else => <Cell strain={line.strain} field={field} text={text}/>
          }
        }
      </data_table.TableRow>
    }
  </data_table.Table>
}

// `line` is any one of the generation's.
view Heading(line: Line, columns: Int) {
  <tr class="generation" class.unfinished={line.survivors is none}>
    <td colspan={columns}>
      <strong>
        "Generation {line.generation}"
        if line.survivors is none { ", unfinished" }
      </strong>
      ": {line.stood} stood, {line.buckled} buckled, "
      if line.is_touched { <em>"touched"</em> } else { "untouched" }
    </td>
  </tr>
}
