// What has become of each strain's cells that joined, over all of the current dish's generations.
import fields
import extra/data_table
import ../rules/ledger { Fates }
import ../rules/strains { Strain }
import ./count_columns { Cell, count_column, strain_column }
import ./readings

data Row { strain: Strain, fates: Fates }
Row is fields.Fields

pub view FateTable() {
  live columns = [
    strain_column(),
    count_column("fates.joined", "Joined"),
    count_column("fates.stalk", "= Stalk"),
    count_column("fates.spores", "+ Spores"),
    count_column("fates.rotted", "(of which Rotted)"),
    count_column("fates.trail", "+ Trail"),
  ]
  live rows = data_table.table(
    Strain.all.map(strain => Row { strain, fates: readings.fates.of(strain) }),
    row => row.strain.name,
    @columns,
  )

  <section class="fates">
    <h2>"Fates of the cells that joined"</h2>
    <data_table.Table table={@rows} label="Fates by strain" cards={false}>
      view cell(row, field) {
        <Cell strain={row.strain} field={field} text={@rows.cell_text(row, field)}/>
      }
    </data_table.Table>
    <p class="footnote">
      "Rotted is the part of Spores whose stalks buckled, so they never left. "
      "The cells of a mound or a slug that a harvest washed away count as Trail."
    </p>
  </section>
}
