// The columns and cells that the table of fates and the record have in common.
import extra/data_table { Column }
import ../rules/strains { Strain }

pub fn strain_column() -> Column { data_table.column("strain", "Strain", sortable: false) }

pub fn count_column(field: Str, label: Str) -> Column {
  data_table.column(field, label, sortable: false, numeric: true)
}

// Rotted is in parentheses, since it's a part of Spores and not a fate of its own.
pub view Cell(strain: Strain, field: Str, text: Str) {
  match field {
    "strain" => <span class="strain-{strain.name}">{strain.label}</span>
    "fates.rotted" => <span class="muted">"({text})"</span>
    else => "{text}"
  }
}
