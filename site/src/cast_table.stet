// A production's sheets, one to a row.
import locale
import extra/data_table { DataTable, FilterOption }
import ../../share/measures { Measure }
import ../../src/cast { CastRow, Stage }

table label(stage: Stage) -> Str {
  :to_check   => "To check"
  :not_sent   => "Not sent yet"
  :with_actor => "With the actor"
  :has_blanks => "Has blanks"
  :ready      => "Ready to cut"
}

table tone(stage: Stage) -> Literal {
  :to_check   => "primary"
  :not_sent   => "danger"
  :with_actor => "warning"
  :has_blanks => "muted"
  :ready      => "success"
}

pub view CastTable(rows: List<CastRow>) {
  live stages = Stage.all.map(stage => FilterOption { value: stage.name, label: label(stage) })
  live columns = [
    data_table.column("name", "Actor"),
    data_table.column("part", "Part"),
    data_table.column("stage", "Sheet", options: @stages, searchable: false),
    data_table.column("circled", "Circled", searchable: false),
    data_table.column("sent_back", "Sent back", searchable: false),
    data_table.column("accepted", "Accepted", searchable: false),
    data_table.column("flagged", "Garments flagged", searchable: false),
    data_table.column("last_figure_at", "Last figure", cell_class: "wide-only", searchable: false),
  ]
  live table = data_table.table(rows, row => row.id, @columns, default_sort: "name")

  <DataTable
    table={@table}
    label="Sheets"
    empty="No sheets have come in yet. Paste the cast, or send them the form's link."
  >
    view cell(row, field) {
      match field {
        "name" => {
          <a class="row-link" href="/wardrobe/sheets/{row.id}">{row.name}</a>
          if row.has_namesake { " " <span class="badge warning">"Sent twice?"</span> }
        }
        "stage" => <span class="status {tone(row.stage)}">{label(row.stage)}</span>
        "circled" => <span class.circled={row.circled > 0}>"{row.circled}"</span>
        "flagged" if row.flagged > 0 => <span class="badge danger">"{row.flagged} flagged"</span>
        "accepted" => "{row.accepted} of {Measure.all.size}"
        "last_figure_at" => if row.last_figure_at is some(at) { {locale.moment_date(at)} }
        else => "{@table.cell_text(row, field)}"
      }
    }
  </DataTable>
}
