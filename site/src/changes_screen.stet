// The log of changes to the equipment and to people's access.
import extra/data_table { DataTable }
import ../../src/changes
import ./layout { Shell }
import ./words

view ChangesScreen() at "/changes" in Shell {
  live changes = await Server.changes.list()
  live columns = [
    data_table.column("what", "Change", sortable: false, cell_class: "wrap"),
    data_table.column("who", "By", filter: true),
    data_table.column("at", "When", searchable: false),
    data_table.column("number", "No.", cell_class: "wide-only", searchable: false),
  ]
  live table =
    data_table.table(@changes, change => "{change.number}", @columns, default_sort: "-number")

  <title>"Changes"</title>
  <header>
    <hgroup>
      <h1>"Changes"</h1>
      <p>
        "Every change to the equipment, the tolerance and people's access. Nobody can edit this."
      </p>
    </hgroup>
  </header>
  <DataTable table={@table} label="Changes" empty="Nothing has been changed yet.">
    view cell(change, field) {
      match field {
        "what" => {
          <span class="change">{change.what}</span>
          if change.loosens_a_check { " " <span class="badge warning">"Less strict"</span> }
        }
        "at" => "{words.date_time(change.at)}"
        else => "{@table.cell_text(change, field)}"
      }
    }
  </DataTable>
}
