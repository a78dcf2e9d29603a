// The log of every breakage. Its filters are in the address, so an inspector can keep a link.
import browser
import icons { Icon }
import time
import extra/data_table { DataTable, FilterOption, Query }
import ../../share/findings { Status }
import ../../src/log { LogRow, Period }
import ../../src/machines { ListedMachine }
import ./entry_card { StatusBadge }
import ./layout { Shell }
import ./words

view LogScreen(
  edit first: time.Date? = none,
  edit last: time.Date? = none,
  edit search: Text = "",
  edit filter: Text = "",
  edit sort: Text = "",
  edit page: Int = 1,
  edit page_size: Int = 25,
) at "/log" in Shell {
  live found = await Server.log.page(
    Period { first: @first, last: @last },
    Query { search: @search, filter: @filter, sort: @sort, page: @page, page_size: @page_size },
  )
  live all_machines = await Server.machines.list()
  live query = Query {
    search: @search,
    filter: @filter,
    sort: @sort,
    page: @page,
    page_size: @page_size,
  }

  live shown_columns = columns(@all_machines)
  live table = data_table.table(
    @found.rows,
    row => "{row.number}",
    @shown_columns,
    @query,
    default_sort: "-number",
    server_total: @found.total,
    is_loading: @found.query != @query,
    on.query: (@search, @filter, @sort, @page, @page_size) = value.parts(),
  )
  live empty = if @first is none and @last is none {
    "No breakage has been recorded."
  } else {
    "No breakage was recorded between those dates."
  }

  action download() {
    skip if running

    text = await Server.log.spreadsheet(Period { first: @first, last: @last }, @query)
    Files.download(File([text], "broken-needle-log.csv"))
  }

  <title>"Log"</title>
  <header>
    <hgroup>
      <h1>"Broken needle log"</h1>
      <p>"Entries are numbered in order, and nobody can delete one. Times are Cambodia's."</p>
    </hgroup>
    <button disabled={download.running} on.click={download()}>
      <Icon name={icons.download}/>"Download a spreadsheet"
    </button>
  </header>
  <DataTable table={@table} label="Breakages" empty={@empty}>
    view filters() {
      <div class="period">
        <label class="day">
          "From" <input type="date" value={edit @first} on.change={@page = 1}/>
        </label>
        <label class="day">
          "To" <input type="date" value={edit @last} on.change={@page = 1}/>
        </label>
      </div>
    }
    view cell(row, field) { <Cell row={row} field={field}/> }
  </DataTable>
}

fn columns(machines: [ListedMachine]) -> List<data_table.Column> {
  codes = machines.map(machine => FilterOption { value: machine.code, label: machine.code })
  statuses = Status.all.map(status => FilterOption { value: status.name, label: status.label })
  [
    data_table.column("bundle", "Bundle"),
    data_table.column("number", "No."),
    data_table.column("at", "Recorded", sortable: false),
    data_table.column("machine", "Machine", options: codes),
    data_table.column("missing", "Missing"),
    data_table.column(
      "status",
      "Status",
      sortable: false,
      options: statuses,
      cell_class: "card-top",
    ),
  ]
}

view Cell(row: LogRow, field: Text) {
  match field {
    "bundle" => <span>
      <a class="row-link" href="/bundles/{row.bundle}">{row.bundle}</a>
      if not row.nearby.is_empty() {
        <small class="under nearby">
          "Nearby:"
          for code in row.nearby { " " <a href="/bundles/{code}">{code}</a> }
        </small>
      }
    </span>
    "number" => "{row.number}"
    "at" => <span>
      {words.date_time(row.at)} <small class="under clerk">{row.clerk.label()}</small>
    </span>
    "machine" => <span>
      <span class="machine">{row.machine}</span> <small class="under">
        "{row.line} · {row.needle}"
      </small>
    </span>
    "missing" => "{row.missing} mm"
    else => <StatusBadge status={row.status}/>
  }
}
