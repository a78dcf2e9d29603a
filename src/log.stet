// The Log screen: every breakage, which inspectors search a page at a time.
import calls
import fields
import text_search
import time
import extra/data_table { Query, ServerPage }
import server/backend { Now, User }
import ../share/findings { Status }
import ../share/lengths { Mm }
import ../share/typing
import ../share/who { Who }
import ./breakage { Breakage }
import ./sheet
import ./showing { entry_of }
import ./spacing
import ./state { State, Viewer }

// Both days are included, and none leaves that end open.
pub data Period { first: time.Date? = none, last: time.Date? = none }

pub data LogRow {
  key number: Int,
  at: Moment,
  bundle: Text,
  nearby: List<Text>,
  machine: Text,
  line: Text,
  needle: Text,
  missing: Mm,
  status: Status,
  clerk: Who,
}

pub LogRow is fields.Fields

export query page(
  user: User,
  db: State,
  now: Now,
  period: Period,
  query: Query,
) -> ServerPage<LogRow> {
  query.page_of(matching_rows(db, db.viewer(user, now), period, query))
}

// The text of a CSV file, with every row that matches and not just one page of them.
export query spreadsheet(user: User, db: State, now: Now, period: Period, query: Query) -> Text {
  viewer = db.viewer(user, now)
  numbers = matching_rows(db, viewer, period, query).map(row => row.number)
  sheet.write(numbers, number => entry_of(db, viewer, number, db.breakage(viewer, number)))
}

// This has room for thousands of machines. Reading a filter or an order of a megabyte would time
// out.
const max_choices_size = 64_000

fn matching_rows(db: State, viewer: Viewer, period: Period, query: Query) -> List<LogRow> {
  if query.filter.size + query.sort.size > max_choices_size {
    fail calls.invalid("Choose fewer machines.")
  }

  var rows = db.breakages_between(viewer, period.first else earliest, period.last else latest)
    .map(((number, saved)) => row_of(db, viewer, number, saved))

  statuses = Set.of(query.filter_values("status"))
  if not statuses.is_empty() { rows.retain(row => statuses.has(row.status.name)) }
  machines = Set.of(query.filter_values("machine"))
  if not machines.is_empty() { rows.retain(row => machines.has(row.machine)) }
  if not query.search.is_blank() { keep_matches(edit rows, query) }
  sort(edit rows, query.order("-number"))
  rows
}

const earliest = time.Date { year: 0, month: 1, day: 1 }
const latest = time.Date { year: 9999, month: 12, day: 31 }

fn row_of(db: State, viewer: Viewer, number: Int, saved: Breakage) -> LogRow {
  LogRow {
    number,
    at: saved.recorded.at,
    bundle: saved.bundles[0].code,
    nearby: saved.bundles[1..].map(bundle => bundle.code),
    machine: saved.machine,
    line: saved.line,
    needle: saved.needle.name,
    missing: saved.tally().missing(),
    status: saved.status(),
    clerk: db.who_is(viewer, saved.recorded.user_id),
  }
}

// The search is one phrase, since as separate words "Line A" would match nearly everything.
fn keep_matches(edit rows: List<LogRow>, query: Query) {
  phrase = folded(query.search)
  code = typing.tidy_code(query.search) else spacing.removed_from(query.search)

  // Otherwise a search for 2 would find every entry by account no. 2.
  wants_number = phrase.has('(')
  rows.retain(row => {
    clerk = if wants_number { row.clerk.label() } else { row.clerk.name }
    row.bundle.contains(code)
      or row.nearby.any(bundle => bundle.contains(code))
      or row.machine.contains(code)
      or [row.line[..], row.needle[..], clerk[..]].any(name => folded(name).contains(phrase))
  })
}

fn folded(text: Str) -> Text { text_search.fold(spacing.removed_from(text)) }

fn sort(edit rows: List<LogRow>, order: data_table.Sort) {
  match order.field {
    "bundle" => rows.sort_by(row => (row.bundle[..], row.number))
    "machine" => rows.sort_by(row => (row.machine[..], row.number))
    "missing" => rows.sort_by(row => (row.missing, row.number))
    else => rows.sort_by(row => row.number)
  }

  if order.is_descending { rows.reverse() }
}
