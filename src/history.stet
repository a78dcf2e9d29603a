// The addresses that log.stet's queries had in earlier releases. A call's address comes from its
// file's name, so this answers a page or a script from before the rename. Add nothing here.
import extra/data_table { Query, ServerPage }
import server/backend { Now, User }
import ./log { LogRow, Period }
import ./state { State }

export query page(
  user: User,
  db: State,
  now: Now,
  period: Period,
  query: Query,
) -> ServerPage<LogRow> {
  log.page(user, db, now, period, query)
}

export query spreadsheet(user: User, db: State, now: Now, period: Period, query: Query) -> Text {
  log.spreadsheet(user, db, now, period, query)
}
