// A month's breakages, counted by outcome, by day and by machine.
import time
import server/backend { Now, User }
import ../share/factory_time
import ../share/findings { Status }
import ./breakage { Breakage }
import ./state { State }

pub data Report {
  month: time.YearMonth,
  is_current: Bool,
  outcomes: List<StatusCount>,
  days: List<Day>,
  worst_machines: List<MachineCount>,
}

pub data StatusCount { key status: Status, count: Int }

// `others` are on hold, or were searched.
pub data Day { key date: time.Date, whole: Int, made_whole: Int, others: Int }
pub data MachineCount { key machine: Text, count: Int }

const machines_listed = 5

// With no month, or one that's still to come, this gives the current one.
export query monthly(user: User, db: State, now: Now, wanted: time.YearMonth?) -> Report {
  viewer = db.viewer(user, now)
  current = factory_time.date(now).year_month()
  month = if wanted is some(past) and past.months_until(current) > 0 { past } else { current }
  breakages = db.breakages_between(viewer, month.first_day(), month.last_day()).map(row => row.1)
  Report {
    month,
    is_current: month == current,
    outcomes: Status.all.map(status => StatusCount {
      status,
      count: breakages.count(it => it.status() == status),
    }),
    days: month.first_day().through(month.last_day()).map(date => count_day(breakages, date)),
    worst_machines: worst_machines(breakages),
  }
}

fn count_day(breakages: [Breakage], date: time.Date) -> Day {
  that_day = breakages.filter(it => factory_time.date(it.recorded.at) == date)
  whole = that_day.count(it => it.status() is :whole)
  made_whole = that_day.count(it => it.status() is :made_whole)
  Day { date, whole, made_whole, others: that_day.size - whole - made_whole }
}

fn worst_machines(breakages: [Breakage]) -> List<MachineCount> {
  var counts = Map<Text, Int>()
  for breakage in breakages { counts.get_or_insert(breakage.machine, 0) += 1 }

  var ranked = counts.map((machine, count) => MachineCount { machine, count })
  ranked.sort_by(it => (-it.count, it.machine[..]))
  ranked.truncate(min(ranked.size, machines_listed))
  ranked
}
