// A month at a glance, for an audit or a meeting. Each figure links to its entries in the log.
import icons { Icon }
import locale
import time
import ../../src/report { Day, MachineCount, Report }
import ./layout { Shell }

view ReportScreen(month: time.YearMonth? = none) at "/report" in Shell {
  live summary = await Server.report.monthly(month)
  live total = @summary.outcomes.sum(outcome => outcome.count)
  live name = "{locale.month_name(@summary.month.month)} {@summary.month.year}"

  <title>"Report for {@name}"</title>
  <header>
    <hgroup><h1>{@name}</h1><p>{@total.with_noun("broken needle", "broken needles")}</p></hgroup>
    <div class="row screen-only">
      if @summary.month.plus_months(-1) is some(earlier) {
        <a class="button" href="/report?month={earlier}">
          <Icon name={icons.chevron_left}/>"Earlier"
        </a>
      }
      if not @summary.is_current and @summary.month.plus_months(1) is some(later) {
        <a class="button" href="/report?month={later}">
          "Later" <Icon name={icons.chevron_right}/>
        </a>
      }
      <button class="ghost" on.click={Window.print()}><Icon name={icons.printer}/>"Print"</button>
    </div>
  </header>
  if @total == 0 {
    <p class="empty">"No breakage was recorded in this month."</p>
  } else {
    <Figures summary={@summary}/>
  }
}

view Figures(summary: Report) {
  live first = summary.month.first_day()
  live last = summary.month.last_day()

  <dl class="stats">
    for outcome in summary.outcomes {
      <div>
        <dt>{outcome.status.label}</dt>
        <dd class.danger={outcome.status is :on_hold and outcome.count > 0}>
          <a href="/log?first={@first}&last={@last}&filter=status:{outcome.status.name}">
            "{outcome.count}"
          </a>
        </dd>
      </div>
    }
  </dl>
  <div class="columns">
    <section class="wide"><h2>"Breakages each day"</h2><DayChart days={summary.days}/></section>
    <section>
      <h2>"Most breakages"</h2>
      <MachineRanking machines={summary.worst_machines} first={@first} last={@last}/>
    </section>
  </div>
}

view DayChart(days: List<Day>) {
  live most = max(days.map(breakages_on).max() else 0, 1)

  <ol class="days">
    for day in days {
      count = breakages_on(day)
      <li aria-label="{locale.date(day.date, :month_and_day)}: {day.whole} whole, {day.made_whole} made whole later, {day.others} held or searched">
        <div class="bar">
          if count > 0 { <small class="count">"{count}"</small> }
          <div class="others" style.height="{bar_height(day.others, @most)}%"></div>
          <div class="made-whole" style.height="{bar_height(day.made_whole, @most)}%"></div>
          <div class="whole" style.height="{bar_height(day.whole, @most)}%"></div>
        </div>
        <small class="date">
          if day.date.day == 1 or day.date.day % 5 == 0 { "{day.date.day}" }
        </small>
      </li>
    }
  </ol>
  <p class="row legend muted">
    <span><i class="whole"></i>"Whole needle"</span>
    <span><i class="made-whole"></i>"Made whole later"</span>
    <span><i class="others"></i>"On hold or searched"</span>
  </p>
}

fn breakages_on(day: Day) -> Int { day.whole + day.made_whole + day.others }

// In percent. The tallest bar leaves room for its count.
fn bar_height(count: Int, most: Int) -> F64 { 90.0 * F64(count) / F64(most) }

view MachineRanking(machines: List<MachineCount>, first: time.Date, last: time.Date) {
  <ul class="list ranking">
    for ranked in machines {
      <li>
        <div>
          <a href="/log?first={first}&last={last}&filter=machine:{ranked.machine}">
            "Machine {ranked.machine}"
          </a>
        </div>
        <b class="number">"{ranked.count}"</b>
      </li>
    }
  </ul>
}
