// The first screen, which lists every bundle that's on hold.
import icons { Icon }
import widgets/relative_time { RelativeTime }
import ../../share/entry { Entry }
import ../../src/account
import ../../src/holds { Hold }
import ./entry_card { StatusBadge }
import ./freshness { freshness }
import ./layout { Shell }
import ./needle_drawing { NeedleDrawing }
import ./ticket_check { TicketCheck }

view HoldsScreen() at "/" in Shell {
  live me = await Server.account.me()
  live board = await Server.holds.board()
  live contact = freshness()

  task check {
    run while @board.holds.is_empty()

    await @contact.keep_checking(() => (await Server.holds.board()).holds.is_empty())
  }

  <title>"Holds"</title>
  <header>
    <hgroup>
      <h1>
        if not @board.holds.is_empty() {
          "{@board.holds.size.with_noun("bundle", "bundles")} on hold"
        } else if @contact.is_stale {
          "Can't check the holds"
        } else {
          "No bundle is on hold"
        }
      </h1>
      <p>"{@board.breakages_today.with_noun("breakage", "breakages")} today"</p>
    </hgroup>
    <div class="row">
      <TicketCheck/>
      if @me.actions.has(:work_at_desk) {
        <a class="button primary wide-only" href="/desk">
          <Icon name={icons.plus}/>"Record a breakage"
        </a>
      }
    </div>
  </header>
  if @board.latest.is_empty() {
    <GettingStarted may_invite={@me.actions.has(:manage_people)}/>
  } else {
    if @board.holds.is_empty() and @contact.is_stale {
      <p class="alert warning">
        "This screen has lost the server, and a bundle may have been held since."
      </p>
    } else if @board.holds.is_empty() {
      <p class="alert success">
        "Every broken needle has been made whole, or its bundles have been searched."
      </p>
    } else {
      <ul class="holds">
        for hold in @board.holds { <HoldCard hold={hold}/> }
      </ul>
    }
    <section>
      <h2>"Latest breakages"</h2>
      <ul class="list latest">
        for entry in @board.latest { <LatestRow entry={entry}/> }
      </ul>
    </section>
  }
}

view HoldCard(hold: Hold) {
  <li>
    <a class="card stack hold" href="/bundles/{hold.bundle}" aria-label="Bundle {hold.bundle}">
      <hgroup>
        <h2>{hold.bundle}</h2>
        <p>
          if hold.causes.any(cause => cause.recorded_at == hold.since) {
            "Needle broke "
          } else {
            "Added as nearby "
          }
          <RelativeTime at={hold.since} is_past={true}/>
        </p>
      </hgroup>
      for cause in hold.causes {
        <div class="shortfall">
          <NeedleDrawing tally={cause.tally}/>
          <b class="danger">"{cause.tally.missing()} mm missing"</b>
          <small class="muted">"{cause.line} · {cause.machine}"</small>
          if cause.sewn_bundle != hold.bundle {
            <span class="beside">"Nearby while {cause.sewn_bundle} was being sewn"</span>
          }
        </div>
      }
    </a>
  </li>
}

view LatestRow(entry: Entry) {
  live sewn = entry.bundles[0].code

  <li>
    <div>
      <a href="/bundles/{@sewn}">{@sewn}</a>
      // The status is the breakage's, and may not be true of the sewn bundle.
      if entry.bundles.size > 1 {
        <span class="muted">" and {entry.bundles.size - 1} nearby"</span>
      }
      <small>
        "No. {entry.number} · {entry.machine} · "
        <RelativeTime at={entry.recorded.at} is_past={true}/>
      </small>
    </div>
    <StatusBadge status={entry.status}/>
  </li>
}

view GettingStarted(may_invite: Bool) {
  <section class="card stack">
    <h2>"The log is empty"</h2>
    <ol class="steps">
      if may_invite {
        <li>
          "Invite a clerk and a compliance officer, under " <a href="/people">"People"</a> "."
        </li>
      }
      <li>
        "The compliance officer lists the needle types, and any of the staff the machines, under "
        <a href="/equipment">"Equipment"</a> "."
      </li>
      <li>"When a needle breaks, the clerk measures its pieces at the desk."</li>
      <li>
        "If any is missing, the bundle is held here until it's found, or the compliance officer has searched the bundle."
      </li>
    </ol>
  </section>
}
