// What a screen says of a bundle while it can't hear from the server.
import test_server
import test_tabs { BrowserTab, css }
import server/scenarios { consistently, kill, start, wait }
import ./main { play }
import ./helpers/accounts { joined }
import ./helpers/factories { open_desk, three_bundles, three_bundles_at_one_machine }
import ./helpers/forms { sign_off_all }
import ./helpers/records { break_needle, signing_off, signing_together }
import ./helpers/screens { release_message, scan, verdict }

with scenarios

const unchecked = "Can't check this bundle"

test "a screen that has lost the server can't check its bundle, until it has caught up"
    with test_tabs {
  set_time_limit(5m)
  play(() => {
    (dara, sokha) = three_bundles()
    sokha.send(signing_off(sokha, "B-1"))
    (tab, other) = (dara.open_tab("/bundles/B-1"), dara.open_tab("/bundles/B-2"))
    tab.set_network(:offline)
    is_held_meanwhile = each(true, false)
    if is_held_meanwhile { break_needle(sokha, "B-1", []) }
    wait(1m)
    expect verdict(tab) == unchecked and not tab.screen().contains("Clear to move on")
    expect verdict(other) == "On hold"

    tab.click("Dismiss")
    wait(1h, jumps: 6)
    expect verdict(tab) == unchecked and verdict(other) == "On hold"
    tab.set_network(:ok)
    wait(5s)
    expect verdict(tab) == if is_held_meanwhile { "On hold" } else { "Clear to move on" }
  })
}

test "the officer's message and Holds both say that they can't check, and both recover"
    with test_tabs {
  play(() => {
    (_, sokha) = three_bundles_at_one_machine()
    tab = sokha.open_tab("/bundles/B-1")
    sign_off_all(tab, 3)
    board = sokha.open_tab("/")
    tab.set_network(:offline)
    board.set_network(:offline)
    wait(1m)
    expect release_message(tab)
      == ["Can't check B-1, B-2 and B-3, so take no tag off until this screen catches up."]
    expect board.texts(css("h1")) == ["Can't check the holds"]

    tab.set_network(:ok)
    board.set_network(:ok)
    wait(5s)
    expect release_message(tab) == ["Released B-1, B-2 and B-3."]
    expect board.texts(css("h1")) == ["No bundle is on hold"]
  })
}

test "a ticket that's scanned in an outage is never called clear, and is answered afterward"
    with test_tabs {
  play(() => {
    (dara, sokha) = three_bundles_at_one_machine()
    sokha.send(signing_off(sokha, "B-1"))
    tab = dara.open_tab("/bundles/B-1")
    tab.set_network(:offline)
    scan(tab, "b2")
    expect consistently(1m, () => not tab.screen().contains("Clear to move on"))
    expect tab.is_visible("The server can't be reached. Please try again.")

    tab.set_network(:ok)
    expect consistently(15s, () => not tab.screen().contains("Clear to move on"))
    expect tab.texts(css("h1")) == ["Bundle B-2"] and verdict(tab) == "On hold"
  })
}

// ## Any screen, in any outage

// Each of these says, in these words, that B-1 needs no hold.
table AllClear | address: Str   | words: Str {
  searched     | "/bundles/B-1" | "Clear to move on"
  unrecorded   | "/bundles/B-1" | "No breakage recorded"
  no_holds     | "/"            | "No bundle is on hold"
  all_searched | "/"            | "Every broken needle has been made whole"
}

type Outage = offline | silent | no_news | server_down | hidden | during_a_save

fn begin(outage: Outage, tab: BrowserTab) {
  match outage {
    :offline => tab.set_network(:offline)
    :silent => tab.set_network(:lost_reply(test_server.every_time), only: "/_calls/")
    :no_news => tab.set_network(:lost_reply(test_server.every_time), only: "/_calls/live")
    :server_down => {}
    :hidden => {
      tab.hide()
      tab.set_network(:offline)
    }
    :during_a_save => {
      tab.set_network(:lost_reply(test_server.every_time), only: "/_calls/")
      if tab.is_visible("Add a nearby bundle to No. 1") {
        tab.click("Add a nearby bundle to No. 1")
        tab.type("Nearby bundle", "B-2")
        tab.click("Add the bundle")
      }
    }
  }
}

test "no screen says for over a minute that a held bundle is clear, and each recovers by itself"
    with test_tabs {
  set_time_limit(5m)
  play(() => {
    (dara, sokha) = (open_desk(), joined("sokha", :officer))
    screen = each(AllClear.all)
    if screen is not :unrecorded {
      break_needle(dara, "B-1", [30], ["B-2"])
      _ = sokha.send(signing_together(sokha))
    }

    (tab, outage) = (dara.open_tab(screen.address), each(Outage.all))
    wait(45s)
    expect tab.screen().contains(screen.words)
    begin(outage, tab)
    break_needle(sokha, "B-1", [])
    if outage is :server_down { kill() }
    wait(1m)
    if outage is :hidden { tab.show() }
    expect not tab.screen().contains(screen.words)

    // Nor does it come back for a moment, before the screen has caught up.
    if outage is :server_down { start([]) } else { tab.set_network(:ok) }
    expect consistently(15s, () => not tab.screen().contains(screen.words))
    sokha.send(signing_off(sokha, "B-1"))
    wait(15s)
    expect verdict(tab) == "Clear to move on" or tab.texts(css("h1")) == ["No bundle is on hold"]
  })
}

test "Back doesn't bring back a verdict that can't be checked" with test_tabs {
  play(() => {
    (dara, sokha) = three_bundles()
    sokha.send(signing_off(sokha, "B-1"))
    tab = dara.open_tab("/bundles/B-1")
    tab.click("B-2")
    tab.set_network(:offline)
    break_needle(sokha, "B-1", [])
    wait(1m)
    tab.back()
    expect verdict(tab) == unchecked
  })
}
