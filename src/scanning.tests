// A scanner types a ticket and Enter, wherever the focus happens to be.
import test_tabs { BrowserTab, css }
import server/scenarios
import server/scenarios { consistently, wait }
import ../share/typing
import ./main { play }
import ./helpers/factories { three_bundles, three_bundles_at_one_machine }
import ./helpers/forms { sign_off_all }
import ./helpers/records { break_needle, held, many_codes, signing_off }
import ./helpers/screens { scan, verdict }

with scenarios

fn answer(tab: BrowserTab) -> Text { "{tab.texts(css("h1")).join("")}: {verdict(tab)}" }

test "each ticket that's scanned opens its own bundle, unless a form is open" with test_tabs {
  play(() => {
    (dara, sokha) = three_bundles()
    sokha.send(signing_off(sokha, "B-1"))
    tab = dara.open_tab("/")
    tab.type("Bundle's ticket", "B-1")
    tab.press("enter")
    expect answer(tab) == "Bundle B-1: Clear to move on"
    scan(tab, "b 2")
    expect answer(tab) == "Bundle B-2: On hold"
    scan(tab, "B-9")
    expect answer(tab) == "Bundle B-9: No breakage recorded"
    scan(tab, "??")
    expect tab.is_visible(typing.code_advice)
    scan(tab, "B-1")
    expect answer(tab) == "Bundle B-1: Clear to move on" and not tab.is_visible(typing.code_advice)
    expect not tab.screen().contains("??")

    tab.click("Add a nearby bundle to No. 1")
    scan(tab, "B-4")
    expect tab.address() == "/bundles/B-1" and held(dara) == ["B-2", "B-3", "B-4"]
  })
}

// Whatever the officer last did on a bundle's screen.
type LastAct =
  | arrived
  | scanned_it_again
  | scanned_a_bad_code
  | clicked_the_verdict
  | followed_a_link
  | went_back
  | reloaded
  | tabbed_to(Text)
  | canceled_a_form
  | saved_a_form
  | signed_off_all

fn act(tab: BrowserTab, last: LastAct) {
  match last {
    :arrived => {}
    :scanned_it_again => scan(tab, "B-1")
    :scanned_a_bad_code => scan(tab, "B?")
    :clicked_the_verdict => tab.click(css(".verdict h2"))
    :followed_a_link => tab.click("B-3")
    :went_back => {
      tab.click("Log")
      tab.back()
    }
    :reloaded => tab.reload()
    :tabbed_to(control) => tab.focus(control)
    :canceled_a_form => {
      tab.click("Add a piece to No. 1")
      tab.click("Cancel")
    }
    :saved_a_form => {
      tab.click("Add a nearby bundle to No. 1")
      scan(tab, "B-4")
    }
    :signed_off_all => sign_off_all(tab, 2)
  }

  wait(1s)
}

test "whatever was last done on a bundle's screen, a scan opens its ticket and does nothing else"
    with test_tabs {
  set_time_limit(3m)
  play(() => {
    (dara, sokha) = three_bundles()
    sokha.send(signing_off(sokha, "B-1"))
    break_needle(dara, "C-12", [30])
    tab = sokha.open_tab("/bundles/B-1")
    act(
      tab,
      each(
        :arrived,
        :scanned_it_again,
        :scanned_a_bad_code,
        :clicked_the_verdict,
        :followed_a_link,
        :went_back,
        :reloaded,
        :tabbed_to("Print"),
        :tabbed_to("Desk"),
        :tabbed_to("Sign out"),
        :canceled_a_form,
        :saved_a_form,
        :signed_off_all,
      ),
    )

    scan(tab, "c 12")
    expect answer(tab) == "Bundle C-12: On hold" and tab.count(css("dialog")) == 0
  })
}

test "the banner says which ticket is being checked, until its answer comes" with test_tabs {
  play(() => {
    (dara, sokha) = three_bundles_at_one_machine()
    sokha.send(signing_off(sokha, "B-1"))
    tab = dara.open_tab("/bundles/B-1")
    expect tab.texts(css(".verdict h2, .verdict p")) == [
      "Clear to move on",
      "The compliance officer has searched this bundle. The missing piece may be in another one.",
    ]

    tab.set_network(:late_reply(1500ms), only: "bundles/find")
    scan(tab, "b2")
    checking: List<Text> = ["Checking B-2…", "Wait for the answer before you move it on."]
    expect consistently(1s, () => tab.texts(css(".verdict h2, .verdict p")) == checking)
    wait(5s)
    expect answer(tab) == "Bundle B-2: On hold"
  })
}

test "the last bundle's verdict doesn't stand for one whose answer is slow, and no scan is lost"
    with test_tabs {
  play(() => {
    (dara, sokha) = three_bundles()
    sokha.send(signing_off(sokha, "B-1"))
    tab = dara.open_tab("/bundles/B-1")
    tab.set_network(each(:late_reply(1500ms), :lost_reply(1000)), only: "bundles/find")
    scan(tab, "B-2")
    expect consistently(1s, () => verdict(tab) != "Clear to move on")

    // B-2's screen arrives, or is given up on, in the middle of this ticket.
    tab.press("B")
    wait(1m)
    tab.set_network(:ok)
    scan(tab, "-3")
    expect answer(tab) == "Bundle B-3: On hold"
  })
}

test "a ticket that's scanned before the last one's answer has come gets its own" with test_tabs {
  play(() => {
    (dara, sokha) = three_bundles()
    sokha.send(signing_off(sokha, "B-1"))
    tab = dara.open_tab(each("/bundles/B-9", "/"))
    tab.set_network(:late_reply(1500ms), only: "bundles/find")
    tab.focus("Bundle's ticket")
    scan(tab, "B-1")
    scan(tab, "B-2")
    wait(5s)
    expect answer(tab) == "Bundle B-2: On hold" and not tab.screen().contains("typed")
  })
}

test "on a phone, a scanned bundle's verdict is in view, however far the last was scrolled"
    with test_tabs {
  set_time_limit(2m)
  play(() => {
    (dara, sokha) = three_bundles()
    break_needle(dara, "B-2", [20], many_codes(20))
    tab = sokha.open_tab("/bundles/B-1")
    (width, height, nav_height) = each((360, 640, 56), (844, 390, 0))
    tab.resize(width, height)
    for ticket in ["B-2", "B-2", "??", "B-9"] {
      tab.scroll_by(css("h1"), 0.0, 2000.0)
      scan(tab, ticket)
      banner = tab.bounding_box(css(".verdict"))
      expect banner.y >= 0.0 and banner.y + banner.height <= F64(height - nav_height)
    }
  })
}
