// A save on a bundle's screen is stopped once if someone else has changed its breakage there.
import test_tabs { BrowserTab, css }
import server/scenarios { TestClient, wait }
import ./desk { break_needle }
import ./main { play }
import ./nearby { held, naming, three_bundles }
import ./pieces { first_entry }

with scenarios

fn was_stopped(tab: BrowserTab) -> Bool { tab.has_text(css("body"), "changed since") }
fn missing(client: TestClient) -> Text { "{first_entry(client, "B-1").value.tally.missing()}" }

fn add_four(dara: TestClient) {
  dara.send(Server.pieces.add(first_entry(dara, "B-1"), 4, "Under the plate"))
}

fn add_piece(tab: BrowserTab, length: Str) {
  tab.click("Add a piece to No. 1")
  tab.type("Length", length)
  tab.type("Where was it found?", "On the floor")
  tab.click("Add the piece")
}

fn sign_off_alone(tab: BrowserTab) {
  tab.click("Sign off a search")
  tab.click("By hand")
  tab.click("I searched every garment in this bundle")
  tab.click("Sign off and release")
}

fn sign_off_all(tab: BrowserTab, count: Int) {
  tab.click("Sign off all {count} bundles")
  tab.click("By hand")
  tab.click("I searched every garment in these bundles, and found nothing")
  tab.click("Sign off and release")
}

test "an old change still stops a save, after one on another breakage" with test_tabs {
  set_time_limit(2m)
  play(() => {
    (dara, sokha) = three_bundles()
    break_needle(dara, "B-1", [20], ["B-4"])
    tab = sokha.open_tab("/bundles/B-1")
    add_four(dara)
    wait(each(9m, 11m, 8h))
    sign_off_all(tab, 2)
    expect not was_stopped(tab) and held(dara) == ["B-1", "B-2", "B-3"]

    add_piece(tab, "4")
    expect was_stopped(tab) and missing(dara) == "4.00" and held(dara) == ["B-1", "B-2", "B-3"]
    tab.click("Add the piece")
    expect missing(dara) == "0.00"
  })
}

test "a change that comes during a slow save stops the next one, and the slow save doesn't"
    with test_tabs {
  play(() => {
    (dara, sokha) = three_bundles()
    (tab, has_dara_added) = (sokha.open_tab("/bundles/B-1"), each(true, false))
    tab.set_network(:lost_reply(4))
    sign_off_alone(tab)
    wait(1s)
    expect held(dara) == ["B-2", "B-3"] and tab.count(css("dialog")) == 1
    if has_dara_added { add_four(dara) }
    wait(1m)

    add_piece(tab, "4")
    expect was_stopped(tab) == has_dara_added
    expect missing(dara) == "4.00" and held(dara) == ["B-2", "B-3"]
  })
}

test "one change stops one save, whichever form the next is from" with test_tabs {
  play(() => {
    (dara, sokha) = three_bundles()
    tab = sokha.open_tab("/bundles/B-1")
    dara.send(naming(dara, "B-4"))
    wait(11m)
    sign_off_all(tab, 4)
    expect was_stopped(tab) and held(dara).size == 4
    tab.click("Sign off and release")
    expect held(dara).is_empty()
    add_piece(tab, "3")
    expect not was_stopped(tab) and missing(dara) == "5.00"
  })
}
