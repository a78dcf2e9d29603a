import test_tabs { BrowserTab, css, open_blank_tab }
import server/scenarios { becomes_true, wait }
import ./account { sign_in_by_form }
import ./desk { break_needle, open_desk }
import ./main { play }
import ./people { joined }
import ./pieces { first_entry }

with scenarios

pub fn verdict(tab: BrowserTab) -> Text { tab.texts(css(".verdict h2")).join("") }

// The whole needle, the pieces, what's missing and the tolerance.
pub fn figures(tab: BrowserTab) -> List<Text> { tab.texts(css(".tally dd")) }

fn span(tab: BrowserTab, selector: Str) -> Text {
  "{tab.attribute(css(selector), "x") else "?"}+{tab.attribute(css(selector), "width") else "?"}"
}

test "a bundle's screen has its verdict, its figures, and its pieces to scale" with test_tabs {
  play(() => {
    break_needle(open_desk(), "B-1", [19, 9.5])
    tab = joined("ingrid", :inspector).open_tab("/bundles/b1")
    expect tab.texts(css("h1")) == ["Bundle B-1"] and verdict(tab) == "On hold"
    expect figures(tab) == ["38.00 mm", "28.50 mm", "9.50 mm", "0.50 mm"]
    expect tab.texts(css(".pieces .number")) == ["19.00 mm", "9.50 mm"]
    expect span(tab, ".gap + .piece") == "0+500" and span(tab, ".piece + .piece") == "500+250"
    expect span(tab, ".gap") == "750+250"
  })
}

test "a reader abroad sees the factory's time" with test_tabs {
  play(() => {
    break_needle(open_desk(), "B-1", [38])
    tab = open_blank_tab()
    tab.set_time_zone("America/New_York")
    tab.visit("/bundles/B-1")
    sign_in_by_form(tab, "dara", "a-password")
    expect tab.has_text(css(".entry hgroup"), "Line A · DB×1 · dara (no. 2), Mar 1, 2027, 4:0")
  })
}

test "a screen that's open follows its bundle, and a whole needle doesn't undo a hold"
    with test_tabs {
  play(() => {
    dara = open_desk()
    tab = joined("ingrid", :inspector).open_tab("/bundles/B-1")
    expect verdict(tab) == "No breakage recorded"
    break_needle(dara, "B-1", [38])
    expect becomes_true(15s, () => verdict(tab) == "Clear to move on")
    break_needle(dara, "B-1", [])
    break_needle(dara, "B-1", [38])
    expect becomes_true(15s, () => tab.count(css(".entry")) == 3)
    expect verdict(tab) == "On hold"
    expect tab.texts(css(".entry .badge")) == ["Whole needle", "On hold", "Whole needle"]
  })
}

// ## Deciding on a screen that has changed

table Decision | opener: Str                   | sender: Str {
  add          | "Add a piece to No. 1"        | "Add the piece"
  strike       | "Strike out piece 1 of No. 1" | "Strike it out"
  sign         | "Sign off a search"           | "Sign off and release"
}

fn fill_in(tab: BrowserTab, decision: Decision) {
  match decision {
    :add => {
      tab.type("Length", "1")
      tab.type("Where was it found?", "On the floor")
    }
    :strike => tab.type("Reason", "Wrong")
    :sign => {
      tab.click("By hand")
      tab.click("I searched every garment in this bundle")
    }
  }
}

test "no decision is saved until its maker has been told of someone else's change" with test_tabs {
  set_time_limit(3m)
  play(() => {
    (dara, sokha) = (open_desk(), joined("sokha", :officer))
    break_needle(dara, "B-1", [30])
    (tab, decision) = (sokha.open_tab("/bundles/B-1"), each(Decision.all))
    is_open_first = each(true, false)
    if is_open_first { tab.click(decision.opener) }
    dara.send(Server.pieces.add(first_entry(dara, "B-1"), 4, "Under the plate"))
    changed = first_entry(dara, "B-1").value
    wait(each(0s, 3s, 1h))
    if not is_open_first { tab.click(decision.opener) }

    fill_in(tab, decision)
    tab.click(decision.sender)
    expect first_entry(dara, "B-1").value == changed and tab.has_text(css("body"), "changed since")
    tab.click(decision.sender)
    expect first_entry(dara, "B-1").value != changed
  })
}

test "someone's own changes don't stop their next decision" with test_tabs {
  play(() => {
    break_needle(open_desk(), "B-1", [30])
    tab = joined("sokha", :officer).open_tab("/bundles/B-1")
    for decision in Decision.all {
      tab.click(decision.opener)
      fill_in(tab, decision)
      tab.click(decision.sender)
    }

    expect verdict(tab) == "Clear to move on" and figures(tab)[1] == "1.00 mm"
  })
}
