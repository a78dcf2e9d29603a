import test_tabs { BrowserTab, css, open_blank_tab }
import server/scenarios { becomes_true, wait }
import ./main { play }
import ./helpers/accounts { joined, sign_in_by_form }
import ./helpers/factories { open_desk, three_bundles }
import ./helpers/forms { sign_off_alone }
import ./helpers/records { adding_piece, break_needle, held, signing_off }
import ./helpers/screens { figures, verdict }

with scenarios

fn span(tab: BrowserTab, selector: Str) -> Text {
  "{tab.attribute(css(selector), "x") else "?"}+{tab.attribute(css(selector), "width") else "?"}"
}

test "a bundle's screen has its verdict, its figures, and its pieces to scale" with test_tabs {
  play(() => {
    break_needle(open_desk(), "B-1", [19, 9.5])
    tab = joined("ingrid", :inspector).open_tab("/bundles/b1")
    expect tab.texts(css("h1")) == ["Bundle B-1"] and verdict(tab) == "On hold"
    expect figures(tab) == ["38.00 mm", "28.50 mm", "9.50 mm", "0.50 mm"]
    expect tab.texts(css(".pieces .number")) == ["19.00 mm", "9.50 mm"]
    expect span(tab, ".gap + .piece") == "0+500" and span(tab, ".piece + .piece") == "500+250"
    expect span(tab, ".gap") == "750+250"
  })
}

test "a reader abroad sees the factory's time" with test_tabs {
  play(() => {
    break_needle(open_desk(), "B-1", [38])
    tab = open_blank_tab()
    tab.set_time_zone("America/New_York")
    tab.visit("/bundles/B-1")
    sign_in_by_form(tab, "dara", "a-password")
    expect tab.has_text(css(".entry hgroup"), "Line A · DB×1 · dara (no. 2), Mar 1, 2027, 4:0")
  })
}

test "a screen that's open follows its bundle, and a whole needle doesn't undo a hold"
    with test_tabs {
  play(() => {
    dara = open_desk()
    tab = joined("ingrid", :inspector).open_tab("/bundles/B-1")
    expect verdict(tab) == "No breakage recorded"
    break_needle(dara, "B-1", [38])
    expect becomes_true(15s, () => verdict(tab) == "Clear to move on")
    break_needle(dara, "B-1", [])
    break_needle(dara, "B-1", [38])
    expect becomes_true(15s, () => tab.count(css(".entry")) == 3)
    expect verdict(tab) == "On hold"
    expect tab.texts(css(".entry .badge")) == ["Whole needle", "On hold", "Whole needle"]
  })
}

// ## Nearby bundles

fn states(tab: BrowserTab) -> List<Text> { tab.texts(css(".named .status")) }

test "a released bundle doesn't look held because its neighbors are, and links to them"
    with test_tabs {
  play(() => {
    (_, sokha) = three_bundles()
    sokha.send(signing_off(sokha, "B-1"))
    tab = sokha.open_tab("/bundles/B-1")
    expect verdict(tab) == "Clear to move on" and not tab.has_text(css(".verdict"), "accounted")
    expect tab.texts(css(".entry .badge")) == ["Holds other bundles"]
    expect not tab.is_visible("Sign off a search") and not tab.is_visible("Print a hold tag")
    expect tab.texts(css(".named a")) == ["B-1", "B-2", "B-3"]
    expect states(tab) == ["Searched", "On hold", "On hold"]
    expect tab.has_text(css(".named li:first-child .search"), "sokha (no. 4), Mar 1, 2027, 4:00")
    expect tab.has_text(css(".search"), "Metal detector and by hand")

    tab.click("B-3")
    expect tab.texts(css("h1")) == ["Bundle B-3"] and verdict(tab) == "On hold"
    expect tab.texts(css(".entry .badge")) == ["On hold"]
  })
}

test "a piece says where it was found, and the bundles that it releases don't look searched"
    with test_tabs {
  play(() => {
    tab = three_bundles().1.open_tab("/bundles/B-2")
    sign_off_alone(tab, found: "7.5")
    expect tab.texts(css(".entry .badge")) == ["Searched, all found"]
    for code in ["B-1", "B-3"] {
      tab.click(code)
      expect tab.has_text(css(".pieces li:last-child"), "Found in the search of B-2")
      expect states(tab) == ["No search needed", "Searched", "No search needed"]
      expect tab.count(css(".search")) == 1
        and tab.count(css(".named li:nth-child(2) .search")) == 1
      expect tab.texts(css(".verdict p")) == ["Every piece of needle is accounted for."]
      expect tab.texts(css(".entry .badge")) == ["All found"]
    }
  })
}

test "a search's form leaves out a breakage that only holds other bundles" with test_tabs {
  play(() => {
    (dara, sokha) = three_bundles()
    sokha.send(signing_off(sokha, "B-2"))
    break_needle(dara, "B-2", [20])
    tab = sokha.open_tab("/bundles/B-2")
    expect tab.texts(css(".entry .badge")) == ["On hold", "Holds other bundles"]
    tab.click("Sign off a search")
    expect tab.texts(css(".sought b")) == ["No. 2: 18.00 mm missing"]
  })
}

test "a nearby bundle is added from any of the breakage's screens, under the adder's name"
    with test_tabs {
  play(() => {
    (dara, sokha) = three_bundles()
    tab = sokha.open_tab("/bundles/B-2")
    wait(1h)
    tab.click("Add a nearby bundle to No. 1")
    tab.type("Nearby bundle", "ក1")
    tab.click("Add the bundle")
    expect tab.has_text(css("dialog"), "Enter a short code")
    tab.type("Nearby bundle", "b4")
    tab.press_in("Nearby bundle", "enter")
    expect held(dara) == ["B-1", "B-2", "B-3", "B-4"] and tab.count(css("dialog")) == 0
    expect tab.has_text(css(".named li:last-child"), "named by sokha (no. 4), Mar 1, 2027, 5:00")
  })
}

test "only a piece that no search signed for has a button, which says what it would hold"
    with test_tabs {
  play(() => {
    (dara, sokha) = three_bundles()
    sokha.send(signing_off(sokha, "B-1"))
    dara.send(adding_piece(dara, 8))
    tab = dara.open_tab("/bundles/B-1")
    expect tab.count(css(".pieces button")) == 1
    tab.click("Strike out piece 2 of No. 1")
    expect tab.has_text(css("dialog"), "it holds B-2, B-3.")
    tab.type("Reason", "Wrong")
    tab.click("Strike it out")
    expect states(tab) == ["Searched", "On hold", "On hold"]

    dara.send(adding_piece(dara, 3))
    sokha.send(signing_off(sokha, "B-2"))
    tab.reload()
    expect tab.count(css(".pieces li")) == 3 and tab.count(css(".pieces button")) == 0
  })
}

test "one press prints a tag for each bundle that a breakage holds, with its own code"
    with test_tabs {
  play(() => {
    (dara, sokha) = three_bundles()
    break_needle(dara, "B-2", [20], ["B-5"])
    tab = dara.open_tab("/bundles/B-2")
    tab.click("Print 3 hold tags")
    tab.set_printing(true)
    expect tab.texts(css(".hold-tag > h2")) == ["Bundle B-1", "Bundle B-2", "Bundle B-3"]
    expect tab.count(css(".hold-tag .verdict.held")) == 3 and not tab.is_visible("Back to B-2")
    expect tab.texts(css(".hold-tag")).all(tag => tag.split_text("B-").list().size == 2)
    expect tab.texts(css(".hold-tag b")).all(it => it == "No. 1 · Machine A-07 · 8.00 mm missing")
    tab.set_printing(false)

    sokha.send(signing_off(sokha, "B-2"))
    tab.click("Back to B-2")
    tab.click("Print 2 hold tags")
    expect tab.texts(css(".hold-tag > h2")) == ["Bundle B-1", "Bundle B-3"]
    dara.send(adding_piece(dara, 8))
    expect becomes_true(15s, () => tab.is_visible("No. 1 holds no bundle."))
    tab.visit("/bundles/B-1/tags/2")
    expect tab.count(css(".hold-tag")) == 0
  })
}
