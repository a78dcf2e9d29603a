import calls { Seen }
import test_tabs { BrowserTab, css }
import server/scenarios { becomes_true, wait }
import ./bundles
import ./main { play }
import ./pieces
import ./helpers/accounts { joined, signed_in }
import ./helpers/factories { open_desk, three_bundles }
import ./helpers/records { break_needle, naming, signing_off }
import ./helpers/screens { verdict }

with scenarios

test "the first screen lists each held bundle once, longest first, with what's missing"
    with test_tabs {
  play(() => {
    (dara, sokha) = (open_desk(), joined("sokha", :officer))
    break_needle(dara, "B-9", [30])
    break_needle(dara, "B-3", [38])
    wait(9h)  // It's now tomorrow in Cambodia, though not in UTC.
    for bundle in ["B-2", "B-5", "B-9"] { break_needle(dara, bundle, [35.5]) }
    for bundle in ["B-9", "B-6"] { break_needle(dara, bundle, [38]) }
    sokha.send(signing_off(sokha, "B-5"))

    tab = joined("ingrid", :inspector).open_tab("/")
    expect tab.texts(css("h1")) == ["2 bundles on hold"] and tab.is_visible("5 breakages today")
    expect tab.texts(css(".hold h2")) == ["B-9", "B-2"]
    expect tab.texts(css(".hold b")) == ["8.00 mm missing", "2.50 mm missing", "2.50 mm missing"]
    expect tab.texts(css(".hold time"))[0] == "9 hours ago"
    expect tab.texts(css(".latest a")) == ["B-6", "B-9", "B-9", "B-5", "B-2", "B-3"]
    expect tab.texts(css(".latest .badge")) == [
      "Whole needle",
      "Whole needle",
      "On hold",
      "Searched, not found",
      "On hold",
      "Whole needle",
    ]
    expect tab.texts(css(".shortfall small"))[0] == "Line A · A-07"

    for bundle in ["B-2", "B-9"] { sokha.send(signing_off(sokha, bundle)) }
    expect becomes_true(15s, () => tab.is_visible("No bundle is on hold"))
  })
}

// Each held bundle's code, and how long it has been held.
fn cards(tab: BrowserTab) -> List<Text> {
  tab.reload()
  ages = tab.texts(css(".hold hgroup p"))
  codes = tab.texts(css(".hold h2"))
  List.filled_by(codes.size, i => "{codes[i]}: {ages[i]}")
}

test "each held bundle is shown once, and a nearby one says which was being sewn" with test_tabs {
  play(() => {
    (dara, _) = three_bundles()
    tab = dara.open_tab("/")
    expect tab.texts(css("h1")) == ["3 bundles on hold"] and tab.is_visible("1 breakage today")
    expect tab.texts(css(".hold h2")) == ["B-1", "B-2", "B-3"]
    expect tab.texts(css(".beside")) == List<Text>.filled(2, "Nearby while B-1 was being sewn")
    expect tab.count(css(".latest li")) == 1 and tab.has_text(css(".latest li"), "B-1 and 2 nearby")

    break_needle(dara, "B-2", [20], ["B-5"])
    tab.reload()
    expect tab.texts(css(".hold h2")) == ["B-1", "B-2", "B-3", "B-5"]
    expect tab.texts(css("[aria-label='Bundle B-2'] b")) == ["8.00 mm missing", "18.00 mm missing"]
    expect tab.count(css("[aria-label='Bundle B-2'] .beside")) == 1
    tab.type("Bundle's ticket", "b3")
    tab.click("Check")
    expect verdict(tab) == "On hold"
  })
}

test "a bundle's age and place go by the earliest naming of it that still holds it" with test_tabs {
  play(() => {
    (dara, sokha) = three_bundles()
    for bundle in ["B-1", "B-2"] { sokha.send(signing_off(sokha, bundle)) }
    wait(1h)
    break_needle(dara, "B-5", [20], ["B-2"])
    wait(1h)
    for bundle in ["B-4", "B-5"] { dara.send(naming(dara, bundle)) }
    wait(121m)
    tab = dara.open_tab("/")
    expect cards(tab) == [
      "B-3: Needle broke 4 hours ago",
      "B-5: Needle broke 3 hours ago",
      "B-2: Needle broke 3 hours ago",
      "B-4: Added as nearby 2 hours ago",
    ]

    // No. 2 is now whole, so B-5 is only held since No. 1 named it.
    second = Seen.of(dara.send(Server.bundles.find("B-5")).entries[1])
    dara.send(Server.pieces.add(second, 18, "On the floor"))
    expect cards(tab) == [
      "B-3: Needle broke 4 hours ago",
      "B-4: Added as nearby 2 hours ago",
      "B-5: Added as nearby 2 hours ago",
    ]
  })
}

test "anyone who is signed in can check a bundle by its ticket" with test_tabs {
  play(() => {
    break_needle(open_desk(), "B-1", [30])
    tab = joined("ingrid", :inspector).open_tab("/")
    tab.type("Bundle's ticket", "?")
    tab.click("Check")
    expect tab.has_text(css(".bundle-check"), "Enter a short code")
    tab.type("Bundle's ticket", "b/1")
    tab.click("Check")
    expect verdict(tab) == "On hold"
  })
}

test "a new factory's first screen says how to begin" with test_tabs {
  play(() => {
    tab = signed_in("admin").open_tab("/")
    expect tab.is_visible("The log is empty") and tab.is_visible("0 breakages today")
  })
}

test "the menu leads back to the holds" with test_tabs {
  play(() => {
    tab = signed_in("admin").open_tab("/account")
    tab.click("Holds")
    expect tab.address() == "/" and tab.is_visible("No bundle is on hold")
  })
}

test "each link in the menu opens its own screen, for each role" with test_tabs {
  play(() => {
    tab = joined("ann", each(:inspector, :clerk, :officer, :admin)).open_tab("/account")
    for label in tab.texts(css("header nav a")) {
      tab.click(css("header nav a", text: label))
      expect tab.texts(css("header nav [aria-current=page]")) == [label]
        and not tab.is_visible(css(".refusal"))
    }
  })
}
