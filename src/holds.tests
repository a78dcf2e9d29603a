import test_tabs { css }
import server/scenarios { becomes_true, wait }
import ./account { signed_in }
import ./bundles { verdict }
import ./desk { break_needle, open_desk }
import ./main { play }
import ./people { joined }
import ./searches { signing_off }

with scenarios

test "the first screen lists each held bundle once, longest first, with what's missing"
    with test_tabs {
  play(() => {
    (dara, sokha) = (open_desk(), joined("sokha", :officer))
    break_needle(dara, "B-9", [30])
    break_needle(dara, "B-3", [38])
    wait(9h)  // It's now tomorrow in Cambodia, though not in UTC.
    for bundle in ["B-2", "B-5", "B-9"] { break_needle(dara, bundle, [35.5]) }
    for bundle in ["B-9", "B-6"] { break_needle(dara, bundle, [38]) }
    sokha.send(signing_off(sokha, "B-5"))

    tab = joined("ingrid", :inspector).open_tab("/")
    expect tab.texts(css("h1")) == ["2 bundles on hold"] and tab.is_visible("5 breakages today")
    expect tab.texts(css(".hold h2")) == ["B-9", "B-2"]
    expect tab.texts(css(".hold b")) == ["8.00 mm missing", "2.50 mm missing", "2.50 mm missing"]
    expect tab.texts(css(".hold time"))[0] == "9 hours ago"
    expect tab.texts(css(".latest a")) == ["B-6", "B-9", "B-9", "B-5", "B-2", "B-3"]
    expect tab.texts(css(".latest .badge")) == [
      "Whole needle",
      "Whole needle",
      "On hold",
      "Searched, not found",
      "On hold",
      "Whole needle",
    ]
    expect tab.texts(css(".shortfall small"))[0] == "Line A · A-07"

    for bundle in ["B-2", "B-9"] { sokha.send(signing_off(sokha, bundle)) }
    expect becomes_true(15s, () => tab.is_visible("No bundle is on hold"))
  })
}

test "anyone who is signed in can check a bundle by its ticket" with test_tabs {
  play(() => {
    break_needle(open_desk(), "B-1", [30])
    tab = joined("ingrid", :inspector).open_tab("/")
    tab.type("Bundle's ticket", "?")
    tab.click("Check")
    expect tab.has_text(css(".bundle-check"), "Enter a short code")
    tab.type("Bundle's ticket", "b/1")
    tab.click("Check")
    expect verdict(tab) == "On hold"
  })
}

test "a new factory's first screen says how to begin" with test_tabs {
  play(() => {
    tab = signed_in("admin").open_tab("/")
    expect tab.is_visible("The log is empty") and tab.is_visible("0 breakages today")
  })
}

test "the menu leads back to the holds" with test_tabs {
  play(() => {
    tab = signed_in("admin").open_tab("/account")
    tab.click("Holds")
    expect tab.address() == "/" and tab.is_visible("No bundle is on hold")
  })
}

test "each link in the menu opens its own screen, for each role" with test_tabs {
  play(() => {
    tab = joined("ann", each(:inspector, :clerk, :officer, :admin)).open_tab("/account")
    for label in tab.texts(css("header nav a")) {
      tab.click(css("header nav a", text: label))
      expect tab.texts(css("header nav [aria-current=page]")) == [label]
        and not tab.is_visible(css(".refusal"))
    }
  })
}
