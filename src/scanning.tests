// A scanner types a ticket and Enter, wherever the focus happens to be.
import test_tabs { BrowserTab, css }
import server/scenarios
import ../share/typing
import ./bundles { verdict }
import ./main { play }
import ./nearby { held, three_bundles }
import ./searches { signing_off }

with scenarios

pub fn scan(tab: BrowserTab, ticket: Str) {
  for key in ticket.chars {
    tab.press(if key == ' ' { "space" } else { "{key}" })
  }

  tab.press("enter")
}

fn answer(tab: BrowserTab) -> Text { "{tab.texts(css("h1")).join("")}: {verdict(tab)}" }

test "each ticket that's scanned opens its own bundle, unless a form is open" with test_tabs {
  play(() => {
    (dara, sokha) = three_bundles()
    sokha.send(signing_off(sokha, "B-1"))
    tab = dara.open_tab("/")
    tab.type("Bundle's ticket", "B-1")
    tab.press("enter")
    expect answer(tab) == "Bundle B-1: Clear to move on"
    scan(tab, "b 2")
    expect answer(tab) == "Bundle B-2: On hold"
    scan(tab, "B-9")
    expect answer(tab) == "Bundle B-9: No breakage recorded"
    scan(tab, "??")
    expect tab.is_visible(typing.code_advice)
    scan(tab, "B-1")
    expect answer(tab) == "Bundle B-1: Clear to move on" and not tab.is_visible(typing.code_advice)

    tab.click("Add a nearby bundle to No. 1")
    scan(tab, "B-4")
    expect tab.address() == "/bundles/B-1" and held(dara) == ["B-2", "B-3", "B-4"]
  })
}
