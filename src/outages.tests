// What a screen says of a bundle while it can't hear from the server.
import test_tabs { BrowserTab, css }
import server/scenarios { becomes_true, consistently, kill, start, wait }
import ./bundles { verdict }
import ./desk { break_needle }
import ./main { play }
import ./nearby { three_bundles }
import ./searches { signing_off }

with scenarios

const unchecked = "Can't check this bundle"

test "a screen that has lost the server can't check its bundle, until it has caught up"
    with test_tabs {
  set_time_limit(2m)
  play(() => {
    (dara, sokha) = three_bundles()
    sokha.send(signing_off(sokha, "B-1"))
    (tab, other) = (dara.open_tab("/bundles/B-1"), dara.open_tab("/bundles/B-2"))
    tab.set_network(:offline)
    is_held_meanwhile = each(true, false)
    if is_held_meanwhile { break_needle(sokha, "B-1", []) }
    expect consistently(1m, () => verdict(other) == "On hold")
    expect verdict(tab) == unchecked and not tab.screen().contains("Clear to move on")

    tab.click("Dismiss")
    wait(1h)
    expect verdict(tab) == unchecked and verdict(other) == "On hold"
    tab.set_network(:ok)
    wait(5s)
    expect verdict(tab) == if is_held_meanwhile { "On hold" } else { "Clear to move on" }
  })
}
