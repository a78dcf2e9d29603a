// The form that signs off a breakage's bundles together. searches.tests has the server's side, and
// stops.tests what happens if someone else changes the breakage meanwhile.
import calls { Seen }
import test_tabs { BrowserTab, css }
import server/scenarios { TestClient, becomes_true, consistently, wait }
import ./account
import ./bundles
import ./holds
import ./main { play }
import ./pieces
import ./helpers/accounts { joined, signed_in }
import ./helpers/factories { three_bundles }
import ./helpers/forms { enter_search_together, sign_off_all, sign_off_alone, together_tick }
import ./helpers/records {
  adding_piece, break_needle, first_entry, held, is_held, naming, search_count, signing_off,
}
import ./helpers/screens { listed_to_sign, release_message, verdict }

with scenarios

const sign = "Sign off and release"

fn is_offered(tab: BrowserTab) -> Bool { tab.has_text(css("main"), "Sign off all") }

test "one form, with a method and a tick, releases all of a breakage's bundles" with test_tabs {
  play(() => {
    (dara, sokha) = three_bundles()
    tab = sokha.open_tab("/bundles/B-2")
    tab.click("Sign off all 3 bundles")
    expect tab.texts(css(".sought b")) == ["No. 1: 8.00 mm missing"]
    expect listed_to_sign(tab) == ["B-1", "B-2", "B-3"]
    expect tab.has_text(css("dialog"), "sign that one off on its own screen first")

    (first, second) = each(("Metal detector", together_tick), (together_tick, "Metal detector"))
    tab.click(first)
    tab.click(sign)
    expect search_count(dara) == 0
    tab.click(second)
    tab.type("Note (optional)", "One trolley")
    tab.click(sign)

    wait(10m)
    expect release_message(tab) == ["Released B-1, B-2 and B-3."] and listed_to_sign(tab).is_empty()
    expect tab.is_focused(css(".outcome"))
    for code in ["B-1", "B-3", "B-2"] {
      tab.click(code)
      expect verdict(tab) == "Clear to move on" and not is_offered(tab)
      expect tab.texts(css(".entry .badge")) == ["Searched, not found"]
      expect tab.texts(css(".search p")).join("|")
        == List.filled(3, "Metal detector|One trolley").join("|")
      expect tab.texts(css(".search b")).all(it => it.contains("sokha (no. 4), Mar 1, 2027, 4:00"))
    }
  })
}

test "a bundle that was searched on its own isn't listed, and keeps its search" with test_tabs {
  play(() => {
    (dara, sokha) = three_bundles()
    tab = sokha.open_tab("/bundles/B-2")
    sign_off_alone(tab, found: "3")
    own = copy first_entry(dara, "B-2").value.bundles[1].search

    wait(1h)
    tab.click("Sign off all 2 bundles")
    expect tab.texts(css(".sought b")) == ["No. 1: 5.00 mm missing"]
    expect listed_to_sign(tab) == ["B-1", "B-3"]
    enter_search_together(tab, "Metal detector")
    tab.click(sign)
    expect release_message(tab) == ["Released B-1 and B-3."]
    searched = first_entry(dara, "B-2").value.bundles.filter_map(it => copy it.search)
    expect searched.map(it => it.method) == [:metal_detector, :by_hand, :metal_detector]
    expect searched[1] == own and searched[0].signed.at - searched[1].signed.at >= 1h
  })
}

test "a breakage that holds one bundle, or none, has no button to sign off all" with test_tabs {
  play(() => {
    (dara, sokha) = three_bundles()
    for code in ["B-1", "B-2"] { sokha.send(signing_off(sokha, code)) }
    tab = sokha.open_tab("/bundles/{each("B-1", "B-3")}")
    expect held(dara) == ["B-3"] and not is_offered(tab)
    dara.send(adding_piece(dara, 8))
    tab.reload()
    expect held(dara).is_empty() and not is_offered(tab)
  })
}

test "nobody but the officer is offered the button" with test_tabs {
  play(() => {
    (dara, _) = three_bundles()
    for person in [dara, signed_in("admin"), joined("ingrid", :inspector)] {
      tab = person.open_tab("/bundles/B-2", browser: person.send(Server.account.me()).name)
      expect verdict(tab) == "On hold" and not is_offered(tab)
    }
  })
}

test "the message doesn't release a bundle that another breakage holds" with test_tabs {
  play(() => {
    (dara, sokha) = three_bundles()
    (others, message): (List<Text>, List<Text>) = each(
      (
        ["B-2"],
        [
          "Released B-1 and B-3.",
          "B-2 is still on hold for another breakage, so leave its tag on.",
        ],
      ),
      (
        ["B-1", "B-2", "B-3"],
        ["B-1, B-2 and B-3 are still on hold for other breakages, so leave their tags on."],
      ),
    )
    for code in others { break_needle(dara, code, [20]) }
    tab = sokha.open_tab("/bundles/B-2")
    sign_off_all(tab, 3)
    expect release_message(tab) == message and verdict(tab) == "On hold" and held(dara) == others

    // Her own change doesn't stop her from finishing this bundle.
    sign_off_alone(tab)
    expect verdict(tab) == "Clear to move on"
  })
}

const b3_held: List<Text> = [
  "Released B-1 and B-2.",
  "B-3 is still on hold for another breakage, so leave its tag on.",
]

test "the message follows a bundle that's held again, and then released" with test_tabs {
  play(() => {
    (dara, sokha) = three_bundles()
    tab = sokha.open_tab("/bundles/B-1")
    sign_off_all(tab, 3)
    expect release_message(tab) == ["Released B-1, B-2 and B-3."]
    break_needle(dara, "B-3", [30])
    wait(3s)
    expect release_message(tab) == b3_held
    second = Seen.of(dara.send(Server.bundles.find("B-3")).entries[1])
    dara.send(Server.pieces.add(second, 8, "On the floor"))
    wait(3s)
    expect release_message(tab) == ["Released B-1, B-2 and B-3."]
  })
}

test "the message comes even if the first reply is lost, and the next form starts blank"
    with test_tabs {
  play(() => {
    (dara, sokha) = three_bundles()
    tab = sokha.open_tab("/bundles/B-2")
    tab.click("Sign off all 3 bundles")
    enter_search_together(tab, "Metal detector")
    tab.set_network(:lost_reply(1))
    tab.click(sign)
    wait(1m)
    expect release_message(tab) == ["Released B-1, B-2 and B-3."]

    for code in ["B-4", "B-5"] { dara.send(naming(dara, code)) }
    wait(1m)
    tab.click("Sign off all 2 bundles")
    expect not tab.is_checked(together_tick) and not tab.is_checked("Metal detector")
  })
}

test "the message comes even if the form was closed while it was being sent" with test_tabs {
  play(() => {
    tab = three_bundles().1.open_tab("/bundles/B-2")
    tab.click("Sign off all 3 bundles")
    enter_search_together(tab)
    tab.set_network(:late_request(5s))
    tab.click(sign)
    tab.press("escape")
    wait(1m)
    expect release_message(tab) == ["Released B-1, B-2 and B-3."]
  })
}

test "on a phone, the officer can read all 21 codes, and signs for that breakage alone"
    with test_tabs {
  set_time_limit(2m)
  play(() => {
    (dara, sokha) = three_bundles()
    stem = each("C", "ABCDEFGHIJKLMNOPQRSTUVWXYZWWW")  // The longest code has 32 characters.
    codes = List.filled_by(21, i => "{stem}-{i + 1}")
    break_needle(dara, codes[0], [], codes[1..])
    tab = sokha.open_tab("/bundles/{codes[0]}")
    tab.resize(360, 640)
    tab.click("Sign off all 21 bundles")
    expect listed_to_sign(tab) == codes
    frame = tab.bounding_box(css("dialog"))
    for i in 1..=21 {
      box = tab.bounding_box(css(".listed li:nth-child({i})"))
      expect 0.0 <= frame.x <= box.x and box.x + box.width <= frame.x + frame.width <= 360.0
    }

    enter_search_together(tab)
    tab.click(sign)
    expect release_message(tab) == ["Released {codes[..20].join(", ")} and {codes[20]}."]
    expect 0.0 <= tab.bounding_box(css(".outcome b:first-child")).y < 560.0  // above the nav
    expect search_count(dara, codes[0]) == 21
    expect dara.send(Server.holds.board()).holds.map(hold => hold.bundle) == ["B-1", "B-2", "B-3"]
  })
}

// ## The message, as the holds change

type Which = Int where 1 <= it <= 3
type Event = broken(Which) | searched(Which) | outage(Which)

const signed_codes: List<Text> = ["B-1", "B-2", "B-3"]

// The codes that the message calls released, and those that it says are on hold.
fn sorted_codes(tab: BrowserTab) -> (List<Text>, List<Text>) {
  lines = release_message(tab)
  (
    signed_codes.filter(
      code => lines.any(line => line.contains("Released") and line.contains(code))
    ),
    signed_codes.filter(
      code => lines.any(line => line.contains("on hold") and line.contains(code))
    ),
  )
}

fn sorted_by_holds(client: TestClient) -> (List<Text>, List<Text>) {
  (signed_codes.filter(code => not is_held(client, code)), held(client))
}

test "the message sorts its bundles by their holds now, and releases none in an outage" (
  during_lost_reply: Which?,
  events: [Event; 3],
) with test_tabs {
  set_time_limit(5m)
  play(() => {
    (dara, sokha) = three_bundles()
    tab = sokha.open_tab("/bundles/B-1")
    if during_lost_reply is not none { tab.set_network(:lost_reply(2)) }
    sign_off_all(tab, 3)
    if during_lost_reply is some(which) { break_needle(dara, "B-{which}", [30]) }
    expect becomes_true(15s, () => sorted_codes(tab) != ([], []))
    expect sorted_codes(tab) == sorted_by_holds(dara)

    for event in events {
      match event {
        :broken(which) => break_needle(dara, "B-{which}", [30])
        :searched(which) => if is_held(dara, "B-{which}") {
          sokha.send(signing_off(sokha, "B-{which}"))
        }
        :outage(which) => {
          was_held = held(dara)
          tab.set_network(:offline)
          break_needle(dara, "B-{which}", [30])
          wait(20s)
          expect sorted_codes(tab) == ([], was_held)
          tab.set_network(:ok)
          expect consistently(5s, () => not sorted_codes(tab).0.has("B-{which}"))
        }
      }

      wait(3s)
      expect sorted_codes(tab) == sorted_by_holds(dara)
    }
  })
}
