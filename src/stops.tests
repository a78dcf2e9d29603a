// A save on a bundle's screen is stopped once if someone else has changed its breakage there.
import calls { Seen }
import test_tabs { BrowserTab, css }
import server/scenarios { TestClient, wait }
import ./entry { Entry }
import ./main { play }
import ./nearby
import ./pieces
import ./bundles
import ./helpers/accounts { joined }
import ./helpers/factories { open_desk, three_bundles }
import ./helpers/forms {
  add_piece, enter_piece, enter_search, enter_search_together, sign_off_all, sign_off_alone,
}
import ./helpers/records { adding_piece, break_needle, first_entry, held, naming, signing_off }
import ./helpers/screens { was_stopped }

with scenarios

fn missing(client: TestClient) -> Text { "{first_entry(client, "B-1").value.tally.missing()}" }

fn add_four(dara: TestClient) { dara.send(adding_piece(dara, 4, "Under the plate")) }

test "an old change still stops a save, after one on another breakage" with test_tabs {
  set_time_limit(2m)
  play(() => {
    (dara, sokha) = three_bundles()
    break_needle(dara, "B-1", [20], ["B-4"])
    tab = sokha.open_tab("/bundles/B-1")
    add_four(dara)
    wait(each(9m, 11m, 8h))
    sign_off_all(tab, 2)
    expect not was_stopped(tab) and held(dara) == ["B-1", "B-2", "B-3"]

    add_piece(tab, "4")
    expect was_stopped(tab) and missing(dara) == "4.00" and held(dara) == ["B-1", "B-2", "B-3"]
    tab.click("Add the piece")
    expect missing(dara) == "0.00"
  })
}

test "a change that comes during a slow save stops the next one, and the slow save doesn't"
    with test_tabs {
  play(() => {
    (dara, sokha) = three_bundles()
    (tab, has_dara_added) = (sokha.open_tab("/bundles/B-1"), each(true, false))
    tab.set_network(:lost_reply(4))
    sign_off_alone(tab)
    wait(1s)
    expect held(dara) == ["B-2", "B-3"] and tab.count(css("dialog")) == 1
    if has_dara_added { add_four(dara) }
    wait(1m)

    add_piece(tab, "4")
    expect was_stopped(tab) == has_dara_added
    expect missing(dara) == "4.00" and held(dara) == ["B-2", "B-3"]
  })
}

test "one change stops one save, whichever form the next is from" with test_tabs {
  play(() => {
    (dara, sokha) = three_bundles()
    tab = sokha.open_tab("/bundles/B-1")
    dara.send(naming(dara, "B-4"))
    wait(11m)
    sign_off_all(tab, 4)
    expect was_stopped(tab) and held(dara).size == 4
    tab.click("Sign off and release")
    expect held(dara).is_empty()
    add_piece(tab, "3")
    expect not was_stopped(tab) and missing(dara) == "5.00"
  })
}

test "a double click is stopped, and doesn't save with its second half" with test_tabs {
  play(() => {
    (dara, sokha) = three_bundles()
    tab = sokha.open_tab("/bundles/B-1")
    add_four(dara)
    wait(1m)
    tab.click("Add a piece to No. 1")
    enter_piece(tab, "4")
    tab.double_click("Add the piece")
    expect was_stopped(tab) and missing(dara) == "4.00"
    tab.click("Cancel")
    expect not was_stopped(tab)
  })
}

test "a piece from the same account's other screen stops a save too" with test_tabs {
  play(() => {
    (dara, _) = three_bundles()
    tab = dara.open_tab("/bundles/B-1")
    add_piece(dara.open_tab("/bundles/B-2", browser: "phone"), "4")
    wait(1m)
    add_piece(tab, "4")
    expect was_stopped(tab) and missing(dara) == "4.00"
  })
}

test "a sign-off that's stopped for a breakage which it doesn't cover leaves that one's stop"
    with test_tabs {
  play(() => {
    (dara, sokha) = three_bundles()
    sokha.send(signing_off(sokha, "B-1"))
    break_needle(dara, "B-1", [20])
    tab = sokha.open_tab("/bundles/B-1")
    add_four(dara)
    wait(1m)
    sign_off_alone(tab)
    expect was_stopped(tab)
    tab.click("Sign off and release")
    add_piece(tab, "4")
    expect was_stopped(tab) and held(dara) == ["B-2", "B-3"]
  })
}

test "a breakage counts from when it first appears, and leaving the screen starts afresh"
    with test_tabs {
  play(() => {
    (dara, sokha) = (open_desk(), joined("sokha", :officer))
    tab = sokha.open_tab("/bundles/B-1")
    break_needle(dara, "B-1", [30])
    wait(1m)
    (is_changed, has_left) = (each(false, true), each(false, true))
    if is_changed { add_four(dara) }
    wait(1m)
    if has_left {
      tab.click("Holds")
      tab.back()
    }

    if each(false, true) { sign_off_alone(tab) } else { add_piece(tab, "1") }
    expect was_stopped(tab) == (is_changed and not has_left)
  })
}

// ## Any order of changes and saves

type Number = Int where 1 <= it <= 2
type Edit = piece | strike | nearby | repeated_nearby
type Save = edit_one(Edit, Number) | together(Number) | alone
type Pause = none_at_all | seconds | minutes

// `during` comes after the server has Sokha's save, and before she has its reply.
data Turn { before: (Edit, Number)?, pause: Pause, save: Save, during: (Edit, Number)? }

fn entry_of(client: TestClient, number: Int) -> Entry {
  copy client.send(Server.bundles.find("B-1")).entries[number - 1]
}

fn strikable(entry: Entry) -> Int? {
  at = try entry.pieces.find_last_where(piece => piece.strike is none)
  if at >= entry.signed_piece_count { at } else { none }
}

fn new_code(entry: Entry) -> Text { "N-{entry.number}-{entry.bundles.size}" }

// Returns whether the breakage changed.
fn change(dara: TestClient, what: Edit, number: Int) -> Bool {
  entry = entry_of(dara, number)
  seen = Seen.of(entry)
  match what {
    :strike if strikable(entry) is some(at) => dara.send(Server.pieces.strike_out(seen, at, "Slip"))
    :piece | :strike => dara.send(Server.pieces.add(seen, 1, "Under the plate"))
    :nearby => dara.send(Server.nearby.add(seen, new_code(entry)))
    :repeated_nearby => dara.send(Server.nearby.add(seen, "B-1"))
  }

  entry_of(dara, number) != entry
}

// Returns the form's button, and the breakages that it saves on. It's none if there's no such form.
fn prepare(tab: BrowserTab, save: Save, shown: [Entry]) -> (Text, List<Int>)? {
  match save {
    :edit_one(:piece, number) => {
      tab.click("Add a piece to No. {number}")
      enter_piece(tab, "1", "Floor")
      ("Add the piece", [number])
    }
    :edit_one(:strike, number) => {
      tab.click("Strike out piece {(try strikable(shown[number - 1])) + 1} of No. {number}")
      tab.type("Reason", "Slip")
      ("Strike it out", [number])
    }
    :edit_one(what, number) => {
      tab.click("Add a nearby bundle to No. {number}")
      tab.type(
        "Nearby bundle",
        if what is :nearby { new_code(shown[number - 1]) + "-S" } else { "b1" },
      )
      ("Add the bundle", [number])
    }
    :together(number) => {
      count = shown[number - 1].bundles.count(bundle => bundle.state is :on_hold)
      if count < 2 { return none }
      tab.click(css(".entry:nth-last-of-type({number}) .named-heading button"))
      enter_search_together(tab)
      ("Sign off and release", [number])
    }
    :alone => {
      holding = shown.filter(entry => entry.holds("B-1")).map(entry => entry.number)
      found_for = try holding.first()
      tab.click("Sign off a search")
      enter_search(tab)
      tab.type("Piece found for No. {found_for}", "1")
      ("Sign off and release", holding)
    }
  }
}

test "a save is stopped just if someone else has changed its breakage since the last stop" (
  turns: [Turn; 5],
) with test_tabs {
  set_time_limit(5m)
  play(() => {
    (dara, sokha) = (open_desk(), joined("sokha", :officer))
    for code in ["B-2", "B-3"] { break_needle(dara, "B-1", [5], [code, "B-4"]) }
    tab = sokha.open_tab("/bundles/B-1")

    // A bundle's own sign-off is also stopped by a change to a breakage that it doesn't save on.
    var unnoticed = Set<Int>(), unnoticed_by_sign_off = Set<Int>()
    for turn in turns {
      shown = [entry_of(dara, 1), entry_of(dara, 2)]
      (button, saved_on) = prepare(tab, turn.save, shown) else continue

      // Dara leaves alone the piece that Sokha's form is striking out.
      if turn.before is some((what, number))
          and (what is not :strike or turn.save != :edit_one(:strike, number))
          and change(dara, what, number) {
        unnoticed.add(number)
        unnoticed_by_sign_off.add(number)
      }

      match turn.pause {
        :none_at_all => {}
        :seconds => wait(5s)
        :minutes => wait(11m, jumps: 3)
      }

      is_alone = turn.save is :alone
      if saved_on.any(it => unnoticed.has(it)) or (is_alone and unnoticed_by_sign_off.size > 0) {
        earlier = dara.send(Server.bundles.find("B-1"))
        tab.click(button)
        expect was_stopped(tab) and dara.send(Server.bundles.find("B-1")) == earlier
        for number in saved_on {
          _ = unnoticed.swap_remove(number)
          _ = unnoticed_by_sign_off.swap_remove(number)
        }

        if is_alone { unnoticed_by_sign_off = Set() }
        wait(1s)
      }

      if turn.during is not none { tab.set_network(:lost_reply(2)) }
      tab.click(button)
      if turn.during is some((what, number)) and change(dara, what, number) {
        unnoticed.add(number)
        unnoticed_by_sign_off.add(number)
      }

      wait(15s)
      expect tab.count(css("dialog")) == 0 and not was_stopped(tab)
    }
  })
}
