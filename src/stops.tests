// A save on a bundle's screen is stopped once if someone else has changed its breakage there.
import calls { Seen }
import tasks
import test_tabs { BrowserTab, css }
import server/scenarios { TestClient, wait }
import ../share/entry { Entry }
import ../site/src/marks { marks_on }
import ./main { play }
import ./nearby
import ./pieces
import ./bundles
import ./searches { FoundPiece }
import ./helpers/accounts { joined }
import ./helpers/factories { open_desk, three_bundles }
import ./helpers/forms {
  add_piece, enter_piece, enter_search, enter_search_together, sign_off_all, sign_off_alone,
}
import ./helpers/records {
  adding_piece, break_needle, first_entry, held, is_held, naming, search_count, signing_off,
  signing_together, striking_out,
}
import ./helpers/screens { figures, listed_to_sign, release_message, verdict, was_stopped }

with scenarios

fn missing(client: TestClient) -> Text { "{first_entry(client, "B-1").value.tally.missing()}" }

// ## The server

// Each value of the parameter runs the tasks in another order.
test "a piece that two people enter at once is counted once" (_order: u32) {
  play(() => {
    people = [open_desk(), joined("sokha", :officer)]
    break_needle(people[0], "B-1", [30])
    adding = adding_piece(people[0], 4)
    simulate(only: [], () => {
      replies = tasks.map_index(2, i => people[i].post_call(adding))
      expect replies.count(reply => reply.status() == 200) == 1
      expect is_held(people[0], "B-1")
    })
  })
}

test "a sign-off that lists fewer bundles than its breakage holds saves no search" {
  play(() => {
    (dara, sokha) = three_bundles()
    signing = signing_together(sokha)
    dara.send(naming(dara, "B-4"))
    expect sokha.send(signing) fails e and e.message.contains("changed since")
    expect search_count(dara) == 0 and held(dara) == ["B-1", "B-2", "B-3", "B-4"]
  })
}

// A mark that the page expected and didn't get could be someone else's, and go unnoticed.
test "each save adds just the marks that the page expects of it" {
  play(() => {
    (dara, sokha) = three_bundles()
    break_needle(dara, "B-4", [20], ["B-1"])
    break_needle(dara, "B-1", [38])
    sokha.send(signing_off(sokha, "B-3"))
    dara.send(adding_piece(dara, 1))
    earlier = sokha.send(Server.bundles.find("B-1")).entries
    save: marks.Save = each(
      :add_piece(1),
      :strike_out(1, 1),
      :add_nearby(1, "b 9"),
      :add_nearby(1, "b2"),
      :sign_off_together(1),
      :sign_off("B-1", []),
      :sign_off("B-1", [2, 1, 2]),
    )

    match save {
      :add_piece(_) => sokha.send(adding_piece(sokha, 1))
      :strike_out(_, index) => sokha.send(striking_out(sokha, index))
      :add_nearby(_, typed) => sokha.send(naming(sokha, typed))
      :sign_off_together(_) => _ = sokha.send(signing_together(sokha))
      :sign_off(code, found_for) => {
        found = found_for.map(number => FoundPiece { number, length: 1 })
        sokha.send(signing_off(sokha, code, found))
      }
    }

    for i, later in sokha.send(Server.bundles.find("B-1")).entries {
      var expected = marks_on(earlier[i])
      if save.is_on(earlier[i]) { expected += save.marks_added_to(earlier[i]) }
      expect marks_on(later).all(mark => expected.has(mark))
      expect expected.all(mark => marks_on(later).has(mark))
      expect (marks_on(later) == marks_on(earlier[i])) == (later == earlier[i])
    }
  })
}

// ## Every form

table Decision | opener: Str                    | sender: Str {
  add          | "Add a piece to No. 1"         | "Add the piece"
  strike       | "Strike out piece 1 of No. 1"  | "Strike it out"
  name_bundle  | "Add a nearby bundle to No. 1" | "Add the bundle"
  sign         | "Sign off a search"            | "Sign off and release"
}

fn enter_decision(tab: BrowserTab, decision: Decision) {
  match decision {
    :add => enter_piece(tab, "1")
    :strike => tab.type("Reason", "Wrong")
    :name_bundle => tab.type("Nearby bundle", "B-9")
    :sign => enter_search(tab)
  }
}

test "no decision is saved until its maker has been told of someone else's change" with test_tabs {
  set_time_limit(3m)
  play(() => {
    (dara, sokha) = (open_desk(), joined("sokha", :officer))
    break_needle(dara, "B-1", [30])
    (tab, decision) = (sokha.open_tab("/bundles/B-1"), each(Decision.all))
    is_open_first = each(true, false)
    if is_open_first { tab.click(decision.opener) }
    dara.send(adding_piece(dara, 4, "Under the plate"))
    changed = first_entry(dara, "B-1").value
    wait(each(0s, 3s, 1h))
    if not is_open_first { tab.click(decision.opener) }

    enter_decision(tab, decision)
    tab.click(decision.sender)
    expect first_entry(dara, "B-1").value == changed and was_stopped(tab)
    tab.click(decision.sender)
    expect first_entry(dara, "B-1").value != changed
  })
}

test "someone's own changes don't stop their next decision" with test_tabs {
  play(() => {
    break_needle(open_desk(), "B-1", [30])
    tab = joined("sokha", :officer).open_tab("/bundles/B-1")
    for decision in Decision.all {
      tab.click(decision.opener)
      enter_decision(tab, decision)
      tab.click(decision.sender)
    }

    expect verdict(tab) == "Clear to move on" and figures(tab)[1] == "1.00 mm"
  })
}

// ## Adding a piece

test "a form that's open when someone else adds the piece is stopped" with test_tabs {
  play(() => {
    (dara, sokha) = (open_desk(), joined("sokha", :officer))
    break_needle(dara, "B-1", [30])
    tab = dara.open_tab("/bundles/B-1")
    tab.click("Add a piece to No. 1")
    enter_piece(tab, "4")
    sokha.send(adding_piece(sokha, 4))
    wait(each(0s, 1m))
    tab.click("Add the piece")
    expect was_stopped(tab) and is_held(dara, "B-1")
  })
}

test "a piece that someone else added just before the form was opened isn't counted twice"
    with test_tabs {
  play(() => {
    (dara, sokha) = (open_desk(), joined("sokha", :officer))
    break_needle(dara, "B-1", [30])
    tab = dara.open_tab("/bundles/B-1")
    sokha.send(adding_piece(sokha, 4, "Under the plate"))
    wait(3s)
    add_piece(tab, "4", "Under the plate")
    expect is_held(dara, "B-1") and was_stopped(tab)
  })
}

test "a double click is stopped, and doesn't save with its second half" with test_tabs {
  play(() => {
    (dara, sokha) = three_bundles()
    tab = sokha.open_tab("/bundles/B-1")
    dara.send(adding_piece(dara, 4))
    wait(1m)
    tab.click("Add a piece to No. 1")
    enter_piece(tab, "4")
    tab.double_click("Add the piece")
    expect was_stopped(tab) and missing(dara) == "4.00"
    tab.click("Cancel")
    expect not was_stopped(tab)
  })
}

test "a piece from the same account's other screen stops a save too" with test_tabs {
  play(() => {
    (dara, _) = three_bundles()
    tab = dara.open_tab("/bundles/B-1")
    add_piece(dara.open_tab("/bundles/B-2", browser: "phone"), "4")
    wait(1m)
    add_piece(tab, "4")
    expect was_stopped(tab) and missing(dara) == "4.00"
  })
}

// ## One bundle's sign-off

test "a piece that's added from another bundle's screen stops a search of this one" with test_tabs {
  play(() => {
    (dara, sokha) = three_bundles()
    tab = sokha.open_tab("/bundles/B-2")
    tab.click("Sign off a search")
    dara.send(adding_piece(dara, 4))
    changed = first_entry(dara, "B-1").value
    wait(each(0s, 1m))
    enter_search(tab)
    tab.type("Piece found for No. 1", "4")
    tab.click("Sign off and release")
    expect was_stopped(tab) and first_entry(dara, "B-1").value == changed
    expect held(dara) == ["B-1", "B-2", "B-3"] and changed.tally.missing() == 4
  })
}

test "a search doesn't cover a needle that broke while its form was open" with test_tabs {
  play(() => {
    dara = open_desk()
    break_needle(dara, "B-1", [30])
    tab = joined("sokha", :officer).open_tab("/bundles/B-1")
    tab.click("Sign off a search")
    enter_search(tab, "Metal detector")
    break_needle(dara, "B-1", [20])
    wait(each(0s, 1m))
    tab.click("Sign off and release")
    expect was_stopped(tab) and is_held(dara, "B-1")
  })
}

test "a piece that's typed for a breakage which no longer holds doesn't block the form"
    with test_tabs {
  play(() => {
    dara = open_desk()
    for _ in 0..2 { break_needle(dara, "B-1", [30]) }
    tab = joined("sokha", :officer).open_tab("/bundles/B-1")
    tab.click("Sign off a search")
    enter_search(tab, "Metal detector")
    tab.type("Piece found for No. 1", "8")
    dara.send(adding_piece(dara, 8, "Brought to the desk"))
    wait(1m)
    tab.click("Sign off and release")
    expect was_stopped(tab)
    tab.click("Sign off and release")
    expect tab.texts(css(".entry .badge")) == ["Searched, not found", "Made whole later"]
  })
}

test "a sign-off that's stopped for a breakage which it doesn't cover leaves that one's stop"
    with test_tabs {
  play(() => {
    (dara, sokha) = three_bundles()
    sokha.send(signing_off(sokha, "B-1"))
    break_needle(dara, "B-1", [20])
    tab = sokha.open_tab("/bundles/B-1")
    dara.send(adding_piece(dara, 4))
    wait(1m)
    sign_off_alone(tab)
    expect was_stopped(tab)
    tab.click("Sign off and release")
    add_piece(tab, "4")
    expect was_stopped(tab) and held(dara) == ["B-2", "B-3"]
  })
}

test "a stop on one breakage doesn't use up the sign-off's stop for another" with test_tabs {
  play(() => {
    (dara, sokha) = three_bundles()
    break_needle(dara, "B-4", [20], ["B-1"])
    tab = sokha.open_tab("/bundles/B-1")
    for bundle in ["B-1", "B-4"] { dara.send(adding_piece(dara, 4, bundle: bundle)) }
    wait(1m)
    add_piece(tab, "1")
    expect was_stopped(tab)
    tab.click("Cancel")
    sign_off_alone(tab)
    expect was_stopped(tab) and is_held(dara, "B-1")
  })
}

// ## Signing off together

test "a bundle that's named meanwhile stops the form once, and is then listed" with test_tabs {
  play(() => {
    (dara, sokha) = three_bundles()
    (tab, is_open_first) = (sokha.open_tab("/bundles/B-2"), each(true, false))
    if is_open_first { tab.click("Sign off all 3 bundles") }
    dara.send(naming(dara, "B-4"))
    wait(each(0s, 3s, 1h))
    if not is_open_first { tab.click(css("button", showing: "Sign off all")) }

    enter_search_together(tab)
    tab.click("Sign off and release")
    expect was_stopped(tab) and search_count(dara) == 0
    expect listed_to_sign(tab) == ["B-1", "B-2", "B-3", "B-4"]
    tab.click("Sign off and release")
    expect release_message(tab) == ["Released B-1, B-2, B-3 and B-4."] and held(dara).is_empty()
  })
}

test "a needle that's made whole meanwhile stops the form, and gets no search" with test_tabs {
  play(() => {
    (dara, sokha) = three_bundles()
    tab = sokha.open_tab("/bundles/B-2")
    tab.click("Sign off all 3 bundles")
    enter_search_together(tab)
    dara.send(adding_piece(dara, 8))
    wait(each(0s, 1m))
    tab.click("Sign off and release")
    expect was_stopped(tab)
    expect tab.is_visible("No. 1 no longer holds any bundle.") and listed_to_sign(tab).is_empty()
    tab.click("Sign off and release")
    expect tab.has_text(css("dialog"), "nothing to sign off") and release_message(tab).is_empty()
    expect tab.texts(css(".entry .badge")) == ["Made whole later"] and search_count(dara) == 0
  })
}

test "an open form can still be signed once others have left it one bundle" with test_tabs {
  play(() => {
    (dara, sokha) = three_bundles()
    (tab, vanna) = (sokha.open_tab("/bundles/B-2"), joined("vanna", :officer))
    tab.click("Sign off all 3 bundles")
    enter_search_together(tab)
    for code in ["B-1", "B-2"] { vanna.send(signing_off(vanna, code)) }
    wait(each(0s, 1m))
    tab.click("Sign off and release")
    expect listed_to_sign(tab) == ["B-3"] and held(dara) == ["B-3"]
    tab.click("Sign off and release")
    expect release_message(tab) == ["Released B-3."] and held(dara).is_empty()
  })
}

// ## How long a change counts

test "an old change still stops a save, after one on another breakage" with test_tabs {
  set_time_limit(2m)
  play(() => {
    (dara, sokha) = three_bundles()
    break_needle(dara, "B-1", [20], ["B-4"])
    tab = sokha.open_tab("/bundles/B-1")
    dara.send(adding_piece(dara, 4))
    wait(each(9m, 11m, 8h))
    sign_off_all(tab, 2)
    expect not was_stopped(tab) and held(dara) == ["B-1", "B-2", "B-3"]

    add_piece(tab, "4")
    expect was_stopped(tab) and missing(dara) == "4.00" and held(dara) == ["B-1", "B-2", "B-3"]
    tab.click("Add the piece")
    expect missing(dara) == "0.00"
  })
}

test "a change that comes during a slow save stops the next one, and the slow save doesn't"
    with test_tabs {
  play(() => {
    (dara, sokha) = three_bundles()
    (tab, has_dara_added) = (sokha.open_tab("/bundles/B-1"), each(true, false))
    tab.set_network(:lost_reply(4))
    sign_off_alone(tab)
    wait(1s)
    expect held(dara) == ["B-2", "B-3"] and tab.count(css("dialog")) == 1
    if has_dara_added { dara.send(adding_piece(dara, 4)) }
    wait(1m)

    add_piece(tab, "4")
    expect was_stopped(tab) == has_dara_added
    expect missing(dara) == "4.00" and held(dara) == ["B-2", "B-3"]
  })
}

test "one change stops one save, whichever form the next is from" with test_tabs {
  play(() => {
    (dara, sokha) = three_bundles()
    tab = sokha.open_tab("/bundles/B-1")
    dara.send(naming(dara, "B-4"))
    wait(11m)
    sign_off_all(tab, 4)
    expect was_stopped(tab) and held(dara).size == 4
    tab.click("Sign off and release")
    expect held(dara).is_empty()
    add_piece(tab, "3")
    expect not was_stopped(tab) and missing(dara) == "5.00"
  })
}

test "a breakage counts from when it first appears, and leaving the screen starts afresh"
    with test_tabs {
  play(() => {
    (dara, sokha) = (open_desk(), joined("sokha", :officer))
    tab = sokha.open_tab("/bundles/B-1")
    break_needle(dara, "B-1", [30])
    wait(1m)
    (is_changed, has_left) = (each(false, true), each(false, true))
    if is_changed { dara.send(adding_piece(dara, 4)) }
    wait(1m)
    if has_left {
      tab.click("Holds")
      tab.back()
    }

    if each(false, true) { sign_off_alone(tab) } else { add_piece(tab, "1") }
    expect was_stopped(tab) == (is_changed and not has_left)
  })
}

// ## Any order of changes and saves

type Number = Int where 1 <= it <= 2
type Edit = piece | strike | nearby | repeated_nearby
type Save = edit_one(Edit, Number) | together(Number) | alone
type Pause = none_at_all | seconds | minutes

// `during` comes after the server has Sokha's save, and before she has its reply.
data Turn { before: (Edit, Number)?, pause: Pause, save: Save, during: (Edit, Number)? }

fn entry_of(client: TestClient, number: Int) -> Entry {
  copy client.send(Server.bundles.find("B-1")).entries[number - 1]
}

fn strikable(entry: Entry) -> Int? {
  at = try entry.pieces.find_last_where(piece => piece.strike is none)
  if at >= entry.signed_piece_count { at } else { none }
}

fn new_code(entry: Entry) -> Text { "N-{entry.number}-{entry.bundles.size}" }

// Returns whether the breakage changed.
fn change(dara: TestClient, what: Edit, number: Int) -> Bool {
  entry = entry_of(dara, number)
  seen = Seen.of(entry)
  match what {
    :strike if strikable(entry) is some(at) => dara.send(Server.pieces.strike_out(seen, at, "Slip"))
    :piece | :strike => dara.send(Server.pieces.add(seen, 1, "Under the plate"))
    :nearby => dara.send(Server.nearby.add(seen, new_code(entry)))
    :repeated_nearby => dara.send(Server.nearby.add(seen, "B-1"))
  }

  entry_of(dara, number) != entry
}

// Returns the form's button, and the breakages that it saves on. It's none if there's no such form.
fn prepare(tab: BrowserTab, save: Save, shown: [Entry]) -> (Text, List<Int>)? {
  match save {
    :edit_one(:piece, number) => {
      tab.click("Add a piece to No. {number}")
      enter_piece(tab, "1", "Floor")
      ("Add the piece", [number])
    }
    :edit_one(:strike, number) => {
      tab.click("Strike out piece {(try strikable(shown[number - 1])) + 1} of No. {number}")
      tab.type("Reason", "Slip")
      ("Strike it out", [number])
    }
    :edit_one(what, number) => {
      tab.click("Add a nearby bundle to No. {number}")
      tab.type(
        "Nearby bundle",
        if what is :nearby { new_code(shown[number - 1]) + "-S" } else { "b1" },
      )
      ("Add the bundle", [number])
    }
    :together(number) => {
      count = shown[number - 1].bundles.count(bundle => bundle.state is :on_hold)
      if count < 2 { return none }
      tab.click(css(".entry:nth-last-of-type({number}) .named-heading button"))
      enter_search_together(tab)
      ("Sign off and release", [number])
    }
    :alone => {
      holding = shown.filter(entry => entry.holds("B-1")).map(entry => entry.number)
      found_for = try holding.first()
      tab.click("Sign off a search")
      enter_search(tab)
      tab.type("Piece found for No. {found_for}", "1")
      ("Sign off and release", holding)
    }
  }
}

test "a save is stopped just if someone else has changed its breakage since the last stop" (
  turns: [Turn; 5],
) with test_tabs {
  set_time_limit(5m)
  play(() => {
    (dara, sokha) = (open_desk(), joined("sokha", :officer))
    for code in ["B-2", "B-3"] { break_needle(dara, "B-1", [5], [code, "B-4"]) }
    tab = sokha.open_tab("/bundles/B-1")

    // A bundle's own sign-off is also stopped by a change to a breakage that it doesn't save on.
    var unnoticed = Set<Int>(), unnoticed_by_sign_off = Set<Int>()
    for turn in turns {
      shown = [entry_of(dara, 1), entry_of(dara, 2)]
      (button, saved_on) = prepare(tab, turn.save, shown) else continue

      // Dara leaves alone the piece that Sokha's form is striking out.
      if turn.before is some((what, number))
          and (what is not :strike or turn.save != :edit_one(:strike, number))
          and change(dara, what, number) {
        unnoticed.add(number)
        unnoticed_by_sign_off.add(number)
      }

      match turn.pause {
        :none_at_all => {}
        :seconds => wait(5s)
        :minutes => wait(11m, jumps: 3)
      }

      is_alone = turn.save is :alone
      if saved_on.any(it => unnoticed.has(it)) or (is_alone and unnoticed_by_sign_off.size > 0) {
        earlier = dara.send(Server.bundles.find("B-1"))
        tab.click(button)
        expect was_stopped(tab) and dara.send(Server.bundles.find("B-1")) == earlier
        for number in saved_on {
          _ = unnoticed.swap_remove(number)
          _ = unnoticed_by_sign_off.swap_remove(number)
        }

        if is_alone { unnoticed_by_sign_off = Set() }
        wait(1s)
      }

      if turn.during is not none { tab.set_network(:lost_reply(2)) }
      tab.click(button)
      if turn.during is some((what, number)) and change(dara, what, number) {
        unnoticed.add(number)
        unnoticed_by_sign_off.add(number)
      }

      wait(15s)
      expect tab.count(css("dialog")) == 0 and not was_stopped(tab)
    }
  })
}
