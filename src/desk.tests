import calls { Edit }
import tasks
import test_tabs { BrowserTab, css }
import server/scenarios { TestClient, anonymous, kill, start, wait }
import ./machines { MachineDetails }
import ./main { play }
import ./needles { NeedleDetails }
import ./bundles
import ./tolerance
import ./helpers/accounts { joined, sign_in_by_form, signed_in }
import ./helpers/factories { open_desk }
import ./helpers/forms { enter_breakage }
import ./helpers/records { break_needle, is_held, log_of, many_codes, recording }
import ./helpers/screens { figures, scan, verdict }

with scenarios

test "a bundle is held if any of its breakages is short, however its code is typed" {
  play(() => {
    dara = open_desk()
    break_needle(dara, "B-1", [30, 7.5])
    expect not is_held(dara, "B-1")
    break_needle(dara, "b 1", [30, 7.49])
    break_needle(dara, "B1", [38])
    expect is_held(dara, "b-១") and not is_held(dara, "B-10")
    expect dara.send(Server.bundles.find("B-1")).entries.map(entry => entry.status)
      == [:whole, :on_hold, :whole]
  })
}

test "the pieces are compared with the needle of their own machine" {
  play(() => {
    dara = open_desk()
    _ = dara.send(recording("A-07", "B-1", [33.3], ""))
    _ = dara.send(recording("B-02", "B-2", [33.3], ""))
    expect is_held(dara, "B-1") and not is_held(dara, "B-2")
  })
}

test "a lower length or a wider tolerance releases nothing, and applies from then on" {
  play(() => {
    (dara, sokha) = (open_desk(), joined("sokha", :officer))
    break_needle(dara, "B-1", [35])
    needle = copy sokha.send(Server.needles.list())[0]
    lowering = Edit.of(needle.details, NeedleDetails { ..needle.details, length: 37 })
    _ = sokha.send(Server.needles.update(needle.id, lowering))
    _ = sokha.send(Server.tolerance.update(Edit.of(0.5, 2)))
    break_needle(dara, "B-2", [35])
    expect is_held(dara, "B-1") and not is_held(dara, "B-2")
  })
}

test "a breakage that can't be right is refused, with the reason" {
  play(() => {
    dara = open_desk()
    expect break_needle(dara, "B-1", [29.7, 83]) fails e
      and e.message.starts_with("The pieces add up to 112.70 mm, but a whole needle is 38.00 mm.")
    expect break_needle(dara, "B-1", List.filled(31, 1)) fails e
      and e.message == "A breakage can have at most 30 pieces."
    expect break_needle(dara, " ", [38]) fails e and e.message == typing.code_advice
    expect dara.send(recording("Z-1", "B-1", [], "")) fails e
      and e.message == "There's no such machine."
    unreadable = Slip { machine: "A-07", bundle: "B-1", pieces: ["38", "1..5"], note: "" }
    expect dara.send(Server.desk.record(unreadable)) fails e and e.message == typing.length_advice

    details = copy dara.send(Server.machines.list())[0].details
    _ = dara.send(Server.machines.update("A-07", Edit.of(details, MachineDetails {
      ..details,
      is_in_use: false,
    })))

    expect break_needle(dara, "B-1", [38]) fails e and e.message.contains("out of use")
    expect dara.send(Server.bundles.find("B-1")).entries.is_empty()
  })
}

test "a bad nearby code, or over 20 that remain, is refused and records nothing" {
  play(() => {
    dara = open_desk()
    expect break_needle(dara, "B-1", [30], many_codes(21)) fails e
      and e.message == "A breakage can have at most 20 nearby bundles."
    expect break_needle(dara, "B-1", [30], ["B-2", "ក1"]) fails e
      and e.message == typing.code_advice
    expect log_of(dara).is_empty()

    break_needle(dara, "B-1", [30], many_codes(20) + ["n 7", "", "b1"])
    saved = copy dara.send(Server.bundles.find("N-20")).entries[0].bundles
    expect saved.map(bundle => bundle.code) == ["B-1"] + many_codes(20)
    expect saved.all(bundle => is_held(dara, bundle.code))
  })
}

test "an inspector, an admin or a stranger can't record a breakage" {
  play(() => {
    _ = open_desk()
    expect break_needle(joined("ann", each(:inspector, :admin)), "B-1", [38]) fails e
      and e.kind is :forbidden
    expect break_needle(anonymous(), "B-1", [38]) fails e and e.kind is :signed_out
    expect is_held(anonymous(), "B-1") fails e and e.kind is :signed_out
  })
}

// Each value of the parameter runs the tasks in another order.
test "clerks who record at the same moment get different numbers, with no gap" (_order: u32) {
  play(() => {
    clerks = [open_desk(), joined("bopha", :clerk), joined("vanna", :clerk)]
    simulate(only: [], () => {
      numbers = tasks.map_index(3, i => clerks[i].send(recording("A-07", "B-1", [], "")))
      expect numbers.sorted() == [1, 2, 3]
    })
  })
}

test "a breakage is saved once, and still holds, if the server crashes or its disk fails" {
  play(() => {
    dara = open_desk()
    (same_call, recording) =
      (dara.with_header("idempotency-key", "k1"), recording("A-07", "B-1", [30], ""))
    _ = simulate(() => same_call.post_call(recording))
    expect same_call.send(recording) == 1
    kill()
    start([])
    expect is_held(dara, "B-1") and dara.send(Server.bundles.find("B-1")).entries.size == 1
  })
}

// ## Through the page

test "the desk adds up the pieces as they're typed, and records a whole needle" with test_tabs {
  play(() => {
    tab = open_desk().open_tab("/desk")
    enter_breakage(tab, "b 7", ["20,1", "១០"])
    expect figures(tab) == ["38.00 mm", "30.10 mm", "7.90 mm", "0.50 mm"]
    expect tab.is_visible("7.90 mm is missing, so the bundle will be held.")
    tab.type("Piece 3", "77")
    expect tab.is_visible("That's more than a whole needle. Measure the pieces again.")
    tab.type("Piece 3", "7.7")
    expect tab.is_visible("The pieces make a whole needle.")
    tab.type("Note (optional)", "Hit the zip")
    tab.click("Record the breakage")
    expect tab.address() == "/bundles/B-7" and verdict(tab) == "Clear to move on"
    expect tab.texts(css(".pieces .number")) == ["20.10 mm", "10.00 mm", "7.70 mm"]
    expect tab.is_visible("Hit the zip")
    tab.click("Record another breakage")
    expect tab.value("Bundle") == "" and tab.value("Piece 1") == ""
  })
}

test "the desk uses the tolerance that the officer has set" with test_tabs {
  play(() => {
    tab = open_desk().open_tab("/desk")
    enter_breakage(tab, "B-7", ["37"])
    _ = joined("sokha", :officer).send(Server.tolerance.update(Edit.of(0.5, 1)))
    wait(15s)
    expect figures(tab)[3] == "1.00 mm" and tab.is_visible("The pieces make a whole needle.")
  })
}

test "the desk asks before it holds a bundle" with test_tabs {
  play(() => {
    dara = open_desk()
    tab = dara.open_tab("/desk")
    enter_breakage(tab, "B-7", ["30"])
    tab.click("Record the breakage")
    tab.click("Go back")
    expect not is_held(dara, "B-7") and tab.value("Piece 1") == "30"
    tab.click("Record the breakage")
    tab.click("Record and hold")
    expect verdict(tab) == "On hold"
  })
}

test "a length or a machine that can't be read stops the form" with test_tabs {
  play(() => {
    tab = open_desk().open_tab("/desk")
    enter_breakage(tab, "B-7", ["38", "1..5"])
    tab.click("Record the breakage")
    expect tab.is_visible("Enter millimeters, such as 12.5.") and tab.address() == "/desk"
    tab.type("Piece 2", "")
    tab.type("Machine", "Z-9")
    tab.press_in("Machine", "escape")
    tab.click("Record the breakage")
    expect tab.is_visible("Choose a machine from the list.") and tab.address() == "/desk"
  })
}

test "scanning a machine that isn't listed doesn't choose another" with test_tabs {
  play(() => {
    dara = open_desk()
    dara.send(Server.machines.add("A-12", dara.send(Server.machines.list())[1].details))
    tab = dara.open_tab("/desk")
    tab.type("Machine", "A-1")
    tab.press_in("Machine", "enter")
    tab.type("Bundle", "B-7")
    tab.type("Piece 1", "33.3")
    tab.click("Record the breakage")
    expect dara.send(Server.bundles.find("B-7")).entries.is_empty()
    expect tab.is_visible("Choose a machine from the list.")
  })
}

test "a scanned code chooses the machine that has that code, or none" with test_tabs {
  play(() => {
    (dara, codes) = (open_desk(), ["A-12", "A-120", "BA-12", "BA-1"])
    details = copy dara.send(Server.machines.list())[0].details
    for code in codes { dara.send(Server.machines.add(code, details)) }
    tab = dara.open_tab("/desk")
    for code in codes {
      for start in 0..code.size {
        for end in start + 1..=code.size {
          tab.type("Machine", code[start..end].lower_ascii())
          tab.press_in("Machine", "enter")
          scanned = codes.filter(it => typing.tidy_code(code[start..end]) == it)
          expect tab.texts(css(".comparison h2")) == scanned.map(it => "DB×1 on {it}")
        }
      }
    }
  })
}

test "part of a code suggests machines, and an arrow chooses one" with test_tabs {
  play(() => {
    tab = open_desk().open_tab("/desk")
    tab.type("Machine", "02")
    tab.press_in("Machine", "arrowdown")
    tab.press("enter")
    expect tab.value("Machine") == "B-02" and tab.is_focused("Bundle")
  })
}

test "Enter from a scanner or a caliper moves on, and doesn't send the form" with test_tabs {
  play(() => {
    tab = open_desk().open_tab("/desk")
    enter_breakage(tab, "B-7", ["38"])
    tab.press_in("Bundle", "enter")
    expect tab.is_focused("Piece 1")
    tab.press("enter")
    expect tab.is_focused("Piece 2")
    tab.press("enter")
    expect tab.is_focused("Nearby bundle 1") and tab.address() == "/desk"
  })
}

test "a breakage is recorded once, whatever the network does" with test_tabs {
  play(() => {
    dara = open_desk()
    tab = dara.open_tab("/desk")
    enter_breakage(tab, "B-7", ["38"])
    tab.set_network(each(:lost_request(1), :lost_reply(1), :repeat(5s)))
    tab.click("Record the breakage")
    wait(45s)
    expect dara.send(Server.bundles.find("B-7")).entries.size == 1
      and tab.address() == "/bundles/B-7"
  })
}

// ## Nearby bundles

fn type_nearby(tab: BrowserTab, codes: [Text]) {
  for i, code in codes { tab.type("Nearby bundle {i + 1}", code) }
}

fn typed_nearby(tab: BrowserTab) -> List<Text> {
  List.filled_by(tab.count(css(".nearby-fields input")), i => tab.value("Nearby bundle {i + 1}"))
}

test "nearby bundles are kept with the form, counted in its verdict, and recorded" with test_tabs {
  play(() => {
    tab = open_desk().open_tab("/desk")
    enter_breakage(tab, "B-1", ["30"])
    type_nearby(tab, ["b 2", "B-៣", "B2", "B-1"])
    tab.reload()
    expect typed_nearby(tab) == ["b 2", "B-៣", "B2", "B-1", ""] and tab.is_visible(unrecorded)
    expect tab.is_visible("8.00 mm is missing, so 3 bundles will be held.")
    tab.click("Record the breakage")
    expect tab.is_visible("Put bundles B-1, B-2, B-3 on hold?")
    tab.click("Record and hold")
    expect tab.texts(css(".named a")) == ["B-1", "B-2", "B-3"]
    expect tab.texts(css(".named .status")) == ["On hold", "On hold", "On hold"]
    tab.click("Record another breakage")
    expect typed_nearby(tab) == [""]
  })
}

test "a whole needle's nearby bundles are recorded, and nothing is held" with test_tabs {
  play(() => {
    tab = open_desk().open_tab("/desk")
    enter_breakage(tab, "B-7", ["30", "8"])
    type_nearby(tab, ["B-8"])
    expect tab.is_visible("The pieces make a whole needle, so no bundle will be held.")
    tab.click("Record the breakage")
    expect tab.texts(css(".entry .badge")) == ["Whole needle"]
    expect tab.texts(css(".named .status")) == ["No search needed", "No search needed"]
  })
}

test "Enter after a nearby bundle moves to the next field, and doesn't send the form"
    with test_tabs {
  play(() => {
    tab = open_desk().open_tab("/desk")
    enter_breakage(tab, "B-7", ["38"])
    type_nearby(tab, ["B-8"])
    tab.press_in("Nearby bundle 1", "enter")
    expect tab.is_focused("Nearby bundle 2")
    tab.press("enter")
    expect tab.is_focused("Note (optional)") and tab.address() == "/desk"
  })
}

test "tickets that are scanned after the pieces are nearby bundles, and record nothing"
    with test_tabs {
  play(() => {
    dara = open_desk()
    (tab, is_short) = (dara.open_tab("/desk"), each(true, false))
    for entered in ["A-07", "C-1", if is_short { "30" } else { "38" }, "", "C-2", "C-3"] {
      scan(tab, entered)
    }

    expect log_of(dara).is_empty() and tab.count(css("dialog")) == 0
    expect typed_nearby(tab) == ["C-2", "C-3", ""]
    expect tab.is_visible("8.00 mm is missing, so 3 bundles will be held.") == is_short
    tab.click("Record the breakage")
    if is_short { tab.click("Record and hold") }
    expect tab.texts(css(".named a")) == ["C-1", "C-2", "C-3"]
  })
}

test "however the form was filled in, Enter leads from the pieces to the first blank nearby field"
    with test_tabs {
  set_time_limit(5m)
  play(() => {
    dara = open_desk()
    tab = dara.open_tab("/desk")
    pieces: List<Str> =
      each([], ["1"], ["", "1"], ["1", "1", "1"], List.filled(29, "1"), List.filled(30, "1"))
    enter_breakage(tab, "C-1", pieces)
    (nearby, first_blank): (List<Text>, Int) = each(([], 0), (["C-2"], 1), (["C-2", "C-3"], 0))
    type_nearby(tab, nearby)
    if first_blank < nearby.size { tab.type("Nearby bundle {first_blank + 1}", "") }

    // After a length there's a field for the next, unless it was the thirtieth.
    tab.focus("Piece {max(pieces.size, 1)}")
    if 0 < pieces.size < 30 {
      tab.press("enter")
      expect tab.is_focused("Piece {pieces.size + 1}")
    }

    tab.press("enter")
    scan(tab, "C-9")
    expect typed_nearby(tab)[first_blank] == "C-9"
    expect log_of(dara).is_empty() and tab.count(css("dialog")) == 0
  })
}

test "a bad nearby code, or 21 of them, leaves the form as it was typed, and 20 are accepted"
    with test_tabs {
  set_time_limit(2m)
  play(() => {
    dara = open_desk()
    tab = dara.open_tab("/desk")
    enter_breakage(tab, "B-1", ["30"])
    type_nearby(tab, ["ក1"])
    tab.click("Record the breakage")
    expect tab.has_text(css(".nearby-fields"), typing.code_advice)
      and typed_nearby(tab) == ["ក1", ""]

    type_nearby(tab, many_codes(21))
    expect tab.is_visible("That's 21 nearby bundles, and the most is 20.")
    tab.click("Record the breakage")
    expect tab.is_visible("A breakage can have at most 20 nearby bundles.")
    expect typed_nearby(tab) == many_codes(21) + [""] and log_of(dara).is_empty()

    tab.type("Nearby bundle 21", "n 7")
    tab.type("Nearby bundle 22", "b1")
    expect tab.is_visible("8.00 mm is missing, so 21 bundles will be held.")
    tab.click("Record the breakage")
    tab.click("Record and hold")
    tab.click("Holds")
    expect tab.texts(css("h1")) == ["21 bundles on hold"]
  })
}

test "the verdict and its button stay in view, and don't cover the field that's being scanned"
    with test_tabs {
  set_time_limit(2m)
  play(() => {
    tab = open_desk().open_tab("/desk")
    (width, height, nav_height) = each((360, 640, 56), (844, 390, 0), (1280, 600, 0))
    tab.resize(width, height)
    enter_breakage(tab, "B-1", ["30"])
    for i, code in many_codes(20) {
      tab.type("Nearby bundle {i + 1}", code)
      tab.press("enter")
      (bar, field) = (tab.bounding_box(css(".decision")), tab.bounding_box("Nearby bundle {i + 2}"))
      expect bar.y >= 0.0 and bar.y + bar.height <= F64(height - nav_height) + 0.5
      expect field.y >= 0.0 and field.y + field.height <= F64(height) and not bar.overlaps(field)
    }

    expect tab.has_text(css(".decision"), "21 bundles will be held")
    expect tab.has_text(css(".decision"), "Record the breakage")
  })
}

// ## A form that isn't recorded yet

const unrecorded = "This breakage isn't recorded yet."
const typed_form: List<Text> = ["A-07", "B-77", "25,4", "9", "Hit the zip"]
const empty_form: List<Text> = ["", "", "", "", ""]

fn form_values(tab: BrowserTab) -> List<Text> {
  ["Machine", "Bundle", "Piece 1", "Piece 2", "Note (optional)"].map(label => tab.value(label))
}

fn type_form(tab: BrowserTab) {
  enter_breakage(tab, "B-77", ["25,4", "9"])
  tab.type("Note (optional)", "Hit the zip")
}

test "the desk keeps its form through another screen and a reload, until it's recorded"
    with test_tabs {
  play(() => {
    dara = open_desk()
    tab = dara.open_tab("/desk")
    type_form(tab)
    tab.click("Record the breakage")
    tab.click("Go back")
    tab.click("Equipment")
    tab.click("Desk")
    tab.reload()
    expect form_values(tab) == typed_form and tab.is_visible(unrecorded) and log_of(dara).is_empty()

    tab.click("Record the breakage")
    tab.click("Record and hold")
    expect log_of(dara).map(row => (row.bundle, row.missing)) == [("B-77", 3.6)]
    expect tab.is_visible("Hit the zip")
    tab.click("Desk")
    expect form_values(tab) == empty_form and not tab.is_visible(unrecorded)
  })
}

// The ways to leave the desk and come back to it.
type Detour = link | back | reload | address | new_tab | sign_out | other_account

fn switch_account(tab: BrowserTab, name: Str) {
  tab.click("Sign out")
  sign_in_by_form(tab, name, "a-password")
  tab.click("Desk")
}

fn come_back(dara: TestClient, tab: BrowserTab, detour: Detour) -> BrowserTab {
  match detour {
    :link => {
      tab.click("Holds")
      tab.click("Desk")
    }
    :back => {
      tab.click("Holds")
      tab.back()
    }
    :reload => tab.reload()
    :address => tab.visit("/desk")
    :new_tab => {
      tab.close()
      return dara.open_tab("/desk")
    }
    :sign_out => switch_account(tab, "dara")
    :other_account => {
      switch_account(tab, "malis")
      expect form_values(tab) == empty_form and not tab.screen().contains("B-77")
      switch_account(tab, "dara")
    }
  }

  tab
}

type Ending = typed | declined | refused | cleared | recorded

test "however the desk is left, its form comes back just if it wasn't recorded or cleared"
    with test_tabs {
  set_time_limit(5m)
  play(() => {
    (dara, ending) = (open_desk(), each(Ending.all))
    var tab = dara.open_tab("/desk"), expected = copy typed_form
    type_form(tab)
    match ending {
      :typed => {}
      :declined => {
        tab.click("Record the breakage")
        tab.click("Go back")
      }
      :refused => {
        expected[3] = "90"
        tab.type("Piece 2", "90")
        tab.click("Record the breakage")
      }
      :cleared => {
        tab.reload()
        tab.click("Discard")
        expect form_values(tab) == empty_form
      }
      :recorded => {
        tab.click("Record the breakage")
        tab.click("Record and hold")
        tab.back()
      }
    }

    is_kept = ending is :typed | :declined | :refused
    tab = come_back(dara, tab, each(Detour.all))
    expect form_values(tab) == if is_kept { expected } else { empty_form }
    expect tab.is_visible(unrecorded) == is_kept
    expect log_of(signed_in("dara")).size == if ending is :recorded { 1 } else { 0 }
  })
}

test "a form that's on its way as the desk is left is recorded or comes back, but not both"
    with test_tabs {
  set_time_limit(5m)
  play(() => {
    dara = open_desk()
    first = dara.open_tab("/desk")
    type_form(first)
    first.click("Record the breakage")
    first.set_allowed(:dialogs, true)
    first.set_network(each(:lost_request(1), :lost_reply(1), :late_request(5s)))
    first.click("Record and hold")
    tab = come_back(dara, first, each(:link, :reload, :new_tab))
    wait(2m)
    tab.visit("/desk")
    expect form_values(tab) == if log_of(dara).is_empty() { typed_form } else { empty_form }
    expect not tab.screen().contains("may already have been saved")
    expect tab.is_visible(unrecorded) == log_of(dara).is_empty() and log_of(dara).size <= 1
  })
}

test "a form that's continued in a second tab is recorded from there, and leaves the first"
    with test_tabs {
  play(() => {
    dara = open_desk()
    first = dara.open_tab("/desk")
    type_form(first)
    second = dara.open_tab("/desk")
    second.click("Continue here")
    expect form_values(second) == typed_form
    second.click("Record the breakage")
    second.click("Record and hold")
    wait(5s)
    expect form_values(first) == empty_form and log_of(dara).size == 1
    first.reload()
    expect not first.screen().contains("B-77")
  })
}

test "a form whose session has ended isn't shown to whoever signs in over it" with test_tabs {
  play(() => {
    tab = open_desk().open_tab("/desk")
    type_form(tab)
    scenarios.move_clock(31 * 24h)
    tab.click("Record the breakage")
    tab.click("Record and hold")
    sign_in_by_form(tab, "malis", "a-password")
    expect form_values(tab) == empty_form and not tab.screen().contains("B-77")
    switch_account(tab, "dara")
    expect form_values(tab) == typed_form and tab.is_visible(unrecorded)
  })
}

// What the second release's page stored for `type_form`.
const old_draft: Str = embed "../test/second_release/draft.json"

test "a form that the second release kept comes back, and can be recorded" with test_tabs {
  play(() => {
    dara = open_desk()
    tab = dara.open_tab("/")
    tab.store(:unsent, "stet-draft/f9e5098d-6e22-4d31-8730-355878c2ef2f", old_draft)
    tab.visit("/desk")
    expect form_values(tab) == typed_form and tab.is_visible(unrecorded)
    expect typed_nearby(tab) == [""]
    tab.click("Record the breakage")
    tab.click("Record and hold")
    expect log_of(dara).map(row => (row.bundle, row.missing)) == [("B-77", 3.6)]
  })
}
