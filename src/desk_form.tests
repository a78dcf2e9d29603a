// Filling in the desk's form, by hand or with a scanner and a caliper.
import calls { Edit }
import test_tabs { css }
import server/scenarios { wait }
import ../share/typing
import ./bundles
import ./machines
import ./main { play }
import ./tolerance
import ./helpers/accounts { joined }
import ./helpers/factories { open_desk, three_bundles_at_one_machine }
import ./helpers/forms { enter_breakage, enter_nearby }
import ./helpers/records { is_held, log_of, many_codes }
import ./helpers/screens { figures, scan, typed_nearby, verdict }

with scenarios

test "the desk adds up the pieces as they're typed, and records a whole needle" with test_tabs {
  play(() => {
    tab = open_desk().open_tab("/desk")
    enter_breakage(tab, "b 7", ["20,1", "១០"])
    expect figures(tab) == ["38.00 mm", "30.10 mm", "7.90 mm", "0.50 mm"]
    expect tab.is_visible("7.90 mm is missing, so the bundle will be held.")
    tab.type("Piece 3", "77")
    expect tab.is_visible("That's more than a whole needle. Measure the pieces again.")
    tab.type("Piece 3", "7.7")
    expect tab.is_visible("The pieces make a whole needle.")
    tab.type("Note (optional)", "Hit the zip")
    tab.click("Record the breakage")
    expect tab.address() == "/bundles/B-7" and verdict(tab) == "Clear to move on"
    expect tab.texts(css(".pieces .number")) == ["20.10 mm", "10.00 mm", "7.70 mm"]
    expect tab.is_visible("Hit the zip")
    tab.click("Record another breakage")
    expect tab.value("Bundle") == "" and tab.value("Piece 1") == ""
  })
}

test "the desk uses the tolerance that the officer has set" with test_tabs {
  play(() => {
    tab = open_desk().open_tab("/desk")
    enter_breakage(tab, "B-7", ["37"])
    _ = joined("sokha", :officer).send(Server.tolerance.update(Edit.of(0.5, 1)))
    wait(15s)
    expect figures(tab)[3] == "1.00 mm" and tab.is_visible("The pieces make a whole needle.")
  })
}

test "the desk asks before it holds a bundle" with test_tabs {
  play(() => {
    dara = open_desk()
    tab = dara.open_tab("/desk")
    enter_breakage(tab, "B-7", ["30"])
    tab.click("Record the breakage")
    tab.click("Go back")
    expect not is_held(dara, "B-7") and tab.value("Piece 1") == "30"
    tab.click("Record the breakage")
    tab.click("Record and hold")
    expect verdict(tab) == "On hold"
  })
}

test "a length or a machine that can't be read stops the form" with test_tabs {
  play(() => {
    tab = open_desk().open_tab("/desk")
    enter_breakage(tab, "B-7", ["38", "1..5"])
    tab.click("Record the breakage")
    expect tab.is_visible("Enter millimeters, such as 12.5.") and tab.address() == "/desk"
    tab.type("Piece 2", "")
    tab.type("Machine", "Z-9")
    tab.press_in("Machine", "escape")
    tab.click("Record the breakage")
    expect tab.is_visible("Choose a machine from the list.") and tab.address() == "/desk"
  })
}

test "scanning a machine that isn't listed doesn't choose another" with test_tabs {
  play(() => {
    dara = open_desk()
    dara.send(Server.machines.add("A-12", dara.send(Server.machines.list())[1].details))
    tab = dara.open_tab("/desk")
    tab.type("Machine", "A-1")
    tab.press_in("Machine", "enter")
    tab.type("Bundle", "B-7")
    tab.type("Piece 1", "33.3")
    tab.click("Record the breakage")
    expect dara.send(Server.bundles.find("B-7")).entries.is_empty()
    expect tab.is_visible("Choose a machine from the list.")
  })
}

test "a scanned code chooses the machine that has that code, or none" with test_tabs {
  play(() => {
    (dara, codes) = (open_desk(), ["A-12", "A-120", "BA-12", "BA-1"])
    details = copy dara.send(Server.machines.list())[0].details
    for code in codes { dara.send(Server.machines.add(code, details)) }
    tab = dara.open_tab("/desk")
    for code in codes {
      for start in 0..code.size {
        for end in start + 1..=code.size {
          tab.type("Machine", code[start..end].lower_ascii())
          tab.press_in("Machine", "enter")
          scanned = codes.filter(it => typing.tidy_code(code[start..end]) == it)
          expect tab.texts(css(".comparison h2")) == scanned.map(it => "DB×1 on {it}")
        }
      }
    }
  })
}

test "part of a code suggests machines, and an arrow chooses one" with test_tabs {
  play(() => {
    tab = open_desk().open_tab("/desk")
    tab.type("Machine", "02")
    tab.press_in("Machine", "arrowdown")
    tab.press("enter")
    expect tab.value("Machine") == "B-02" and tab.is_focused("Bundle")
  })
}

test "Enter from a scanner or a caliper moves on, and doesn't send the form" with test_tabs {
  play(() => {
    tab = open_desk().open_tab("/desk")
    enter_breakage(tab, "B-7", ["38"])
    tab.press_in("Bundle", "enter")
    expect tab.is_focused("Piece 1")
    tab.press("enter")
    expect tab.is_focused("Piece 2")
    tab.press("enter")
    expect tab.is_focused("Nearby bundle 1") and tab.address() == "/desk"
  })
}

test "a breakage is recorded once, whatever the network does" with test_tabs {
  play(() => {
    dara = open_desk()
    tab = dara.open_tab("/desk")
    enter_breakage(tab, "B-7", ["38"])
    tab.set_network(each(:lost_request(1), :lost_reply(1), :repeat(5s)))
    tab.click("Record the breakage")
    wait(45s)
    expect dara.send(Server.bundles.find("B-7")).entries.size == 1
      and tab.address() == "/bundles/B-7"
  })
}

// ## Nearby bundles

test "a breakage with no pieces holds each of its bundles, with the whole needle missing"
    with test_tabs {
  play(() => {
    tab = three_bundles_at_one_machine().0.open_tab("/desk")
    enter_breakage(tab, "C-1", [])
    enter_nearby(tab, ["C-2"])
    expect tab.is_visible("Enter each piece. With none, 2 bundles will be held.")
    tab.click("Record the breakage")
    tab.click("Record and hold")
    expect tab.address() == "/bundles/C-1" and tab.is_visible("No pieces were handed in.")
    expect figures(tab)[2] == "38.00 mm"
    tab.click("Holds")
    expect tab.texts(css(".hold h2")) == ["B-1", "B-2", "B-3", "C-1", "C-2"]
  })
}

test "a whole needle's nearby bundles are recorded, and nothing is held" with test_tabs {
  play(() => {
    tab = open_desk().open_tab("/desk")
    enter_breakage(tab, "B-7", ["30", "8"])
    enter_nearby(tab, ["B-8"])
    expect tab.is_visible("The pieces make a whole needle, so no bundle will be held.")
    tab.click("Record the breakage")
    expect tab.texts(css(".entry .badge")) == ["Whole needle"]
    expect tab.texts(css(".named .status")) == ["No search needed", "No search needed"]
  })
}

test "Enter after a nearby bundle moves to the next field, and doesn't send the form"
    with test_tabs {
  play(() => {
    tab = open_desk().open_tab("/desk")
    enter_breakage(tab, "B-7", ["38"])
    enter_nearby(tab, ["B-8"])
    tab.press_in("Nearby bundle 1", "enter")
    expect tab.is_focused("Nearby bundle 2")
    tab.press("enter")
    expect tab.is_focused("Note (optional)") and tab.address() == "/desk"
  })
}

test "tickets that are scanned after the pieces are nearby bundles, and record nothing"
    with test_tabs {
  play(() => {
    dara = open_desk()
    (tab, is_short) = (dara.open_tab("/desk"), each(true, false))
    for entered in ["A-07", "C-1", if is_short { "30" } else { "38" }, "", "C-2", "C-3"] {
      scan(tab, entered)
    }

    expect log_of(dara).is_empty() and tab.count(css("dialog")) == 0
    expect typed_nearby(tab) == ["C-2", "C-3", ""]
    expect tab.is_visible("8.00 mm is missing, so 3 bundles will be held.") == is_short
    tab.click("Record the breakage")
    if is_short { tab.click("Record and hold") }
    expect tab.texts(css(".named a")) == ["C-1", "C-2", "C-3"]
  })
}

test "however the form was filled in, Enter leads from the pieces to the first blank nearby field"
    with test_tabs {
  set_time_limit(5m)
  play(() => {
    dara = open_desk()
    tab = dara.open_tab("/desk")
    pieces: List<Str> =
      each([], ["1"], ["", "1"], ["1", "1", "1"], List.filled(29, "1"), List.filled(30, "1"))
    enter_breakage(tab, "C-1", pieces)
    (nearby, first_blank): (List<Text>, Int) = each(([], 0), (["C-2"], 1), (["C-2", "C-3"], 0))
    enter_nearby(tab, nearby)
    if first_blank < nearby.size { tab.type("Nearby bundle {first_blank + 1}", "") }

    // After a length there's a field for the next, unless it was the thirtieth.
    tab.focus("Piece {max(pieces.size, 1)}")
    if 0 < pieces.size < 30 {
      tab.press("enter")
      expect tab.is_focused("Piece {pieces.size + 1}")
    }

    tab.press("enter")
    scan(tab, "C-9")
    expect typed_nearby(tab)[first_blank] == "C-9"
    expect log_of(dara).is_empty() and tab.count(css("dialog")) == 0
  })
}

test "a bad nearby code, or 21 of them, leaves the form as it was typed, and 20 are accepted"
    with test_tabs {
  set_time_limit(2m)
  play(() => {
    dara = open_desk()
    tab = dara.open_tab("/desk")
    enter_breakage(tab, "B-1", ["30"])
    enter_nearby(tab, ["ក1"])
    tab.click("Record the breakage")
    expect tab.has_text(css(".nearby-fields"), typing.code_advice)
      and typed_nearby(tab) == ["ក1", ""]

    enter_nearby(tab, many_codes(21))
    expect tab.is_visible("That's 21 nearby bundles, and the most is 20.")
    tab.click("Record the breakage")
    expect tab.is_visible("A breakage can have at most 20 nearby bundles.")
    expect typed_nearby(tab) == many_codes(21) + [""] and log_of(dara).is_empty()

    tab.type("Nearby bundle 21", "n 7")
    tab.type("Nearby bundle 22", "b1")
    expect tab.is_visible("8.00 mm is missing, so 21 bundles will be held.")
    tab.click("Record the breakage")
    tab.click("Record and hold")
    tab.click("Holds")
    expect tab.texts(css("h1")) == ["21 bundles on hold"]
  })
}

test "the verdict and its button stay in view, and don't cover the field that's being scanned"
    with test_tabs {
  set_time_limit(2m)
  play(() => {
    tab = open_desk().open_tab("/desk")
    (width, height, nav_height) = each((360, 640, 56), (844, 390, 0), (1280, 600, 0))
    tab.resize(width, height)
    enter_breakage(tab, "B-1", ["30"])
    for i, code in many_codes(20) {
      tab.type("Nearby bundle {i + 1}", code)
      tab.press("enter")
      (bar, field) = (tab.bounding_box(css(".decision")), tab.bounding_box("Nearby bundle {i + 2}"))
      expect bar.y >= 0.0 and bar.y + bar.height <= F64(height - nav_height) + 0.5
      expect field.y >= 0.0 and field.y + field.height <= F64(height) and not bar.overlaps(field)
    }

    expect tab.has_text(css(".decision"), "21 bundles will be held")
    expect tab.has_text(css(".decision"), "Record the breakage")
  })
}
