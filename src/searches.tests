import csv
import tasks
import test_tabs { css }
import extra/data_table { Query }
import server/scenarios { anonymous, checkpoint, kill, start, wait }
import ./holds
import ./main { play }
import ./people
import ./log { Period }
import ./reset
import ./changes
import ./helpers/accounts { invited, joined, mailed_code, signed_in }
import ./helpers/factories { open_desk, three_bundles }
import ./helpers/forms { enter_search }
import ./helpers/records {
  adding_piece, break_needle, first_entry, held, is_held, naming, recording, search_count,
  signing_off, signing_together, striking_out,
}
import ./helpers/screens { verdict }

with scenarios

test "the officer's search releases a bundle, and shows what was and wasn't found" with test_tabs {
  play(() => {
    dara = open_desk()
    break_needle(dara, "B-1", [30])
    break_needle(dara, "B-1", [35])
    break_needle(dara, "B-1", [38])
    break_needle(dara, "B-2", [30])
    tab = joined("sokha", :officer).open_tab("/bundles/B-1")
    tab.click("Sign off a search")
    enter_search(tab, "Metal detector")
    expect tab.texts(css(".sought b")) == ["No. 1: 8.00 mm missing", "No. 2: 3.00 mm missing"]
    tab.type("Piece found for No. 2", "2.9")
    tab.type("Note (optional)", "In a hem")
    tab.click("Sign off and release")

    expect verdict(tab) == "Clear to move on" and tab.has_text(css(".verdict"), "never found")
    expect tab.texts(css(".entry .badge"))
      == ["Whole needle", "Searched, all found", "Searched, not found"]
    expect tab.texts(css(".search"))
      .all(text => text.contains("sokha") and text.contains("In a hem"))
    expect tab.count(css(".search")) == 2 and not tab.is_visible("Sign off a search")
    expect is_held(dara, "B-2")
  })
}

test "a search isn't signed until the officer says that they made it" with test_tabs {
  play(() => {
    break_needle(open_desk(), "B-1", [30])
    tab = joined("sokha", :officer).open_tab("/bundles/B-1")
    tab.click("Sign off a search")
    tab.click("By hand")
    tab.click("Sign off and release")
    expect verdict(tab) == "On hold"
  })
}

test "nobody but the officer can sign off a search, not even an admin" with test_tabs {
  play(() => {
    break_needle(open_desk(), "B-1", [30])
    ann = joined("ann", each(:inspector, :clerk, :admin))
    expect not ann.open_tab("/bundles/B-1").is_visible("Sign off a search")
    expect ann.send(signing_off(ann, "B-1")) fails e
      and e.message == "Only the compliance officer can sign off a search."
    expect is_held(ann, "B-1")
  })
}

test "an officer who has been given another role can't sign off a search" {
  play(() => {
    break_needle(open_desk(), "B-1", [30])
    (sokha, sokha_id) = invited("sokha", :officer)
    signing = signing_off(sokha, "B-1")
    signed_in("admin").send(Server.people.set_role(sokha_id, :clerk))
    expect sokha.send(signing) fails e and e.kind is :forbidden
  })
}

test "a search doesn't record a piece that its form doesn't show" with test_tabs {
  play(() => {
    dara = open_desk()
    break_needle(dara, "B-1", [30])
    tab = joined("sokha", :officer).open_tab("/bundles/B-1")
    tab.click("Sign off a search")
    enter_search(tab, "Metal detector")
    tab.type("Piece found for No. 1", "8")
    dara.send(adding_piece(dara, 8, "Brought to the desk"))
    wait(3s)
    dara.send(striking_out(dara, 1, "It's from another needle"))
    wait(3s)
    is_blank = tab.value("Piece found for No. 1").is_empty()
    for _ in 0..2 { tab.click("Sign off and release") }  // The first is stopped by the change.
    expect first_entry(dara, "B-1").value.status == if is_blank { :not_found } else { :recovered }
  })
}

// Each value of the parameter runs the tasks in another order.
test "a needle that breaks at the moment of a sign-off still holds the bundle" (_order: u32) {
  play(() => {
    (dara, sokha) = (open_desk(), joined("sokha", :officer))
    break_needle(dara, "B-1", [30])
    signing = signing_off(sokha, "B-1")
    simulate(only: [], () => {
      _ = tasks.map_index(2, i => {
        if i == 0 {
          sokha.post_call(signing)
        } else {
          dara.post_call(recording("A-07", "B-1", [20], ""))
        }
      })

      expect is_held(dara, "B-1")
    })
  })
}

test "a search lasts through a restart and can't be redone, and a new breakage holds again" {
  play(() => {
    (dara, sokha) = (open_desk(), joined("sokha", :officer))
    break_needle(dara, "B-1", [30])
    sokha.send(signing_off(sokha, "B-1"))
    kill()
    start([])
    expect not is_held(dara, "B-1")
    expect sokha.send(signing_off(sokha, "B-1")) fails e and e.message.contains("isn't on hold")
    striking = striking_out(dara, 0)
    expect dara.send(striking) fails e and e.message.contains("has been signed off")

    dara.send(adding_piece(dara, 8, "In the bobbin case"))
    expect first_entry(dara, "B-1").value.status is :recovered
    break_needle(dara, "B-1", [30])
    expect is_held(dara, "B-1")
  })
}

test "a piece that's too long, or is for another bundle, stops the whole sign-off" {
  play(() => {
    (dara, sokha) = (open_desk(), joined("sokha", :officer))
    for bundle in ["B-1", "B-1", "B-2"] { break_needle(dara, bundle, [30]) }
    found = each(FoundPiece { number: 2, length: 9 }, FoundPiece { number: 3, length: 8 })
    expect sokha.send(signing_off(sokha, "B-1", [found])) fails e and e.kind is :invalid
    expect first_entry(dara, "B-1").value.status is :on_hold
  })
}

test "a second officer with the same name signs under her own number, even after a restart"
    with test_tabs {
  play(() => {
    (dara, _) = (open_desk(), joined("sokha", :officer))  // They're no. 2 and no. 4.
    since = checkpoint()
    signed_in("admin").send(Server.people.invite("sokha", "twin@example.com", :officer))
    anonymous().send(Server.reset.set_password(mailed_code("twin", since), "a-password"))
    twin = signed_in("twin")
    break_needle(dara, "B-1", [30, 1])
    dara.send(striking_out(dara, 1))
    twin.send(signing_off(twin, "B-1"))
    ingrid = joined("ingrid", :inspector)
    if each(false, true) {
      kill()
      start([])
    }

    tab = ingrid.open_tab("/bundles/B-1")
    expect tab.has_text(css(".search"), "Search signed off by sokha (no. 5), Mar 1")
    expect tab.texts(css(".pieces small")).filter(it => it.contains("dara (no. 2), Mar 1")).size
      == 3
    sheet = ingrid.send(Server.log.spreadsheet(Period {}, Query {}))
    expect sheet.contains(`"sokha (no. 5)"`) and not sheet.contains("@")
    expect not tab.screen().contains("@")
    expect ingrid.send(Server.changes.list()).all(it => not "{it.who}{it.what}".contains("@"))
  })
}

// ## A breakage's bundles together

test "bundles that are signed off together each get a search, which lasts through a restart" {
  play(() => {
    (dara, sokha) = three_bundles()
    wait(1h)
    expect sokha.send(signing_together(sokha))
      == SignedOff { released: ["B-1", "B-2", "B-3"], still_held: [] }
    if each(false, true) {
      kill()
      start([])
    }

    entry = first_entry(dara, "B-1").value
    expect held(dara).is_empty() and dara.send(Server.holds.board()).holds.is_empty()
    expect entry.status is :not_found and entry.tally.missing() == 8
    expect entry.bundles.all(it => it.search == entry.bundles[0].search)
    rows = csv.rows(dara.send(Server.log.spreadsheet(Period {}, Query {})), ',')
    expect rows[1..].map(cells => "{cells[3]}|{cells[13..19].join("|")}") == [
      "'B-1|2027-03-01 17:00|sokha (no. 4)|Metal detector|One trolley|Sewn|Searched",
      "'B-2|2027-03-01 17:00|sokha (no. 4)|Metal detector|One trolley|Nearby|Searched",
      "'B-3|2027-03-01 17:00|sokha (no. 4)|Metal detector|One trolley|Nearby|Searched",
    ]

    expect sokha.send(signing_together(sokha)) fails e and e.message.contains("holds no bundle")
  })
}

test "signing together signs for every piece, and doesn't cover a bundle that's named later" {
  play(() => {
    (dara, sokha) = three_bundles()
    dara.send(adding_piece(dara, 3))
    _ = sokha.send(signing_together(sokha))
    for person in [copy dara, sokha] {
      for index in [0, 1] {
        striking = striking_out(person, index)
        expect person.send(striking) fails e and e.message.contains("has been signed off")
      }
    }

    dara.send(naming(dara, "B-4"))
    expect first_entry(dara, "B-1").value.status is :on_hold and held(dara) == ["B-4"]
  })
}

test "signing together leaves a bundle on hold for another breakage, even one that came since" {
  play(() => {
    (dara, sokha) = three_bundles()
    signing = signing_together(sokha)
    break_needle(dara, "B-5", [20], ["B-2"])
    break_needle(dara, "B-3", [38])
    other = first_entry(dara, "B-5").value
    expect sokha.send(signing) == SignedOff { released: ["B-1", "B-3"], still_held: ["B-2"] }
    expect held(dara) == ["B-2", "B-5"] and search_count(dara) == 3
    expect first_entry(dara, "B-5").value == other
  })
}

test "nobody but the officer can sign off bundles together" {
  play(() => {
    (dara, _) = three_bundles()
    for person in [copy dara, signed_in("admin"), joined("ingrid", :inspector)] {
      expect person.send(signing_together(person)) fails e
        and e.message == "Only the compliance officer can sign off a search."
    }

    expect held(dara) == ["B-1", "B-2", "B-3"]
  })
}

test "all of the bundles get their search or none does, if the server crashes or its disk fails" {
  play(() => {
    (dara, sokha) = three_bundles()
    (same_call, signing) = (sokha.with_header("idempotency-key", "k1"), signing_together(sokha))
    _ = simulate(() => same_call.post_call(signing))
    expect (search_count(dara), held(dara).size) is (0, 3) | (3, 0)
    expect same_call.send(signing).released == ["B-1", "B-2", "B-3"] and search_count(dara) == 3
  })
}
