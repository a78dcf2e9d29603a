import tasks
import test_tabs { css }
import server/scenarios
import ./main { play }
import ./searches { FoundPiece }
import ./helpers/accounts { joined }
import ./helpers/factories { open_desk }
import ./helpers/forms { add_piece }
import ./helpers/records { adding_piece, break_needle, first_entry, signing_off, striking_out }
import ./helpers/screens { figures, verdict }

with scenarios

test "pieces that turn up later release the bundle once they add up" with test_tabs {
  play(() => {
    dara = open_desk()
    break_needle(dara, "B-1", [30])
    tab = dara.open_tab("/bundles/B-1")
    add_piece(tab, "5", "Under the plate")
    expect verdict(tab) == "On hold" and figures(tab)[2] == "3.00 mm"
    add_piece(tab, "30", "Under the plate")
    expect tab.has_text(css("dialog"), "The pieces add up to 65.00 mm")
    tab.type("Length", "2,5")
    tab.click("Add the piece")
    expect verdict(tab) == "Clear to move on" and figures(tab)[2] == "0.50 mm"
    expect tab.has_text(css(".pieces li:last-child"), "Found later: Under the plate")
  })
}

test "a piece that's struck out stays in view, and its bundle goes on hold" with test_tabs {
  play(() => {
    dara = open_desk()
    break_needle(dara, "B-1", [30, 8])
    tab = dara.open_tab("/bundles/B-1")
    tab.click("Strike out piece 2 of No. 1")
    tab.type("Reason", "It was 3 mm")
    tab.click("Strike it out")
    expect verdict(tab) == "On hold" and figures(tab)[1..3] == ["30.00 mm", "8.00 mm"]
    expect tab.texts(css(".pieces del")) == ["8.00 mm"]
    expect tab.has_text(css(".pieces"), "Struck out: It was 3 mm")

    seen = first_entry(dara, "B-1")
    expect dara.send(Server.pieces.strike_out(seen, 1, "Again")) fails e
      and e.message.contains("already")
    expect dara.send(Server.pieces.strike_out(seen, each(-1, 2), "Which?")) fails e
      and e.kind is :not_found
  })
}

test "a piece that's added after a search can be struck out, and those that were signed for can't"
    with test_tabs {
  play(() => {
    people = [open_desk(), joined("sokha", :officer)]
    break_needle(people[0], "B-3", [30])
    people[1].send(signing_off(people[1], "B-3", [FoundPiece { number: 1, length: 3 }]))
    tab = people[each(0, 1)].open_tab("/bundles/B-3")
    expect tab.texts(css(".entry .badge")) == ["Searched, not found"]
    add_piece(tab, "5", "Under the plate")
    expect tab.texts(css(".entry .badge")) == ["Searched, all found"]
    expect tab.count(css(".pieces button")) == 1
    tab.click("Strike out piece 3 of No. 1")
    expect tab.has_text(css("dialog"), "this puts nothing on hold")
    tab.type("Reason", "It's from another needle")
    tab.click("Strike it out")
    expect tab.texts(css(".entry .badge")) == ["Searched, not found"]
      and figures(tab)[2] == "5.00 mm"
    expect tab.texts(css(".pieces del")) == ["5.00 mm"] and verdict(tab) == "Clear to move on"
    expect tab.has_text(css(".pieces li:last-child"), "Found later: Under the plate")
    for person in people {
      for index in 0..2 {
        striking = striking_out(person, index, bundle: "B-3")
        expect person.send(striking) fails e and e.message.contains("has been signed off")
      }
    }
  })
}

test "a piece that was there at the signing can't be struck out, though the clock was put back" {
  play(() => {
    (dara, sokha) = (open_desk(), joined("sokha", :officer))
    break_needle(dara, "B-1", [30])
    scenarios.move_clock(1h)
    dara.send(adding_piece(dara, 1, "Before"))
    scenarios.move_clock(-20m)
    sokha.send(signing_off(sokha, "B-1"))
    scenarios.move_clock(-20m)
    dara.send(adding_piece(dara, 1, "After"))
    expect dara.send(striking_out(dara, 1)) fails e and e.message.contains("has been signed off")
    dara.send(striking_out(dara, 2))
  })
}

test "an inspector or an admin can't add a piece or strike one out" with test_tabs {
  play(() => {
    break_needle(open_desk(), "B-1", [30])
    ann = joined("ann", each(:inspector, :admin))
    expect ann.open_tab("/bundles/B-1").count(css(".entry button")) == 0
    seen = first_entry(ann, "B-1")
    expect ann.send(Server.pieces.add(seen, 8, "On the floor")) fails e and e.kind is :forbidden
    expect ann.send(Server.pieces.strike_out(seen, 0, "Wrong")) fails e and e.kind is :forbidden
  })
}
