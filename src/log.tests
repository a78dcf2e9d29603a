import calls { Seen }
import csv
import test_tabs { BrowserTab, css }
import server/scenarios { wait }
import ./history
import ./machines { MachineDetails }
import ./main { play }
import ./needles { NeedleDetails }
import ./searches { FoundPiece }
import ./bundles
import ./helpers/accounts { joined }
import ./helpers/factories {
  open_desk, record_two_days, three_bundles, three_bundles_at_one_machine,
}
import ./helpers/records {
  adding_piece, break_needle, naming, recording, signing_off, striking_out,
}

with scenarios

fn column(tab: BrowserTab, position: Int) -> List<Text> {
  wait(2s)
  tab.texts(css("td:nth-child({position})"))
}

test "an inspector reads the log, newest first, and opens a bundle from it" with test_tabs {
  play(() => {
    _ = record_two_days()
    tab = joined("ingrid", :inspector).open_tab("/log")
    expect column(tab, 2) == ["5", "4", "3", "2", "1"]
    expect tab.texts(css(".machine")) == ["A-07", "B-02", "A-07", "A-07", "A-07"]
    expect tab.texts(css(".clerk")) == ["sokha (no. 4)"] + List<Text>.filled(4, "dara (no. 2)")
    expect column(tab, 5) == ["5.00 mm", "2.00 mm", "0.00 mm", "12.00 mm", "0.20 mm"]
    expect column(tab, 6)
      == ["On hold", "On hold", "Searched, all found", "Searched, not found", "Whole needle"]
    expect column(tab, 3)[0].starts_with("Mar 2, 2027, 1:00")
    tab.click("B-2")
    expect tab.address() == "/bundles/B-2"
  })
}

test "the log is narrowed by the factory's dates, by status or by a search, and is sorted"
    with test_tabs {
  play(() => {
    tab = record_two_days().open_tab("/log")
    tab.type("To", "2027-03-01")
    expect column(tab, 1) == ["B-1"]
    tab.click("Download a spreadsheet")
    expect tab.downloads()[0].text().lines().size == 2
    tab.type("From", "2027-03-02")
    expect tab.is_visible("No breakage was recorded between those dates.")
    tab.type("To", "2027-03-02")
    expect column(tab, 1) == ["B-5", "B-4", "B-3", "B-2"]

    tab.visit("/log?filter=status:on_hold,status:not_found&sort=-missing")
    expect column(tab, 1) == ["B-2", "B-5", "B-4"]
    for (search, bundle) in [("b3", "B-3"), ("b 02", "B-4"), ("line b", "B-4"), ("Sokha", "B-5")] {
      tab.visit("/log")
      tab.type("Search", search)
      expect column(tab, 1) == [bundle]
    }
  })
}

test "sorting by bundle goes by the sewn one, and then by the breakage's number" with test_tabs {
  play(() => {
    (dara, _) = three_bundles_at_one_machine()
    break_needle(dara, "C-1", [38], ["A-1"])
    for bundle in ["A-5", "B-1"] { break_needle(dara, bundle, [38]) }
    tab = dara.open_tab("/log")
    tab.click(css("th button", showing: "Bundle"))
    expect column(tab, 2) == ["3", "1", "4", "2"]
    tab.click(css("th button", showing: "Bundle"))
    expect column(tab, 2) == ["2", "4", "1", "3"]
  })
}

test "a search finds a clerk as they're shown, but a bare number doesn't find their account" {
  play(() => {
    sokha = record_two_days()
    for (search, total) in [
      ("Dara (no. 2)", 4), ("(no. 4)", 1), ("dara (no. 4)", 0), ("4", 1), ("no", 0),
    ] {
      expect sokha.send(Server.log.page(Period {}, Query { search })).total == total
    }
  })
}

test "a search that's typed on a Khmer keyboard finds a name" {
  play(() => {
    dara = open_desk()
    break_needle(dara, "B-1", [38])
    query = Query { search: each("dara\u{200b}", "Line\u{200b}A") }
    expect dara.send(Server.log.page(Period {}, query)).total == 1
  })
}

test "two spellings that differ only in their spaces are the same name" {
  play(() => {
    spaces = [" ", "", "\u{200b}", "\u{a0}", "\u{200b} "]
    (sokha, saved_space) = (joined("sokha", :officer), each(spaces))
    id = sokha.send(Server.needles.add(NeedleDetails { name: "ម្ជុល{saved_space}វែង", length: 38 }))
    details = MachineDetails { line: "ខ្សែ{saved_space}មួយ", needle_type_id: id }
    sokha.send(Server.machines.add("A-07", details))
    break_needle(sokha, "B-1", [38])
    for space in spaces {
      name: Text = "{space}ម្ជុល{space}វែង{space}"
      for (search, total) in [(copy name, 1), ("ខ្សែ{space}មួយ", 1), ("ខ្សែ{space}ពីរ", 0)] {
        expect sokha.send(Server.log.page(Period {}, Query { search })).total == total
      }

      adding = Server.needles.add(NeedleDetails { name, length: 30 })
      expect sokha.send(adding) fails e and e.message.contains("already")
    }
  })
}

test "the second page starts where the first one ends" {
  play(() => {
    query = Query { page: 2, page_size: 2 }
    second = record_two_days().send(Server.log.page(Period {}, query))
    expect second.total == 5 and second.rows.map(row => row.number) == [3, 2]
  })
}

test "the spreadsheet has every row that matches, with its pieces and its search" with test_tabs {
  play(() => {
    tab = record_two_days().open_tab("/log?filter=status:recovered,status:whole&page_size=1")
    tab.click("Download a spreadsheet")
    lines = csv.rows(tab.downloads()[0].text(), ',').map(cells => cells.join("|"))
    expect lines.size == 3 and lines[0].contains("No.|Recorded (Cambodian time)|Recorded by|Bundle")
    expect lines[1]
      == "3|2027-03-02 01:00|dara (no. 2)|'B-3|'A-07|Line A|DB×1|38.00|35.00; 3.00 (found in the search)|0.00|0.50|Searched, all found||2027-03-02 01:00|sokha (no. 4)|Metal detector and by hand||Sewn|Searched|dara (no. 2)|2027-03-02 01:00"
    expect lines[2]
      == "1|2027-03-01 16:00|dara (no. 2)|'B-1|'A-07|Line A|DB×1|38.00|30.00; 7.80|0.20|0.50|Whole needle||||||Sewn|No search needed|dara (no. 2)|2027-03-01 16:00"
  })
}

test "a breakage is once in the log and the report, and any of its bundles finds it"
    with test_tabs {
  play(() => {
    (dara, sokha) = three_bundles()
    sokha.send(signing_off(sokha, "B-1"))
    tab = dara.open_tab("/report")
    expect tab.is_visible("1 broken needle")
      and tab.texts(css(".stats dd")) == ["1", "0", "0", "0", "0"]
    tab.click("Log")
    expect column(tab, 6) == ["On hold"] and tab.texts(css(".nearby")) == ["Nearby: B-2 B-3"]

    break_needle(dara, "B-9", [38])
    tab.type("Search", each("b1", "B-2", "b៣"))
    expect column(tab, 2) == ["1"]
    tab.click("B-3")
    expect tab.address() == "/bundles/B-3"
  })
}

test "the spreadsheet has a row for each bundle, with its own search and who named it" {
  play(() => {
    (dara, sokha) = three_bundles()
    for bundle in ["B-3", "B-1", "B-2"] {
      wait(1m)
      seen = Seen.of(sokha.send(Server.bundles.find(bundle)))
      sokha.send(Server.searches.sign_off(seen, :by_hand, "All of {bundle}", []))
    }

    wait(1h)
    dara.send(naming(dara, "B-4"))
    sokha.send(naming(sokha, "A-5"))
    rows = csv.rows(dara.send(Server.log.spreadsheet(Period {}, Query { search: "b4" })), ',')
    expect rows[0][17..]
      == ["Sewn or nearby", "Bundle's state", "Named by", "Named (Cambodian time)"]
    expect rows[1..].all(cells => cells[0] == "1" and cells[9] == "8.00" and cells[11] == "On hold")
    expect rows[1..].map(cells => "{cells[3]}|{cells[13..].join("|")}") == [
      "'B-1|2027-03-01 16:02|sokha (no. 4)|By hand|All of B-1|Sewn|Searched|dara (no. 2)|2027-03-01 16:00",
      "'B-2|2027-03-01 16:03|sokha (no. 4)|By hand|All of B-2|Nearby|Searched|dara (no. 2)|2027-03-01 16:00",
      "'B-3|2027-03-01 16:01|sokha (no. 4)|By hand|All of B-3|Nearby|Searched|dara (no. 2)|2027-03-01 16:00",
      "'B-4|||||Nearby|On hold|dara (no. 2)|2027-03-01 17:03",
      "'A-5|||||Nearby|On hold|sokha (no. 4)|2027-03-01 17:03",
    ]
  })
}

test "the spreadsheet says which of a breakage's bundles a piece was in" {
  play(() => {
    (_, sokha) = three_bundles()
    sokha.send(signing_off(sokha, "B-2", [FoundPiece { number: 1, length: 7.5 }]))
    rows = csv.rows(sokha.send(Server.log.spreadsheet(Period {}, Query {})), ',')
    expect rows[1..].all(cells => cells[8] == "30.00; 7.50 (found in the search of B-2)")
    expect rows[1..].map(cells => cells[18]) == ["No search needed", "Searched", "No search needed"]
  })
}

test "the spreadsheet has a breakage's struck-out, late and found pieces on each of its rows" {
  play(() => {
    (dara, sokha) = three_bundles_at_one_machine()
    dara.send(adding_piece(dara, 4, "Floor"))
    dara.send(striking_out(dara, 1, "Slip"))
    dara.send(adding_piece(dara, 3, "Bobbin case"))
    sokha.send(signing_off(sokha, "B-2", [FoundPiece { number: 1, length: 2 }]))
    rows = csv.rows(dara.send(Server.log.spreadsheet(Period {}, Query {})), ',')
    listed = "30.00; 4.00 (struck out: Slip); 3.00 (found later: Bobbin case); 2.00 (found in the search of B-2)"
    expect rows[1..].all(
      cells => cells[8] == listed and cells[9] == "3.00" and cells[11] == "On hold"
    )
    expect rows[1..].map(cells => cells[18]) == ["On hold", "Searched", "On hold"]
  })
}

test "a note can't run as a formula in an inspector's spreadsheet" {
  play(() => {
    dara = open_desk()
    _ = dara.send(recording("A-07", "B-1", [38], "=1+1"))
    expect dara.send(Server.log.spreadsheet(Period {}, Query {})).contains("'=1+1")
  })
}

test "the log's earlier addresses give the same answers" {
  play(() => {
    sokha = record_two_days()
    period = Period { first: time.Date { year: 2027, month: 3, day: 2 } }
    query = Query { search: "line a", sort: "missing" }
    found = sokha.send(Server.history.page(period, query))
    expect found.rows.map(row => row.number) == [3, 5, 2]
    expect found == sokha.send(Server.log.page(period, query))
    expect sokha.send(Server.history.spreadsheet(period, query))
      == sokha.send(Server.log.spreadsheet(period, query))
  })
}
