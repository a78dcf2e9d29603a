import test_tabs { css }
import extra/data_table { Query }
import server/scenarios { wait }
import ./log { Period }
import ./main { play }
import ./machines
import ./helpers/accounts { joined, signed_in }
import ./helpers/factories { open_desk, record_two_days, three_bundles_at_one_machine }
import ./helpers/records { adding_piece, break_needle, recording, signing_off, striking_out }

with scenarios

test "the report counts a month by outcome, by day and by machine" with test_tabs {
  play(() => {
    tab = record_two_days().open_tab("/report")
    expect tab.texts(css("h1")) == ["March 2027"] and tab.is_visible("5 broken needles")
    expect tab.texts(css(".stats dt")) == [
      "On hold",
      "Whole needle",
      "Made whole later",
      "Searched, all found",
      "Searched, not found",
    ]
    expect tab.texts(css(".stats dd")) == ["2", "1", "0", "1", "1"]
    expect tab.count(css(".days > li")) == 31 and tab.texts(css(".days .count")) == ["1", "4"]
    expect tab.attribute(css(".days > li:nth-child(2)"), "aria-label")
      == "Mar 2: 0 whole, 0 made whole later, 4 held or searched"
    expect (tab.attribute(css(".days > li:nth-child(1) .whole"), "style") else "").contains("22.5%")
    expect (tab.attribute(css(".days > li:nth-child(2) .others"), "style") else "").contains("90%")
    expect tab.texts(css(".ranking a")) == ["Machine A-07", "Machine B-02"]
      and tab.texts(css(".ranking b")) == ["4", "1"]

    tab.click(css(".stats a", text: "2"))
    expect tab.texts(css("td:nth-child(1)")) == ["B-5", "B-4"]
  })
}

test "the report lists the five machines with the most breakages, and ties go by their codes"
    with test_tabs {
  play(() => {
    (dara, _) = three_bundles_at_one_machine()
    details = copy dara.send(Server.machines.list())[0].details
    for i in 1..=5 { dara.send(Server.machines.add("A-0{i}", details)) }
    for i in [5, 5, 4, 3, 2, 1] { _ = dara.send(recording("A-0{i}", "C-{i}", [38], "")) }
    tab = dara.open_tab("/report")
    expect tab.is_visible("7 broken needles")
    expect tab.texts(css(".ranking a")) == [5, 1, 2, 3, 4].map(i => "Machine A-0{i}")
    expect tab.texts(css(".ranking b")) == ["2", "1", "1", "1", "1"]
  })
}

test "the report tells a search that found everything from one that didn't" with test_tabs {
  play(() => {
    sokha = record_two_days()
    sokha.send(signing_off(sokha, "B-4"))
    expect sokha.open_tab("/report").texts(css(".stats dd")) == ["1", "1", "0", "1", "2"]
  })
}

test "a month ends at midnight in Cambodia, and one that's still to come isn't offered"
    with test_tabs {
  play(() => {
    _ = record_two_days()
    wait(720h)  // It's now 1:00 on 1 April, which is still March in UTC.
    dara = signed_in("dara")
    break_needle(dara, "B-6", [38])
    tab = dara.open_tab("/report?month=2027-09")
    expect tab.is_visible("April 2027")
      and tab.is_visible("1 broken needle")
      and not tab.is_visible("Later")
    tab.click("Earlier")
    expect tab.is_visible("March 2027")
      and tab.is_visible("5 broken needles")
      and tab.is_visible("Later")
    tab.click("Earlier")
    expect tab.is_visible("No breakage was recorded in this month.")
  })
}

test "a machine's link leads to its own entries, and not those with a code like its own"
    with test_tabs {
  play(() => {
    dara = open_desk()
    dara.send(Server.machines.add("A-071", dara.send(Server.machines.list())[0].details))
    for (machine, bundle) in [("A-07", "B-1"), ("A-071", "B-2"), ("B-02", "A-0742")] {
      _ = dara.send(recording(machine, bundle, [30], ""))
    }

    tab = dara.open_tab("/report")
    tab.click("Machine A-07")
    expect tab.texts(css(".machine")) == ["A-07"]
  })
}

test "every figure that links to the log leads to just that many entries" with test_tabs {
  play(() => {
    (dara, sokha, codes) = (open_desk(), joined("sokha", :officer), ["A-1", "A-12", "BA-1", "1"])
    details = copy dara.send(Server.machines.list())[0].details
    for i, code in codes {
      dara.send(Server.machines.add(code, details))
      for bundle in codes[..=i] {
        _ = dara.send(recording(code, bundle, if i == 2 { [38] } else { [30] }, ""))
      }
    }

    sokha.send(signing_off(sokha, "A-12"))
    tab = dara.open_tab("/report")
    for (links, figures, size) in [(".stats > div", "dd", 5), (".ranking > li", "b", 4)] {
      counts = tab.texts(css("{links} {figures}"))
      expect counts.size == size
      for i, count in counts {
        tab.click(css("{links}:nth-child({i + 1}) a"))
        expect "{tab.count(css(".machine"))}" == count
        tab.back()
      }
    }
  })
}

test "a needle that was made whole later is told from a whole one, wherever it's shown"
    with test_tabs {
  play(() => {
    dara = open_desk()
    break_needle(dara, "B-1", [30])
    dara.send(adding_piece(dara, 7.5))
    break_needle(dara, "B-2", [30, 7.5])
    dara.send(adding_piece(dara, 0.5, bundle: "B-2"))

    tab = joined("ingrid", :inspector).open_tab("/report")
    expect tab.texts(css(".stats dd")) == ["0", "1", "1", "0", "0"]
    expect tab.attribute(css(".days > li:nth-child(1)"), "aria-label")
      == "Mar 1: 1 whole, 1 made whole later, 0 held or searched"
    expect (tab.attribute(css(".days > li:nth-child(1) .made-whole"), "style") else "").contains(
      "45%"
    )
    for (position, bundle, status) in [(2, "B-2", "Whole needle"), (3, "B-1", "Made whole later")] {
      tab.visit("/report")
      tab.click(css(".stats > div:nth-child({position}) a"))
      expect tab.texts(css("td:nth-child(1)")) == [bundle]
        and tab.texts(css("td .badge")) == [status]
      tab.click(bundle)
      expect tab.texts(css(".entry .badge")) == [status] and tab.is_visible("Clear to move on")
      sheet = dara.send(Server.log.spreadsheet(Period {}, Query { search: bundle }))
      expect sheet.lines()[1].contains("\"{status}\"")
    }

    dara.send(striking_out(dara, 1, "It's from another needle"))
    tab.visit("/bundles/B-1")
    expect tab.texts(css(".entry .badge")) == ["On hold"]
  })
}
