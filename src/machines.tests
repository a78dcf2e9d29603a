import test_tabs { BrowserTab, css }
import server/scenarios
import ./main { play }
import ./needles { NeedleDetails }
import ./people
import ./helpers/accounts { invited, joined, signed_in }
import ./helpers/factories { add_two_machines }

with scenarios

fn rows(tab: BrowserTab) -> List<Text> {
  tab.texts(css(".machines td:nth-child(-n+4)")).chunks(4).map(cells => cells.join(" | "))
}

test "a clerk adds a machine, but not one that's already there" with test_tabs {
  play(() => {
    dara = joined("dara", :clerk)
    add_two_machines(dara)
    tab = dara.open_tab("/equipment")
    tab.click("Add a machine")
    tab.type("Machine's code", "a07")
    tab.type("Sewing line", "Line A")
    tab.type("Fitted with", "DC×27 (33.30 mm)")
    tab.click("Add")
    expect tab.is_visible("There's already a machine with that code.")
    tab.type("Machine's code", "a08")
    tab.click("Add")
    expect rows(tab) == [
      "A-07 | Line A | DB×1 | 38.00 mm",
      "A-08 | Line A | DC×27 | 33.30 mm",
      "B-02 | Line B | DC×27 | 33.30 mm",
    ]
  })
}

fn fit(tab: BrowserTab, machine: Str, needle: Str) {
  tab.click("Edit {machine}")
  tab.type("Fitted with", needle)
  tab.click("Save")
}

test "only the officer can give a machine a shorter needle type" with test_tabs {
  play(() => {
    dara = joined("dara", :clerk)
    add_two_machines(dara)
    desk = dara.open_tab("/equipment")
    fit(desk, "B-02", "DB×1 (38.00 mm)")
    fit(desk, "A-07", "DC×27 (33.30 mm)")
    expect desk.has_text(css("dialog"), "Only the compliance officer can")

    office = joined("sokha", :officer).open_tab("/equipment")
    fit(office, "A-07", "DC×27 (33.30 mm)")
    expect rows(office) == ["A-07 | Line A | DC×27 | 33.30 mm", "B-02 | Line B | DB×1 | 38.00 mm"]
    office.click("Changes")
    expect office.texts(css("td:nth-child(1)")).filter(it => it.starts_with("Machine")) == [
      "Machine A-07: needle changed from DB×1 (38.00 mm) to DC×27 (33.30 mm) Less strict",
      "Machine B-02: needle changed from DC×27 (33.30 mm) to DB×1 (38.00 mm)",
    ]
  })
}

test "a machine needs a code and a needle type that exists" {
  play(() => {
    dara = joined("dara", :clerk)
    details = MachineDetails { line: "Line A", needle_type_id: "nothing" }
    expect dara.send(Server.machines.add("?", details)) fails e and e.message == typing.code_advice
    expect dara.send(Server.machines.add("A-07", details)) fails e and e.kind is :not_found
  })
}

test "a machine with less than the longest needle is marked for good, unless the officer adds it"
    with test_tabs {
  play(() => {
    ((dara, dara_id), sokha) = (invited("dara", each(:clerk, :admin)), joined("sokha", :officer))
    long = sokha.send(Server.needles.add(NeedleDetails { name: "DB×1", length: 38 }))
    short = sokha.send(Server.needles.add(NeedleDetails { name: "DC×27", length: 33 }))
    for (person, code, id) in [(dara, "C-1", short), (dara, "C-2", long), (sokha, "C-3", short)] {
      person.send(Server.machines.add(code, MachineDetails { line: "Line C", needle_type_id: id }))
    }

    tab = sokha.open_tab("/changes")
    expected: List<Text> = [
      "Added machine C-3 to Line C, with DC×27 (33.00 mm)",
      "Added machine C-2 to Line C, with DB×1 (38.00 mm)",
      "Added machine C-1 to Line C, with DC×27 (33.00 mm) Less strict",
    ]
    expect tab.texts(css("td:nth-child(1)"))[..3] == expected
    _ = sokha.send(Server.needles.add(NeedleDetails { name: "DP×5", length: 40 }))
    signed_in("admin").send(Server.people.set_role(dara_id, :officer))
    tab.reload()
    expect tab.texts(css("td:nth-child(1)"))[2..5] == expected
  })
}
