import test_tabs { BrowserTab, css }
import server/scenarios
import ./main { play }
import ./helpers/accounts { joined }

with scenarios

test "the officer adds needle types, which are listed by name" with test_tabs {
  play(() => {
    tab = joined("sokha", :officer).open_tab("/equipment")
    expect tab.has_text(css(".needle-types"), "There are no needle types yet.")
    for (name, length) in [("DC×27 #9", "33.3"), ("DB×1 #11", "38.15")] {
      tab.click("Add a needle type")
      tab.type("Name", name)
      tab.type("Length (mm)", length)
      tab.click("Add")
    }

    expect tab.texts(css(".needle-types td:nth-child(1)")) == ["DB×1 #11", "DC×27 #9"]
    expect tab.texts(css(".needle-types td:nth-child(2)")) == ["38.15 mm", "33.30 mm"]
  })
}

test "a name that's taken, or a length in centimeters, is refused" with test_tabs {
  play(() => {
    sokha = joined("sokha", :officer)
    _ = sokha.send(Server.needles.add(NeedleDetails { name: "DB×1", length: 38 }))
    tab = sokha.open_tab("/equipment")
    tab.click("Add a needle type")
    tab.type("Name", " db×1")
    tab.type("Length (mm)", "3.8")
    tab.click("Add")
    expect tab.is_visible("Enter a length from 10 to 100 mm.")
    tab.type("Length (mm)", "30")
    tab.click("Add")
    expect tab.is_visible("There's already a needle type with that name.")
  })
}

test "nobody else can add a needle type" with test_tabs {
  play(() => {
    ann = joined("ann", each(:inspector, :clerk, :admin))
    expect not ann.open_tab("/equipment").is_visible("Add a needle type")
    adding = Server.needles.add(NeedleDetails { name: "DB×1", length: 38 })
    expect ann.send(adding) fails e and e.kind is :forbidden
  })
}

fn set_length(tab: BrowserTab, length: Str) {
  tab.click("Edit DB×1")
  tab.type("Length (mm)", length)
  tab.click("Save")
}

test "a needle type's length can be typed with a comma" with test_tabs {
  play(() => {
    sokha = joined("sokha", :officer)
    _ = sokha.send(Server.needles.add(NeedleDetails { name: "DB×1", length: 38 }))
    tab = sokha.open_tab("/equipment")
    set_length(tab, "38,5")
    expect tab.texts(css(".needle-types td:nth-child(2)")) == ["38.50 mm"]
  })
}

test "a clerk can raise a length, only the officer can lower it, and both are logged"
    with test_tabs {
  play(() => {
    (dara, sokha) = (joined("dara", :clerk), joined("sokha", :officer))
    _ = sokha.send(Server.needles.add(NeedleDetails { name: "DB×1", length: 38 }))
    desk = dara.open_tab("/equipment")
    set_length(desk, "38.5")
    set_length(desk, "38.49")
    expect desk.has_text(css("dialog"), "Only the compliance officer can lower a length,")

    office = sokha.open_tab("/equipment")
    set_length(office, "38.1")
    office.click("Changes")
    expect office.texts(css("td:nth-child(1)")) == [
      "Needle type DB×1: length lowered from 38.50 to 38.10 mm Less strict",
      "Needle type DB×1: length raised from 38.00 to 38.50 mm",
      "Added needle type DB×1, 38.00 mm long",
      "Invited sokha (no. 3) as compliance officer",
      "Invited dara (no. 2) as clerk",
      "Added Admin (no. 1) as admin, from the server's settings",
    ]
    expect office.texts(css("td:nth-child(2)")) == [
      "sokha (no. 3)", "dara (no. 2)", "sokha (no. 3)", "Admin (no. 1)", "Admin (no. 1)",
      "Admin (no. 1)",
    ]
  })
}

test "only the officer is offered a needle type's name to edit" with test_tabs {
  play(() => {
    (dara, sokha) = (joined("dara", :clerk), joined("sokha", :officer))
    _ = sokha.send(Server.needles.add(NeedleDetails { name: "DB×1", length: 38 }))
    (desk, office) = (dara.open_tab("/equipment"), sokha.open_tab("/equipment"))
    desk.click("Edit DB×1")
    expect desk.texts(css("dialog label")) == ["Length (mm)"]
    office.click("Edit DB×1")
    office.type("Name", "DB×1 #11")
    office.click("Save")
    expect office.texts(css(".needle-types td:nth-child(1)")) == ["DB×1 #11"]
  })
}

test "a form that's out of date can't undo a raise" {
  play(() => {
    (dara, sokha) = (joined("dara", :clerk), joined("sokha", :officer))
    first = NeedleDetails { name: "DB×1", length: 38 }
    id = sokha.send(Server.needles.add(first))
    _ = dara.send(Server.needles.update(id, Edit.of(first, NeedleDetails { ..first, length: 39 })))
    renaming = Edit.of(first, NeedleDetails { ..first, name: "DBx1" })
    expect sokha.send(Server.needles.update(id, renaming)) fails e and e.code == "changed_elsewhere"
    expect sokha.send(Server.needles.list())[0].details.length == 39
  })
}

test "a clerk can't lower a length by putting a new needle type in the old one's place" {
  play(() => {
    (dara, sokha) = (joined("dara", :clerk), joined("sokha", :officer))
    real = NeedleDetails { name: "DB×1", length: 38 }
    id = sokha.send(Server.needles.add(real))
    renaming = Server.needles.update(id, Edit.of(real, NeedleDetails { ..real, name: "Old" }))
    expect dara.send(renaming) fails e and e.kind is :forbidden

    // The last has a Cyrillic letter.
    name = each("DB×1", "DB\u{200b}×1", "DBx1", "D\u{412}×1")
    adding = Server.needles.add(NeedleDetails { name, length: 30 })
    expect dara.send(adding) fails e and e.kind is :forbidden
    expect dara.send(Server.needles.list()).map(needle => needle.details) == [real]
  })
}
