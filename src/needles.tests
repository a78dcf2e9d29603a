import test_tabs { css }
import server/scenarios
import ./main { play }
import ./people { joined }

with scenarios

test "a clerk adds needle types, which are listed by name" with test_tabs {
  play(() => {
    tab = joined("dara", :clerk).open_tab("/equipment")
    expect tab.has_text(css(".empty"), "There are no needle types yet.")
    for (name, length) in [("DC×27 #9", "33.3"), ("DB×1 #11", "38.15")] {
      tab.click("Add a needle type")
      tab.type("Name", name)
      tab.type("Length (mm)", length)
      tab.click("Add")
    }

    expect tab.texts(css(".needle-types li > div")) == ["DB×1 #11", "DC×27 #9"]
    expect tab.texts(css(".needle-types .number")) == ["38.15 mm", "33.30 mm"]
  })
}

test "a name that's taken, or a length in centimeters, is refused" with test_tabs {
  play(() => {
    dara = joined("dara", :clerk)
    _ = dara.send(Server.needles.add(NeedleDetails { name: "DB×1", length: 38 }))
    tab = dara.open_tab("/equipment")
    tab.click("Add a needle type")
    tab.type("Name", " db×1")
    tab.type("Length (mm)", "3.8")
    tab.click("Add")
    expect tab.is_visible("Enter a length from 10 to 100 mm.")
    tab.type("Length (mm)", "30")
    tab.click("Add")
    expect tab.is_visible("There's already a needle type with that name.")
  })
}

test "an inspector can't add a needle type" with test_tabs {
  play(() => {
    ingrid = joined("ingrid", :inspector)
    expect not ingrid.open_tab("/equipment").is_visible("Add a needle type")
    adding = Server.needles.add(NeedleDetails { name: "DB×1", length: 38 })
    expect ingrid.send(adding) fails e and e.kind is :forbidden
  })
}
