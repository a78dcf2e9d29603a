import test_tabs { BrowserTab, css }
import server/scenarios
import ./main { play }
import ./helpers/accounts { joined }

with scenarios

test "the officer changes the tolerance, within its limit, and that's logged" with test_tabs {
  play(() => {
    tab = joined("sokha", :officer).open_tab("/equipment")
    expect tab.texts(css(".tolerance .figure")) == ["0.50 mm"]
    tab.click("Change the tolerance")
    tab.type("Tolerance (mm)", "8")
    tab.click("Save")
    expect tab.is_visible("Enter a tolerance from 0 to 2 mm.")
    tab.type("Tolerance (mm)", "0.8")
    tab.click("Save")
    expect tab.texts(css(".tolerance .figure")) == ["0.80 mm"]
    tab.click("Changes")
    expect tab.is_visible("Tolerance raised from 0.50 to 0.80 mm Less strict")
  })
}

test "nobody else can change the tolerance" with test_tabs {
  play(() => {
    ann = joined("ann", each(:inspector, :clerk, :admin))
    expect not ann.open_tab("/equipment").is_visible("Change the tolerance")
    expect ann.send(Server.tolerance.update(Edit.of(0.5, 2))) fails e and e.kind is :forbidden
  })
}

fn enter_tolerance(tab: BrowserTab, typed: Str) {
  tab.click("Change the tolerance")
  tab.type("Tolerance (mm)", typed)
  tab.click("Save")
}

test "a tolerance can be typed with a comma, but isn't rounded or let past its limit"
    with test_tabs {
  play(() => {
    sokha = joined("sokha", :officer)
    tab = sokha.open_tab("/equipment")
    enter_tolerance(tab, "0,3")
    expect tab.texts(css(".tolerance .figure")) == ["0.30 mm"]
    enter_tolerance(tab, each("2,01", "0,305"))
    expect tab.is_visible(css(".field-error")) and sokha.send(Server.tolerance.current()) == 0.3
  })
}
