// README.md's example, step by step. If this has to change, so does that.
import test_tabs { BrowserTab, css, open_tab }
import server/scenarios { checkpoint }
import ./main { play }
import ./helpers/accounts { mailed_code, sign_in_by_form }
import ./helpers/forms { enter_breakage, enter_search }
import ./helpers/screens { verdict }

fn switch_to(tab: BrowserTab, name: Str, password: Str) {
  tab.click("Sign out")
  sign_in_by_form(tab, name, password)
}

test "a new factory gets from an empty server to a held bundle, and releases it"
    with scenarios, test_tabs {
  set_time_limit(3m)
  play(() => {
    (tab, since) = (open_tab("/"), checkpoint())
    sign_in_by_form(tab, "admin", "a-password")
    tab.click(css("nav a", text: "People"))
    for (name, role) in [("Dara", "Clerk"), ("Sokha", "Compliance officer")] {
      tab.click("Invite someone")
      tab.type("Their name", name)
      tab.type("Their email", "{name.lower_ascii()}@example.com")
      tab.type("Their role", role)
      tab.click("Invite")
    }

    for (name, password) in [("dara", "needle-desk-one"), ("sokha", "needle-desk-two")] {
      tab.visit("/reset#{mailed_code(name, since)}")
      tab.type("Password", password)
      tab.click("Set password")
    }

    tab.click("Sign in with it")
    sign_in_by_form(tab, "sokha", "needle-desk-two")
    tab.click(css("nav a", text: "Equipment"))
    tab.click("Add a needle type")
    tab.type("Name", "DB×1")
    tab.type("Length (mm)", "38")
    tab.click("Add")
    tab.click("Add a machine")
    tab.type("Machine's code", "A-07")
    tab.type("Sewing line", "Line A")
    tab.type("Fitted with", "DB×1 (38.00 mm)")
    tab.click("Add")
    expect tab.texts(css(".tolerance .figure")) == ["0.50 mm"]

    switch_to(tab, "dara", "needle-desk-one")
    tab.click("Desk")
    enter_breakage(tab, "B-1", ["30"])
    expect tab.is_visible("8.00 mm is missing, so the bundle will be held.")
    tab.click("Record the breakage")
    tab.click("Record and hold")
    expect verdict(tab) == "On hold"
    tab.click("Holds")
    expect tab.texts(css("h1")) == ["1 bundle on hold"]

    switch_to(tab, "sokha", "needle-desk-two")
    tab.click("Bundle B-1")
    tab.click("Sign off a search")
    enter_search(tab, "Metal detector")
    tab.click("Sign off and release")
    expect verdict(tab) == "Clear to move on"
    tab.click("Log")
    expect tab.texts(css("td:nth-child(n+5)")) == ["8.00 mm", "Searched, not found"]
  })
}
