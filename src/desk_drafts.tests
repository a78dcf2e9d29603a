// The desk keeps a form that isn't recorded yet. test/desk_tabs.py tries that on plain http.
import test_tabs { BrowserTab, css }
import server/scenarios { TestClient, wait }
import ./main { play }
import ./helpers/accounts { sign_in_by_form, signed_in }
import ./helpers/factories { open_desk }
import ./helpers/forms { enter_breakage, enter_nearby }
import ./helpers/records { log_of }
import ./helpers/screens { typed_nearby }

with scenarios

const unrecorded = "This breakage isn't recorded yet."
const typed_form: List<Text> = ["A-07", "B-77", "25,4", "9", "Hit the zip"]
const empty_form: List<Text> = ["", "", "", "", ""]

fn form_values(tab: BrowserTab) -> List<Text> {
  ["Machine", "Bundle", "Piece 1", "Piece 2", "Note (optional)"].map(label => tab.value(label))
}

fn type_form(tab: BrowserTab) {
  enter_breakage(tab, "B-77", ["25,4", "9"])
  tab.type("Note (optional)", "Hit the zip")
}

test "the desk keeps its form through another screen and a reload, until it's recorded"
    with test_tabs {
  play(() => {
    dara = open_desk()
    tab = dara.open_tab("/desk")
    type_form(tab)
    tab.click("Record the breakage")
    tab.click("Go back")
    tab.click("Equipment")
    tab.click("Desk")
    tab.reload()
    expect form_values(tab) == typed_form and tab.is_visible(unrecorded) and log_of(dara).is_empty()

    tab.click("Record the breakage")
    tab.click("Record and hold")
    expect log_of(dara).map(row => (row.bundle, row.missing)) == [("B-77", 3.6)]
    expect tab.is_visible("Hit the zip")
    tab.click("Desk")
    expect form_values(tab) == empty_form and not tab.is_visible(unrecorded)
  })
}

test "nearby bundles are kept with the form, counted in its verdict, and recorded" with test_tabs {
  play(() => {
    tab = open_desk().open_tab("/desk")
    enter_breakage(tab, "B-1", ["30"])
    enter_nearby(tab, ["b 2", "B-៣", "B2", "B-1"])
    tab.reload()
    expect typed_nearby(tab) == ["b 2", "B-៣", "B2", "B-1", ""] and tab.is_visible(unrecorded)
    expect tab.is_visible("8.00 mm is missing, so 3 bundles will be held.")
    tab.click("Record the breakage")
    expect tab.is_visible("Put bundles B-1, B-2, B-3 on hold?")
    tab.click("Record and hold")
    expect tab.texts(css(".named a")) == ["B-1", "B-2", "B-3"]
    expect tab.texts(css(".named .status")) == ["On hold", "On hold", "On hold"]
    tab.click("Record another breakage")
    expect typed_nearby(tab) == [""]
  })
}

// The ways to leave the desk and come back to it.
type Detour = link | back | reload | address | new_tab | sign_out | other_account

fn switch_account(tab: BrowserTab, name: Str) {
  tab.click("Sign out")
  sign_in_by_form(tab, name, "a-password")
  tab.click("Desk")
}

fn come_back(dara: TestClient, tab: BrowserTab, detour: Detour) -> BrowserTab {
  match detour {
    :link => {
      tab.click("Holds")
      tab.click("Desk")
    }
    :back => {
      tab.click("Holds")
      tab.back()
    }
    :reload => tab.reload()
    :address => tab.visit("/desk")
    :new_tab => {
      tab.close()
      return dara.open_tab("/desk")
    }
    :sign_out => switch_account(tab, "dara")
    :other_account => {
      switch_account(tab, "malis")
      expect form_values(tab) == empty_form and not tab.screen().contains("B-77")
      switch_account(tab, "dara")
    }
  }

  tab
}

type Ending = typed | declined | refused | cleared | recorded

test "however the desk is left, its form comes back just if it wasn't recorded or cleared"
    with test_tabs {
  set_time_limit(5m)
  play(() => {
    (dara, ending) = (open_desk(), each(Ending.all))
    var tab = dara.open_tab("/desk"), expected = copy typed_form
    type_form(tab)
    match ending {
      :typed => {}
      :declined => {
        tab.click("Record the breakage")
        tab.click("Go back")
      }
      :refused => {
        expected[3] = "90"
        tab.type("Piece 2", "90")
        tab.click("Record the breakage")
      }
      :cleared => {
        tab.reload()
        tab.click("Discard")
        expect form_values(tab) == empty_form
      }
      :recorded => {
        tab.click("Record the breakage")
        tab.click("Record and hold")
        tab.back()
      }
    }

    is_kept = ending is :typed | :declined | :refused
    tab = come_back(dara, tab, each(Detour.all))
    expect form_values(tab) == if is_kept { expected } else { empty_form }
    expect tab.is_visible(unrecorded) == is_kept
    expect log_of(signed_in("dara")).size == if ending is :recorded { 1 } else { 0 }
  })
}

test "a form that's on its way as the desk is left is recorded or comes back, but not both"
    with test_tabs {
  set_time_limit(5m)
  play(() => {
    dara = open_desk()
    first = dara.open_tab("/desk")
    type_form(first)
    first.click("Record the breakage")
    first.set_allowed(:dialogs, true)
    first.set_network(each(:lost_request(1), :lost_reply(1), :late_request(5s)))
    first.click("Record and hold")
    tab = come_back(dara, first, each(:link, :reload, :new_tab))
    wait(2m)
    tab.visit("/desk")
    expect form_values(tab) == if log_of(dara).is_empty() { typed_form } else { empty_form }
    expect not tab.screen().contains("may already have been saved")
    expect tab.is_visible(unrecorded) == log_of(dara).is_empty() and log_of(dara).size <= 1
  })
}

test "a form that's continued in a second tab is recorded from there, and leaves the first"
    with test_tabs {
  play(() => {
    dara = open_desk()
    first = dara.open_tab("/desk")
    type_form(first)
    second = dara.open_tab("/desk")
    second.click("Continue here")
    expect form_values(second) == typed_form
    second.click("Record the breakage")
    second.click("Record and hold")
    wait(5s)
    expect form_values(first) == empty_form and log_of(dara).size == 1
    first.reload()
    expect not first.screen().contains("B-77")
  })
}

test "a form whose session has ended isn't shown to whoever signs in over it" with test_tabs {
  play(() => {
    tab = open_desk().open_tab("/desk")
    type_form(tab)
    scenarios.move_clock(31 * 24h)
    tab.click("Record the breakage")
    tab.click("Record and hold")
    sign_in_by_form(tab, "malis", "a-password")
    expect form_values(tab) == empty_form and not tab.screen().contains("B-77")
    switch_account(tab, "dara")
    expect form_values(tab) == typed_form and tab.is_visible(unrecorded)
  })
}

// What the second release's page stored for `type_form`.
const old_draft: Str = embed "../test/second_release/draft.json"

test "a form that the second release kept comes back, and can be recorded" with test_tabs {
  play(() => {
    dara = open_desk()
    tab = dara.open_tab("/")
    tab.store(:unsent, "stet-draft/f9e5098d-6e22-4d31-8730-355878c2ef2f", old_draft)
    tab.visit("/desk")
    expect form_values(tab) == typed_form and tab.is_visible(unrecorded)
    expect typed_nearby(tab) == [""]
    tab.click("Record the breakage")
    tab.click("Record and hold")
    expect log_of(dara).map(row => (row.bundle, row.missing)) == [("B-77", 3.6)]
  })
}
