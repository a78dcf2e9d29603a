import test_tabs { css }
import server/scenarios
import ../share/lengths { Mm }
import ../share/typing
import ./main { play }
import ./needles { NeedleDetails }
import ./tolerance
import ./helpers/accounts { joined }
import ./helpers/factories { three_bundles_at_one_machine }
import ./helpers/screens { figures }

with scenarios

// `tens` goes before each spelling, to bring it into the field's range.
table Form   | opener: Str            | field: Str       | sender: Str | tens: Str {
  tolerance  | "Change the tolerance" | "Tolerance (mm)" | "Save"      | ""
  new_type   | "Add a needle type"    | "Length (mm)"    | "Add"       | "3"
  saved_type | "Edit DB×1"            | "Length (mm)"    | "Save"      | "3"
}

const spellings: List<Text> = [
  "1", "1.1", "1,2", "1,30", "១,៤", "១.៥\u{200b}", "1,6 ", "1,",
  "1,000", "1.005", "1,2,3", "1 2", "1mm", "1e0",
]

test "every field for a length reads what's typed as the desk reads a piece" with test_tabs {
  set_time_limit(3m)
  play(() => {
    (sokha, form) = (joined("sokha", :officer), each(Form.all))
    _ = sokha.send(Server.needles.add(NeedleDetails { name: "DB×1", length: 38 }))
    tab = sokha.open_tab("/equipment")
    for i, spelling in spellings {
      typed: Text = "{form.tens}{spelling}"
      tab.click(form.opener)
      if form is :new_type { tab.type("Name", "A{i.zero_pad(2)}") }
      tab.type(form.field, typed)
      tab.click(form.sender)

      needles = sokha.send(Server.needles.list())
      saved: Mm = match form {
        :tolerance => sokha.send(Server.tolerance.current())
        :new_type => needles[needles.size - 2].details.length
        :saved_type => needles[0].details.length
      }

      if typing.read_length(typed) is some(length) {
        expect saved == length and not tab.is_visible(css("dialog"))
      } else {
        expect tab.is_visible(css(".field-error")) and tab.value(form.field) == typed
        tab.click("Cancel")
      }
    }
  })
}

test "two edits in one save are one entry under Changes, and an old breakage keeps what it had"
    with test_tabs {
  play(() => {
    (dara, sokha) = three_bundles_at_one_machine()
    desk = dara.open_tab("/equipment")
    desk.click("Edit A-07")
    desk.type("Sewing line", "Line B")
    desk.click("In use")
    desk.click("Save")
    desk.click("Desk")
    expect desk.has_text(css("main"), "No machine is set up yet.")

    office = sokha.open_tab("/equipment")
    office.click("Edit DB×1")
    office.type("Name", "DB×1 #11")
    office.type("Length (mm)", "37,5")
    office.click("Save")
    office.click("Changes")
    expect office.texts(css("td:nth-child(1)"))[..2] == [
      "Needle type DB×1: renamed to DB×1 #11, length lowered from 38.00 to 37.50 mm Less strict",
      "Machine A-07: moved from Line A to Line B, taken out of use",
    ]

    office.visit("/bundles/B-1")
    expect office.has_text(css(".entry hgroup"), "Line A · DB×1 · dara")
    expect figures(office)[2] == "8.00 mm"
  })
}
