import test_tabs { css }
import server/scenarios
import ../share/lengths { Mm }
import ../share/typing
import ./main { play }
import ./needles { NeedleDetails }
import ./tolerance
import ./helpers/accounts { joined }

with scenarios

// `tens` goes before each spelling, to bring it into the field's range.
table Form   | opener: Str            | field: Str       | sender: Str | tens: Str {
  tolerance  | "Change the tolerance" | "Tolerance (mm)" | "Save"      | ""
  new_type   | "Add a needle type"    | "Length (mm)"    | "Add"       | "3"
  saved_type | "Edit DB×1"            | "Length (mm)"    | "Save"      | "3"
}

const spellings: List<Text> = [
  "1", "1.1", "1,2", "1,30", "១,៤", "១.៥\u{200b}", "1,6 ", "1,",
  "1,000", "1.005", "1,2,3", "1 2", "1mm", "1e0",
]

test "every field for a length reads what's typed as the desk reads a piece" with test_tabs {
  set_time_limit(3m)
  play(() => {
    (sokha, form) = (joined("sokha", :officer), each(Form.all))
    _ = sokha.send(Server.needles.add(NeedleDetails { name: "DB×1", length: 38 }))
    tab = sokha.open_tab("/equipment")
    for i, spelling in spellings {
      typed: Text = "{form.tens}{spelling}"
      tab.click(form.opener)
      if form is :new_type { tab.type("Name", "A{i.zero_pad(2)}") }
      tab.type(form.field, typed)
      tab.click(form.sender)

      needles = sokha.send(Server.needles.list())
      saved: Mm = match form {
        :tolerance => sokha.send(Server.tolerance.current())
        :new_type => needles[needles.size - 2].details.length
        :saved_type => needles[0].details.length
      }

      if typing.read_length(typed) is some(length) {
        expect saved == length and not tab.is_visible(css("dialog"))
      } else {
        expect tab.is_visible(css(".field-error")) and tab.value(form.field) == typed
        tab.click("Cancel")
      }
    }
  })
}
