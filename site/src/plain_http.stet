// On plain http, this keeps a second tab from taking the desk's form out of the first.
//
// There, Stet can't tell that a kept form is open in another tab, and would restore it here. But if
// a form began with a different preset, Stet only offers it, with "Continue here". So each page
// presets an id of its own in `Slip.page_id`, which has no other use. test/desk_tabs.py tries this.
import browser
import editing { Draft }
import page
import ../../src/desk { Slip }

// It's none on https and on localhost, where Stet knows which tabs are open.
var page_id: Text? = page.uuid()

task drop_id_if_secure {
  if window.is_secure_context { @page_id = none }
}

pub fn preset_page_id(edit slip: Draft<Slip>) {
  if @page_id is some(id) { slip.page_id.set(id) }
}
