// Using the page's forms. An `enter_` helper fills in a form that's open, and leaves it unsent. The
// others open their form, fill it in and send it.
import test_tabs { BrowserTab }

// ## The desk

// The machine is A-07.
pub fn enter_breakage(tab: BrowserTab, bundle: Str, pieces: [Str]) {
  tab.type("Machine", "a07")
  tab.press_in("Machine", "enter")
  tab.type("Bundle", bundle)
  for i, piece in pieces { tab.type("Piece {i + 1}", piece) }
}

pub fn enter_nearby(tab: BrowserTab, codes: [Text]) {
  for i, code in codes { tab.type("Nearby bundle {i + 1}", code) }
}

// ## A piece

pub fn enter_piece(tab: BrowserTab, length: Str, place: Str = "On the floor") {
  tab.type("Length", length)
  tab.type("Where was it found?", place)
}

pub fn add_piece(tab: BrowserTab, length: Str, place: Str = "On the floor") {
  tab.click("Add a piece to No. 1")
  enter_piece(tab, length, place)
  tab.click("Add the piece")
}

// ## A search

pub const together_tick = "I searched every garment in these bundles, and found nothing"

pub fn enter_search(tab: BrowserTab, method: Str = "By hand") {
  tab.click(method)
  tab.click("I searched every garment in this bundle")
}

// `found` is the length of a piece from No. 1.
pub fn sign_off_alone(tab: BrowserTab, found: Str? = none) {
  tab.click("Sign off a search")
  enter_search(tab)
  if found is some(length) { tab.type("Piece found for No. 1", length) }
  tab.click("Sign off and release")
}

pub fn enter_search_together(tab: BrowserTab, method: Str = "By hand") {
  tab.click(method)
  tab.click(together_tick)
}

pub fn sign_off_all(tab: BrowserTab, count: Int) {
  tab.click("Sign off all {count} bundles")
  enter_search_together(tab)
  tab.click("Sign off and release")
}
