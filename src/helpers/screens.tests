// Reading what a screen says, and scanning a ticket on it.
import test_tabs { BrowserTab, css }

pub fn verdict(tab: BrowserTab) -> Text { tab.texts(css(".verdict h2")).join("") }

// The whole needle, the pieces, what's missing and the tolerance.
pub fn figures(tab: BrowserTab) -> List<Text> { tab.texts(css(".tally dd")) }

// What's in the desk's fields for nearby bundles, including the blank one at the end.
pub fn typed_nearby(tab: BrowserTab) -> List<Text> {
  List.filled_by(tab.count(css(".nearby-fields input")), i => tab.value("Nearby bundle {i + 1}"))
}

// The bundles in the form that signs them off together.
pub fn listed_to_sign(tab: BrowserTab) -> List<Text> { tab.texts(css(".listed li")) }

// The sentences that say which tags may come off, once that form is signed.
pub fn release_message(tab: BrowserTab) -> List<Text> { tab.texts(css(".outcome p")) }

// Whether the page says that it stopped a save, for someone else's change.
pub fn was_stopped(tab: BrowserTab) -> Bool { tab.has_text(css("body"), "changed since") }

// A scanner types the ticket and Enter, wherever the focus is.
pub fn scan(tab: BrowserTab, ticket: Str) {
  for key in ticket.chars {
    tab.press(if key == ' ' { "space" } else { "{key}" })
  }

  tab.press("enter")
}
