// How a breakage and its bundles can stand, and how a bundle can be searched, with the words that
// the screens and the spreadsheet use for each. Last is where a piece can come from.

pub table Status | label: Str {
  on_hold        | "On hold"
  whole          | "Whole needle"
  made_whole     | "Made whole later"
  recovered      | "Searched, all found"
  not_found      | "Searched, not found"
}

// This is for one breakage, so another may still hold the bundle.
pub table BundleState | label: Str {
  on_hold             | "On hold"
  searched            | "Searched"
  no_search_needed    | "No search needed"
}

pub table Method | label: Str {
  metal_detector | "Metal detector"
  by_hand        | "By hand"
  both           | "Metal detector and by hand"
}

// A piece is `found_later` until its breakage's first search, and `found_after_search` from then
// on.
pub type Origin =
  | handed_in
  | found_later(place: Reason)
  | found_in_search(bundle: Text)
  | found_after_search(place: Reason)

pub type Reason = Text
  where not it.is_blank() and it.char_count() <= 200, "Enter a few words, of up to 200 characters."
