// How a breakage and its bundles can stand, and how a bundle can be searched, with the words that
// the screens and the spreadsheet use for each.

pub table Status | label: Str {
  on_hold        | "On hold"
  whole          | "Whole needle"
  made_whole     | "Made whole later"
  recovered      | "Searched, all found"
  not_found      | "Searched, not found"
}

// This is for one breakage, so another may still hold the bundle.
pub table BundleState | label: Str {
  on_hold             | "On hold"
  searched            | "Searched"
  no_search_needed    | "No search needed"
}

pub table Method | label: Str {
  metal_detector | "Metal detector"
  by_hand        | "By hand"
  both           | "Metal detector and by hand"
}
