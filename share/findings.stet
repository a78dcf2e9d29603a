// How a breakage can stand, and how a bundle can be searched, with the words that the screens and
// the spreadsheet use for each.

pub table Status | label: Str {
  on_hold        | "On hold"
  whole          | "Whole needle"
  made_whole     | "Made whole later"
  recovered      | "Searched, all found"
  not_found      | "Searched, not found"
}

pub table Method | label: Str {
  metal_detector | "Metal detector"
  by_hand        | "By hand"
  both           | "Metal detector and by hand"
}
