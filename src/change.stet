// An entry in the log of changes, which shows an inspector who altered the checks, and how.
import ../share/lengths { Mm }
import ./equipment { NeedleType }
import ./stamp { Stamp }

pub data Change { stamp: Stamp, what: Altered }

// `was` is none for something that was added.
pub type Altered = needle_type(was: NeedleType?, now: NeedleType)

pub fn Altered.sentence(self) -> Text {
  match self {
    :needle_type(none, now) => "Added needle type {now.name}, {now.length} mm long"
    :needle_type(some(was), now) => needle_sentence(was, now)
  }
}

fn needle_sentence(was: NeedleType, now: NeedleType) -> Text {
  var parts = List<Text>()
  if was.name != now.name { parts.push("renamed to {now.name}") }
  if was.length != now.length { parts.push("length {movement(was.length, now.length)}") }

  "Needle type {was.name}: {parts.join(", ")}"
}

fn movement(was: Mm, now: Mm) -> Text {
  "{if now < was { "lowered" } else { "raised" }} from {was} to {now} mm"
}

// Whether this makes it easier for a breakage to pass as whole.
pub fn Altered.loosens_a_check(self) -> Bool {
  match self {
    :needle_type(was, now) => was is some(earlier) and now.length < earlier.length
  }
}
