// An entry in the log of changes, which shows an inspector who altered the checks, and how.
import time
import ../share/lengths { Mm }
import ../share/roles { Role }
import ../share/who { Who }
import ./equipment { NeedleType }
import ./stamp { Stamp }

// `adds_short_machine` says that someone other than the officer added a machine with less than the
// longest needle type. It's saved, since roles and lengths can change later.
pub data Change { stamp: Stamp, what: Altered, adds_short_machine: Bool = false }

// `was` is none for something that was added.
pub type Altered =
  | needle_type(was: NeedleType?, now: NeedleType)
  | machine(code: Text, was: Setup?, now: Setup)
  | tolerance(was: Mm, now: Mm)
  | person(name: Who, what: AccessChange)

pub type AccessChange =
  | invited(Role)
  | withdrawn
  | given_role(Role)
  | disabled
  | enabled
  | may_read_until(time.Date)
  | added_by_settings

// A machine, with its needle type as that was at the time.
pub data Setup { line: Text, needle: NeedleType, is_in_use: Bool }

pub fn Altered.sentence(self) -> Text {
  match self {
    :needle_type(none, now) => "Added needle type {now.name}, {now.length} mm long"
    :needle_type(some(was), now) => needle_sentence(was, now)
    :machine(code, none, now) =>
      "Added machine {code} to {now.line}, with {needle_text(now.needle)}"
    :machine(code, some(was), now) => machine_sentence(code, was, now)
    :tolerance(was, now) => "Tolerance {movement(was, now)}"
    :person(name, what) => person_sentence(name.label(), what)
  }
}

fn needle_sentence(was: NeedleType, now: NeedleType) -> Text {
  var parts = List<Text>()
  if was.name != now.name { parts.push("renamed to {now.name}") }
  if was.length != now.length { parts.push("length {movement(was.length, now.length)}") }

  "Needle type {was.name}: {parts.join(", ")}"
}

fn machine_sentence(code: Str, was: Setup, now: Setup) -> Text {
  var parts = List<Text>()
  if was.line != now.line { parts.push("moved from {was.line} to {now.line}") }
  if was.needle != now.needle {
    parts.push("needle changed from {needle_text(was.needle)} to {needle_text(now.needle)}")
  }

  if was.is_in_use != now.is_in_use {
    parts.push(if now.is_in_use { "put back in use" } else { "taken out of use" })
  }

  "Machine {code}: {parts.join(", ")}"
}

fn person_sentence(name: Str, what: AccessChange) -> Text {
  match what {
    :invited(role) => "Invited {name} as {role.label.lower_ascii()}"
    :withdrawn => "Withdrew the invitation to {name}"
    :given_role(role) => "Changed the role of {name} to {role.label.lower_ascii()}"
    :disabled => "Disabled the account of {name}"
    :may_read_until(last_day) => "Let {name} read the records until {last_day}"
    :enabled => "Enabled the account of {name}"
    :added_by_settings => "Added {name} as admin, from the server's settings"
  }
}

fn needle_text(needle: NeedleType) -> Text { "{needle.name} ({needle.length} mm)" }

fn movement(was: Mm, now: Mm) -> Text {
  "{if now < was { "lowered" } else { "raised" }} from {was} to {now} mm"
}

// Whether this makes it easier for a breakage to pass as whole.
pub fn Change.loosens_a_check(self) -> Bool {
  match @what {
    :needle_type(was, now) => was is some(earlier) and now.length < earlier.length
    :machine(_, none, _) => @adds_short_machine
    :machine(_, some(earlier), now) => now.needle.length < earlier.needle.length
    :tolerance(was, now) => now > was
    :person(_, _) => false
  }
}
