// The stop: which changes the reader of a bundle's screen has noticed, and so what a save sends.
// The server refuses a save unless it's sent the breakage as that is now. So to stop one, this
// gives it an earlier copy, or leaves the breakage out.
import ../../share/entry { Entry }
import ../../src/bundles { Bundle }
import ./marks { Mark, Save, marks_on }

// Each rule keeps its own account, so that a sign-off which is stopped for a breakage that it isn't
// on doesn't use up the stop for the next save that is.
pub type Noticed {
  // Rule 1. A save on one breakage is stopped once by someone else's change to that breakage.
  for_one_breakage: Copies = Copies {},

  // Rule 2. The bundle's own sign-off is stopped once by a change to any breakage on the screen, or
  // by one that has appeared since the screen first offered that sign-off.
  for_sign_off: Copies = Copies {},
  has_offered_sign_off: Bool = false,
}

pub fn Noticed.new() -> Noticed { Noticed {} }

// ## What a save sends

pub fn Noticed.entry_to_send(self, shown: Entry) -> Entry {
  @for_one_breakage.as_noticed(shown) else panic("a breakage is noticed as it appears")
}

pub fn Noticed.bundle_to_send(self, shown: Bundle) -> Bundle {
  Bundle { ..shown, entries: shown.entries.filter_map(entry => @for_sign_off.as_noticed(entry)) }
}

// ## The three ways to notice something

// A breakage is noticed as it first appears, but a later change to it isn't.
pub fn Noticed.after_showing(edit self, shown: Bundle) {
  for entry in shown.entries {
    @for_one_breakage.notice_if_new(entry)
    if not @has_offered_sign_off { @for_sign_off.notice_if_new(entry) }
  }

  if shown.is_on_hold { @has_offered_sign_off = true }
}

// The reader has been told to look again, at whatever could have stopped this save.
pub fn Noticed.after_stop(edit self, save: Save, shown: Bundle) {
  for entry in shown.entries {
    if save.is_on(entry) { @for_one_breakage.notice(entry) }
    if save.is_on(entry) or save is :sign_off(_, _) { @for_sign_off.notice(entry) }
  }
}

// The reader knows what they've just saved, but nothing else that came with its reply.
pub fn Noticed.after_saving(edit self, save: Save, sent: [Entry]) {
  for entry in sent {
    if not save.is_on(entry) { continue }
    own_marks = save.marks_added_to(entry)
    @for_one_breakage.notice(entry, own_marks)
    @for_sign_off.notice(entry, own_marks)
  }
}

// ## One rule's account

type Copies { by_number: Map<Int, NoticedCopy> = Map() }

// `marks` are those of `entry`, and any that the reader has since added to it.
data NoticedCopy { entry: Entry, marks: Set<Mark> }

fn Copies.notice(edit self, entry: Entry, own_marks: [Mark] = []) {
  var marks = copy @by_number.get(entry.number)?.marks else Set<Mark>()
  for mark in marks_on(entry) + own_marks { marks.add(mark) }
  @by_number[entry.number] = NoticedCopy { entry, marks }
}

fn Copies.notice_if_new(edit self, entry: Entry) {
  if not @by_number.has(entry.number) { @notice(entry) }
}

// Returns `shown` if the reader has noticed all of its marks, and otherwise an earlier copy, if
// any.
fn Copies.as_noticed(self, shown: Entry) -> Entry? {
  noticed = try @by_number.get(shown.number)
  if marks_on(shown).all(mark => noticed.marks.has(mark)) { copy shown } else { copy noticed.entry }
}
