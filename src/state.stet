// What the server saves. Rows are held in memory, and each change is synced to disk before its
// reply is sent. The tables are private, so other modules read them only through access.stet.
part access
part rules
part equipment_rules
part change_rules
part breakage_rules
part people_rules

import calls
import time
import server/backend { Tx, User }
import server/members
import server/saved_state
import server/store
import ../share/factory_time
import ../share/findings { Status }
import ../share/lengths { Tolerance }
import ../share/typing
import ../share/who { Who }
import ./breakage { Breakage, NamedBundle, Piece, Search }
import ./logged_change { AccessChange, Altered, Change, Setup }
import ./equipment { Machine, NeedleType }
import ../share/roles { Role }
import ./stamp { Stamp }

pub type UserName = Text
  where not it.is_blank() and it.char_count() <= 100, "Enter a name of up to 100 characters."

pub data BreakageIndexes {
  bundle: store.Index<Text>,
  day: store.Index<time.Date>,
  status: store.Index<Int>,
}

pub BreakageIndexes is store.Indexes<Int, Breakage> {
  fn add_keys(edit self, _number: Int, saved: Breakage) {
    claim every code: Text {
      @bundle.has(code) == ((old @bundle).has(code) or saved.names_bundle(code))
    }

    claim every status: Int {
      @status.has(status) == ((old @status).has(status) or status == Int(saved.status()))
    }

    for named in saved.bundles { @bundle.add(named.code) }
    @day.add(factory_time.date(saved.recorded.at))
    @status.add(Int(saved.status()))
  }
}

// A hold isn't saved, but worked out from the breakages, so the two can't disagree.
pub type State {
  names: store.Table<Text, UserName> = store.Table(),  // by user id
  // by user id. A withdrawn invitation's row stays, so that its number isn't used again.
  numbers: store.Table<Text, Int> = store.Table(),
  last_days: store.Table<Text, time.Date> = store.Table(),      // by inspector's user id
  needle_types: store.Table<Text, NeedleType> = store.Table(),  // by id
  machines: store.Table<Text, Machine> = store.Table(),         // by code
  tolerance: Tolerance = 0.5,
  // by number, from 1
  breakages: store.Table<Int, Breakage, store.InMemory, BreakageIndexes> = store.Table(),
  changes: store.Table<Int, Change> = store.Table(),  // by number, from 1
}

pub State is store.Tables

pub const database = saved_state.Database<State>.new()

// Users sign in with an email address that they've shown is theirs. Their session is in a cookie.
pub const store_options: saved_state.Options = saved_state.Options {
  members: members.Options {
    token_transport: :cookie,
    names: :confirmed_emails,
    top_role: Role.admin.rank,  // This lets one admin remove another who has left.
  },
}

// ## Changing rows
// rules.stet checks every change that's made through these.

pub fn State.add_name(edit self, user_id: Str, take name: UserName) {
  @names.insert(user_id, name)
  @give_number(user_id)
}

pub fn State.set_name(edit self, user_id: Str, take name: UserName) {
  @check_name_can_change(user_id)
  @names.put(user_id, name)
  @give_number(user_id)
}

// An account that already has a number keeps it.
pub fn State.give_number(edit self, user_id: Str) {
  if @numbers.has(user_id) { return }
  @numbers.insert(user_id, (@numbers.all().values().max() else 0) + 1)
}

fn State.who(self, user_id: Str) -> Who {
  Who { name: @names.get(user_id) else "", number: @numbers.get(user_id) }
}

// An entry has only its author's id, so a new name would show on all of their old ones.
fn State.check_name_can_change(self, user_id: Str) {
  if @names.has(user_id) and @has_entry_by(user_id) {
    fail calls.invalid("That person's name is in the history, so it has to stay as it is.")
  }
}

pub fn State.remove_person(edit self, user_id: Str) {
  @check_name_can_change(user_id)
  @names.remove(user_id)
  @last_days.remove(user_id)
}

pub fn State.set_last_day(edit self, tx: Tx, user_id: Str, last_day: time.Date) {
  if @last_days.get(user_id) == last_day { return }
  @last_days.put(user_id, last_day)
  @log_access_change(tx, user_id, :may_read_until(last_day))
}

fn State.log_change(edit self, tx: Tx, take what: Altered, adds_short_machine: Bool = false) {
  @changes.insert(@changes.size() + 1, Change { stamp: Stamp(tx), what, adds_short_machine })
}

pub fn State.log_access_change(edit self, tx: Tx, user_id: Str, take what: AccessChange) {
  @log_change(tx, :person(@who(user_id), what))
}

pub fn State.add_needle_type(edit self, tx: Tx, id: Str, take needle: NeedleType) {
  @log_change(tx, :needle_type(none, needle))
  @needle_types.insert(id, needle)
}

pub fn State.put_needle_type(edit self, tx: Tx, id: Str, take needle: NeedleType) {
  was = @needle_types.get(id)
  if was == needle { return }
  @log_change(tx, :needle_type(was, needle))
  @needle_types.put(id, needle)
}

pub fn State.put_machine(edit self, tx: Tx, code: Str, take machine: Machine) {
  was = @machines.get(code)
  if was == machine { return }
  setup = @setup_of(machine)
  adds_short_machine = was is none
    and tx.role != Role.officer.rank
    and @needle_types.all().values().any(other => other.length > setup.needle.length)
  @log_change(tx, :machine(code, was.map(earlier => @setup_of(earlier)), setup), adds_short_machine)
  @machines.put(code, machine)
}

fn State.setup_of(self, machine: Machine) -> Setup {
  needle = @needle_types.get(machine.needle_type_id) else panic("a machine's needle type exists")
  Setup { line: machine.line, needle, is_in_use: machine.is_in_use }
}

pub fn State.set_tolerance(edit self, tx: Tx, tolerance: Tolerance) {
  if tolerance == @tolerance { return }
  @log_change(tx, :tolerance(@tolerance, tolerance))
  @tolerance = tolerance
}

pub fn State.add_breakage(edit self, take added: Breakage) -> Int {
  added.check_pieces()
  number = @breakages.size() + 1
  @breakages.insert(number, added)
  number
}

pub fn State.put_breakage(edit self, number: Int, take changed: Breakage) {
  proved require keeps_searches(@saved_breakage(number), changed)

  changed.check_pieces()
  @breakages.put(number, changed)
}

// This is the only way to save a search, and main.stet says who may call it.
pub fn State.put_searched_breakage(edit self, number: Int, take searched: Breakage) {
  searched.check_pieces()
  @breakages.put(number, searched)
}
