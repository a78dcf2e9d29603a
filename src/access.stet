// Who may see and do what. Queries and mutations get their rows from these functions, and don't
// test the caller themselves.
part of state

// ## What each role may do

pub type Action =
  | work_at_desk
  | sign_off_search
  | set_up_equipment
  | name_needle_type
  | loosen_checks
  | manage_people

// The first row that matches wins.
table may(role: Role, action: Action) -> Bool {
  :inspector         | _                 => false
  _                  | :set_up_equipment => true
  :clerk or :officer | :work_at_desk     => true
  :officer           | :name_needle_type => true
  :officer           | :loosen_checks    => true
  :officer           | :sign_off_search  => true
  :admin             | :manage_people    => true
  _                  | _                 => false
}

table refusal(action: Action) -> Str {
  :work_at_desk     => "Only a clerk or the compliance officer can record a needle's pieces or its bundles."
  :sign_off_search  => "Only the compliance officer can sign off a search."
  :set_up_equipment => "An inspector can read the records, but can't change them."
  :name_needle_type => "Only the compliance officer can add or rename a needle type."
  :loosen_checks    => "Only the compliance officer can lower a length, fit a shorter needle or change the tolerance."
  :manage_people    => "Only an admin can manage people."
}

// The page offers just these, so it never tests a role itself.
pub fn allowed_actions(role: Role) -> List<Action> {
  Action.all.filter(action => may(role, action))
}

// A caller who may read the factory's records. Only this module can make one, so a query can't skip
// the check.
pub check Viewer {}

pub fn State.viewer(self, user: User, now: Moment) -> Viewer {
  claim succeeds == @lets_read(user, now)

  if roles.with_rank(user.role) is not :inspector { return Viewer {} }
  last_day = @last_days.get(user.id)
    else fail calls.forbidden("Ask the factory's admin to set the dates of your visit.")
  if factory_time.date(now) > last_day {
    fail calls.forbidden("Your visit has ended. To read the log again, ask the factory's admin.")
  }

  Viewer {}
}

// Refuses the change unless its caller may do `action`. Whoever may change the records may read
// them.
pub fn permit(tx: Tx, action: Action) -> Viewer {
  if not may(roles.with_rank(tx.role), action) { fail calls.forbidden(refusal(action)) }
  Viewer {}
}

// ## People

pub fn State.own_name(self, user: User) -> Text { @names.get(user.id) else "" }
pub fn State.who_is(self, _viewer: Viewer, user_id: Str) -> Who { @who(user_id) }

pub fn State.last_day_of(self, _viewer: Viewer, user_id: Str) -> time.Date? {
  @last_days.get(user_id)
}

// ## Equipment

pub fn State.all_needle_types(self, _viewer: Viewer) -> Map<Text, NeedleType> {
  @needle_types.all().to_map()
}

pub fn State.needle_type(self, _viewer: Viewer, id: Str) -> NeedleType {
  @needle_types.get(id) else fail calls.not_found("There's no such needle type.")
}

pub fn State.all_machines(self, _viewer: Viewer) -> Map<Text, Machine> { @machines.all().to_map() }
pub fn State.machine(self, _viewer: Viewer, code: Str) -> Machine? { @machines.get(code) }
pub fn State.current_tolerance(self, _viewer: Viewer) -> Tolerance { @tolerance }

// ## Bundles

pub fn State.breakage(self, _viewer: Viewer, number: Int) -> Breakage {
  @breakages.get(number) else fail calls.not_found("There's no such breakage.")
}

pub fn State.breakages_of(self, _viewer: Viewer, bundle: Str) -> List<(Int, Breakage)> {
  claim every (number, saved) in result {
    @saved_breakage(number) == saved and saved.names_bundle(bundle)
  }

  claim every number: Int {
    if @saved_breakage(number)?.names_bundle(bundle) == true {
      result.any(listed => listed.0 == number)
    }
  }

  @breakages.all_with_key(it => it.bundle, bundle).to_list()
}

pub fn State.is_on_hold(self, _viewer: Viewer, bundle: Str) -> Bool {
  claim result == @holds(bundle)

  @breakages.all_with_key(it => it.bundle, bundle).values().any(saved => saved.holds_bundle(bundle))
}

// Every breakage that holds a bundle, oldest first.
pub fn State.holding_breakages(self, _viewer: Viewer) -> List<(Int, Breakage)> {
  claim every (number, saved) in result { @saved_breakage(number) == saved }
  claim every number: Int {
    result.any(listed => listed.0 == number)
      == (@breakages.row(number) is some(saved) and saved.holds_any())
  }

  @breakages.all_with_key(it => it.status, Int(Status.on_hold)).to_list()
}

// ## The history

pub fn State.latest_breakages(self, _viewer: Viewer, count: Int) -> List<(Int, Breakage)> {
  @breakages.all().reversed().limit(count).to_list()
}

// Both days are included.
pub fn State.breakages_between(
  self,
  _viewer: Viewer,
  first: time.Date,
  last: time.Date,
) -> List<(Int, Breakage)> {
  @breakages.all_by(it => it.day).from(first).through(last).to_list()
}

pub fn State.all_changes(self, _viewer: Viewer) -> Map<Int, Change> { @changes.all().to_map() }

// ## What claims say of the records
// Code can't call these, so they need no Viewer.

pub spec fn State.saved_breakage(self, number: Int) -> Breakage? { @breakages.row(number) }
pub spec fn State.saved_name(self, user_id: Str) -> Text? { @names.row(user_id) }

pub spec fn State.saved_who(self, user_id: Str) -> Who {
  Who { name: @names.row(user_id) else "", number: @numbers.row(user_id) }
}

pub spec fn State.saved_tolerance(self) -> Tolerance { @tolerance }

// It's none unless that machine is in use.
pub spec fn State.needle_at(self, code: Str) -> NeedleType? {
  machine = try @machines.row(code)
  if machine.is_in_use { @needle_types.row(machine.needle_type_id) } else { none }
}

// The brief's rule for a bundle.
pub spec fn State.holds(self, bundle: Str) -> Bool {
  any number: Int {
    @saved_breakage(number) is some(saved) and saved.holds(bundle)
  }
}

// Staff can always read, and anyone else only until the end of a day that an admin has given.
pub spec fn State.lets_read(self, user: User, now: Moment) -> Bool {
  [Role.clerk.rank, Role.officer.rank, Role.admin.rank].has(user.role)
    or (@last_days.row(user.id) is some(last) and factory_time.date(now) <= last)
}

// Whether the log of changes has gained this entry since `before`.
pub spec fn State.has_logged(self, before: State, who: Who, what: AccessChange) -> Bool {
  any number: Int {
    before.changes.row(number) is none and @changes.row(number)?.what == :person(who, what)
  }
}
