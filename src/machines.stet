// The sewing machines. Each has a needle type, so the clerk doesn't choose what a breakage is
// measured against.
import calls { Edit }
import fields
import server/backend { Now, Tx, User }
import ../share/lengths { NeedleLength }
import ../share/typing
import ./equipment { LineName, Machine }
import ./state { State }

pub data MachineDetails { line: LineName, needle_type_id: Text, is_in_use: Bool = true }

pub data ListedMachine {
  key code: Text,
  details: MachineDetails,
  needle: Text,
  length: NeedleLength,
}

pub MachineDetails is fields.Fields
pub ListedMachine is fields.Fields

export query list(user: User, db: State, now: Now) -> List<ListedMachine> {
  viewer = db.viewer(user, now)
  db.all_machines(viewer).map((code, machine) => {
    needle = db.needle_type(viewer, machine.needle_type_id)
    ListedMachine { code, details: details_of(machine), needle: needle.name, length: needle.length }
  })
}

export mutation add(edit db: State, edit tx: Tx, code: Text, details: MachineDetails) {
  viewer = state.permit(tx, :set_up_equipment)
  tidy_code = typing.tidy_code(code) else fail calls.invalid(typing.code_advice, field: "code")
  if db.machine(viewer, tidy_code) is not none {
    fail calls.invalid("There's already a machine with that code.", field: "code")
  }

  _ = db.needle_type(viewer, details.needle_type_id)
  db.put_machine(tx, tidy_code, machine_with(details))
}

export mutation update(
  edit db: State,
  edit tx: Tx,
  code: Text,
  change: Edit<MachineDetails>,
) -> MachineDetails {
  viewer = state.permit(tx, :set_up_equipment)
  saved = db.machine(viewer, code) else fail calls.not_found("There's no such machine.")
  details = change.over(details_of(saved))

  // A shorter needle type would do what lowering the length does.
  old_needle = db.needle_type(viewer, saved.needle_type_id)
  new_needle = db.needle_type(viewer, details.needle_type_id)
  if new_needle.length < old_needle.length { _ = state.permit(tx, :loosen_checks) }

  db.put_machine(tx, code, machine_with(details))
  details
}

fn details_of(machine: Machine) -> MachineDetails {
  Machine { line, needle_type_id, is_in_use } = machine
  MachineDetails { line, needle_type_id, is_in_use }
}

fn machine_with(details: MachineDetails) -> Machine {
  MachineDetails { line, needle_type_id, is_in_use } = details
  Machine { line, needle_type_id, is_in_use }
}
