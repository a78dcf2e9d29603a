// The desk's call. desk_form.tests has its form, and desk_drafts.tests how that's kept.
import calls { Edit }
import tasks
import server/scenarios { anonymous, kill, start }
import ./machines { MachineDetails }
import ./main { play }
import ./needles { NeedleDetails }
import ./bundles
import ./tolerance
import ./helpers/accounts { joined }
import ./helpers/factories { open_desk }
import ./helpers/records { break_needle, is_held, log_of, many_codes, recording }

with scenarios

test "a bundle is held if any of its breakages is short, however its code is typed" {
  play(() => {
    dara = open_desk()
    break_needle(dara, "B-1", [30, 7.5])
    expect not is_held(dara, "B-1")
    break_needle(dara, "b 1", [30, 7.49])
    break_needle(dara, "B1", [38])
    expect is_held(dara, "b-១") and not is_held(dara, "B-10")
    expect dara.send(Server.bundles.find("B-1")).entries.map(entry => entry.status)
      == [:whole, :on_hold, :whole]
  })
}

test "the pieces are compared with the needle of their own machine" {
  play(() => {
    dara = open_desk()
    _ = dara.send(recording("A-07", "B-1", [33.3], ""))
    _ = dara.send(recording("B-02", "B-2", [33.3], ""))
    expect is_held(dara, "B-1") and not is_held(dara, "B-2")
  })
}

test "a lower length or a wider tolerance releases nothing, and applies from then on" {
  play(() => {
    (dara, sokha) = (open_desk(), joined("sokha", :officer))
    break_needle(dara, "B-1", [35])
    needle = copy sokha.send(Server.needles.list())[0]
    lowering = Edit.of(needle.details, NeedleDetails { ..needle.details, length: 37 })
    _ = sokha.send(Server.needles.update(needle.id, lowering))
    _ = sokha.send(Server.tolerance.update(Edit.of(0.5, 2)))
    break_needle(dara, "B-2", [35])
    expect is_held(dara, "B-1") and not is_held(dara, "B-2")
  })
}

test "a breakage that can't be right is refused, with the reason" {
  play(() => {
    dara = open_desk()
    expect break_needle(dara, "B-1", [29.7, 83]) fails e
      and e.message.starts_with("The pieces add up to 112.70 mm, but a whole needle is 38.00 mm.")
    expect break_needle(dara, "B-1", List.filled(31, 1)) fails e
      and e.message == "A breakage can have at most 30 pieces."
    expect break_needle(dara, " ", [38]) fails e and e.message == typing.code_advice
    expect dara.send(recording("Z-1", "B-1", [], "")) fails e
      and e.message == "There's no such machine."
    unreadable = Slip { machine: "A-07", bundle: "B-1", pieces: ["38", "1..5"], note: "" }
    expect dara.send(Server.desk.record(unreadable)) fails e and e.message == typing.length_advice

    details = copy dara.send(Server.machines.list())[0].details
    _ = dara.send(Server.machines.update("A-07", Edit.of(details, MachineDetails {
      ..details,
      is_in_use: false,
    })))

    expect break_needle(dara, "B-1", [38]) fails e and e.message.contains("out of use")
    expect dara.send(Server.bundles.find("B-1")).entries.is_empty()
  })
}

test "a bad nearby code, or over 20 that remain, is refused and records nothing" {
  play(() => {
    dara = open_desk()
    expect break_needle(dara, "B-1", [30], many_codes(21)) fails e
      and e.message == "A breakage can have at most 20 nearby bundles."
    expect break_needle(dara, "B-1", [30], ["B-2", "ក1"]) fails e
      and e.message == typing.code_advice
    expect log_of(dara).is_empty()

    break_needle(dara, "B-1", [30], many_codes(20) + ["n 7", "", "b1"])
    saved = copy dara.send(Server.bundles.find("N-20")).entries[0].bundles
    expect saved.map(bundle => bundle.code) == ["B-1"] + many_codes(20)
    expect saved.all(bundle => is_held(dara, bundle.code))
  })
}

test "an inspector, an admin or a stranger can't record a breakage" {
  play(() => {
    _ = open_desk()
    expect break_needle(joined("ann", each(:inspector, :admin)), "B-1", [38]) fails e
      and e.kind is :forbidden
    expect break_needle(anonymous(), "B-1", [38]) fails e and e.kind is :signed_out
    expect is_held(anonymous(), "B-1") fails e and e.kind is :signed_out
  })
}

// Each value of the parameter runs the tasks in another order.
test "clerks who record at the same moment get different numbers, with no gap" (_order: u32) {
  play(() => {
    clerks = [open_desk(), joined("bopha", :clerk), joined("vanna", :clerk)]
    simulate(only: [], () => {
      numbers = tasks.map_index(3, i => clerks[i].send(recording("A-07", "B-1", [], "")))
      expect numbers.sorted() == [1, 2, 3]
    })
  })
}

test "a breakage is saved once, and still holds, if the server crashes or its disk fails" {
  play(() => {
    dara = open_desk()
    (same_call, recording) =
      (dara.with_header("idempotency-key", "k1"), recording("A-07", "B-1", [30], ""))
    _ = simulate(() => same_call.post_call(recording))
    expect same_call.send(recording) == 1
    kill()
    start([])
    expect is_held(dara, "B-1") and dara.send(Server.bundles.find("B-1")).entries.size == 1
  })
}
