// The factories that scenes start from.
import server/scenarios { TestClient, wait }
import ../machines { MachineDetails }
import ../needles { NeedleDetails }
import ../searches { FoundPiece }
import ./accounts { joined }
import ./records { break_needle, recording, signing_off }

// Sets up A-07, whose needle is 38 mm long, and B-02, whose needle is 33.3 mm.
pub fn add_two_machines(client: TestClient) {
  officer = joined("malis", :officer)
  long = officer.send(Server.needles.add(NeedleDetails { name: "DB×1", length: 38 }))
  short = officer.send(Server.needles.add(NeedleDetails { name: "DC×27", length: 33.3 }))
  client.send(Server.machines.add("A-07", MachineDetails { line: "Line A", needle_type_id: long }))
  client.send(Server.machines.add("B-02", MachineDetails { line: "Line B", needle_type_id: short }))
}

// Returns Dara, the clerk, once she has set up two machines.
pub fn open_desk() -> TestClient {
  dara = joined("dara", :clerk)
  add_two_machines(dara)
  dara
}

// Returns Dara and Sokha, once No. 1 is 8 mm short in B-1, with B-2 and B-3 nearby.
pub fn three_bundles() -> (TestClient, TestClient) {
  (dara, sokha) = (open_desk(), joined("sokha", :officer))
  break_needle(dara, "B-1", [30], ["b 2", "B-៣", "B2", "B-1"])
  (dara, sokha)
}

// The same, in a factory that has nothing but Dara, Sokha, A-07 and its needle type DB×1.
pub fn three_bundles_at_one_machine() -> (TestClient, TestClient) {
  (dara, sokha) = (joined("dara", :clerk), joined("sokha", :officer))
  id = sokha.send(Server.needles.add(NeedleDetails { name: "DB×1", length: 38 }))
  dara.send(Server.machines.add("A-07", MachineDetails { line: "Line A", needle_type_id: id }))
  break_needle(dara, "B-1", [30], ["B-2", "B-3"])
  (dara, sokha)
}

// Records five breakages, and returns the officer. The first is on 1 March. The rest are early on
// 2 March, when it's still the first in UTC.
pub fn record_two_days() -> TestClient {
  (dara, sokha) = (open_desk(), joined("sokha", :officer))
  break_needle(dara, "B-1", [30, 7.8])
  wait(9h)
  break_needle(dara, "B-2", [26])
  break_needle(dara, "B-3", [35])
  _ = dara.send(recording("B-02", "B-4", [31.3], ""))
  break_needle(sokha, "B-5", [20, 13])
  sokha.send(signing_off(sokha, "B-2"))
  sokha.send(signing_off(sokha, "B-3", [FoundPiece { number: 3, length: 3 }]))
  sokha
}
