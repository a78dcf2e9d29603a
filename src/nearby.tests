import tasks
import server/scenarios { TestClient, kill, start, wait }
import ../share/findings { BundleState, Status }
import ./main { play }
import ./searches { FoundPiece }
import ./helpers/accounts { joined }
import ./helpers/factories { open_desk, three_bundles }
import ./helpers/records {
  adding_piece, break_needle, first_entry, held, is_held, many_codes, naming, signing_off,
  striking_out,
}

with scenarios

fn standing(client: TestClient, bundle: Str = "B-1") -> (Status, Text) {
  entry = first_entry(client, bundle).value
  (entry.status, "{entry.tally.missing()}")
}

fn states(client: TestClient, bundle: Str = "B-1") -> List<BundleState> {
  first_entry(client, bundle).value.bundles.map(it => it.state)
}

test "each bundle is released by its own search, and one that's added later is held" {
  play(() => {
    (dara, sokha) = three_bundles()
    expect held(dara) == ["B-1", "B-2", "B-3"]
    sokha.send(signing_off(sokha, "B-1"))
    expect held(dara) == ["B-2", "B-3"] and standing(dara) == (:on_hold, "8.00")
    for bundle in ["B-2", "B-3"] { sokha.send(signing_off(sokha, bundle)) }
    expect held(dara).is_empty() and standing(dara) == (:not_found, "8.00")

    wait(1h)
    dara.send(naming(dara, "b4"))
    expect held(dara) == ["B-4"] and standing(dara) == (:on_hold, "8.00")
    entry = first_entry(dara, "B-4").value
    named = copy entry.bundles[3].named
    expect named.who == "dara (no. 2)" and 1h <= named.at - entry.recorded.at < 61m

    sokha.send(naming(sokha, each("b2", "B-1", "B-4")))
    expect first_entry(dara, "B-4").value == entry
  })
}

test "a search releases the other bundles only if what it finds makes the needle whole" {
  play(() => {
    ((dara, sokha), is_enough) = (three_bundles(), each(false, true))
    found = FoundPiece { number: 1, length: if is_enough { 7.5 } else { 7.49 } }
    sokha.send(signing_off(sokha, "B-2", [found]))
    expect first_entry(dara, "B-1").value.pieces[1].origin == :found_in_search("B-2")
    if is_enough {
      expect held(dara).is_empty() and standing(dara) == (:recovered, "0.50")
      expect states(dara) == [:no_search_needed, :searched, :no_search_needed]
    } else {
      expect held(dara) == ["B-1", "B-3"] and standing(dara) == (:on_hold, "0.51")
    }
  })
}

test "striking out holds the unsearched bundles again, until a search signs for the piece" {
  play(() => {
    (dara, sokha) = three_bundles()
    sokha.send(signing_off(sokha, "B-1"))
    dara.send(adding_piece(dara, 8))
    expect held(dara).is_empty() and standing(dara) == (:recovered, "0.00")
    dara.send(striking_out(dara, 1))
    expect held(dara) == ["B-2", "B-3"]

    dara.send(adding_piece(dara, 3))
    sokha.send(signing_off(sokha, "B-2"))
    for person in [copy dara, sokha] {
      for index in [0, 2] {
        striking = striking_out(person, index, bundle: "B-3")
        expect person.send(striking) fails e and e.message.contains("has been signed off")
      }
    }

    expect held(dara) == ["B-3"] and standing(dara) == (:on_hold, "5.00")
  })
}

test "a search covers each breakage that holds its bundle, and none that names it later" {
  play(() => {
    (dara, sokha) = three_bundles()
    break_needle(dara, "B-2", [20], ["B-5"])
    expect held(dara) == ["B-1", "B-2", "B-3", "B-5"]
    sokha.send(signing_off(sokha, "B-2"))
    expect held(dara) == ["B-1", "B-3", "B-5"]
    sokha.send(signing_off(sokha, "B-5"))
    expect held(dara) == ["B-1", "B-3"] and standing(dara, "B-5") == (:not_found, "18.00")
    dara.send(naming(dara, "B-5"))
    expect held(dara) == ["B-1", "B-3", "B-5"]
  })
}

test "a whole needle's nearby bundle is saved, and is held once a piece is struck out" {
  play(() => {
    dara = open_desk()
    break_needle(dara, "B-7", [30, 8], ["B-8"])
    expect held(dara).is_empty() and standing(dara, "B-8") == (:whole, "0.00")
    expect states(dara, "B-7") == [:no_search_needed, :no_search_needed]
    dara.send(striking_out(dara, 1, bundle: "B-7"))
    expect held(dara) == ["B-7", "B-8"]
    kill()
    start([])
    expect dara.send(signing_off(dara, "B-8")) fails e and e.kind is :forbidden
    expect held(dara) == ["B-7", "B-8"]
  })
}

test "an inspector or an admin can't add a nearby bundle" {
  play(() => {
    _ = three_bundles()
    ann = joined("ann", each(:inspector, :admin))
    expect ann.send(naming(ann, each("B-4", "B-2"))) fails e and e.kind is :forbidden
  })
}

test "a bad code or a 21st nearby bundle is refused, and a repeat isn't" {
  play(() => {
    dara = open_desk()
    break_needle(dara, "B-1", [30], many_codes(19))
    expect dara.send(naming(dara, each("ក1", ""))) fails e and e.message == typing.code_advice
    for code in ["N-20", "n20", "B-1"] { dara.send(naming(dara, code)) }
    expect dara.send(naming(dara, "N-21")) fails e
      and e.message == "A breakage can have at most 20 nearby bundles."
    expect states(dara).size == 21 and not is_held(dara, "N-21")
  })
}

// Each value of the parameter runs the tasks in another order.
test "a bundle that's named at the moment of its search for another breakage stays held" (
  _order: u32,
) {
  play(() => {
    (dara, sokha) = three_bundles()
    break_needle(dara, "B-5", [20])
    (signing, adding) = (signing_off(sokha, "B-5"), naming(dara, "B-5"))
    simulate(only: [], () => {
      _ = tasks.all(() => sokha.post_call(signing), () => dara.post_call(adding))
      expect is_held(dara, "B-5")
    })
  })
}
