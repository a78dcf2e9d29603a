// Several people use the real server at once, and some order of their calls has to explain every
// answer. model.tests has the model, and tries each order without a server.
import calls { Seen }
import concurrency_check { Call, Timing }
import random
import tasks
import server/scenarios { TestClient, wait }
import ../share/lengths { Mm }
import ../share/roles { Role }
import ./bundles { Bundle }
import ./main { play }
import ./model { Act, Model, Row, found_pieces, position, rows_of }
import ./nearby
import ./people
import ./pieces
import ./searches
import ./changes
import ./helpers/accounts { invited, joined, signed_in }
import ./helpers/factories { open_desk }
import ./helpers/records { break_needle, recording, signing_off }

with scenarios

type Request = look(code: Text) | act(Role, code: Text, shown: List<Row>, Act)
type Answer = screen(Bundle) | saved | refused

const acts: List<Act> = [
  :record([3000], []),
  :record([3800], []),
  :record([3000], ["B-1", "B-2"]),
  :name(:newest, "B-1"),
  :name(:newest, "B-2"),
  :add(:newest, 400),
  :add(:oldest, 400),
  :strike(:newest, :oldest),
  :strike(:oldest, :newest),
  :sign(none),
  :sign(none),
  :sign_all(:newest),
]

const codes: List<Text> = ["B-1", "B-2"]
const pace = Timing { gaps: [0s, 0s, 1ms, 3ms] }

test "a clerk and two officers who work on two bundles at once get answers that fit one order" (
  seed: u32,
) {
  set_time_limit(5m)
  play(() => {
    people = [
      (open_desk(), Role.clerk),
      (joined("sokha", :officer), Role.officer),
      (joined("vanna", :officer), Role.officer),
    ]
    break_needle(people[0].0, "B-1", [30], ["B-2"])
    first =
      Model {}.after(:clerk, "B-1", [], :record([3000], ["B-2"])) else panic("a clerk can record")

    var history = concurrency_check.merge(
      tasks.map_index(3, i => work(people[i].0, people[i].1, Int(seed) * 3 + i))
    )
    for code in codes { history.push(look(people[0].0, code)) }
    expect history.all(call => call.result is not none)
    expect concurrency_check.find_violation(first, history, fits) is none
  })
}

// Looks at a bundle and acts on what's shown, several times.
fn work(client: TestClient, role: Role, seed: Int) -> List<Call<Request, Answer>> {
  var rng = random.new(u64(seed)), history = List<Call<Request, Answer>>()
  for _ in 0..8 {
    looking = look(client, codes[rng.below(codes.size)])
    some(:screen(shown)) = looking.result else panic("looking gives a screen")
    act = acts[rng.below(acts.size)]
    history.push(looking)
    history.push(
      concurrency_check.call(
        Request.act(role, shown.code, rows_of(shown), act),
        pace,
        _ => send(client, shown, act),
      )
    )
  }

  history
}

fn look(client: TestClient, code: Str) -> Call<Request, Answer> {
  concurrency_check.call(Request.look(code), pace, _ => {
    Answer.screen(client.send(Server.bundles.find(code)) catch e { panic("staff may look: {e}") })
  })
}

fn send(client: TestClient, shown: Bundle, act: Act) -> Answer {
  reply = match act {
    :record(lengths, others) =>
      client.post_call(recording("A-07", shown.code, lengths.map(it => Mm.units(it)), "", others))
    :name(which, other) => {
      seen = Seen.of(shown.entries[position(which, shown.entries.size)])
      client.post_call(Server.nearby.add(seen, other))
    }
    :add(which, length) => {
      seen = Seen.of(shown.entries[position(which, shown.entries.size)])
      client.post_call(Server.pieces.add(seen, Mm.units(length), "On the floor"))
    }
    :strike(which, piece) => {
      seen = Seen.of(shown.entries[position(which, shown.entries.size)])
      client.post_call(
        Server.pieces.strike_out(seen, position(piece, seen.value.pieces.size), "Wrong")
      )
    }
    :sign(found) => client.post_call(
      Server.searches.sign_off(Seen.of(shown), :both, "", found_pieces(shown, found))
    )
    :sign_all(which) => {
      seen = Seen.of(shown.entries[position(which, shown.entries.size)])
      client.post_call(Server.searches.sign_off_together(seen, :both, ""))
    }
    :set_length(_) | :set_tolerance(_) => panic("these people don't change the equipment")
  }

  expect reply.status() is 200 | 400 | 403 | 409
  if reply.status() == 200 { :saved } else { :refused }
}

fn fits(edit model: Model, call: Call<Request, Answer>) -> Bool {
  match call.request {
    :look(code) => call.result is some(:screen(shown))
      and rows_of(shown) == model.rows(code)
      and shown.is_on_hold == model.holds(code)
    :act(role, code, shown, act) => {
      model = model.after(role, code, shown, act) else return call.result == Answer.refused
      call.result == Answer.saved
    }
  }
}

test "a sign-off that meets the officer's dismissal is saved before it, or not at all" (
  head_start: u8,
  is_disabled: Bool,
) {
  set_time_limit(5m)
  play(() => {
    break_needle(open_desk(), "B-1", [30])
    (admin, (sokha, sokha_id)) = (signed_in("admin"), invited("sokha", :officer))
    signing = signing_off(sokha, "B-1")
    dismissing = if is_disabled {
      Server.people.set_disabled(sokha_id, true)
    } else {
      Server.people.set_role(sokha_id, :clerk)
    }

    (signed, dismissed) = tasks.all(
      () => {
        wait(1ms * Int(head_start % 4))
        sokha.post_call(signing)
      },
      () => {
        wait(1ms * Int(head_start / 4 % 4))
        admin.post_call(dismissing)
      },
    )

    expect dismissed.status() == 200
    change = copy admin.send(Server.changes.list()).last() else panic("the dismissal is logged")
    match admin.send(Server.bundles.find("B-1")).entries[0].bundles[0].search {
      some(search) => expect signed.status() == 200 and search.signed.at <= change.at
      none => expect signed.status() == if is_disabled { 401 } else { 403 }
    }
  })
}
