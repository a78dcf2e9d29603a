// Scenes run the real main on a simulated network, disk and clock.
import csv
import extra/data_table { Query }
import server/scenarios { kill, start }
import ./changes
import ./log { Period }
import ./holds
import ./helpers/accounts { joined, signed_in }
import ./helpers/records { first_entry, striking_out }

// Starts the server and runs a scene. It begins on 1 March 2027, at 16:00 in Cambodia.
pub fn play(scene: fn()) { play_from([], scene) }

fn play_from(files: [(Str, [u8])], scene: fn()) {
  settings: [Str] = [
    "ADMIN_EMAIL=admin@example.com",
    "ADMIN_PASSWORD=a-password",
    "SMTP={scenarios.mail_relay_address("smtp")}",
    "MAIL_FROM=app@example.com",
    "SITE_URL=https://app.example",
  ]

  scenarios.run(main, settings: settings, files: files, scene)
}

// The first release saved this. It has another Admin, Dara, Sokha, a withdrawn invitation, Dara's
// machine C-1 with a short needle, and these breakages of a 38 mm needle:
// - B-1 has 30 mm, and B-2 has 30 and 8.
// - B-3 has 30, and 7.5 that came later.
// - B-4 has 30, then 3 that came later, a search that found nothing, and then 5.
// - B-5 has 30, a search that found 3, and then 5.
const first_files: [(Str, [u8])] = [
  ("data/state.0", first_start),
  ("data/state.1", first_journal),
  ("data/state.end", first_end),
  ("data/state.repeats", first_repeats),
]

const first_start: [u8] = embed "../test/first_release/state.0"
const first_journal: [u8] = embed "../test/first_release/state.1"
const first_end: [u8] = embed "../test/first_release/state.end"
const first_repeats: [u8] = embed "../test/first_release/state.repeats"

test "the first release's data opens with the same holds, and its accounts are numbered once"
    with scenarios {
  play_from(first_files, () => {
    admin = signed_in("admin")
    for _ in 0..2 {
      expect admin.send(Server.holds.board()).holds.map(hold => hold.bundle) == ["B-1"]
      rows = admin.send(Server.log.page(Period {}, Query { sort: "number" })).rows
      expect rows.map(row => row.status) == [:on_hold, :whole, :made_whole, :recovered, :recovered]
      expect rows.all(row => row.clerk.label() == "Dara (no. 2)")
      expect admin.send(Server.people.list()).map(person => person.who.label())
        == ["Admin (no. 1)", "Dara (no. 2)", "Sokha (no. 3)", "Admin (no. 4)"]

      logged = admin.send(Server.changes.list())
      expect (logged[0].what, logged[0].who) == ("Invited Dara as clerk", "Admin (no. 1)")
      expect logged.size == 9 and logged[8].what.starts_with("Added Admin (no. 4)")
      expect logged.all(change => not change.loosens_a_check)
      kill()
      start([])
    }
  })
}

test "a piece that the first release added after a search can be struck out, and no other"
    with scenarios {
  play_from(first_files, () => {
    (clerk, bundle) = (joined("bopha", :clerk), each("B-4", "B-5"))
    for index in 0..2 {
      striking = striking_out(clerk, index, bundle: bundle)
      expect clerk.send(striking) fails e and e.message.contains("has been signed off")
    }

    clerk.send(striking_out(clerk, 2, bundle: bundle))
    kill()
    start([])
    expect first_entry(clerk, bundle).value.status is :not_found
  })
}

// The second release saved this, when a breakage had one bundle. Its needles are 38 mm long:
// - B-1 has 30 mm, and B-2 has 30 and 8.
// - B-3 has 30, and 7.5 that came later.
// - B-4 has 30, then 3, a search that found nothing, 1 that was struck out, and then 2.
// - B-5 has 30, a search that found 3, and then 5.
// - B-4 has a second breakage, with 20.
const second_files: [(Str, [u8])] = [
  ("data/state.0", second_start),
  ("data/state.1", second_journal),
  ("data/state.end", second_end),
  ("data/state.repeats", second_repeats),
]

const second_start: [u8] = embed "../test/second_release/state.0"
const second_journal: [u8] = embed "../test/second_release/state.1"
const second_end: [u8] = embed "../test/second_release/state.end"
const second_repeats: [u8] = embed "../test/second_release/state.repeats"

test "the second release's data opens with the same holds, statuses and searches" with scenarios {
  play_from(second_files, () => {
    admin = signed_in("admin")
    for _ in 0..2 {
      expect admin.send(Server.holds.board()).holds.map(hold => hold.bundle) == ["B-1", "B-4"]
      sheet = admin.send(Server.log.spreadsheet(Period {}, Query { sort: "number" }))
      expect csv.rows(sheet, ',')[1..].map(cells => "{cells[3]}|{cells[11..17].join("|")}") == [
        "'B-1|On hold|||||",
        "'B-2|Whole needle|||||",
        "'B-3|Made whole later|||||",
        "'B-4|Searched, not found||2027-01-09 06:44|Dara (no. 2)|By hand|Forty shirts",
        "'B-5|Searched, all found||2027-01-09 06:44|Dara (no. 2)|Metal detector|",
        "'B-4|On hold|||||",
      ]
      kill()
      start([])
    }
  })
}

test "a piece that the second release added after a search can be struck out, and no other"
    with scenarios {
  play_from(second_files, () => {
    (clerk, (bundle, last)) = (joined("bopha", :clerk), each(("B-4", 3), ("B-5", 2)))
    for index in 0..2 {
      striking = striking_out(clerk, index, bundle: bundle)
      expect clerk.send(striking) fails e and e.message.contains("has been signed off")
    }

    clerk.send(striking_out(clerk, last, bundle: bundle))
    expect first_entry(clerk, bundle).value.tally.missing() == 5
  })
}
