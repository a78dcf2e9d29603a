# Every Piece of the Needle

A garment factory's broken needle log. It holds back a bundle of clothing until the pieces add up to a whole needle, or the bundle has been searched.

- **The clerk** enters the machine, the bundle and each piece's length. The needle is drawn to scale as they type, and a bundle that's short goes on hold, with a tag to print.
- **The compliance officer** sees every held bundle, and signs off its search.
- **A visiting inspector** reads the log, a monthly report and every change to the checks, and can download a spreadsheet, until their visit ends.
- **An admin** invites those people, and can't release a bundle.

NOTES.md has the rules, and the questions that the brief left open.

## Starting it

    ADMIN_EMAIL=you@example.com ADMIN_PASSWORD=a-long-password stet run --watch

Open http://127.0.0.1:8081 and sign in. Invite a clerk and a compliance officer under People, where each gets a link that `stet run` prints in place of mailing it. Then list the needle types and machines under Equipment. `stet test` runs the tests, which need Node 22.15 or later and Chromium, and `stet prove` checks the proofs.

## What's proved
For every mutation, including any that's added later (src/rules.stet):
- Only the compliance officer can sign off a search, lower a needle type's length, give a machine a shorter needle type, or change the tolerance.
- Only a clerk or the officer can write in the log of breakages, and an inspector can't change the equipment.
- A new breakage gets its machine's needle type and the factory's tolerance, and its pieces never add up to more than those allow.
- A breakage is never deleted or rewritten. It can only gain a piece, have a piece struck out, or gain one search, each under the caller's account and the server's time.
- A change to the equipment adds an entry to the log of changes, which is never edited. What the entry says is only tested.

For the functions that decide (src/breakage.stet and src/access.stet):
- A bundle is on hold exactly when a breakage with its code is short by more than the tolerance and hasn't been searched, and the list of holds is made from exactly those breakages. Turning a typed ticket into that code, and showing the answer, are only tested.
- Whatever the settings, a breakage that hasn't been searched holds its bundle if over 2 mm is missing, or if nothing was handed in.
- An inspector is allowed to read exactly until their last day has passed. Working out the date in Cambodia is only tested.

## What's only tested
Those proofs would also hold of a server that refused everything, so the tests have each person do their job through the page, and read back its figures, lists and drawings. They also cover screens that are out of date, people who act at once, lost replies, crashes, and each role calling the server directly. That a search covers only what the officer saw, and all that's to do with accounts, is tested and not proved. A script runs 20,000 breakages and a restart through the built server.

## What it can't know
It can't tell whether a length was measured honestly, or a bundle was really searched. It shows who said so, and when. An admin can make anyone the compliance officer, including a second account of their own, and can demote or disable another admin. Inspectors see all of that under Changes.

## The code
Start at src/breakage.stet, which says when a bundle is held. src/state.stet has the tables, which are private, and src/access.stet is the only way to read them. Most other files in src/ export what the screens in site/src/ call, and share/ has what both sides use.

The page uses Stet's look, data table, dialogs, toasts, menus and combobox. People and a needle's pieces are plain lists, since they're short and aren't sorted or filtered. The machine's field is a `Combobox` and not a `SearchableSelect`, so that a code can be scanned or typed in any spelling. Stet has no part for charts, so the report draws its own bars.

## Putting it online
For a hosting service, run `stet release --verify --target x86_64-linux-gnu` and then `stet deploy docker`, which adds a Dockerfile and out/backup. Ship everything in out/, and give it these settings. `stet doc DEPLOY BACKUPS` has the rest.
- HOST=0.0.0.0 serves other machines, and PORT is 8080 by default. HOSTS lists the names that people call it by, separated by commas, such as needles.example.com or a router's nas.lan or nas.fritz.box. The server refuses any other, apart from an address or a local name such as localhost.
- STET_BEHIND_PROXY=https says that a proxy in front of it handles TLS. With no proxy, as on a local network, set it to `none`. Passwords and cookies then travel unencrypted.
- DATA is the folder that it saves in, which has to be on a disk that lasts. After the first start, set DATA_THERE=1, so that it won't start empty if that disk is missing. Back it up with `out/backup --from FOLDER --to NEW_FOLDER`, and never with cp.
- ADMIN_EMAIL and ADMIN_PASSWORD add an admin. Use an address that's yours, since its mail can reset the password. If no admin can sign in, a new address adds another.
- SMTP is the mail relay's HOST:PORT, and SMTP_LOGIN is user:password@HOST if it needs a login. MAIL_FROM is the sender's address, and SITE_URL is where a mail's links lead.
