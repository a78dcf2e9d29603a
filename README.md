# Every Piece of the Needle

A garment factory's broken needle log. It holds back a bundle of clothing until the pieces add up to a whole needle, or the bundle has been searched.

- **The clerk** enters the machine, the bundle and each piece's length. The needle is drawn to scale as they type, and a bundle that's short goes on hold, with a tag to print. The form is kept until it's recorded.
- **The compliance officer** sees every held bundle, and signs off its search.
- **A visiting inspector** reads the log, a monthly report and every change to the checks, and can download a spreadsheet, until their visit ends.
- **An admin** invites those people, and can't release a bundle.

NOTES.md has the rules, and the one question that's still open.

## Starting it

    ADMIN_EMAIL=you@example.com ADMIN_PASSWORD=a-long-password stet run --watch

Open http://127.0.0.1:8081 and sign in. Invite a clerk and a compliance officer under People, where each gets a link that `stet run` prints in place of mailing it. Then, as the officer, list the needle types and machines under Equipment. `stet test` runs the tests, which need Node 22.15 or later and Chromium, and `stet prove` checks the proofs.

## What's proved
**For every change to the records,** including any that's added later (src/rules.stet):
- Only the compliance officer can sign off a search, add or rename a needle type, lower its length, give a machine a shorter needle type, or change the tolerance. That doesn't cover which of the officer's types a new machine gets, or which machine the clerk names.
- Only a clerk or the officer can write in the log of breakages, and an inspector can't change the equipment. Only an admin can set a name or an inspector's last day.
- A new breakage is at a machine that's in use, and gets that machine's line and needle type, and the factory's tolerance. It has at most 30 pieces, which never add up to more than its needle and that tolerance.
- A breakage or a machine is saved under a code that leads back to it when it's typed as it's shown. That other spellings lead there too, such as "b 1042" or Khmer digits, is only tested.
- A breakage is never deleted or rewritten. It can only gain a piece, have a piece struck out, or gain one search while it holds its bundle, each under the caller's account and the server's time. A piece's label, such as "found in the search", fits the change that added it. Once a search is signed, only a piece that's labeled as coming after it can be struck out. Labeling the pieces that the first release saved is only tested.
- A name that's on any entry is never changed or removed. That's checked on every call, by a search of the history before a name changes.
- Every account that's given a name has a number. No two have the same one, and a number is never changed or removed. That they count up from 1, and that the first release's accounts get theirs, is only tested.
- Each change to a needle type, a machine or the tolerance is logged with its old and new values, and no such entry is made up. Each change to a last day is logged too, and the log is never edited. Machines and needle types are never removed.
- A new machine's entry is marked exactly when someone other than the officer gives it less than the longest needle type. Showing that as "Less strict" is only tested.

**For the answers that the page is sent** (src/bundles.stet and src/holds.stet):
- Checking a ticket says "on hold" exactly when a breakage with its code is short by more than the tolerance and hasn't been searched. It lists every breakage with that code, and no other.
- Whatever the tolerance, a breakage that hasn't been searched holds its bundle if its pieces are over 2 mm short of the length that it was recorded with, or if it has no pieces.
- The board has exactly the bundles that are on hold, each once, with the breakages that hold it.
- Each entry in those two answers has the saved pieces, status, names, account numbers and times. Its status is "Whole needle" only if the pieces handed in at the desk, less any struck out, are short by no more than the tolerance. An unsearched one that needed later pieces is "Made whole later". The wording of "Sokha (no. 3)", the order of the lists, and the board's count for today, are only tested.
- Both answer staff, and an inspector until their last day has passed, and refuse anyone else. Working out the date in Cambodia is only tested.

**For what people do** (src/desk.stet, src/pieces.stet, src/searches.stet and src/people.stet):
- The desk accepts every valid breakage from a clerk or the officer, and saves what was entered. Reading a typed length is only tested. Whatever the tolerance, the bundle is on hold at once if the pieces are over 2 mm short of that machine's needle type, and recording a breakage never releases one.
- A search covers only the breakages that the page sent back as holding the bundle, and only if they're still just as they were shown. It releases that bundle and no other. Only `sign_off` may call the function that saves a search.
- A piece is only added to, or struck out of, an entry that's still as it was shown. If the entry was searched, that changes no hold, and none of the pieces that the officer signed for.
- Only an admin can invite someone, withdraw an invitation, give a role, or disable or enable an account, and each is logged under that person's name and number. Giving a role, disabling or enabling logs nothing if it changes nothing. The compiler keeps other code from making those calls, or from using the library's ways to sign up (src/main.stet and package.stet). Logging an admin who's added by ADMIN_EMAIL is only tested.

The proofs stop at what the server's functions take and return, and say nothing of a call that panics. Two of them rest on a test that's made on every call, and panics if it fails: that a breakage holds its bundle as it's signed off, and that the first admin's name is set by that admin. They take Stet's store, and its word on who is signed in, on trust. Of rows that another release saved, a start checks only the codes, that no account's number repeats, the pieces' count and total, and that each machine's needle type exists.

## What's checked at each change, and not proved
A change is refused if it gives two needle types the same name, or writes in the history for someone who has no name. One that gives a role is also checked for being an admin's, and logged.

## What's only tested
- **That valid work is accepted,** other than recording a breakage and the two answers above. The tests have each person do their job through the page, and compare the desk's and the officer's mutations with a plain model (src/model.tests).
- **All that the page does,** including that it draws those answers and sends back what it showed, and that the desk keeps its form. So are the log's search, the spreadsheet, the report and the wording of the log of changes.
- **People who act at once.** Six calls from one screen are tried in all 720 orders. Through the real server, three people work on one bundle, and a sign-off races a dismissal, each in hundreds of runs (src/races.tests). Other tests lose replies, and crash the server.
- **Signing in, passwords and secrets.** Each role calls every route. No reply may depend on an email address unless it's to an admin, or on a breakage if it's to someone whose access has ended (src/access.tests).
- **Old data.** The server is started on a small store that the first release saved (test/first_release and src/main.tests).
- **Size.** A script runs 20,000 breakages and a restart through the built server, and then the longest searches and filters.

## What it can't know
It can't tell whether a length was measured honestly, or a bundle was really searched. It shows the name and number of whoever said so, and when. An admin can make anyone the compliance officer, including a second account of their own, and can demote or disable another admin. Inspectors see all of that under Changes, where numbers tell apart two accounts that have the same name. The first release's entries there have only a name for the person whose access changed.

## The code
Start at src/breakage.stet, which says when a bundle is held. src/state.stet has the tables, which are private, src/access.stet is the only way to read them, and src/rules.stet says how they may change. Most other files in src/ export what the screens in site/src/ call, and share/ has what both sides use.

The page uses Stet's look, data table, dialogs, toasts, menus, combobox and saved drafts. People and a needle's pieces are plain lists, since they're short and aren't sorted or filtered. The machine's field is a `Combobox` and not a `SearchableSelect`, so that a code can be scanned or typed in any spelling. Stet has no part for charts, so the report draws its own bars.

## Putting it online
For a hosting service, run `stet release --verify --target x86_64-linux-gnu` and then `stet deploy docker`, which adds a Dockerfile and out/backup. Ship everything in out/, and give it these settings. `stet doc DEPLOY BACKUPS` has the rest.
- HOST=0.0.0.0 serves other machines, and PORT is 8080 by default. HOSTS lists the names that people call it by, separated by commas, such as needles.example.com or a router's nas.lan or nas.fritz.box. The server refuses any other, apart from an address or a local name such as localhost.
- STET_BEHIND_PROXY=https says that a proxy in front of it handles TLS. With no proxy, as on a local network, set it to `none`. Passwords and cookies then travel unencrypted.
- DATA is the folder that it saves in, which has to be on a disk that lasts. After the first start, set DATA_THERE=1, so that it won't start empty if that disk is missing. Back it up with `out/backup --from FOLDER --to NEW_FOLDER`, and never with cp. Do that before an upgrade, since an earlier release may refuse the data afterward, as the first one does.
- ADMIN_EMAIL and ADMIN_PASSWORD add an admin. Use an address that's yours, since its mail can reset the password. If no admin can sign in, a new address adds another.
- SMTP is the mail relay's HOST:PORT, and SMTP_LOGIN is user:password@HOST if it needs a login. MAIL_FROM is the sender's address, and SITE_URL is where a mail's links lead.
