# Every Piece of the Needle

A garment factory's broken needle log. It holds back the bundle of clothing that was being sewn, and those nearby, until the pieces add up to a whole needle, or each bundle has been searched.

- **The clerk** enters the machine, the bundle, each piece's length and up to 20 nearby bundles. The needle is drawn to scale as they type. If it's short, those bundles go on hold, with a tag to print for each. The form is kept until it's recorded.
- **The compliance officer** sees every held bundle, and signs off the search of each. If nothing was found, one form signs off all that a breakage holds.
- **Anyone who is signed in** can scan one ticket after another, and see whether each bundle may move on. A screen that has lost the server says that it can't check.
- **A visiting inspector** reads the log, a monthly report and every change to the checks, and can download a spreadsheet, until their visit ends.
- **An admin** invites those people, and can't release a bundle.

The tolerance starts at 0.50 mm. Dates and times are Cambodia's, wherever the reader is. NOTES.md has the rest of the rules.

## Starting it

    ADMIN_EMAIL=you@example.com ADMIN_PASSWORD=a-long-password stet run --watch

Open http://127.0.0.1:8081 and sign in. Invite a clerk and a compliance officer under People, where each gets a link that `stet run` prints in place of mailing it. Then, as the officer, list the needle types and machines under Equipment. `stet test` runs the tests, which need Node 22.15 or later and Chromium, and `stet prove` checks the proofs.

## What's proved
These are proved of the server. What the page does is only tested. A needle is *short* when its pieces, less any struck out, fall short of it by more than its tolerance.

**For every change to the records,** even by code that's added later (src/rules.stet):
- Only the compliance officer can sign off a search, add or rename a needle type, lower its length, give a machine a shorter needle type, or change the tolerance. That doesn't cover which of the officer's types a new machine gets, or which machine the clerk names.
- Only a clerk or the officer can write in the log of breakages, and an inspector can't change the equipment. Only an admin can set a name or an inspector's last day.
- A new breakage is at a machine that's in use, and gets that machine's line and needle type, and the factory's tolerance.
- A breakage has at most 30 pieces. Those that aren't struck out never add up to more than its needle and its tolerance.
- Typing a bundle's or a machine's code as it's shown always finds it. That other spellings do too, such as "b 1042" or Khmer digits, is only tested.
- A breakage is never deleted or rewritten, and a bundle is never taken off it. It can only gain a piece, a nearby bundle or a search, or have a piece struck out, each under the caller's account and the server's time.
- A search is only signed on a breakage that holds its bundle, and that breakage never holds the bundle again.
- A piece's label, such as "found in the search of B-2", says truly at which step it was entered.
- A piece that was there when any of its breakage's searches was signed is never struck out. Working out which those are in an earlier release's data is only tested.
- Once someone has made an entry, their name is never changed or removed. That's checked on every call, by a search of the history before a name changes.
- Every account that's given a name has a number. No two have the same one, and a number is never changed or removed. That they count up from 1, and that the first release's accounts get theirs, is only tested.
- Each change to a needle type, a machine or the tolerance is logged with its old and new values, and no such entry is made up. Each change to a last day is logged too, and the log is never edited. Machines and needle types are never removed.
- A new machine is marked in that log exactly when someone other than the officer gives it a needle type that's shorter than the longest. Showing the mark as "Less strict" is only tested.

**For checking a ticket, and for the Holds screen** (src/bundles.stet and src/holds.stet):
- A ticket is "on hold" exactly when some breakage that names it, sewn or nearby, is short, and the bundle hasn't been searched for that breakage. The answer lists every breakage that names it, and no other.
- Whatever the tolerance, a breakage holds each of its unsearched bundles if over 2 mm of its needle is missing, or if it has no pieces. That goes by the length that it was recorded with.
- Holds has exactly the bundles that are on hold, each once, with the breakages that hold it, their sewn bundles and what's missing. A bundle's age is from the earliest time that one of those named it, and the oldest comes first.
- A breakage that's listed on either screen has its saved pieces, bundles, searches, names, account numbers and times, and the right state for each bundle.
- Its status is "On hold" exactly while it holds a bundle. Otherwise it's "Searched" if it has a search, "Whole needle" if the pieces handed in at the desk were enough, and "Made whole later" if it needed later ones.
- Both answer staff, and an inspector until their last day has passed, and refuse anyone else.
- These are only tested: the order of the breakages and of bundles with the same age, which breakages are the latest, the count for today, the date in Cambodia, and the wording of "Sokha (no. 3)".

**For what people do** (src/desk.stet, src/pieces.stet, src/nearby.stet, src/searches.stet and src/people.stet):
- The desk accepts every valid breakage from a clerk or the officer, and saves what was entered, with each nearby code once. Reading a typed length, and keeping the nearby codes in order, are only tested.
- If over 2 mm of that machine's needle is missing, every bundle that was typed is on hold at once, whatever the tolerance. Recording a breakage never releases one.
- A search, a piece, a striking out or a nearby bundle is only saved on a breakage that still matches the page's copy of it. But an open page follows other people's changes, so that doesn't show that the person noticed one. Stopping them once to look again is the page's job, and is only tested.
- One bundle's sign-off covers only the breakages that the page had as holding it. It releases that bundle, and releases another only if the pieces found make whole every needle that held it.
- Signing off a breakage's bundles together gives each one that the page had as held its own search, with the same method, note, name and time. Nothing else in the log changes. If it's refused, no bundle gets a search.
- That releases each of those bundles unless another breakage holds it, and changes no other hold. The reply says exactly which were released at that moment, and which were still on hold. Their order is only tested.
- When the message on the screen asks which of a breakage's bundles are on hold now, the answer has exactly those. That the page keeps asking, and sorts the message by it, is only tested.
- There's no other way to save a search than those two.
- Adding or striking out a piece changes no hold but those of its breakage's unsearched bundles.
- A nearby bundle that's added later is on hold if the needle is short, and no other hold changes. Adding one that the breakage already has changes nothing.
- Only an admin can invite someone, withdraw an invitation, give a role, or disable or enable an account, and nobody can sign up without an invitation (src/main.stet and package.stet).
- Each of those five is logged under the name and number of the person that it's about. Giving a role, disabling or enabling logs nothing if it changes nothing. That a logged change to someone's access really took effect is only tested, and so is logging an admin who's added by ADMIN_EMAIL.

**Where the proofs stop.** They cover what the server's functions take and return, and say nothing of a call that panics. Two of them rest on a check that's made on every call, and panics if it fails: that a breakage holds a bundle as that one bundle is signed off, and that the first admin's name is set by that admin. They trust Stet's store, and its word on who is signed in. When the server starts on another release's data, it checks only the codes, that no account's number repeats, the pieces' count and total, and that each machine's needle type exists.

## What's checked at each change, and not proved
A change is refused if it gives two needle types the same name, or writes in the history for someone who has no name. One that gives a role is also checked for being an admin's, and logged. A breakage's type requires a sewn bundle, at most 20 nearby ones and no code twice, and the proofs above rely on that.

## What's only tested
- **That valid work is accepted,** other than recording a breakage and the two answers above. The tests have each person do their job through the page, and compare the desk's and the officer's mutations with a plain model (src/model.tests).
- **All that the page does,** including that it draws those answers and sends back what it showed, that the desk keeps its form, and that its verdict stays in view on a phone. So are the tags, the Log screen's rows and search, the spreadsheet, the report and the wording of the log of changes.
- **Scanners and outages.** A ticket is scanned after each thing that can be done on a bundle's screen, and while the last answer is slow (src/scanning.tests). Each screen that says a bundle is clear is tried in six kinds of outage (src/outages.tests). No real scanner or phone was used.
- **Plain http.** A script opens a second desk in Chromium in five ways, and checks that the first one's form stays (test/desk_tabs.py).
- **People who act at once.** Six calls from one screen, six from the screens of neighboring bundles, and six that include signing off together, are each tried in all 720 orders. Through the real server, three people work on two bundles that share breakages, and a sign-off races a dismissal, each in hundreds of runs (src/races.tests). The stop for someone else's change is compared with a model, over drawn orders of changes, saves, waits and slow replies (src/stops.tests). Other tests lose replies, and crash the server.
- **Signing in, passwords and secrets.** Each role calls every route. No reply may depend on an email address unless it's to an admin, or on a breakage if it's to someone whose access has ended (src/access.tests).
- **Old data.** The server is started on small stores that the first and second releases saved, and the desk on a form that the second kept (test/, src/main.tests and src/desk.tests).
- **Size.** A script runs 20,000 breakages with their nearby bundles, and a restart, through the built server, and then the longest searches, filters and forms, including a sign-off of 21 bundles together.

## Limits
- A very long spreadsheet fails with "Something went wrong." With no notes, it worked at 420,000 rows and failed at 525,000. Choosing fewer dates works.
- On Holds, the time that shows on pointing at an age is the reader's own, and not Cambodia's.
- After a crash, the server starts on a data file that was then cut short, without the holds that were cut off.

## What it can't know
It can't tell whether a length was measured honestly, a bundle was really searched, or every nearby bundle was named. It shows the name and number of whoever said so, and when. An admin can make anyone the compliance officer, including a second account of their own, and can demote or disable another admin. Inspectors see all of that under Changes, where numbers tell apart two accounts that have the same name. The first release's entries there have only a name for the person whose access changed.

## The code
Start at src/breakage.stet, which says when a bundle is held. src/old_breakage.stet reads what earlier releases saved. src/state.stet has the tables, which are private, src/access.stet is the only way to read them, and src/rules.stet says how they may change. Most other files in src/ export what the screens in site/src/ call, and share/ has what both sides use.

The page uses Stet's look, data table, dialogs, toasts, menus, combobox and saved drafts. People, a needle's pieces and its bundles are plain lists, since they're short and aren't sorted or filtered. The machine's field is a `Combobox` and not a `SearchableSelect`, so that a code can be scanned or typed in any spelling. Nearby bundles are plain fields and not a `MultiSelect`, since Enter has to move to the next field, and a half-typed code has to be kept with the form. The message that names the released bundles is on the breakage's card and isn't a toast, since a toast that stayed while the tags came off would cover a phone's nav, and outlast the session. A scan is caught by a listener of the page's own and not by widgets/shortcuts, which matches a list of commands and can't take free text. The stop for someone else's change is in site/src/saves.stet and doesn't use `calls.deciding_on`, which forgets an old change. Stet has no part for charts, so the report draws its own bars.

## Putting it online
For a hosting service, run `stet release --verify --target x86_64-linux-gnu` and then `stet deploy docker`, which adds a Dockerfile and out/backup. Ship everything in out/, and give it these settings. `stet doc DEPLOY BACKUPS` has the rest.
- HOST=0.0.0.0 serves other machines, and PORT is 8080 by default. HOSTS lists the names that people call it by, separated by commas, such as needles.example.com or a router's nas.lan or nas.fritz.box. The server refuses any other, apart from an address or a local name such as localhost.
- STET_BEHIND_PROXY=https says that a proxy in front of it handles TLS. With no proxy, as on a local network, set it to `none`. Passwords and cookies then travel unencrypted. A page on plain http also can't know whether another tab is still open. So there the desk always starts blank in a new tab or after a reload, and offers any unrecorded form with "Continue here", even if that form's tab has been closed.
- DATA is the folder that it saves in, which has to be on a disk that lasts. After the first start, set DATA_THERE=1, so that it won't start empty if that disk is missing. Back it up with `out/backup --from FOLDER --to NEW_FOLDER`, and never with cp. Do that before an upgrade, since an earlier release may refuse the data afterward, as the first two do.
- ADMIN_EMAIL and ADMIN_PASSWORD add an admin. Use an address that's yours, since its mail can reset the password. If no admin can sign in, a new address adds another.
- SMTP is the mail relay's HOST:PORT, and SMTP_LOGIN is user:password@HOST if it needs a login. MAIL_FROM is the sender's address, and SITE_URL is where a mail's links lead.
