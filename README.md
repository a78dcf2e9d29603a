# Every Piece of the Needle

This web app is a garment factory's broken needle log. When a sewing needle breaks, a piece of it can end up in the clothes. The app compares the pieces that are handed in with the length of a whole needle. If too much is missing, it holds back the bundle that was being sewn and those that lay nearby, until the pieces add up or each bundle has been searched.

- **The clerk** records each breakage at the needle desk, and prints a tag for each held bundle.
- **The compliance officer** signs off the search of each held bundle, which releases it even if nothing was found.
- **A visiting inspector** reads the log, a monthly report and every change to the checks, and can download a spreadsheet.
- **An admin** invites those people, and can't release a bundle.

Any of them can scan a bundle's ticket to see whether it may move on. Dates and times are Cambodia's, wherever the reader is. NOTES.md has the rules in full.

## From an empty server to a released bundle
Start the server in this folder. It saves its records in data/, and prints each mail in place of sending it.

    ADMIN_EMAIL=admin@example.com ADMIN_PASSWORD=a-long-password stet run

1. **Invite the staff.** Open http://127.0.0.1:8080, and sign in with that address and password. Under People, press "Invite someone", and invite Dara at dara@example.com with the role Clerk. Then invite Sokha at sokha@example.com with the role Compliance officer.
2. **Let them join.** The server has printed a link for each of them. Open Dara's, enter the password `needle-desk-one`, and press "Set password". Do the same with Sokha's link and `needle-desk-two`. Then press "Sign in with it", and sign in as sokha@example.com.
3. **List the equipment.** Under Equipment, press "Add a needle type", and add DB×1 with a length of 38 mm. Press "Add a machine", and add A-07 on Line A, fitted with that type. Leave the tolerance at 0.50 mm, which is how much of a needle may be missing without a hold.
4. **Record a breakage.** Sign out, and sign in as dara@example.com. Under Desk, enter the machine A-07, the bundle B-1 and one piece of 30 mm. The form says "8.00 mm is missing, so the bundle will be held." Press "Record the breakage", and then "Record and hold". B-1's screen says **On hold**, and Holds says "1 bundle on hold".
5. **Release the bundle.** Sign out, and sign in as sokha@example.com. Open B-1 from Holds, and press "Sign off a search". Choose "Metal detector", tick "I searched every garment in this bundle", and press "Sign off and release". B-1's screen says **Clear to move on**, and the Log lists the breakage as "Searched, not found", with 8.00 mm missing.

Had the other 8 mm turned up, Dara could have released B-1 herself, with "Add a piece that has turned up" on its screen.

## What's proved
`stet prove` checks these for every input. They're all about the server, and what the page does is only tested. A breakage is *short* when its pieces, less any that were struck out, fall short of its needle by more than its tolerance.

### The brief's three rules
1. **A bundle is on hold exactly while one of its breakages is short, and the bundle hasn't been searched for that breakage.** Checking a ticket gives that answer, and Holds lists just those bundles, each once and oldest first. Whatever the tolerance, a breakage with over 2 mm missing holds each of its unsearched bundles.
2. **Only the compliance officer can sign off a search,** and only under their own account.
3. **The clerk can't lower a needle type's length.** Only the officer can do that, or add or rename a type, give a machine a shorter one, or change the tolerance. That doesn't cover which of the officer's types a new machine gets, or which machine the clerk names.

The second and third are in src/rules.stet, so they also bind code that's added later.

### The rest
- **Recording.** The desk accepts every valid breakage from a clerk or the officer, saves what was entered, and releases nothing. The breakage gets its machine's needle type and the factory's tolerance. It has at most 30 pieces, and those that count never add up to more than its needle and that tolerance.
- **Later changes.** Adding a piece, striking one out or naming a nearby bundle changes no hold but those of that breakage's unsearched bundles. These and a search are only saved on a breakage that still matches the page's copy of it.
- **Searches.** A search covers only breakages that the page had as holding its bundle. One bundle's sign-off releases it, and releases another only if the pieces found make whole every needle that held that one. Signing off together gives every listed bundle its own search, or gives none, and its reply says which were released.
- **The history.** A breakage is never deleted or rewritten. Whatever is added to it has the caller's account and the server's time, and a piece that was there at a search is never struck out. Checking a ticket returns every breakage that names the bundle, with its saved pieces, searches, names and times.
- **The log of changes.** Each change to a needle type, a machine or the tolerance is logged with its true old and new values, and that log is never edited.
- **People.** Only a clerk or the officer can write in the log of breakages. Only an admin can invite someone, give a role, set a last day, or disable or enable an account, and each such change is logged. No two accounts have the same number. Checking a ticket and Holds answer staff, and an inspector until their last day has passed, and refuse anyone else.

### Where the proofs stop
They trust Stet's store, and its word on who is signed in, and they say nothing of a call that panics. When the server starts on another release's data, it checks only the codes, that no account's number repeats, the pieces' count and total, and that each machine's needle type exists.

Some rules are checked on every call in place of being proved. A change is refused if it gives two needle types the same name, writes in the history for someone who has no name, or changes a name that's in the history. The proofs also rest on checks that a breakage has a sewn bundle, at most 20 nearby ones and no code twice, that it holds a bundle as that bundle is signed off, and that the first admin's name is set by that admin.

## What's only tested
`stet test --scripts` runs the tests, which need Node 22.15 or later, Python 3 and Chromium.

- **All that the page does is only tested,** by having each person do their job through it. The example above is one such test. That includes keeping the desk's form, saying that it can't check a bundle during an outage, and taking scans. No real scanner or phone was used.
- **Stopping a save once after someone else's change is the page's job.** It's compared with a model, over drawn orders of changes, saves, waits and slow replies (src/stops.tests).
- **Some of the server's work isn't proved.** That includes reading a typed length, finding a code by another spelling, the order of most lists, today's count, the date in Cambodia, the Log's rows and search, the spreadsheet, the report, and the wording of Changes. Nor is it proved that any valid change but a new breakage is accepted, or that a logged change to someone's access took effect.
- **People who act at once are compared with a plain model,** in every order of six calls and in hundreds of runs through the real server (src/model.tests and src/races.tests). Other tests lose replies, and crash the server.
- **Each role calls every route,** and no reply may give away an email address to anyone but an admin, or a breakage to someone whose access has ended (src/access.tests). Signing in and passwords are only tested too.
- **Converting old data is only tested.** The server starts on small stores that the first and second releases saved, and the desk on a form that the second kept.
- **Scripts in test/ run the built server** with 20,000 breakages, a restart and the longest forms, and with the desk in two tabs on plain http.

## Limits
- A very long spreadsheet fails with "Something went wrong." With no notes, it worked at 420,000 rows and failed at 525,000. Choosing fewer dates works.
- On Holds, the time that shows on pointing at an age is the reader's own, and not Cambodia's.
- After a crash, the server starts on a data file that was then cut short, without the holds that were cut off.

The app can't tell whether a length was measured honestly, a bundle was really searched, or every nearby bundle was named. It shows the name and number of whoever said so, and when. An admin can make anyone the compliance officer, including a second account of their own, and can demote or disable another admin. Inspectors see all of that under Changes, where numbers tell apart two accounts that have the same name. The first release's entries there have only a name for the person whose access changed.

## The code
Start at src/breakage.stet, which says when a bundle is held. src/state.stet has the tables, src/access.stet is the only way to read them, and src/rules.stet says how they may change. Most other files in src/ export what the screens in site/src/ call, and share/ has what both sides use. The tests are beside the server's code, and share the helpers in src/helpers/. AGENTS.md says what to keep in mind when you change it.

The page uses Stet's look, data table, dialogs, toasts, menus, combobox and saved drafts. It leaves these parts out:
- People, a needle's pieces and its bundles are plain lists and not tables, since they're short and aren't sorted or filtered.
- The machine's field is a `Combobox` and not a `SearchableSelect`, so that a code can be scanned or typed in any spelling.
- Nearby bundles are plain fields and not a `MultiSelect`, since Enter has to move to the next field, and a half-typed code has to be kept with the form.
- The message that names the released bundles isn't a toast, since one that stayed while the tags came off would cover a phone's nav, and outlast the session.
- A scan isn't caught by widgets/shortcuts, which matches a list of commands and can't take free text.
- The stop in site/src/noticed.stet doesn't use `calls.deciding_on`, which forgets an old change.
- The report draws its own bars, since Stet has no part for charts.

## Putting it online
For a hosting service, run `stet release --verify --target x86_64-linux-gnu` and then `stet deploy docker`, which adds a Dockerfile and out/backup. Ship everything in out/, and give it these settings. `stet doc DEPLOY BACKUPS` has the rest.
- HOST=0.0.0.0 serves other machines, and PORT is 8080 by default. HOSTS lists the names that people call it by, separated by commas, such as needles.example.com or a router's nas.lan or nas.fritz.box. The server refuses any other, apart from an address or a local name such as localhost.
- STET_BEHIND_PROXY=https says that a proxy in front of it handles TLS. With no proxy, as on a local network, set it to `none`. Passwords and cookies then travel unencrypted. A page on plain http also can't know whether another tab is still open. So there the desk always starts blank in a new tab or after a reload, and offers any unrecorded form with "Continue here", even if that form's tab has been closed.
- DATA is the folder that it saves in, which has to be on a disk that lasts. After the first start, set DATA_THERE=1, so that it won't start empty if that disk is missing. Back it up with `out/backup --from FOLDER --to NEW_FOLDER`, and never with cp. Do that before an upgrade, since an earlier release may refuse the data afterward, as the first two do.
- ADMIN_EMAIL and ADMIN_PASSWORD add an admin. Use an address that's yours, since its mail can reset the password. If no admin can sign in, a new address adds another.
- SMTP is the mail relay's HOST:PORT, and SMTP_LOGIN is user:password@HOST if it needs a login. MAIL_FROM is the sender's address, and SITE_URL is where a mail's links lead.
