# Reviews

## 9 January 2027, at dad10b2

I used the built server, by its calls and in Chromium, and scenes that aren't committed. I tried:
- The edges of the tolerance, odd lengths, codes and notes, and the log's dates, pages and filters.
- A stranger and the wrong roles, a call repeated across a kill, and four calls at once on one breakage.
- The form that signs off together, changed while it was offline, hidden or being sent, across a restart, and after its officer was demoted.
- A scanner at the desk, 21 tags as a PDF, and 21 bundles on a phone's screen.
- Invitations that were repeated, disabled or withdrawn, an ADMIN_EMAIL that's taken, and a visit that ends with the page open.
- Up to 100,000 breakages.

I found two bugs. In neither does the server break a proved rule.

In all that follows, Dara is the clerk and Sokha the officer. A-07 has a 38 mm needle, and the tolerance is 0.50 mm.

### Bugs
**1. A save isn't always stopped after someone else's change, so a piece can count twice and release unsearched bundles.**
- Input: Dara records No. 1 in B-1, with 30 mm and B-2 nearby, and No. 2 in B-1, with 20 mm and B-3 nearby. Sokha opens B-1's screen and leaves it open. Dara adds a 4 mm piece to No. 1. Eleven minutes later, Sokha signs off No. 2's bundles together. On the same screen, she then adds that same 4 mm piece to No. 1.
- Right answer: she's stopped once, and B-1 and B-2 stay on hold. NOTES.md says "If someone else changes a breakage while it's on your screen, … your next save there is stopped once".
- What it did: neither save was stopped. No. 1 became "Made whole later", and nothing was on hold, with 4 mm still missing. Her only hint was that the card had Dara's piece, and the form said 4.00 mm missing.
- She is stopped if it's nine minutes, or if she doesn't save on No. 2 first. Adding a nearby bundle to No. 2 has the same effect as signing it off. In the same way, "Sign off all" on No. 1 went through unstopped after Dara had added a bundle to it. I saw these in scenes.

**2. The spreadsheet of a long log can't be downloaded, and the page doesn't say why.**
- Input: 25,000 breakages, each with pieces of 30 and 8 mm and 20 nearby bundles. An inspector opens Log and presses "Download a spreadsheet". It also fails at about 40,000 with 10 nearby bundles and a short Khmer note, which is four years at the rate that test/years_of_entries.py gives a large factory. It works at 20,000 and at 30,000 of those kinds.
- Right answer: the file, or a message that says to choose fewer dates. README.md says that an inspector can download it, and neither it nor NOTES.md gives a limit.
- What it did: the page said only "Something went wrong." The server answered 507, for going over a request's memory. A narrower search still downloads.

### For the owner to decide
I saw each of these. They follow NOTES.md or README.md, or aren't ruled out there, but could hurt someone.
1. **Should "Released …" follow later holds?** Sokha signs off B-1, B-2 and B-3 together on B-1's screen, and Dara then records a short needle in B-3. The screen goes on saying "Released B-1, B-2 and B-3.", and nothing on it says that B-3 is held. She takes the tags off by that message. If the reply was lost and the call sent again, the message can be out of date when it first appears. It also goes on saying "B-2 is still on hold …, so leave its tag on" under B-2's "Clear to move on", once she has finished that bundle.
2. **Should a search warn that its piece releases other bundles?** With 8 mm missing, Sokha searches B-1 and types 8 for a 3 mm piece. B-2 and B-3 are released unsearched, and neither the form nor its message says so. The piece can never be struck out, so that breakage can't hold them again.
3. **Should Enter in a blank piece's field go to the nearby bundles?** It skips them, and goes to "Record the breakage". Tickets that are scanned next are dropped, and the scanner's Enter presses that button. A whole needle is then recorded at once, with no nearby bundles. For a short one, each scan opens or closes the question "Put bundle B-1 on hold?".
4. **Should a clerk alone be able to avoid or end a hold?** Dara can add a machine A-7 with the officer's 33.3 mm type, and record 33.3 mm of A-07's needle there as "Whole needle". Only "Less strict" under Changes shows it. She can also release all of a breakage's bundles by typing in a late piece, which shows as "Made whole later".
5. **Do leading zeros matter in a ticket?** With F-01 on hold, F-1 and F-001 say "No breakage recorded".
6. **Are bundle codes ever used again?** NOTES.md assumes not. Once 900 breakages with 20 nearby bundles had named one code, its sign-off was refused with "the request is too large", and it stayed on hold.

The question in NOTES.md, on bundles that another breakage also holds, is still open.

## 9 January 2027, at 1dc85a8

This second review looked where the one above didn't, and the names and the needle are the same. I used the built server, by its calls and in Chromium, and scenes that aren't committed. I tried:
- Someone else's change during a slow save, in a hidden tab, and around Back, a double click and a held Enter.
- Plain http on a local network, which README.md offers, with the desk in two tabs.
- The desk's form through lost replies, full storage, 150 days, and its machine going out of use.
- Two people in the same equipment form, and two admins who demote or disable each other at once.
- A ticket's screen through an outage, a restart and an ended session.
- A data file that's cut short, edited, missing, linked or replaced in use, and two servers on one folder.
- A mail relay that's down across a restart or refuses an address, and odd names and addresses.
- Other time zones and languages, Khmer searches, printing from dark mode, 3,000 machines and 3,300 held bundles.

I couldn't try `stet deploy docker` or out/backup, since this copy of Stet lacks the tool that writes them.

I found three bugs, all in the page. The last is slight.

### Bugs
**1. A change that comes while your own save is slow doesn't stop your next one, so a piece can count twice and release unsearched bundles.**
- Input: Dara records No. 1 in B-1, with 30 mm and two nearby bundles. Sokha signs off B-1 alone, with nothing found. The server saves that at once, but its replies to her are held up for five seconds. A second after she pressed, Dara adds a 4 mm piece to No. 1. Once the screen has caught up, Sokha adds that same piece there.
- Right answer: she's stopped once, and the nearby bundles stay on hold. NOTES.md says "If someone else changes a breakage while it's on your screen, … your next save there is stopped once".
- What it did: she wasn't stopped. No. 1 became "Searched, all found", with pieces of 30, 4 and 4 mm, and both nearby bundles became "No search needed", with 4 mm still missing.
- I saw it twice in Chromium, through a proxy that held the replies, and in a scene with `:lost_reply(4)`. She is stopped if the delay is 1.8 seconds. It breaks the same rule as the first review's bug 1, but needs neither a second breakage nor ten minutes.

**2. On plain http, a second tab takes the desk's form from the first, and recording another breakage there erases it.**
- Input: start the server with STET_BEHIND_PROXY=none and HOSTS=nas.lan, and open the desk by that name. Dara enters A-07, B-1, 30 mm and nearby B-2, and doesn't record it yet. For the next needle she opens the desk in a new tab, enters C-1 and 38 mm in place of whatever is in its fields, and records that. She goes back to the first tab.
- Right answer: the second tab starts blank, and B-1's form is still in the first. NOTES.md says that a form is kept "until it's recorded or discarded", and that "one that's open in another tab is offered to continue". The same steps at 127.0.0.1 do just that.
- What it did: the second tab opened with B-1's form in its fields, and emptied the first. It said "This breakage isn't recorded yet", but nothing of another tab. Once C-1 was recorded, the first tab was blank with no message, even after a reload. The log had only C-1, so B-1 and B-2 weren't held.
- Pressing the second tab's Discard loses it too. Nothing is lost if both tabs were open before she began.

**3. On Holds, the time that shows on hovering is the reader's, and not Cambodia's.**
- Input: a needle breaks at 8:18 AM on 9 January in Cambodia. A reader in Los Angeles points at its age, on a hold's card or under "Latest breakages".
- Right answer: "Jan 9, 2027, 8:18 AM", as on the bundle's screen. NOTES.md says "Dates and times are Cambodia's, wherever the reader is."
- What it did: the tooltip's text was "Jan 8, 2027, 5:18 PM", with no zone.

### For the owner to decide
I saw each of these. NOTES.md and README.md don't plainly rule them out, but they could hurt someone.
1. **Should lowering a needle type's length show which machines have it?** Dara raises DC×27 from 33.3 to 38 mm, and can then move A-07 from DB×1 to it, since it's no shorter. Sokha puts the length back, on a form that names no machine. Now 33.3 mm of A-07's 38 mm needle is a "Whole needle". Changes lists all three steps, but marks only Sokha's as "Less strict".
2. **Should Enter in a found piece's field sign the search?** With two breakages on B-1, Sokha picks a method, ticks the box, and then measures a piece for each with a caliper that sends Enter. The first reading signs for both, and the second is dropped, so No. 2 is "Searched, not found". The first can never be struck out. At the desk, that Enter only moves on.
3. **Should a verdict that may be out of date still say "Clear to move on"?** A screen that's offline keeps that banner after its bundle is put on hold. A notice says that the page couldn't be brought up to date, but once that's dismissed, nothing did an hour later. Also, a ticket that's scanned on a bundle's screen is ignored, so the last bundle's "Clear to move on" stays there for a held one.
4. **Should the stop outlast a visit to another screen?** Dara adds 4 mm while Sokha has B-1 open. Sokha presses "Print 3 hold tags", goes Back, and adds the same 4 mm. She isn't stopped, and all three bundles are released.
5. **Should signing off ask for the password, or an idle session end sooner?** A browser that the officer had left signed in for 29 days signed off a search in her name. That matters if the desk's computer is shared.
6. **Should the admin be told that an invitation's mail was refused?** When the relay refused the address, the invitation succeeded, and the person stayed listed as invited. Only the server's log said that it had given up.
7. **Should the server start on a data file that was cut short?** I killed it and cut the last three breakages off its file, as an unfinished copy might. It started, even with DATA_THERE=1, and warned only in its log. Those holds were gone, and No. 18 was given out again. After a clean stop, or with the file edited or missing, it refuses to start.
