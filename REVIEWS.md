# Reviews

## 9 January 2027, at dad10b2

I used the built server, by its calls and in Chromium, and scenes that aren't committed. I tried:
- The edges of the tolerance, odd lengths, codes and notes, and the log's dates, pages and filters.
- A stranger and the wrong roles, a call repeated across a kill, and four calls at once on one breakage.
- The form that signs off together, changed while it was offline, hidden or being sent, across a restart, and after its officer was demoted.
- A scanner at the desk, 21 tags as a PDF, and 21 bundles on a phone's screen.
- Invitations that were repeated, disabled or withdrawn, an ADMIN_EMAIL that's taken, and a visit that ends with the page open.
- Up to 100,000 breakages.

I found two bugs. In neither does the server break a proved rule.

In all that follows, Dara is the clerk and Sokha the officer. A-07 has a 38 mm needle, and the tolerance is 0.50 mm.

### Bugs
**1. A save isn't always stopped after someone else's change, so a piece can count twice and release unsearched bundles.**
- Input: Dara records No. 1 in B-1, with 30 mm and B-2 nearby, and No. 2 in B-1, with 20 mm and B-3 nearby. Sokha opens B-1's screen and leaves it open. Dara adds a 4 mm piece to No. 1. Eleven minutes later, Sokha signs off No. 2's bundles together. On the same screen, she then adds that same 4 mm piece to No. 1.
- Right answer: she's stopped once, and B-1 and B-2 stay on hold. NOTES.md says "If someone else changes a breakage while it's on your screen, … your next save there is stopped once".
- What it did: neither save was stopped. No. 1 became "Made whole later", and nothing was on hold, with 4 mm still missing. Her only hint was that the card had Dara's piece, and the form said 4.00 mm missing.
- She is stopped if it's nine minutes, or if she doesn't save on No. 2 first. Adding a nearby bundle to No. 2 has the same effect as signing it off. In the same way, "Sign off all" on No. 1 went through unstopped after Dara had added a bundle to it. I saw these in scenes.

**2. The spreadsheet of a long log can't be downloaded, and the page doesn't say why.**
- Input: 25,000 breakages, each with pieces of 30 and 8 mm and 20 nearby bundles. An inspector opens Log and presses "Download a spreadsheet". It also fails at about 40,000 with 10 nearby bundles and a short Khmer note, which is four years at the rate that test/years_of_entries.py gives a large factory. It works at 20,000 and at 30,000 of those kinds.
- Right answer: the file, or a message that says to choose fewer dates. README.md says that an inspector can download it, and neither it nor NOTES.md gives a limit.
- What it did: the page said only "Something went wrong." The server answered 507, for going over a request's memory. A narrower search still downloads.

### For the owner to decide
I saw each of these. They follow NOTES.md or README.md, or aren't ruled out there, but could hurt someone.
1. **Should "Released …" follow later holds?** Sokha signs off B-1, B-2 and B-3 together on B-1's screen, and Dara then records a short needle in B-3. The screen goes on saying "Released B-1, B-2 and B-3.", and nothing on it says that B-3 is held. She takes the tags off by that message. If the reply was lost and the call sent again, the message can be out of date when it first appears. It also goes on saying "B-2 is still on hold …, so leave its tag on" under B-2's "Clear to move on", once she has finished that bundle.
2. **Should a search warn that its piece releases other bundles?** With 8 mm missing, Sokha searches B-1 and types 8 for a 3 mm piece. B-2 and B-3 are released unsearched, and neither the form nor its message says so. The piece can never be struck out, so that breakage can't hold them again.
3. **Should Enter in a blank piece's field go to the nearby bundles?** It skips them, and goes to "Record the breakage". Tickets that are scanned next are dropped, and the scanner's Enter presses that button. A whole needle is then recorded at once, with no nearby bundles. For a short one, each scan opens or closes the question "Put bundle B-1 on hold?".
4. **Should a clerk alone be able to avoid or end a hold?** Dara can add a machine A-7 with the officer's 33.3 mm type, and record 33.3 mm of A-07's needle there as "Whole needle". Only "Less strict" under Changes shows it. She can also release all of a breakage's bundles by typing in a late piece, which shows as "Made whole later".
5. **Do leading zeros matter in a ticket?** With F-01 on hold, F-1 and F-001 say "No breakage recorded".
6. **Are bundle codes ever used again?** NOTES.md assumes not. Once 900 breakages with 20 nearby bundles had named one code, its sign-off was refused with "the request is too large", and it stayed on hold.

The question in NOTES.md, on bundles that another breakage also holds, is still open.
