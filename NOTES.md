# Notes

## Open questions
The brief is silent on these, so each has a decision that the owner may want to change.

1. **How large is the tolerance?** It starts at 0.50 mm, for the whole factory. The compliance officer can set it from 0 to 2 mm.
2. **Does "nearby clothing" mean more than one bundle?** A breakage holds only the bundle that was being sewn.
3. **Does a corrected length apply to earlier breakages?** It doesn't. Each keeps the length and the tolerance that it was recorded with, so lowering a length releases nothing, and raising one holds nothing.
4. **Does a search that finds nothing release the bundle?** It does, as the brief's rule says. The log goes on showing how much was never found.
5. **What if the clerk records the wrong bundle?** They record the breakage again under the right one. The wrong one stays on hold until it's searched, since cancelling an entry would be a way round the hold.
6. **May the clerk add needle types and machines?** Only machines. A new type with the same or a similar name would lower a length in all but its id, so a new kind of needle waits for the compliance officer. A new machine never stops a breakage from being recorded, but the clerk can list an old one again, as A-7 for A-07, with a shorter one of the officer's types. The entry then names that type, and the log of changes doesn't mark it "Less strict". The alternative is for the officer to add machines too.
7. **May the compliance officer work at the desk?** They may, and can then sign off the search of a breakage that they recorded.
8. **Is Khmer needed?** The screens are in English. Names and notes can be in Khmer, and lengths and codes can be typed in Khmer digits.
9. **Can a misspelled name be corrected?** Only until that person joins, by inviting them again. A new name would otherwise show on all of their old entries.
10. **Should an admin who's added by ADMIN_EMAIL be logged?** They aren't, and each is named "Admin", so the history doesn't tell two of them apart.
11. **May two accounts have the same name?** They may, since two people can. So an admin can invite a second "Sokha" as the officer, at their own address, and sign a search that reads just like hers. Under Changes it looks like an invitation that was sent again. The alternative is to show an account number beside every name.
12. **May the clerk alone release a held bundle by entering a piece that turned up?** They may, since the needle is then no longer short. The log's list and the report then call it "Whole needle", and only the bundle's screen and the spreadsheet say that a piece came later. The alternative is for the officer to confirm such a piece.
13. **Can a piece that's entered after a search be corrected?** It can't. A slip there turns "Searched, not found" into "Searched, all found" for good, though it changes no hold. The alternative is to allow striking out just those pieces.
14. **Are bundle codes ever reused?** They're taken to be unique. A sign-off sends back all of its bundle's entries, and is refused above 2 MB, which is about 6,000 plain entries or 430 with 30 pieces and the longest Khmer note. Such a bundle couldn't be signed off. The alternative is to send back a digest.

## Rules that always hold

### Who may do what
| | Inspector | Clerk | Compliance officer | Admin |
|-|-|-|-|-|
| Read the holds, the log and the changes | during their visit | yes | yes | yes |
| Record a breakage, and add or strike out a piece | | yes | yes | |
| Add a machine, and raise a length | | yes | yes | yes |
| Add or rename a needle type, lower a length, or change the tolerance | | | yes | |
| Sign off a search | | | yes | |
| Invite people, give roles and see email addresses | | | | yes |

Nobody joins without an invitation, and someone who isn't signed in sees nothing.

### Holds
- A bundle is on hold exactly while one of its breakages is short by more than the tolerance and hasn't been searched.
- Only the compliance officer can sign off a search, and only in their own name.
- A search is only signed on a breakage that holds its bundle.
- A search covers only the breakages that the officer was shown. A later one holds the bundle again.
- A breakage is saved under its bundle's tidy code, so its ticket always finds it.
- The pieces of a breakage never add up to more than its needle and the tolerance, so a slip such as 83 for 8.3 can't pass as a whole needle.

### Lengths
- Only the compliance officer can add or rename a needle type, lower its length, give a machine a shorter needle type, or change the tolerance.
- A breakage is measured against the needle type of its machine, and the tolerance, as they were when it was recorded.

### The history
- No breakage, piece or search is ever deleted or rewritten. A wrong piece is struck out, with a reason, and stays in view.
- Every entry has the name of whoever made it, and the server's time. That name is never changed or removed.
- A piece says truly whether it was handed in, found later or found in the search.
- Every change to a needle type, a machine or the tolerance is logged with its old and new values, and so is each that an admin makes to someone's access. That log is never edited.

## Other rules
- Lengths are in millimeters, to two decimal places. A piece's length can be typed with a comma for the point. A needle is 10 to 100 mm long.
- A needle that's short by exactly the tolerance counts as whole.
- A breakage can be recorded with no pieces at all, and has at most 30, counting those that were struck out.
- A piece that turns up later is added to its breakage, even after a search. A piece can't be struck out after a search.
- If someone else changes a bundle while it's on your screen, your next save there is stopped once, so that you can look again.
- Bundle and machine codes are tidied, so "b 1042", "B1042" and "B-១០៤២" are all B-1042. They have Latin letters and digits.
- At the desk, Enter only picks a machine whose whole code was typed or scanned. For part of a code, choose from the suggestions.
- A machine's code never changes. Machines and needle types aren't deleted, but a machine can be taken out of use, and then takes no breakages.
- No two needle types have the same name, whatever its case or its spaces. The log's search ignores those too, including the invisible space of a Khmer keyboard.
- If two admins change the same person's access, the change that arrives last stands, and both are logged.
- Dates and times are Cambodia's, wherever the reader is.
- An inspector can read until the end of the last day that the admin gave them. Someone who is made an inspector reads nothing until they have such a day, though one from an earlier visit still counts if it hasn't passed.
