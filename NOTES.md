# Notes

## Rules that always hold

### Who may do what
| | Inspector | Clerk | Compliance officer | Admin |
|-|-|-|-|-|
| Read the holds, the log and the changes | during their visit | yes | yes | yes |
| Record a breakage, add a nearby bundle, and add or strike out a piece | | yes | yes | |
| Add or edit a machine, and raise a length | | yes | yes | yes |
| Add or rename a needle type, lower a length, give a machine a shorter needle type, or change the tolerance | | | yes | |
| Sign off a search, of one bundle or of several together, even for a breakage that they recorded | | | yes | |
| Invite people, give roles and see email addresses | | | | yes |

Nobody joins without an invitation, and someone who isn't signed in sees nothing.

### Holds
- A breakage names one sewn bundle and up to 20 nearby ones, each once and under its tidy code, so that its ticket always finds it.
- A bundle is on hold exactly while some breakage that names it, sewn or nearby, is short by more than its tolerance, and that bundle hasn't been searched for it.
- A breakage is measured against the needle type of its machine, and the tolerance, as they were when it was recorded. So lowering a length releases nothing, and raising one holds nothing.
- The pieces of a breakage never add up to more than its needle and the tolerance, so a slip such as 83 for 8.3 can't pass as a whole needle.
- A breakage's status is "Whole needle" only where the pieces handed in at the desk, less any struck out, are within the tolerance of a whole needle.
- Adding or striking out a piece only changes the holds of its breakage's unsearched bundles.
- No screen goes on saying that a held bundle is clear or released, and the officer is never told that one was released while it has stayed on hold since the sign-off.

### Searches
- A search is of one bundle, and covers only the breakages that hold it and that the officer was shown as holding it. Those never hold it again, but one that names it later does.
- Searching one bundle never releases another, unless the pieces found make whole every needle that held it.
- When a breakage's bundles are signed off together, every one that the form listed gets its own search, for that breakage alone, or none does.

### The stop
- If someone else changes a breakage while it's on your screen, your next save on it is stopped once, so that you can look again. That's however long ago the change came, even during a save of your own, and whatever you've saved on other breakages. A save from another bundle's screen counts, and so does one from the same account's other tab or device.
  - One bundle's sign-off is also stopped once by a change to a breakage on its screen that doesn't hold it, or by a new one, unless that one first put it on hold there.
  - Your own saves on that screen don't stop you, unless the screen couldn't show one or never learned whether it was saved. Leaving the screen starts afresh.

### The history
- No breakage, piece or search is ever deleted or rewritten, and a bundle is never taken off a breakage.
- A wrong piece is struck out, with a reason. It stays in view and no longer counts. A piece that was there when any of its breakage's searches was signed is never struck out.
- A piece says truly whether it was handed in, or found before or after its breakage's first search, or in the search of which bundle.
- Every entry, including a search and the naming of a nearby bundle, has the name of whoever made it, and the server's time. That name is never changed or removed.
- No two accounts ever have the same number, and an account's number never changes. A withdrawn invitation's number isn't used again.
- Every change to a needle type, a machine or the tolerance is logged with its old and new values, and so is each that an admin makes to someone's access, and each admin who's added by ADMIN_EMAIL. That log is never edited.

### The desk's form
- An unrecorded form is lost only by discarding it, or after six months of nobody opening it.

## Other rules

### Lengths and codes
- Lengths are in millimeters, to two decimal places, and can be typed with a comma for the point. A needle is 10 to 100 mm long.
- The tolerance is for the whole factory, and can be set from 0 to 2 mm. A needle that's short by exactly the tolerance counts as whole.
- Bundle and machine codes have Latin letters and digits. They're tidied, so "b 1042", "B1042" and "B-១០៤២" are all B-1042.
- The screens are in English. Names and notes can be in Khmer, and lengths and codes can be typed in Khmer digits.

### The desk
- The form is kept on that browser, for that account alone, and outlasts a sign-out. A form that comes back says that it isn't recorded yet. One that's open in another tab is offered to continue, and stays there until it's continued or discarded.
- Enter only picks a machine whose whole code was typed or scanned. For part of a code, choose from the suggestions.
- Enter after a piece's length moves to the next piece's field. In a blank one, or the thirtieth, it goes to the first blank nearby bundle's field. From there it moves to the next, and from the last, which is always blank, to the note.
- Among the nearby bundles, blank fields, repeats and the sewn bundle's code are dropped. A bad code, or over 20 that remain, refuses the whole form. They're saved even if the needle is whole.
- The verdict says how many bundles will be held, and on a phone it stays in view with its button.
- A breakage can be recorded with no pieces at all. Those that are struck out count toward its limit of 30.

### A breakage, once it's recorded
- It's "On hold" while it holds any bundle. Otherwise, with at least one search, it's "Searched, all found" or "Searched, not found", and the log goes on showing how much was never found. An unsearched one that's whole only with pieces that were added later is "Made whole later".
- Each of its bundles is "On hold", "Searched" or "No search needed", for that breakage. Another may still hold the bundle, which only its own verdict and Holds say.
- A piece that turns up later can be added even after a search, and the clerk alone can release the bundles in that way.
- A nearby bundle can be added later, even to a whole or a searched breakage. Adding one that it already has succeeds and changes nothing, even when it has 20.
- A breakage that was recorded under the wrong bundle is recorded again under the right one. The wrong one stays on hold until it's searched, since cancelling an entry would be a way round the hold. So does a nearby bundle that was named by mistake.
- In an entry from the first release, which pieces were there at the search goes by their order, and then by their times. One with the search's own time was there.

### A bundle's screen
- It lists every breakage that names the bundle, each with all of its bundles. Where a breakage's status isn't true of this bundle, its card says "Holds other bundles" in place of "On hold", or "All found" in place of "Searched, all found".
- One press on a breakage with nearby bundles opens and prints a tag for each bundle that it holds, one to a sheet. A lone bundle's tag is its own screen.
- Bundle codes are taken to be unique. One bundle's sign-off sends back all of its entries, and is refused above 2 MB, which is about 3,500 plain entries, 800 with 20 nearby bundles, or 49 that are as long as they can be, with every note full of Khmer.

### Signing off bundles together
- A breakage that holds two or more bundles offers "Sign off all 3 bundles", on the screen of any bundle that it names.
- The form lists the bundles that the breakage holds, in the order named, and gives each the same method, note, name and time. It needs a method and a tick, and takes no pieces, so a bundle in which one was found is signed off on its own screen first.
- An open form follows its breakage, and keeps what was entered. After the stop, it can be signed even if only one bundle is left, and is refused if none is.
- The message names the bundles that were released, and then any that another breakage still holds. It keeps its bundles, sorts them by their holds now, and stays on the breakage's card until the officer leaves that screen. While the screen has lost the server, it names none as released, and says that it can't check them.

### Checking a ticket
- Whenever no form is open on a bundle's screen, a ticket that's scanned or typed opens its own bundle, wherever the focus was. On a phone its verdict is then in view, and the keyboard only opens when the field is touched.
- A bad code gets a message, and the next scan takes its place, there and on Holds. A scan that's half typed on Holds just as a bundle's screen arrives is quoted in a notice, and has to be made again.
- Until the next bundle's screen has come, the last one's verdict gives way to "Checking B-2…".
- Within a minute of losing the server, "Can't check this bundle" replaces "Clear to move on" or "No breakage recorded", and "Can't check the holds" replaces "No bundle is on hold". Neither can be dismissed, and each goes once the screen has caught up. After Back or Forward, a screen says the same until the server has answered. "On hold" is never replaced in that way.

### Holds, the log and the spreadsheet
- On Holds, a nearby bundle says which was being sewn. A bundle's age and its place go by the earliest time that it was named by a breakage that now holds it. Ties go by the breakage's number, and then by the order named.
- The log, the report and today's count have each breakage once. The log's search finds it by any of its bundles, and sorting by bundle goes by the sewn one.
- That search ignores case and spaces, including the invisible space of a Khmer keyboard. It looks at an account's number only if it has the bracket, as in "(no. 3)".
- The spreadsheet has a row for each bundle of each breakage that matches, with the sewn one first and the others in the order named. The search columns are that bundle's own. The pieces and what's missing are the breakage's, and repeat on each of its rows. A piece from a search names its bundle there unless the breakage has only one.

### Equipment
- A machine's code never changes. Machines and needle types aren't deleted, but a machine can be taken out of use, and then takes no breakages.
- When anyone but the officer adds a machine whose needle type is shorter than the longest type then listed, Changes marks it "Less strict". Later changes to roles or lengths don't alter that.
- No two needle types have the same name, whatever its case or its spaces.

### People
- Names may repeat, so accounts are numbered from 1, in the order that they're made. People shows "Sokha (no. 3)", and so does any screen or spreadsheet that says who did something, or whose access changed.
- A misspelled name can only be corrected until that person joins, by inviting them again. They keep their number, unless the invitation was withdrawn.
- Enabling, disabling, or giving a role or a last day, succeeds and logs nothing if it changes nothing. If two admins change the same person's access, the change that arrives last stands.
- An inspector can read until the end of the last day that the admin gave them. Someone who is made an inspector reads nothing until they have such a day, though one from an earlier visit still counts if it hasn't passed.
