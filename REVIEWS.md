# Reviews

## January 8, 2027, at ab2aab8
There are three bugs, all on organizers' screens. None was found in the line, in who may see what, or in what's saved.

### Bugs, worst first
**1. After last call, a slow double tap on Check in seats a second party that hasn't come.**
- Input: a workshop has 10 seats, and Ann, Bo, Cy, Di and Ed sign up with 2 each. Ann and Bo are checked in, and last call is made. At the door, tap Di's Check in, and tap the same spot again half a second later.
- Right answer: only Di is checked in, so 6 attended and 4 are no-shows. Di is the only party that the organizer chose, and a check-in after last call is final (rules 17 and 19).
- What happened: Cy's Check in had moved under the finger. Cy was checked in, seated as ticket 7 and mailed "You're in", and the counts were 8 attended and 2 no-shows. Undoing it is refused. Removing Cy is the only way to free those seats, and that doesn't make Cy a no-show again.
- Seen in Chromium on the built server, at 390 by 844, 800 by 1100 and 1200 by 900. At 360 by 640 the second tap hit nothing. With 0.4 seconds or less between the taps, the second was ignored.

**2. The Desk's search finds a workshop under the wrong date, in some zones.**
- Input: on a device in Australia/Sydney, post a 12-seat workshop in that zone for March 15, 2027, at 2:00 PM. Search the Desk for "Mar 15", and then for "Mar 16".
- Right answer: just "Mar 15" finds it, since its row says "Mar 15, 2027, 2:00 PM". That's what happens in UTC.
- What happened: "Mar 15" found nothing, and "Mar 16" found it. In Pacific/Honolulu, one at 9:00 AM is found by "Mar 14" and not by "Mar 15".

**3. The door doesn't find a name as it's shown, if it was entered with two spaces.**
- Input: add a walk-in with two spaces between Mary and Ann, as in `Mary  Ann Lee`. The door shows "Mary Ann Lee". Search for "Mary Ann".
- Right answer: her row, since NOTES.md says that the door finds a party by any part of its name.
- What happened: "No party matches that."

### For the owner to decide
Each was tried. All but the first follow README.md or NOTES.md, but could hurt someone.
- **Should last call's dialog open at its top?** On a phone, it opens scrolled down to its buttons. At 360 by 640, with 10 parties to be absent and 10 to be seated, "This can't be undone" and the whole absent list are out of sight until the organizer scrolls up.
- **Should a party that hasn't come block chairs?** Ann (9) has 9 of 10 seats. Bo (2) waits and isn't there, and Cy (5) waits behind him and is checked in. At 9:30, Cy's chairs are refused because Bo "has to be seated first", but Bo can't have chairs either, and last call has to wait. This is the open question in NOTES.md.
- **Should those who leave early still count as having attended?** With 10 attended, a family of 7 gave up its seats five minutes before the end, as its screen asks it to if its plans change. The count became 3.
- **Should a latecomer keep the limit that it signed up under?** Ann got seats under a limit of 0, which was then raised to 20. She came after last call, and five walk-ins passed her. The last ticket settled this as built.
- **Should two accounts be able to keep a room empty?** With 30 seats, a limit of 2 and no largest party, a party of 1 was seated and one of 30 waited. A friend signed up and left twice. The other 29 seats were then saved, and the next party of 1 had to wait. A largest party limits this.
- **Should a disabled patron's party still get seats?** One that was waiting was seated, with no mail. Its patron can't sign in to give the seats back, so they're held until last call or a removal.
- **Is it enough that a deleted note can't be read in the app?** Its text was still in the data folder just after it was deleted, as README.md warns.

### What else was tried, with nothing found
- **Many at once, and a restart:** on the built server, five patrons and three callers at the door took about 1,000 random steps at once, through the start and last call. Replaying the history's 778 entries gave the same line, with nobody passed too often and the room never overfilled. The line was the same after `kill -9`.
- **Size:** 500 seats and 1,000 parties, where no walk-in took over 60 ms, and last call made 300 absent. Scrolling reaches every row of a 260-party door on a phone and a tablet, and the print view of a 300-party roster has every row.
- **Repeats and old screens:** chairs that are sent offline, late or twice, a walk-in whose reply is lost for two minutes, an edit form that's open while chairs are added, and going back to a posted copy's form.
- **Strangers and odd input:** a patron or a visitor asking about chairs, joining with an invited address, control characters and emoji in a mail's subject, the year 9999, unknown zones, made-up history cursors, and accents and curly apostrophes in the door's search.

Not tried: a real mail relay, restoring a backup, an upgrade from an earlier release, or any browser but Chromium.
