# Reviews

## January 8, 2027, at ab2aab8
There are three bugs, all on organizers' screens. None was found in the line, in who may see what, or in what's saved.

### Bugs, worst first
**1. After last call, a slow double tap on Check in seats a second party that hasn't come.**
- Input: a workshop has 10 seats, and Ann, Bo, Cy, Di and Ed sign up with 2 each. Ann and Bo are checked in, and last call is made. At the door, tap Di's Check in, and tap the same spot again half a second later.
- Right answer: only Di is checked in, so 6 attended and 4 are no-shows. Di is the only party that the organizer chose, and a check-in after last call is final (rules 17 and 19).
- What happened: Cy's Check in had moved under the finger. Cy was checked in, seated as ticket 7 and mailed "You're in", and the counts were 8 attended and 2 no-shows. Undoing it is refused. Removing Cy is the only way to free those seats, and that doesn't make Cy a no-show again.
- Seen in Chromium on the built server, at 390 by 844, 800 by 1100 and 1200 by 900. At 360 by 640 the second tap hit nothing. With 0.4 seconds or less between the taps, the second was ignored.

**2. The Desk's search finds a workshop under the wrong date, in some zones.**
- Input: on a device in Australia/Sydney, post a 12-seat workshop in that zone for March 15, 2027, at 2:00 PM. Search the Desk for "Mar 15", and then for "Mar 16".
- Right answer: just "Mar 15" finds it, since its row says "Mar 15, 2027, 2:00 PM". That's what happens in UTC.
- What happened: "Mar 15" found nothing, and "Mar 16" found it. In Pacific/Honolulu, one at 9:00 AM is found by "Mar 14" and not by "Mar 15".

**3. The door doesn't find a name as it's shown, if it was entered with two spaces.**
- Input: add a walk-in with two spaces between Mary and Ann, as in `Mary  Ann Lee`. The door shows "Mary Ann Lee". Search for "Mary Ann".
- Right answer: her row, since NOTES.md says that the door finds a party by any part of its name.
- What happened: "No party matches that."

### For the owner to decide
Each was tried. All but the first follow README.md or NOTES.md, but could hurt someone.
- **Should last call's dialog open at its top?** On a phone, it opens scrolled down to its buttons. At 360 by 640, with 10 parties to be absent and 10 to be seated, "This can't be undone" and the whole absent list are out of sight until the organizer scrolls up.
- **Should a party that hasn't come block chairs?** Ann (9) has 9 of 10 seats. Bo (2) waits and isn't there, and Cy (5) waits behind him and is checked in. At 9:30, Cy's chairs are refused because Bo "has to be seated first", but Bo can't have chairs either, and last call has to wait. This is the open question in NOTES.md.
- **Should those who leave early still count as having attended?** With 10 attended, a family of 7 gave up its seats five minutes before the end, as its screen asks it to if its plans change. The count became 3.
- **Should a latecomer keep the limit that it signed up under?** Ann got seats under a limit of 0, which was then raised to 20. She came after last call, and five walk-ins passed her. The last ticket settled this as built.
- **Should two accounts be able to keep a room empty?** With 30 seats, a limit of 2 and no largest party, a party of 1 was seated and one of 30 waited. A friend signed up and left twice. The other 29 seats were then saved, and the next party of 1 had to wait. A largest party limits this.
- **Should a disabled patron's party still get seats?** One that was waiting was seated, with no mail. Its patron can't sign in to give the seats back, so they're held until last call or a removal.
- **Is it enough that a deleted note can't be read in the app?** Its text was still in the data folder just after it was deleted, as README.md warns.

### What else was tried, with nothing found
- **Many at once, and a restart:** on the built server, five patrons and three callers at the door took about 1,000 random steps at once, through the start and last call. Replaying the history's 778 entries gave the same line, with nobody passed too often and the room never overfilled. The line was the same after `kill -9`.
- **Size:** 500 seats and 1,000 parties, where no walk-in took over 60 ms, and last call made 300 absent. Scrolling reaches every row of a 260-party door on a phone and a tablet, and the print view of a 300-party roster has every row.
- **Repeats and old screens:** chairs that are sent offline, late or twice, a walk-in whose reply is lost for two minutes, an edit form that's open while chairs are added, and going back to a posted copy's form.
- **Strangers and odd input:** a patron or a visitor asking about chairs, joining with an invited address, control characters and emoji in a mail's subject, the year 9999, unknown zones, made-up history cursors, and accents and curly apostrophes in the door's search.

Not tried: a real mail relay, restoring a backup, an upgrade from an earlier release, or any browser but Chromium.

## January 8, 2027, a second review, at 070d889
This one looked where the first didn't: at patrons' screens, mail, accounts and upgrades. It found three more bugs, all on patrons' screens, and only the first is serious. The code hasn't changed, so the first review's bugs are still open too.

### Bugs, worst first
**1. A family can lose its seats by an agreement that it gave for another size.**
- Input: a workshop has 10 seats, and Ann (4) and Bo (5) are seated. On a phone, Ann opens Change size, picks 6, and ticks "Give up our 4 seats and wait". She thinks again and picks 5. The box goes, and the dialog says "There's room. You'd be in right away." Cy signs up for the last seat, and Ann taps Save size a moment later.
- Right answer: nothing is saved, and Ann keeps her 4 seats until she agrees to wait as a party of 5. README.md says that a seated party only loses its seats by growing if its patron agreed to that. That's what happens if she never ticked the box at 6.
- What happened: the box came back already ticked, and the tap was saved. Ann lost her seats, and waits as ticket 4 with a party of 5.
- Seen in Chromium on the built server, by touch at 390 by 844 and 360 by 640, with the tap 0.3 seconds or 1 second after Cy's sign-up. At 1200 by 900 the box came back ticked too, but the button had moved from under the pointer, so it took a second click.

**2. If it's open as the workshop starts, the question about leaving still says that you can sign up again.**
- Input: Ann (4) and Bo (6) have the 10 seats, and Cy (4) waits. Just before the start, Ann presses Give up our seats. She presses Leave a few seconds after the start.
- Right answer: before it's saved, she's told "The workshop has started, so you can't sign up again", as she is if she opens the question after the start (rule 9).
- What happened: it still said "If you sign up again, you'll start at the back of the line." She left, Cy got her seats, and her screen said "Sign-up is closed".

**3. The public search doesn't find a title as it's shown, if it was entered with two spaces.** This is the first review's bug 3, on another screen.
- Input: post `Sock  Puppet Theater`, with two spaces after Sock. Its card says "Sock Puppet Theater". Search the first screen for "Sock Puppet".
- Right answer: its card. The Desk's search finds it by those words.
- What happened: "No workshops match that."

### For the owner to decide
Each was tried, and could fairly be what's wanted.
- **Should an expired invitation stop someone from joining?** A patron was invited, and didn't answer for eight days. Creating an account was then refused, with "ask to be invited again", and Forgot your password sent nothing. NOTES.md says that anyone can join.
- **Should a walk-in keep its seats when the workshop moves to another day?** Flo (8) walked in before the start, and Ann (4) waited. The workshop was put off for a week. Flo can't be mailed, but still held 8 of the 10 seats, and Ann still waited.
- **Should mail about a move be dropped if the move is undone?** While the relay was down, the room was changed and changed back. Ann then got two mails that said "This workshop's time or place has changed", each with the time and room that she already had.
- **Should checking in a latecomer ask first?** The first review's bug 1 needs no double tap if there are two organizers. When one checks in Ed, Cy's button moves to where Di's was on the other's screen. A tap there was refused half a second later, but at 0.9 seconds it seated Cy for good.

### What else was tried, with nothing found
- **Mail, through an SMTP server on this machine:** with 10 of 24 addresses refused or full, the other 14 got theirs in about a second. Mail that the relay put off came five minutes later, even after `kill -9`.
- **Upgrades:** data from bf9f15c and from 61a4e7e kept its line, notes, history and sessions. From 61a4e7e, queued mail was still sent and an open page kept following its line.
- **The data folder:** the server refuses to start if its log is cut in half, or if another server has the folder.
- **Accounts:** two admins demoting each other at once (40 times, and one was always left), joining twice with an address in different case, and an ADMIN_EMAIL that a patron, an invitee or a disabled admin has. After signing out, Back shows nothing private.
- **Old screens and slow pages:** leaving or growing just as the party is seated, editing a note as its party is removed, two organizers editing at once, and signing up before the script has come.
- **Size:** a Desk with 5,000 past workshops opened in 0.4 seconds. An 800-entry history, read to its end while the line moved, lost and repeated nothing. A 400-party roster printed to PDF down to its last row, and a dark screen prints dark on white.
- **Odd input:** all 418 zones that Node lists, browsers in seven languages, malformed numbers on the posting form, and made-up addresses.

Not tried: a relay that needs TLS or a login, or any browser but Chromium. Nor was restoring a backup, since `stet deploy backup` can't make out/backup on this machine.
