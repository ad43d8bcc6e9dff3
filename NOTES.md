# Notes

## Open questions
There are none.

## Rules that must always hold
### The line
1. A party is seated whole or keeps waiting. A workshop never gives out more seats than it has.
2. Parties wait in the order of their tickets, and a workshop never gives out a ticket twice. A party is only passed by a smaller one, when it doesn't fit the free seats itself.
3. Whenever a party is seated, each party that's still waiting ahead of it has one pass counted. That includes a newcomer who takes a free seat, and the same patron going by again.
4. No party is passed more often than the workshop's limit, counting passes from before an absence, or starts to wait under a higher limit than its patron's screen showed. Once it's at the limit, nobody behind it is seated until it is, even after last call. The limit isn't raised while anyone waits, or lowered below a party's passes.
5. A seat is never left free if a waiting party could take it by these rules. That party is seated at once, with no offer to accept.
6. A party keeps its seats and its ticket unless it grows, leaves, is removed or is absent at last call. Editing or canceling a workshop removes nobody, not even a walk-in.
7. A party that shrinks keeps its place. One that grows goes to the back, keeps its passes, and gives up any seats. A seated party only ends up waiting that way if its patron ticked a box for the very size that's saved. The tick is cleared whenever the size changes or the box goes away.
8. No party signs up, walks in or grows beyond the seats, or the largest party then in force. Patrons see any largest party before they choose a size, and a refusal gives it, or both give the seats if those are fewer. Changing it moves nobody, and shows in the history. A party that's already larger is still seated in its turn, may come late, and may shrink to any smaller size.
9. From a workshop's start, nobody signs up, grows, writes a note, edits it or cancels it, and only chairs change its seats. Parties can shrink, leave and be removed until it ends. Once it has ended or been canceled, deleting notes is the only change.

### Who may do what
10. Only the person who signed up can change a party's size. Not even an organizer can, and nobody can sign up in another's name. Nobody can resize a walk-in.
11. Only that person or an organizer can take a party off the list.
12. Only organizers post, edit and cancel workshops. Any organizer may look after any workshop.
13. Each change to a line is added to its history, which is never rewritten. A check-in that moves nobody is private, so it isn't.
14. Only a patron writes their own note, and they can delete it at any time. Otherwise it only goes when their party leaves or is removed, or thirty days (720 hours) after the workshop ends or would have ended. That last happens within the hour, or within an hour of the server's next start.
15. Each account makes at most 200 sign-ups and changes of size in a day, which ends at midnight UTC. That never stops them from leaving.

### The door
16. Only organizers check parties in, add walk-ins, add chairs and call last call, and only while the door is open: from an hour before the start until the end, and never for a canceled workshop. The rules of the line hold there too.
17. Checking in a seated or waiting party moves nobody. It survives a change of size, and can be undone until last call. Changing the date, the start time or the zone clears every check-in. A walk-in's is no different.
18. Last call is made at most once, from the start, and never automatically. Just the parties that aren't checked in become absent, so it never takes seats or a place from one that is. It's refused if who would be absent, or who would be seated, isn't what the organizer was shown.
19. An absent party has no seats, no place and no seats saved, and isn't passed. Checking it in makes it a latecomer, which goes to the back with a new ticket, its size and its passes. Nobody gives seats back.
20. A party that the door shows as absent is only checked in once an organizer has confirmed it. The question gives its name, ticket and size, and says that this can't be undone. Any other party takes one tap, even if last call is made before that tap arrives.
21. A walk-in joins at the back, checked in. It gets no mail, isn't the organizer's own party, and spends no allowance.
22. Chairs are only added in a step that seats the party they're for, which was waiting and checked in, and never more than it needs: its size, less the empty seats, saved or not. They stay as ordinary seats, so the history gives the new number before the seating, and a copy of the workshop has them too. They're refused:
    - if that isn't the number that the organizer was shown;
    - if they'd take the workshop over 500 seats;
    - if a party that's waiting ahead is at the limit or is no larger, whether or not it's checked in. The organizer is then told its ticket.

### Searching
23. A search finds a party by its name, and a workshop by its title, as the screen shows them, so a run of spaces counts as one in every search. The Desk also finds a workshop by the date in its row, whatever the zone of the workshop or the device.

### Who may see what
- **Visitors** see the workshops, their seats, their lines and each line's history. A party appears there as a ticket number and a size, and never by name.
- **Patrons** also see which party is theirs, whether it's checked in, and their own note.
- **Organizers** also see each party's name, email address, note and check-in, and each walk-in's name. They can invite and disable patrons, and can sign up like anyone else.
- **Admins** are organizers who also give out roles.

## Other rules that a user would notice
### Workshops
- A workshop has 1 to 500 seats, a limit of 0 to 20 passes, and a largest party of 1 to 500, or blank for none. With a limit of 0, it's strictly first come, first served.
- Seats can't be cut below those that are taken, or below the size of a waiting party. Seats that are being saved can be cut.
- A workshop starts in the future, and ends later on the same day, in its own time zone. An unknown zone is refused. A new zone keeps the clock times, so it counts as moving the workshop.
- A new form starts with the device's zone and a largest party of 8, and a copy takes the original's.
- A workshop's screen names its zone if the viewer's has another name.
- A workshop leaves the public list at its start, and a canceled one is marked there until then. One that's going on stays among the upcoming on the Desk and in My seats until it ends.

### Accounts
- A patron has at most one party in each workshop. Leaving and signing up again makes a new party, at the back and with no passes.
- Anyone can join as a patron, unless their address has an open invitation, even an expired one. An organizer can withdraw that.
- Disabling an account leaves its parties where they are, for an organizer to remove.

### Walk-ins, the absent and latecomers
- A walk-in has a name of up to 100 characters that isn't blank.
- An absent party's patron can't shrink it or leave until it's checked in. An organizer can remove it.
- A latecomer waits under the limit that the workshop started with, even if that's higher than when it signed up with seats.
- After a walk-in is added or a latecomer is checked in, the door says that it's seated, or gives its position in line.

### Last call and attendance
- Last call's question opens at its top, with its warning in sight, however long its lists are.
- If seats are being saved for a party after last call, the door says who would be seated if it were removed.
- The roster and the Desk's past workshops count the people who are still on the list, even for a canceled workshop. Attended is those seated and checked in, and no-shows is those still absent who had seats at last call. With nobody checked in and no last call, attendance is not recorded.

### Searching
- The door finds a party by any part of its name, or by its whole ticket number.
- The Desk matches each word anywhere in a row, apart from its time. So "Mar 5" also finds March 15.

### Mail
Nobody is emailed about a change that they made themselves, and mail about a workshop always names its zone. Mail can be held up, so some is dropped if it's out of date by the time that it would be sent.

| A patron gets one email when | It's dropped if |
|-|-|
| their party is seated, even as a latecomer | it no longer has seats, or the workshop has ended or been canceled |
| seats start being saved for it | they no longer are, or the workshop has ended or been canceled |
| a cut leaves it fewer saved seats, with the number that's saved when it's sent | the same, or as many are saved as before the cut |
| it loses its seats at last call, but not if it only loses a place in line | it's no longer absent |
| an organizer removes it | they've signed up again |
| the workshop's room, date, times or zone change | their party has gone, or the workshop has been canceled |
| the workshop is canceled | never |
