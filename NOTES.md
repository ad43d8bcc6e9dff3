# Notes

## Open questions
- **Should the Desk's search take a date as a whole?** It finds each word in any part of a row, so "Mar 5" also finds March 15, "Mar 12" a March workshop with 12 seats, and "Mar 27" any in March 2027. For now that stays, since no workshop is missed by its own date.

## Rules that must always hold
### The line
1. A party is seated whole or keeps waiting. A workshop never gives out more seats than it has.
2. Parties wait in the order of their tickets, and a workshop never gives out a ticket twice. A party is only passed by a smaller one, when it doesn't fit the free seats itself.
3. Whenever a party is seated, each party that's still waiting ahead of it has one pass counted. That includes a newcomer who takes a free seat, and the same patron going by again.
4. No party is passed more often than the workshop's limit, counting passes from before an absence, or starts to wait under a higher limit than its patron's screen showed. Once it's at the limit, nobody behind it is seated until it is. The limit isn't raised while anyone waits, or lowered below a party's passes.
5. A seat is never left free if a waiting party could take it by these rules.
6. A party keeps its seats and its ticket unless it grows, leaves, is removed or is absent at last call. Editing or canceling a workshop removes nobody.
7. A party that grows goes to the back. It keeps its passes, and gives up any seats. A seated party only ends up waiting that way if its patron agreed to that for the very size that's saved. One that shrinks keeps its place.
8. No party signs up, walks in or grows beyond the largest party then in force, and changing that number moves nobody.
9. Deleting notes is the only change to a workshop that has ended or been canceled. From its start, nobody signs up, grows, writes a note, edits it or cancels it, and only chairs change its seats.

### Who may do what
10. Only the person who signed up can change a party's size. Not even an organizer can, and nobody can sign up in another's name. Nobody can resize a walk-in.
11. Only that person or an organizer can take a party off the list.
12. Only organizers post, edit and cancel workshops. Any organizer may look after any workshop.
13. Each change to a line is added to its history, which is never rewritten. A check-in that moves nobody is private, so it isn't.
14. Only a patron writes their own note. It goes when they delete it, when their party leaves or is removed, or when its thirty days are up, and at no other time.
15. Each account makes at most 200 sign-ups and changes of size in a day, which ends at midnight UTC. That never stops them from leaving.

### The door
16. Only organizers check parties in, add walk-ins, add chairs and call last call, and only while the door is open: from an hour before the start until the end, and never for a canceled workshop. The rules of the line hold there too.
17. Checking in a seated or waiting party moves nobody. It survives a change of size, and can be undone until last call. Changing the date, the start time or the zone clears every check-in.
18. Last call is made at most once, from the start, and never automatically. Just the parties that aren't checked in become absent, so it never takes seats or a place from one that is. It's refused if who would be absent, or who would be seated, isn't what the organizer was shown.
19. An absent party has no seats, no place and no seats saved, and isn't passed. Checking it in sends it to the back with a new ticket, its size and its passes. Nobody gives seats back. A party that the door shows as absent is only checked in once an organizer has confirmed it by name.
20. A walk-in joins at the back, checked in. It gets no mail, isn't the organizer's own party, and spends no allowance.
21. Chairs are only added in a step that seats the party they're for, which was waiting and checked in, and never more than it needs: its size, less the empty seats, saved or not. They're refused if that isn't the number that the organizer was shown. They're also refused if a party that's waiting ahead is at the limit or is no larger, whether or not it's checked in.

### Searching
22. A search finds a party by its name, and a workshop by its title, as the screen shows them. On the Desk, that goes for its date too.

### Who may see what
- **Visitors** see the workshops, their seats, their lines and each line's history. A party appears there as a ticket number and a size, and never by name.
- **Patrons** also see which party is theirs, whether it's checked in, and their own note. Anyone can join as a patron.
- **Organizers** also see each party's name, email address, note and check-in, and each walk-in's name. They can invite and disable patrons, and can sign up like anyone else.
- **Admins** are organizers who also give out roles.

## Other rules that a user would notice
- A patron has at most one party in each workshop. Leaving and signing up again makes a new party, at the back and with no passes.
- A workshop has 1 to 500 seats, and a limit of 0 to 20 passes. With a limit of 0, it's strictly first come, first served.
- A party can't be larger than the workshop, since it would hold up the line for ever.
- A workshop's largest party is 1 to 500, or blank for none. A new form starts at 8, a copy takes the original's, and a workshop that was posted without one has none. Changing it shows in the history.
- Patrons see the largest party before they choose a size, and a refusal gives it. If the workshop has fewer seats than that, both give the seats instead.
- A seated patron agrees to wait by ticking a box. The tick is cleared whenever the size changes or the box goes away.
- A party that's already larger keeps its size, ticket, passes and seats, is seated in its turn, and may shrink to any smaller size.
- Seats can't be cut below those that are taken, or below the size of a waiting party. Seats that are being saved can be cut.
- A workshop starts in the future, and ends later on the same day, in its own time zone. The form's zone starts as the device's, or the original's for a copy. An unknown zone is refused.
- A new zone keeps the clock times, so it counts as moving the workshop. Mail about a workshop always names its zone, and its page does if the viewer's zone has another name.
- A patron can delete their note at any time, but can't write one once the workshop has started or been canceled.
- A workshop's notes are deleted thirty days (720 hours) after it ends, or would have ended if it's canceled. That happens within the hour, or within an hour of the server's next start. Rosters and history stay.
- A waiting party is seated as soon as its turn comes. There's no offer to accept.
- Between the start and the end, patrons can still shrink or leave, and organizers can remove a party. The workshop stays among the upcoming ones on the Desk and in My seats until it ends, but leaves the public list at its start.
- The door finds a party by any part of its name, or by its whole ticket number.
- In any search, a run of spaces counts as one, in what's typed and in what's searched.
- The Desk's search goes by the date in the row, whatever the zone of the workshop or the device, and not by its time.
- A walk-in has a name of up to 100 characters that isn't blank. Until last call, its check-in can be undone or cleared like any other.
- A walk-in keeps its seats or its place when the workshop moves.
- An absent party's patron can't shrink it or leave until it's checked in. An organizer can remove it, which takes it out of the count of no-shows.
- Check in on an absent party asks first, giving its name, ticket and size, and saying that it can't be undone. On any other it's one tap, even if last call is made before that tap arrives.
- A latecomer waits under the limit that the workshop started with, even if that's higher than when it signed up with seats.
- After a walk-in is added or a latecomer is checked in, the door says that it's seated, or gives its position in line.
- An organizer whose chairs are refused because of a party ahead is told its ticket.
- Chairs can't take a workshop over 500 seats. They stay as ordinary seats, so a copy of the workshop has them too. The history gives the new number of seats, and then the seating.
- A latecomer may be over the largest party. Its patron gets the usual mail if it's seated, or if seats are saved for it.
- Last call's question opens at its top, with its warning in sight, however long its lists are.
- Saved seats stay saved after last call. The door then says who would be seated if their party were removed.
- The roster and the Desk's past workshops count people. Attended is those seated and checked in, and no-shows is those still absent who had seats at last call. With nobody checked in and no last call, attendance is not recorded.
- A party that leaves early isn't counted as attended.
- A patron is emailed when someone else's change seats their party, starts saving seats for it or removes it, and when their workshop is moved or canceled. Mail that has stopped being true before it's sent is dropped. That includes news of saved seats, or of getting in, once the workshop has ended.
- Mail about a move is still sent if the move is undone.
- A patron whose party loses its seats at last call gets one email, which is dropped if they've since checked in. One who only loses a place in line gets none.
- When someone else's cut leaves a party with fewer saved seats, its patron gets one email, with the number that's saved when it's sent. It's dropped if seats are no longer being saved for them, or if as many are saved as before the cut.
- Nobody is emailed about a change that they made themselves.
- A canceled workshop keeps any check-ins that it had, and its roster counts them.
- A canceled workshop stays in the list, marked as canceled, until it would have started.
- An invitation that hasn't been accepted stops its address from joining until it's withdrawn, even once it has expired.
- Disabling an account leaves its parties where they are, for an organizer to remove.
