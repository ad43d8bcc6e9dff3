# Notes

## Open questions
The brief doesn't settle these. Each says what the app does today.

- **Does a party that grows keep its passes?** It does, since otherwise it could be passed more often than the limit. So a party at the limit may have others ahead of it. Seats are saved from those behind it, and those ahead still go first.
- **Does a party that already has seats go to the back if it grows?** It does, and it gives up its seats. It's seated again at once if the line allows that. The patron is told which it will be before they decide.
- **Is it a pass when a newcomer takes a free seat while others wait?** It is. A newcomer joins at the back like anyone else.
- **May an organizer change the limit later?** They can't raise it while anyone is waiting, since that would break a promise, or lower it below the passes that a party has already had. So saved seats may stay empty if too few people cancel.
- **Should a party's size have a cap below the room's?** It has none, so one patron can keep a workshop nearly empty. With 30 seats and a limit of 2, a party of 30 that signs up second leaves 27 seats saved for it and everyone else waiting, until an organizer removes it. Organizers could set a largest party, or saved seats could be released shortly before the start.
- **Is it another pass when the same patron goes by again?** It is, whether they grow or leave and come back. So one friend can use up a family's passes in a minute, and have seats saved for it. Each patron could count only once instead.
- **May an organizer cut seats that are being saved?** They may, so "4 of 5 seats saved" can become 0 of 5, with an entry in the history but no mail. The cut could be refused instead.
- **How long are notes and rosters kept?** For ever. Once a workshop has started or been canceled, a patron can't delete a note about their children or a disability, and any later organizer can read it. Notes could be deleted some days after the workshop.
- **Does the library have one time zone?** None is set. Each workshop takes the zone of the device that posted it, which isn't shown and can't be changed, so one that's posted from abroad closes at the wrong hour. A setting could give the zone.
- **Is rule 14's allowance enough against abuse?** It's for each account, and anyone with many addresses can make many accounts. Joining could be by invitation (share/joining.stet).

## Rules that must always hold
### The line
1. A party is seated whole or keeps waiting. A workshop never gives out more seats than it has.
2. Parties wait in the order of their tickets, and a workshop never gives out a ticket twice. A party is only passed by a smaller one, when it doesn't fit the free seats itself.
3. Whenever a party is seated, each party that's still waiting ahead of it has one pass counted.
4. No party is passed more often than the workshop's limit, or starts to wait under a higher limit than its patron's screen showed. Once it's at the limit, nobody behind it is seated until it is.
5. A seat is never left free if a waiting party could take it by these rules.
6. A party keeps its seats and its ticket unless it grows, leaves or is removed. Editing or canceling a workshop removes nobody.
7. A party that grows goes to the back. One that shrinks keeps its place.
8. Nothing about a workshop changes once it has started or been canceled.

### Who may do what
9. Only the person who signed up can change a party's size. Not even an organizer can, and nobody can sign up in another's name.
10. Only that person or an organizer can take a party off the list.
11. Only organizers post, edit and cancel workshops. Any organizer may look after any workshop.
12. Each change to a line is added to its history, which is never rewritten.
13. Only a patron writes their own note. It's deleted when their party leaves or is removed.
14. A patron makes at most 200 sign-ups and changes of size in a day, which ends at midnight UTC. That never stops them from leaving.

### Who may see what
- **Visitors** see the workshops, their seats, their lines and each line's history. A party appears there as a ticket number and a size, and never by name.
- **Patrons** also see which party is theirs, and their own note. Anyone can join as a patron.
- **Organizers** also see each party's name, email address and note. They can invite and disable patrons, and can sign up like anyone else.
- **Admins** are organizers who also give out roles.

## Other rules that a user would notice
- A patron has at most one party in each workshop. Leaving and signing up again makes a new party, at the back and with no passes.
- A workshop has 1 to 500 seats, and a limit of 0 to 20 passes. With a limit of 0, it's strictly first come, first served.
- A party can't be larger than the workshop, since it would hold up the line for ever.
- Seats can't be cut below those that are taken, or below the size of a waiting party.
- A workshop starts in the future, and ends later on the same day. Its times are in the time zone of the device that posted it.
- A waiting party is seated as soon as its turn comes. There's no offer to accept.
- A patron is emailed when someone else's change seats their party, starts saving seats for it or removes it, and when their workshop is moved or canceled. Mail that has stopped being true before it's sent is dropped. That includes news of saved seats once the workshop has started, and of getting in once it has ended.
- A canceled workshop stays in the list, marked as canceled, until it would have started.
- Disabling an account leaves its parties where they are, for an organizer to remove.
