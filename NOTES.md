# Notes

## Open questions
There are none.

## Rules that always hold

### The bulbs
1. No handover takes a variety below the number to keep.
2. Bulbs are only handed over from this year's real count, and never from an estimate.
3. Every bulb that's handed over is taken off the variety's count, once. Neither correcting the count nor replanting brings it back, and correcting a count never wipes out a loss that the grower entered.
4. A variety has at most one harvest a year, and no saved data has two. Its handovers are just that year's orders, including any that were declined in a later year. Only this year's harvest can change.
5. An estimate rounds the bulbs down every year, and takes out the orders that it fills before the rest multiply.

### The line
6. Orders are served in sequence. No order is confirmed while an earlier one for that variety is waiting.
7. A new order joins the back of the line, and only while its variety is open to new orders.
8. Nobody is waiting for more than 10 bulbs of one variety.
9. An order never grows. A collector who asks for more keeps their place for what they had, and joins the back of the line for the extra bulbs.
10. An order never passes to another collector or another variety, and is never erased.
11. An order that has been posted, canceled or declined stays that way.
12. An order is confirmed before it's posted. It carries the year in which it was confirmed, and its bulbs can only go back in that year.

### Who may see and do what
13. A **visitor** can only join, sign in or reset a password.
14. A **collector** sees every variety, its forecast, and the size and date of each order in its line. They never see who else has ordered, or anyone else's address.
15. Only a collector themselves can place, reduce or cancel their order, or change their address.
16. Only a **grower** lists varieties, enters counts, confirms or declines orders, posts parcels and manages people. She sees who placed each order, and sees an address only while she has a parcel to send there.
17. Once a grower is disabled or demoted, none of her invitations to be a grower still works.

## Other rules
- The year is the one in the Netherlands.
- Estimates look 30 summers ahead. An order that isn't filled by then has "no year in sight".
- A bed that hasn't been counted by 1 October is next expected in the following summer. The estimates assume that bulbs don't multiply in a summer when nobody counted them.
- Before 1 October, the grower chooses whether a new variety that's in the ground is to be dug this summer, which is the default, or next. From 1 October it's next summer.
- A variety has up to 100,000 bulbs, which multiply by 0.5 to 5 in a year. While they're in the ground, the grower can edit their number.
- Two varieties can't have the same name, whatever its capitals.
- An order is sent whole, and until it fits it holds up the orders behind it, even smaller ones. Its collector can take fewer, or the grower can decline it.
- Ordering and canceling have no quota.
- A collector who takes fewer keeps their place. One who cancels and orders again starts from the back.
- A grower can't order. A collector who is made a grower keeps their orders, and may confirm them in their turn.
- Disabling or demoting a grower withdraws every other unaccepted invitation to be a grower, whoever sent it, and People says so. That goes for a grower who is herself only invited, and for invitations that have expired. Invitations to be a collector stay. Withdrawing an invitation, or sending it again with another role, affects no other.
- A disabled collector's orders stay in the line until the grower declines them.
- A variety that's closed to new orders keeps its line. One that has ever been ordered can't be removed.
- A count is always for the current year, and can be entered in any month. It's refused if the clock has been set back to before the year of the latest count. Counting again in that year corrects it, and includes the bulbs that have gone since. A count can be undone until bulbs are handed over from it, which puts the bed back as it was before that year's first count. Undoing the count that a variety was listed with leaves it as if it had been listed in the ground, for the default summer.
- A count below the number to keep is accepted. Nothing is handed over until the bed has recovered.
- Counted bulbs can be handed over until the grower marks them as planted, or the year ends. Correcting the count lifts them again. That's refused while a replanted bed's number differs, up or down, from this year's count less its handovers. She's told to edit the number instead, or to put it back first.
- A confirmed order can't be changed by its collector. Until it's posted or the bed is planted again, the grower can decline it, or take it back to its old place in the line. Either returns its bulbs to the count.
- Parcels may be posted in any order. An order can't be taken back past a later one that's confirmed and unposted, and can only go back past a posted one if it's held.
- An order can't be taken back if its collector would then be waiting for more than 10, until their later order is declined, reduced or canceled.
- A confirmed order from an earlier year can be declined, held or not, but not taken back. No bulbs go back, and no harvest's figures change. The grower is first told to edit the bed's number if she planted those bulbs.
- A decision about an order is refused if its size or its status is no longer what the screen showed. So is declining a confirmed order from a screen that was drawn before its year ended.
- The grower has to give a reason to decline an order, which its collector sees.
- If a corrected count or a higher number to keep leaves a variety short, its confirmed orders can't be posted until it has the number to keep again, even after New Year. An earlier year's order can still be posted if its own harvest left that number. The packing list marks the orders that are held, and the rest of their parcel can go.
- A collector is mailed when the grower confirms, takes back or declines their order. A change in the likely year isn't mailed.
