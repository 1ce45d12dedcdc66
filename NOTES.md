# Notes

## Open questions
There are none.

## Rules that always hold

### The bulbs
1. No handover takes a variety below the number to keep, and a held order is never posted. A confirmed order is **held** while its own year's count, less that year's handovers, is below the present number to keep, which no edit to the bed's number and no later count can mend. This year's orders are also held while the bed is below that number.
2. Bulbs are only handed over from this year's real count, and never from an estimate.
3. Every bulb that's handed over is taken off the variety's count, once. Neither correcting the count nor replanting brings it back, and correcting a count never wipes out a loss or a gain that the grower entered.
4. A variety has at most one harvest a year. Its handovers are just that year's orders, including any that were declined in a later year. Only this year's harvest can change.
5. An estimate rounds the bulbs down every year, and takes out the orders that it fills before the rest multiply.

### The line
6. Orders are served in sequence. No order is confirmed while an earlier one for that variety is waiting, unless that one sits out.
7. A new order joins the back of the line, and only while its variety is open to new orders.
8. Nobody comes to be waiting for more than 10 bulbs of one variety, whether by ordering or by having an order taken back.
9. An order never grows, never passes to another collector or variety, and is never erased. One that has been posted, canceled or declined stays that way.
10. An order is confirmed before it's posted. It carries the year in which it was confirmed, and its bulbs can only go back in that year.

### Offers
11. An order only **sits out** if it had an offer that year, and its collector chose to or let the last day go by. It keeps its place, but can't be offered or confirmed until New Year, whatever happens to the count. Only accepting late ends that sooner, and never after a choice. This binds the order, and not its collector's other orders.
12. An offer stands only while the lifted spare bulbs can fill it and every earlier waiting order that isn't sitting out.
13. An order with an unanswered offer can't be confirmed.
14. No mail asks a collector for an answer that they have given.

### Who may see and do what
15. A **visitor** can only join, sign in or reset a password.
16. A **collector** sees every variety, its forecast, the size and date of each order in its line, and whether it sits out. They never see who else has ordered, or anyone else's address, offer, answer or lapses.
17. Only a collector themselves can place, reduce or cancel their order, answer its offer, or change their address. They can only accept, on time or late, with a postal address.
18. Only a **grower** lists varieties, enters counts, makes offers, confirms or declines orders, posts parcels and manages people. She sees who placed each order, and sees an address only while she has a parcel to send there.
19. Once a grower is disabled or demoted, none of her invitations to be a grower still works.

## Other rules

### Varieties and counts
- The year is the one in the Netherlands.
- A variety has up to 100,000 bulbs, which multiply by 0.5 to 5 in a year. The grower can edit their number while they're in the ground. Two varieties can't have the same name, whatever its capitals.
- A variety that's closed to new orders keeps its line. One that has ever been ordered can't be removed.
- Before 1 October, she chooses whether a new variety that's in the ground is to be dug this summer, which is the default, or next. From 1 October it's next summer.
- Estimates look 30 summers ahead, and an order that isn't filled by then has "no year in sight". A bed that hasn't been counted by 1 October is next expected in the following summer. Bulbs are assumed not to multiply in a summer when nobody counted them.
- A count can be entered in any month, and stands for the current year's summer. It may be below the number to keep. It's refused if the clock has been set back to before the year of the latest count.
- Counting again in that year corrects the count, and includes the bulbs that have gone since. Counted bulbs can be handed over until they're marked as planted, or the year ends.
- A count can be undone until bulbs are handed over from it, which puts the bed back as it was before that year's first count. If the variety was listed with that count, it's left as if it had been listed in the ground, for the default summer.
- When a summer in which the bed was due went by with no count, the next count has no growth figure, and is left out of the overall one.

### Orders
- An order is sent whole. Its collector can take fewer, which keeps their place, or cancel it, but only while it's waiting.
- A decision about an order is refused if its size or its status is no longer what the screen showed. So is declining a confirmed order from a screen that was drawn before its year ended.
- The grower has to give a reason to decline an order, which its collector sees. Until a confirmed order is posted or its bed is planted again, she can decline it or take it back, and either returns its bulbs to the count.
- An order that's taken back has its old place, and no offer. It can't go back past a later one from this year's harvest, unless it's held and that one has been posted.
- A confirmed order from an earlier year can be declined, held or not, but not taken back. No bulbs go back, and no harvest's figures change. She's first told to edit the bed's number if she planted those bulbs.
- Parcels may be posted in any order. The packing list marks the orders that are held, and says so if their harvest was short. While one of this year's is held, its variety can't be marked as planted, and she's told to take it back or decline it first.

### Offers
- Making offers for a lifted variety goes down the line, and stops at the first order that rule 12 leaves without bulbs. An order that already has an offer keeps it as it is, and one with no offer can be confirmed without one.
- An offer takes nothing off the count. Its order is still waiting, and counts toward the ten and in the estimates. Taking fewer shrinks the offer, and keeps its answer and last day.
- The last day to answer is 14 days later, or 31 December if that's sooner, and ends at Dutch midnight. An offer that's unanswered then lapses. Once the grower has passed over it, setting the clock back doesn't reopen it. All offers end at New Year, or when their order is canceled or declined.
- Accepting shows the collector's postal address. Removing the address afterward leaves the offer accepted.
- A collector may choose to sit out even after accepting, until the order is confirmed. They're first shown the year that they would then have, and are asked again if that or the offer has changed. In every estimate, the order then misses this summer, as after a lapse, so later orders may go first and delay it. It can still be reduced, canceled or declined.
- An offer is withdrawn, even if accepted, when correcting or undoing the count, keeping more or planting leaves too few for it. Its order keeps its place and doesn't sit out. The offer doesn't come back with the bulbs, and a new one needs a new answer. Planting is refused if the number of offers is no longer what the grower was told would go.
- The grower sees each offer's last day and answer, who sits out, and the years in which a waiting order's offers lapsed, each listed once.

### Accepting late
- Under My orders, an order whose offer lapsed this year says that the last day went by, and has an "Accept late" button. Pressing Accept on a screen that was drawn before the lapse counts as accepting late.
- It's refused, with the reason, while the bulbs are in the ground, or if rule 12 would fail for this order or a later offer. The button stays, and its collector may take fewer or try again. Later orders that have no offer don't stop it, and may be delayed.
- The order then has an accepted offer like any other, for its present size and in its old place, even if later orders have been confirmed. The grower sees "Accepted late", with no last day, and the lapse stays in its record.

### Mail
- A collector is mailed when the grower confirms, takes back or declines their order, and when an offer is made or withdrawn. A lapse, a late acceptance, the end of the year and a change in the likely year aren't mailed.
- A mail that's delayed says how things stand when it goes, which is within a day of the trouble's ending. It's dropped if the order has been canceled. A decision's or a withdrawal's is also dropped if the order has a new offer, and a withdrawal's if the order has left the line.
- A mail that bounces doesn't delay anyone else's.

### People
- A grower can't order. A collector who is made a grower keeps their orders, and may confirm them in their turn. While one is waiting or confirmed, they still have My orders and the field for a postal address. They also have the field while an address is saved, so that they can erase it.
- Disabling or demoting a grower, even one who is only invited, withdraws every other unaccepted invitation to be a grower, whoever sent it and even if it has expired. People says so. Invitations to be a collector stay.
- A disabled collector's orders get offers like any other, which lapse.
