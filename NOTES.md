# Notes

## Open questions
There are none.

## Rules that always hold

### The bulbs
1. No handover takes a variety below the number to keep. An order is never posted unless its own harvest, less the handovers, leaves that number.
2. Bulbs are only handed over from this year's real count, and never from an estimate.
3. Every bulb that's handed over is taken off the variety's count, once. Neither correcting the count nor replanting brings it back, and correcting a count never wipes out a loss that the grower entered.
4. A variety has at most one harvest a year, and no saved data has two. Its handovers are just that year's orders, including any that were declined in a later year. Only this year's harvest can change.
5. An estimate rounds the bulbs down every year, and takes out the orders that it fills before the rest multiply.

### The line
6. Orders are served in sequence. No order is confirmed while an earlier one for that variety is waiting, unless that one sits out.
7. A new order joins the back of the line, and only while its variety is open to new orders.
8. Nobody is waiting for more than 10 bulbs of one variety.
9. An order never grows. A collector who asks for more keeps their place for what they had, and joins the back of the line for the extra bulbs.
10. An order never passes to another collector or another variety, and is never erased.
11. An order that has been posted, canceled or declined stays that way.
12. An order is confirmed before it's posted. It carries the year in which it was confirmed, and its bulbs can only go back in that year.

### Offers
13. Nobody is passed over unless they were offered their bulbs that year, and chose to sit out or let the last day go by.
14. The bulbs on offer never exceed the spare ones. An offer stands only while the lifted spare bulbs can fill it and every earlier waiting order that isn't sitting out.
15. An order whose collector chose to sit out stays out until New Year, whatever happens to the count. So does one whose offer lapsed, unless it's accepted late. An order that sits out keeps its place, and can't be offered or confirmed. That binds the order, and not its collector's other orders.
16. An order with an unanswered offer can't be confirmed.
17. No mail asks a collector for an answer that they have given.

### Who may see and do what
18. A **visitor** can only join, sign in or reset a password.
19. A **collector** sees every variety, its forecast, the size and date of each order in its line, and whether it sits out. They never see who else has ordered, or anyone else's address, offer, answer or lapses.
20. Only a collector themselves can place, reduce or cancel their order, answer its offer, or change their address. They can only accept, on time or late, with a postal address.
21. Only a **grower** lists varieties, enters counts, makes offers, confirms or declines orders, posts parcels and manages people. She sees who placed each order, and sees an address only while she has a parcel to send there.
22. Once a grower is disabled or demoted, none of her invitations to be a grower still works.

## Other rules
- The year is the one in the Netherlands.
- Estimates look 30 summers ahead. An order that isn't filled by then has "no year in sight".
- A bed that hasn't been counted by 1 October is next expected in the following summer. The estimates assume that bulbs don't multiply in a summer when nobody counted them.
- When a summer in which the bed was due went by with no count, the next count has no growth figure, and is left out of the overall one. A count in any month of a year stands for that summer.
- Before 1 October, the grower chooses whether a new variety that's in the ground is to be dug this summer, which is the default, or next. From 1 October it's next summer.
- A variety has up to 100,000 bulbs, which multiply by 0.5 to 5 in a year. While they're in the ground, the grower can edit their number.
- Two varieties can't have the same name, whatever its capitals.
- An order is sent whole, and until it fits it holds up the orders behind it, even smaller ones. Its collector can take fewer, or the grower can decline it. It can't sit out, since it gets no offer.
- Ordering and canceling have no quota.
- A collector who takes fewer keeps their place. One who cancels and orders again starts from the back.
- A grower can't order. A collector who is made a grower keeps their orders, and may confirm them in their turn. While one is waiting or confirmed, they still have My orders and the field for a postal address. They also have the field while an address is saved, so that they can erase it.
- Disabling or demoting a grower withdraws every other unaccepted invitation to be a grower, whoever sent it, and People says so. That goes for a grower who is herself only invited, and for invitations that have expired. Invitations to be a collector stay. Withdrawing an invitation, or sending it again with another role, affects no other.
- A disabled collector's orders stay in the line until the grower declines them. They get offers like any other, which lapse.
- A variety that's closed to new orders keeps its line. One that has ever been ordered can't be removed.
- A count is always for the current year, and can be entered in any month. It's refused if the clock has been set back to before the year of the latest count. Counting again in that year corrects it, and includes the bulbs that have gone since. A count can be undone until bulbs are handed over from it, which puts the bed back as it was before that year's first count. Undoing the count that a variety was listed with leaves it as if it had been listed in the ground, for the default summer.
- A count below the number to keep is accepted. Nothing is handed over until the bed has recovered.
- Counted bulbs can be handed over until the grower marks them as planted, or the year ends. Correcting the count lifts them again. That's refused while a replanted bed's number differs, up or down, from this year's count less its handovers. She's told to edit the number instead, or to put it back first.
- A confirmed order can't be changed by its collector. Until it's posted or the bed is planted again, the grower can decline it, or take it back to its old place in the line. Either returns its bulbs to the count.
- Parcels may be posted in any order. An order can't be taken back past a later one that's confirmed and unposted, and can only go back past a posted one if it's held. Later orders from an earlier year's harvest don't stop it. It goes back with no offer.
- An order can't be taken back if its collector would then be waiting for more than 10, until their later order is declined, reduced or canceled.
- A confirmed order from an earlier year can be declined, held or not, but not taken back. No bulbs go back, and no harvest's figures change. The grower is first told to edit the bed's number if she planted those bulbs.
- A decision about an order is refused if its size or its status is no longer what the screen showed. So is declining a confirmed order from a screen that was drawn before its year ended.
- The grower has to give a reason to decline an order, which its collector sees.
- A confirmed order is held, and can't be posted, for as long as its own year's count, less that year's handovers, is below the present number to keep. Neither editing the bed's number nor a later year's count releases it. This year's orders are also held while the bed is below the number to keep.
- The packing list marks the orders that are held, and says so if their harvest was short. The rest of their parcel can go.
- A variety can't be marked as planted while one of this year's orders for it is held. The grower is told to take it back or decline it first.
- A collector is mailed when the grower confirms, takes back or declines their order, and when an offer is made or withdrawn. A lapse, the end of the year and a change in the likely year aren't mailed. A mail that's held up says how things stand when it goes.
- A mail about an order is tried for 31 days, whether the relay is down or refuses it, and goes within a day of the trouble's ending. One that bounces doesn't delay anyone else's. An offer's mail is only sent while that offer is unanswered, and ends with it.

### Offers
- One button makes offers for a lifted variety. It goes down the line, passing orders that sit out, and stops at the first that the spare bulbs can't fill along with those before it. An order that already has an offer keeps it as it is.
- The last day to answer is 14 days later, or 31 December if that's sooner, and ends at Dutch midnight. An offer that's unanswered then lapses, and its order sits out. An accepted one doesn't lapse. At New Year all offers end.
- An offer takes nothing off the count. Its order is still waiting, and counts toward the ten. An order with no offer can be confirmed without one.
- Accepting shows the collector's postal address, and is refused without one. Removing the address afterward leaves the offer accepted.
- Only an order with an offer can start sitting out, which it may do after accepting, until it's confirmed. The collector is first shown the year that they would then have, and is asked again if that or the offer has changed.
- Taking fewer shrinks an offer, and keeps its answer and last day. Canceling or declining ends it. An order that sits out can still be reduced, canceled or declined.
- An offer is withdrawn, even if accepted, when correcting or undoing the count, keeping more or planting leaves too few for it. Its collector keeps their place and doesn't sit out. The offer doesn't come back with the bulbs, and a new one needs a new answer.
- Before planting, the grower is told how many offers will go. Planting is refused if that number is no longer what her screen showed.
- In every estimate, an order that sits out misses this year's summer, and is back in its place from the next. So later orders may go first, and delay it. Orders with offers count as wanted.
- The grower sees each offer's last day and answer, who sits out, and the years in which a waiting order's offers lapsed. A year is listed once, however many lapses it had.
- Once the grower has passed over a lapsed offer, setting the clock back doesn't reopen it. It can only be accepted late.

### Accepting late
- Under My orders, an order that sits out because its offer lapsed says that the last day went by, and has an "Accept late" button. That includes lapses from before there was such a button. Pressing Accept on a screen that was drawn before the lapse counts as accepting late.
- It works in the year of the lapse, while the variety is lifted. The button stays while the bulbs are in the ground or too few, and a refusal says which.
- It never takes bulbs back from later collectors. So it's refused unless the spare bulbs can fill the order and every earlier one that isn't sitting out, and can then still fill every later offer (rule 14). Its collector goes on sitting out, and may take fewer or try again. Later orders that have no offer don't stop it, and may be delayed.
- The order then has an accepted offer for its present size, in its old place, even if later orders have been confirmed. Nobody is mailed, and nothing comes off the count.
- From then on it's like any accepted offer. If it's withdrawn, the order doesn't sit out again, and needs a new offer. If its collector chooses to sit out, it can't come back that year.
- The grower sees "Accepted late", with no last day, and the lapse stays in the order's record. Other collectors see only that the order no longer sits out.
