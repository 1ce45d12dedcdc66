# Reviews

## 8 January 2027, at c01cb86

Two small bugs. I found none in who is served, who may see or do what, or the sums on a count.

### What I tried
- **On the built server:** a visitor and a collector calling the grower's lists, one order sent four times at once and again after a kill, and 10,000 random changes from twelve callers at once, with three kills. The years matched a forecast of my own, no offer lacked its bulbs, the handovers added up, and nothing was lost or panicked. With 200 varieties and 16,000 orders, each list took about 0.1 s or less.
- **In scenes, on the real page:** lapses and late acceptances that meet corrections, planting and new offers; screens that change under a question; "Confirm all" on a bad network; two growers removing each other at once; mail outages; skipped summers; odd numbers, names and addresses; and a clock that's set back.

### Bugs
1. **After a summer with no count, two years' growth is shown as one year's.**
   - Input: in July 2027, list 100 bulbs that multiply by 1.5, as already dug and counted. Enter no count in 2028. In July 2029 count 225, and open the variety.
   - Right: ×1.50 a year, or no yearly figure, since 100 became 225 in two years. It's the figure by which the grower judges "Multiplies by", and copying it would promise years that are far too early.
   - Seen: "So far it has multiplied ×2.25 a year", with no warning. Collectors see it too.
2. **A held-up mail asks for an answer that has been given.**
   - Input: on 1 July 2027, make offers while the mail relay is down. Ann sees hers under My orders, and accepts. The relay comes back on 20 July.
   - Right: no mail, or one that says that she has accepted. NOTES.md says that a held-up mail "says how things stand when it goes".
   - Seen: on 20 July she's mailed "Do you still want it? The last day to answer is 15 July 2027 … If you don't answer, your order sits out", as if she had missed it. The same mail goes after an outage of an hour.

### For the owner to decide
I saw each of these. They follow README.md or NOTES.md, or may be meant, but could hurt someone. Absalon has 12 to keep. "The four orders" are the ticket's: Ann, Bo, Cy and Di want 5, 3, 2 and 4, from a count of 21.

1. **A held order's bulbs can be counted twice.** Count 20, confirm 5, and correct the count to 14, so the order is held. Plant all 14, and edit the number to 14. "Don't post these" goes, the order can be posted, and the bed still says 14, though 9 would be left. Next summer's count releases it too: count 18 and confirm another 6, and both parcels can go. The app says 12, and 7 are left if the held bulbs were planted. Should a held order ever be released without taking its bulbs off again?
2. **New offers shut a late collector out.** With the four orders, Bo accepts and Ann's offer lapses. Make offers again. Ann's "Accept late" is refused and she has 2029, though neither Cy nor Di has answered. The ticket says that it works while the variety is lifted. This is the open question in NOTES.md.
3. **One slip withdraws accepted offers, with no question.** Ann and Bo have accepted. Correct the count to 2 in place of 21, or press "Undo the count". Both offers go, and counting 21 again doesn't bring them back. They each have to answer a new one, which can lapse.
4. **Mail can be lost without the grower being told.** If the relay is down for an offer's 14 days, the offer lapses, its mail never goes, and later orders can take the bulbs. After an outage of 80 hours, the mails for a confirmation and a withdrawal never went either, which neither README.md nor NOTES.md mentions.
5. **Undoing a count wipes out a loss, with no question.** Count 21, plant, and edit the number to 12. Undo the count, and count 21 again. An order for 5 can be confirmed.
6. **A held order can be stuck, while its collector is told that it's coming.** Count 21, confirm 5, plant, and edit the number to 11 after a loss. The order can't be posted, declined or taken back, short of editing the number again or waiting for New Year. While an order is held, My orders says "The wait is over" and "Being packed".
7. **Sitting out binds the order, and not its collector.** With the four orders and a count of 26, Ann chooses to sit out, orders 5 more, and is confirmed that summer, after the others. Rule 15 in NOTES.md says that the collector stays out until New Year.
8. **Setting the clock back can put too many bulbs on offer.** Go on from 2. Ann accepts late at 22:01 UTC on 3 August, just after Cy's and Di's offers lapse. Set the clock back two minutes, and they accept too. That's 14 bulbs accepted with 9 to spare, against rule 14, and Digging doesn't show Cy's or Di's answer.
