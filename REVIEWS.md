# Reviews

## 8 January 2027, at c01cb86

Two small bugs. I found none in who is served, who may see or do what, or the sums on a count.

### What I tried
- **On the built server:** a visitor and a collector calling the grower's lists, one order sent four times at once and again after a kill, and 10,000 random changes from twelve callers at once, with three kills. The years matched a forecast of my own, no offer lacked its bulbs, the handovers added up, and nothing was lost or panicked. With 200 varieties and 16,000 orders, each list took about 0.1 s or less.
- **In scenes, on the real page:** lapses and late acceptances that meet corrections, planting and new offers; screens that change under a question; "Confirm all" on a bad network; two growers removing each other at once; mail outages; skipped summers; odd numbers, names and addresses; and a clock that's set back.

### Bugs
1. **After a summer with no count, two years' growth is shown as one year's.**
   - Input: in July 2027, list 100 bulbs that multiply by 1.5, as already dug and counted. Enter no count in 2028. In July 2029 count 225, and open the variety.
   - Right: ×1.50 a year, or no yearly figure, since 100 became 225 in two years. It's the figure by which the grower judges "Multiplies by", and copying it would promise years that are far too early.
   - Seen: "So far it has multiplied ×2.25 a year", with no warning. Collectors see it too.
2. **A held-up mail asks for an answer that has been given.**
   - Input: on 1 July 2027, make offers while the mail relay is down. Ann sees hers under My orders, and accepts. The relay comes back on 20 July.
   - Right: no mail, or one that says that she has accepted. NOTES.md says that a held-up mail "says how things stand when it goes".
   - Seen: on 20 July she's mailed "Do you still want it? The last day to answer is 15 July 2027 … If you don't answer, your order sits out", as if she had missed it. The same mail goes after an outage of an hour.

### For the owner to decide
I saw each of these. They follow README.md or NOTES.md, or may be meant, but could hurt someone. Absalon has 12 to keep. "The four orders" are the ticket's: Ann, Bo, Cy and Di want 5, 3, 2 and 4, from a count of 21.

1. **A held order's bulbs can be counted twice.** Count 20, confirm 5, and correct the count to 14, so the order is held. Plant all 14, and edit the number to 14. "Don't post these" goes, the order can be posted, and the bed still says 14, though 9 would be left. Next summer's count releases it too: count 18 and confirm another 6, and both parcels can go. The app says 12, and 7 are left if the held bulbs were planted. Should a held order ever be released without taking its bulbs off again?
2. **New offers shut a late collector out.** With the four orders, Bo accepts and Ann's offer lapses. Make offers again. Ann's "Accept late" is refused and she has 2029, though neither Cy nor Di has answered. The ticket says that it works while the variety is lifted. This is the open question in NOTES.md.
3. **One slip withdraws accepted offers, with no question.** Ann and Bo have accepted. Correct the count to 2 in place of 21, or press "Undo the count". Both offers go, and counting 21 again doesn't bring them back. They each have to answer a new one, which can lapse.
4. **Mail can be lost without the grower being told.** If the relay is down for an offer's 14 days, the offer lapses, its mail never goes, and later orders can take the bulbs. After an outage of 80 hours, the mails for a confirmation and a withdrawal never went either, which neither README.md nor NOTES.md mentions.
5. **Undoing a count wipes out a loss, with no question.** Count 21, plant, and edit the number to 12. Undo the count, and count 21 again. An order for 5 can be confirmed.
6. **A held order can be stuck, while its collector is told that it's coming.** Count 21, confirm 5, plant, and edit the number to 11 after a loss. The order can't be posted, declined or taken back, short of editing the number again or waiting for New Year. While an order is held, My orders says "The wait is over" and "Being packed".
7. **Sitting out binds the order, and not its collector.** With the four orders and a count of 26, Ann chooses to sit out, orders 5 more, and is confirmed that summer, after the others. Rule 15 in NOTES.md says that the collector stays out until New Year.
8. **Setting the clock back can put too many bulbs on offer.** Go on from 2. Ann accepts late at 22:01 UTC on 3 August, just after Cy's and Di's offers lapse. Set the clock back two minutes, and they accept too. That's 14 bulbs accepted with 9 to spare, against rule 14, and Digging doesn't show Cy's or Di's answer.

## 8 January 2027, a second look, at 6231bd1

Two more small bugs, both on the page. I found no lost data, no panic and no wrong estimate. The code hasn't changed since the review above, so its findings stand, and I didn't repeat them.

### What I tried
- **Upgrades:** one data folder taken through builds of 0ffc823, d78d355 and af4fb7b to this one, with a mail still queued. To get lapses, I shortened the deadline in a copy of af4fb7b. Old lapses, saved or not, could be accepted late, and an old choice to sit out couldn't. Going back was refused and harmed nothing, as were a second server on the same folder and a missing folder with DATA_THERE.
- **Mail, over real SMTP:** accented addresses, a reason with SMTP commands in it, a deferral, a full mailbox, and ten bouncing addresses among 17 offers, which delayed none of the others.
- **Chromium:** a phone with long names, "Confirm all" for 70 orders, a three-page packing list printed from dark mode, other languages and a far time zone, and 1,800 random steps. With 150 varieties and 2,100 orders, each screen that I opened took under a second.
- **Scenes:** a session or a role that ends with a screen open, Back after signing out, an edit that meets a handover, "2.000" as a count, and the order form's year against the server's for 30 beds at the limits.
- **Not tried:** backups, since `stet deploy docker` needs a tool that this machine lacks.

### Bugs
1. **A collector who was made a grower is asked for an address that she can't give.**
   - Input: Ann orders 5 and has no address. Make her a grower, and confirm her order. She opens the link in the mail, which says "Please check your postal address", and clicks "Add your postal address".
   - Right: a field for it, since she has a parcel coming and the app has just asked twice. NOTES.md only promises one while an order is waiting, but this is when it's used.
   - Seen: the account screen has just her name and password. If she did save an address earlier, she can no longer correct or erase it there.
2. **"Posted in" can give a year in which nothing was posted.**
   - Input: confirm Bo's order in July 2027, and mark it as posted in August 2028. Bo opens My orders.
   - Right: "Posted in 2028", or words that say that 2027 is the harvest, as the grower's "Summer" column does.
   - Seen: "Posted in 2027".

### For the owner to decide
I saw each of these. Absalon has 12 to keep.

1. **Disabling an account leaves its orders in the way, unmarked.** A stranger joins, calls herself "ann", and places ten orders for 1 ahead of the real Ann's 5, with 21 counted. Disable her, which is README.md's remedy. Ann still has 2029, and Digging offers "Confirm all 9" for "ann". Digging, the line and Parcels show only the name that a collector chose, with no email and no "disabled". Each order has to be declined by itself.
2. **A parcel can be marked as posted to an old address, or to none.** Ann changes hers while "Has ann's parcel gone?" is open, and "It's posted" goes through with no warning. So does a parcel that says "No address yet". That can't be undone, and the address is then hidden. The confirmation's mail invites just such a change, perhaps after the list was printed.
3. **Part of a parcel can't be ticked off.** Confirm Ann's 5 Absalon, post them, and confirm her 2 Mabel before marking the first. The one button marks both for good, and its question lists neither.
4. **Correcting a planted bed's count lifts it, with no warning.** Count 21 and plant. In November, correct it to 22. The first order's year goes from 2028 back to 2027, and Digging offers to confirm three orders from bulbs that are in the ground, until she marks them as planted again. The ticket wants the lifting, but the form doesn't mention it.
5. **One bounce loses a confirmation's mail.** The relay answers "552 mailbox full", and the mail is given up after one try. Only the log says so. This adds to case 4 above, and needs no outage.
6. **An order that never fits stops everyone behind it.** With 20 bulbs that multiply by 1, Ann wants 10 and Bo wants 1. Eight are spare, no offer goes out, and both have no year until Ann's order is reduced, canceled or declined. README.md names this limit.
7. **An invitation that has expired keeps its address from joining,** though anyone else may. After 19 days, Join says to ask for another, and "Forgot your password?" sends nothing.
8. **A grower who was disabled under the first release can still get back in.** Her invitation to a second address worked after the upgrade, and made it a grower. README.md says to withdraw these by hand, but nothing in the app prompts it.
