# Tulips Worth Waiting For

A hobby grower's waiting list for rare tulips. She lists each variety with the bulbs she has, the number to keep and how much they multiply. Collectors order a few bulbs, and see the summer when they're likely to get them. After digging, she enters the real count, and can offer the bulbs to learn who still wants them. A collector accepts, or sits the summer out and keeps their place. One who missed the last day can accept late, while there are bulbs to spare. She then confirms what she can send and posts the parcels.

    ADMIN_EMAIL=you@example.com ADMIN_PASSWORD=… stet run --watch

That adds the grower's account and serves the app at http://127.0.0.1:8081. It needs Node 22.15 or later. Collectors join with a code that's mailed to them, and `stet run` prints the mail. A grower can make other growers, and any of them can demote or disable the rest, which withdraws the other open invitations to be a grower.

[NOTES.md](NOTES.md) has the rules. To read the code, start with share/forecast.stet, which works out the years, src/rules.stet, which every saved change has to pass, and src/access.stet, which says who may see what. The screens are in site/src/.

## Limits
- **A count can't be corrected while a replanted bed's number differs,** up or down, from this year's count less its handovers. Edit the number instead, or put it back first. Undoing the count still puts the bed back as it was before digging, without her edit.
- **The app can't know whether she planted the bulbs of an order that's held only for a loss after planting.** Editing the number back up releases that order, and so does New Year. Its bulbs don't come off again, so if she digs them up to post them, she has to lower the number herself.
- **Ordering and canceling have no quota,** and every order is kept, so one account can keep adding to the server's memory and disk. The remedy is to disable that account under People.
- **An order that doesn't fit gets no offer,** so it can't sit out, and still holds up the smaller ones behind it.
- **A mail about an order is given up if it still fails after 31 days,** and only the log says so. Until then it's tried about every ten minutes, whether the relay is down or refuses it. The app can't see a bounce that comes after the relay has taken the mail, and doesn't go back to mail that an earlier release gave up.
- **An offer lapses whether or not its mail arrived.** That mail is given up once the offer is answered, lapses or ends. One that the relay has already taken can't be called back.
- **A late acceptance is refused if its bulbs have gone, or are on offer to others.** The refusal doesn't say which or name anyone, but a collector who adds up the line can work out that a later order has an offer.
- **A late acceptance doesn't save other offers' lapses,** since a collector only ever writes to their own order. If the clock is then set back past one's last day, it reopens, perhaps without bulbs. Confirming still never goes below the number to keep, and Make offers withdraws it.
- **Only planting asks before it withdraws offers.** Correcting or undoing a count, or keeping more, withdraws them at once.
- **A variety's first count keeps its growth figure if an earlier release saved it,** even if it came a summer late, since no earlier count shows the gap.
- **Earlier releases can't read the varieties that this one saves,** so going back takes a backup.
- **Invitations are only withdrawn at the moment that a grower is disabled or demoted.** If one was removed under an earlier release, withdraw the open invitations to be a grower under People.

## What's proved, and what's only tested

    stet prove --thorough
    stet test --thorough --scripts

The proofs assume that Stet's store works as documented, and say nothing of a call that panics. They go by the server's clock, so setting it back can reopen an offer that had lapsed.

### Proved for every change that the server can save
Each is also checked again before the change is saved.

**The bulbs**
- An order is only confirmed from this year's real count, and only if that leaves the number to keep.
- Its bulbs come off the count. They go back on if it's taken back or declined that year, and never later.
- An order is confirmed before it's posted, and keeps the year in which it was confirmed.
- It's never marked as posted unless its own harvest, less that year's handovers, leaves the present number to keep. Until its year ends, the bed has to have that number too.
- A lifted bed has just the bulbs that were counted and haven't gone, and those are what's replanted. Once they're in the ground, the grower may edit their number freely.
- Correcting a count never brings back bulbs that were handed over, or wipes out an edit that she made after replanting. Undoing the count does wipe out that edit, and so does next year's count.
- A harvest's handovers add up to that year's orders, as they stood when the year ended.
- A variety has at most one harvest a year. Only this year's can change, unless the variety was never ordered and is removed.

**The line**
- A new order comes after every earlier one, and is for a variety that's open.
- Nobody comes to be waiting for more than ten bulbs of a variety, whether by ordering or by having an order taken back.
- No order is confirmed while an earlier one for that variety is waiting, unless that one sits out this year.
- An order isn't taken back past a later one from this year's harvest, unless that one has been posted and the variety is below the number to keep.
- An order never grows, changes hands or is erased. One that's posted, canceled or declined stays so.

**Offers**
- An order has no offer when it's placed or taken back, and can't be confirmed while its offer is unanswered.
- An offer's last day is 14 days after it's made, or 31 December if that's sooner, and never moves. After that day it can only be accepted late.
- An offer is only accepted, on time or late, if its collector has an address.
- An order only starts sitting out if it has an offer, and its collector says so or the last day goes by. It then can't be offered or confirmed until New Year, unless it's accepted late.
- An order is only accepted late in the year of its lapse, and never once its collector has chosen to have it sit that year out. That choice doesn't bind their other orders, or a new one.
- An order's record has just the years in which its offers lapsed.

**Who may do what**
- Only its collector places, reduces or cancels an order, answers its offer, or changes their address.
- Only a grower changes a variety, makes or withdraws an offer, or makes any other decision about an order.

These are about changes, and don't mend what the first release saved. That could leave a collector waiting for more than ten, or last year's lifted bed with an edited number.

### Checked before each change is saved, but not proved
The lifted spare bulbs can fill every offer, along with each earlier order that isn't sitting out. A change to a variety, a new offer or a late acceptance that would end this isn't saved. Setting the clock back can still end it (see Limits), and the check then lets that variety's changes through until it holds again.

### Proved of the functions that decide
**The years**
- The forecast rounds down every year, and multiplies only what was replanted.
- Each summer fills as many orders as fit, from the front, without going below the number to keep. An order that sits out misses that summer, and is back in its place for the next.
- An order's year is the first summer that fills it. It only has no year if none of the forecast's 30 summers does.
- Nobody is given an earlier year than someone ahead of them, unless that person sits it out. Only an order that sits out can be delayed by one behind it.
- The year that's quoted for a new order is the one that it would have at the back of the line.
- Time alone only moves a bed's summer once that has gone by, and then to the next one that's to come.
- The server works out the years in the catalog, in a variety's line, under My orders and under Digging from the bed as it stands and the whole line. That Digging goes by today's date is only tested.

**What's shown**
- The server's lists leave nothing out. The catalog and Digging have every variety, and a collector's list has each of their orders. Every confirmed order is in its collector's parcel, and every posted one is in the record. That they have nothing extra, such as an order listed twice, is only tested.
- A saved address is only read for its owner, or for a grower who has a parcel for them. That each parcel carries its own collector's address is only tested.

**Mail**
- An offer's letter is written just when the offer is unanswered and its last day hasn't gone by, and it's given that day. That this is checked again as the relay takes the mail is only tested.

**Requests that go through**

These are for a screen that's up to date. Two things that they rest on are only tested: that the unproved check above doesn't wrongly stop them, and that a collector's saved address is found when they accept.
- An order for an open variety is saved as asked, if its collector stays within the ten.
- Offers can be made for any variety that's lifted this year.
- A collector who has an address can accept their offer.
- They can accept late just when the offer lapsed this year, they haven't chosen to sit out, the variety is lifted, and the spare bulbs then reach that order and every offer.
- The first order that isn't sitting out can be confirmed, if its bulbs can be spared and it has no unanswered offer.
- An order that was confirmed this year can be declined while its bed is lifted. It can be taken back then too, if the later orders allow it and its collector stays within the ten.
- A waiting order can always be declined, and so can a confirmed one from an earlier year.
- A variety takes any count that includes the bulbs that have gone, unless it has one for a later year, or it's been replanted this year and its number differs from the count less the handovers.

**What a request changes**
- Confirming, taking back, declining, reducing, canceling or answering changes only the order that was shown, and only if it still has the size and the status that were shown. Confirming may also record other offers' lapses, which have already happened.
- After offers are made, each order that the spare bulbs reach has an offer or sits out, and no order beyond those has one. An offer within reach stays as it was, and no bed changes.
- Withdrawing offers goes by the same reach. That a count, an undo, planting and a higher number to keep each set it off is only tested.
- Accepting, on time or late, changes no bed. The order keeps its size, and goes on waiting.
- A bed that's below the number to keep isn't marked as planted while one of this year's orders for it is still to be posted.
- Declining an earlier year's order changes no bed and no harvest.
- Undoing a count of a bed that was in the ground brings back that bed and its harvests, even after a correction. Undoing after replanting, and undoing the count that a variety was listed with, are only tested.

### Only tested
Everything else is only tested. That includes:
- All that the page shows or works out for itself, such as the chart, the growth figures, the order form's year and the grower's preview.
- The year that's shown before sitting out, the number of offers that's shown before planting, and which orders the packing list holds back, why, and what it offers for each.
- That the requests to count and to undo pass on the right number and year, the summer that a new variety is listed for, and that only the grower's own edit moves the number to keep.
- Which date it is in the Netherlands.
- Accounts, the list of People, invitations and their withdrawal, and the rest of the mail, including how long it's tried.
- That a grower can't order, and that a collector can't tell who else is in the line or how they answered.
- That the other fair requests go through.

The scenes cover stale screens, races, lost replies and restarts. src/plain_model.tests compares the server with a plain model over generated years, with offers, lapses, late acceptances and each order's likely year. src/growth.tests compares the growth figures with beds that really double, however they're counted. src/calendar.tests checks every Dutch midnight from 2026 to 2060. src/line.tests checks that canceled and declined orders don't slow ordering or the catalog. Two searches in src/access.tests look for a request that makes the server panic, and with `--thorough` they get every route that writes to save a change.

## The page's parts

It uses Stet's look, icons, avatars, data tables, dialogs, menus and toasts. Stet has no part for charts, so the forecast's is drawn here. There's no use of uploads, since each variety is drawn from its group and its colors in place of a photo.

## Putting it online
Stet's pages are experimental.

For a hosting service, run `stet release --verify --target x86_64-linux-gnu` and then `stet deploy docker`, which adds a Dockerfile and out/backup. Ship everything in out/, and give it these settings. `stet doc DEPLOY BACKUPS` has the rest.
- HOST=0.0.0.0 serves other machines, and PORT is 8080 by default. HOSTS lists the names that people call it by, separated by commas, such as notes.example.com or a router's nas.lan or nas.fritz.box. The server refuses any other, apart from an address or a local name such as localhost.
- STET_BEHIND_PROXY=https says that a proxy in front of it handles TLS. With no proxy, as on a local network, set it to `none`. Passwords and cookies then travel unencrypted.
- DATA is the folder that it saves in, which has to be on a disk that lasts. After the first start, set DATA_THERE=1, so that it won't start empty if that disk is missing. Back it up with `out/backup --from FOLDER --to NEW_FOLDER`, and never with cp.
- ADMIN_EMAIL and ADMIN_PASSWORD add a grower. Use an address that's yours, since its mail can reset the password. If no grower can sign in, a new address adds another.
- SMTP is the mail relay's HOST:PORT, and SMTP_LOGIN is user:password@HOST if it needs a login. MAIL_FROM is the sender's address, and SITE_URL is where a mail's links lead.
