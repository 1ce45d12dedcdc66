# Tulips Worth Waiting For

This is a hobby grower's waiting list for rare tulips. She lists each variety with the bulbs she has, the number that she must keep and how much they multiply. Collectors order a few bulbs, and see the summer when they're likely to get them. After digging, she enters the real count, confirms the orders that she can fill, in the order they came, and posts the parcels.

## Try a summer

You need Stet, and Node 22.15 or later. Run this in the project's folder:

    ADMIN_EMAIL=grower@example.com ADMIN_PASSWORD=tulips-in-the-shed stet run --watch

That adds the grower's account, saves everything in the folder data/, and prints each mail instead of sending it. These steps work on any day of the year.

1. **Sign in as the grower.** Open http://127.0.0.1:8081, and use the address and the password above.
2. **List a variety.** Press "List a variety", and name it Absalon. Say that you have 21 bulbs, that 12 are to keep and that they multiply by 1.35. Choose "Already dug and counted this year", and press "List it".
3. **Join as a collector.** Open the same address in a private window, and press "Create an account". Enter ann@example.com, the name Ann and the password worth-the-wait, and press "Join". Enter the code that's printed in the terminal, and press "Join" again.
4. **Order as Ann.** Open Absalon and choose 5 bulbs, for which the likely year is this one. Press "Join the line". Under My orders, follow "Add your postal address", and save one.
5. **Confirm as the grower.** Digging shows "9 bulbs to spare". Press "Confirm", and then "Set them aside". Ann is mailed, and her order says "Being packed".
6. **Post the parcel.** Parcels shows Ann's address and "5 × Absalon". Press "Mark as posted", and then "It's posted". Absalon now has 16 bulbs, which "Mark as planted" under Digging puts back in the ground.

In later summers, the grower begins by entering each variety's count under Digging. She can then press "Make offers" to learn who still wants their bulbs. A collector accepts, or sits the summer out and keeps their place. One who missed the last day can accept late, while there are bulbs to spare. Under People, a grower can invite other growers, and demote or disable them.

[NOTES.md](NOTES.md) has the rest of the rules, and [AGENTS.md](AGENTS.md) says where to start in the code.

## Limits

**Counts**
- A count can't be corrected while a replanted bed's number differs from this year's count less its handovers. Edit the number instead, or put it back first. Undoing the count still works, and loses that edit.
- Correcting a planted bed's count lifts it, with no warning.
- Only planting asks before it withdraws offers. Correcting or undoing a count, or keeping more, withdraws them at once.

**Orders and parcels**
- An order that doesn't fit gets no offer, so it can't sit out, and the smaller ones behind it have to wait.
- A confirmed order is *held*, and can't be posted, if its bulbs turn out to be needed for the number to keep. Its collector still sees "Being packed". While its bed is planted, it can't be taken back, and can't be declined before New Year.
- The app can't know whether she planted the bulbs of an order that's held only for a loss after planting. Editing the number back up releases that order, and so does New Year. If she digs its bulbs up to post them, she has to lower the number herself.
- All of a parcel that isn't held is marked as posted at once, with no warning if its address has changed or is missing.
- "Posted in" gives the harvest's year, even if the parcel went later.

**Offers and mail**
- An offer lapses whether or not its mail arrived. That mail is given up once the offer is answered, lapses or ends, but one that the relay has taken can't be called back.
- Any other mail about an order is tried about every ten minutes, whether the relay is down or refuses it. It's given up if it still fails after 31 days, and only the log says so. The app can't see a bounce that comes after the relay has taken the mail.
- A late acceptance is refused if its bulbs have gone, or are on offer to others. The refusal doesn't say which, but a collector who adds up the line can work out that a later order has an offer.
- A late acceptance doesn't save other offers' lapses, so setting the clock back can reopen one without its bulbs. Confirming still never goes below the number to keep, and "Make offers" withdraws it.

**People**
- Ordering and canceling have no quota, and every order is kept, so one account can keep adding to the server's memory and disk. The remedy is to disable it under People.
- A disabled collector's orders aren't marked. They stay in the line until the grower declines them.
- An expired invitation keeps its address from joining, until a grower withdraws it or sends it again.

## What's proved, and what's only tested

    stet prove --thorough
    stet test --thorough --scripts

The proofs assume that Stet's store works as documented, and say nothing of a call that panics. They go by the server's clock, so setting it back can reopen an offer that had lapsed. These are the main ones, and `stet prove --list-claims` lists them all.

**These are proved for every change that the server can save,** and checked again as it's saved.
- An order is only confirmed from this year's real count, and only if that leaves the number to keep. Its bulbs come off the count, and correcting the count never brings them back.
- An order is never marked as posted unless its own harvest, less that year's handovers, leaves the present number to keep. Until its year ends, the bed has to have that number too.
- A new order comes after every earlier one. No order is confirmed while an earlier one for that variety is waiting, unless that one sits out this year.
- An order never grows, changes hands or is erased. Nobody comes to be waiting for more than ten bulbs of a variety.
- An order only starts sitting out if it has an offer, and its collector says so or the last day goes by. It can't be confirmed while its offer is unanswered.
- Only its collector places, reduces or cancels an order, answers its offer, or changes their address. Only a grower changes a variety, or makes any other decision about an order.

**These are proved of the functions that decide.**
- The forecast rounds down every year, and multiplies only what was replanted. An order's year is the first of its 30 summers that fills it without going below the number to keep. The server works out its years from the bed as it stands and the whole line.
- The catalog and Digging have every variety, a collector's list has each of their orders, and every confirmed order is in its collector's parcel.
- A saved address is only read for its owner, or for a grower who has a parcel for them.
- An offer's letter is written just when the offer is unanswered and its last day hasn't gone by.
- A bed that's below the number to keep isn't marked as planted while one of this year's orders for it is still to be posted.
- From a screen that's up to date, an order within the ten for an open variety is saved, and a collector who has an address can accept their offer. The first order that isn't sitting out can be confirmed, if its bulbs can be spared and it has no unanswered offer. These rest on two things that are only tested: that the next check doesn't wrongly stop them, and that a collector's saved address is found.

**One rule is checked before each change is saved, but isn't proved.** The lifted spare bulbs can fill every offer, along with each earlier order that isn't sitting out. If setting the clock back has already ended that, the variety's changes are let through until it holds again.

**These are only tested,** as is anything else that has no claim.
- All that the page shows or works out for itself is only tested. So are the year that's shown before sitting out, and which orders the packing list holds back.
- So is the code that feeds the proved functions: the date in the Netherlands, the numbers that a request to count passes on, and that a count, an undo, planting and keeping more each withdraw offers.
- So are accounts, invitations and the rest of the mail, including how long it's tried.
- Only tests show that a list has nothing extra, that each parcel carries its own collector's address, that a grower can't order, and that a collector can't tell who else is in the line or how they answered.

The tests run the real page and server through stale screens, races, lost replies and restarts. src/plain_model.tests compares the server with a plain model over generated years, and src/readme.tests follows the steps above on days all round the year.

## The page's parts

It uses Stet's look, icons, avatars, data tables, dialogs, menus and toasts. Stet has no part for charts, so the forecast's is drawn here. There's no use of uploads, since each variety is drawn from its group and its colors in place of a photo.

## Putting it online
Stet's pages are experimental.

For a hosting service, run `stet release --verify --target x86_64-linux-gnu` and then `stet deploy docker`, which adds a Dockerfile and out/backup. Ship everything in out/, and give it these settings. `stet doc DEPLOY BACKUPS` has the rest.
- HOST=0.0.0.0 serves other machines, and PORT is 8080 by default. HOSTS lists the names that people call it by, separated by commas, such as notes.example.com or a router's nas.lan or nas.fritz.box. The server refuses any other, apart from an address or a local name such as localhost.
- STET_BEHIND_PROXY=https says that a proxy in front of it handles TLS. With no proxy, as on a local network, set it to `none`. Passwords and cookies then travel unencrypted.
- DATA is the folder that it saves in, which has to be on a disk that lasts. After the first start, set DATA_THERE=1, so that it won't start empty if that disk is missing. Back it up with `out/backup --from FOLDER --to NEW_FOLDER`, and never with cp.
- ADMIN_EMAIL and ADMIN_PASSWORD add a grower. Use an address that's yours, since its mail can reset the password. If no grower can sign in, a new address adds another.
- SMTP is the mail relay's HOST:PORT, and SMTP_LOGIN is user:password@HOST if it needs a login. MAIL_FROM is the sender's address, and SITE_URL is where a mail's links lead.

## Upgrading from an earlier release
- Take a backup first. Earlier releases can't read the varieties that this one saves, so going back needs one.
- Mail that an earlier release gave up isn't sent again.
- Invitations are only withdrawn at the moment that a grower is disabled or demoted. If one was removed under an earlier release, withdraw the open invitations to be a grower under People.
- A variety's first count keeps its growth figure if an earlier release saved it, even if it came a summer late.
- The proofs are about changes, and don't mend what the first release saved. That could leave a collector waiting for more than ten, or last year's lifted bed with an edited number.
