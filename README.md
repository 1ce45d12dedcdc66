# Tulips Worth Waiting For

A hobby grower's waiting list for rare tulips. She lists each variety with the bulbs she has, the number to keep and how much they multiply. Collectors order a few bulbs, and see the summer when they're likely to get them. After digging, she enters the real count, confirms what she can send and posts the parcels.

    ADMIN_EMAIL=you@example.com ADMIN_PASSWORD=… stet run --watch

That adds the grower's account and serves the app at http://127.0.0.1:8081. It needs Node 22.15 or later. Collectors join with a code that's mailed to them, and `stet run` prints the mail. A grower can make other growers, and any of them can demote or disable the rest.

[NOTES.md](NOTES.md) has the rules and the open questions. To read the code, start with share/forecast.stet, which works out the years, src/rules.stet, which every saved change has to pass, and src/access.stet, which says who may see what. The screens are in site/src/.

## What's proved, and what's only tested

    stet prove --thorough
    stet test --thorough --scripts

These are proved for every change that the server can save, and are checked again before each is saved:
- No handover takes a variety below the number to keep, and this year's parcels can't be marked as posted while it's below that.
- A confirmed order's bulbs come off this year's count, and go back on if it's taken back or declined.
- No order is confirmed while an earlier one for that variety is waiting.
- A new order comes after every earlier one. An order never grows, changes hands or is erased, and one that's posted, canceled or declined stays so.
- Only its collector places, reduces or cancels an order, or changes their address. Only a grower changes a variety, or makes any other decision about an order.

These are proved of the functions that decide:
- A forecast rounds down every year, and multiplies only what was replanted. Each summer fills as many orders as fit, from the front, without going below the number to keep. Nobody is given an earlier year than someone ahead of them. That each screen passes it the right bed and line is only tested.
- A saved address is only read for its owner, or for a grower who has a parcel for them.

The proofs assume that Stet's store works as documented. Everything else is only tested. That includes all that the page shows, which date it is in the Netherlands, what a count or its correction does, the limit of ten bulbs, the mail, that a collector can't tell who else is in the line, and that fair requests succeed. The tests cover stale screens, races, lost replies, restarts and the passing of years.

## The page's parts

It uses Stet's look, icons, avatars, data tables, dialogs, menus and toasts. Stet has no part for charts, so the forecast's is drawn here. There's no use of uploads, since each variety is drawn from its group and its colors in place of a photo.

## Putting it online
Stet's pages are experimental.

For a hosting service, run `stet release --verify --target x86_64-linux-gnu` and then `stet deploy docker`, which adds a Dockerfile and out/backup. Ship everything in out/, and give it these settings. `stet doc DEPLOY BACKUPS` has the rest.
- HOST=0.0.0.0 serves other machines, and PORT is 8080 by default. HOSTS lists the names that people call it by, separated by commas, such as notes.example.com or a router's nas.lan or nas.fritz.box. The server refuses any other, apart from an address or a local name such as localhost.
- STET_BEHIND_PROXY=https says that a proxy in front of it handles TLS. With no proxy, as on a local network, set it to `none`. Passwords and cookies then travel unencrypted.
- DATA is the folder that it saves in, which has to be on a disk that lasts. After the first start, set DATA_THERE=1, so that it won't start empty if that disk is missing. Back it up with `out/backup --from FOLDER --to NEW_FOLDER`, and never with cp.
- ADMIN_EMAIL and ADMIN_PASSWORD add a grower. Use an address that's yours, since its mail can reset the password. If no grower can sign in, a new address adds another.
- SMTP is the mail relay's HOST:PORT, and SMTP_LOGIN is user:password@HOST if it needs a login. MAIL_FROM is the sender's address, and SITE_URL is where a mail's links lead.
