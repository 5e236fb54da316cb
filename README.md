# Albums & Copies

Wedding album orders for one photographer's studio. The couple orders the main album, and relatives order cheaper copies of its design, each naming the most they'd pay. As pages are added, every copy is repriced, and only someone whose limit is passed, or whose size no longer fits the design, is asked again. The photographer reviews the order, and sends the album and its cleared copies to print together. NOTES.md has the rules.

## Starting it
    ADMIN_EMAIL=you@example.com ADMIN_PASSWORD=a-long-password stet run --watch

Open http://127.0.0.1:8081 and sign in with those. Set your prices, add a wedding, and send its couple their link. They pass the family link on. `stet run` prints each email in place of sending it, including the code that a newcomer needs. It needs Node 22.15 or later.

Owners give out roles on the People screen, and can demote or disable each other. Photographers can invite and disable customers.

## What's proved
`stet prove` shows these for every mutation and job, and the server also checks them as it saves (`State.rules`):
- A print order has the couple's main album as it stands. Each copy in it is what its buyer ordered, fits the album's shape, and costs no more than their limit.
- Only a photographer sends an order, only as it was reviewed, and only if the album hasn't changed since, even if it was changed back. After that, no order for that wedding changes.
- Only the couple changes their album, only its buyer orders a copy or sets its limit, and only the studio changes the price list. The studio can also cancel a copy.

It shows these of the functions that work them out:
- The order that's offered for review leaves out no cleared copy.
- A copy costs less than a main album would in the same size and cover, at the same prices. It's cleared exactly when it fits the album's shape and is within its limit.
- Fewer pages, a new cover or title, or another size of the same shape never puts a copy on hold.
- Changing someone else's limit makes no difference to the queries for the couple's screen, a relative's screen or the first screen's albums, or to the answer that the couple gets when they save their album (src/secrecy.stet).

## What's only tested
- That no other call gives a limit away, and that the couple can't tell which copies were held or left out. A test plays a wedding with two different limits, and compares every reply. Timing isn't covered.
- That a good order is accepted, that no copy is listed twice, and that an order keeps its prices. Generated stories are also compared with a plain model.
- Who may read a wedding, the links, the emails, and all that the page shows. That a couple is at most two people is checked on every save.

Run the tests with `stet test`, and add `--scripts` to open the built server in Chromium too.

## Reading the code
Start at share/orders.stet, which has the prices and says when a copy is cleared. Then read src/state.stet for the saved data and its rules, and src/access.stet for who may see what. The other files in src/ export what the screens in site/src/ call.

The page uses Stet's look, data table, dialogs, menus, toasts, icons and avatars. Sizes and covers are picked with radio buttons, since there are few and each needs its picture. After changing a saved type, run `stet accept`.

## Putting it online
Stet's pages are experimental, and `stet doc KNOWN.pages` lists their known bugs.

For a hosting service, run `stet release --verify --target x86_64-linux-gnu` and then `stet deploy docker`, which adds a Dockerfile and out/backup. Ship everything in out/, and give it these settings. `stet doc DEPLOY BACKUPS` has the rest.
- HOST=0.0.0.0 serves other machines, and PORT is 8080 by default. HOSTS lists the names that people call it by, separated by commas, such as notes.example.com or a router's nas.lan or nas.fritz.box. The server refuses any other, apart from an address or a local name such as localhost.
- STET_BEHIND_PROXY=https says that a proxy in front of it handles TLS. With no proxy, as on a local network, set it to `none`. Passwords and cookies then travel unencrypted.
- DATA is the folder that it saves in, which has to be on a disk that lasts. After the first start, set DATA_THERE=1, so that it won't start empty if that disk is missing. Back it up with `out/backup --from FOLDER --to NEW_FOLDER`, and never with cp.
- ADMIN_EMAIL and ADMIN_PASSWORD add an admin. Use an address that's yours, since its mail can reset the password. If no admin can sign in, a new address adds another.
- SMTP is the mail relay's HOST:PORT, and SMTP_LOGIN is user:password@HOST if it needs a login. MAIL_FROM is the sender's address, and SITE_URL is where a mail's links lead.
