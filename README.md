# Albums & Copies

This is a web app in which one photographer's studio takes orders for wedding albums. The couple orders the main album. Their relatives order cheaper copies of its design, and each names the most that they'd pay, which is their *limit*.

When the couple adds pages, every copy is repriced. A copy is *cleared* while its price is within its limit and its size has the album's shape. Otherwise it's *on hold*, and its buyer is asked by email what they'd like to do. The photographer reviews the order, and sends the album and its cleared copies to print together. That closes the order, and gives them a sheet to take to their lab.

The app also keeps a bill for the couple and for each relative, which says what they've paid and where their books go. It moves no money, and doesn't contact the lab. NOTES.md has its rules.

## An example, from starting the server to the lab's sheet
You need Stet, and Node 22.15 or later. You'll play four people in one browser, so press "Sign out" each time that you become someone else. Start the server from this folder:

    ADMIN_EMAIL=you@example.com ADMIN_PASSWORD=a-long-password stet run --watch

It saves its data in the folder data/, and prints each email in the terminal in place of sending it.

1. **Set up the studio.** Open http://127.0.0.1:8081, and sign in with that address and password. Go to Prices, and press "Add a typical price list". Go to Weddings, press "Add a wedding", and add "Ann & Bo", on any day. The wedding's screen has one link for the couple and one for their relatives. Keep a copy of both.
2. **Order the album as Ann.** Open the couple's link, and press "Create an account". Enter ann@example.com, the name Ann and the password a-long-password, and press "Join". Enter the code that the terminal prints under "Your code to join", press "Join" again, and then "Open our album". Pick Classic, leave the cover as Oat linen, and enter 40 pages. That's 40 pages at $18.00 and a cover at $40.00, or **$760.00**. Press "Order this album".
3. **Order a copy as Cy.** Open the relatives' link, join in the same way as Cy, at cy@example.com, and press "See the album". A Keepsake in Oat linen is already selected, at $4.50 a page, or **$220.00** with its cover. Enter 300 as "The most I'd pay", and press "Order my copy".
4. **Order the same copy as Di,** at di@example.com, but enter 220 as the most that she'd pay. Both copies are now cleared.
5. **Add pages as Ann.** Sign in, open the album, change it to 44 pages, and press "Save changes". It now costs **$832.00**, and each copy costs **$238.00**. That's within Cy's limit, but it puts Di's copy on hold. Ann is shown nothing of that.
6. **Try to send the order as the photographer.** Sign in as you@example.com, and open Ann & Bo. Di's copy is listed under "On hold", with "Not asked yet". Press "Mark as reviewed", "Send to print" and "Send". The answer is "Nothing was sent. On hold, and not asked yet: Di (di@example.com)."
7. **Wait for Di's email.** Ten minutes after Ann's change, the terminal prints "Your album copy is on hold". Di could now sign in and press "Accept $238.00" to keep her copy, but in this example she doesn't.
8. **Send the order.** Press "Send to print" and "Send" again, and then "Print this sheet". Di's copy has been left out, and the lab's sheet has these two books, for a total of **$1,070.00**:

| For | Size | Cover | Books | Price |
|-|-|-|-|-|
| Main album | Classic, 10 × 10 in | Oat linen | 1 | $832.00 |
| Cy | Keepsake, 6 × 6 in | Oat linen | 1 | $238.00 |

## Running a studio
Set your own sizes, covers and "How to pay" on the Prices screen. For each wedding, send the couple their link, and they'll pass the family's on.

Each wedding's screen lists its bills. Open one to record a payment or a refund, which is called an *entry*, or to see what to pack. That's also where you mark its books as collected or mailed, which is called a *handover*. The *history*, under "What has happened" at the foot of a wedding's screens, has the ten newest of its album changes, printing, entries and handovers. A customer's has only their own bill's, without your notes.

Owners give out roles on the People screen, and can demote or disable each other. Photographers can invite and disable customers.

## Limits of the app
- A send waits up to 24 hours for everyone on hold to be asked. The studio's own mail outage counts toward those, and "asked" only means emailed.
- Two people of one name read alike in the history, and a direction character in a name can reverse its line.
- Relatives are offered the couple's cover as it was ordered, in place of an edited one.
- Someone who is removed isn't emailed, and an address that they gave for the couple stays.
- A reload can't always put unsaved entries back, as after one cover is picked and then another. The form then shows what's saved, and a notice quotes any text that was typed. After both a size and a cover are picked, only the first may come back, and the next press is then stopped once, as if the price list had changed.

Photographers are trusted not to hunt for limits. They're never shown one, but they see holds and have the couple's link. So one who followed it under a second account could narrow a limit down by trying page counts.

## What's proved and what's only tested
Each topic below sorts its rules by how sure you can be of them.
- **Proved of every change** means that `stet prove` shows that no request or background job can break the rule. The server also checks it before it saves anything. These rules are listed in `State.rules`, in src/state.stet.
- **Proved of today's code** means that the rule holds for every input to the functions that exist now. A request that's added later isn't covered.
- **Checked as it saves** means that the server refuses any change that would break the rule, but there's no proof that none tries to.
- **Only tested** means that the rule held in the cases that were tried.

The proofs are about what the server saves and answers. All that a screen or a printout shows is only tested, and so is that a good request is accepted. The proofs also trust Stet's store and sign-in, and say nothing of data that another release saved.

Run the proofs with `stet prove` and the tests with `stet test`. Add `--scripts` to the tests to open the built server in Chromium too. Besides their written cases, the tests play generated stories against both the server and a plain model of a wedding (src/model.tests), and compare the orders, prices, emails, bills and history.

### Albums and copies
Proved of every change:
- Only the couple changes their album, and only its buyer orders a copy or sets its limit. The studio can also cancel a copy. A change to the album can lower a copy's prices, but leaves it the same books.

Proved of today's code:
- A copy is cleared exactly when it has the album's shape and is within its limit.
- Fewer pages, a new cover or title, or another size of the same shape never puts a copy on hold.
- Saving an album stores the pages and title that the couple chose, and the size, cover and prices that their page says it showed.
- Saving a copy does the same for its size, cover, prices, number and limit, and is refused unless the copy is then cleared.
- Accepting a new price never lowers a limit, and raises it no further than the price that its buyer saw. It's refused unless that clears the copy.
- A copy isn't changed or canceled from a screen that shows another size, cover, number or limit.

Checked as it saves:
- Each copy has a limit, and a buyer who is a relative. This is also checked of the data that a new release starts with.

### Prices
Proved of every change:
- Only the studio changes the price list or "How to pay".
- A copy in the album's size pays no more a page than the price for copies that was saved with the album. One in the album's cover pays no more for that cover than the couple does. With both, it costs less than the album, book for book.
- An album or a copy that keeps its size or cover keeps its prices, unless the rule above lowers a copy's. So a lowered price stays lowered. The one exception is a copy that moves to another shape, in a size that the studio has reshaped.

Proved of today's code:
- A buyer is still offered their own cover, and their own size while it fits, whatever the price list says now.

Only tested:
- A newly chosen size or cover gets the right price, including today's if that's lower than the couple's.
- A copy's prices are lowered no further than they have to be.

### Asking a buyer whose copy is on hold
Proved of every change:
- No copy is left out of a print order unless its buyer is on record as asked, or 24 hours have passed, whether or not an email went.
- A new page count or shape, or a withdrawal, erases the record of who has been asked, and starts the 24 hours again.
- No person can put a buyer on record as asked, and neither that record nor the 24 hours can be backdated.

Proved of today's code:
- When the server looks at a copy, it finds that an email is needed exactly if the copy is on hold and none has been queued for that hold.
- That email is only written if the copy is still on hold.
- An email only counts as sent if the mail relay took it, and one that wasn't sent puts nobody on record as asked.

Only tested:
- An email that's needed is queued, and an email about an earlier hold doesn't count for a later one.
- A refused send names the right people.
- Every email, whether about a hold, printing or mailing, goes at the right time, to the right people and with the right words. That includes across a restart, and while the relay is down or refuses it. One can arrive twice if the server stops just as the relay takes it.

### Reviewing and printing
Proved of every change:
- A print order has the couple's main album as it stands. Each copy in it is what its buyer ordered, has the album's shape, and costs no more than their limit.
- A review and a print order list every cleared copy once, and no other.
- Only a photographer sends an order, only as it was reviewed, and only if the album hasn't changed since, even if it was changed back. After that, no order for that wedding changes.

Proved of today's code:
- A review or a send stores just the order that the photographer's page says it showed.
- The lines that are made for the lab from an order have its main album and each of its copies once, with their numbers and prices.

Only tested:
- The lab's sheet is made from the print order, names the right sizes, covers and colors, and leaves off what the lab shouldn't see.
- The printout fits Letter and A4 with the longest names. That's measured in Chromium, at each paper's width.

### Bills and handovers
Proved of every change:
- No entry is ever lost or changed. Only a photographer adds one, with the time and their own account on it, and no change takes a bill's refunds over its payments.
- Books are handed over only by a photographer, only if they're in the print order, and only while payments less refunds cover their price there. They're mailed only if the bill has an address. After that, neither the handover nor the delivery changes.
- Only a bill's own people choose its delivery.
- A relative who has money paid isn't removed, and doesn't join the couple.

Proved of today's code:
- What's paid is payments less refunds. Before printing, nothing is due. After it, what's due or to refund is the difference between what's paid and the charge.
- Recording adds just the entry that was typed, and only if the screen had as many entries as the bill.
- Recording an entry or choosing a delivery changes nothing but bills, so it changes no limit, hold or review.
- Books are mailed only to the address that the photographer's page says it showed.

Only tested:
- Each balance is worked out from that bill's own charge and payments, and from whether its wedding has been printed.
- A bill names the right books to pack, and the list of weddings has the right totals.

### The history
Proved of today's code:
- Each line comes from that wedding's saved records, with the same time, and none appears twice.
- The history only reads bills, so a line that drops off takes nothing from one.

Only tested:
- The lines are the ten newest, and have the right order and words, even when times are equal or the clock was set back.

### Keeping limits secret
These proofs make a call twice, with one buyer's limit changed in between, and show that both end the same way (src/secrecy.stet). They compare refusals too. Neither they nor the tests cover how long a call takes, and the proofs don't cover one that crashes.

Proved of today's code:
- Someone else's limit, whether they've been asked, and which copies were reviewed or printed make no difference to the couple's screen, to the answer when they save their album, to a relative's copy or to anyone's history. The same goes for a customer's bill and first screen, apart from their own price in the print order.
- A photographer's order sheet, list of weddings, review and send are the same for any two limits that clear or hold a copy alike, given the same record of who has been asked. The guest list and the bills are the same for any two at all.

Only tested:
- No other call gives a limit away to the couple, another relative, a visitor or a photographer. A wedding is played with two different limits, and every reply is compared.
- A limit is in no email, and isn't in the log.

### Keeping bills private
These proofs work in the same way, with one bill changed (src/bill_secrecy.stet).

Proved of today's code:
- Someone else's bill, with its entries, delivery and handover, makes no difference to a customer's order screen, bill, history or first screen, to the answer when they choose a delivery, or to the words of an email about their order.
- The entries on a customer's bill have none of the photographer's notes, and no note makes a difference to their history.

Only tested:
- No other call gives away someone else's bill or delivery. A wedding is played with and without one relative's payment, address and mailing, and the replies to other customers and to a visitor are compared.
- A note is in no email, and isn't in the log.

### Who may do what
Proved of every change:
- A couple is two people at most, and a wedding that has an order or an entry isn't deleted.

Proved of today's code:
- Only the couple can open their album's screen, and only a relative can open a copy's.
- Nobody joins without one of the wedding's links, or becomes the couple by the family's.
- A photographer isn't given a wedding to work on if their account is one of its couple.

Checked as it saves:
- Nobody reviews or sends their own wedding, or makes its entries or handovers. Only the studio sets someone else's name.

Only tested:
- Only the right people can read a wedding's history or the studio's screens, and only the studio is sent anyone's email address.
- Accounts work, and a link that has been replaced stops working.

### The forms
Only tested:
- A form says "Not saved yet." exactly while it differs from what's saved, and the couple can't finish over that. The page alone refuses it, since the server doesn't know what has been typed.
- An order is stopped once if its size or cover was edited after it was picked, and not for an edit to any other. The server's comparison is proved, but not that the page sends it what was picked.
- The couple's form is right about who will be held or asked, and no screen names a cover without its color.

### Running the server
Only tested:
- People who act at the same moment get consistent answers.
- Customers can't make the saved data grow by repeating their changes.
- A wedding from an earlier release gets its price cuts, is asked afresh, and gets any emails about printing that it was still owed (src/older_weddings.stet). Starting the server on such a release's data was only tried by hand.

## Reading the code
Start at share/orders.stet, which has the prices and says when a copy is cleared, and share/bills.stet, which says what a bill comes to. Then read src/state.stet for the saved data and its rules, and src/access.stet for who may see what. Most other files in src/ export what the screens in site/src/ call. Of those that don't, statements.stet and payers.stet set a bill beside its order, asking.stet says who has been asked, notices.stet sends the customers' emails, and emails.stet words them. AGENTS.md says how to work on the code.

The page uses Stet's look, data table, dialogs, menus, toasts, icons and avatars. Sizes and covers are picked with radio buttons, since there are few and each needs its picture. A bill's entries are a plain list, like a wedding's history. After changing a saved type, run `stet accept`.

## Putting it online
Stet's pages are experimental, and `stet doc KNOWN.pages` lists their known bugs.

For a hosting service, run `stet release --verify --target x86_64-linux-gnu` and then `stet deploy docker`, which adds a Dockerfile and out/backup. Ship everything in out/, and give it these settings. `stet doc DEPLOY BACKUPS` has the rest.
- HOST=0.0.0.0 serves other machines, and PORT is 8080 by default. HOSTS lists the names that people call it by, separated by commas, such as notes.example.com or a router's nas.lan or nas.fritz.box. The server refuses any other, apart from an address or a local name such as localhost.
- STET_BEHIND_PROXY=https says that a proxy in front of it handles TLS. With no proxy, as on a local network, set it to `none`. Passwords and cookies then travel unencrypted.
- DATA is the folder that it saves in, which has to be on a disk that lasts. After the first start, set DATA_THERE=1, so that it won't start empty if that disk is missing. Back it up with `out/backup --from FOLDER --to NEW_FOLDER`, and never with cp.
- ADMIN_EMAIL and ADMIN_PASSWORD add an admin. Use an address that's yours, since its mail can reset the password. If no admin can sign in, a new address adds another.
- SMTP is the mail relay's HOST:PORT, and SMTP_LOGIN is user:password@HOST if it needs a login. MAIL_FROM is the sender's address, and SITE_URL is where a mail's links lead.
