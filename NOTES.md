# Notes

## Rules that always hold
### Printing
1. A wedding goes to print once, with its main album and every copy that's cleared. After that, nobody can change its orders, or order another copy.
2. A copy never goes to print without its main album, above its buyer's limit, or in a shape that the design doesn't fit.
3. A print order is refused if the album changed after the photographer reviewed it, even if it was changed back, or if its cleared copies differ from those reviewed.
4. No held copy is left out of a print order unless its buyer was asked, or couldn't be reached for 24 hours. A buyer has been asked once the relay has taken the email about their hold.
5. The lab's printout gives every book's size, cover, color and number. Every column fits on Letter and A4, and no name is shortened or refused for that.

### Copies
6. A copy in the album's size and cover costs less, book for book, than the couple pays for the album. While it has the album's size, it pays no more a page than copies were listed at when the couple chose that size. While it has the album's cover, it pays no more for that than they do.
7. Every copy is priced at the album's page count of the moment. It's on hold, and its buyer is asked again, only if that price passes their limit, or the album changes to a shape that the copy doesn't have. It clears by itself if the price comes back down.
8. Only its buyer can order or change a copy, or set its limit. An album or a copy keeps the prices of its size and cover from when they were chosen, even if the price list changes or drops them. Rule 6 may lower a copy's prices, for good, and changes nothing else.
9. A limit is its buyer's secret. Neither the couple nor another relative can see it, or work it out from anything that the app shows them. So they're shown no hold, nor whether someone has been asked, since the couple could find a limit by trying page counts until a hold appeared. A photographer is shown only whether the copy is cleared and its buyer asked.

### Bills and the history
10. No books are handed over while anything is due on their bill, or if they weren't printed. A handover is for good, and so is the delivery choice that it found.
11. No entry is ever lost or changed. A wedding with any entry or order can't be deleted, and a line that drops off the history takes nothing from a bill.
12. No bill is refunded more than it has paid. While a relative has money paid, they can't be removed, or become one of the couple.
13. The couple and relatives learn nothing about anyone else's bill or delivery, and are never sent an entry's note.
14. Each line in the history is something that really happened in that wedding, and appears once.

### Forms
15. While any field of an album, copy or delivery form differs from what's saved, that form says "Not saved yet." and offers "Undo changes". The form for a first order does neither, but one for a first delivery does both.
16. Nobody orders a size or a cover that the studio edited after it was picked or preselected, without being told first. Their next press saves nothing and says "The price list has changed.", with what it is now and its price, and a second press saves. That holds after a reload that puts their entries back, and for either of a size's two prices. Nobody is stopped by an edit to another entry, by one from before they picked it, by one that has been undone, or for a size or a cover that their order keeps.

### Who may see and do what
| Who | Sees | Does |
|-|-|-|
| An owner (admin) | What a photographer sees | What a photographer does, and gives out roles |
| A photographer (staff) | Every wedding, with each person's email address, and each copy's price and whether it's cleared, but no limit. Every bill, with its entries and delivery | Keeps the price list and "How to pay", adds weddings, removes people from them, reviews and sends to print, records payments and refunds, and hands books over |
| The couple (two accounts at most) | Their album and its price, and the names of those who have asked for a copy. The bill that they share, and "How to pay" | Order, change or withdraw the main album, choose its delivery, and share the family link |
| A relative | The album's design, and their own copy, limit and bill, and "How to pay" | Orders, changes or cancels their own copy, and chooses its delivery |
| Anyone else who is signed in | The price list | Follows a link that they've been sent |

A photographer whose account is one of a wedding's couple is only the couple there. One who is a relative is still a photographer there, and sees every bill. The couple and relatives see nobody's email address.

## Other rules
These are the ones that SPEC.md and README.md don't give.

### Sizes, covers and prices
- Nobody is emailed when rule 6 lowers their copy's price.
- A size that the studio has given another shape counts as a new one for a copy that no longer fits. Its form then shows that as unsaved, and its first press is stopped.
- A relative who newly picks the couple's size or cover pays the lower of today's price and the one that it had when the couple chose it. If it's listed twice, today's is the lower of those.
- Two sizes are the same if their names and inches are, and two covers if their names and colors are. Names have to match letter for letter.
- Wherever a cover is offered or named, its color follows in parentheses, as in "Linen (Navy)", unless its name's first word is that color, whatever its capitals. Only a space ends a word, so "Navy-blue silk" is given its color.
- Each size has a lower price per page for copies, and a cover is listed at one price for both. A copy in a larger size or a dearer cover may cost more than the album. Prices are in US dollars, and sizes in inches.

### Ordering
- An album has an even number of pages, from 10 to 200.
- A relative may order up to 10 of one copy. Their limit covers the whole order, and a price that equals it is cleared.
- As with a copy, any other change or cancel from a screen that's out of date is refused.
- No edit to the price list moves a form's selection. If what's selected is removed, or no longer fits the album's shape, they have to choose another.
- If the couple withdraws the album, the copies wait for a new one, and nobody is asked anything.
- The couple can say that they've finished. That tells the photographer, who doesn't have to wait for it. Any change to the album takes it back. While the album's form has unsaved changes, it's refused with "Save or undo your changes first."
- Before the couple saves a new cover, a size of the same shape or fewer pages, their form says "Saving puts no copy on hold." With fewer pages it adds "Anyone already on hold may be asked again.", whether or not anyone is.

### Asking and emails
- Whoever is on hold once the album has been left alone for ten minutes gets one email, with today's price or shape. A new page count or shape, or a withdrawal, has them asked afresh, even if the change is undone. A new title, cover or size of the same shape brings no new email, though it starts those ten minutes again.
- Rule 4's 24 hours also start again when a withdrawn album is ordered again. How long to wait for an answer is up to the photographer, and an email going out doesn't outdate a review.
- Beside each held copy, the order sheet says when its buyer was asked, or "Not asked yet", or after those 24 hours, "Couldn't be reached".
- Each buyer, and each of the couple, is also emailed once when the wedding goes to print. That email has their balance as it is when the email goes, and "How to pay" if money is due. If their books were printed and are still to be handed over, it asks for any missing delivery choice. A relative who canceled gets none, even if they have money to be refunded.
- Mailing a bill's books sends each of its people one email, with any tracking number. Collecting sends none.
- If the relay is down or refuses one of those emails, it's tried again at least every ten minutes, for as long as it's still true. One about the couple's bill isn't sent to someone who has been removed from the couple meanwhile.

### Weddings and their people
- Photographers can't join a wedding by either of its links, and they can replace both.
- Removing a relative from a wedding cancels their copy, but disabling their account doesn't.
- When a wedding is deleted, its delivery choices go with it.
- The lab's printout has no email addresses, bills, deliveries or history.

### Bills and delivery
- Before printing, what's paid is a deposit, or "$X to refund" while they have no order. A copy that's on hold, or waiting for a withdrawn album, is still an order, and an order needn't be paid for to be printed.
- Printing charges their price in the print order, or nothing if they aren't in it. Postage is included. The bill then shows "$X due", "Nothing due" or "$X to refund", and so does the banner on a customer's order, even if they had nothing printed.
- A photographer's screen for a bill says what to pack: the number, size and cover of its books in the print order. After handover, it says that they were packed.
- An entry is a payment or a refund of $0.01 to $100,000, with a note of up to 100 characters. It has its time and who made it, which customers see too. It can be made before or after printing or handover, so a refund can make money due again.
- A delivery is to collect, or a postal address of up to 300 characters. The form for it appears once they have an order. It can be changed until handover, and is kept if the order is canceled.
- Books are handed over as collected, whatever was chosen, or as mailed, with a tracking number of up to 60 characters if there is one.
- "How to pay" is one text for the studio, of up to 500 characters, which customers see beside their bill.
- Someone who is removed, or joins the couple, stays on the photographer's list of bills if theirs has an entry or a delivery. It still takes entries, so that a mistaken refund can be corrected, and it's theirs again if they come back as a relative.
- The list of weddings adds up what's due and what's to refund separately, counting refunds from before printing too. A bill awaits handover from printing until it's handed over, paid or not.

### The history
- Each line has its time. They read "Sent to print.", "Payment of $100.00 on Cy's bill.", "Refund of $18.00 on the couple's bill.", "The couple's books were collected." and "Cy's books were mailed." A note or a tracking number that isn't blank goes in parentheses, before the period.
- A photographer's history covers every bill, including those of people who have been removed. A customer's covers the bill that's theirs now, with its tracking number.
- Each person is shown the ten newest of the lines that they may see, newest first. Album changes before the last ten aren't kept.
- Where times are equal, handovers come first, then entries, printing and the album's changes. One bill's entries keep their order, with the latest on top, and so do the album's changes, even if the server's clock was set back between them.

### Weddings that an earlier release saved
- An open wedding from before rules 4 and 6 is brought under them when the server starts. Its copies are lowered, whoever is on hold is emailed afresh, and the 24 hours start then. If it had gone to print, its sheet doesn't say who was asked.
- A wedding that was printed before there were bills starts with nothing paid and nothing handed over, and gets no new email about printing.
