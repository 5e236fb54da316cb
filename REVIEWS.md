# Reviews

## 2027-01-09, at 9d895ce

### What was tried
The built server was driven in Chromium and by direct calls, and scenes covered whatever takes hours. Apart from the bugs below, these all came out right:
- Ordering, printing, paying, refunding and handing over, with each person's history, the banner on a phone and what to pack.
- The lab's sheet as a PDF, with 2 to 200 copies. Every copy was on it, and no bill or history.
- Amounts and limits such as `1,000`, `100,50`, `$100`, `100000.01` and 20 digits, weddings in the years 1 and 9999, and line breaks and emoji in text that's emailed.
- A stranger's calls, Back after signing out, 16 of the same entry or handover at once, and the history after `kill -9`.
- A relay that refuses ten of a wedding's mailboxes, and one that's down for a day.

Data from an earlier release wasn't tried.

### Bugs, worst first
1. **The lab's sheet and "what to pack" don't say which color a cover is, so two different covers read the same.**
   - Input: list two covers named "Linen" at $40, one Ivory and one Navy. The couple orders Ivory. Cy orders a Keepsake in Ivory, and Di one in Navy. Review, send and print the sheet, and open both bills.
   - Right: the lab and the photographer can tell that Di's book is navy. The price list accepts both covers, customers choose between them by their swatches, and NOTES.md counts them as different covers. The sheet is "the order for your lab".
   - Seen: both copies' lines read "Keepsake, 6 × 6 in | Linen | 1 | $220.00", and the main album's cover is "Linen" too. No color is anywhere on the printout. Both bills say "Pack 1 of Keepsake, 6 × 6 in, Linen." Neither the wedding's screen nor the bill's shows a copy's color, so the wrong book can be made with no warning.
2. **The couple is told that nobody will be asked again, and then someone is.**
   - Input: the album has 40 pages, and Di has a Keepsake in Oat linen with a limit of $220. The couple goes to 48 pages, and ten minutes later Di is emailed. The couple then types 44 in their form, and saves.
   - Right: the form promises nothing that's false. NOTES.md has anyone who is still on hold asked afresh after any new page count, and rule 10 keeps the form from saying whether there's such a person.
   - Seen: the form says "This takes $72.00 off your album. No relative will need to be asked again." A send is then refused with "On hold, and not asked yet: di", and ten minutes later Di gets a second email, which asks her to accept $238.00.
3. **One relative's long name cuts the numbers of books off the lab's printout, for everyone.** It takes an odd name, but any relative can choose one, and no screen can change it.
   - Input: a relative joins with a name of 100 letters and no space, and orders 2 books. Another orders 3. Review, send, and print the sheet on Letter or A4 in Chromium.
   - Right: each line has its cover and its number of books, since the name is an allowed one and the lab prints from this sheet.
   - Seen: the Books and Price columns are missing from every line, and on A4 "Navy velvet" is cut short too. A name of 70 x's still fitted.

### For the owner to decide
Each of these was seen. README.md, NOTES.md or the ticket allows it, but it could hurt someone.
- **A copy can be left out though its buyer was never told of the hold.** With the relay down for 24 hours after the couple added pages, the sheet said "Couldn't be reached" and the send went through. Di's only email said that her copy wasn't printed, and by then she couldn't order. Should the studio's own outage count toward the 24 hours?
- **"Asked" doesn't mean that they could answer.** A send five seconds after Di's email left her out. She also counted as asked while her account was disabled, so that she couldn't sign in.
- **The history can't tell two people of one name apart.** Two relatives named Mom both got "Payment of $100.00 on Mom's bill." One who joined as "the couple" got just the line that the couple's own payment gets.
- **Editing the couple's cover hides the edited one from their relatives.** After "Oat linen" at $40 became "Oat Linen" at $30, the price list had $30, but a new relative was offered only the old one, at $40.

## 2027-01-09, at 154c868

### What was tried
This looked where the review above didn't. Its three bugs weren't tried again, and the code hasn't changed since. The built server was driven in Chromium and by direct calls. Apart from the bugs below, these all came out right:
- Starting on the data of three earlier releases (86f6aa5, 8d976b6 and d4f052a), with weddings that were on hold, reviewed, withdrawn, printed, owed a price cut or waiting for the relay. The one oddity: a hold email that 86f6aa5 had left waiting went out as well as the fresh one.
- Going back to d4f052a on today's data, a second server on one folder, and a store cut short. Each refuses to start.
- Someone else's change under an open album form, Accept, review, send, entry or mailing, and a payment whose reply is lost before an outage of up to 30 minutes.
- The couple's live connection while a relative's hold email goes, which showed nothing of it. An open screen after its owner is demoted or removed, and a second person signing in over a typed limit.
- Joining with an address that's invited or taken, a German browser's amounts, time zones, and six screens at a phone's width.
- A wedding of 300 copies among 1,000 others, where the list of weddings took 40 ms, and a relay that hangs on ten mailboxes, which delayed the other emails by a minute or so.

### Bugs, worst first
1. **The couple can finish with new words on the cover that were never saved, and every book gets the old ones.**
   - Input: the album is ordered with the words "Our day". Ann types "Ann and Bo" in "Words on the cover", and presses "We've finished", just above that field. She reloads the page. The photographer reviews and sends.
   - Right: the new words are printed, or she's told that they aren't saved. The same form says "Not saved yet." for a new page count, size or cover, and printing is final.
   - Seen: the banner turns green, with "Your photographer can see that you've finished", and the drawn book reads "Ann and Bo". Nothing says that it's unsaved. After the reload, the field and the drawing still have "Ann and Bo", with no notice, and "Our day" is nowhere on her screen. The lab's sheet says "Each cover reads “Our day”."
2. **If the studio edits a size or a cover that a customer has picked, their next press orders the edited one, with no warning.**
   - Input: on a phone, Ann picks Sage linen for a Heirloom of 30 pages, at $705, and scrolls down to the button. The photographer raises Heirloom from $22 a page to $30. Two seconds later, Ann presses "Order this album". Likewise, Cy picks Blush silk ($70) with a limit of $400, and the photographer edits that cover into Wine velvet ($120) before he presses "Order my copy".
   - Right: the press is stopped once. NOTES.md refuses "an order for a size or a cover that the studio has edited since the screen showed it", and Accept, review, send and mailing are all stopped after a change that arrives like this.
   - Seen: Ann's album is saved at $945. Her page had redrawn the size's price and the total, but both were scrolled out of view, and there was no notice. Cy's copy is saved in Wine velvet, which he never picked, at $300 in place of $250.
3. **A relative's name can turn the rest of a history line backwards.** It takes an odd name, but any relative can choose one, and no screen can change it.
   - Input: a relative joins as "Ed" followed by the invisible U+202E. Record $100 from him, with the note "Check 1041".
   - Right: the photographer reads "Payment of $100.00 on Ed's bill (Check 1041).", since the history is for seeing which checks were entered.
   - Seen: Chromium shows "Payment of $100.00 on Ed.(1401 kcehC) llib s'".

### For the owner to decide
Each of these was seen. Nothing rules it out, but it could hurt someone.
- **Other unsaved changes look saved too.** A relative's new cover, limit or postal address is still in its form after a reload, and isn't marked as unsaved. With $300 saved and $500 typed, Cy's form said "That covers up to 90 pages", though the banner still gave $300. His saved address was nowhere on the screen. "We've finished" is also accepted over an unsaved page count, whose "Not saved yet." is far out of view on a phone.
- **Someone who is removed from the couple leaves their address on its bill.** Cy followed the couple's link, gave his own address and was removed. The couple's album was still "To mail" to him, and the photographer isn't shown who chose that.
- **A relative who is removed is never told that their copy was canceled.** Di got no email then or at printing, when it was too late to order again.
