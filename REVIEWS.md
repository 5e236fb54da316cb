# Reviews

## 2027-01-09, at 9d895ce

### What was tried
The built server was driven in Chromium and by direct calls, and scenes covered whatever takes hours. Apart from the bugs below, these all came out right:
- Ordering, printing, paying, refunding and handing over, with each person's history, the banner on a phone and what to pack.
- The lab's sheet as a PDF, with 2 to 200 copies. Every copy was on it, and no bill or history.
- Amounts and limits such as `1,000`, `100,50`, `$100`, `100000.01` and 20 digits, weddings in the years 1 and 9999, and line breaks and emoji in text that's emailed.
- A stranger's calls, Back after signing out, 16 of the same entry or handover at once, and the history after `kill -9`.
- A relay that refuses ten of a wedding's mailboxes, and one that's down for a day.

Data from an earlier release wasn't tried.

### Bugs, worst first
1. **The lab's sheet and "what to pack" don't say which color a cover is, so two different covers read the same.**
   - Input: list two covers named "Linen" at $40, one Ivory and one Navy. The couple orders Ivory. Cy orders a Keepsake in Ivory, and Di one in Navy. Review, send and print the sheet, and open both bills.
   - Right: the lab and the photographer can tell that Di's book is navy. The price list accepts both covers, customers choose between them by their swatches, and NOTES.md counts them as different covers. The sheet is "the order for your lab".
   - Seen: both copies' lines read "Keepsake, 6 × 6 in | Linen | 1 | $220.00", and the main album's cover is "Linen" too. No color is anywhere on the printout. Both bills say "Pack 1 of Keepsake, 6 × 6 in, Linen." Neither the wedding's screen nor the bill's shows a copy's color, so the wrong book can be made with no warning.
2. **The couple is told that nobody will be asked again, and then someone is.**
   - Input: the album has 40 pages, and Di has a Keepsake in Oat linen with a limit of $220. The couple goes to 48 pages, and ten minutes later Di is emailed. The couple then types 44 in their form, and saves.
   - Right: the form promises nothing that's false. NOTES.md has anyone who is still on hold asked afresh after any new page count, and rule 10 keeps the form from saying whether there's such a person.
   - Seen: the form says "This takes $72.00 off your album. No relative will need to be asked again." A send is then refused with "On hold, and not asked yet: di", and ten minutes later Di gets a second email, which asks her to accept $238.00.
3. **One relative's long name cuts the numbers of books off the lab's printout, for everyone.** It takes an odd name, but any relative can choose one, and no screen can change it.
   - Input: a relative joins with a name of 100 letters and no space, and orders 2 books. Another orders 3. Review, send, and print the sheet on Letter or A4 in Chromium.
   - Right: each line has its cover and its number of books, since the name is an allowed one and the lab prints from this sheet.
   - Seen: the Books and Price columns are missing from every line, and on A4 "Navy velvet" is cut short too. A name of 70 x's still fitted.

### For the owner to decide
Each of these was seen. README.md, NOTES.md or the ticket allows it, but it could hurt someone.
- **A copy can be left out though its buyer was never told of the hold.** With the relay down for 24 hours after the couple added pages, the sheet said "Couldn't be reached" and the send went through. Di's only email said that her copy wasn't printed, and by then she couldn't order. Should the studio's own outage count toward the 24 hours?
- **"Asked" doesn't mean that they could answer.** A send five seconds after Di's email left her out. She also counted as asked while her account was disabled, so that she couldn't sign in.
- **The history can't tell two people of one name apart.** Two relatives named Mom both got "Payment of $100.00 on Mom's bill." One who joined as "the couple" got just the line that the couple's own payment gets.
- **Editing the couple's cover hides the edited one from their relatives.** After "Oat linen" at $40 became "Oat Linen" at $30, the price list had $30, but a new relative was offered only the old one, at $40.
