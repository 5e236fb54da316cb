# Notes

## Open questions
- **Should a price cut reach copies that are already ordered?** Here it doesn't, since an order keeps its prices. That can break rule 5: if the studio cuts a size's prices and the couple then chooses it, an earlier copy in that size can cost more than their album. Its buyer gets the new prices by canceling and ordering again, but isn't told so.
- **May the photographer see limits?** The brief only hides them from the couple. Here nobody but the buyer sees one. The photographer sees whether each copy is cleared, so they learn roughly where a limit is when the page count passes it. One who joined the couple under a second account could find it by trying counts.
- **May the couple see that a copy is on hold?** Here they can't. They set the page count, so they could find a limit by trying counts until the hold appeared.
- **How much cheaper is a copy?** Each size has a lower price per page for copies, and a cover costs the same for both. A relative who picks a larger size or a dearer cover than the couple's can still pay more than they do.
- **Can a copy be ordered after printing?** Here it can't, since it would go without its main album.
- **Who takes payment, and who tells the lab?** The app does neither. Sending to print closes the order, and gives the photographer a sheet for their lab.

## Rules that always hold
### Printing
1. A copy never goes to print without its main album.
2. A copy never goes to print above its buyer's limit, or in a shape that the design doesn't fit.
3. A print order is refused if the page count changed after the photographer reviewed it, even if it was changed back. So is one whose album or cleared copies changed in any other way.
4. A wedding goes to print once, with every copy that's cleared. After that, nobody can change its orders.

### Copies
5. A copy costs less than a main album of the same size, cover and page count.
6. Every copy is priced at the album's page count of the moment. One that's over its limit is on hold, and it clears by itself if the price comes back down.
7. A relative is asked again only when the price passes their limit, or the album changes to a shape that their copy doesn't have.
8. Only its buyer can order or change a copy, or set its limit.
9. The couple can't see a relative's limit, or work it out from anything that the app shows them. Nor can another relative. A photographer learns only whether the copy is cleared.

### Who may see and do what
| Who | Sees | Does |
|-|-|-|
| An owner (admin) | What a photographer sees | What a photographer does, and gives out roles |
| A photographer (staff) | Every wedding, with each copy's price and whether it's cleared, but no limit | Keeps the price list, adds weddings, removes people from them, reviews and sends to print |
| The couple (two accounts at most) | Their album and its price, and the names of those who have asked for a copy | Order, change or withdraw the main album, and share the family link |
| A relative | The album's design, and their own copy and limit | Orders, changes or cancels their own copy |
| Anyone else who is signed in | The price list | Follows a link that they've been sent |

A photographer who is one of a wedding's couple is only the couple there.

## Other rules
- An order keeps the prices of its size and cover from when they were chosen, even if the price list changes or drops them, and also when it's saved again. A size that the studio has given another shape counts as a new one for a copy that no longer fits. Relatives are offered the couple's size and cover at the prices that were listed when the couple chose them.
- An album has an even number of pages, from 10 to 200. Prices are in US dollars, and sizes in inches.
- A relative may order up to 10 of one copy. Their limit covers the whole order, and a price that equals it is cleared.
- A limit below today's price is refused. Accepting a new price raises the limit to just that price, and never lowers it.
- A change or a cancel from a screen that's out of date is refused. So is an order for a size or a cover that the studio has edited since the screen showed it.
- If the couple withdraws the album, the copies wait for a new one, and nobody is asked anything.
- The couple can say that they've finished. That tells the photographer, who doesn't have to wait for it. Any change to the album takes it back.
- A relative is emailed once when their copy goes on hold, after the album has been left alone for ten minutes, and once when the wedding goes to print. If a hold has gone before its email could be sent, they're emailed when it comes back.
- If the relay is down or refuses one of those emails, it's tried again at least every ten minutes, for as long as it's still true.
- People join a wedding by its couple's link or its family link. Photographers can't, and they can replace either link.
- Everyone in a wedding can read the album's last ten changes. Older ones aren't kept.
- Disabling an account leaves its orders as they are.
- Removing a relative from a wedding cancels their copy. A wedding can be deleted only while it has no orders.
