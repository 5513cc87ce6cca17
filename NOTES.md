# Notes

## Open questions for the owner
None.

## Rules that must always hold
A bin's loads count as they stand: each with its latest correction, and without those that are voided.

1. **A fixed record.** What was recorded is never lost or changed, so a correction or a void is a new entry. A bin that has grain or any entry is never removed, and removing another changes no other bin's figures or rows.
2. **The books balance.** A bin's figures change only by a recorded entry, and its entries add up to its wet and dry bushels. So its dry bushels equal its deliveries' minus its withdrawals'.
3. **A true blend.** A withdrawal is charged at the bin's blended moisture, never at one delivery's. The blend lies between the lowest and highest moisture of the grain still counted in the bin.
4. **Wet minus shrink.** A load is booked at its wet bushels minus its shrink, which is zero at or below standard moisture. A bin's dry bushels lie between zero and its wet ones. Only a withdrawal is adjusted to keep them there, and by no more than that takes.
5. **No overdraft.** A bin never gives out more wet bushels than it held at the time, even after a correction. A truck whose wet bushels are in the bin is never refused for want of dry ones.
6. **As if right from the start.** After any corrections, a bin shows, and goes on, exactly as a bin would that had been given the right loads from the start. Each load keeps its place in the order, and the terms that it was recorded under.
7. **A live screen.** The screen is told of each change to a bin, and of each removal, whatever is added just before or after it. It doesn't show figures as "Live" for over half a minute after it last read them.
8. **One write for a key.** At most one write is ever done under a key, from whatever address and however late.
9. **No missing truck.** A load that's answered with 201 is on the books at that moment, as sent or as since corrected.
10. **True sheets.** A bin's sheets list each of its entries once, in the order recorded, and every balance in them is one that the bin really held.
11. **No outsiders.** A request under a name that isn't the server's reads nothing and changes nothing.

## Other rules
Bins and loads:
- A withdrawal takes a share of every delivery, so each is "still counted" until the bin is empty.
- A bin that has wet bushels and shows 0.0 dry isn't empty. It keeps its blend and its lowest and highest moisture. Nothing is owed, so a later delivery is credited in full.
- New terms apply to later withdrawals too, even of grain that came in before them.

Corrections:
- No load is too old to correct or void. A correction can't change a load's bin, its kind or its date.
- A correction is `no_change` only if the load already has those wet bushels and that moisture. Any other is an entry, even if its four changes are all zero.
- A reason is kept just as it was sent. Its length is counted in Unicode code points, and it can't be just spaces, tabs, line breaks or other blank characters.
- A withdrawal's correction can't have a `moisture`, not even null.
- A body that no load could take gets 400 before the load is looked up, so it gets 400 and not 404 for a number that isn't a load's.

Sheets:
- An entry is dated by the server's clock, and its row shows that date even if the clock was wrong. The entries of all bins are cut into months in the order that they were recorded, wherever that leaves the fewest in a month that isn't their date's. A tie goes to the later month.
- Months are cut by the `TIME_ZONE` that's set when a sheet is downloaded, so changing it changes past months too. The server doesn't start with one that's unknown.
- The ledger of a month that isn't over closes on what the bin holds so far. Every bin is in every month's ledger, even a month from before it was added. A removed bin is in none.
- A bin's name or a reason has a `'` before it if a spreadsheet would take it for a number or a formula, as with `007`, `1-2` or `-A1`. A reason also gets one before a formula's sign that follows a comma, a semicolon, a tab or a line break.

Keys:
- A key is compared exactly, so `a` isn't `A` and `07` isn't `7`. One that's empty, isn't UTF-8 or is sent twice gets 400 `odd_key`.
- A query string and a removal's body are ignored, so they don't make a request different. Nor does how a path or a text is escaped. Spaces inside a reason do.
- Only a load's repeat can get `voided`. A repeat of a correction or a void gets its first answer, whatever has become of the load.
- A key is looked at once the path and the body have been read, and before the bin or the load is looked up. So under a used key, a body that makes no sense gets 400, and a load for an unknown bin gets `key_reused`.

The server's names:
- In a request's `Host`, a final dot doesn't count, so `scalehouse.` is a name with no dot. One of just digits and dots counts as an IP address.
- A form on a page that's at another name or address than the server's can't write, even from inside the private network.
