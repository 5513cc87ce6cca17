# Notes

## Open questions for the owner
None.

## Rules that must always hold
Rules 1 to 6 and 8 speak of a bin's loads as they stand: each with its latest correction, and without those that are voided.

1. A withdrawal is charged at the bin's blended moisture, never at one delivery's.
2. A load at or below standard moisture shrinks by zero.
3. A bin's dry bushels equal its deliveries' dry bushels minus its withdrawals'.
4. Nobody takes more wet bushels than a bin holds, and a truck whose wet bushels are in the bin is never refused for want of dry ones.
5. The blended moisture lies between the lowest and highest moisture of the grain still counted in the bin.
6. A bin's dry bushels lie between zero and its wet ones, so an empty bin shows none.
7. What was recorded is never lost or changed. A correction or a void is a new entry, and a bin's entries add up to its wet and dry bushels.
8. A load is booked at its wet bushels minus its shrink. Only a withdrawal is adjusted, and by no more than rule 6 requires.
9. A bin's figures change only by a recorded entry, and the live screen is told of each change. It's told of each removal too, whatever is added just before or after it.
10. A bin's sheets list each of its entries once, in the order recorded, and every balance in them is one that the bin really held.
11. The screen doesn't show figures as "Live" for over half a minute after it last read them.
12. After any corrections, a bin shows, and goes on, exactly as a bin would that had been given the right loads from the start. Each load keeps its place in the order, and the terms that it was recorded under.
13. No correction makes a bin give out grain that it didn't hold at the time.
14. A bin with grain in it is never removed. By rules 7 and 10, nor is one that has any entry.
15. Removing a bin changes no other bin's figures or rows.
16. At most one write is ever done under a key, from whatever address and however late.
17. A load that's answered with 201 is on the books at that moment, as sent or as since corrected.
18. A request under a name that isn't the server's reads nothing and changes nothing.

## Other rules
- There's no sign-in, and the server runs on a private network. Anyone who can reach it can record loads and change the terms.
- In a request's `Host`, a final dot doesn't count, so `scalehouse.` is a name with no dot. One of just digits and dots counts as an IP address.
- A form on a page that's at another name or address than the server's can't write, even from inside the private network.
- There's one standard and one shrink factor for the whole elevator, whatever the crop. They start at 15.00% and 1.40% a point.
- Anyone can correct or void any load, however old. A correction can't change a load's bin, its kind or its date.
- Anyone can remove a bin that has had no loads. A body that's sent with a removal is ignored.
- A correction is `no_change` only if the load already has those wet bushels and that moisture. Any other is an entry, even if its four changes are all zero.
- A reason is kept just as it was sent. Its length is counted in Unicode code points, and tabs, line breaks and other blank characters count as spaces.
- A withdrawal's correction can't have a `moisture`, not even null.
- A body that no load could take gets 400 before the load is looked up, so it gets 400 and not 404 for a number that isn't a load's.
- A withdrawal takes a share of every delivery, so each is "still counted" until the bin is empty.
- A bin that has wet bushels and shows 0.0 dry isn't empty. It keeps its blend and its lowest and highest moisture. Nothing is owed, so a later delivery is credited in full.
- What blending gains is never booked as an entry of its own.
- New terms apply to later loads only, both in and out. They never change what's already booked, even when a correction works it out again.
- An entry is dated when it's recorded, by the server's clock, and can't be backdated. So a correction is in the month that it was made, and not in its load's.
- An entry that was dated by a wrong clock goes in the month of the entries around it, and its row shows the date that it was given. The ledger of all bins is cut into months in the order that it was recorded, wherever that leaves the fewest entries in a month that isn't their date's. A tie goes to the later month.
- The ledger of a month that isn't over closes on what the bin holds so far. Every bin is in every month's ledger, even a month from before it was added. A removed bin is in none, even a month from before it was removed.
- Months are cut by the `TIME_ZONE` that's set when a sheet is downloaded, so changing it changes past months too.
- In a sheet, a bin's name or a reason has a `'` before it if a spreadsheet would take it for a number or a formula, as with `007`, `1-2` or `-A1`. Any other name is written as it is, even one like `Dec27`. Besides the one at its start that README.md gives, a reason gets a `'` before a formula's sign that follows a comma, a semicolon, a tab or a line break.
- A key is compared exactly, so `a` isn't `A` and `07` isn't `7`. One that's empty, isn't UTF-8 or is sent twice gets 400 `odd_key`.
- What a route ignores doesn't make a request different: a query string, or a removal's body. Nor does how a path or a text is escaped. Spaces inside a reason do.
- Only a load's repeat can get `voided`. A repeat of a correction or a void gets its first answer, whatever has become of the load.
- A key is looked at once the path and the body have been read, and before the bin or the load is looked up. So under a used key, a body that makes no sense gets 400, and a load for an unknown bin gets `key_reused`.
