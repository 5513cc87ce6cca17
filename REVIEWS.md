# Reviews

## 2027-01-07, of b7534e5
One small bug, in idempotency keys. No wrong figure was found in a load, a correction, a removal or a sheet.

### Bug: a used key is accepted again from another address
On a new server, add `north`, and send these with `Idempotency-Key: 4711`. `curl --interface 127.0.0.2` gives a second address.

| From | Request | Answer |
|-|-|-|
| 127.0.0.1 | `POST /bins/north/deliveries` `{"wet_bushels":1000,"moisture":20}` | 201, entry 1 |
| 127.0.0.1 | The same, with `1000.0` for `1000` | 409 `key_reused` |
| 127.0.0.2 | The same, with `1000` | 409 `unsure` |
| 127.0.0.2 | The same, with `1000.0` | **201, entry 2** |

- **The right answer** to the last is 409, with nothing recorded. NOTES.md says that another request under a used key gets `key_reused`, that a retry from another address gets `unsure`, and that neither is recorded. README.md says that a retry within a day won't record a load twice.
- **The program** booked the truck twice, so `north` showed 2,000.0 wet and 1,860.0 dry. A withdrawal under that key from a third address got 201 too. A scale ticket that's sent again from a second computer is caught only if its body is the same byte for byte.
- If each computer is meant to have its own ticket numbers, it's those two sentences that are wrong.

### For the owner to decide
README.md or NOTES.md names each of these gaps, and you've accepted some before. Each was tried.
1. **A bin that's never emptied loses dry bushels on paper.** It holds 50,000 at 15%. Then 1,000 at 13% and 1,000 at 17% come in and 2,000 go out, over and over. After a million bushels it shows 50,000.0 wet at 15.00% and 36,000.0 dry, and after 3.6 million, 0.0 dry. Nothing on the screen says why.
2. **A load under mistyped terms can't be mended once its grain is needed for a withdrawal.** With a factor of 14 for 1.4, 1,000 at 20% is booked as 300.0 dry and not 930.0. After the terms are put right and 100 go out, correcting it gets `no_change`, and voiding it gets `not_enough_grain`. The withdrawals have to be voided and recorded again too.
3. **A load that's moved to the right bin goes last there.** That bin had 1,000 at 14%, and 500 went out after the misplaced 1,000 at 20% came in. Once that's voided and recorded again, the 500 are still charged at 14.00% and not 17.00%. The wrong bin then can't be removed, which is the open question in NOTES.md.
4. **A wrong clock can empty a month that's over.** Three loads in March were followed in June by four that were dated 2001. March's sheet then had no loads, and all seven were in January 2001's.
5. **A ticket that's sent again after a day is booked twice.** It was caught after 23 hours, and not after 25.
6. **Anyone who can reach the server** can void loads, change the terms and remove unused bins.
7. **Some text reaches a sheet with no `'`:** the name `Dec27`, the reason `Jan 5`, and the reason `=1+1` after a space or after a NUL (`\u0000`). A spreadsheet that drops that first character might run it. There was none here to try.

Two limits aren't written down, and are far past a country elevator's use. An address gets 429 after 100,000 keyed writes in a day, and a month of 1.1 million entries gets 507 in place of its sheet.

### What else was tried
- 20,000 random additions, removals, loads, corrections, voids, new terms and kills. Tickets, refusals, bins, `GET /loads/:entry` and the sheets' totals all matched a separate model in exact fractions.
- Odd numbers, names, reasons, months and keys, and months that begin at a change of the clocks.
- 300 races each of a removal with a delivery, a void with two trucks, and four copies of one keyed load. Fifteen kills while busy lost and repeated none of 5,917 loads.
- `/live` with a removal and an addition together, and 400 reconnections. The page's script was only read.
- Another site's form (403), a second server on the same data (doesn't start), and data that was linked, replaced while in use, or saved by an earlier build.
- Damaged data files. The server keeps every load or refuses to start, except that a file which is cut short after a kill opens without the missing loads, and with just a line in the log.
- 1,000 bins and up to 2.1 million entries. A month of 300,000 downloads in a second. A correction in a bin of a million took 1.4 s.
