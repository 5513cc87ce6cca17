# Reviews

## 2027-01-07, of b7534e5
One small bug, in idempotency keys. No wrong figure was found in a load, a correction, a removal or a sheet.

### Bug: a used key is accepted again from another address
On a new server, add `north`, and send these with `Idempotency-Key: 4711`. `curl --interface 127.0.0.2` gives a second address.

| From | Request | Answer |
|-|-|-|
| 127.0.0.1 | `POST /bins/north/deliveries` `{"wet_bushels":1000,"moisture":20}` | 201, entry 1 |
| 127.0.0.1 | The same, with `1000.0` for `1000` | 409 `key_reused` |
| 127.0.0.2 | The same, with `1000` | 409 `unsure` |
| 127.0.0.2 | The same, with `1000.0` | **201, entry 2** |

- **The right answer** to the last is 409, with nothing recorded. NOTES.md says that another request under a used key gets `key_reused`, that a retry from another address gets `unsure`, and that neither is recorded. README.md says that a retry within a day won't record a load twice.
- **The program** booked the truck twice, so `north` showed 2,000.0 wet and 1,860.0 dry. A withdrawal under that key from a third address got 201 too. A scale ticket that's sent again from a second computer is caught only if its body is the same byte for byte.
- If each computer is meant to have its own ticket numbers, it's those two sentences that are wrong.

### For the owner to decide
README.md or NOTES.md names each of these gaps, and you've accepted some before. Each was tried.
1. **A bin that's never emptied loses dry bushels on paper.** It holds 50,000 at 15%. Then 1,000 at 13% and 1,000 at 17% come in and 2,000 go out, over and over. After a million bushels it shows 50,000.0 wet at 15.00% and 36,000.0 dry, and after 3.6 million, 0.0 dry. Nothing on the screen says why.
2. **A load under mistyped terms can't be mended once its grain is needed for a withdrawal.** With a factor of 14 for 1.4, 1,000 at 20% is booked as 300.0 dry and not 930.0. After the terms are put right and 100 go out, correcting it gets `no_change`, and voiding it gets `not_enough_grain`. The withdrawals have to be voided and recorded again too.
3. **A load that's moved to the right bin goes last there.** That bin had 1,000 at 14%, and 500 went out after the misplaced 1,000 at 20% came in. Once that's voided and recorded again, the 500 are still charged at 14.00% and not 17.00%. The wrong bin then can't be removed, which is the open question in NOTES.md.
4. **A wrong clock can empty a month that's over.** Three loads in March were followed in June by four that were dated 2001. March's sheet then had no loads, and all seven were in January 2001's.
5. **A ticket that's sent again after a day is booked twice.** It was caught after 23 hours, and not after 25.
6. **Anyone who can reach the server** can void loads, change the terms and remove unused bins.
7. **Some text reaches a sheet with no `'`:** the name `Dec27`, the reason `Jan 5`, and the reason `=1+1` after a space or after a NUL (`\u0000`). A spreadsheet that drops that first character might run it. There was none here to try.

Two limits aren't written down, and are far past a country elevator's use. An address gets 429 after 100,000 keyed writes in a day, and a month of 1.1 million entries gets 507 in place of its sheet.

### What else was tried
- 20,000 random additions, removals, loads, corrections, voids, new terms and kills. Tickets, refusals, bins, `GET /loads/:entry` and the sheets' totals all matched a separate model in exact fractions.
- Odd numbers, names, reasons, months and keys, and months that begin at a change of the clocks.
- 300 races each of a removal with a delivery, a void with two trucks, and four copies of one keyed load. Fifteen kills while busy lost and repeated none of 5,917 loads.
- `/live` with a removal and an addition together, and 400 reconnections. The page's script was only read.
- Another site's form (403), a second server on the same data (doesn't start), and data that was linked, replaced while in use, or saved by an earlier build.
- Damaged data files. The server keeps every load or refuses to start, except that a file which is cut short after a kill opens without the missing loads, and with just a line in the log.
- 1,000 bins and up to 2.1 million entries. A month of 300,000 downloads in a second. A correction in a bin of a million took 1.4 s.

## 2027-01-07, of 43ff5aa
A second review, of what the first didn't try. **No new bug was found.** The code hasn't changed since, so the bug and the gaps above are still open.

### For the owner to decide
1. **A voided load that's recorded again under its ticket number gets 201, and isn't booked.** README.md suggests a scale ticket's number as the key, and voiding a load and recording it again is the only cure for mistyped terms. On a new server with `north`:

   | Request | Answer |
   |-|-|
   | With a factor of 14, deliver 1,000 at 20% under `Idempotency-Key: 4711` | 201, entry 1, 300.0 dry |
   | Set the factor to 1.4, and void entry 1 | 201, and the bin is empty |
   | Send that delivery again, under the same key and within a day | **201, with the old ticket, which shows 1,000.0 wet in the bin** |
   | `GET /bins/north` | 0.0 wet |

   Only the old figures and an `x-already-done` header show that the truck is missing. A withdrawal goes the same way, and its grain then stays on the books. A load that's moved to another bin under its key gets 409 `key_reused`. This isn't counted as a bug, since a late retry looks just the same and mustn't undo a void. A new key, such as `4711-b`, works, but README.md doesn't say to use one.
2. **A clock that jumps a day or more ahead lets a retry book a truck twice.** 1,000 at 20% was sent under a key while the clock said 2001. The clock was put right, and a retry six minutes after the first try left 2,000.0 wet. So did a clock that ran two days ahead for five minutes. An hour's jump did no harm. README.md says to keep the clock right, but warns only of the months. This was seen on a simulated clock.
3. **Without `HOSTS`, the server answers to another site's name.** A delivery with `evil.example` as its `Host` and `Origin` got 201, and got 421 once `HOSTS` was set. By `stet doc server/http.Config.hosts`, a server that's open to the network takes any name until then. So a web page that someone in the office opens could point its own name at the server, and change the ledger from outside the private network. README.md gives no reason to set `HOSTS` if the server is called by its address. This was tried only on the loopback address, with no browser.
4. **`/healthz` says `ok` while nothing can be saved.** With no room to write, every load got 507 and the check got 200, so a monitor that watches it wouldn't warn you.
5. **More reasons reach a sheet with no `'`,** as in gap 7 above: `=1+1` after a no-break space, a zero-width space or a byte-order mark, and `a; =1+1`. There was still no spreadsheet to try them in.

### What was tried
- **Failed saves,** with a limit on file size standing in for a full disk. Each got 507 and left no trace, and its retry was booked once, whether the limit was lifted or the server was stopped or killed.
- **Twelve callers at once** for 45 seconds, with loads, corrections, voids, new terms and removals, while saves failed now and then, and then a kill. All 24,570 accepted entries were there, and no others. The bins and 1,500 loads' `now` matched a separate model, and 98 sheets that were downloaded meanwhile each added up, with no entry missing.
- **Going back to the builds before corrections and before removals,** and forward again, after a stop and after a kill. An old build either read the data rightly or refused to start, and nothing was lost. A key still held after an upgrade.
- **The page's script,** run in Node on a real clock, but not in a browser. It was tried with 20 quiet screens, with 1,000 bins and 100 loads a second, with a killed or frozen server, and over a slow link that went silent. It always caught up, and dropped "Live" within 30 seconds of its last figures. Screens past the 100th from one address say "Reconnecting".
- **A bin of 200,000 loads,** with 12 downloads, 100 lookups or 40 corrections at once. A truck for another bin waited 12 s behind the corrections. After a stop in the middle of 100 voids, their retries left each booked once. With too little memory, requests were refused and the server stayed up.
- Loads dated 1970, 2038 and 2200, misspelled time zones, odd paths and methods, and bodies sent with a removal.
