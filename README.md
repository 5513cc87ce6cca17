# Grain Bin Shrink Ledger

An HTTP service that tracks the grain in a country elevator's bins. It shrinks each delivery for moisture above standard, charges each withdrawal at its bin's blended moisture, corrects mistyped loads, keeps the manager's screen live, and gives each month's ledger as a spreadsheet. NOTES.md has its rules.

Nobody signs in, so anyone who can reach it can read and change its data. Keep it on a private network.

## Running it

    stet build
    TIME_ZONE=America/Chicago tmp/main

`TIME_ZONE` says when a month ends, and is UTC if it isn't set. `HOST` and `PORT` default to 127.0.0.1 and 8080, and `DATA` is the data's folder (data/). After the first run, set `DATA_THERE=1`, or a mistyped `DATA` starts an empty ledger.

The server answers only to IP addresses, names with no dot, and what `HOSTS` lists, as in `HOSTS=scale.example`. Any other name gets 421, even when `HOSTS` isn't set, so that an outside web page can't reach the ledger through an office browser. Don't set `HOSTS=*`, which lists every name.

The manager's screen is at http://127.0.0.1:8080/. Add a bin, weigh in two trucks, load one out, and download the month:

    curl 127.0.0.1:8080/bins --json '{"name": "north"}'
    curl 127.0.0.1:8080/bins/north/deliveries --json '{"wet_bushels": 3000, "moisture": 16}'
    curl 127.0.0.1:8080/bins/north/deliveries --json '{"wet_bushels": 1000, "moisture": 20}'
    curl 127.0.0.1:8080/bins/north/withdrawals --json '{"wet_bushels": 500}'
    curl -OJ 127.0.0.1:8080/ledgers/$(date +%Y-%m)

The bin blends to 17.00%, which is two points above standard. At 1.4% a point, the 500 bushels that go out are charged as 486.0 dry, which leaves 3,402.0.

Suppose the second truck, which is entry 2, was really at 22%:

    curl 127.0.0.1:8080/loads/2/corrections --json '{"wet_bushels": 1000, "moisture": 22, "reason": "meter read 22"}'
    curl 127.0.0.1:8080/loads/3

The bin becomes what it would have been all along: 17.50%, and 3,377.5 dry. The correction is entry 4, and books the whole difference of -24.5 dry bushels. The delivery loses 28.0 more, and the withdrawal is charged 3.5 less, so it's `recorded` at 486.0 and is `now` 482.5. Earlier rows in the sheets keep their figures. For a load in the wrong bin, void it and record it again under a new key.

Grain that's drier than standard earns no extra bushels coming in, but it does lower the blend, so a blended bin can run out of dry bushels before it runs out of grain, and its last trucks then carry an `adjustment` that stops the bin at 0.0 dry. A truck's own dry weight is its wet bushels minus its shrink, while its `dry_bushels` are what the bin was charged, which may be 0.0.

Rounding or new terms can call for an adjustment too, and it goes the other way if the bin would be left with more dry bushels than wet ones. On a ticket, a negative adjustment lowers the charge. A sheet reverses all of a withdrawal's signs.

| Route | What it does |
|-|-|
| `POST /bins` | Adds a bin, up to 1,000. Its `name` is up to 40 letters, digits, `-` or `_` |
| `GET /bins`, `GET /bins/:name` | Wet and dry bushels, and the blended, lowest and highest moisture |
| `DELETE /bins/:name` | Removes an empty bin that has never had a load, and frees its name. Answers 204 |
| `POST /bins/:name/deliveries` | Records `wet_bushels` at `moisture`, and returns the ticket |
| `POST /bins/:name/withdrawals` | Records `wet_bushels` going out, as weighed, and returns the ticket |
| `GET /loads/:entry` | A delivery or a withdrawal, as `recorded` and as it stands `now`, which is null if it's voided |
| `POST /loads/:entry/corrections` | Takes the right `wet_bushels`, a delivery's `moisture`, and a `reason` of up to 200 characters. Returns the changes to the totals of the bin's sheets. The latest correction stands, and brings back a voided load |
| `POST /loads/:entry/void` | Takes a `reason`, and returns the same |
| `GET /live` | Server-sent `changed` events: one at once, and more as bins change. Read `GET /bins` at each. A quiet stream gets a comment every 15 seconds |
| `GET /ledgers/2027-01`, `GET /bins/:name/ledgers/2027-01` | A month as CSV, with opening and closing balances. Withdrawals are negative. A correction or a void is a row in the month that it was made, with the load that it `corrects` and its `reason` |
| `GET /terms`, `PUT /terms` | The `standard_moisture`, and the `shrink_factor` in percent for each point above it |
| `GET /healthz` | Whether the server is up |

Bushels have one decimal place, moisture two and the factor four, and finer numbers are refused. Results are rounded to the nearest, with a half going up.

A load is refused with 409 `not_enough_grain` (more than the bin's wet bushels) or `bin_full` (past 100 million bushels), or with 422 `too_wet` if it would shrink by more than its size. A correction or a void is refused in the same way if its load or a later one would have been, and the message names the earliest. It gets 409 `no_change` if the load already stands as asked.

A bin's removal is refused with 409 `not_empty` if it has any wet bushels, or else with 409 `has_entries` if it has ever had a load, even a voided one. Its loads would otherwise drop out of the ledgers. A removal isn't an entry.

## Sending a ticket again
Send a load, or any other write, with an `Idempotency-Key` header, such as its scale ticket's number. At most one write is ever done under a key. A key belongs to the whole elevator, on every route, and stays used for good. So where ticket numbers can recur, put the year or the scale in the key, as in `2027-east-4711`.

- A *repeat* has the same method, path and values, whatever its spacing, the order of its fields or how its numbers are written. From any computer, it gets the first answer, with the header `x-already-done`.
- A repeat of a load that stands voided gets 409 `voided` instead. To record the load again, use a new key, such as `4711-b`. If a correction brings the load back, a repeat gets the first answer again, with the figures as they were then.
- Any other valid request under that key gets 409 `key_reused`.

None of these changes anything. A request that's refused uses up no key.

## Limits
- One pair of terms serves every bin. A load keeps the terms that it was recorded under, so a correction can't mend terms that were mistyped.
- A bin that's never emptied goes on losing dry bushels on paper when dry and wet grain blend in it. Suppose that it holds 50,000 at 15%, and that over and over, 1,000 at 13% and 1,000 at 17% come in and 2,000 go out. It loses 28.0 dry bushels each time, and after 500 rounds it shows 36,000.0.
- A load that's voided and recorded in another bin goes last there, so that bin's earlier withdrawals aren't charged afresh.
- `/healthz` says that the server is up even while nothing can be saved.
- A month of around a million entries may be too large to download.
- A correction goes through all of its bin's loads, and other writes wait for it. That took about 15 ms for a bin of 20,000 loads, and 0.7 s for a million.
- This build reads the data of earlier builds. They may refuse what it writes, and all of them do once a key has been used. Back up `DATA` before its first run.
- Each used key is kept with its answer, in memory as well as on disk. A million loads took about 460 MB of memory with keys, and 90 MB without.
- Keys that an earlier build took, when they lasted a day, are forgotten. So let every retry finish before you upgrade, or its load will be booked twice.
- Keep the server's clock right. A load that's dated by a wrong clock goes in the month of the loads around it. So a rightly dated load can land in another month, if as many beside it have wrong dates, and a month that's over can change.
- Open a sheet with commas as its only separator. A reason's cell begins with a `'` whenever `=`, `+`, `-` or `@` comes before its first ASCII letter or digit, so that it isn't run as a formula. Another separator could start a cell in the middle of a reason.
- A spreadsheet may show a bin's name as a date if it looks like one, such as `Dec27` or `MAR1`. Choose another name, or import that column as text.

## What's proved
Of one load:
- A load at or below standard moisture shrinks by zero. A wetter one shrinks by the factor for each point above it, to the nearest tenth of a bushel, and wetter grain never shrinks less.
- A withdrawal is charged at its bin's blended moisture, and leaves the blend of what remains as it was.
- That charge is the load's wet bushels minus its shrink. It's adjusted only as far as it takes to keep the bin's dry bushels between zero and its wet ones. It's never negative, and never more than the load's wet bushels.
- A delivery is refused only if it's too wet, or would take its bin past 100 million bushels. A withdrawal is refused only if it's more than the bin's wet bushels, or too wet. It's never refused for want of dry bushels.
- Any other load for a bin that exists is accepted. It's booked in that bin as a new entry, and its ticket has the figures that were stored.
- A delivery is weighted into the blend by its wet bushels, and never moves the blend away from its own moisture, or past it. The blend lies between the lowest and highest moisture delivered since the bin was last empty.
- A bin's dry bushels are never negative, and never more than its wet ones.

Of one correction or void:
- It leaves its bin just as if this load had been right from the start, or never recorded if it's voided. Every load keeps its place in the order, its own terms and its latest correction. No other bin changes.
- It's refused if its number isn't a load's, if the load already stands that way, or if that load or a later one would have been refused. A refusal changes nothing.
- Any other is accepted if it passes one more check, which is only tested: a delivery stays a delivery, a withdrawal stays a withdrawal, and either can be voided.
- At no point in the corrected order have more wet bushels gone out than had come in.
- It's booked as a new entry, with its reason, and its answer has the figures that were stored. It stands until that load is next corrected or voided.

Of one removal:
- It's accepted just when a bin has that exact name, no wet bushels and no entries, and that bin is then gone from the stored data. A refusal changes nothing.
- No other bin changes, and nor does any entry or the terms.

Of one write under a key:
- If the key has been used, nothing changes. A different write gets `key_reused`. The same write gets its first answer, unless the load that's noted with the key stands voided, and just then it gets `voided`.
- If the key is new and the write is done, the key is stored with that write and its answer.

Of every route, including any that's added later:
- A bin's dry and wet bushels stay equal to the sum of its entries: deliveries minus withdrawals, plus what corrections booked.
- When it's recorded, a load is shrunk by the terms in force, and a withdrawal at its bin's blend. Its dry bushels are its wet ones minus that shrink, apart from a withdrawal's adjustment, as above.
- A correction is of a load in its own bin, and leaves that bin as above.
- A bin's blend and its lowest and highest moisture change only with an entry, and as that load or correction requires. The entry records the bin's new moisture.
- Entries are numbered in turn and dated when they're recorded. None is edited or removed.
- No bin is removed while it has grain, or if it has any entry.
- A used key is never edited or removed.
- Each addition, change or removal of a bin raises a counter, and nothing lowers it. That `/live` then tells the screen is only tested.

That last list is also checked at each write, and no route may skip its proof. Data that's already saved isn't checked again.

Where the proofs stop:
- They start once a request has been read, and end before its reply is written. So it's only tested that what's booked is what was sent, and that a refusal gives the right reason and names the right load.
- They trust the library that stores the data, and don't promise that saving succeeds.
- A load's arithmetic can't crash. That isn't proved of a correction's, but a crash there would save nothing.

## What's only tested
- That the routes pass on the bin and the numbers that were sent, and write their replies correctly, with the right status and code for each refusal, and the earliest refused load in a correction's message.
- That a key is read rightly, that every route's values are all compared, that a fair write under a new key is done, that the load which is noted with a key is the one on its ticket, and that a refused request uses up no key. Keyed writes are compared with the plain model, from three addresses, between power cuts and jumps of the clock. They're also tried at the same moment, on a full disk, after 400 days, and on data that has an earlier build's keys (test/saved_v3). The compiler keeps a route from writing without looking at its key.
- That every route answers 421 to a name that isn't the server's, and changes nothing, whatever address the server listens on. The library makes that check.
- A correction's changes to shrink and adjustment, and what `GET /loads/:entry` shows.
- That a load's kind, wet bushels and moisture are read back rightly from its entry, and that a correction can void either kind of load but can't change its kind. The proofs of a correction take both steps on trust.
- The spreadsheets. Every cell is compared with a plain model (src/model.tests), on generated loads, corrections and voids over three bins and several months, with bins removed and added again, new terms, power cuts and a clock that's set back or years ahead. So are the tickets, the corrections' answers, `GET /loads/:entry` and `GET /bins`. The same runs check that each entry is listed once, and that every balance is one that its bin held.
- That a reason which starts like a formula is marked with a `'` in a sheet, whatever blanks or punctuation come before its sign, and is still answered as it was sent. No spreadsheet was tried.
- That loads which an earlier build saved (test/saved_v1) are read as they were and can be corrected, and that a correction 20,000 loads back takes under two seconds.
- That a removed bin is gone from `GET /bins`, the screen and the sheets, leaves the other bins' rows as they were, and frees its name and its place among the 1,000. That a removal survives a power cut, is done once under a key, works on a bin that an earlier build saved (test/saved_v2), and can't get through along with the bin's first delivery.
- That `/live` sends an event when the bins change, even if one is removed just as another is added.
- That loads and corrections survive crashes and power cuts, that a retry is recorded once, and that two trucks can't take the same grain or be charged the same dry bushels. A truck and a void can't take the same grain either.
- That over many loads, the blend stays with a model that follows each delivery separately.
- That the manager's page puts each figure under its heading, shows a bin's moisture for as long as it has grain, refreshes, says within half a minute when it has lost the server, even if the connection only goes silent, catches up, and asks for the chosen month's ledger. test/screen.sh runs its script against the built server, with a stand-in for the browser. It needs `nodejs`, and is reported as skipped without it.

Nothing tests the page in a real browser.
