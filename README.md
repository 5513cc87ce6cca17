# Grain Bin Shrink Ledger

This is an HTTP service that tells a country grain elevator how much grain its bins really hold. The scale house records each truck that comes in or goes out. The manager watches the bins on a live screen, and downloads each month's ledger as a spreadsheet.

Nobody signs in, so anyone who can reach the server can read and change its data. Keep it on a private network.

## Wet bushels, dry bushels and shrink
An elevator buys grain with water in it, and sells it as if it had been dried to a standard moisture. So the ledger counts grain in two ways.

- **Wet bushels** are what the scale weighs, water and all.
- **Shrink** is what a load would lose in being dried to the standard. It loses a fixed share, called the shrink factor, for each point of moisture above standard. A load at or below standard shrinks by zero.
- **Dry bushels** are the wet bushels minus the shrink.

The standard and the factor are called the **terms**, and they start at 15.00% and 1.4% a point. So 1,000 wet bushels at 20% are five points over, shrink by 7%, and count as 930.0 dry.

A **load** is a delivery or a withdrawal. A delivery is shrunk at its own moisture. Grain mixes in a bin, so a withdrawal is shrunk at the bin's **blend**, which is the average moisture of what's in it, weighted by wet bushels. Each load, and each correction of one, is a numbered **entry** in the ledger.

A blended bin can run out of dry bushels before it runs out of grain, because grain that's drier than standard lowers the blend but earns no extra bushels. Its last trucks then carry an **adjustment**, which lowers their charge so that the bin stops at 0.0 dry. Rounding or new terms can call for an adjustment too, and it raises the charge if the bin would be left with more dry bushels than wet ones.

## Running it
Build the server and start it:

    stet build
    TIME_ZONE=America/Chicago tmp/main

The manager's screen is now at http://127.0.0.1:8080/. In another terminal, add a bin, weigh in two trucks, and load one out:

    curl 127.0.0.1:8080/bins --json '{"name": "north"}'
    curl 127.0.0.1:8080/bins/north/deliveries --json '{"wet_bushels": 3000, "moisture": 16}'
    curl 127.0.0.1:8080/bins/north/deliveries --json '{"wet_bushels": 1000, "moisture": 20}'
    curl 127.0.0.1:8080/bins/north/withdrawals --json '{"wet_bushels": 500}'

Each load is answered with its ticket. The deliveries count as 2,958.0 and 930.0 dry, and blend to 17.00%. That's two points above standard, so the 500 bushels that go out are charged as 486.0 dry, which leaves 3,402.0.

Suppose that the second truck, which is entry 2, was really at 22%. Correct it, look at the withdrawal again, and download the month:

    curl 127.0.0.1:8080/loads/2/corrections --json '{"wet_bushels": 1000, "moisture": 22, "reason": "meter read 22"}'
    curl 127.0.0.1:8080/loads/3
    curl -OJ 127.0.0.1:8080/ledgers/$(TZ=America/Chicago date +%Y-%m)

The bin becomes what it would have been all along, which is 17.50% and 3,377.5 dry. The withdrawal was `recorded` at 486.0 dry, and is `now` 482.5. The sheet's earlier rows keep their figures, and the correction is a new row that books the whole difference of -24.5 dry bushels. If a load went in the wrong bin, void it and record it again.

These environment variables configure the server:

- `TIME_ZONE` says when a month ends, and is UTC if it isn't set.
- `HOST` and `PORT` say where the server listens, and default to 127.0.0.1 and 8080.
- `DATA` names the data's folder, and defaults to data/. After the first run, set `DATA_THERE=1`, or a mistyped `DATA` starts an empty ledger.
- `HOSTS` lists the server's domain names, as in `HOSTS=scale.example`. The server answers to those, to IP addresses and to names with no dot. Any other name gets 421, so that an outside web page can't reach the ledger through an office browser. Don't set `HOSTS=*`, which lists every name.

## Routes
| Route | What it does |
|-|-|
| `POST /bins` | Adds a bin, up to 1,000. Its `name` is up to 40 letters, digits, `-` or `_` |
| `GET /bins`, `GET /bins/:name` | Shows wet and dry bushels, and the blended, lowest and highest moisture |
| `DELETE /bins/:name` | Removes a bin that has never had a load, frees its name, and answers 204. It isn't an entry |
| `POST /bins/:name/deliveries` | Records `wet_bushels` at `moisture`, and returns the ticket |
| `POST /bins/:name/withdrawals` | Records `wet_bushels` going out, and returns the ticket. Its `dry_bushels` are what the bin was charged, and a negative `adjustment` lowered that charge |
| `GET /loads/:entry` | Shows a load as `recorded` and as it stands `now`, which is null if it's voided |
| `POST /loads/:entry/corrections` | Takes the right `wet_bushels`, a delivery's `moisture`, and a `reason` of up to 200 characters. Returns the changes to the totals of the bin's sheets. The latest correction stands, and brings back a voided load |
| `POST /loads/:entry/void` | Takes a `reason`, and returns the same |
| `GET /live` | Sends a server-sent `changed` event at once, and more as bins change. Read `GET /bins` at each. A quiet stream gets a comment every 15 seconds |
| `GET /ledgers/2027-01`, `GET /bins/:name/ledgers/2027-01` | Gives a month as CSV, with opening and closing balances. All of a withdrawal's signs are reversed. A correction or a void is a row in the month that it was made, with the load that it `corrects` and its `reason` |
| `GET /terms`, `PUT /terms` | Shows or sets the `standard_moisture`, and the `shrink_factor` in percent for each point above it |
| `GET /healthz` | Says that the server is up |

Bushels have one decimal place, moisture two and the factor four, and finer numbers are refused. Results are rounded to the nearest, with a half going up.

A load is refused with 409 `not_enough_grain` if it's more than the bin's wet bushels, with 409 `bin_full` if it would take the bin past 100 million bushels, or with 422 `too_wet` if it would shrink by more than its size. A correction or a void is refused in the same way if its load or a later one would have been, and the message names the earliest. It gets 409 `no_change` if the load already stands as asked. A bin's removal is refused with 409 `not_empty` if it has any wet bushels, or else with 409 `has_entries` if it has ever had a load, even a voided one.

## Sending a ticket again
Send a load, or any other write, with an `Idempotency-Key` header, such as its scale ticket's number. At most one write is ever done under a key. A key belongs to the whole elevator, on every route, and stays used for good. So where ticket numbers can recur, put the year or the scale in the key, as in `2027-east-4711`.

- A *repeat* has the same method, path and values, whatever its spacing, the order of its fields or how its numbers are written. From any computer, it gets the first answer, with the header `x-already-done`.
- A repeat of a load that stands voided gets 409 `voided` instead. To record the load again, use a new key, such as `4711-b`. If a correction brings the load back, a repeat gets the first answer again, with the figures as they were then.
- Any other valid request under that key gets 409 `key_reused`.

None of these changes anything. A request that's refused uses up no key.

## Limits
- One pair of terms serves every bin, whatever the crop. A load keeps the terms that it was recorded under, so a correction can't mend terms that were mistyped.
- A bin that's never emptied goes on losing dry bushels on paper when dry and wet grain blend in it. Suppose that it holds 50,000 at 15%, and that over and over, 1,000 at 13% and 1,000 at 17% come in and 2,000 go out. It loses 28.0 dry bushels each time, and after 500 rounds it shows 36,000.0.
- A load that's voided and recorded in another bin goes last there, so that bin's earlier withdrawals aren't charged afresh.
- A correction goes through all of its bin's loads, and other writes wait for it. That took about 15 ms for a bin of 20,000 loads, and nearly a second for a million.
- `/healthz` says that the server is up even while nothing can be saved.
- A month of around a million entries may be too large to download.
- Each used key is kept with its answer, in memory as well as on disk. A million loads took about 460 MB of memory with keys, and 90 MB without.
- This build reads the data of earlier builds, but they may refuse what it writes, so back up `DATA` before an upgrade. If you upgrade from a build whose keys lasted a day, those keys are forgotten. Let every retry finish first, or its load will be booked twice.
- Keep the server's clock right. A load that's dated by a wrong clock goes in the month of the loads around it. So a rightly dated load can land in another month, if as many beside it have wrong dates, and a month that's over can change.
- Open a sheet with commas as its only separator. A reason's cell begins with a `'` whenever `=`, `+`, `-` or `@` comes before its first ASCII letter or digit, so that it isn't run as a formula. Another separator could start a cell in the middle of a reason.
- A spreadsheet may show a bin's name as a date if it looks like one, such as `Dec27` or `MAR1`. Choose another name, or import that column as text.

## What's proved
`stet prove` shows that these hold for every input.

- **Loads.** Each load's shrink, its effect on the blend and any adjustment are worked out as described above. The blend lies between the lowest and highest moisture delivered since the bin was last empty, and a bin's dry bushels lie between zero and its wet ones. A load for a bin that exists is accepted unless it's too wet, overfills the bin or overdraws it. It's booked as a new entry, and its ticket has the figures that were stored.
- **Corrections.** A correction or a void leaves its bin just as if the load had been right from the start, or never recorded, and changes no other bin. It's accepted just when it changes how a load stands, keeps that load's kind, and leaves no load that would have been refused. So it never makes a bin give out grain that it didn't hold.
- **Removals.** A bin can be removed just when it has no grain and no entries, and no other bin or entry changes.
- **Keys.** Nothing changes under a used key. The same write gets its first answer, unless the load that's noted with the key stands voided. A write that's done under a new key is stored with its answer.
- **Every route, including any that's added later.** A bin's bushels stay equal to the sum of its entries, and its figures change only as a new entry requires. Entries are numbered in turn and dated when they're recorded, and a load is shrunk by the terms in force. No entry or used key is edited or removed, and no bin that has grain or entries is removed. These rules are also checked at each write, but data that's already saved isn't checked again.

The proofs start once a request has been read, and end before its reply is written. They trust the library that stores the data, and don't promise that saving succeeds. A load's arithmetic can't crash. That isn't proved of a correction's, but a crash there would save nothing.

## What's only tested
`stet test --scripts` tests the rest. Most tests run the real server on a simulated disk, network and clock, and some compare it with a slow, plain model on generated writes.

- **Requests and replies.** The routes book what was sent, give the right status and code, and name the right load in a refusal. Every route answers 421 to a name that isn't the server's.
- **The blend over many loads.** Its rounding doesn't take it away from a model that follows each delivery separately.
- **Parts of a correction.** Tests cover its changes to shrink and adjustment, and what `GET /loads/:entry` shows. They also cover reading a load's kind and figures back from its entry, and the check that a correction keeps that kind. The proofs take those two steps on trust.
- **Parts of a keyed write.** The key is read rightly, all of the request's values are compared, and the right load is noted with it. A fair write under a new key is done, and a refused one uses up no key.
- **The spreadsheets.** Every cell matches the model, even after a wrong clock, and text that looks like a formula is marked. No real spreadsheet was tried.
- **The live screen.** `/live` tells of each change, and the page shows the right figures and says when it has lost the server. Its script is run in `nodejs`, or skipped without that. No real browser was tried.
- **Failures and old data.** Writes survive crashes and power cuts, a full disk is refused cleanly, and callers who come together can't take the same grain. Data that earlier builds saved still opens.

NOTES.md lists the rules that must always hold, and AGENTS.md says where things are in the code.
