# Reviews

Nothing below is still open. The ticket of commit e252393 had the bug and four of the cases mended, and settled the rest as built. README.md and NOTES.md say what holds today.

## 2027-01-07, of commit 5407839

**No bug found.**

### What was tried, on the built program
- 21,600 random loads, splits, moves, rolls, prices, corrections and departures, many from six callers at once, with kills and restarts between. Every share that was read matched a separate model in exact fractions, odd cents included. Bills, cargo, limits and segregation held too.
- Odd amounts, times, labels, names, cursors and JSON. Another customer's rows, a demoted agent, and ended sessions. Repeats under an `idempotency-key`, also after a kill. A cutoff and a departure time that pass.
- Both folders of old data, a journal cut short, a linked data folder, and a second server on the same data. A journal that lacks a write is refused, and so is the second server.
- 200 shipments, each split across the same 100 containers, with a minimum. The departure took 0.6 s, and each page, price, move and new class under 0.1 s.

### For the owner to decide
README.md or NOTES.md allows each of these. Each was seen, and could hurt someone. The worst come first.

1. **A refused class leaves dangerous goods together on a later ship.** A shipment shares two containers with `base`. One's `departs_at` has passed, with no departure recorded, and the other leaves much later. Reclassifying it as `acid` gets 409 `incompatible`, which names no container, and the later container keeps it under its old class. It works once the departure is recorded. Should the later part be unloaded anyway?
2. **A measurement that shows a container to be overweight can be refused, and then isn't recorded.** The only shipment in an issued 26,000 kg container, measured at 30,000 kg, gets 409 `last_cargo`, and stays aboard at its old weight. The message suggests a roll, which wouldn't help. After `departs_at`, such a measurement gets `over_weight`, so the bills can't be put on the true weight.
3. **An agent's slip about a departure can't be undone.** Unloading cargo that did sail credited its 500.00 and charged that to the other customer. Loading it again got 409 `departed`, and its customer could then cancel it. A container that sailed can be rolled away but not back. An agent can also record a departure that's due in 2099, which bills everyone and closes the sailing for good. Should these need a manager, or be reversible?
4. **Minimums that come to more than the cost make weight count for nothing** (the open question in NOTES.md). With a cost of 2,400.00 and a minimum mistyped as 5,000.00, 20 kg and 20,000 kg each pay 1,200.00, with no warning. With 100.00 and a minimum of 50.00, three shipments pay 33.33, 33.33 and 33.34.
5. **A stranger can bury a sailing's waiting list.** One caller on the loopback address opened 601 accounts and made 12,020 bookings in 19 s before getting 429. Staff can only cancel those one at a time, and can't delete the accounts.
6. **A split can double a shipment's chargeable weight.** 2,000 kg and 2 m³, split as 1,900/0.1 and 100/1.9, counts as 3,800 kg. The agent chooses the split, and the customer pays for it.
7. **Cargo can leave much sooner than it was booked to.** A sailing was moved 14 months earlier, and its cargo stayed aboard.
8. **A pasted label can get past `duplicate_label`.** `MSKU1234565` was accepted twice more on one sailing, with a line break at its end and with a no-break space.

### Noticed
- README.md advises an `idempotency-key` on each load, and each such reply is kept for a day with the whole container in it. Filling the largest sailing took 350 MB of memory and 380 MB of disk with keys, and 29 MB and 3 MB without.
- Filling a container after it's issued adjusts nearly every shipment at each load. For 198 shipments that made 19,680 lines, which are kept for good.

## 2027-01-07, a second review, of commit 48d52f0

**One bug found.** It loses no data, and doesn't touch cargo or money.

### Bug: a few accounts can still stop everyone's bookings, even with a `booking_limit` of 0
**Input.** Start the server with `STET_MEMORY=256M`. A stranger joins seven times, and makes one booking from each account, with a description of 200 `\u0001` characters. A manager sets all their limits to 0. The stranger then repeats `POST /shipments/:id/cancel` on that one booking, with a new `idempotency-key` each time. When an account is refused, they go on to the next, and they keep calling at the end. Meanwhile Ann, an ordinary customer, books once a second.

**The right answer.** Ann gets 201. The owner asked for this harm to be mended in the ticket of commit 02a142f ("A stranger can stop everyone's bookings"), and README.md excepts only "someone who opens very many accounts".

**What it did.** After 32 s and 77,874 cancellations that changed nothing, Ann got 507 `memory`, and so did all 60 of her bookings in the next minute. `POST /join` got 503, even after the stranger stopped and the server was restarted. Bookings worked again after the restart, and within 5 s in runs where the stranger stopped at the first refusal. Signing in and loading worked throughout.

More memory takes more accounts to fill: 4 at 128 MB, and 28 at 1 GB, in about two minutes. With a description of 200 plain letters, 256 MB took 17. A much larger server would take the "very many" that README.md allows for.

### What else was tried, on the built program
- Data that four older builds wrote (fbb7b96, f57dad7, db4921e and 2ba0a3e), in 30 random histories that upgraded through some of them to this one, with kills between. Nothing changed in an upgrade, and about 4,400 later changes gave the right shares, lines and weights. The build of 2ba0a3e refuses today's data, and leaves it whole.
- A sailing with 20,000 different shipments of 50 customers, under a table of 100 classes and 9,100 pairs. The departure took 0.7 s.
- 500,600 lines on one container, with a customer paging as they were issued, a rewrite of the journal and then a kill. No line was skipped or lost, and a move still took 0.03 s.
- A disk that refuses a change of price, and then has room again. It got 507, and the bills still added up.
- A write that's half sent when its caller is demoted, logs out or changes their password. Each was refused.
- Malformed pairs in a table, ids of up to 60,000 bytes, and pages of sailings with tied times from the years 0000 to 9999.

### For the owner to decide
The documents allow each of these, or don't say. Each was seen, and the worst come first.

1. **A sailing that's entered twice gets past `duplicate_label`.** The same vessel, ports and times were accepted twice, and MSKU1234565 on each. One took 20,000 kg of acid and the other 20,000 kg of base, under limits of 26,000 kg, and both departed and were billed. No route removes the extra sailing. Should a repeated sailing be refused?
2. **A table made from an old copy silently drops a newer pair.** One request added `gas` and kept it from `acid`. The next added `food` to a copy without that pair and got 200, and nothing then kept gas from acid. Should a new table have to say which one it replaces, as a measurement does with `was`?
3. **Nobody can take away an admin's role.** An account that was made `admin` couldn't be demoted by the first admin, by itself, or by a new admin from `ADMIN_NAME`. Each got 403 `outranked`. No route disables an account or resets a password, so an admin who leaves keeps their access.
4. **Cargo that missed a ship which left early can't take the next one.** A sailing due on 10 March had its departure recorded in January. Its waiting cargo got 409 `too_early` for a sailing on 8 March, and correcting the schedule got 409 `departed`. Should "no sooner" go by when the ship really left?
5. **Two slips get 200 with no warning.** A cancellation that's sent with a `cargo`, as a partial unload is, cancels the whole booking for good. `GET /charges?customer=ann`, with a name in place of an id, gives an empty list, as if she owed nothing.
