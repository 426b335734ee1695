# Reviews

## 2027-01-07, of commit 5407839

**No bug found.**

### What was tried, on the built program
- 21,600 random loads, splits, moves, rolls, prices, corrections and departures, many from six callers at once, with kills and restarts between. Every share that was read matched a separate model in exact fractions, odd cents included. Bills, cargo, limits and segregation held too.
- Odd amounts, times, labels, names, cursors and JSON. Another customer's rows, a demoted agent, and ended sessions. Repeats under an `idempotency-key`, also after a kill. A cutoff and a departure time that pass.
- Both folders of old data, a journal cut short, a linked data folder, and a second server on the same data. A journal that lacks a write is refused, and so is the second server.
- 200 shipments, each split across the same 100 containers, with a minimum. The departure took 0.6 s, and each page, price, move and new class under 0.1 s.

### For the owner to decide
README.md or NOTES.md allows each of these. Each was seen, and could hurt someone. The worst come first.

1. **A refused class leaves dangerous goods together on a later ship.** A shipment shares two containers with `base`. One's `departs_at` has passed, with no departure recorded, and the other leaves much later. Reclassifying it as `acid` gets 409 `incompatible`, which names no container, and the later container keeps it under its old class. It works once the departure is recorded. Should the later part be unloaded anyway?
2. **A measurement that shows a container to be overweight can be refused, and then isn't recorded.** The only shipment in an issued 26,000 kg container, measured at 30,000 kg, gets 409 `last_cargo`, and stays aboard at its old weight. The message suggests a roll, which wouldn't help. After `departs_at`, such a measurement gets `over_weight`, so the bills can't be put on the true weight.
3. **An agent's slip about a departure can't be undone.** Unloading cargo that did sail credited its 500.00 and charged that to the other customer. Loading it again got 409 `departed`, and its customer could then cancel it. A container that sailed can be rolled away but not back. An agent can also record a departure that's due in 2099, which bills everyone and closes the sailing for good. Should these need a manager, or be reversible?
4. **Minimums that come to more than the cost make weight count for nothing** (the open question in NOTES.md). With a cost of 2,400.00 and a minimum mistyped as 5,000.00, 20 kg and 20,000 kg each pay 1,200.00, with no warning. With 100.00 and a minimum of 50.00, three shipments pay 33.33, 33.33 and 33.34.
5. **A stranger can bury a sailing's waiting list.** One caller on the loopback address opened 601 accounts and made 12,020 bookings in 19 s before getting 429. Staff can only cancel those one at a time, and can't delete the accounts.
6. **A split can double a shipment's chargeable weight.** 2,000 kg and 2 m³, split as 1,900/0.1 and 100/1.9, counts as 3,800 kg. The agent chooses the split, and the customer pays for it.
7. **Cargo can leave much sooner than it was booked to.** A sailing was moved 14 months earlier, and its cargo stayed aboard.
8. **A pasted label can get past `duplicate_label`.** `MSKU1234565` was accepted twice more on one sailing, with a line break at its end and with a no-break space.

### Noticed
- README.md advises an `idempotency-key` on each load, and each such reply is kept for a day with the whole container in it. Filling the largest sailing took 350 MB of memory and 380 MB of disk with keys, and 29 MB and 3 MB without.
- Filling a container after it's issued adjusts nearly every shipment at each load. For 198 shipments that made 19,680 lines, which are kept for good.
