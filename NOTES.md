# Notes

## Rules that must always hold
Each of these holds even when several people act at once.

1. **Limits.** No container is over its weight or volume limit.
2. **Segregation.** No container that is still to sail holds goods that can't travel together. Two listed classes stay apart until a manager names their pair to drop it.
3. **Cargo.** None is lost or counted twice. What's waiting and what's in containers add up to the shipment's `actual`, which is `booked` plus the differences in its corrections.
4. **Corrections.** A shipment's `booked` and `booked_class` never change. Its `actual` and `class` change only by a correction, which is never edited or removed.
5. **Departures.** No cargo sails unbilled. Once a container's departure is recorded, only measuring can raise what it holds.
6. **Dividing a cost.** A container's shares add up to its cost, to the cent, and a shipment never pays less than another in it that has less chargeable weight. With a `minimum` of 0, the cost is divided by chargeable weight alone. Minimums that come to more than the cost divide it equally, and no load or price is refused for that. The odd cents then go to the heaviest, or in a tie to the one loaded first.
7. **Nobody is billed twice.** A shipment's lines for a container come to its share of that container, and to nothing once it has left. Only the first of them is a `charge`, even if it leaves and comes back.
8. **Issued lines.** None is ever edited or removed, so a bill changes only by an adjustment that its customer can see. After a change to an issued container's cargo or price, each shipment's latest line for it shows its chargeable weight there now, which is 0 if it has left.
9. **Access.** A customer sees only their own shipments, corrections and charges. Only staff pack and correct, and only managers set costs, limits, labels and the segregation table.
10. **Labels.** A new or corrected label has only A to Z in either case, 0 to 9, ASCII spaces and hyphens, with at least one letter or digit. No change gives a container a label that matches another's on its sailing. Labels match if they differ only in ASCII spaces, hyphens or the case of A to Z.
11. **Sailings.** A new sailing or schedule has its times in the years 0000 to 9999 in UTC. No change gives a sailing the vessel, ports and `departs_at` of another that's still to sail. Vessels match as labels do.
12. **Room on the server.** No booking takes an account past its `booking_limit`, which counts every booking that it has ever made. A customer can't use up the server's room with requests that change nothing.

## Other rules

### Booking
- Only a class in the segregation table can be booked or loaded, spelled exactly as it is there, so nothing can be booked until there's a table.
- A customer can't edit a booking. It's canceled and made again, and the canceled one stays on record. Its customer or any of the staff can cancel it, even after the cutoff, and that's final. Canceling again leaves its `idempotency-key` unused.

### Sailings and packing
- Cargo can go on the sailing that was booked, or on any between the same ports that leaves no sooner. If the booked one is rescheduled, "no sooner" goes by the earlier of its time now and its time at booking, and a departure that's recorded early changes neither. Cargo that's aboard stays there, even if its ship is rescheduled to leave sooner.
- A departure can be recorded ahead of schedule, and until it's recorded a manager can reschedule the sailing. Nothing is issued just because the time has passed.
- Unloading or moving cargo from a container whose ship has left says that the cargo missed it. The agent's word is taken for that.
- A split has to leave both weight and volume behind, or neither. Parts of one shipment in the same container count as one.
- The last cargo can't leave an issued container while its cost is above zero. An agent can roll the whole container, or a manager can set the cost to 0 first.
- A label is shown as it was typed.
- A request gets `duplicate_label`, `duplicate_sailing` or `drops_pair` only if nothing else is wrong with it.

### Limits and the segregation table
- A limit or a table that conflicts with packed cargo is refused until that's unloaded. A container that has sailed doesn't hold up a new table.
- A pair counts both ways, and a class that's paired with itself keeps two shipments of it apart. A pair that the present table lists both ways is shown twice in `pairs`, and naming it once drops it. A null `drop` gets 400.
- A table may drop the class of waiting cargo, which then can't be loaded until the class is listed again or the cargo is reclassified. It can still be measured, but confirming the dropped class gets `unknown_class`.

### Corrections
- A corrected part keeps its place in the loading order. If it has to be unloaded, all of it goes to wait, as corrected, and the bills get just the lines of an ordinary unload. No other shipment's cargo moves.
- A correction is recorded even if it only confirms what we had. Its customer sees all of it, with the note as the agent typed it.

### Bills
- A split shipment is weighed part by part, so a dense part and a bulky part can come to more than the whole would have. It pays the minimum in each container, and its `chargeable_kg` stays the cargo's own.
- A price that leaves out `minimum` has one of 0, even if it replaces one that had more, and a null gets 400.
- An empty container that was never issued is charged to nobody.
- Issuing again, the same price, a roll, new limits, a new label, a new class for cargo that stays and a measurement that only confirms each add no line.
- A customer's lines are listed in the order that they were issued. In a container's list, the lines of one change are grouped by customer.
- Customers see their own chargeable weight and amounts once those are issued, and an adjustment may say that other cargo came, went or was measured, but never whose. They aren't shown estimates, a container's cost or minimum, or what else is in it. No new id, cursor or refusal gives those away, though a customer may work out something of them from their own amounts.
- There's one currency, and payments aren't recorded.

### Accounts
- Accounts can't be deleted. Staff can change the role only of someone below them, and can't give one above their own.
- A manager can set anyone's booking limit, even their own or an admin's. Staff have one too, and a change of role leaves it alone.
- `?customer=` takes a member's id. Staff who give anything else, such as a name, get an empty list.

### Sizes
- A container holds at most 200 shipments, a sailing 100 containers, and the table 100 classes.
- A class is at most 40 bytes. A label, a vessel, a description or a note is at most 200.
- A shipment or a limit is at most 1,000,000 kg and 10,000 m³, and a cost or a minimum at most 1,000,000,000. `kg_per_m3` is from 1 to 10,000.

### Old data
What an older build saved may break a newer rule. It stays as it is and goes on working, and the rule applies to what changes.
- A container may have a label with any characters, or share one on its sailing. Sending it exactly the label that it has gets 200, and any other spelling is a new label. Its other characters count in matching, so `MSKU 123456/5` doesn't stop `MSKU1234565` from being entered.
- A sailing may have a time outside the years 0000 to 9999, or repeat another. Once it's moved to another time, it can't be moved back.
- A shipment's latest line may show a stale weight. The container's next change of cargo or price puts that right, with that change's reason.
- A container from before there were minimums has a minimum of 0.
