# Notes

## Open questions about the spec
None.

## Rules that must always hold
1. No container is over its weight or volume limit, even when two agents load it at once, or one loads it while another corrects its cargo.
2. No container that is still to sail holds goods that can't travel together.
3. The customers' shares of a container add up to its cost, to the cent, after every split or move.
4. No cargo is lost or counted twice: what's waiting and what's in containers add up to the shipment's `actual`, which is `booked` plus the differences in its corrections.
5. Nobody is billed twice: a shipment's charges for a container come to its share of that container, and to nothing once it has left. Only the first of those lines is a `charge`, even if it leaves and comes back.
6. An issued charge is never edited or removed. It changes only by an adjustment that the customer can see.
7. A customer sees only their own shipments, corrections and charges. Only staff pack and correct, and only managers set costs, limits, labels and the segregation table.
8. No cargo sails unbilled.
9. No change gives a container the label of another on its sailing, even when two people act at once. Labels match if they differ only in spaces, hyphens or the case of A to Z.
10. After a change to an issued container's cargo or price, each shipment's latest line for it shows its chargeable weight there now, which is 0 if it has left.
11. No booking takes an account past its `booking_limit`, even when several arrive at once. Every booking that it has ever made counts, canceled ones too.
12. A new sailing or schedule has its times in the years 0000 to 9999 in UTC.
13. A shipment's `booked` and `booked_class` never change. Its `actual` and `class` change only by a correction, which is never edited or removed.
14. Only measuring can raise what a container holds once its departure is recorded.
15. A container whose `minimum` is 0 is divided by chargeable weight alone.
16. In one container, a shipment never pays less than another that has less chargeable weight.
17. A customer can't use up the server's room with requests that change nothing.
18. Two listed classes stay apart until a manager names their pair to drop it, even when two act at once.
19. A new or corrected label has only A to Z in either case, 0 to 9, ASCII spaces and hyphens, with at least one letter or digit.
20. No change makes one sailing repeat another that's still to sail, even when two people act at once. They repeat if they have the same vessel, ports and `departs_at`, and vessels match as labels do.
21. Minimums that come to more than a container's cost divide it equally. The odd cents go to the heaviest, or in a tie to the one loaded first, and no load or price is refused for it.

## Other rules
- A shipment whose share, before rounding, is below its container's `minimum` pays exactly that. The others divide what's left by chargeable weight, and any that then fall below it pay it too. It counts for each shipment in each container, and `chargeable_kg` stays the cargo's own.
- A price that leaves out `minimum` has one of 0, even if it replaces one that had more, and a null gets 400. Containers from before there were minimums have 0. It may be above the cost.
- The last cargo can't leave an issued container while its cost is above zero. An agent can roll the whole container, or a manager can set the cost to 0 first. An empty container that was never issued is charged to nobody.
- A split shipment is weighed part by part, so a dense part and a bulky part can come to more than the whole would have.
- A limit or a segregation table that conflicts with packed cargo is refused until that's unloaded. A container that has sailed doesn't hold up a new table.
- A table gets `drops_pair` only if nothing else is wrong with it. A pair that the present table lists both ways is shown twice in `pairs`, and naming it once drops it. A null `drop` gets 400.
- A table may drop the class of waiting cargo, which then can't be loaded until the class is listed again or the cargo is reclassified. It can still be measured, but confirming the dropped class gets `unknown_class`.
- An adjustment may say that other cargo came, went or was measured, but never whose. A customer may be able to work out something of a container's cost, minimum and load from their own amounts.
- A sailing may be rescheduled to leave sooner than its cargo was booked to, and the cargo stays aboard.
- Cargo can go on the sailing that was booked, or on any between the same ports that leaves no sooner. If the booked one is rescheduled, "no sooner" goes by the earlier of its time now and its time at booking. A departure that's recorded early doesn't change either of those.
- Unloading or moving cargo from a container whose ship has left says that the cargo missed it. The agent's word is taken for that.
- A request gets `duplicate_sailing` only if nothing else is wrong with it. Old data may repeat a sailing, and each of those works like any other, but one that's moved to another time can't be moved back.
- A recorded departure is final, even if it's recorded ahead of schedule. Until then a manager can reschedule the sailing. Nothing is issued just because the time has passed.
- An old sailing with a time outside the years 0000 to 9999 goes on showing it until it's rescheduled.
- A corrected part keeps its place in the loading order. If it would break its container's limits or segregation, all of it is unloaded to wait, as corrected, and the bills get just the lines of an ordinary unload. No other shipment's cargo moves.
- Once a container's `departs_at` has come, or its departure is recorded, a correction never unloads it. Figures over its limits are refused, and so is a clashing class until the departure is recorded. If one container refuses a class, no part of the shipment changes.
- A correction is recorded even if it only confirms what we had. Its customer sees all of it, with the note as the agent typed it.
- Rolling a container keeps its price and its charges.
- A label is shown as it was typed, and different sailings may share one. Only the ASCII space and hyphen are ignored in matching. A request gets `duplicate_label` only if nothing else is wrong with it.
- Old data may repeat a label on a sailing, and those containers work like any others. Sending one of them exactly the label that it has changes nothing and gets 200, but another spelling of it is refused while the other container has it.
- An old label may have any characters, and its container works like any other. Sending it exactly the label that it has corrects nothing, and gets 200. It matches as it always did, so `MSKU 123456/5` doesn't stop `MSKU1234565` from being entered.
- A split has to leave both weight and volume behind, or neither. Parts of one shipment in the same container count as one.
- Only a class in the segregation table can be booked or loaded, spelled exactly as it is there, so nothing can be booked until there's a table. A pair counts both ways, and a class that's paired with itself keeps two shipments of it apart.
- A customer can't edit a booking. It's canceled and made again, and the canceled one stays on record. Its customer or any of the staff can cancel it, even after the cutoff, and that's final. Canceling again gets 200 with the shipment, and leaves its `idempotency-key` unused.
- Customers see their own chargeable weight and amounts once those are issued. They aren't shown estimates, a container's cost or minimum, or what else is in it, and no new id, cursor or refusal gives those away.
- A weight counts as changed if it isn't the one on the shipment's latest line. So an old bill with a stale weight is put right by the container's next change of cargo or price, with that change's reason. Issuing it again, the same price, a roll, new limits, a new label, a new class for cargo that stays or a measurement that only confirms add no line.
- A customer's lines are listed in the order that they were issued. In a container's list, the lines of one change are grouped by customer.
- `?customer=` takes a member's id. Staff who give anything else, such as a name, get an empty list.
- There's one currency, and payments aren't recorded.
- Accounts can't be deleted. Staff can change the role only of someone below them, and can't give one above their own.
- A manager can set anyone's booking limit, even their own or an admin's. Staff have one too, and a change of role leaves it alone. An admin made from `ADMIN_NAME` hasn't joined, and so starts at 100,000.
- Sizes: 200 shipments in a container, 100 containers on a sailing, and 100 classes. A shipment or a limit is at most 1,000,000 kg and 10,000 m³, a cost or a minimum at most 1,000,000,000, and the factor 1 to 10,000.
