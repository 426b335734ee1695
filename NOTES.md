# Notes

## Open questions about the spec
- **What if all the cargo leaves a container whose charges are issued?** Nobody would be left to share its cost, so the last of it can't leave while the cost is above zero. An agent can roll the whole container to another sailing, or a manager can set the cost to 0 first. A container that's empty and not yet issued is charged to nobody.
- **What is a split shipment's chargeable weight?** Each container weighs only the part that it holds. So a dense part and a bulky part can come to more than the whole shipment would have.
- **What if a new limit or segregation table doesn't fit what's already packed?** It's refused until agents have unloaded the cargo in the way. A container that has sailed doesn't hold up a new table.

## Rules that must always hold
1. No container is over its weight or volume limit, even when two agents load it at once.
2. No container that is still to sail holds goods that can't travel together.
3. The customers' shares of a container add up to its cost, to the cent, after every split or move.
4. No cargo is lost or counted twice: what's waiting and what's in containers add up to what was booked.
5. Nobody is billed twice: a shipment's charges for a container come to its share of that container, and to nothing once it has left.
6. An issued charge is never edited or removed. It changes only by an adjustment that the customer can see.
7. A customer sees only their own shipments and charges. Only staff pack, and only managers set costs, limits and the segregation table.
