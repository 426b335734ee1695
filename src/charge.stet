// A line on a customer's bill. Once it's issued, it never changes.
import json { Json }
import ./cargo { Kilograms }
import ./pricing { Money }

pub type Kind = charge | adjustment

// What happened to the container. The cargo may have been another customer's.
pub type Reason = issued | cargo_added | cargo_removed | cargo_missed_ship | price_changed

pub Kind is Json
pub Reason is Json

// `amount` is what this line adds, and is negative for a credit. `total` is what the shipment then
// owes for this container, and `chargeable_kg` is what that was worked out from.
pub data Charge {
  customer: Text,
  shipment: Text,
  container: Text,
  kind: Kind,
  reason: Reason,
  amount: Money,
  total: Money,
  chargeable_kg: Kilograms,
  issued_at: Moment,
}

// Returns the line that takes a shipment from what it has been billed for a container, if anything,
// to what it now owes. Returns none if the bill is already right.
pub fn correction(billed: Money?, due: Money) -> (Kind, Money)? {
  claim (billed else 0) + (result?.1 else 0) == due

  // A shipment that has been charged is never charged afresh.
  claim (result?.0 == :charge) == (billed is none)

  earlier = billed else return (:charge, due)
  if due == earlier { none } else { (:adjustment, due - earlier) }
}

expect correction(none, 0) == (:charge, 0)
expect correction(7.50, 5) == (:adjustment, -2.50)
expect correction(5, 5) is none
