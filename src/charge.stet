// A line on a customer's bill. Once it's issued, it never changes.
import json { Json }
import ./cargo { Kilograms }
import ./pricing { Money }

pub type Kind = charge | adjustment

// What happened to the container. The cargo may have been another customer's.
pub type Reason =
  | issued
  | cargo_added
  | cargo_removed
  | cargo_missed_ship
  | price_changed
  | cargo_remeasured

pub Kind is Json
pub Reason is Json

// `amount` is what this line adds, and is negative for a credit. `total` is what the shipment then
// owes for this container, and `chargeable_kg` is what that was worked out from.
pub data Charge {
  customer: Text,
  shipment: Text,
  container: Text,
  kind: Kind,
  reason: Reason,
  amount: Money,
  total: Money,
  chargeable_kg: Kilograms,
  issued_at: Moment,
}
