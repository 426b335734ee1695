// A customer's booking.
import server/store
import ./cargo { Cargo }
import ./segregation { GoodsClass }
import ./short_text { ShortText }

// `sailing` is the one that was booked, and `booked_departure` is when that was then due to leave.
// `booked_class` and `booked` are what the customer declared, and packing goes by `class` and
// `actual`. `waiting` is the part that's in no container.
pub data Shipment {
  customer: Text,
  sailing: Text,
  booked_departure: Moment,
  description: ShortText,
  booked_class: GoodsClass,
  class: GoodsClass,
  booked: Cargo,
  actual: Cargo,
  waiting: Cargo,
  booked_at: Moment,
  is_canceled: Bool = false,
} where not booked.is_empty() and not actual.is_empty() and (not is_canceled or waiting == actual)

pub Shipment is store.Row {
  version = 2

  fn upgrade(take old: ShipmentV1) -> Shipment {
    Shipment {
      customer: old.customer,
      sailing: old.sailing,
      booked_departure: old.booked_departure,
      description: old.description,
      booked_class: old.class,
      class: old.class,
      booked: old.booked,
      actual: old.booked,
      waiting: old.waiting,
      booked_at: old.booked_at,
      is_canceled: old.is_canceled,
    }
  }
}

// A shipment as it was saved before there were corrections.
data ShipmentV1 {
  customer: Text,
  sailing: Text,
  booked_departure: Moment,
  description: ShortText,
  class: GoodsClass,
  booked: Cargo,
  waiting: Cargo,
  booked_at: Moment,
  is_canceled: Bool = false,
} where not booked.is_empty() and (not is_canceled or waiting == booked)

pub ShipmentV1 is store.Row

pub fn Shipment.needs_packing(self) -> Bool { not @is_canceled and not @waiting.is_empty() }

// How many bookings an account may ever make, counting those that it cancels.
pub type BookingLimit = Int where 0 <= it <= max_booking_limit

pub const max_booking_limit = 100_000

// Anyone can join, so this keeps a stranger from filling the server.
pub const starting_booking_limit = 20
