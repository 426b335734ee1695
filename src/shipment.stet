// A customer's booking.
import ./cargo { Cargo }
import ./sailing { Label }
import ./segregation { GoodsClass }

// `sailing` is the one that was booked, and `booked_departure` is when that was then due to leave.
// `waiting` is the part that's in no container.
pub data Shipment {
  customer: Text,
  sailing: Text,
  booked_departure: Moment,
  description: Label,
  class: GoodsClass,
  booked: Cargo,
  waiting: Cargo,
  booked_at: Moment,
  is_canceled: Bool = false,
} where not booked.is_empty() and (not is_canceled or waiting == booked)

pub fn Shipment.needs_packing(self) -> Bool { not @is_canceled and not @waiting.is_empty() }

// How many bookings an account may ever make, counting those that it cancels.
pub type BookingLimit = Int where 0 <= it <= max_booking_limit

pub const max_booking_limit = 100_000

// Anyone can join, so this keeps a stranger from filling the server.
pub const starting_booking_limit = 20
