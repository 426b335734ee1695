// A ship's scheduled voyage from one port to another.
import error
import time
import ./short_text { ShortText, spelling_key }

// A UN/LOCODE, such as NLRTM. It has one spelling, so routes can be compared exactly.
pub type PortCode = Text where is_port_code(it), "must be a five-character UN/LOCODE, such as NLRTM"

fn is_port_code(text: Str) -> Bool {
  text.size == 5 and text.bytes.all(byte => byte is 'A'..='Z' | '2'..='9')
}

// Replies give times in UTC, and RFC 3339 can't write any other year.
pub fn has_four_digit_year(at: Moment) -> Bool {
  Moment.from_ms(time.min_millis) <= at < Moment.from_ms(time.max_millis + 1)
}

// A time as a request gives it. An old sailing may have any.
pub type Time = Moment where has_four_digit_year(it), "must be in the years 0000 to 9999 in UTC"

pub data Sailing {
  vessel: ShortText,
  origin: PortCode,
  destination: PortCode,
  cutoff_at: Moment,
  departs_at: Moment,
  has_departed: Bool = false,  // An agent records this, and it's final.
} where cutoff_at <= departs_at

pub fn Sailing.takes_bookings(self, now: Moment) -> Bool { now < @cutoff_at and not @has_departed }

// Agents go on packing after the cutoff.
pub fn Sailing.takes_cargo(self, now: Moment) -> Bool { now < @departs_at and not @has_departed }

pub fn departed() -> error.Error { error.conflict("that sailing has left", "departed") }

pub fn Sailing.has_route_of(self, other: Sailing) -> Bool {
  @origin == other.origin and @destination == other.destination
}

// Two sailings are the same real one if they have the same vessel, ports and time.
pub type Voyage = (Text, Text, Text, Moment)

pub fn Sailing.voyage(self) -> Voyage {
  (spelling_key(@vessel), @origin, @destination, @departs_at)
}
