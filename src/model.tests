// A plain model of the desk's rules, and the steps that it can take. It calls none of the server's
// code, and counts in grams, liters, cents and days of March. Its clock is always in the morning,
// and every cutoff and departure is at noon.

pub type Box = Int where 0 <= it <= 3
pub type Voyage = Int where 0 <= it <= 3
pub type Consignment = Int where 0 <= it <= 6  // One that's past the last booking means the last.
pub type Person = Int where 0 <= it <= 1
pub type Day = Int where 1 <= it <= 20
pub type Small = Int where 1 <= it <= 4
pub type Limit = Int where 4 <= it <= 12
pub type Quota = Int where 0 <= it <= 8
pub type Grams = Int where 1 <= it <= 4_000_000
pub type Liters = Int where 1 <= it <= 4_000
pub type Slack = Int where -1 <= it <= 1
pub type FewCents = Int where 0 <= it <= 1_000
pub type AnyCents = Int where 0 <= it <= 100_000_000_000
pub type Factor = Int where 1 <= it <= 10_000

// Whole tons and cubic meters often tie, or fill a container exactly. `nearly` is so many grams and
// liters from all that's there.
pub type Wanted = all | whole(Small, Small) | exact(Grams, Liters) | nearly(Slack, Slack)
pub type Limits = whole(Limit, Limit) | nearly_full(Slack, Slack)
pub type Found = about(Wanted) | filling(Slack, Slack) | largest(Slack, Slack)
pub type Price = low(FewCents, Small) | exact(AnyCents, Factor)

// `fraction` is about a half, a third and so on of the cost, which so many shipments can only just
// all pay, or not quite.
pub type Minimum = left_out | low(FewCents) | fraction(Small, Slack) | exact(AnyCents)

pub type Class = general | acid | base
pub type Table = lax | acid_from_base | acid_from_acid | without_base
pub type Dropping = left_out | acid_and_base | acid_and_acid

// The ways to type a label, and the real container that each one names.
pub table Label | typed: Str | names: Int {
  a             | "A"        | 0
  padded_a      | " a-"      | 0
  z             | "Z"        | 1
  small_z       | "z"        | 1
  az            | "AZ"       | 2
  spaced_az     | "a - -Z"   | 2
  za            | "ZA"       | 3
  dotted_az     | "A.Z"      | 4
  dashes        | "- -"      | 5
  az9           | "AZ9"      | 6
}

fn Label.is_mistyped(self) -> Bool { self is :dotted_az | :dashes }

pub type Step =
  | load(Box, Consignment, Wanted)
  | unload(Box, Consignment, Wanted)
  | move(Box, Box, Consignment, Wanted)
  | measure(Box?, Consignment, Found)
  | measure_stale(Box?, Consignment)
  | reclassify(Consignment, Class)
  | issue(Box)
  | roll(Box, Voyage)
  | relabel(Box, Label)
  | reprice(Box, Price, Minimum)
  | limit(Box, Limits)
  | segregate(Table, Dropping)
  | book(Person, Voyage, Class, Grams, Liters)
  | cancel(Person, Consignment)
  | limit_bookings(Person, Quota)
  | reschedule(Voyage, Day, Day)
  | depart(Voyage)
  | wait(Small)
  | crash

pub data Load { grams: Int, liters: Int }

pub const no_load = Load { grams: 0, liters: 0 }

const largest_load = Load { grams: 1_000_000_000, liters: 10_000_000 }

fn Load.fits(self, limits: Load) -> Bool { @grams <= limits.grams and @liters <= limits.liters }
fn Load.is_real(self) -> Bool { @grams > 0 and @liters > 0 }
fn Load.negated(self) -> Load { Load { grams: -@grams, liters: -@liters } }

// The result is always an amount that a request may give.
pub fn Load.nudged(self, grams: Int, liters: Int) -> Load {
  Load {
    grams: (@grams + grams).clamp(1, largest_load.grams),
    liters: (@liters + liters).clamp(1, largest_load.liters),
  }
}

fn whole(tons: Int, m3: Int) -> Load { Load { grams: tons * 1_000_000, liters: m3 * 1_000 } }

fn total(loads: [Load]) -> Load {
  Load { grams: loads.sum(load => load.grams), liters: loads.sum(load => load.liters) }
}

pub fn Wanted.of(self, there: Load) -> Load {
  match self {
    :all => there
    :whole(tons, m3) => whole(tons, m3)
    :exact(grams, liters) => Load { grams, liters }
    :nearly(grams, liters) => there.nudged(grams, liters)
  }
}

pub fn Limits.around(self, loaded: Load) -> Load {
  match self {
    :whole(tons, m3) => whole(tons, m3)
    :nearly_full(grams, liters) => loaded.nudged(grams, liters)
  }
}

pub fn Price.cents_and_factor(self) -> (Int, Int) {
  match self {
    :low(cents, tons_per_m3) => (cents, tons_per_m3 * 1_000)
    :exact(cents, kg_per_m3) => (cents, kg_per_m3)
  }
}

pub fn Minimum.cents(self, cost: Int) -> Int {
  match self {
    :left_out => 0
    :low(cents) => cents
    :fraction(parts, slack) => max(cost / (parts + 1) + slack, 0)
    :exact(cents) => cents
  }
}

fn Table.lists(self, class: Class) -> Bool { self != :without_base or class != :base }

fn Table.allows(self, classes: [Class]) -> Bool {
  match self {
    :lax => true
    :acid_from_base => not (classes.has(:acid) and classes.has(:base))
    :acid_from_acid => classes.count(class => class == :acid) <= 1
    :without_base => not classes.has(:base)
  }
}

fn Table.may_become(self, next: Table, dropping: Dropping) -> Bool {
  match self {
    :acid_from_base => next == self or not next.lists(:base) or dropping == :acid_and_base
    :acid_from_acid => next == self or dropping == :acid_and_acid
    :lax | :without_base => true
  }
}

pub data Ship { vessel: Text, port: Text, cutoff: Int, departs: Int, has_departed: Bool = false }

pub data Finding { was: (Class, Load), now: (Class, Load), unloaded: List<Int> }

pub data Booking {
  person: Int,
  voyage: Int,
  departure_when_booked: Int,
  class: Class,
  load: Load,
  is_canceled: Bool = false,
  findings: List<Finding> = [],
}

pub data Piece { consignment: Int, load: Load }

pub data ModelBox {
  voyage: Int,
  label: Label,
  cents: Int = 101,
  kg_per_m3: Int = 1_000,
  minimum: Int = 0,
  limits: Load = whole(10, 30),
  is_issued: Bool = false,
  pieces: List<Piece> = [],
}

pub data Model {
  ships: List<Ship>,
  boxes: List<ModelBox>,
  bookings: List<Booking> = [],
  booking_limits: List<Int> = [20, 20],
  table: Table = :acid_from_base,
  today: Int = 1,
}

pub fn ModelBox.loaded(self) -> Load { total(@pieces.map(piece => piece.load)) }

pub fn ModelBox.held(self, consignment: Int) -> Load {
  total(@pieces.filter(piece => piece.consignment == consignment).map(piece => piece.load))
}

// Adds to what a box holds, or takes away if the numbers are negative.
fn ModelBox.add(edit self, consignment: Int, load: Load) {
  if @held(consignment) == no_load { @pieces.push(Piece { consignment, load: no_load }) }
  for edit piece in @pieces {
    if piece.consignment == consignment { piece.load = total([piece.load, load]) }
  }

  @pieces.retain(piece => piece.load != no_load)
}

// Hands out the cents one at a time, each to whoever is furthest below their exact share. To save
// time on a large cost, each starts a few cents below that.
fn by_weight(cents: Int, weights: [i128]) -> List<Int> {
  var shares = weights.map(weight => max(Int(weight * cents / weights.sum()) - 3, 0))
  while not shares.is_empty() and shares.sum() < cents {
    shortfalls = List.filled_by(shares.size, at => weights[at] * cents - weights.sum() * shares[at])
    most = shortfalls.max() else panic("there's a piece")
    shares[shortfalls.find(most) else panic("it's there")] += 1
  }

  shares
}

// A share gets an odd cent if there are more of those than shares ahead of it.
fn equally(cents: Int, weights: [i128]) -> List<Int> {
  List.filled_by(weights.size, at => {
    ahead = weights.count(other => other > weights[at])
      + weights[..at].count(other => other == weights[at])
    cents / weights.size + if ahead < cents % weights.size { 1 } else { 0 }
  })
}

// Raises shares to the minimum round by round, until none of the others is below it.
pub fn divide(cents: Int, minimum: Int, weights: [i128]) -> List<Int> {
  var others = List.filled_by(weights.size, at => at)
  while not others.is_empty() {
    left = cents - minimum * (weights.size - others.size)
    theirs = others.map(at => weights[at])
    enough = others.filter(at => weights[at] * left >= theirs.sum() * minimum)
    if enough == others {
      var shares = List.filled(weights.size, minimum)
      for place, share in by_weight(left, theirs) { shares[others[place]] = share }
      return shares
    }

    others = enough
  }

  equally(cents, weights)
}

pub fn ModelBox.shares(self) -> List<Int> {
  divide(@cents, @minimum, @pieces.map(piece => i128(@chargeable_grams(piece.consignment))))
}

// It's none unless the box is issued and holds some of that consignment.
pub fn ModelBox.due(self, consignment: Int) -> Int? {
  at = try @pieces.find_where(piece => piece.consignment == consignment)
  if @is_issued { @shares()[at] } else { none }
}

pub fn ModelBox.chargeable_grams(self, consignment: Int) -> Int {
  max(@held(consignment).grams, @held(consignment).liters * @kg_per_m3)
}

pub fn Model.booked(self, consignment: Int) -> Int { min(consignment, @bookings.size - 1) }

pub fn Model.waiting(self, consignment: Int) -> Load {
  packed = total(@boxes.map(box => box.held(consignment)))
  total([@bookings[consignment].load, packed.negated()])
}

pub fn Model.part(self, place: Box?, consignment: Int) -> Load {
  if place is some(box) { @boxes[box].held(consignment) } else { @waiting(consignment) }
}

// `filling` is about what would fill the box, and `largest` about the most that the part could be.
pub fn Model.found(self, place: Box?, consignment: Int, found: Found) -> Load {
  (part, box) = (@part(place, consignment), @boxes[place else 0])
  match found {
    :about(wanted) => wanted.of(part).nudged(0, 0)
    :filling(grams, liters) =>
      total([box.limits, box.loaded().negated(), part]).nudged(grams, liters)
    :largest(grams, liters) =>
      total([largest_load, @bookings[consignment].load.negated(), part]).nudged(grams, liters)
  }
}

fn Model.is_segregated(self, box: ModelBox) -> Bool {
  @table.allows(box.pieces.map(piece => @bookings[piece.consignment].class))
}

// Finishes a correction. The consignment leaves each box that it now breaks, if that's loading.
fn Model.record(edit self, consignment: Int, was: (Class, Load), now: (Class, Load)) {
  var unloaded = List<Int>()
  for at, box in copy @boxes {
    if @is_loading(box.voyage) and not (box.loaded().fits(box.limits) and @is_segregated(box)) {
      @boxes[at].add(consignment, box.held(consignment).negated())
      unloaded.push(at)
    }
  }

  @bookings[consignment].findings.push(Finding { was, now, unloaded })
}

// The boxes that a listed class would break, and that are neither loading nor known to have left.
pub fn Model.in_the_way(self, consignment: Int, class: Class) -> List<Int> {
  if not @table.lists(class) { return [] }
  var next = copy self
  next.bookings[consignment].class = class
  List.filled_by(@boxes.size, at => at).filter(at => {
    box = @boxes[at]
    not (next.is_segregated(box) or @is_loading(box.voyage) or @ships[box.voyage].has_departed)
  })
}

fn Model.is_loading(self, voyage: Int) -> Bool {
  @today <= @ships[voyage].departs and not @ships[voyage].has_departed
}

fn Model.may_carry(self, voyage: Int, consignment: Int) -> Bool {
  booking = @bookings[consignment]
  (ship, booked) = (@ships[voyage], @ships[booking.voyage])
  @is_loading(voyage)
    and ship.port == booked.port
    and (ship.departs >= booked.departs or ship.departs >= booking.departure_when_booked)
}

pub fn Model.is_lawful(self) -> Bool {
  for consignment, booking in @bookings {
    waiting = @waiting(consignment)
    if waiting != no_load and not waiting.is_real() { return false }
    if not booking.load.fits(largest_load) { return false }
    if booking.is_canceled and waiting != booking.load { return false }
  }

  coming =
    @ships.filter(ship => not ship.has_departed).map(ship => (ship.vessel, ship.port, ship.departs))
  if Set.of(coming).size != coming.size { return false }

  for box in @boxes {
    if not (@is_segregated(box) or @ships[box.voyage].has_departed)
        or @boxes.count(
          other => other.voyage == box.voyage and other.label.names == box.label.names
        ) > 1
        or not box.pieces.all(piece => piece.load.is_real())
        or box.loaded().grams > box.limits.grams
        or box.loaded().liters > box.limits.liters
        or (box.is_issued and box.shares().sum() != box.cents) {
      return false
    }
  }

  true
}

// Takes the step whether or not the outcome is lawful. Returns false if it makes no sense at all.
pub fn Model.attempt(edit self, step: Step) -> Bool {
  match step {
    :load(box, number, wanted) => {
      at = @booked(number)
      load = wanted.of(@waiting(at))
      @boxes[box].add(at, load)
      return load.is_real() and @may_carry(@boxes[box].voyage, at)
    }
    :unload(box, number, wanted) => {
      at = @booked(number)
      load = wanted.of(@boxes[box].held(at))
      @boxes[box].add(at, load.negated())
      return load.is_real()
    }
    :move(from, to, number, wanted) => {
      at = @booked(number)
      load = wanted.of(@boxes[from].held(at))
      @boxes[from].add(at, load.negated())
      @boxes[to].add(at, load)
      return load.is_real() and from != to and @may_carry(@boxes[to].voyage, at)
    }
    :measure(place, number, found) => {
      at = @booked(number)
      (class, was, now) = (@bookings[at].class, @part(place, at), @found(place, at, found))
      gain = total([now, was.negated()])
      @bookings[at].load = total([@bookings[at].load, gain])
      if place is some(box) { @boxes[box].add(at, gain) }
      @record(at, (class, was), (class, now))
      return was.is_real() and not @bookings[at].is_canceled
    }
    :measure_stale(_, _) => return false
    :reclassify(number, class) => {
      at = @booked(number)
      was = @bookings[at]
      @bookings[at].class = class
      @record(at, (was.class, was.load), (class, was.load))
      return @table.lists(class) and not was.is_canceled
    }
    :issue(box) => {
      @boxes[box].is_issued = true
      return not @boxes[box].pieces.is_empty()
    }
    :roll(box, voyage) => {
      if @boxes[box].voyage == voyage { return true }
      @boxes[box].voyage = voyage
      return @is_loading(voyage)
        and @boxes[box].pieces.all(piece => @may_carry(voyage, piece.consignment))
    }
    :reprice(box, price, minimum) => {
      (cents, kg_per_m3) = price.cents_and_factor()
      @boxes[box] = ModelBox { ..@boxes[box], cents, kg_per_m3, minimum: minimum.cents(cents) }
    }
    :relabel(box, label) => {
      @boxes[box].label = label
      return not label.is_mistyped()
    }
    :limit(box, limits) => @boxes[box].limits = limits.around(@boxes[box].loaded())
    :segregate(table, dropping) => return replace(edit @table, table).may_become(table, dropping)
    :book(person, voyage, class, grams, liters) => {
      (ship, load) = (@ships[voyage], Load { grams, liters })
      @bookings.push(Booking { person, voyage, departure_when_booked: ship.departs, class, load })
      return @today <= ship.cutoff
        and not ship.has_departed
        and @table.lists(class)
        and @bookings.count(booking => booking.person == person) <= @booking_limits[person]
    }
    :cancel(person, number) => {
      at = @booked(number)
      @bookings[at].is_canceled = true
      return @bookings[at].person == person
    }
    :limit_bookings(person, limit) => @booking_limits[person] = limit
    :reschedule(voyage, cutoff, departs) => {
      @ships[voyage] = Ship { ..@ships[voyage], cutoff, departs }
      return cutoff <= departs and not @ships[voyage].has_departed
    }
    :depart(voyage) => {
      @ships[voyage].has_departed = true
      for edit box in @boxes {
        if box.voyage == voyage and not box.pieces.is_empty() { box.is_issued = true }
      }
    }
    :wait(days) => @today = min(@today + days, 25)  // A session lasts 30 days.
    :crash => {}
  }

  true
}

pub fn Model.status_of(self, step: Step, is_allowed: Bool) -> Int {
  match step {
    :book(_, _, _, _, _) | :measure(_, _, _) | :reclassify(_, _) if is_allowed => 201
    :move(from, to, _, _) if from == to => 400
    :relabel(_, label) if label.is_mistyped() => 400
    :reschedule(_, cutoff, departs) if cutoff > departs => 400
    :cancel(person, number) if @bookings[@booked(number)].person != person => 404
    else => if is_allowed { 200 } else { 409 }
  }
}

// Why that step would change a bill for that box.
pub fn Model.reason(self, step: Step, box: Int, after: Model) -> Text {
  match step {
    :load(_, _, _) => "cargo_added"
    :move(_, to, _, _) if to == box => "cargo_added"
    :unload(_, _, _) | :move(_, _, _, _) => if @is_loading(@boxes[box].voyage) {
      "cargo_removed"
    } else {
      "cargo_missed_ship"
    }
    :measure(_, _, _) if after.boxes[box].pieces.size == @boxes[box].pieces.size =>
      "cargo_remeasured"
    :measure(_, _, _) | :reclassify(_, _) => "cargo_removed"
    :reprice(_, _, _) => "price_changed"
    else => "issued"
  }
}
