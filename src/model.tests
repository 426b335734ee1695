// Runs generated steps on the server and on a plain model of the rules, and compares the two after
// each. The model calls none of the server's code, and counts in grams, liters, cents and days of
// March. Its clock is always in the morning, and every cutoff and departure is at noon.
import json { Json }
import server/scenarios { TestClient, kill, move_clock, start }
import ./scene { Desk, noon, open_desk, sailing_body, sign_up, with_server }

with scenarios

type Box = Int where 0 <= it <= 3
type Voyage = Int where 0 <= it <= 3
type Consignment = Int where 0 <= it <= 6  // One that's past the last booking means the last.
type Person = Int where 0 <= it <= 1
type Day = Int where 1 <= it <= 20
type Small = Int where 1 <= it <= 4
type Limit = Int where 4 <= it <= 12
type Quota = Int where 0 <= it <= 8
type Grams = Int where 1 <= it <= 4_000_000
type Liters = Int where 1 <= it <= 4_000
type Slack = Int where -1 <= it <= 1
type FewCents = Int where 0 <= it <= 1_000
type AnyCents = Int where 0 <= it <= 100_000_000_000
type Factor = Int where 1 <= it <= 10_000

// Whole tons and cubic meters often tie, or fill a container exactly. `nearly` is so many grams and
// liters from all that's there.
type Wanted = all | whole(Small, Small) | exact(Grams, Liters) | nearly(Slack, Slack)
type Limits = whole(Limit, Limit) | nearly_full(Slack, Slack)
type Found = about(Wanted) | filling(Slack, Slack) | largest(Slack, Slack)
type Price = low(FewCents, Small) | exact(AnyCents, Factor)

// `fraction` is about a half, a third and so on of the cost, which so many shipments can only just
// all pay, or not quite.
type Minimum = left_out | low(FewCents) | fraction(Small, Slack) | exact(AnyCents)

type Class = general | acid | base
type Table = lax | acid_from_base | acid_from_acid | without_base
type Dropping = left_out | acid_and_base | acid_and_acid

// The ways to type a label, and the real container that each one names.
table Label | typed: Str | names: Int {
  a         | "A"        | 0
  padded_a  | " a-"      | 0
  z         | "Z"        | 1
  small_z   | "z"        | 1
  az        | "AZ"       | 2
  spaced_az | "a - -Z"   | 2
  za        | "ZA"       | 3
  dotted_az | "A.Z"      | 4
  dashes    | "- -"      | 5
  az9       | "AZ9"      | 6
}

fn Label.is_mistyped(self) -> Bool { self is :dotted_az | :dashes }

type Step =
  | load(Box, Consignment, Wanted)
  | unload(Box, Consignment, Wanted)
  | move(Box, Box, Consignment, Wanted)
  | measure(Box?, Consignment, Found)
  | measure_stale(Box?, Consignment)
  | reclassify(Consignment, Class)
  | issue(Box)
  | roll(Box, Voyage)
  | relabel(Box, Label)
  | reprice(Box, Price, Minimum)
  | limit(Box, Limits)
  | segregate(Table, Dropping)
  | book(Person, Voyage, Class, Grams, Liters)
  | cancel(Person, Consignment)
  | limit_bookings(Person, Quota)
  | reschedule(Voyage, Day, Day)
  | depart(Voyage)
  | wait(Small)
  | crash

type Steps = List<Step> where it.size <= 40

data Load { grams: Int, liters: Int }

const no_load = Load { grams: 0, liters: 0 }

const largest_load = Load { grams: 1_000_000_000, liters: 10_000_000 }

fn Load.fits(self, limits: Load) -> Bool { @grams <= limits.grams and @liters <= limits.liters }
fn Load.is_real(self) -> Bool { @grams > 0 and @liters > 0 }
fn Load.negated(self) -> Load { Load { grams: -@grams, liters: -@liters } }

// The result is always an amount that a request may give.
fn Load.nudged(self, grams: Int, liters: Int) -> Load {
  Load {
    grams: (@grams + grams).clamp(1, largest_load.grams),
    liters: (@liters + liters).clamp(1, largest_load.liters),
  }
}

fn whole(tons: Int, m3: Int) -> Load { Load { grams: tons * 1_000_000, liters: m3 * 1_000 } }

fn total(loads: [Load]) -> Load {
  Load { grams: loads.sum(load => load.grams), liters: loads.sum(load => load.liters) }
}

fn Wanted.of(self, there: Load) -> Load {
  match self {
    :all => there
    :whole(tons, m3) => whole(tons, m3)
    :exact(grams, liters) => Load { grams, liters }
    :nearly(grams, liters) => there.nudged(grams, liters)
  }
}

fn Limits.around(self, loaded: Load) -> Load {
  match self {
    :whole(tons, m3) => whole(tons, m3)
    :nearly_full(grams, liters) => loaded.nudged(grams, liters)
  }
}

fn Price.cents_and_factor(self) -> (Int, Int) {
  match self {
    :low(cents, tons_per_m3) => (cents, tons_per_m3 * 1_000)
    :exact(cents, kg_per_m3) => (cents, kg_per_m3)
  }
}

fn Minimum.cents(self, cost: Int) -> Int {
  match self {
    :left_out => 0
    :low(cents) => cents
    :fraction(parts, slack) => max(cost / (parts + 1) + slack, 0)
    :exact(cents) => cents
  }
}

fn Table.lists(self, class: Class) -> Bool { self != :without_base or class != :base }

fn Table.allows(self, classes: [Class]) -> Bool {
  match self {
    :lax => true
    :acid_from_base => not (classes.has(:acid) and classes.has(:base))
    :acid_from_acid => classes.count(class => class == :acid) <= 1
    :without_base => not classes.has(:base)
  }
}

fn Table.may_become(self, next: Table, dropping: Dropping) -> Bool {
  match self {
    :acid_from_base => next == self or not next.lists(:base) or dropping == :acid_and_base
    :acid_from_acid => next == self or dropping == :acid_and_acid
    :lax | :without_base => true
  }
}

data Ship { vessel: Text, port: Text, cutoff: Int, departs: Int, has_departed: Bool = false }

data Finding { was: (Class, Load), now: (Class, Load), unloaded: List<Int> }

data Booking {
  person: Int,
  voyage: Int,
  departure_when_booked: Int,
  class: Class,
  load: Load,
  is_canceled: Bool = false,
  findings: List<Finding> = [],
}

data Piece { consignment: Int, load: Load }

data ModelBox {
  voyage: Int,
  label: Label,
  cents: Int = 101,
  kg_per_m3: Int = 1_000,
  minimum: Int = 0,
  limits: Load = whole(10, 30),
  is_issued: Bool = false,
  pieces: List<Piece> = [],
}

data Model {
  ships: List<Ship>,
  boxes: List<ModelBox>,
  bookings: List<Booking> = [],
  booking_limits: List<Int> = [20, 20],
  table: Table = :acid_from_base,
  today: Int = 1,
}

fn ModelBox.loaded(self) -> Load { total(@pieces.map(piece => piece.load)) }

fn ModelBox.held(self, consignment: Int) -> Load {
  total(@pieces.filter(piece => piece.consignment == consignment).map(piece => piece.load))
}

// Adds to what a box holds, or takes away if the numbers are negative.
fn ModelBox.add(edit self, consignment: Int, load: Load) {
  if @held(consignment) == no_load { @pieces.push(Piece { consignment, load: no_load }) }
  for edit piece in @pieces {
    if piece.consignment == consignment { piece.load = total([piece.load, load]) }
  }

  @pieces.retain(piece => piece.load != no_load)
}

// Hands out the cents one at a time, each to whoever is furthest below their exact share. To save
// time on a large cost, each starts a few cents below that.
fn by_weight(cents: Int, weights: [i128]) -> List<Int> {
  var shares = weights.map(weight => max(Int(weight * cents / weights.sum()) - 3, 0))
  while not shares.is_empty() and shares.sum() < cents {
    shortfalls = List.filled_by(shares.size, at => weights[at] * cents - weights.sum() * shares[at])
    most = shortfalls.max() else panic("there's a piece")
    shares[shortfalls.find(most) else panic("it's there")] += 1
  }

  shares
}

// A share gets an odd cent if there are more of those than shares ahead of it.
fn equally(cents: Int, weights: [i128]) -> List<Int> {
  List.filled_by(weights.size, at => {
    ahead = weights.count(other => other > weights[at])
      + weights[..at].count(other => other == weights[at])
    cents / weights.size + if ahead < cents % weights.size { 1 } else { 0 }
  })
}

// Raises shares to the minimum round by round, until none of the others is below it.
pub fn divide(cents: Int, minimum: Int, weights: [i128]) -> List<Int> {
  var others = List.filled_by(weights.size, at => at)
  while not others.is_empty() {
    left = cents - minimum * (weights.size - others.size)
    theirs = others.map(at => weights[at])
    enough = others.filter(at => weights[at] * left >= theirs.sum() * minimum)
    if enough == others {
      var shares = List.filled(weights.size, minimum)
      for place, share in by_weight(left, theirs) { shares[others[place]] = share }
      return shares
    }

    others = enough
  }

  equally(cents, weights)
}

fn ModelBox.shares(self) -> List<Int> {
  divide(@cents, @minimum, @pieces.map(piece => i128(@chargeable_grams(piece.consignment))))
}

// It's none unless the box is issued and holds some of that consignment.
fn ModelBox.due(self, consignment: Int) -> Int? {
  at = try @pieces.find_where(piece => piece.consignment == consignment)
  if @is_issued { @shares()[at] } else { none }
}

fn ModelBox.chargeable_grams(self, consignment: Int) -> Int {
  max(@held(consignment).grams, @held(consignment).liters * @kg_per_m3)
}

fn Model.booked(self, consignment: Int) -> Int { min(consignment, @bookings.size - 1) }

fn Model.waiting(self, consignment: Int) -> Load {
  packed = total(@boxes.map(box => box.held(consignment)))
  total([@bookings[consignment].load, packed.negated()])
}

fn Model.part(self, place: Box?, consignment: Int) -> Load {
  if place is some(box) { @boxes[box].held(consignment) } else { @waiting(consignment) }
}

// `filling` is about what would fill the box, and `largest` about the most that the part could be.
fn Model.found(self, place: Box?, consignment: Int, found: Found) -> Load {
  (part, box) = (@part(place, consignment), @boxes[place else 0])
  match found {
    :about(wanted) => wanted.of(part).nudged(0, 0)
    :filling(grams, liters) =>
      total([box.limits, box.loaded().negated(), part]).nudged(grams, liters)
    :largest(grams, liters) =>
      total([largest_load, @bookings[consignment].load.negated(), part]).nudged(grams, liters)
  }
}

fn Model.is_segregated(self, box: ModelBox) -> Bool {
  @table.allows(box.pieces.map(piece => @bookings[piece.consignment].class))
}

// Finishes a correction. The consignment leaves each box that it now breaks, if that's loading.
fn Model.record(edit self, consignment: Int, was: (Class, Load), now: (Class, Load)) {
  var unloaded = List<Int>()
  for at, box in copy @boxes {
    if @is_loading(box.voyage) and not (box.loaded().fits(box.limits) and @is_segregated(box)) {
      @boxes[at].add(consignment, box.held(consignment).negated())
      unloaded.push(at)
    }
  }

  @bookings[consignment].findings.push(Finding { was, now, unloaded })
}

// The boxes that a listed class would break, and that are neither loading nor known to have left.
fn Model.in_the_way(self, consignment: Int, class: Class) -> List<Int> {
  if not @table.lists(class) { return [] }
  var next = copy self
  next.bookings[consignment].class = class
  List.filled_by(@boxes.size, at => at).filter(at => {
    box = @boxes[at]
    not (next.is_segregated(box) or @is_loading(box.voyage) or @ships[box.voyage].has_departed)
  })
}

fn Model.is_loading(self, voyage: Int) -> Bool {
  @today <= @ships[voyage].departs and not @ships[voyage].has_departed
}

fn Model.may_carry(self, voyage: Int, consignment: Int) -> Bool {
  booking = @bookings[consignment]
  (ship, booked) = (@ships[voyage], @ships[booking.voyage])
  @is_loading(voyage)
    and ship.port == booked.port
    and (ship.departs >= booked.departs or ship.departs >= booking.departure_when_booked)
}

fn Model.is_lawful(self) -> Bool {
  for consignment, booking in @bookings {
    waiting = @waiting(consignment)
    if waiting != no_load and not waiting.is_real() { return false }
    if not booking.load.fits(largest_load) { return false }
    if booking.is_canceled and waiting != booking.load { return false }
  }

  coming =
    @ships.filter(ship => not ship.has_departed).map(ship => (ship.vessel, ship.port, ship.departs))
  if Set.of(coming).size != coming.size { return false }

  for box in @boxes {
    if not (@is_segregated(box) or @ships[box.voyage].has_departed)
        or @boxes.count(
          other => other.voyage == box.voyage and other.label.names == box.label.names
        ) > 1
        or not box.pieces.all(piece => piece.load.is_real())
        or box.loaded().grams > box.limits.grams
        or box.loaded().liters > box.limits.liters
        or (box.is_issued and box.shares().sum() != box.cents) {
      return false
    }
  }

  true
}

// Takes the step whether or not the outcome is lawful. Returns false if it makes no sense at all.
fn Model.attempt(edit self, step: Step) -> Bool {
  match step {
    :load(box, number, wanted) => {
      at = @booked(number)
      load = wanted.of(@waiting(at))
      @boxes[box].add(at, load)
      return load.is_real() and @may_carry(@boxes[box].voyage, at)
    }
    :unload(box, number, wanted) => {
      at = @booked(number)
      load = wanted.of(@boxes[box].held(at))
      @boxes[box].add(at, load.negated())
      return load.is_real()
    }
    :move(from, to, number, wanted) => {
      at = @booked(number)
      load = wanted.of(@boxes[from].held(at))
      @boxes[from].add(at, load.negated())
      @boxes[to].add(at, load)
      return load.is_real() and from != to and @may_carry(@boxes[to].voyage, at)
    }
    :measure(place, number, found) => {
      at = @booked(number)
      (class, was, now) = (@bookings[at].class, @part(place, at), @found(place, at, found))
      gain = total([now, was.negated()])
      @bookings[at].load = total([@bookings[at].load, gain])
      if place is some(box) { @boxes[box].add(at, gain) }
      @record(at, (class, was), (class, now))
      return was.is_real() and not @bookings[at].is_canceled
    }
    :measure_stale(_, _) => return false
    :reclassify(number, class) => {
      at = @booked(number)
      was = @bookings[at]
      @bookings[at].class = class
      @record(at, (was.class, was.load), (class, was.load))
      return @table.lists(class) and not was.is_canceled
    }
    :issue(box) => {
      @boxes[box].is_issued = true
      return not @boxes[box].pieces.is_empty()
    }
    :roll(box, voyage) => {
      if @boxes[box].voyage == voyage { return true }
      @boxes[box].voyage = voyage
      return @is_loading(voyage)
        and @boxes[box].pieces.all(piece => @may_carry(voyage, piece.consignment))
    }
    :reprice(box, price, minimum) => {
      (cents, kg_per_m3) = price.cents_and_factor()
      @boxes[box] = ModelBox { ..@boxes[box], cents, kg_per_m3, minimum: minimum.cents(cents) }
    }
    :relabel(box, label) => {
      @boxes[box].label = label
      return not label.is_mistyped()
    }
    :limit(box, limits) => @boxes[box].limits = limits.around(@boxes[box].loaded())
    :segregate(table, dropping) => return replace(edit @table, table).may_become(table, dropping)
    :book(person, voyage, class, grams, liters) => {
      (ship, load) = (@ships[voyage], Load { grams, liters })
      @bookings.push(Booking { person, voyage, departure_when_booked: ship.departs, class, load })
      return @today <= ship.cutoff
        and not ship.has_departed
        and @table.lists(class)
        and @bookings.count(booking => booking.person == person) <= @booking_limits[person]
    }
    :cancel(person, number) => {
      at = @booked(number)
      @bookings[at].is_canceled = true
      return @bookings[at].person == person
    }
    :limit_bookings(person, limit) => @booking_limits[person] = limit
    :reschedule(voyage, cutoff, departs) => {
      @ships[voyage] = Ship { ..@ships[voyage], cutoff, departs }
      return cutoff <= departs and not @ships[voyage].has_departed
    }
    :depart(voyage) => {
      @ships[voyage].has_departed = true
      for edit box in @boxes {
        if box.voyage == voyage and not box.pieces.is_empty() { box.is_issued = true }
      }
    }
    :wait(days) => @today = min(@today + days, 25)  // A session lasts 30 days.
    :crash => {}
  }

  true
}

fn Model.status_of(self, step: Step, is_allowed: Bool) -> Int {
  match step {
    :book(_, _, _, _, _) | :measure(_, _, _) | :reclassify(_, _) if is_allowed => 201
    :move(from, to, _, _) if from == to => 400
    :relabel(_, label) if label.is_mistyped() => 400
    :reschedule(_, cutoff, departs) if cutoff > departs => 400
    :cancel(person, number) if @bookings[@booked(number)].person != person => 404
    else => if is_allowed { 200 } else { 409 }
  }
}

// Why that step would change a bill for that box.
fn Model.reason(self, step: Step, box: Int, after: Model) -> Text {
  match step {
    :load(_, _, _) => "cargo_added"
    :move(_, to, _, _) if to == box => "cargo_added"
    :unload(_, _, _) | :move(_, _, _, _) => if @is_loading(@boxes[box].voyage) {
      "cargo_removed"
    } else {
      "cargo_missed_ship"
    }
    :measure(_, _, _) if after.boxes[box].pieces.size == @boxes[box].pieces.size =>
      "cargo_remeasured"
    :measure(_, _, _) | :reclassify(_, _) => "cargo_removed"
    :reprice(_, _, _) => "price_changed"
    else => "issued"
  }
}

const customer_names: List<Text> = ["ann", "bo"]

// The server's side.
data World {
  desk: Desk,
  customers: List<TestClient>,
  sailings: List<Text>,
  boxes: List<Text>,
  shipments: List<Text> = [],
}

type Money = Decimal(2)
type Measure = Decimal(3)

data Cargo is Json { weight_kg: Measure, volume_m3: Measure }
data Lot is Json { shipment: Text, class: Text, cargo: Cargo, share: Money }
data Container is Json { label: Text, sailing: Text, is_issued: Bool, lots: List<Lot> }
data Part is Json { container: Text, sailing: Text, cargo: Cargo, charged: Money? }

data Shipment is Json {
  id: Text,
  class: Text,
  is_canceled: Bool,
  actual: Cargo,
  waiting: Cargo,
  parts: List<Part>,
}

data Shipments is Json { items: List<Shipment> }
data Goods is Json { class: Text, cargo: Cargo }
data Correction is Json { was: Goods, now: Goods, unloaded: List<Text> }
data Corrections is Json { items: List<Correction> }
data Blocked is Json { containers: List<Text> = [] }

data Line is Json {
  id: Text,
  container: Text,
  shipment: Text,
  kind: Text,
  reason: Text,
  amount: Money,
  total: Money,
  chargeable_kg: Measure,
}

data Lines is Json { items: List<Line> }

fn Load.cargo(self) -> Cargo {
  Cargo { weight_kg: Measure.units(@grams), volume_m3: Measure.units(@liters) }
}

fn Load.figures(self) -> Text { "{@cargo().weight_kg}/{@cargo().volume_m3}" }

fn Wanted.json(self, there: Load) -> Text {
  if self is :all { "null" } else { json.encode(@of(there).cargo()) }
}

table classes_and_pairs(table: Table) -> (Str, Str) {
  :lax            => ("general acid base", "")
  :acid_from_base => ("general acid base", "base/acid")
  :acid_from_acid => ("general acid base", "acid/acid")
  :without_base   => ("general acid", "")
}

table named_pair(dropping: Dropping) -> Str? {
  :left_out      => none
  :acid_and_base => "acid/base"
  :acid_and_acid => "acid/acid"
}

fn World.measure(self, place: Box?, consignment: Int, was: Load, now: Load) -> scenarios.Reply {
  container: Str? = if place is some(box) { @boxes[box] } else { none }
  @desk.measure(@shipments[consignment], was.figures(), now.figures(), container)
}

// Returns the reply's status. The model is as it was before the step.
fn World.send(edit self, step: Step, model: Model) -> Int {
  reply = match step {
    :load(box, number, wanted) => {
      at = model.booked(number)
      @desk.load(@boxes[box], @shipments[at], wanted.json(model.waiting(at)))
    }
    :unload(box, number, wanted) => {
      at = model.booked(number)
      @desk.unload(@boxes[box], @shipments[at], wanted.json(model.boxes[box].held(at)))
    }
    :move(from, to, number, wanted) => {
      at = model.booked(number)
      @desk.move(@boxes[from], @boxes[to], @shipments[at], wanted.json(model.boxes[from].held(at)))
    }
    :measure(place, number, found) => {
      at = model.booked(number)
      @measure(place, at, model.part(place, at).nudged(0, 0), model.found(place, at, found))
    }
    :measure_stale(place, number) => {
      at = model.booked(number)
      part = model.part(place, at).nudged(0, 0)
      @measure(place, at, part.nudged(0, if part.liters > 1 { -1 } else { 1 }), part)
    }
    :reclassify(number, class) => {
      at = model.booked(number)
      answer = @desk.reclassify(@shipments[at], class.name)
      expect json.decode<Blocked>(answer.body).containers
        == model.in_the_way(at, class).map(box => @boxes[box])
      answer
    }
    :issue(box) => @desk.issue(@boxes[box])
    :roll(box, voyage) => @desk.roll(@boxes[box], @sailings[voyage])
    :relabel(box, label) => @desk.relabel(@boxes[box], label.typed)
    :reprice(box, price, minimum) => {
      (cents, kg_per_m3) = price.cents_and_factor()
      least: Text? = if minimum == :left_out { none } else { "{Money.units(minimum.cents(cents))}" }
      @desk.set_price(@boxes[box], "{Money.units(cents)}", "{kg_per_m3}", least)
    }
    :limit(box, limits) => {
      body = json.encode(limits.around(model.boxes[box].loaded()).cargo())
      @desk.manager.put("/containers/{@boxes[box]}/limits", body)
    }
    :segregate(table, dropping) => {
      (classes, pairs) = classes_and_pairs(table)
      scene.put_table(@desk.manager, classes, pairs, drop: named_pair(dropping))
    }
    :book(person, voyage, class, grams, liters) => {
      (kg, m3) = (Measure.units(grams), Measure.units(liters))
      body = scene.booking_body(@sailings[voyage], "{kg}", "{m3}", class.name)
      booked = @customers[person].post("/shipments", body)
      if booked.status() == 201 { @shipments.push(booked.text_at("id")) }
      booked
    }
    :cancel(person, number) =>
      @customers[person].post("/shipments/{@shipments[model.booked(number)]}/cancel", "")
    :limit_bookings(person, limit) => {
      member = scene.member_id(@desk.manager, customer_names[person])
      scene.limit_bookings(@desk.manager, member, "{limit}")
    }
    :reschedule(voyage, cutoff, departs) =>
      scene.set_schedule(@desk.manager, @sailings[voyage], noon(cutoff), noon(departs))
    :depart(voyage) => @desk.depart(@sailings[voyage])
    :wait(days) => {
      move_clock(24h * (min(model.today + days, 25) - model.today))
      @desk.agent.get("/sailings")
    }
    :crash => {
      kill()
      start([])
      @desk.agent.get("/sailings")
    }
  }

  reply.status()
}

fn World.compare_cargo(self, model: Model) {
  for at, box in model.boxes {
    shares = box.shares()
    lots = List.filled_by(shares.size, i => {
      Piece { consignment, load } = box.pieces[i]
      class = model.bookings[consignment].class.name
      Lot {
        shipment: @shipments[consignment],
        class,
        cargo: load.cargo(),
        share: Money.units(shares[i]),
      }
    })

    expect json.decode<Container>(@desk.agent.get("/containers/{@boxes[at]}").body) == Container {
      label: box.label.typed,
      sailing: @sailings[box.voyage],
      is_issued: box.is_issued,
      lots,
    }
  }

  for person, customer in @customers {
    var own = List<Shipment>()
    for at, booking in model.bookings {
      if booking.person == person { own.push(@shipment_in(model, at)) }
    }

    expect json.decode<Shipments>(customer.get("/shipments").body).items == own
  }
}

fn World.shipment_in(self, model: Model, consignment: Int) -> Shipment {
  var parts = List<Part>()
  for at, box in model.boxes {
    if box.held(consignment) == no_load { continue }
    parts.push(Part {
      container: @boxes[at],
      sailing: @sailings[box.voyage],
      cargo: box.held(consignment).cargo(),
      charged: box.due(consignment).map(cents => Money.units(cents)),
    })
  }

  Shipment {
    id: @shipments[consignment],
    class: model.bookings[consignment].class.name,
    is_canceled: model.bookings[consignment].is_canceled,
    actual: model.bookings[consignment].load.cargo(),
    waiting: model.waiting(consignment).cargo(),
    parts,
  }
}

fn World.compare_corrections(self, model: Model) {
  for at, booking in model.bookings {
    listed = @customers[booking.person].get("/shipments/{@shipments[at]}/corrections")
    expect json.decode<Corrections>(listed.body).items
      == booking.findings.map((Finding { was, now, unloaded }) => Correction {
        was: Goods { class: was.0.name, cargo: was.1.cargo() },
        now: Goods { class: now.0.name, cargo: now.1.cargo() },
        unloaded: unloaded.map(box => @boxes[box]),
      })
  }
}

fn World.bill(self, person: Int) -> List<Line> {
  json.decode<Lines>(@customers[person].get("/charges?limit=200").body).items
}

// The lines that a step should add to that person's bill, without their ids.
fn World.lines_due(
  self,
  person: Int,
  bill: [Line],
  step: Step,
  before: Model,
  after: Model,
) -> List<Line> {
  var lines = List<Line>()
  for box, container in @boxes {
    for at, shipment in @shipments {
      (was, now) = (before.boxes[box].due(at), after.boxes[box].due(at))
      if after.bookings[at].person != person or (was is none and now is none) { continue }
      grams = after.boxes[box].chargeable_grams(at)
      if was == now and grams == before.boxes[box].chargeable_grams(at) { continue }
      is_first = not bill.any(line => line.container == container and line.shipment == shipment)
      lines.push(Line {
        id: "",
        container,
        shipment,
        kind: if is_first { "charge" } else { "adjustment" },
        reason: before.reason(step, box, after),
        amount: Money.units((now else 0) - (was else 0)),
        total: Money.units(now else 0),
        chargeable_kg: Measure.units(grams),
      })
    }
  }

  lines
}

// Returns the status of each step.
fn play(steps: [Step]) -> List<Int> {
  desk = open_desk()
  to_hamburg = desk.manager.post("/sailings", sailing_body(12, "DEHAM")).text_at("id")
  respelled = desk.manager.post("/sailings", sailing_body(14, vessel: "au-rora")).text_at("id")
  sailings = [desk.sailing, desk.later_sailing, to_hamburg, respelled].map(id => id)
  var model = Model {
    ships: [
      Ship { vessel: "Aurora", port: "NLRTM", cutoff: 9, departs: 10 },
      Ship { vessel: "Borealis", port: "NLRTM", cutoff: 16, departs: 17 },
      Ship { vessel: "Aurora", port: "DEHAM", cutoff: 11, departs: 12 },
      Ship { vessel: "Aurora", port: "NLRTM", cutoff: 13, departs: 14 },
    ],
    boxes: [
      ModelBox { voyage: 0, label: :a },
      ModelBox { voyage: 0, label: :z },
      ModelBox { voyage: 1, label: :az },
      ModelBox { voyage: 2, label: :za },
    ],
  }

  var world = World {
    desk,
    customers: customer_names.map(name => sign_up(name)),
    sailings,
    boxes: model.boxes.map(
      box => desk.add_container(sailings[box.voyage], "1.01", box.label.typed)
    ),
  }

  var bills: List<List<Line>> = [[], []], statuses = List<Int>()
  for step in opening + steps {
    var next = copy model
    is_allowed = next.attempt(step) and next.is_lawful()
    statuses.push(world.send(step, model))
    expect statuses.last() == model.status_of(step, is_allowed)
    if not is_allowed { next = model }

    // A bill only ever grows at its end, and by just the lines that are due.
    for person in 0..bills.size {
      earlier = replace(edit bills[person], world.bill(person))
      expect bills[person].first_items(earlier.size) == earlier
      added = bills[person][earlier.size..].map(line => Line { ..line, id: "" })
      expect added.sorted_by(line => (line.container[..], line.shipment[..]))
        == world.lines_due(person, earlier, step, model, next)
    }

    model = next
    world.compare_cargo(model)
  }

  world.compare_corrections(model)
  expect statuses[..opening.size].all(status => status < 300)
  statuses.split_off(opening.size)
}

// Random steps are mostly refused at an empty desk, so every run begins with these.
const opening: List<Step> = [
  :book(0, 0, :general, 4_000_000, 3_000),
  :book(1, 0, :general, 3_000_000, 4_000),
  :book(0, 0, :acid, 3_000_000, 3_000),
  :book(1, 0, :base, 4_000_000, 2_000),
  :book(0, 1, :acid, 1_234_567, 2_345),
  :book(1, 2, :general, 999_999, 1_001),
  :load(0, 0, :whole(2, 1)),
  :load(0, 2, :all),
  :load(1, 1, :whole(1, 2)),
  :load(1, 0, :whole(1, 1)),
  :load(2, 4, :exact(333_333, 777)),
  :load(2, 1, :exact(7, 1)),
  :issue(2),
]

test "the desk agrees with a plain model" (steps: Steps) {
  set_time_limit(5m)
  with_server(() => _ = play(steps))
}

// Generated steps seldom line up like these.
test "the desk and the model agree on a cancellation, a new schedule and the largest cost" {
  script: List<(Step, Int)> = [
    (:reprice(2, :exact(100_000_000_000, 167), :left_out), 200),
    (:load(2, 0, :nearly(-1, 0)), 409),
    (:load(2, 0, :nearly(-1, -1)), 200),
    (:limit(2, :nearly_full(0, -1)), 409),
    (:limit(2, :nearly_full(1, 1)), 200),
    (:load(2, 0, :all), 200),
    (:load(2, 1, :exact(1, 1)), 409),

    (:load(0, 5, :all), 409),
    (:roll(1, 2), 409),
    (:load(3, 5, :all), 200),
    (:cancel(1, 5), 409),
    (:unload(3, 5, :all), 200),
    (:cancel(0, 5), 404),
    (:cancel(1, 5), 200),
    (:load(3, 5, :all), 409),

    // Consignment 4 was booked for the 17th, so the first ship can take it once it leaves no
    // sooner.
    (:reschedule(0, 9, 16), 200),
    (:move(2, 1, 4, :all), 409),
    (:reschedule(1, 9, 16), 200),
    (:move(2, 1, 4, :exact(1, 1)), 200),
    (:reschedule(1, 9, 20), 200),
    (:load(1, 4, :all), 409),
    (:reschedule(0, 3, 17), 200),
    (:load(1, 4, :all), 200),

    (:wait(2), 200),
    (:book(0, 0, :general, 1, 1), 201),
    (:wait(1), 200),
    (:book(0, 0, :general, 1, 1), 409),
    (:depart(0), 200),
    (:crash, 200),
    (:unload(1, 4, :all), 200),
    (:roll(1, 1), 200),
  ]

  with_server(() => expect play(script.map(line => line.0)) == script.map(line => line.1))
}

test "the desk and the model agree on cargo that leaves an issued container and comes back" {
  set_time_limit(5m)
  price: Price = each(:low(0, 1), :low(1, 1), :exact(100_000_000_000, 167))
  trip: List<Step> = each(
    [:unload(2, 1, :all), :crash, :load(2, 1, :all)],
    [:issue(1), :move(2, 1, 1, :all), :move(1, 2, 1, :all), :move(2, 1, 1, :all)],
  )

  with_server(
    () => expect play([Step.reprice(2, price, :left_out)] + trip).all(status => status == 200)
  )
}

test "the desk and the model agree on which labels match" {
  set_time_limit(5m)
  label = each(Label.all)
  with_server(() => _ = play([:relabel(1, label), :roll(1, 1), :relabel(0, label), :roll(0, 1)]))
}

test "the desk and the model agree on which pairs a table may drop" {
  set_time_limit(5m)
  dropping = each(Dropping.all)
  tables: List<Table> = [
    :without_base,
    :acid_from_base,
    :acid_from_acid,
    :lax,
    :acid_from_acid,
    :without_base,
  ]
  with_server(() => _ = play(tables.map(table => Step.segregate(table, dropping))))
}

test "the desk and the model agree on which sailings repeat" {
  script: List<Step> = [
    :reschedule(1, 9, 10),
    :reschedule(2, 9, 10),
    :reschedule(3, 8, 10),
    :crash,
    :reschedule(0, 9, 14),
    :depart(0),
    :reschedule(3, 8, 10),
  ]

  with_server(() => expect play(script) == [200, 200, 409, 200, 409, 200, 200])
}

test "the desk and the model agree that a booking limit is one customer's own" {
  script: List<Step> = [
    :limit_bookings(0, 4),
    :book(0, 0, :general, 1, 1),
    :book(0, 1, :general, 1, 1),
    :book(1, 0, :general, 1, 1),
    :book(1, 1, :general, 1, 1),
  ]

  with_server(() => expect play(script) == [200, 201, 409, 201, 201])
}

test "the desk and the model agree on corrections before and after a ship leaves" {
  set_time_limit(5m)
  stage: Step = each(:crash, :issue(0), :reschedule(0, 1, 1), :depart(0))
  too_much: Found = each(:filling(1, 0), :filling(0, 1), :largest(0, 0), :largest(0, 1))
  with_server(() => _ = play([
    stage,
    :wait(1),
    :measure(0, 0, :filling(0, 0)),
    :measure(0, 0, :about(:whole(1, 2))),
    :reclassify(1, :acid),
    :measure(1, 1, too_much),
    :reclassify(0, :base),
    :measure(0, 2, too_much),
    :measure(none, 0, too_much),
    :roll(0, 1),
    :move(0, 1, 0, :all),
  ]))
}

test "the desk and the model agree on a minimum as cargo comes, goes and is corrected" {
  set_time_limit(5m)
  minimum: Minimum = each(:low(100), :fraction(2, 0), :fraction(2, 1), :exact(100_000_000_000))
  script: List<Step> = [
    :reprice(2, :low(1_000, 1), minimum),
    :load(2, 0, :exact(90_000, 1)),
    :move(0, 2, 2, :exact(90_000, 1)),
    :measure(2, 1, :about(:whole(1, 1))),
    :crash,
    :reclassify(0, :base),
    :depart(1),
    :unload(2, 4, :all),
    :reprice(2, :low(1_000, 1), :left_out),
  ]

  with_server(() => expect play(script).all(status => status < 300))
}
