// Takes each step on the server and on the model, and compares the two after it.
import json { Json }
import server/scenarios { TestClient, kill, move_clock, start }
import ./model {
  Box, Dropping, Finding, Load, Model, ModelBox, Piece, Ship, Step, Table, Wanted, no_load,
}
import ./scene { Desk, noon, open_desk, sailing_body, sign_up }

const customer_names: List<Text> = ["ann", "bo"]

// The server's side.
data World {
  desk: Desk,
  customers: List<TestClient>,
  sailings: List<Text>,
  boxes: List<Text>,
  shipments: List<Text> = [],
}

type Money = Decimal(2)
type Measure = Decimal(3)

data Cargo is Json { weight_kg: Measure, volume_m3: Measure }
data Lot is Json { shipment: Text, class: Text, cargo: Cargo, share: Money }
data Container is Json { label: Text, sailing: Text, is_issued: Bool, lots: List<Lot> }
data Part is Json { container: Text, sailing: Text, cargo: Cargo, charged: Money? }

data Shipment is Json {
  id: Text,
  class: Text,
  is_canceled: Bool,
  actual: Cargo,
  waiting: Cargo,
  parts: List<Part>,
}

data Shipments is Json { items: List<Shipment> }
data Goods is Json { class: Text, cargo: Cargo }
data Correction is Json { was: Goods, now: Goods, unloaded: List<Text> }
data Corrections is Json { items: List<Correction> }
data Blocked is Json { containers: List<Text> = [] }

data Line is Json {
  id: Text,
  container: Text,
  shipment: Text,
  kind: Text,
  reason: Text,
  amount: Money,
  total: Money,
  chargeable_kg: Measure,
}

data Lines is Json { items: List<Line> }

fn Load.cargo(self) -> Cargo {
  Cargo { weight_kg: Measure.units(@grams), volume_m3: Measure.units(@liters) }
}

fn Load.figures(self) -> Text { "{@cargo().weight_kg}/{@cargo().volume_m3}" }

fn Wanted.json(self, there: Load) -> Text {
  if self is :all { "null" } else { json.encode(@of(there).cargo()) }
}

table classes_and_pairs(table: Table) -> (Str, Str) {
  :lax            => ("general acid base", "")
  :acid_from_base => ("general acid base", "base/acid")
  :acid_from_acid => ("general acid base", "acid/acid")
  :without_base   => ("general acid", "")
}

table named_pair(dropping: Dropping) -> Str? {
  :left_out      => none
  :acid_and_base => "acid/base"
  :acid_and_acid => "acid/acid"
}

fn World.measure(self, place: Box?, consignment: Int, was: Load, now: Load) -> scenarios.Reply {
  container: Str? = if place is some(box) { @boxes[box] } else { none }
  @desk.measure(@shipments[consignment], was.figures(), now.figures(), container)
}

// Returns the reply's status. The model is as it was before the step.
fn World.send(edit self, step: Step, model: Model) -> Int {
  reply = match step {
    :load(box, number, wanted) => {
      at = model.booked(number)
      @desk.load(@boxes[box], @shipments[at], wanted.json(model.waiting(at)))
    }
    :unload(box, number, wanted) => {
      at = model.booked(number)
      @desk.unload(@boxes[box], @shipments[at], wanted.json(model.boxes[box].held(at)))
    }
    :move(from, to, number, wanted) => {
      at = model.booked(number)
      @desk.move(@boxes[from], @boxes[to], @shipments[at], wanted.json(model.boxes[from].held(at)))
    }
    :measure(place, number, found) => {
      at = model.booked(number)
      @measure(place, at, model.part(place, at).nudged(0, 0), model.found(place, at, found))
    }
    :measure_stale(place, number) => {
      at = model.booked(number)
      part = model.part(place, at).nudged(0, 0)
      @measure(place, at, part.nudged(0, if part.liters > 1 { -1 } else { 1 }), part)
    }
    :reclassify(number, class) => {
      at = model.booked(number)
      answer = @desk.reclassify(@shipments[at], class.name)
      expect json.decode<Blocked>(answer.body).containers
        == model.in_the_way(at, class).map(box => @boxes[box])
      answer
    }
    :issue(box) => @desk.issue(@boxes[box])
    :roll(box, voyage) => @desk.roll(@boxes[box], @sailings[voyage])
    :relabel(box, label) => @desk.relabel(@boxes[box], label.typed)
    :reprice(box, price, minimum) => {
      (cents, kg_per_m3) = price.cents_and_factor()
      least: Text? = if minimum == :left_out { none } else { "{Money.units(minimum.cents(cents))}" }
      @desk.set_price(@boxes[box], "{Money.units(cents)}", "{kg_per_m3}", least)
    }
    :limit(box, limits) => {
      body = json.encode(limits.around(model.boxes[box].loaded()).cargo())
      @desk.manager.put("/containers/{@boxes[box]}/limits", body)
    }
    :segregate(table, dropping) => {
      (classes, pairs) = classes_and_pairs(table)
      scene.put_table(@desk.manager, classes, pairs, drop: named_pair(dropping))
    }
    :book(person, voyage, class, grams, liters) => {
      (kg, m3) = (Measure.units(grams), Measure.units(liters))
      body = scene.booking_body(@sailings[voyage], "{kg}", "{m3}", class.name)
      booked = @customers[person].post("/shipments", body)
      if booked.status() == 201 { @shipments.push(booked.text_at("id")) }
      booked
    }
    :cancel(person, number) =>
      @customers[person].post("/shipments/{@shipments[model.booked(number)]}/cancel", "")
    :limit_bookings(person, limit) => {
      member = scene.member_id(@desk.manager, customer_names[person])
      scene.limit_bookings(@desk.manager, member, "{limit}")
    }
    :reschedule(voyage, cutoff, departs) =>
      scene.set_schedule(@desk.manager, @sailings[voyage], noon(cutoff), noon(departs))
    :depart(voyage) => @desk.depart(@sailings[voyage])
    :wait(days) => {
      move_clock(24h * (min(model.today + days, 25) - model.today))
      @desk.agent.get("/sailings")
    }
    :crash => {
      kill()
      start([])
      @desk.agent.get("/sailings")
    }
  }

  reply.status()
}

fn World.compare_cargo(self, model: Model) {
  for at, box in model.boxes {
    shares = box.shares()
    lots = List.filled_by(shares.size, i => {
      Piece { consignment, load } = box.pieces[i]
      class = model.bookings[consignment].class.name
      Lot {
        shipment: @shipments[consignment],
        class,
        cargo: load.cargo(),
        share: Money.units(shares[i]),
      }
    })

    expect json.decode<Container>(@desk.agent.get("/containers/{@boxes[at]}").body) == Container {
      label: box.label.typed,
      sailing: @sailings[box.voyage],
      is_issued: box.is_issued,
      lots,
    }
  }

  for person, customer in @customers {
    var own = List<Shipment>()
    for at, booking in model.bookings {
      if booking.person == person { own.push(@shipment_in(model, at)) }
    }

    expect json.decode<Shipments>(customer.get("/shipments").body).items == own
  }
}

fn World.shipment_in(self, model: Model, consignment: Int) -> Shipment {
  var parts = List<Part>()
  for at, box in model.boxes {
    if box.held(consignment) == no_load { continue }
    parts.push(Part {
      container: @boxes[at],
      sailing: @sailings[box.voyage],
      cargo: box.held(consignment).cargo(),
      charged: box.due(consignment).map(cents => Money.units(cents)),
    })
  }

  Shipment {
    id: @shipments[consignment],
    class: model.bookings[consignment].class.name,
    is_canceled: model.bookings[consignment].is_canceled,
    actual: model.bookings[consignment].load.cargo(),
    waiting: model.waiting(consignment).cargo(),
    parts,
  }
}

fn World.compare_corrections(self, model: Model) {
  for at, booking in model.bookings {
    listed = @customers[booking.person].get("/shipments/{@shipments[at]}/corrections")
    expect json.decode<Corrections>(listed.body).items
      == booking.findings.map((Finding { was, now, unloaded }) => Correction {
        was: Goods { class: was.0.name, cargo: was.1.cargo() },
        now: Goods { class: now.0.name, cargo: now.1.cargo() },
        unloaded: unloaded.map(box => @boxes[box]),
      })
  }
}

fn World.bill(self, person: Int) -> List<Line> {
  json.decode<Lines>(@customers[person].get("/charges?limit=200").body).items
}

// The lines that a step should add to that person's bill, without their ids.
fn World.lines_due(
  self,
  person: Int,
  bill: [Line],
  step: Step,
  before: Model,
  after: Model,
) -> List<Line> {
  var lines = List<Line>()
  for box, container in @boxes {
    for at, shipment in @shipments {
      (was, now) = (before.boxes[box].due(at), after.boxes[box].due(at))
      if after.bookings[at].person != person or (was is none and now is none) { continue }
      grams = after.boxes[box].chargeable_grams(at)
      if was == now and grams == before.boxes[box].chargeable_grams(at) { continue }
      is_first = not bill.any(line => line.container == container and line.shipment == shipment)
      lines.push(Line {
        id: "",
        container,
        shipment,
        kind: if is_first { "charge" } else { "adjustment" },
        reason: before.reason(step, box, after),
        amount: Money.units((now else 0) - (was else 0)),
        total: Money.units(now else 0),
        chargeable_kg: Measure.units(grams),
      })
    }
  }

  lines
}

// Returns the status of each step.
pub fn play(steps: [Step]) -> List<Int> {
  desk = open_desk()
  to_hamburg = desk.manager.post("/sailings", sailing_body(12, "DEHAM")).text_at("id")
  respelled = desk.manager.post("/sailings", sailing_body(14, vessel: "au-rora")).text_at("id")
  sailings = [desk.sailing, desk.later_sailing, to_hamburg, respelled].map(id => id)
  var model = Model {
    ships: [
      Ship { vessel: "Aurora", port: "NLRTM", cutoff: 9, departs: 10 },
      Ship { vessel: "Borealis", port: "NLRTM", cutoff: 16, departs: 17 },
      Ship { vessel: "Aurora", port: "DEHAM", cutoff: 11, departs: 12 },
      Ship { vessel: "Aurora", port: "NLRTM", cutoff: 13, departs: 14 },
    ],
    boxes: [
      ModelBox { voyage: 0, label: :a },
      ModelBox { voyage: 0, label: :z },
      ModelBox { voyage: 1, label: :az },
      ModelBox { voyage: 2, label: :za },
    ],
  }

  var world = World {
    desk,
    customers: customer_names.map(name => sign_up(name)),
    sailings,
    boxes: model.boxes.map(
      box => desk.add_container(sailings[box.voyage], "1.01", box.label.typed)
    ),
  }

  var bills: List<List<Line>> = [[], []], statuses = List<Int>()
  for step in opening + steps {
    var next = copy model
    is_allowed = next.attempt(step) and next.is_lawful()
    statuses.push(world.send(step, model))
    expect statuses.last() == model.status_of(step, is_allowed)
    if not is_allowed { next = model }

    // A bill only ever grows at its end, and by just the lines that are due.
    for person in 0..bills.size {
      earlier = replace(edit bills[person], world.bill(person))
      expect bills[person].first_items(earlier.size) == earlier
      added = bills[person][earlier.size..].map(line => Line { ..line, id: "" })
      expect added.sorted_by(line => (line.container[..], line.shipment[..]))
        == world.lines_due(person, earlier, step, model, next)
    }

    model = next
    world.compare_cargo(model)
  }

  world.compare_corrections(model)
  expect statuses[..opening.size].all(status => status < 300)
  statuses.split_off(opening.size)
}

// Random steps are mostly refused at an empty desk, so every run begins with these.
const opening: List<Step> = [
  :book(0, 0, :general, 4_000_000, 3_000),
  :book(1, 0, :general, 3_000_000, 4_000),
  :book(0, 0, :acid, 3_000_000, 3_000),
  :book(1, 0, :base, 4_000_000, 2_000),
  :book(0, 1, :acid, 1_234_567, 2_345),
  :book(1, 2, :general, 999_999, 1_001),
  :load(0, 0, :whole(2, 1)),
  :load(0, 2, :all),
  :load(1, 1, :whole(1, 2)),
  :load(1, 0, :whole(1, 1)),
  :load(2, 4, :exact(333_333, 777)),
  :load(2, 1, :exact(7, 1)),
  :issue(2),
]
