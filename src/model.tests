// Runs generated steps on the server and on a plain model of the rules, and compares the two after
// each. The model calls none of the server's code, and counts in tons, cubic meters and cents.
import json { Json }
import server/scenarios { TestClient, kill, start }
import ./scene { Desk, amount, book, open_desk, sign_up, with_server }

with scenarios

type Box = Int where 0 <= it <= 2
type Consignment = Int where 0 <= it <= 3
type Small = Int where 1 <= it <= 4
type Limit = Int where 4 <= it <= 12
type Cents = Int where 0 <= it <= 1_000
type Factor = Int where 1 <= it <= 3  // in tons to the cubic meter

type Step =
  | load(Box, Consignment, (Small, Small)?)
  | unload(Box, Consignment, (Small, Small)?)
  | move(Box, Box, Consignment, (Small, Small)?)
  | issue(Box)
  | roll(Box)
  | reprice(Box, Cents, Factor)
  | limit(Box, Limit, Limit)
  | segregate(Bool)
  | depart
  | crash

type Steps = List<Step> where it.size <= 40

const bookings: List<(Int, Int, Text)> = [
  (6, 3, "general"),
  (3, 6, "general"),
  (3, 3, "acid"),
  (4, 2, "base"),
]

data Piece { consignment: Int, tons: Int, m3: Int }

data ModelBox {
  is_on_later_sailing: Bool,
  cents: Int,
  factor: Int = 1,
  max_tons: Int = 10,
  max_m3: Int = 30,
  is_issued: Bool = false,
  pieces: List<Piece> = [],
}

data Model { boxes: List<ModelBox>, keeps_acid_from_base: Bool = true, has_departed: Bool = false }

fn ModelBox.held(self, consignment: Int) -> (Int, Int) {
  own = @pieces.filter(piece => piece.consignment == consignment)
  (own.sum(piece => piece.tons), own.sum(piece => piece.m3))
}

fn Model.waiting(self, consignment: Int) -> (Int, Int) {
  (tons, m3, _) = bookings[consignment]
  (
    tons - @boxes.sum(box => box.held(consignment).0),
    m3 - @boxes.sum(box => box.held(consignment).1),
  )
}

fn Model.has_sailed(self, box: Int) -> Bool {
  @has_departed and not @boxes[box].is_on_later_sailing
}

// Adds to what a box holds, or takes away if the numbers are negative.
fn ModelBox.add(edit self, consignment: Int, tons: Int, m3: Int) {
  if @held(consignment) == (0, 0) { @pieces.push(Piece { consignment, tons: 0, m3: 0 }) }
  for edit piece in @pieces {
    if piece.consignment == consignment {
      piece = Piece { consignment, tons: piece.tons + tons, m3: piece.m3 + m3 }
    }
  }

  @pieces.retain(piece => (piece.tons, piece.m3) != (0, 0))
}

// Hands out the cents one at a time, each to whoever is furthest below their exact share.
fn ModelBox.shares(self) -> List<Int> {
  weights = @pieces.map(piece => max(piece.tons, piece.m3 * @factor))
  var shares = weights.map(_ => 0)
  if weights.is_empty() { return shares }

  for _ in 0..@cents {
    shortfalls =
      List.filled_by(shares.size, at => @cents * weights[at] - shares[at] * weights.sum())
    shares[
      shortfalls.find(shortfalls.max() else panic("there's a piece")) else panic("it's there")
    ] += 1
  }

  shares
}

fn is_real(tons: Int, m3: Int) -> Bool { tons > 0 and m3 > 0 }

fn Model.is_lawful(self) -> Bool {
  for consignment in 0..bookings.size {
    (tons, m3) = @waiting(consignment)
    if (tons, m3) != (0, 0) and not is_real(tons, m3) { return false }
  }

  for at, box in @boxes {
    classes = box.pieces.map(piece => bookings[piece.consignment].2)
    is_mixed = @keeps_acid_from_base and classes.has("acid") and classes.has("base")
    if (is_mixed and not @has_sailed(at))
        or not box.pieces.all(piece => is_real(piece.tons, piece.m3))
        or box.pieces.sum(piece => piece.tons) > box.max_tons
        or box.pieces.sum(piece => piece.m3) > box.max_m3
        or (box.is_issued and box.shares().sum() != box.cents) {
      return false
    }
  }

  true
}

// Takes the step whether or not the outcome is lawful. Returns false if it makes no sense at all.
fn Model.attempt(edit self, step: Step) -> Bool {
  match step {
    :load(box, consignment, wanted) => {
      (tons, m3) = if wanted is some((t, v)) { (Int(t), Int(v)) } else { @waiting(consignment) }
      @boxes[box].add(consignment, tons, m3)
      return tons > 0 and not @has_sailed(box)
    }
    :unload(box, consignment, wanted) => {
      (tons, m3) = if wanted is some((t, v)) {
        (Int(t), Int(v))
      } else {
        @boxes[box].held(consignment)
      }

      @boxes[box].add(consignment, -tons, -m3)
      return tons > 0
    }
    :move(from, to, consignment, wanted) => {
      (tons, m3) = if wanted is some((t, v)) {
        (Int(t), Int(v))
      } else {
        @boxes[from].held(consignment)
      }

      @boxes[from].add(consignment, -tons, -m3)
      @boxes[to].add(consignment, tons, m3)
      return tons > 0 and from != to and not @has_sailed(to)
    }
    :issue(box) => {
      @boxes[box].is_issued = true
      return not @boxes[box].pieces.is_empty()
    }
    :roll(box) => @boxes[box].is_on_later_sailing = true
    :reprice(box, cents, factor) => @boxes[box] = ModelBox { ..@boxes[box], cents, factor }
    :limit(box, max_tons, max_m3) => @boxes[box] = ModelBox { ..@boxes[box], max_tons, max_m3 }
    :segregate(is_strict) => @keeps_acid_from_base = is_strict
    :depart => {
      @has_departed = true
      for edit box in @boxes {
        if not box.is_on_later_sailing and not box.pieces.is_empty() { box.is_issued = true }
      }
    }
    :crash => {}
  }

  true
}

// The server's side. Consignments belong to the two customers in turn.
data World { desk: Desk, customers: List<TestClient>, boxes: List<Text>, shipments: List<Text> }

type Money = Decimal(2)
type Measure = Decimal(3)

data Cargo is Json { weight_kg: Measure, volume_m3: Measure }
data Lot is Json { shipment: Text, cargo: Cargo, share: Money }
data Container is Json { lots: List<Lot> }
data Line is Json { id: Text, shipment: Text, container: Text, amount: Money, total: Money }
data Lines is Json { items: List<Line> }

fn cargo_of(tons: Int, m3: Int) -> Cargo {
  Cargo { weight_kg: Measure(tons * 1_000), volume_m3: Measure(m3) }
}

fn cargo_json(wanted: (Small, Small)?) -> Text {
  if wanted is some((tons, m3)) { json.encode(cargo_of(tons, m3)) } else { "null" }
}

// Returns the reply's status.
fn World.send(self, step: Step) -> Int {
  reply = match step {
    :load(box, at, wanted) => @desk.load(@boxes[box], @shipments[at], cargo_json(wanted))
    :unload(box, at, wanted) => @desk.unload(@boxes[box], @shipments[at], cargo_json(wanted))
    :move(from, to, at, wanted) =>
      @desk.move(@boxes[from], @boxes[to], @shipments[at], cargo_json(wanted))
    :issue(box) => @desk.issue(@boxes[box])
    :roll(box) => @desk.roll(@boxes[box], @desk.later_sailing)
    :reprice(box, cents, factor) => {
      price = json.object().put("cost", Money.units(cents)).put("kg_per_m3", factor * 1_000)
      @desk.manager.put("/containers/{@boxes[box]}/price", price.finish())
    }
    :limit(box, tons, m3) =>
      @desk.manager.put("/containers/{@boxes[box]}/limits", json.encode(cargo_of(tons, m3)))
    :segregate(is_strict) => {
      pair = if is_strict { `["base","acid"]` } else { "" }
      @desk.manager.put("/segregation", scene.segregation_body.replace(`["acid","base"]`, pair))
    }
    :depart => @desk.depart(@desk.sailing)
    :crash => {
      kill()
      start([])
      @desk.agent.get("/sailings")
    }
  }

  reply.status()
}

fn World.bills(self) -> List<List<Line>> {
  @customers.map(customer => json.decode<Lines>(customer.get("/charges?limit=200").body).items)
}

fn World.compare(self, model: Model, bills: [List<Line>]) {
  for at, shipment in @shipments {
    (tons, m3) = model.waiting(at)
    expect @desk.agent.get("/shipments/{shipment}").json_at("waiting")
      == json.encode(cargo_of(tons, m3))
    expect bills[1 - at % 2].all(line => line.shipment != shipment)
  }

  for at, box in model.boxes {
    shares = box.shares()
    lots = List.filled_by(shares.size, i => {
      Piece { consignment, tons, m3 } = box.pieces[i]
      Lot {
        shipment: @shipments[consignment],
        cargo: cargo_of(tons, m3),
        share: Money.units(shares[i]),
      }
    })

    expect json.decode<Container>(@desk.agent.get("/containers/{@boxes[at]}").body).lots == lots

    for consignment, shipment in @shipments {
      lines = bills[consignment % 2].filter(
        line => line.shipment == shipment and line.container == @boxes[at]
      )
      due: Money = if box.is_issued {
        lots.filter(lot => lot.shipment == shipment).sum(lot => lot.share)
      } else {
        0
      }

      expect lines.sum(line => line.amount) == due and (lines.last()?.total else 0) == due
    }
  }
}

// Random steps are mostly refused at an empty desk, so every run begins with these.
const opening: List<Step> = [
  :load(0, 0, (2, 1)),
  :load(0, 2, none),
  :load(1, 1, (1, 2)),
  :load(1, 0, (2, 1)),
]

test "the desk agrees with a plain model" (steps: Steps) {
  set_time_limit(5m)
  with_server(() => {
    (desk, customers) = (open_desk(), [sign_up("ann"), sign_up("bo")].map(customer => customer))
    shipments = List.filled_by(bookings.size, at => {
      (tons, m3, class) = bookings[at]
      book(customers[at % 2], desk.sailing, "{tons * 1_000}", "{m3}", class)
    })

    boxes = [desk.sailing, desk.sailing, desk.later_sailing].map(
      sailing => desk.add_container(sailing, "1.01")
    )
    world = World { desk, customers, boxes, shipments }
    var model = Model {
      boxes: [false, false, true].map(later => ModelBox { is_on_later_sailing: later, cents: 101 }),
    }

    var bills = world.bills()

    for step in opening + steps {
      var next = copy model
      is_allowed = next.attempt(step) and next.is_lawful()
      is_nonsense = step is :move(from, to, _, _) and from == to
      expect world.send(step) == if is_allowed { 200 } else if is_nonsense { 400 } else { 409 }
      if is_allowed { model = next }

      // A bill only ever grows at its end.
      earlier = replace(edit bills, world.bills())
      for at, lines in earlier { expect bills[at].first_items(lines.size) == lines }
      world.compare(model, bills)
    }
  })
}
