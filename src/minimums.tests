// A container's minimum charge, through the routes.
import server/scenarios { Reply }
import ./scene {
  Desk, Packed, amount, bill, book, open_desk, pack, sign_up, statuses_at_once, weighed_bill,
  with_server,
}

with scenarios

fn enter(desk: Desk, label: Str, minimum: Str) -> Reply {
  desk.manager.post("/containers", scene.container_body(desk.sailing, "1000", label, minimum))
}

test "a minimum has the form and range of a cost, and only a manager sets it" {
  with_server(() => {
    desk = open_desk()
    (box, list) = (enter(desk, "A", "50").text_at("id"), "/sailings/{desk.sailing}/containers")
    before = desk.agent.get(list)
    expect before.json_at("items.0.price.minimum") == "50.00"
    for bad in ["-1", "0.001", "1000000000.01", "null", "true", `"fifty"`] {
      expect enter(desk, "B", bad).status() == 400
      expect desk.set_price(box, "1000", minimum: bad).status() == 400
    }

    by_agent = Desk { ..desk, manager: desk.agent }
    expect by_agent.set_price(box, "1000", minimum: "80").status() == 403
    expect enter(by_agent, "B", "80").status() == 403
    expect desk.agent.get(list).body == before.body

    for good in ["0.00", "0.01", "1000000000.00"] {
      expect enter(desk, good.replace(".", "-"), good).json_at("price.minimum") == good
      expect desk.set_price(box, "1000", minimum: good).json_at("price.minimum") == good
    }

    expect desk.set_price(box, "1000").json_at("price.minimum") == "0.00"
  })
}

fn shares(desk: Desk, box: Str) -> List<Text> {
  shown = desk.agent.get("/containers/{box}")
  List.filled_by(shown.int_at("lots.size"), at => shown.json_at("lots.{at}.share"))
}

// The first shipment is so small that it pays the minimum.
fn carton_and_two_others() -> Packed<3> {
  lots = [("ann", "10/0.01", "general"), ("bob", "3000/1", "general"), ("cy", "1000/1", "general")]
  pack("1000", lots, minimum: "50")
}

test "a carton pays the minimum, in the estimate and on the bill" {
  with_server(() => {
    Packed { desk, box, customers: [ann, bob, cy], .. } = carton_and_two_others()
    shown = desk.agent.get("/containers/{box}")
    expect shown.json_at("price.minimum") == "50.00"
    expect shown.json_at("lots.0.chargeable_kg") == "10.000"
    expect shares(desk, box) == ["50.00", "712.50", "237.50"]

    expect desk.issue(box).status() == 200
    expect weighed_bill(ann) == ["charge issued 50.00 = 50.00 for 10.000 kg"]
    expect bill(bob) == ["charge issued 712.50 = 712.50"]
    expect bill(cy) == ["charge issued 237.50 = 237.50"]
  })
}

test "the minimum can take a second shipment, and counts for each one of a customer's" {
  with_server(() => {
    (desk, ann, bob) = (open_desk(), sign_up("ann"), sign_up("bob"))
    a = enter(desk, "A", "100").text_at("id")
    for figures in ["100/0.1", "1050/1", "8850/1"] { _ = desk.ship(a, ann, figures) }
    expect shares(desk, a) == ["100.00", "100.00", "800.00"]

    b = enter(desk, "B", "50").text_at("id")
    for figures in ["10/0.01", "1000/1", "1000/1", "1000/1"] { _ = desk.ship(b, ann, figures) }
    expect shares(desk, b) == ["50.00", "316.67", "316.67", "316.66"]

    c = enter(desk, "C", "50").text_at("id")
    for _ in 0..2 { _ = desk.ship(c, ann, "10/0.01") }
    _ = desk.ship(c, bob, "3000/1")
    expect shares(desk, c) == ["50.00", "50.00", "900.00"]
  })
}

// The lines that each customer got after their first.
fn adjustments(packed: Packed<3>) -> List<List<Text>> {
  packed.customers.map(customer => copy bill(customer)[1..])
}

test "a new minimum on an issued container is a change of price" {
  with_server(() => {
    packed = carton_and_two_others().issued()
    Packed { desk, box, .. } = packed
    for _ in 0..2 {
      expect desk.set_price(box, "1000", minimum: "80").status() == 200
    }

    expect desk.set_price(box, "1000").json_at("price.minimum") == "0.00"

    // Nobody is below this one, so it changes no bill.
    expect desk.set_price(box, "1000", minimum: "2.49").json_at("price.minimum") == "2.49"
    expect adjustments(packed) == [
      ["adjustment price_changed 30.00 = 80.00", "adjustment price_changed -77.51 = 2.49"],
      ["adjustment price_changed -22.50 = 690.00", "adjustment price_changed 58.13 = 748.13"],
      ["adjustment price_changed -7.50 = 230.00", "adjustment price_changed 19.38 = 249.38"],
    ]
  })
}

test "measuring a carton changes no amount until it's above the minimum" {
  with_server(() => {
    packed = carton_and_two_others().issued()
    Packed { desk, box, customers: [ann, _, _], shipments: [carton, _, _] } = packed
    expect desk.measure(carton, "10/0.01", "20/0.01", box).status() == 201
    expect weighed_bill(ann).last() == "adjustment cargo_remeasured 0.00 = 50.00 for 20.000 kg"
    expect adjustments(packed).map(lines => lines.size) == [1, 0, 0]

    expect desk.measure(carton, "20/0.01", "1000/1", box).status() == 201
    expect adjustments(packed) == [
      ["adjustment cargo_remeasured 0.00 = 50.00", "adjustment cargo_remeasured 150.00 = 200.00"],
      ["adjustment cargo_remeasured -112.50 = 600.00"],
      ["adjustment cargo_remeasured -37.50 = 200.00"],
    ]
  })
}

test "a split shipment pays the minimum in each container, and is credited it on leaving one" {
  with_server(() => {
    (desk, ann, bob) = (open_desk(), sign_up("ann"), sign_up("bob"))
    (a, b) = (enter(desk, "A", "50").text_at("id"), enter(desk, "B", "50").text_at("id"))
    anns = book(ann, desk.sailing, "20", "0.02")
    for box in [a, b] {
      expect desk.load(box, anns, amount("10", "0.01")).status() == 200
      _ = desk.ship(box, bob, "3000/1")
      expect desk.issue(box).status() == 200
    }

    expect desk.move(b, a, anns).status() == 200
    expect weighed_bill(ann) == [
      "charge issued 50.00 = 50.00 for 10.000 kg",
      "charge issued 50.00 = 50.00 for 10.000 kg",
      "adjustment cargo_removed -50.00 = 0.00 for 0.000 kg",
      "adjustment cargo_added 0.00 = 50.00 for 20.000 kg",
    ]
    expect bill(bob) == [
      "charge issued 950.00 = 950.00",
      "charge issued 950.00 = 950.00",
      "adjustment cargo_removed 50.00 = 1000.00",
    ]
    expect ann.get("/charges").text_at("items.3.container") == a
    expect bob.get("/charges").text_at("items.2.container") == b
  })
}

test "the bills add up to a cost that a new price or more cargo leaves too low for the minimums" {
  with_server(() => {
    packed = carton_and_two_others().issued()
    Packed { desk, box, customers: [ann, _, _], .. } = packed
    expect desk.set_price(box, "160.02", minimum: "50").status() == 200
    expect shares(desk, box) == ["50.00", "60.02", "50.00"]

    extra = desk.ship(box, ann, "20/0.01")
    expect shares(desk, box) == ["40.00", "40.01", "40.01", "40.00"]
    expect desk.unload(box, extra).status() == 200
    expect desk.set_price(box, "0", minimum: "50").json_at("price.minimum") == "50.00"
    expect adjustments(packed)[1] == [
      "adjustment price_changed -652.48 = 60.02",
      "adjustment cargo_added -20.01 = 40.01",
      "adjustment cargo_removed 20.01 = 60.02",
      "adjustment price_changed -60.02 = 0.00",
    ]
  })
}

test "a new minimum, a load and a measurement at once leave the same bills in any order" {
  with_server(() => {
    Packed { desk, box, customers: [ann, bob, cy], shipments: [carton, _, _] } =
      carton_and_two_others().issued()
    dee = sign_up("dee")
    dees = book(dee, desk.sailing, "20", "0.01")
    statuses = statuses_at_once(3, i => match i {
      0 => desk.set_price(box, "1000", minimum: "300")
      1 => desk.load(box, dees)
      else => desk.measure(carton, "10/0.01", "2000/1", box)
    })

    expect statuses == [200, 200, 201]
    for customer in [ann, bob, cy, dee] {
      expect bill(customer).last()?.ends_with(" = 250.00") == true
    }
  })
}
