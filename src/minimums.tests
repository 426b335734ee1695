// A container's minimum charge, through the routes.
import server/scenarios { Reply, TestClient }
import ./scene { Desk, amount, bill, book, open_desk, sign_up, weighed_bill, with_server }

with scenarios

fn price(minimum: Str, cost: Str = "1000") -> Text {
  "\{\"cost\":{cost},\"kg_per_m3\":1000,\"minimum\":{minimum}}"
}

fn enter(desk: Desk, label: Str, minimum: Str) -> Reply {
  terms = "\"limits\":{amount("26000", "67")},\"price\":{price(minimum)}"
  desk.manager.post(
    "/containers",
    "\{\"sailing\":\"{desk.sailing}\",\"label\":\"{label}\",{terms}}",
  )
}

fn reprice(desk: Desk, box: Str, body: Str) -> Reply {
  desk.manager.put("/containers/{box}/price", body)
}

test "a minimum has the form and range of a cost, and only a manager sets it" {
  with_server(() => {
    desk = open_desk()
    (box, list) = (enter(desk, "A", "50").text_at("id"), "/sailings/{desk.sailing}/containers")
    before = desk.agent.get(list)
    expect before.json_at("items.0.price.minimum") == "50.00"
    for bad in ["-1", "0.001", "1000000000.01", "null", "true", `"fifty"`] {
      expect enter(desk, "B", bad).status() == 400
      expect reprice(desk, box, price(bad)).status() == 400
    }

    expect desk.agent.put("/containers/{box}/price", price("80")).status() == 403
    expect enter(Desk { ..desk, manager: desk.agent }, "B", "80").status() == 403
    expect desk.agent.get(list).body == before.body

    for good in ["0.00", "0.01", "1000000000.00"] {
      expect enter(desk, good, good).json_at("price.minimum") == good
      expect reprice(desk, box, price(good)).json_at("price.minimum") == good
    }

    expect reprice(desk, box, `{"cost":1000,"kg_per_m3":1000}`).json_at("price.minimum") == "0.00"
  })
}

fn shares(desk: Desk, box: Str) -> List<Text> {
  shown = desk.agent.get("/containers/{box}")
  List.filled_by(shown.int_at("lots.size"), at => shown.json_at("lots.{at}.share"))
}

// Books cargo such as "10/0.01", for 10 kg and 0.01 m³, and loads it. Returns the shipment's id.
fn ship(desk: Desk, box: Str, customer: TestClient, figures: Str) -> Text {
  (kg, m3) = figures.cut('/')
  id = book(customer, desk.sailing, kg, m3 else panic("figures have a slash"))
  expect desk.load(box, id).status() == 200
  id
}

// Ann's carton, Bob's 3,000 kg and Cy's 1,000 kg share a container that costs 1,000.00, with a
// minimum of 50.00.
data Packed {
  desk: Desk,
  box: Text,
  carton: Text,
  ann: TestClient,
  bob: TestClient,
  cy: TestClient,
}

fn pack() -> Packed {
  (desk, ann, bob, cy) = (open_desk(), sign_up("ann"), sign_up("bob"), sign_up("cy"))
  box = enter(desk, "A", "50").text_at("id")
  carton = ship(desk, box, ann, "10/0.01")
  _ = ship(desk, box, bob, "3000/1")
  _ = ship(desk, box, cy, "1000/1")
  Packed { desk, box, carton, ann, bob, cy }
}

test "a carton pays the minimum, in the estimate and on the bill" {
  with_server(() => {
    Packed { desk, box, ann, bob, cy, .. } = pack()
    shown = desk.agent.get("/containers/{box}")
    expect shown.json_at("price.minimum") == "50.00"
    expect shown.json_at("lots.0.chargeable_kg") == "10.000"
    expect shares(desk, box) == ["50.00", "712.50", "237.50"]

    expect desk.issue(box).status() == 200
    expect weighed_bill(ann) == ["charge issued 50.00 = 50.00 for 10.000 kg"]
    expect bill(bob) == ["charge issued 712.50 = 712.50"]
    expect bill(cy) == ["charge issued 237.50 = 237.50"]
  })
}

test "the minimum can take a second shipment, and counts for each one of a customer's" {
  with_server(() => {
    (desk, ann, bob) = (open_desk(), sign_up("ann"), sign_up("bob"))
    a = enter(desk, "A", "100").text_at("id")
    for figures in ["100/0.1", "1050/1", "8850/1"] { _ = ship(desk, a, ann, figures) }
    expect shares(desk, a) == ["100.00", "100.00", "800.00"]

    b = enter(desk, "B", "50").text_at("id")
    for figures in ["10/0.01", "1000/1", "1000/1", "1000/1"] { _ = ship(desk, b, ann, figures) }
    expect shares(desk, b) == ["50.00", "316.67", "316.67", "316.66"]

    c = enter(desk, "C", "50").text_at("id")
    for _ in 0..2 { _ = ship(desk, c, ann, "10/0.01") }
    _ = ship(desk, c, bob, "3000/1")
    expect shares(desk, c) == ["50.00", "50.00", "900.00"]
  })
}
