// Tests that find every route by themselves, including any that's added later.
import json
import server/access_test { Customer }
import server/request_search
import server/scenarios
import ./scene { book, log_in, open_desk, put_table, sign_up, usual_classes, with_server }

with scenarios

const managers_only: List<Text> = [
  "/members/*", "POST /sailings", "PUT /sailings/*", "PUT /segregation", "POST /containers",
  "PUT /containers/*",
]

const for_agents: List<Text> = [
  "/sailings/:id/waiting", "/sailings/:id/containers", "/sailings/:id/depart", "/containers/*",
  "/shipments/:id/measure", "/shipments/:id/reclassify",
]

fn set_up_customer(name: Str) -> Customer {
  password = "{name} password"
  change = json.object().put("old_password", password).put("new_password", password).finish()
  _ = sign_up(name).post("/password", change)
  (owner, spare) = (log_in(name), log_in(name))

  // This drops the pair that an earlier customer's set-up added.
  dropped = "acid/acid base/base"
  expect put_table(log_in("boss"), usual_classes, "acid/base", drop: dropped).status() == 200

  desk = open_desk("{name}-")
  (shipment, _) = (book(owner, desk.sailing, "1000", "2"), book(owner, desk.sailing, "500", "1"))
  container = desk.add_container(desk.sailing, "100")
  _ = desk.load(container, shipment)
  _ = desk.issue(container)
  _ = desk.unload(container, shipment, scene.amount("100", "0.5"))
  expect desk.measure(shipment, "100/0.5", "200/0.5").status() == 201
  expect desk.measure(shipment, "900/1.5", "950/1.5", container).status() == 201
  later = desk.add_container(desk.later_sailing, "50")
  _ = desk.move(container, later, shipment, scene.amount("100", "0.5"))
  expect desk.reclassify(shipment, "acid").status() == 201
  expect desk.relabel(later, "later box").status() == 200
  owner_id = owner.get("/shipments/{shipment}").text_at("customer")
  expect scene.limit_bookings(desk.manager, owner_id, "100000").status() == 200
  expect put_table(desk.manager, usual_classes, "acid/base acid/acid").status() == 200

  // This comes last, so that the test can have the others try it first.
  _ = scene.appoint("{name}-admin", "admin")
  Customer {
    people: [owner],
    staff: [log_in("boss"), desk.manager, desk.agent],
    staff_only: managers_only + for_agents,
    refused: managers_only.map(routes => (desk.agent, routes)),
    leavers: [(spare, spare.new_request("POST", "/logout", ""))],
  }
}

test "each route keeps customers apart" {
  set_time_limit(5m)

  // Every customer sees the same schedule and table, and may book any sailing.
  access_test.run(with_server, set_up_customer, [
    :shared("GET /sailings"),
    :shared("GET /sailings/:id"),
    :shared("GET /segregation"),
    :shared_input("POST /shipments", "sailing"),
  ])
}

// This fails if a generated request breaks a rule of the store, causes a panic or gets a 500.
test "no sequence of requests breaks a rule" (seed: request_search.Seed) {
  set_time_limit(5m)
  request_search.run(with_server, seed, set_up_customer)
}

// What a customer sends to that route, if it takes a body.
fn customer_body(route: Str, sailing: Str) -> Text {
  match route {
    "POST /join" => `{"name":"cy","password":"cy password"}`
    "POST /login" => `{"name":"bob","password":"bob password"}`
    "POST /password" => `{"old_password":"bob password","new_password":"bob password"}`
    "POST /shipments" => scene.booking_body(sailing, "1", "1")
    else => ""
  }
}

// An account has room for 20 bookings and 20 sessions, so after that many a repeat changes nothing.
test "no route lets a customer fill the store by repeating a request under new keys" {
  set_time_limit(5m)
  with_server(() => {
    desk = open_desk()
    shipment = book(sign_up("bob"), desk.sailing, "1", "1")
    var growing = List<Text>()
    for (method, pattern) in scenarios.served_routes() {
      (route, path) = ("{method} {pattern}", pattern.replace(":id", shipment))
      var row_counts = List<Size>()
      for number in 0..24 {
        bob = log_in("bob").with_header("idempotency-key", "{route} {number}")
        status = bob.call(method, path, customer_body(route, desk.sailing)).status()

        // A new write that customers may make needs a body that works.
        if number == 0 and method != "GET" { expect status < 300 or status == 403 }
        if number >= 20 { row_counts.push(scenarios.stored_rows().size) }
      }

      if row_counts.max() != row_counts.first() { growing.push(route) }
    }

    expect growing == []
  })
}
