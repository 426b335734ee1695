import server/scenarios { kill, move_clock, start }
import ./scene {
  at_once, book, booking_body, column, limit_bookings, member_id, open_desk, refusal, sign_up,
  with_server,
}

with scenarios

test "a customer books cargo, and only they and staff see it" {
  with_server(() => {
    desk = open_desk()
    (ann, bo) = (sign_up("ann"), sign_up("bo"))
    id = book(ann, desk.sailing, "1200.5", "2.4")

    shown = ann.get("/shipments/{id}")
    expect shown.json_at("waiting") == `{"weight_kg":1200.500,"volume_m3":2.400}`
    expect ann.get("/shipments").text_at("items.0.id") == id
    theirs = "/shipments?customer={shown.text_at("customer")}"
    expect desk.agent.get(theirs).text_at("items.0.id") == id
    expect desk.agent.get("/sailings/{desk.sailing}/waiting").text_at("items.0.id") == id

    expect bo.get("/shipments/{id}").status() == 404 and bo.get(theirs).status() == 403
    expect bo.post("/shipments/{id}/cancel", "").status() == 404
    expect bo.get("/shipments").int_at("items.size") == 0
  })
}

test "a booking needs a sailing, a listed class and an exact, positive amount" {
  with_server(() => {
    (desk, ann) = (open_desk(), sign_up("ann"))
    expect ann.post("/shipments", booking_body("nowhere", "1", "1")).status() == 404
    expect refusal(ann.post("/shipments", booking_body(desk.sailing, "1", "1", "Acid")))
      == "409 unknown_class"
    for bad in ["0", "-1", "0.0005", "1000000.001", "1e30"] {
      expect ann.post("/shipments", booking_body(desk.sailing, bad, "1")).status() == 400
      expect ann.post("/shipments", booking_body(desk.sailing, "1", bad)).status() == 400
    }
  })
}

test "bookings close at the cutoff" {
  with_server(() => {
    (desk, ann) = (open_desk(), sign_up("ann"))
    body = booking_body(desk.sailing, "1", "1")
    move_clock(24h * 8 + 2h)
    expect ann.post("/shipments", body).status() == 201
    move_clock(1h)
    expect refusal(ann.post("/shipments", body)) == "409 past_cutoff"
  })
}

test "a canceled shipment stays on record, and no longer waits to be packed" {
  with_server(() => {
    (desk, ann) = (open_desk(), sign_up("ann"))
    id = book(ann, desk.sailing, "1", "1")
    expect ann.post("/shipments/{id}/cancel", "").status() == 200
    expect ann.get("/shipments").json_at("items.0.is_canceled") == "true"
    expect desk.agent.get("/sailings/{desk.sailing}/waiting").int_at("items.size") == 0
  })
}

test "canceling again gets the shipment and stores nothing, whatever its key" {
  with_server(() => {
    (desk, bob) = (open_desk(), sign_up("bob"))
    id = book(bob, desk.sailing, "1", "1")
    _ = limit_bookings(desk.manager, member_id(desk.manager, "bob"), "0")
    canceled = bob.with_header("idempotency-key", "key 0").post("/shipments/{id}/cancel", "")
    stored = scenarios.stored_rows()
    for number in 0..3 {
      again = bob.with_header("idempotency-key", "key {number}").post("/shipments/{id}/cancel", "")
      expect again.status() == 200 and again.body == canceled.body
    }

    expect scenarios.stored_rows().filter(row => not stored.has(row)) == []
  })
}

test "a booking that's repeated under one key is made once, even after a restart" {
  with_server(() => {
    (desk, ann) = (open_desk(), sign_up("ann").with_header("idempotency-key", "one booking"))
    id = book(ann, desk.sailing, "1", "1")
    expect book(ann, desk.sailing, "1", "1") == id
    kill()
    start([])
    expect book(ann, desk.sailing, "1", "1") == id
      and ann.get("/shipments").int_at("items.size") == 1
  })
}

test "a new account gets 20 bookings, even if it sends more at once or cancels one" {
  set_time_limit(5m)
  with_server(() => {
    (desk, bob) = (open_desk(), sign_up("bob"))
    body = booking_body(desk.sailing, "1", "1")
    outcomes = at_once(25, _ => bob.post("/shipments", body)).map(reply => scene.outcome(reply))
    expect outcomes.count(outcome => outcome == "201") == 20
    expect outcomes.count(outcome => outcome == "409 too_many_shipments") == 5

    listed = bob.get("/shipments")
    expect listed.int_at("items.size") == 20
    expect bob.post("/shipments/{listed.text_at("items.0.id")}/cancel", "").status() == 200
    expect refusal(bob.post("/shipments", body)) == "409 too_many_shipments"

    expect limit_bookings(desk.manager, member_id(desk.manager, "bob"), "21").status() == 200
    expect bob.post("/shipments", body).status() == 201
    expect refusal(bob.post("/shipments", body)) == "409 too_many_shipments"
  })
}

test "a limit of 0 stops new bookings and nothing else, and outlasts a restart" {
  with_server(() => {
    (desk, joined) = (open_desk(), sign_up("bob"))
    (kept, spare) = (book(joined, desk.sailing, "1", "1"), book(joined, desk.sailing, "1", "1"))
    expect limit_bookings(desk.manager, member_id(desk.manager, "bob"), "0").status() == 200
    kill()
    start([])

    bob = scene.log_in("bob")
    expect desk.manager.get("/members").int_at("items.3.booking_limit") == 0
    expect refusal(bob.post("/shipments", booking_body(desk.sailing, "1", "1")))
      == "409 too_many_shipments"
    expect bob.post("/shipments/{spare}/cancel", "").status() == 200
    expect bob.get("/shipments").int_at("items.size") == 2
    expect desk.load(desk.add_container(desk.sailing, "100"), kept).status() == 200
    _ = desk.depart(desk.sailing)
    expect scene.bill(bob) == ["charge issued 100.00 = 100.00"]
  })
}

test "a waiting list has 50 bookings to a page, in the order that they were made" {
  with_server(() => {
    (desk, ann) = (open_desk(), sign_up("ann"))
    _ = limit_bookings(desk.manager, member_id(desk.manager, "ann"), "51")
    ids = List.filled_by(51, _ => book(ann, desk.sailing, "1", "1"))
    path = "/sailings/{desk.sailing}/waiting"
    first = desk.agent.get(path)
    expect column(first, "id") == ids[..50]
    last = desk.agent.get("{path}?from={first.text_at("next")}")
    expect column(last, "id") == ids[50..] and last.json_at("next") == "null"
    expect column(desk.agent.get("{path}?limit=200"), "id") == ids
  })
}

test "an agent can cancel a customer's booking, and a cancellation takes all of it" {
  with_server(() => {
    (desk, bob) = (open_desk(), sign_up("bob"))
    (first, second) = (book(bob, desk.sailing, "1", "1"), book(bob, desk.sailing, "1", "1"))
    expect desk.agent.post("/shipments/{first}/cancel", "").status() == 200
    half = json.object().raw("cargo", scene.amount("0.5", "0.5")).finish()
    expect bob.post("/shipments/{second}/cancel", half).status() == 200

    for id in [first, second] {
      shown = bob.get("/shipments/{id}")
      expect shown.json_at("is_canceled") == "true"
      expect shown.json_at("actual") == scene.amount("1.000", "1.000")
    }

    expect desk.agent.get("/sailings/{desk.sailing}/waiting").int_at("items.size") == 0
  })
}
