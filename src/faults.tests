// The desk's rules have to survive staff who act at the same time, crashes and a failing disk.
import json { Json }
import tasks
import server/scenarios { TestClient }
import ./scene {
  Desk, Packed, amount, at_once, book, open_desk, pack, put_table, sign_up, statuses_at_once,
  with_server,
}

with scenarios

type Money = Decimal(2)

data Line is Json { container: Text, amount: Money }
data Lines is Json { items: List<Line> }

// Both shipments are Ann's, and the container is issued.
fn issued_pair() -> Packed<2> { pack("100", [("ann", "3000/3", "general"); 2]).issued() }

fn charged_for(customer: TestClient, container: Str) -> Money {
  lines = json.decode<Lines>(customer.get("/charges").body).items
  lines.filter(line => line.container == container).sum(line => line.amount)
}

test "the charges add up after moves, a new price and a departure at the same time" {
  with_server(() => {
    Packed { desk, box, customers: [ann, _], shipments } = issued_pair()
    later = desk.add_container(desk.later_sailing, "70.01")
    statuses = statuses_at_once(4, i => match i {
      0 | 1 => desk.move(box, later, shipments[i])
      2 => desk.set_price(box, "33.33")
      else => desk.depart(desk.sailing)
    })

    // The second move would empty the first container.
    expect statuses.sorted() == [200, 200, 200, 409] and desk.issue(later).status() == 200
    expect charged_for(ann, box) == 33.33 and charged_for(ann, later) == 70.01
  })
}

test "a load and a table that forbids it can't both succeed" {
  with_server(() => {
    Packed { desk, box, customers: [ann, _], .. } = issued_pair()
    acid = book(ann, desk.sailing, "1", "1", "acid")
    statuses = statuses_at_once(2, i => {
      if i == 0 {
        desk.load(box, acid)
      } else {
        put_table(desk.manager, "general acid", "general/acid")
      }
    })

    expect statuses.sorted() == [200, 409]
  })
}

test "a load and a cancellation, or a load and a lower limit, can't both succeed" {
  with_server(() => {
    Packed { desk, box, customers: [ann, _], .. } = issued_pair()
    (late, is_canceling) = (book(ann, desk.sailing, "1", "1"), each(true, false))
    statuses = statuses_at_once(2, i => match i {
      0 => desk.load(box, late)
      _ if is_canceling => ann.post("/shipments/{late}/cancel", "")
      else => desk.manager.put("/containers/{box}/limits", amount("6000", "30"))
    })

    expect statuses.sorted() == [200, 409]
    expect ann.get("/shipments/{late}").int_at("parts.size")
      == if statuses[0] == 200 { 1 } else { 0 }
  })
}

test "cargo that's loaded as its ship leaves is either billed or left waiting" {
  with_server(() => {
    Packed { desk, customers: [ann, _], .. } = issued_pair()
    later = desk.add_container(desk.later_sailing, "70.01")
    late = book(ann, desk.sailing, "1", "1")
    statuses = statuses_at_once(2, i => {
      if i == 0 { desk.load(later, late) } else { desk.depart(desk.later_sailing) }
    })

    outcome = (statuses, ann.get("/shipments/{late}").int_at("parts.size"), charged_for(ann, later))
    expect outcome == ([200, 200], 1, 70.01) or outcome == ([409, 200], 0, 0)
  })
}

test "of 16 requests at once to enter one label, just one succeeds" {
  set_time_limit(5m)
  with_server(() => {
    desk = open_desk()
    body = scene.container_body(desk.later_sailing, "1", "BOX 9")
    statuses = statuses_at_once(16, _ => desk.manager.post("/containers", body))

    expect statuses.sorted() == [201] + List.filled(15, 409)
    expect desk.agent.get("/sailings/{desk.later_sailing}/containers").int_at("items.size") == 1
  })
}

test "of an entry, a roll and a correction at once, just one gets the label" {
  with_server(() => {
    desk = open_desk()
    rolling = desk.add_container(desk.sailing, "1", "BOX 9")
    mistyped = desk.add_container(desk.later_sailing, "1", "BOX 8")
    statuses = statuses_at_once(3, i => match i {
      0 => desk.roll(rolling, desk.later_sailing)
      1 => desk.relabel(mistyped, "box-9")
      else =>
        desk.manager.post("/containers", scene.container_body(desk.later_sailing, "1", "Box9"))
    })

    expect statuses == [200, 409, 409] or statuses == [409, 200, 409] or statuses == [409, 409, 201]
  })
}

test "two bookings at once can't both be an account's last" {
  with_server(() => {
    (desk, bob) = (open_desk(), sign_up("bob"))
    _ = scene.limit_bookings(desk.manager, scene.member_id(desk.manager, "bob"), "1")
    body = scene.booking_body(desk.sailing, "1", "1")
    statuses = statuses_at_once(2, _ => bob.post("/shipments", body))

    expect statuses.sorted() == [201, 409]
  })
}

// This runs with a crash, a power loss, a full disk or a failed sync at each write in turn.
test "whatever fails, a move is saved whole or not at all, and a retry doesn't repeat it" {
  set_time_limit(5m)
  with_server(() => {
    Packed { desk, box, customers: [ann, _], shipments } = issued_pair()
    later = desk.add_container(desk.later_sailing, "70.01")
    keyed = Desk { ..desk, agent: desk.agent.with_header("idempotency-key", "one move") }
    reply = simulate(() => keyed.move(box, later, shipments[0], amount("1000", "1")))

    part_count = ann.get("/shipments/{shipments[0]}").int_at("parts.size")
    if reply.end is :status(200) { expect part_count == 2 }
    expect scene.bill(ann).size == 2 * part_count and charged_for(ann, box) == 100

    expect keyed.move(box, later, shipments[0], amount("1000", "1")).status() == 200
    shown = ann.get("/shipments/{shipments[0]}")
    expect shown.json_at("waiting") == amount("0.000", "0.000")
    expect shown.json_at("parts.0.cargo") == amount("2000.000", "2.000")
    expect shown.json_at("parts.1.cargo") == amount("1000.000", "1.000")
    expect shown.json_at("parts.0.charged") == "40.00" and scene.bill(ann).size == 4
  })
}

test "whatever fails, a cancellation that got 200 is saved, even if it was the second at once" {
  set_time_limit(5m)
  with_server(() => {
    (desk, ann) = (open_desk(), sign_up("ann"))
    path = "/shipments/{book(ann, desk.sailing, "1", "1")}"
    replies = simulate(() => tasks.map_index(2, _ => ann.post("{path}/cancel", "")))
    if replies.any(reply => reply.end is :status(200)) {
      expect ann.get(path).json_at("is_canceled") == "true"
    }
  })
}

test "a measurement and a load at once can't overfill a container" {
  with_server(() => {
    (desk, ann, bob) = (open_desk(), sign_up("ann"), sign_up("bob"))
    box = desk.add_container(desk.sailing, "1000")
    (anns, bobs) = (book(ann, desk.sailing, "4000", "1"), book(bob, desk.sailing, "5000", "1"))
    _ = desk.load(box, anns)
    other = Desk { ..desk, agent: scene.appoint("other", "agent") }
    replies = at_once(2, i => {
      if i == 0 { desk.measure(anns, "4000/1", "7000/1", box) } else { other.load(box, bobs) }
    })

    loaded_kg = desk.agent.get("/containers/{box}").json_at("loaded.weight_kg")
    waiting_kg = ann.get("/shipments/{anns}").json_at("waiting.weight_kg")
    if replies[0].json_at("unloaded") == "[]" {
      expect scene.refusal(replies[1]) == "409 over_weight"
      expect loaded_kg == "7000.000" and waiting_kg == "0.000"
    } else {
      expect replies[1].status() == 200
      expect loaded_kg == "5000.000" and waiting_kg == "7000.000"
    }
  })
}

test "a new class and a load at once can't put acid with base" {
  with_server(() => {
    Packed { desk, box, customers: [ann, _], shipments } = issued_pair()
    base = book(ann, desk.sailing, "1", "1", "base")
    replies = at_once(2, i => {
      if i == 0 { desk.reclassify(shipments[0], "acid") } else { desk.load(box, base) }
    })

    outcome = (replies[0].int_at("unloaded.size"), replies[1].status())
    expect outcome == (0, 409) or outcome == (1, 200)
    expect desk.agent.get("/containers/{box}").int_at("lots.size") == 2
  })
}

// Returns how each request ended, in order.
fn measure_at_once(count: Size) -> List<Text> {
  (desk, ann) = (open_desk(), sign_up("ann"))
  anns = book(ann, desk.sailing, "1000", "1")
  replies = at_once(count, _ => desk.measure(anns, "1000/1", "1200/1"))

  expect ann.get("/shipments/{anns}/corrections").int_at("items.size") == 1
  expect ann.get("/shipments/{anns}").json_at("actual.weight_kg") == "1200.000"
  replies.map(reply => scene.outcome(reply)).sorted()
}

test "two agents can't both measure the same figures" {
  with_server(() => expect measure_at_once(2) == ["201", "409 stale"])
}

test "of 16 requests at once to measure one part, just one succeeds" {
  set_time_limit(5m)
  with_server(() => {
    endings = measure_at_once(16)
    expect endings[0] == "201" and endings[1..].all(ending => ending == "409 stale")
  })
}

test "whatever fails, a correction is saved whole or not at all, and a retry doesn't repeat it" {
  set_time_limit(5m)
  with_server(() => {
    Packed { desk, box, customers: [ann, _], shipments } = issued_pair()
    keyed = Desk { ..desk, agent: desk.agent.with_header("idempotency-key", "one correction") }
    reply = simulate(() => keyed.measure(shipments[0], "3000/3", "8000/3", box))

    path = "/shipments/{shipments[0]}"
    count = ann.get("{path}/corrections").int_at("items.size")
    if reply.end is :status(201) { expect count == 1 }
    expect ann.get(path).int_at("parts.size") == 1 - count
    expect scene.bill(ann).size == 2 + 2 * count and charged_for(ann, box) == 100

    expect keyed.measure(shipments[0], "3000/3", "8000/3", box).status() == 201
    expect ann.get(path).json_at("waiting") == amount("8000.000", "3.000")
    expect ann.get("{path}/corrections").int_at("items.size") == 1 and scene.bill(ann).size == 4
  })
}
