// Packing containers, through the routes. Each takes 10,000 kg and 30 m³.
import json
import server/scenarios { move_clock }
import ./scene {
  amount, appoint, book, handling, open_desk, put_table, refusal, sailing_body, sign_up,
  statuses_at_once, with_server,
}

with scenarios

test "a container fills exactly to its limits, and takes no more" {
  with_server(() => {
    (desk, ann) = (open_desk(), sign_up("ann"))
    (box, big) = (desk.add_container(desk.sailing, "1"), book(ann, desk.sailing, "20000", "60"))
    expect refusal(desk.load(box, big, amount("10000.001", "30"))) == "409 over_weight"
    expect refusal(desk.load(box, big, amount("10000", "30.001"))) == "409 over_volume"
    expect desk.load(box, big, amount("4000", "20")).status() == 200

    full = desk.load(box, big, amount("6000", "10"))
    expect full.json_at("loaded") == amount("10000.000", "30.000") and full.int_at("lots.size") == 1
    expect refusal(desk.load(box, big, amount("0.001", "0.001"))) == "409 over_weight"
    for lower in [amount("9999.999", "30"), amount("10000", "29.999")] {
      expect refusal(desk.manager.put("/containers/{box}/limits", lower)) == "409 already_over"
    }
  })
}

test "a shipment is split across containers, and its parts add up" {
  with_server(() => {
    (desk, ann) = (open_desk(), sign_up("ann"))
    (one, two) =
      (desk.add_container(desk.sailing, "1", "one"), desk.add_container(desk.sailing, "1", "two"))
    id = book(ann, desk.sailing, "900", "3")
    expect desk.load(one, id, amount("300.5", "1")).status() == 200
    expect refusal(desk.load(two, id, amount("600", "1"))) == "409 not_enough"
    expect refusal(desk.load(two, id, amount("599.5", "1"))) == "409 uneven_split"
    expect desk.load(two, id).json_at("lots.0.cargo") == amount("599.500", "2.000")
    expect refusal(desk.load(one, id)) == "409 nothing_waiting"
    expect refusal(ann.post("/shipments/{id}/cancel", "")) == "409 already_packed"

    expect desk.unload(one, id).int_at("lots.size") == 0
    expect refusal(desk.unload(one, id)) == "409 not_loaded"
    expect ann.get("/shipments/{id}").json_at("waiting") == amount("300.500", "1.000")
    expect desk.unload(two, id).status() == 200
      and ann.post("/shipments/{id}/cancel", "").status() == 200
    expect refusal(desk.load(one, id)) == "409 canceled"
  })
}

test "incompatible goods stay apart, even when the table changes" {
  with_server(() => {
    (desk, ann) = (open_desk(), sign_up("ann"))
    box = desk.add_container(desk.sailing, "1")
    (acid, base) =
      (book(ann, desk.sailing, "1", "1", "acid"), book(ann, desk.sailing, "1", "1", "base"))
    expect desk.load(box, acid).status() == 200
    expect refusal(desk.load(box, base)) == "409 incompatible"
    expect desk.load(box, book(ann, desk.sailing, "1", "1")).status() == 200

    refused = put_table(desk.manager, "general acid", "general/acid")
    expect refusal(refused) == "409 already_packed" and refused.text_at("containers.0") == box
    expect desk.unload(box, acid).status() == 200
    expect put_table(desk.manager, "general acid", "general/acid").status() == 200
    expect refusal(desk.load(box, acid)) == "409 incompatible"
    expect refusal(desk.load(box, base)) == "409 unknown_class"
  })
}

test "a refused table names each container in the way, on every sailing that's still to leave" {
  with_server(() => {
    (desk, ann) = (open_desk(), sign_up("ann"))
    same_day = desk.manager.post("/sailings", sailing_body(17)).text_at("id")
    sailings = [desk.sailing, desk.later_sailing, desk.later_sailing, same_day, same_day]
    boxes = List.filled_by(sailings.size, at => desk.add_container(sailings[at], "1", "box {at}"))
    for box in boxes[..4] {
      _ = desk.load(box, book(ann, desk.sailing, "1", "1", "acid"))
    }

    _ = desk.depart(desk.sailing)

    // Their time has passed too, but no departure is recorded.
    move_clock(24h * 20)
    refused = put_table(desk.manager, "general", "")
    expect refused.json_at("containers") == json.encode(boxes[1..4])
  })
}

test "cargo goes only between its own ports, and no sooner than was booked" {
  with_server(() => {
    (desk, ann) = (open_desk(), sign_up("ann"))
    id = book(ann, desk.later_sailing, "1", "1")
    to_hamburg = desk.manager.post("/sailings", sailing_body(20, "DEHAM")).text_at("id")
    expect refusal(desk.load(desk.add_container(to_hamburg, "1"), id)) == "409 wrong_route"
    expect refusal(desk.load(desk.add_container(desk.sailing, "1"), id)) == "409 too_early"
  })
}

// Two agents each send a load at the same moment, in many orders, and exactly one has to succeed.
fn race(desk: scene.Desk, loads: [(Text, Text)]) {
  agents = [desk.agent, appoint("second", "agent")]
  statuses = statuses_at_once(2, i => {
    (container, shipment) = loads[i]
    agents[i].post("/containers/{container}/load", handling(shipment))
  })

  expect statuses.sorted() == [200, 409]
}

test "two agents who load one container at once can't overfill it or mix its goods" {
  with_server(() => {
    (desk, ann) = (open_desk(), sign_up("ann"))
    (kg, m3, classes) = each(
      ("6000", "1", ["acid", "acid"]),
      ("1", "20", ["acid", "acid"]),
      ("1", "1", ["acid", "base"]),
    )
    box = desk.add_container(desk.sailing, "1")
    race(desk, classes.map(class => (box, book(ann, desk.sailing, kg, m3, class))))
    expect desk.agent.get("/containers/{box}").int_at("lots.size") == 1
  })
}

test "two agents can't put the same cargo in two containers" {
  with_server(() => {
    desk = open_desk()
    id = book(sign_up("ann"), desk.sailing, "1", "1")
    race(desk, [
      (desk.add_container(desk.sailing, "1", "one"), id),
      (desk.add_container(desk.sailing, "1", "two"), id),
    ])
  })
}
