// What happens when a ship leaves, with or without its cargo.
import server/scenarios { move_clock }
import ./scene {
  amount, bill, book, booking_body, noon, open_desk, put_table, refusal, set_schedule, sign_up,
  with_server,
}

with scenarios

test "a departure issues the charges once, and ends booking and loading" {
  with_server(() => {
    (desk, ann) = (open_desk(), sign_up("ann"))
    (box, empty) =
      (desk.add_container(desk.sailing, "100"), desk.add_container(desk.sailing, "70", "empty"))
    (packed, late) = (book(ann, desk.sailing, "1", "1"), book(ann, desk.sailing, "1", "1"))
    _ = desk.load(box, packed)

    for _ in 0..2 {
      expect desk.depart(desk.sailing).json_at("has_departed") == "true"
    }

    expect bill(ann) == ["charge issued 100.00 = 100.00"]
    expect refusal(desk.load(empty, late)) == "409 departed"
    expect refusal(ann.post("/shipments", booking_body(desk.sailing, "1", "1")))
      == "409 past_cutoff"

    expect desk.agent.get("/sailings/{desk.sailing}/waiting").text_at("items.0.id") == late
    expect desk.load(desk.add_container(desk.later_sailing, "1"), late).status() == 200
  })
}

test "packing goes on after the cutoff, until the time of departure" {
  with_server(() => {
    (desk, ann) = (open_desk(), sign_up("ann"))
    (box, id) = (desk.add_container(desk.sailing, "1"), book(ann, desk.sailing, "2", "2"))
    move_clock(24h * 9 + 2h)
    expect desk.load(box, id, amount("1", "1")).status() == 200
    move_clock(1h)
    expect refusal(desk.load(box, id)) == "409 departed"
  })
}

test "a container that has sailed doesn't hold up a new segregation table" {
  with_server(() => {
    (desk, ann) = (open_desk(), sign_up("ann"))
    box = desk.add_container(desk.sailing, "90")
    ids = ["acid", "general", "general"].map(class => book(ann, desk.sailing, "1", "1", class))
    for id in ids { _ = desk.load(box, id) }
    _ = desk.depart(desk.sailing)

    expect put_table(desk.manager, "general acid", "general/acid").status() == 200
    expect desk.unload(box, ids[2]).status() == 200
    expect bill(ann).has("adjustment cargo_missed_ship -30.00 = 0.00")
    expect refusal(desk.roll(box, desk.later_sailing)) == "409 incompatible"
  })
}

test "cargo that missed its ship moves to a later one, and is billed only there" {
  with_server(() => {
    (desk, ann, bo) = (open_desk(), sign_up("ann"), sign_up("bo"))
    (first, later) =
      (desk.add_container(desk.sailing, "100"), desk.add_container(desk.later_sailing, "80"))
    (anns, bos) = (book(ann, desk.sailing, "1000", "1"), book(bo, desk.sailing, "2000", "2"))
    for id in [anns, bos] { _ = desk.load(first, id) }
    _ = desk.depart(desk.sailing)

    moved = desk.move(first, later, bos)
    expect moved.json_at("from.lots.0.share") == "100.00"
      and moved.json_at("to.lots.0.share") == "80.00"
    _ = desk.depart(desk.later_sailing)
    expect bill(ann)
      == ["charge issued 33.33 = 33.33", "adjustment cargo_missed_ship 66.67 = 100.00"]
    expect bill(bo) == [
      "charge issued 66.67 = 66.67",
      "adjustment cargo_missed_ship -66.67 = 0.00",
      "charge issued 80.00 = 80.00",
    ]
    expect bo.get("/shipments/{bos}").text_at("parts.0.sailing") == desk.later_sailing
  })
}

test "a move that's refused leaves the cargo and the charges where they were" {
  with_server(() => {
    (desk, ann) = (open_desk(), sign_up("ann"))
    (from, to) =
      (desk.add_container(desk.sailing, "100"), desk.add_container(desk.later_sailing, "1"))
    acid = book(ann, desk.sailing, "2", "2", "acid")
    for id in [acid, book(ann, desk.sailing, "1", "1")] { _ = desk.load(from, id) }
    _ = desk.load(to, book(ann, desk.sailing, "1", "1", "base"))
    _ = desk.issue(from)

    (shipments, charges) = (ann.get("/shipments").body, bill(ann))
    expect refusal(desk.move(from, to, acid, amount("1", "1"))) == "409 incompatible"
    expect refusal(desk.move(from, from, acid)) == "400 same_container"
    expect desk.move(from, "nowhere", acid).status() == 404
    expect ann.get("/shipments").body == shipments and bill(ann) == charges
  })
}

test "a whole container that missed its ship is rolled over, and isn't billed again" {
  with_server(() => {
    (desk, ann) = (open_desk(), sign_up("ann"))
    box = desk.add_container(desk.sailing, "100")
    _ = desk.load(box, book(ann, desk.sailing, "1", "1"))
    _ = desk.depart(desk.sailing)

    to_hamburg = desk.manager.post("/sailings", scene.sailing_body(20, "DEHAM")).text_at("id")
    expect refusal(desk.roll(box, to_hamburg)) == "409 wrong_route"
    expect desk.roll(box, desk.later_sailing).text_at("sailing") == desk.later_sailing
    expect refusal(desk.roll(box, desk.sailing)) == "409 departed"
    _ = desk.depart(desk.later_sailing)
    expect bill(ann) == ["charge issued 100.00 = 100.00"]
  })
}

test "a delayed ship takes cargo for longer, and so may one that overtakes it" {
  with_server(() => {
    (desk, ann) = (open_desk(), sign_up("ann"))
    (box, id) = (desk.add_container(desk.sailing, "1"), book(ann, desk.sailing, "2", "2"))
    move_clock(24h * 10)
    expect refusal(desk.load(box, id)) == "409 departed"
    expect refusal(set_schedule(desk.manager, desk.sailing, noon(21), noon(20)))
      == "400 late_cutoff"
    expect set_schedule(desk.manager, desk.sailing, noon(9), noon(20)).status() == 200

    expect desk.load(box, id, amount("1", "1")).status() == 200
    expect desk.load(desk.add_container(desk.later_sailing, "1"), id).status() == 200
    _ = desk.depart(desk.sailing)
    expect refusal(set_schedule(desk.manager, desk.sailing, noon(9), noon(20))) == "409 departed"
  })
}
