// What happens when a ship leaves, with or without its cargo.
import server/scenarios { move_clock }
import ./scene { amount, bill, book, booking_body, open_desk, refusal, sign_up, with_server }

with scenarios

test "a departure issues the charges once, and ends booking and loading" {
  with_server(() => {
    (desk, ann) = (open_desk(), sign_up("ann"))
    (box, empty) = (desk.add_container(desk.sailing, "100"), desk.add_container(desk.sailing, "70"))
    (packed, late) = (book(ann, desk.sailing, "1", "1"), book(ann, desk.sailing, "1", "1"))
    _ = desk.load(box, packed)

    for _ in 0..2 {
      expect desk.depart(desk.sailing).json_at("has_departed") == "true"
    }

    expect bill(ann) == ["charge issued 100.00 = 100.00"]
    expect refusal(desk.load(empty, late)) == "409 departed"
    expect refusal(ann.post("/shipments", booking_body(desk.sailing, "1", "1")))
      == "409 past_cutoff"

    expect desk.agent.get("/sailings/{desk.sailing}/waiting").text_at("items.0.id") == late
    expect desk.load(desk.add_container(desk.later_sailing, "1"), late).status() == 200
  })
}

test "packing goes on after the cutoff, until the time of departure" {
  with_server(() => {
    (desk, ann) = (open_desk(), sign_up("ann"))
    (box, id) = (desk.add_container(desk.sailing, "1"), book(ann, desk.sailing, "2", "2"))
    move_clock(24h * 9 + 2h)
    expect desk.load(box, id, amount("1", "1")).status() == 200
    move_clock(1h)
    expect refusal(desk.load(box, id)) == "409 departed"
  })
}

test "a container that has sailed doesn't hold up a new segregation table" {
  with_server(() => {
    (desk, ann) = (open_desk(), sign_up("ann"))
    box = desk.add_container(desk.sailing, "90")
    ids = ["acid", "general", "general"].map(class => book(ann, desk.sailing, "1", "1", class))
    for id in ids { _ = desk.load(box, id) }
    _ = desk.depart(desk.sailing)

    stricter = `{"classes":["general","acid"],"incompatible":[["general","acid"]]}`
    expect desk.manager.put("/segregation", stricter).status() == 200
    expect desk.unload(box, ids[2]).status() == 200
    expect bill(ann).has("adjustment cargo_missed_ship -30.00 = 0.00")
  })
}
