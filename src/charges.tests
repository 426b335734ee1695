import server/scenarios
import ./scene {
  Packed, amount, bill, book, column, open_desk, pack, refusal, sign_up, weighed_bill, with_server,
}

with scenarios

test "charges are issued once, and each customer sees only their own" {
  with_server(() => {
    (desk, ann, bo) = (open_desk(), sign_up("ann"), sign_up("bo"))
    box = desk.add_container(desk.sailing, "100")
    expect refusal(desk.issue(box)) == "409 empty"
    _ = desk.load(box, book(ann, desk.sailing, "1000", "1"))
    _ = desk.load(box, book(bo, desk.sailing, "10", "2"))
    expect bill(ann) == []

    expect desk.issue(box).status() == 200 and desk.issue(box).status() == 200
    expect bill(ann) == ["charge issued 33.33 = 33.33"]
    expect bill(bo) == ["charge issued 66.67 = 66.67"]
    expect desk.agent.get("/containers/{box}/charges").int_at("items.size") == 2

    anns = "/charges?customer={ann.get("/charges").text_at("items.0.customer")}"
    expect bo.get(anns).status() == 403 and desk.agent.get(anns).body == ann.get("/charges").body
  })
}

test "an issued charge stays as it was, and each later change adds an adjustment" {
  with_server(() => {
    (desk, ann, bo) = (open_desk(), sign_up("ann"), sign_up("bo"))
    box = desk.add_container(desk.sailing, "100")
    (anns, bos) = (book(ann, desk.sailing, "1000", "1"), book(bo, desk.sailing, "3000", "3"))
    _ = desk.load(box, anns)
    _ = desk.issue(box)
    _ = desk.load(box, bos)
    _ = desk.set_price(box, "120")
    _ = desk.unload(box, bos, amount("2000", "2"))
    expect ann.get("/shipments/{anns}").json_at("parts.0.charged") == "60.00"
    _ = desk.unload(box, bos)

    expect bill(ann) == [
      "charge issued 100.00 = 100.00",
      "adjustment cargo_added -75.00 = 25.00",
      "adjustment price_changed 5.00 = 30.00",
      "adjustment cargo_removed 30.00 = 60.00",
      "adjustment cargo_removed 60.00 = 120.00",
    ]
    expect bill(bo) == [
      "charge cargo_added 75.00 = 75.00",
      "adjustment price_changed 15.00 = 90.00",
      "adjustment cargo_removed -30.00 = 60.00",
      "adjustment cargo_removed -60.00 = 0.00",
    ]
  })
}

test "an issued container can't be left with a cost and nobody to share it" {
  with_server(() => {
    (desk, ann) = (open_desk(), sign_up("ann"))
    (box, id) = (desk.add_container(desk.sailing, "100"), book(ann, desk.sailing, "1", "1"))
    _ = desk.load(box, id)
    _ = desk.issue(box)
    expect refusal(desk.unload(box, id)) == "409 last_cargo"

    expect desk.set_price(box, "0").status() == 200
    expect desk.unload(box, id).status() == 200
    expect refusal(desk.set_price(box, "1")) == "409 empty"
    expect bill(ann) == [
      "charge issued 100.00 = 100.00",
      "adjustment price_changed -100.00 = 0.00",
      "adjustment cargo_removed 0.00 = 0.00",
    ]
  })
}

test "cargo that comes back to an issued container is adjusted, and not charged again" {
  with_server(() => {
    (desk, ann, bo) = (open_desk(), sign_up("ann"), sign_up("bo"))
    (box, anns) = (desk.add_container(desk.sailing, "100"), book(ann, desk.sailing, "1000", "1"))
    for id in [anns, book(bo, desk.sailing, "1000", "1")] { _ = desk.load(box, id) }
    _ = desk.issue(box)
    _ = desk.unload(box, anns)
    _ = desk.load(box, anns)

    expect bill(ann) == [
      "charge issued 50.00 = 50.00",
      "adjustment cargo_removed -50.00 = 0.00",
      "adjustment cargo_added 50.00 = 50.00",
    ]
  })
}

test "a bill shows a new weight, even if its amount is the same" {
  with_server(() => {
    (desk, ann) = (open_desk(), sign_up("ann"))
    (a, id) = (desk.add_container(desk.sailing, "1000", "A"), book(ann, desk.sailing, "1000", "1"))
    _ = desk.load(a, id)
    _ = desk.issue(a)
    _ = desk.move(a, desk.add_container(desk.sailing, "1", "B"), id, amount("400", "0.4"))
    for cost in ["1000", "1000", "0"] {
      expect desk.set_price(a, cost, kg_per_m3: "2000").status() == 200
    }

    _ = desk.unload(a, id)
    expect weighed_bill(ann) == [
      "charge issued 1000.00 = 1000.00 for 1000.000 kg",
      "adjustment cargo_removed 0.00 = 1000.00 for 600.000 kg",
      "adjustment price_changed 0.00 = 1000.00 for 1200.000 kg",
      "adjustment price_changed -1000.00 = 0.00 for 1200.000 kg",
      "adjustment cargo_removed 0.00 = 0.00 for 0.000 kg",
    ]
  })
}

test "a split shipment is weighed part by part" {
  with_server(() => {
    (desk, ann) = (open_desk(), sign_up("ann"))
    id = book(ann, desk.sailing, "2000", "2")
    _ = desk.load(desk.add_container(desk.sailing, "1000", "A"), id, amount("1900", "0.1"))
    _ = desk.load(desk.add_container(desk.sailing, "1000", "B"), id)
    _ = desk.depart(desk.sailing)
    expect weighed_bill(ann)
      == List.filled(2, Text("charge issued 1000.00 = 1000.00 for 1900.000 kg"))
  })
}

test "a container's list has each customer's lines of one change together" {
  with_server(() => {
    lots = [
      ("ann", "1000/1", "general"),
      ("bob", "1000/1", "general"),
      ("ann", "1000/1", "general"),
    ]
    Packed { desk, box, shipments: [first, bobs, last], .. } = pack("90", lots).issued()
    listed = desk.agent.get("/containers/{box}/charges")
    order = column(listed, "shipment")
    expect order == [first, last, bobs] or order == [bobs, first, last]
    for at in 0..3 { expect listed.json_at("items.{at}.amount") == "30.00" }
  })
}
