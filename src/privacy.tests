// Each of these plays a scene twice, with one thing different that Bo mustn't learn, and has him
// try every route in both. It fails if a reply, a refusal or a page's cursor differs by a byte.
import server/scenarios { TestClient, anonymous }
import server/two_worlds
import ./scene { amount, book, booking_body, open_desk, sign_up, with_server }

with scenarios

const short_pages: List<Text> = ["/shipments?limit=1", "/charges?limit=1"]

fn try_correcting(customer: TestClient, shipment: Str) {
  _ = customer.post("/shipments/{shipment}/measure", scene.measurement("1000/1", "1/1"))
  _ = customer.post("/shipments/{shipment}/reclassify", scene.new_class("base"))
}

test "a customer can't tell that another has booked" {
  set_time_limit(5m)
  two_worlds.run(with_server, worlds => {
    (desk, ann, bo) = (open_desk(), sign_up("ann"), sign_up("bo"))
    _ = book(bo, desk.sailing, "1000", "1")
    body = booking_body(desk.sailing, "1000", "1")
    hidden =
      worlds.secretly(owner: ann, outsiders: [bo, anonymous()], () => ann.post("/shipments", body))
    _ = book(bo, desk.sailing, "1000", "1")
    _ = bo.post("/shipments/{hidden.text_at("id")}/cancel", "")
    worlds.also_get(short_pages)
  })
}

test "a customer learns nothing of a container's cost, or their estimate, before it's issued" {
  set_time_limit(5m)
  two_worlds.run(with_server, worlds => {
    (desk, ann, bo) = (open_desk(), sign_up("ann"), sign_up("bo"))
    (box, spare) =
      (desk.add_container(desk.sailing, "100"), desk.add_container(desk.sailing, "1", "spare"))
    anns = book(ann, desk.sailing, "1000", "1", "acid")
    for _ in 0..2 { _ = desk.load(box, book(bo, desk.sailing, "1000", "1")) }
    _ = worlds.secretly(owner: desk.agent, outsiders: [bo], () => {
      _ = desk.set_price(box, "7")
      desk.load(box, anns)
    })

    _ = bo.post("/containers/{box}/move", "\{\"shipment\":\"{anns}\",\"to\":\"{spare}\"}")
    try_correcting(bo, anns)
    worlds.also_get(short_pages)
  })
}

test "a customer isn't shown a minimum, even on an issued container" {
  set_time_limit(5m)
  two_worlds.run(with_server, worlds => {
    (desk, ann, bo) = (open_desk(), sign_up("ann"), sign_up("bo"))
    box = desk.add_container(desk.sailing, "100")
    (anns, bos) = (book(ann, desk.sailing, "1000", "1"), book(bo, desk.sailing, "1000", "1"))
    for id in [anns, bos] { _ = desk.load(box, id) }
    _ = desk.issue(box)
    _ = worlds.secretly(owner: desk.agent, outsiders: [bo], () => {
      desk.set_price(box, "100", minimum: "37")
    })

    _ = bo.post("/containers/{box}/move", "\{\"shipment\":\"{bos}\",\"to\":\"{box}\"}")
    try_correcting(bo, bos)
    worlds.also_get(short_pages)
  })
}

test "a customer's charges and adjustments tell nothing but their own amounts" {
  set_time_limit(5m)
  two_worlds.run(with_server, worlds => {
    (desk, ann, bo) = (open_desk(), sign_up("ann"), sign_up("bo"))
    (other_box, box) =
      (desk.add_container(desk.sailing, "9", "other"), desk.add_container(desk.sailing, "50"))
    anns = book(ann, desk.sailing, "2001", "3")
    (first, second) = (book(bo, desk.sailing, "1000", "1"), book(bo, desk.sailing, "1000", "1"))
    _ = desk.load(box, first)

    // Bo owes 25 for each shipment, whether or not Ann's cargo is between them and in another
    // container.
    _ = worlds.secretly(owner: desk.agent, outsiders: [bo], () => {
      _ = desk.set_price(box, "100")
      _ = desk.load(other_box, anns, amount("1", "1"))
      desk.load(box, anns)
    })

    _ = desk.load(box, second)
    _ = desk.depart(desk.sailing)
    _ = desk.set_price(box, "0")
    expect scene.bill(bo) == [
      "charge issued 25.00 = 25.00",
      "charge issued 25.00 = 25.00",
      "adjustment price_changed -25.00 = 0.00",
      "adjustment price_changed -25.00 = 0.00",
    ]

    _ = bo.post("/containers/{box}/move", "\{\"shipment\":\"{anns}\",\"to\":\"{other_box}\"}")
    _ = bo.post("/containers/{box}/unload", scene.handling(anns))
    _ = bo.post("/shipments/{anns}/cancel", "")
    try_correcting(bo, anns)
    worlds.also_get(short_pages)
  })
}

test "a customer can't tell that another's cargo was corrected, unless their own share changes" {
  set_time_limit(5m)
  two_worlds.run(with_server, worlds => {
    (desk, ann, bo) = (open_desk(), sign_up("ann"), sign_up("bo"))
    (box, spare) =
      (desk.add_container(desk.sailing, "100"), desk.add_container(desk.sailing, "1", "spare"))
    (anns, bos) = (book(ann, desk.sailing, "1000", "1"), book(bo, desk.sailing, "1000", "1"))
    for id in [anns, bos] { _ = desk.load(box, id) }
    _ = desk.issue(box)
    _ = desk.reclassify(bos, "general")
    _ = worlds.secretly(owner: desk.agent, outsiders: [bo], () => {
      _ = desk.reclassify(anns, "acid")
      desk.measure(anns, "1000/1", "900/1", box)
    })

    _ = desk.measure(bos, "1000/1", "3000/1", box)
    _ = bo.post("/containers/{box}/move", "\{\"shipment\":\"{anns}\",\"to\":\"{spare}\"}")
    try_correcting(bo, anns)
    worlds.also_get(short_pages + [anns, bos].map(id => "/shipments/{id}/corrections?limit=1"))
  })
}
