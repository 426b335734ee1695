import server/scenarios { move_clock }
import ./scene { amount, container_body, open_desk, refusal, with_server }

with scenarios

test "a manager enters a container's limits and price, and an agent sees them" {
  with_server(() => {
    desk = open_desk()
    id = desk.add_container(desk.sailing, "1800")
    expect desk.manager.put("/containers/{id}/limits", amount("21000", "33.2")).status() == 200
    expect desk.set_price(id, "99.9", kg_per_m3: "333").status() == 200

    listed = desk.agent.get("/sailings/{desk.sailing}/containers")
    expect listed.json_at("items.0.limits") == amount("21000.000", "33.200")
    expect listed.json_at("items.0.price") == `{"cost":99.90,"kg_per_m3":333,"minimum":0.00}`
    expect desk.agent.get("/sailings/{desk.later_sailing}/containers").int_at("items.size") == 0
  })
}

test "a cost is in whole cents, and a container needs a sailing that hasn't left" {
  with_server(() => {
    desk = open_desk()
    for cost in ["-1", "0.001", "1000000000.01"] {
      expect desk.manager.post("/containers", container_body(desk.sailing, cost)).status() == 400
    }

    expect desk.manager.post("/containers", container_body("nowhere", "1")).status() == 404
    move_clock(24h * 10)
    expect refusal(desk.manager.post("/containers", container_body(desk.sailing, "1")))
      == "409 departed"
  })
}

test "a container shows each shipment's share of its cost" {
  with_server(() => {
    (desk, ann) = (open_desk(), scene.sign_up("ann"))
    box = desk.add_container(desk.sailing, "1000")
    expect desk.load(box, scene.book(ann, desk.sailing, "2000", "1")).json_at("lots.0.share")
      == "1000.00"

    shown = desk.load(box, scene.book(ann, desk.sailing, "100", "4"))
    expect shown.json_at("lots.1.chargeable_kg") == "4000.000"
    expect shown.json_at("lots.0.share") == "333.33" and shown.json_at("lots.1.share") == "666.67"
  })
}

test "a container can't be entered on a sailing that has its label, or rolled to one" {
  with_server(() => {
    desk = open_desk()
    first = desk.add_container(desk.sailing, "1", "MSKU1234565")
    listed = desk.agent.get("/sailings/{desk.sailing}/containers").body
    for label in ["MSKU1234565", "msku 123456-5"] {
      entered = desk.manager.post("/containers", container_body(desk.sailing, "1", label))
      expect entered.status() == 409 and entered.text_at("error") == "duplicate_label"
    }

    body = container_body(desk.later_sailing, "1", "msku 123456-5")
    later = desk.manager.post("/containers", body)
    expect later.status() == 201 and later.text_at("label") == "msku 123456-5"
    expect refusal(desk.roll(first, desk.later_sailing)) == "409 duplicate_label"
    expect desk.roll(first, desk.sailing).status() == 200
    expect desk.agent.get("/sailings/{desk.sailing}/containers").body == listed
  })
}

test "a manager corrects a label, but not to another container's" {
  with_server(() => {
    desk = open_desk()
    first = desk.add_container(desk.sailing, "1", "MSKU1234565")
    later = desk.add_container(desk.later_sailing, "1", "msku 123456-5")
    expect desk.agent.put("/containers/{later}/label", `{"label":"TGHU7654321"}`).status() == 403
    expect desk.relabel(later, " ").status() == 400 and desk.relabel("nowhere", "A").status() == 404
    for label in ["MSKU1234565", "TGHU7654321"] {
      relabeled = desk.relabel(later, label)
      expect relabeled.status() == 200 and relabeled.text_at("label") == label
    }

    expect desk.roll(first, desk.later_sailing).status() == 200
    expect refusal(desk.relabel(first, "tghu7654321")) == "409 duplicate_label"
    expect desk.agent.get("/containers/{first}").text_at("label") == "MSKU1234565"
  })
}

test "a label can be corrected after departure, and nothing else changes" {
  with_server(() => {
    (desk, ann) = (open_desk(), scene.sign_up("ann"))
    box = desk.add_container(desk.sailing, "100", "TYPO")
    _ = desk.add_container(desk.sailing, "100", "TAKEN")
    _ = desk.load(box, scene.book(ann, desk.sailing, "1", "1"))
    _ = desk.depart(desk.sailing)

    (shown, charges) = (desk.agent.get("/containers/{box}").body, ann.get("/charges").body)
    expect refusal(desk.relabel(box, "taken")) == "409 duplicate_label"
    expect desk.relabel(box, "RIGHT").body == shown.replace("TYPO", "RIGHT")
    expect ann.get("/charges").body == charges
  })
}

// Returns how it ends to enter a container with that label, and to give it to the other one.
fn try_label(desk: scene.Desk, other: Str, label: Str) -> List<Text> {
  body = container_body(desk.sailing, "1", label)
  [refusal(desk.manager.post("/containers", body)), refusal(desk.relabel(other, label))]
}

test "a pasted label can't enter one container twice" {
  with_server(() => {
    desk = open_desk()
    _ = desk.add_container(desk.sailing, "1", "MSKU1234565")
    other = desk.add_container(desk.sailing, "1", "OTHER")
    for label in [
      "MSKU1234565\n",
      "MSKU\u{a0}1234565",
      "MSKU 123456/5",
      "\u{41c}SKU1234565",
      "---",
      "",
      "A".repeat(201),
    ] {
      expect try_label(desk, other, label) == ["400 bad_request", "400 bad_request"]
    }

    expect try_label(desk, other, "msku 123456-5") == ["409 duplicate_label", "409 duplicate_label"]
    expect desk.relabel(other, "Box 9-a").text_at("label") == "Box 9-a"
    entered = desk.manager.post("/containers", container_body(desk.later_sailing, "1", "Box 9-a"))
    expect entered.status() == 201 and entered.text_at("label") == "Box 9-a"
  })
}

test "a bad label is refused in the same words on both routes, whatever else is wrong" {
  with_server(() => {
    desk = open_desk()
    entered = desk.manager.post("/containers", container_body("nowhere", "1", "A/1"))
    expect entered.status() == 400 and entered.text_at("field") == "label"
    expect desk.relabel("nowhere", "A/1").body == entered.body
  })
}

test "a cubic meter counts as a whole number of kilograms, from 1 to 10,000" {
  with_server(() => {
    desk = open_desk()
    box = desk.add_container(desk.sailing, "1")
    for good in ["1", "10000"] {
      expect desk.set_price(box, "1", kg_per_m3: good).status() == 200
    }

    for bad in ["0", "1.5", "10001"] {
      expect desk.set_price(box, "1", kg_per_m3: bad).status() == 400
    }
  })
}
