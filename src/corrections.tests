import server/scenarios { TestClient, anonymous, move_clock }
import ./scene { Desk, amount, book, measurement, open_desk, refusal, sign_up, with_server }

with scenarios

// Returns the cargo at that path, as in "1000/1" for 1,000 kg and 1 m³.
fn figures(reply: scenarios.Reply, path: Str) -> Text {
  (kg, m3) = (reply.json_at("{path}.weight_kg"), reply.json_at("{path}.volume_m3"))
  "{kg.trim_suffix(".000")}/{m3.trim_suffix(".000")}"
}

fn correction_count(caller: TestClient, shipment: Str) -> Int {
  caller.get("/shipments/{shipment}/corrections").int_at("items.size")
}

test "waiting cargo is measured after the cutoff, and can still be canceled" {
  with_server(() => {
    (desk, ann, bob) = (open_desk(), sign_up("ann"), sign_up("bob"))
    anns = book(ann, desk.sailing, "1000", "1")
    move_clock(24h * 9)
    measured = desk.measure(anns, "1000/1", "3000/2")
    expect measured.status() == 201
    expect measured.text_at("shipment") == anns and measured.text_at("kind") == "measured"
    expect measured.json_at("container") == "null" and measured.json_at("unloaded") == "[]"
    expect figures(measured, "was.cargo") == "1000/1" and figures(measured, "now.cargo") == "3000/2"
    expect measured.text_at("was.class") == "general" and measured.text_at("now.class") == "general"
    expect measured.text_at("note") == "on the scale"
    expect measured.text_at("by") == scene.member_id(desk.manager, "agent")
    expect measured.text_at("at").starts_with("2027-03-10T09:")

    shown = ann.get("/shipments/{anns}")
    expect figures(shown, "booked") == "1000/1"
    expect figures(shown, "actual") == "3000/2" and figures(shown, "waiting") == "3000/2"

    path = "/shipments/{anns}/measure"
    expect refusal(desk.measure(anns, "1000/1", "3000/2")) == "409 stale"
    expect ann.post(path, measurement("3000/2", "1/1")).status() == 403
    expect ann.get("/shipments/{anns}/corrections").json_at("items") == "[{measured.body}]"
    expect refusal(bob.get("/shipments/{anns}/corrections")) == "404 not_found"
    expect anonymous().get("/shipments/{anns}/corrections").status() == 401

    expect ann.post("/shipments/{anns}/cancel", "").status() == 200
    expect refusal(desk.measure(anns, "1000/1", "1/1")) == "409 canceled"
    expect correction_count(desk.agent, anns) == 1
  })
}

test "a measurement needs a note, and figures that could be booked" {
  with_server(() => {
    (desk, ann) = (open_desk(), sign_up("ann"))
    anns = book(ann, desk.sailing, "1000", "1")
    (path, body) = ("/shipments/{anns}/measure", measurement("1000/1", "1000/1"))
    expect desk.agent.post(path, body.replace(`,"note":"on the scale"`, "")).status() == 400
    for note in ["", " ", "x".repeat(201)] {
      expect desk.agent.post(path, body.replace("on the scale", note)).status() == 400
    }

    for bad in ["0/0", "0/1", "1/0", "-1/1", "1.0001/1", "1000000.001/1", "1/10000.001"] {
      expect desk.measure(anns, "1000/1", bad).status() == 400
      expect desk.measure(anns, bad, "1000/1").status() == 400
    }

    expect desk.measure("unknown", "1000/1", "1/1").status() == 404
    expect desk.agent.get("/shipments/unknown/corrections").status() == 404
    expect correction_count(ann, anns) == 0
    expect desk.agent.post(path, body.replace("on the scale", "x".repeat(200))).status() == 201
  })
}

test "a shipment's corrections are paged, oldest first" {
  with_server(() => {
    (desk, ann) = (open_desk(), sign_up("ann"))
    (anns, other) = (book(ann, desk.sailing, "1", "1"), book(ann, desk.sailing, "1", "1"))
    for kg in 1..=3 {
      for id in [anns, other] {
        expect desk.measure(id, "{kg}/1", "{kg + 1}/1").status() == 201
      }
    }

    first = ann.get("/shipments/{anns}/corrections?limit=2")
    expect figures(first, "items.0.now.cargo") == "2/1"
    expect figures(first, "items.1.now.cargo") == "3/1"
    second = ann.get("/shipments/{anns}/corrections?limit=2&from={first.text_at("next")}")
    expect figures(second, "items.0.now.cargo") == "4/1"
    expect second.int_at("items.size") == 1 and second.json_at("next") == "null"
  })
}
