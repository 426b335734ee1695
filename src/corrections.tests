import json
import server/scenarios { TestClient, anonymous, move_clock }
import ./scene {
  Desk, Packed, amount, book, measurement, noon, open_desk, pack, put_table, refusal, set_schedule,
  sign_up, usual_classes, weighed_bill, with_server,
}

with scenarios

// Returns the cargo at that path, as in "1000/1" for 1,000 kg and 1 m³.
fn figures(reply: scenarios.Reply, path: Str) -> Text {
  (kg, m3) = (reply.json_at("{path}.weight_kg"), reply.json_at("{path}.volume_m3"))
  "{kg.trim_suffix(".000")}/{m3.trim_suffix(".000")}"
}

fn correction_count(caller: TestClient, shipment: Str) -> Int {
  caller.get("/shipments/{shipment}/corrections").int_at("items.size")
}

test "waiting cargo is measured after the cutoff, and can still be canceled" {
  with_server(() => {
    (desk, ann, bob) = (open_desk(), sign_up("ann"), sign_up("bob"))
    anns = book(ann, desk.sailing, "1000", "1")
    move_clock(24h * 9)
    measured = desk.measure(anns, "1000/1", "3000/2")
    expect measured.status() == 201
    expect measured.text_at("shipment") == anns and measured.text_at("kind") == "measured"
    expect measured.json_at("container") == "null" and measured.json_at("unloaded") == "[]"
    expect figures(measured, "was.cargo") == "1000/1" and figures(measured, "now.cargo") == "3000/2"
    expect measured.text_at("was.class") == "general" and measured.text_at("now.class") == "general"
    expect measured.text_at("note") == "on the scale"
    expect measured.text_at("by") == scene.member_id(desk.manager, "agent")
    expect measured.text_at("at").starts_with("2027-03-10T09:")

    shown = ann.get("/shipments/{anns}")
    expect figures(shown, "booked") == "1000/1"
    expect figures(shown, "actual") == "3000/2" and figures(shown, "waiting") == "3000/2"

    path = "/shipments/{anns}/measure"
    expect refusal(desk.measure(anns, "1000/1", "3000/2")) == "409 stale"
    expect ann.post(path, measurement("3000/2", "1/1")).status() == 403
    expect ann.get("/shipments/{anns}/corrections").json_at("items") == "[{measured.body}]"
    expect refusal(bob.get("/shipments/{anns}/corrections")) == "404 not_found"
    expect anonymous().get("/shipments/{anns}/corrections").status() == 401

    expect ann.post("/shipments/{anns}/cancel", "").status() == 200
    expect refusal(desk.measure(anns, "1000/1", "1/1")) == "409 canceled"
    expect refusal(desk.reclassify(anns, "Acid")) == "409 canceled"
    expect correction_count(desk.agent, anns) == 1
  })
}

test "a measurement needs a note, and figures that could be booked" {
  with_server(() => {
    (desk, ann) = (open_desk(), sign_up("ann"))
    anns = book(ann, desk.sailing, "1000", "1")
    (path, body) = ("/shipments/{anns}/measure", measurement("1000/1", "1000/1"))
    expect desk.agent.post(path, body.replace(`,"note":"on the scale"`, "")).status() == 400
    for note in ["", " ", "x".repeat(201)] {
      expect desk.agent.post(path, body.replace("on the scale", note)).status() == 400
    }

    for bad in ["0/0", "0/1", "1/0", "-1/1", "1.0001/1", "1000000.001/1", "1/10000.001"] {
      expect desk.measure(anns, "1000/1", bad).status() == 400
      expect desk.measure(anns, bad, "1000/1").status() == 400
    }

    expect desk.measure("unknown", "1000/1", "1/1").status() == 404
    expect desk.agent.get("/shipments/unknown/corrections").status() == 404
    expect correction_count(ann, anns) == 0
    expect desk.agent.post(path, body.replace("on the scale", "x".repeat(200))).status() == 201
  })
}

test "a shipment's corrections are paged, oldest first" {
  with_server(() => {
    (desk, ann) = (open_desk(), sign_up("ann"))
    (anns, other) = (book(ann, desk.sailing, "1", "1"), book(ann, desk.sailing, "1", "1"))
    for kg in 1..=3 {
      for id in [anns, other] {
        expect desk.measure(id, "{kg}/1", "{kg + 1}/1").status() == 201
      }
    }

    first = ann.get("/shipments/{anns}/corrections?limit=2")
    expect figures(first, "items.0.now.cargo") == "2/1"
    expect figures(first, "items.1.now.cargo") == "3/1"
    second = ann.get("/shipments/{anns}/corrections?limit=2&from={first.text_at("next")}")
    expect figures(second, "items.0.now.cargo") == "4/1"
    expect second.int_at("items.size") == 1 and second.json_at("next") == "null"
  })
}

fn ann_and_bob(bobs_class: Str = "general") -> Packed<2> {
  pack("1000", [("ann", "1000/1", "general"), ("bob", "3000/1", bobs_class)])
}

test "a measured part keeps its place and is billed again, until it no longer fits" {
  with_server(() => {
    Packed { desk, box, customers: [ann, bob], shipments: [anns, bobs] } = ann_and_bob()
    expect desk.issue(box).status() == 200
    measured = desk.measure(anns, "1000/1", "1000/6", box)
    expect measured.text_at("container") == box and measured.json_at("unloaded") == "[]"
    expect desk.agent.get("/containers/{box}").text_at("lots.0.shipment") == anns
    expect desk.measure(anns, "1000/6", "1000/6", box).status() == 201
    expect correction_count(ann, anns) == 2

    expect desk.measure(anns, "1000/6", "7000/6", box).json_at("unloaded") == "[]"
    expect desk.measure(anns, "7000/6", "7000.001/6", box).json_at("unloaded") == "[\"{box}\"]"
    waiting = desk.agent.get("/sailings/{desk.sailing}/waiting")
    expect figures(waiting, "items.0.waiting") == "7000.001/6"
    expect refusal(desk.measure(bobs, "3000/1", "10001/1", box)) == "409 last_cargo"
    expect correction_count(bob, bobs) == 0

    expect weighed_bill(ann) == [
      "charge issued 250.00 = 250.00 for 1000.000 kg",
      "adjustment cargo_remeasured 416.67 = 666.67 for 6000.000 kg",
      "adjustment cargo_remeasured 33.33 = 700.00 for 7000.000 kg",
      "adjustment cargo_removed -700.00 = 0.00 for 0.000 kg",
    ]

    expect weighed_bill(bob) == [
      "charge issued 750.00 = 750.00 for 3000.000 kg",
      "adjustment cargo_remeasured -416.67 = 333.33 for 3000.000 kg",
      "adjustment cargo_remeasured -33.33 = 300.00 for 3000.000 kg",
      "adjustment cargo_removed 700.00 = 1000.00 for 3000.000 kg",
    ]

    // Once there's no cost to share, the last cargo can leave.
    _ = desk.set_price(box, "0")
    expect desk.measure(bobs, "3000/1", "3000/30.001", box).text_at("unloaded.0") == box
  })
}

test "measuring one part of a split shipment leaves the others alone" {
  with_server(() => {
    (desk, ann) = (open_desk(), sign_up("ann"))
    [a, b, empty] = ["A", "B", "C"].map(label => desk.add_container(desk.sailing, "1000", label))
      else panic("there are three")
    anns = book(ann, desk.sailing, "6000", "6")
    _ = desk.load(a, anns, amount("2000", "2"))
    _ = desk.load(b, anns, amount("3000", "3"))
    expect figures(desk.measure(anns, "3000/3", "2500/4", b), "was.cargo") == "3000/3"
    shown = ann.get("/shipments/{anns}")
    expect ["actual", "parts.0.cargo", "parts.1.cargo", "waiting"].map(path => figures(shown, path))
      == ["5500/7", "2000/2", "2500/4", "1000/1"]

    expect refusal(desk.measure(anns, "1000/1", "1/1", empty)) == "409 not_loaded"
    expect refusal(desk.measure(anns, "6000/6", "995501/1")) == "409 stale"
    expect refusal(desk.measure(anns, "1000/1", "995501/1")) == "409 too_large"
    expect refusal(desk.measure(anns, "1000/1", "1/9994.001")) == "409 too_large"
    expect desk.measure(anns, "1000/1", "995500/1").status() == 201

    // A part that's unloaded joins what was already waiting.
    expect desk.measure(anns, "2000/2", "2000/9995", a).text_at("unloaded.0") == a
    expect figures(ann.get("/shipments/{anns}"), "waiting") == "997500/9996"
    expect figures(ann.get("/shipments/{anns}"), "actual") == "1000000/10000"
  })
}

test "a measurement gets the first refusal that applies" {
  with_server(() => {
    (desk, ann) = (open_desk(), sign_up("ann"))
    box = desk.add_container(desk.sailing, "1000")
    (anns, canceled) = (book(ann, desk.sailing, "2000", "2"), book(ann, desk.sailing, "1", "1"))
    _ = ann.post("/shipments/{canceled}/cancel", "")
    expect desk.measure(canceled, "9/9", "1/1", "unknown").status() == 404
    expect refusal(desk.measure(canceled, "9/9", "1/1", box)) == "409 canceled"

    _ = desk.load(box, anns)
    expect refusal(desk.measure(anns, "2000/2", "1/1")) == "409 nothing_waiting"

    _ = desk.issue(box)
    _ = desk.unload(box, anns, amount("1000", "1"))
    expect refusal(desk.measure(anns, "1000/2", "1000000/1", box)) == "409 stale"
    expect refusal(desk.measure(anns, "1000/1", "1000000/1", box)) == "409 too_large"
    expect refusal(desk.measure(anns, "1000/1", "999000/1", box)) == "409 last_cargo"

    _ = desk.depart(desk.sailing)
    expect refusal(desk.measure(anns, "1000/1", "1000000/1", box)) == "409 too_large"
    expect refusal(desk.measure(anns, "1000/1", "999000/1", box)) == "409 over_weight"
    expect correction_count(ann, anns) == 0
  })
}

test "measuring never unloads a ship that has left, or is past its time" {
  with_server(() => {
    Packed { desk, box, customers: [ann, _], shipments: [anns, _] } = ann_and_bob()
    is_recorded = each(true, false)
    if is_recorded { _ = desk.depart(desk.sailing) } else { move_clock(24h * 10) }
    expect refusal(desk.measure(anns, "1000/1", "7000.001/30", box)) == "409 over_weight"
    expect refusal(desk.measure(anns, "1000/1", "7000/29.001", box)) == "409 over_volume"
    expect desk.measure(anns, "1000/1", "7000/29", box).json_at("unloaded") == "[]"
    expect desk.measure(anns, "7000/29", "1/0.001", box).json_at("unloaded") == "[]"
    expect weighed_bill(ann).size == if is_recorded { 3 } else { 0 }
  })
}

test "a new class unloads just the parts that clash" {
  with_server(() => {
    (desk, ann, bob) = (open_desk(), sign_up("ann"), sign_up("bob"))
    a = desk.add_container(desk.sailing, "1000", "A")
    b = desk.add_container(desk.sailing, "1000", "B")
    anns = book(ann, desk.sailing, "2000", "2")
    for (box, class) in [(a, "base"), (b, "general")] {
      _ = desk.load(box, anns, amount("1000", "1"))
      _ = desk.load(box, book(bob, desk.sailing, "1000", "1", class))
      expect desk.issue(box).status() == 200
    }

    expect refusal(desk.reclassify(anns, "Acid")) == "409 unknown_class"
    done = desk.reclassify(anns, "acid")
    expect done.status() == 201 and done.text_at("kind") == "reclassified"
    expect done.json_at("unloaded") == "[\"{a}\"]" and done.json_at("container") == "null"
    expect done.text_at("was.class") == "general" and figures(done, "was.cargo") == "2000/2"
    expect done.text_at("now.class") == "acid" and figures(done, "now.cargo") == "2000/2"
    expect ann.get("/shipments/{anns}/corrections").json_at("items") == "[{done.body}]"

    expect scene.bill(ann)[2..] == ["adjustment cargo_removed -500.00 = 0.00"]
    expect scene.bill(bob)[2..] == ["adjustment cargo_removed 500.00 = 1000.00"]
    expect desk.agent.get("/containers/{b}/charges").int_at("items.size") == 2
    expect desk.agent.get("/containers/{b}").text_at("lots.0.class") == "acid"
    expect refusal(desk.load(b, book(bob, desk.sailing, "1", "1", "base"))) == "409 incompatible"
    expect refusal(desk.load(a, anns)) == "409 incompatible"

    shown = ann.get("/shipments/{anns}")
    expect shown.text_at("class") == "acid" and shown.text_at("booked_class") == "general"
    expect figures(shown, "waiting") == "1000/1"
  })
}

test "a clashing class is refused once its ship is due out, until the departure is recorded" {
  with_server(() => {
    Packed { desk, box, customers: [ann, bob], shipments: [anns, _] } = ann_and_bob("base")
    other = book(ann, desk.sailing, "1", "1")
    move_clock(24h * 10)
    expect refusal(desk.reclassify(anns, "acid")) == "409 incompatible"
    expect desk.depart(desk.sailing).status() == 200
    expect desk.reclassify(anns, "acid").json_at("unloaded") == "[]"

    expect desk.measure(anns, "1000/1", "2000/1", box).text_at("now.class") == "acid"
    expect scene.bill(ann)[1..] == ["adjustment cargo_remeasured 150.00 = 400.00"]
    expect scene.bill(bob)[1..] == ["adjustment cargo_remeasured -150.00 = 600.00"]
    expect refusal(desk.measure(anns, "2000/1", "7001/30", box)) == "409 over_weight"
    expect refusal(desk.measure(anns, "2000/1", "2000/29.001", box)) == "409 over_volume"
    expect refusal(desk.load(box, other)) == "409 departed"
    expect refusal(desk.roll(box, desk.later_sailing)) == "409 incompatible"
  })
}

test "a class that's refused leaves its idempotency key unused" {
  with_server(() => {
    Packed { desk, shipments: [anns, _], .. } = ann_and_bob("base")
    keyed = Desk { ..desk, agent: desk.agent.with_header("idempotency-key", "one class") }
    move_clock(24h * 10)
    expect refusal(keyed.reclassify(anns, "acid")) == "409 incompatible"
    expect desk.depart(desk.sailing).status() == 200
    expect keyed.reclassify(anns, "acid").status() == 201
  })
}

test "if one container refuses a class, none is unloaded" {
  with_server(() => {
    (desk, ann) = (open_desk(), sign_up("ann"))
    boxes = [desk.later_sailing, desk.sailing].map(sailing => desk.add_container(sailing, "1"))
    (anns, base) = (book(ann, desk.sailing, "2", "2"), book(ann, desk.sailing, "2", "2", "base"))
    for box in reverse boxes {
      for id in [anns, base] { _ = desk.load(box, id, amount("1", "1")) }
      expect desk.issue(box).status() == 200
    }

    move_clock(24h * 10)
    paths: List<Text> = ["/shipments", "/charges", "/shipments/{anns}/corrections"]
    before = paths.map(path => ann.get(path).body)
    expect refusal(desk.reclassify(anns, "acid")) == "409 incompatible"
    expect paths.map(path => ann.get(path).body) == before

    // The ship turns out to be delayed.
    _ = set_schedule(desk.manager, desk.sailing, noon(20), noon(20))
    expect desk.reclassify(anns, "acid").json_at("unloaded") == json.encode(boxes)
  })
}

test "a refused class names the container that's due out, and says how to go on" {
  with_server(() => {
    (desk, ann, bob) = (open_desk(), sign_up("ann"), sign_up("bob"))
    (a, b) = (desk.add_container(desk.sailing, "1"), desk.add_container(desk.later_sailing, "1"))
    (anns, bobs) = (book(ann, desk.sailing, "2", "2"), book(bob, desk.sailing, "2", "2", "base"))
    for box in [a, b] {
      for id in [anns, bobs] { expect desk.load(box, id, amount("1", "1")).status() == 200 }
    }

    move_clock(24h * 10)
    shown = ann.get("/shipments/{anns}").body
    expect refusal(desk.reclassify(anns, "Acid")) == "409 unknown_class"
    refused = desk.reclassify(anns, "acid")
    expect refusal(refused) == "409 incompatible"
      and refused.json_at("containers") == json.encode([a])
    expect refused.text_at("message")
      .contains("record the departure or have the sailing rescheduled, and then try again")
    expect ann.get("/shipments/{anns}").body == shown and correction_count(ann, anns) == 0

    if each(true, false) {
      expect desk.depart(desk.sailing).status() == 200
      expect desk.reclassify(anns, "acid").json_at("unloaded") == json.encode([b])
    } else {
      expect set_schedule(desk.manager, desk.sailing, noon(9), noon(12)).status() == 200
      expect desk.reclassify(anns, "acid").json_at("unloaded") == json.encode([a, b])
    }
  })
}

test "a refused class lists every container that clashes and is due out, in order, and no other" {
  with_server(() => {
    (desk, ann) = (open_desk(), sign_up("ann"))
    gone = desk.manager.post("/sailings", scene.sailing_body(11)).text_at("id")
    sailings = [desk.later_sailing, desk.sailing, gone, desk.sailing, desk.sailing]
    boxes = List.filled_by(sailings.size, at => desk.add_container(sailings[at], "1", "box {at}"))
    (anns, base) = (book(ann, desk.sailing, "5", "5"), book(ann, desk.sailing, "4", "4", "base"))
    for box in reverse boxes {
      expect desk.load(box, anns, amount("1", "1")).status() == 200
      if box != boxes[3] {
        expect desk.load(box, base, amount("1", "1")).status() == 200
      }
    }

    _ = desk.depart(gone)
    move_clock(24h * 11)
    expect desk.reclassify(anns, "acid").json_at("containers") == json.encode([boxes[1], boxes[4]])
  })
}

test "a class that's paired with itself clashes only with another shipment" {
  with_server(() => {
    Packed { desk, box, shipments: [anns, bobs], .. } = ann_and_bob()
    expect put_table(desk.manager, usual_classes, "acid/acid", drop: "acid/base").status() == 200
    for _ in 0..2 {
      expect desk.reclassify(anns, "acid").json_at("unloaded") == "[]"
    }

    expect desk.reclassify(bobs, "acid").text_at("unloaded.0") == box
  })
}

test "cargo whose class was dropped can be measured, and given a listed class" {
  with_server(() => {
    (desk, ann) = (open_desk(), sign_up("ann"))
    anns = book(ann, desk.sailing, "1000", "1", "base")
    _ = put_table(desk.manager, "general", "")
    expect desk.measure(anns, "1000/1", "5/5").status() == 201
    expect refusal(desk.reclassify(anns, "base")) == "409 unknown_class"
    expect figures(desk.reclassify(anns, "general"), "was.cargo") == "5/5"
    loaded = desk.load(desk.add_container(desk.sailing, "1"), anns)
    expect figures(loaded, "loaded") == "5/5"
  })
}

test "a new class needs an agent, a note and a shipment" {
  with_server(() => {
    (desk, ann) = (open_desk(), sign_up("ann"))
    anns = book(ann, desk.sailing, "1000", "1")
    path = "/shipments/{anns}/reclassify"
    expect ann.post(path, scene.new_class("acid")).status() == 403
    for body in [`{"class":"acid"}`, `{"class":"acid","note":" "}`, `{"class":"","note":"a"}`] {
      expect desk.agent.post(path, body).status() == 400
    }

    expect desk.reclassify("unknown", "Acid").status() == 404
    expect correction_count(ann, anns) == 0
  })
}
