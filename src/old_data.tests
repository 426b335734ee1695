// Each of these starts the server on a folder of test/old_data, which an older build wrote.
import server/scenarios { kill, start }
import ./main
import ./scene { Desk, amount, bill, log_in, refusal, set_schedule }

with scenarios

fn with_data(folder: [(Str, [u8])], steps: fn()) {
  paths = folder.map(((name, _)) => "data/{name}")
  files = List.filled_by(folder.size, at => (paths[at][..], folder[at].1))
  settings = ["ADMIN_NAME=boss", "ADMIN_PASSWORD=boss password"]
  scenarios.run(main.main, settings: settings, files: files, steps)
}

// The build of commit c3b0d5f wrote this. It has:
// - the accounts "chief" and "ann"
// - a sailing in the year 10000, and another in 2099
// - on the second, two empty containers that are both MSKU1234565 and cost 100, and an issued one
//   that costs nothing
// - three shipments of Ann's, each billed for 1,000 kg in the free container. All of the first and
//   400 kg of the second were then unloaded, and got no line.
const stale_bill = embed "../test/old_data/stale_bill/"

data OldDesk { desk: Desk, twins: List<Text>, free: Text, shipments: List<Text> }

fn with_old_desk(steps: fn(OldDesk)) {
  with_data(stale_bill, () => {
    boss = log_in("boss")
    sailings = boss.get("/sailings")
    (later_sailing, sailing) = (sailings.text_at("items.0.id"), sailings.text_at("items.1.id"))
    containers = boss.get("/sailings/{sailing}/containers")
    free = containers.text_at("items.2.id")
    charges = boss.get("/containers/{free}/charges")
    steps(OldDesk {
      desk: Desk { manager: boss, agent: boss, sailing, later_sailing },
      twins: List.filled_by(2, at => containers.text_at("items.{at}.id")),
      free,
      shipments: List.filled_by(3, at => charges.text_at("items.{at}.shipment")),
    })
  })
}

test "old accounts keep a booking limit of 100,000" {
  with_old_desk((OldDesk { desk, .. }) => {
    _ = scene.sign_up("bob")
    listed = desk.manager.get("/members")
    for at, (name, limit) in [
      ("chief", 100_000),
      ("ann", 100_000),
      ("boss", 100_000),
      ("bob", 20),
    ] {
      expect listed.text_at("items.{at}.name") == name
      expect listed.int_at("items.{at}.booking_limit") == limit
    }
  })
}

test "old containers with one label can be loaded, repriced, sent off and relabeled" {
  with_old_desk((OldDesk { desk, twins, shipments, .. }) => {
    for box in twins {
      expect desk.load(box, shipments[0], amount("500", "0.5")).status() == 200
      expect desk.set_price(box, "7", kg_per_m3: "1").status() == 200
      expect desk.roll(box, desk.sailing).status() == 200
      expect desk.relabel(box, "MSKU1234565").status() == 200
      expect refusal(desk.relabel(box, "msku1234565")) == "409 duplicate_label"
    }

    third = scene.container_body(desk.sailing, "1", "MSKU1234565")
    expect refusal(desk.manager.post("/containers", third)) == "409 duplicate_label"
    expect desk.depart(desk.sailing).status() == 200
    for at, box in twins {
      expect desk.agent.get("/containers/{box}/charges").json_at("items.0.amount") == "7.00"
      expect desk.relabel(box, "BOX {at}").status() == 200
    }
  })
}

test "an old bill's stale weights are put right by the next change of cargo or price" {
  with_old_desk((OldDesk { desk, free, shipments, .. }) => {
    charges = "/containers/{free}/charges"
    before = desk.agent.get(charges)
    expect desk.issue(free).status() == 200 and desk.relabel(free, "OTHER").status() == 200
    expect desk.set_price(free, "0").status() == 200
    expect desk.manager.put("/containers/{free}/limits", amount("9000", "9")).status() == 200
    expect desk.roll(free, desk.later_sailing).status() == 200
    expect desk.agent.get(charges).body == before.body

    // Neither of these factors changes a weight.
    expect desk.set_price(free, "0", kg_per_m3: "999").status() == 200
    expect desk.set_price(free, "0", kg_per_m3: "998").status() == 200
    after = desk.agent.get(charges)
    expect after.int_at("items.size") == 5
    for at in 0..3 {
      expect after.json_at("items.{at}") == before.json_at("items.{at}")
    }

    for at, kg in ["0.000", "600.000"] {
      expect after.text_at("items.{3 + at}.shipment") == shipments[at]
      expect after.json_at("items.{3 + at}.chargeable_kg") == kg
    }
  })
}

test "an old sailing in the year 10000 can be rescheduled or sent off" {
  with_old_desk((OldDesk { desk, .. }) => {
    (cutoff_at, departs_at) = ("2099-01-01T00:00:00Z", "2099-01-02T00:00:00Z")
    if each(true, false) {
      expect set_schedule(desk.manager, desk.later_sailing, cutoff_at, departs_at).status() == 200
    }

    expect desk.depart(desk.later_sailing).status() == 200
  })
}

test "an old shipment stands as it was booked" {
  with_old_desk((OldDesk { desk, shipments, .. }) => {
    for at, waiting_kg in ["1000.000", "400.000", "0.000"] {
      shown = desk.agent.get("/shipments/{shipments[at]}")
      expect shown.json_at("booked") == amount("1000.000", "1.000")
      expect shown.json_at("actual") == shown.json_at("booked")
      expect shown.json_at("waiting.weight_kg") == waiting_kg
      expect shown.text_at("class") == "general" and shown.text_at("booked_class") == "general"
      expect desk.agent.get("/shipments/{shipments[at]}/corrections").json_at("items") == "[]"
    }
  })
}

test "an old shipment in an issued container can be corrected, and stays so after a restart" {
  with_old_desk((OldDesk { desk, free, shipments, .. }) => {
    (id, charges) = (shipments[2], "/containers/{free}/charges")
    expect scene.put_table(desk.manager, scene.usual_classes, "acid/base").status() == 200

    // These two change no weight, so they leave the stale ones too.
    expect desk.reclassify(id, "acid").status() == 201
    expect desk.measure(id, "1000/1", "1000/1", free).status() == 201
    expect desk.agent.get(charges).int_at("items.size") == 3

    expect desk.measure(id, "1000/1", "1500/1", free).status() == 201
    billed = desk.agent.get(charges)
    for at, kg in ["0.000", "600.000", "1500.000"] {
      expect billed.json_at("items.{3 + at}.chargeable_kg") == kg
      expect billed.text_at("items.{3 + at}.reason") == "cargo_remeasured"
    }

    paths: List<Text> = [charges, "/shipments/{id}", "/shipments/{id}/corrections"]
    before = paths.map(path => desk.agent.get(path).body)
    kill()
    start([])
    expect paths.map(path => desk.agent.get(path).body) == before
  })
}

// The build of commit 2ba0a3e wrote this. It has one issued container that costs 1,000, with Ann's
// 10 kg, Bob's 3,000 kg and Cy's 1,000 kg.
const before_minimums = embed "../test/old_data/before_minimums/"

test "an old container has a minimum of 0, and keeps a new one after a restart" {
  with_data(before_minimums, () => {
    boss = log_in("boss")
    listed = boss.get("/sailings/{boss.get("/sailings").text_at("items.0.id")}/containers")
    path = "/containers/{listed.text_at("items.0.id")}"
    expect listed.json_at("items.0.price") == `{"cost":1000.00,"kg_per_m3":1000,"minimum":0.00}`

    customers = ["ann", "bob", "cy"].map(name => scene.member_id(boss, name))
    for at, share in ["2.49", "748.13", "249.38"] {
      expect listed.json_at("items.0.lots.{at}.share") == share
      expect bill(boss, of: customers[at]) == ["charge issued {share} = {share}"]
    }

    expect boss.put("{path}/price", scene.price("1000", minimum: "50")).status() == 200
    for at, change in ["47.51 = 50.00", "-35.63 = 712.50", "-11.88 = 237.50"] {
      expect bill(boss, of: customers[at])[1..] == ["adjustment price_changed {change}"]
    }

    (repriced, charges) = (boss.get(path), boss.get("{path}/charges"))
    expect repriced.json_at("price.minimum") == "50.00"
    kill()
    start([])
    expect boss.get(path).body == repriced.body and boss.get("{path}/charges").body == charges.body
  })
}

// The build of commit a53cea6 wrote this. It has Aurora's sailing of 2099-03-10 twice, and on the
// first, an empty container labeled "MSKU 123456/5".
const repeated_sailing = embed "../test/old_data/repeated_sailing/"

fn with_repeated_sailing(steps: fn(Desk, Str)) {
  with_data(repeated_sailing, () => {
    boss = log_in("boss")
    listed = boss.get("/sailings")
    (later_sailing, sailing) = (listed.text_at("items.0.id"), listed.text_at("items.1.id"))
    containers = boss.get("/sailings/{sailing}/containers")
    expect containers.text_at("items.0.label") == "MSKU 123456/5"
    steps(
      Desk { manager: boss, agent: boss, sailing, later_sailing },
      containers.text_at("items.0.id"),
    )
  })
}

test "an old container with a slash in its label can be loaded, rolled, repriced and sent off" {
  with_repeated_sailing((desk, box) => {
    bob = scene.sign_up("bob")
    expect desk.load(box, scene.book(bob, desk.sailing, "1", "1")).status() == 200
    expect desk.roll(box, desk.later_sailing).status() == 200
    expect desk.set_price(box, "7", kg_per_m3: "1").status() == 200
    expect desk.relabel(box, "MSKU 123456/5").status() == 200
    expect desk.relabel(box, "MSKU123456/5").status() == 400
    if each(true, false) {
      expect desk.relabel(box, "MSKU1234565").text_at("label") == "MSKU1234565"
      expect desk.relabel(box, "MSKU 123456/5").status() == 400
    }

    expect desk.depart(desk.later_sailing).status() == 200
    expect bill(bob) == ["charge issued 7.00 = 7.00"]
  })
}

test "each of an old repeated sailing can get a new cutoff, take bookings and depart" {
  with_repeated_sailing((desk, _) => {
    (bob, twins) = (scene.sign_up("bob"), [desk.sailing, desk.later_sailing])
    third = scene.sailing_body(10).replace("2027", "2099")
    (cutoff_at, departs_at) = ("2099-03-01T00:00:00Z", "2099-03-10T13:00:00+01:00")
    for id in twins {
      expect set_schedule(desk.manager, id, cutoff_at, departs_at).status() == 200
      expect bob.post("/shipments", scene.booking_body(id, "1", "1")).status() == 201
    }

    for id in twins {
      expect refusal(desk.manager.post("/sailings", third)) == "409 duplicate_sailing"
      expect desk.depart(id).status() == 200
    }
  })
}
