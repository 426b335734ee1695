import server/scenarios { anonymous }
import ./scene { log_in, refusal, sailing_body, sign_up, with_server }

with scenarios

test "only a manager schedules a sailing" {
  with_server(() => {
    created = log_in("boss").post("/sailings", sailing_body(10))
    expect created.status() == 201 and created.text_at("destination") == "NLRTM"
    expect sign_up("ann").post("/sailings", sailing_body(10)).status() == 403
    expect anonymous().post("/sailings", sailing_body(10)).status() == 401
  })
}

test "a sailing has two different ports, and a cutoff before it departs" {
  with_server(() => {
    boss = log_in("boss")
    expect refusal(boss.post("/sailings", sailing_body(10, "CNSHA"))) == "400 same_port"
    expect boss.post("/sailings", sailing_body(10, "nlrtm")).text_at("field") == "destination"
    late = sailing_body(10).replace("03-09", "03-11")
    expect refusal(boss.post("/sailings", late)) == "400 late_cutoff"
  })
}

test "customers see the schedule a page at a time, with the latest sailing first" {
  with_server(() => {
    (boss, ann) = (log_in("boss"), sign_up("ann"))
    for day in [17, 10, 24] { _ = boss.post("/sailings", sailing_body(day)) }

    first = ann.get("/sailings?limit=2")
    expect first.text_at("items.0.departs_at").starts_with("2027-03-24")
    expect first.text_at("items.1.departs_at").starts_with("2027-03-17")
    second = ann.get("/sailings?limit=2&from={first.text_at("next")}")
    expect second.int_at("items.size") == 1 and second.json_at("next") == "null"
    expect ann.get("/sailings?limit=2&from=garbled").body == first.body
  })
}

test "a customer can look up one sailing, however far off it is" {
  with_server(() => {
    (boss, ann) = (log_in("boss"), sign_up("ann"))
    created = boss.post("/sailings", sailing_body(10).replace("2027", "9999"))
    expect ann.get("/sailings/{created.text_at("id")}").body == created.body
    expect ann.get("/sailings/nowhere").status() == 404
  })
}
