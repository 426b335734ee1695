import server/scenarios { anonymous }
import ./scene { log_in, refusal, sailing_body, sign_up, with_server }

with scenarios

test "only a manager schedules a sailing" {
  with_server(() => {
    created = log_in("boss").post("/sailings", sailing_body(10))
    expect created.status() == 201 and created.text_at("destination") == "NLRTM"
    expect sign_up("ann").post("/sailings", sailing_body(10)).status() == 403
    expect anonymous().post("/sailings", sailing_body(10)).status() == 401
  })
}

test "a sailing has two different ports, and a cutoff before it departs" {
  with_server(() => {
    boss = log_in("boss")
    expect refusal(boss.post("/sailings", sailing_body(10, "CNSHA"))) == "400 same_port"
    expect boss.post("/sailings", sailing_body(10, "nlrtm")).text_at("field") == "destination"
    late = sailing_body(10).replace("03-09", "03-11")
    expect refusal(boss.post("/sailings", late)) == "400 late_cutoff"
  })
}

test "customers see the schedule a page at a time, with the latest sailing first" {
  with_server(() => {
    (boss, ann) = (log_in("boss"), sign_up("ann"))
    for day in [17, 10, 24] { _ = boss.post("/sailings", sailing_body(day)) }

    first = ann.get("/sailings?limit=2")
    expect first.text_at("items.0.departs_at").starts_with("2027-03-24")
    expect first.text_at("items.1.departs_at").starts_with("2027-03-17")
    second = ann.get("/sailings?limit=2&from={first.text_at("next")}")
    expect second.int_at("items.size") == 1 and second.json_at("next") == "null"
    expect ann.get("/sailings?limit=2&from=garbled").body == first.body
  })
}

test "a customer can look up one sailing, however far off it is" {
  with_server(() => {
    (boss, ann) = (log_in("boss"), sign_up("ann"))
    created = boss.post("/sailings", sailing_body(10).replace("2027", "9999"))
    expect ann.get("/sailings/{created.text_at("id")}").body == created.body
    expect ann.get("/sailings/nowhere").status() == 404
  })
}

// Returns the statuses of a new sailing and of a new schedule with these times.
fn try_times(cutoff_at: Str, departs_at: Str) -> (Int, Int) {
  boss = log_in("boss")
  id = boss.post("/sailings", sailing_body(10, vessel: "Aurora {cutoff_at} {departs_at}"))
    .text_at("id")
  sailing = sailing_body(10, vessel: "Borealis {cutoff_at} {departs_at}")
    .replace("2027-03-09T12:00:00Z", cutoff_at)
    .replace("2027-03-10T12:00:00Z", departs_at)
  schedule = json.object().put("cutoff_at", cutoff_at).put("departs_at", departs_at).finish()
  (boss.post("/sailings", sailing).status(), boss.put("/sailings/{id}/schedule", schedule).status())
}

test "a sailing's times are in the years 0000 to 9999 in UTC" {
  with_server(() => {
    (first, last) = ("0000-01-01T00:00:00Z", "9999-12-31T23:59:59Z")
    expect try_times(first, last) == (201, 200)
    expect try_times(first, "9999-12-31T23:59:59.999999999Z") == (201, 200)
    expect try_times(first, "9999-12-31T23:59:59-23:59") == (400, 400)
    expect try_times(first, "9999-12-31T23:59:60Z") == (400, 400)
    expect try_times("0000-01-01T00:00:00+23:59", last) == (400, 400)
    expect try_times("0000-01-01T00:00:59.999999+00:01", last) == (400, 400)
  })
}
