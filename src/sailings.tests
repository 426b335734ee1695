import server/scenarios { anonymous, move_clock }
import ./scene {
  log_in, noon, open_desk, refusal, sailing_body, set_schedule, sign_up, statuses_at_once,
  with_server,
}

with scenarios

test "only a manager schedules a sailing" {
  with_server(() => {
    created = log_in("boss").post("/sailings", sailing_body(10))
    expect created.status() == 201 and created.text_at("destination") == "NLRTM"
    expect sign_up("ann").post("/sailings", sailing_body(10)).status() == 403
    expect anonymous().post("/sailings", sailing_body(10)).status() == 401
  })
}

test "a sailing has two different ports, and a cutoff before it departs" {
  with_server(() => {
    boss = log_in("boss")
    expect refusal(boss.post("/sailings", sailing_body(10, "CNSHA"))) == "400 same_port"
    expect boss.post("/sailings", sailing_body(10, "nlrtm")).text_at("field") == "destination"
    late = sailing_body(10).replace("03-09", "03-11")
    expect refusal(boss.post("/sailings", late)) == "400 late_cutoff"
  })
}

test "customers see the schedule a page at a time, with the latest sailing first" {
  with_server(() => {
    (boss, ann) = (log_in("boss"), sign_up("ann"))
    for day in [17, 10, 24] { _ = boss.post("/sailings", sailing_body(day)) }

    first = ann.get("/sailings?limit=2")
    expect first.text_at("items.0.departs_at").starts_with("2027-03-24")
    expect first.text_at("items.1.departs_at").starts_with("2027-03-17")
    second = ann.get("/sailings?limit=2&from={first.text_at("next")}")
    expect second.int_at("items.size") == 1 and second.json_at("next") == "null"
    expect ann.get("/sailings?limit=2&from=garbled").body == first.body
  })
}

test "a customer can look up one sailing, however far off it is" {
  with_server(() => {
    (boss, ann) = (log_in("boss"), sign_up("ann"))
    created = boss.post("/sailings", sailing_body(10).replace("2027", "9999"))
    expect ann.get("/sailings/{created.text_at("id")}").body == created.body
    expect ann.get("/sailings/nowhere").status() == 404
  })
}

// Returns the statuses of a new sailing and of a new schedule with these times.
fn try_times(cutoff_at: Str, departs_at: Str) -> (Int, Int) {
  boss = log_in("boss")
  id = boss.post("/sailings", sailing_body(10, vessel: "Aurora {cutoff_at} {departs_at}"))
    .text_at("id")
  sailing = sailing_body(10, vessel: "Borealis {cutoff_at} {departs_at}")
    .replace(noon(9), cutoff_at)
    .replace(noon(10), departs_at)
  (boss.post("/sailings", sailing).status(), set_schedule(boss, id, cutoff_at, departs_at).status())
}

test "a sailing's times are in the years 0000 to 9999 in UTC" {
  with_server(() => {
    (first, last) = ("0000-01-01T00:00:00Z", "9999-12-31T23:59:59Z")
    expect try_times(first, last) == (201, 200)
    expect try_times(first, "9999-12-31T23:59:59.999999999Z") == (201, 200)
    expect try_times(first, "9999-12-31T23:59:59-23:59") == (400, 400)
    expect try_times(first, "9999-12-31T23:59:60Z") == (400, 400)
    expect try_times("0000-01-01T00:00:00+23:59", last) == (400, 400)
    expect try_times("0000-01-01T00:00:59.999999+00:01", last) == (400, 400)
  })
}

test "a sailing can't be entered twice, however its vessel and its time are written" {
  with_server(() => {
    boss = open_desk().manager
    listed = boss.get("/sailings").body
    again = sailing_body(10, vessel: "au-rora").replace("03-10T12:00:00Z", "03-10T13:00:00+01:00")
    for cutoff in ["03-09T12", "01-01T00", "03-10T12"] {
      expect refusal(boss.post("/sailings", again.replace("03-09T12", cutoff)))
        == "409 duplicate_sailing"
    }

    expect refusal(boss.post("/sailings", again.replace("03-09T12", "03-10T13")))
      == "400 late_cutoff"
    expect boss.get("/sailings").body == listed
  })
}

test "another vessel, port or time makes another sailing" {
  with_server(() => {
    boss = open_desk().manager
    for body in [
      sailing_body(10, "DEHAM"),
      sailing_body(10).replace("CNSHA", "CNNGB"),
      sailing_body(17),
      sailing_body(10).replace("03-10T12:00:00Z", "03-10T12:00:00.000001Z"),
      sailing_body(10, vessel: "Aurora."),
      sailing_body(10, vessel: "M/V Åland"),
      sailing_body(10, vessel: "M/V åland"),
      sailing_body(10, vessel: "---"),
    ] {
      expect boss.post("/sailings", body).status() == 201
      expect refusal(boss.post("/sailings", body)) == "409 duplicate_sailing"
    }
  })
}

test "a sailing can't be rescheduled to repeat another, until that one's departure is recorded" {
  with_server(() => {
    desk = open_desk()
    later = desk.manager.post("/sailings", sailing_body(17))
    id = later.text_at("id")
    expect refusal(set_schedule(desk.manager, id, noon(9), noon(10))) == "409 duplicate_sailing"
    move_clock(24h * 10)
    expect refusal(set_schedule(desk.manager, id, noon(9), noon(10))) == "409 duplicate_sailing"
    expect desk.manager.get("/sailings/{id}").body == later.body

    expect desk.depart(desk.sailing).status() == 200
    expect refusal(set_schedule(desk.manager, desk.sailing, noon(16), noon(17))) == "409 departed"
    expect set_schedule(desk.manager, id, noon(9), noon(10)).status() == 200
    expect set_schedule(desk.manager, id, noon(9), noon(10)).status() == 200

    expect refusal(desk.manager.post("/sailings", sailing_body(10))) == "409 duplicate_sailing"
    expect desk.depart(id).status() == 200
    expect desk.manager.post("/sailings", sailing_body(10)).status() == 201
  })
}

test "of 16 requests at once for one new sailing, just one succeeds" {
  set_time_limit(5m)
  with_server(() => {
    boss = log_in("boss")
    statuses = statuses_at_once(16, _ => boss.post("/sailings", sailing_body(10)))
    expect statuses.sorted() == [201] + List.filled(15, 409)
    expect boss.get("/sailings").int_at("items.size") == 1
  })
}

test "of a new sailing and two new schedules at once, just one gets the time" {
  with_server(() => {
    boss = log_in("boss")
    ids = [11, 12].map(day => boss.post("/sailings", sailing_body(day)).text_at("id"))
    statuses = statuses_at_once(3, i => {
      if i < 2 {
        set_schedule(boss, ids[i], noon(9), noon(10))
      } else {
        boss.post("/sailings", sailing_body(10))
      }
    })

    expect statuses == [200, 409, 409] or statuses == [409, 200, 409] or statuses == [409, 409, 201]
  })
}
