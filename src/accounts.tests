import server/scenarios { anonymous, as_user }
import ./scene { appoint, member_id, refusal, sailing_body, limit_bookings, sign_up, with_server }

with scenarios

test "a manager appoints staff, but can't make an admin or demote another manager" {
  with_server(() => {
    (mia, _) = (appoint("mia", "manager"), sign_up("ann"))
    _ = appoint("max", "manager")
    listed = mia.get("/members")
    expect listed.text_at("items.2.name") == "ann" and listed.text_at("items.2.role") == "customer"
    (ann_id, max_id) = (listed.text_at("items.2.id"), listed.text_at("items.3.id"))

    expect mia.put("/members/{ann_id}/role", `{"role":"agent"}`).text_at("role") == "agent"
    expect refusal(mia.put("/members/{ann_id}/role", `{"role":"admin"}`)) == "403 outranked"
    expect refusal(mia.put("/members/{max_id}/role", `{"role":"agent"}`)) == "403 outranked"
    expect mia.put("/members/nobody/role", `{"role":"agent"}`).status() == 404
  })
}

test "an agent gives no role to anyone, and the admin can make another" {
  with_server(() => {
    (al, _, boss) = (appoint("al", "agent"), sign_up("ann"), scene.log_in("boss"))
    members = boss.get("/members")
    (al_id, ann_id) = (members.text_at("items.1.id"), members.text_at("items.2.id"))
    for id in [al_id, ann_id] {
      for role in ["customer", "agent", "manager", "admin"] {
        expect al.put("/members/{id}/role", "\{\"role\":\"{role}\"}").status() == 403
      }
    }

    expect boss.get("/members").body == members.body
    expect boss.put("/members/{ann_id}/role", `{"role":"admin"}`).text_at("role") == "admin"
    expect refusal(boss.put("/members/{ann_id}/role", `{"role":"agent"}`)) == "403 outranked"
  })
}

test "a manager who is demoted loses their rights at once" {
  with_server(() => {
    (mia, boss) = (appoint("mia", "manager"), scene.log_in("boss"))
    expect mia.post("/sailings", sailing_body(10)).status() == 201
    id = boss.get("/members").text_at("items.1.id")
    expect boss.put("/members/{id}/role", `{"role":"customer"}`).status() == 200
    expect mia.post("/sailings", sailing_body(10)).status() == 403
  })
}

test "a new password ends the old sessions" {
  with_server(() => {
    ann = sign_up("ann")
    changed = ann.post("/password", `{"old_password":"ann password","new_password":"a new secret"}`)
    expect as_user("ann").with_login(changed).get("/sailings").status() == 200
    expect ann.get("/sailings").status() == 401
    expect anonymous().post("/login", `{"name":"ann","password":"a new secret"}`).status() == 200
  })
}

test "only a manager sets a booking limit, which is a whole number up to 100,000" {
  with_server(() => {
    (mia, al, bob) = (appoint("mia", "manager"), appoint("al", "agent"), sign_up("bob"))
    (id, members) = (member_id(mia, "bob"), mia.get("/members").body)
    for caller in [bob, al] { expect limit_bookings(caller, id, "21").status() == 403 }
    for bad in ["-1", "1.5", "100001", "null"] {
      expect limit_bookings(mia, id, bad).status() == 400
    }

    expect limit_bookings(mia, "nobody", "21").status() == 404
    expect mia.get("/members").body == members
    expect limit_bookings(mia, id, "100000").int_at("booking_limit") == 100_000
  })
}

test "a manager sees and sets anyone's booking limit, and a new role leaves it alone" {
  with_server(() => {
    (mia, _) = (appoint("mia", "manager"), sign_up("bob"))
    for at, (name, limit) in [("boss", 100_000), ("mia", 20), ("bob", 20)] {
      expect mia.get("/members").int_at("items.{at}.booking_limit") == limit
      changed = limit_bookings(mia, member_id(mia, name), "7")
      expect changed.int_at("booking_limit") == 7
      expect changed.body == mia.get("/members").json_at("items.{at}")
    }

    promoted = mia.put("/members/{member_id(mia, "bob")}/role", `{"role":"agent"}`)
    expect promoted.int_at("booking_limit") == 7
  })
}
