// Steps that the tests of the routes share. They run the real server on a simulated network, disk
// and clock, which starts on 2027-03-01 just after 09:00 UTC.
import json
import server/scenarios { Reply, TestClient, anonymous, as_user }
import ./main

pub fn with_server(scene: fn()) {
  scenarios.run(main.main, settings: ["ADMIN_NAME=boss", "ADMIN_PASSWORD=boss password"], scene)
}

pub fn sign_up(name: Str) -> TestClient {
  as_user(name).with_login(anonymous().post("/join", "name={name}&password={name}+password", :form))
}

pub fn log_in(name: Str) -> TestClient {
  as_user(name)
    .with_login(anonymous().post("/login", "name={name}&password={name}+password", :form))
}

// Signs someone up, and has the admin give them a role.
pub fn appoint(name: Str, role: Str) -> TestClient {
  joined = anonymous().post("/join", "name={name}&password={name}+password", :form)
  body = json.object().put("role", role).finish()
  expect log_in("boss").put("/members/{joined.text_at("id")}/role", body).status() == 200
  as_user(name).with_login(joined)
}

// Returns the status and the error's code, as in "409 over_weight".
pub fn refusal(reply: Reply) -> Text { "{reply.status()} {reply.text_at("error")}" }

// A sailing from Shanghai at noon on that day of March, whose bookings close the day before.
pub fn sailing_body(day: Int, destination: Str = "NLRTM") -> Text {
  json.object()
    .put("vessel", "Aurora")
    .put("origin", "CNSHA")
    .put("destination", destination)
    .put("cutoff_at", "2027-03-{(day - 1).zero_pad(2)}T12:00:00Z")
    .put("departs_at", "2027-03-{day.zero_pad(2)}T12:00:00Z")
    .finish()
}

pub const segregation_body =
  `{"classes":["general","acid","base"],"incompatible":[["acid","base"]]}`
