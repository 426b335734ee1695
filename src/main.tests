// Tests that find every route by themselves, including any that's added later.
import json
import server/access_test { Customer }
import server/request_search
import server/scenarios
import ./scene { appoint, log_in, sailing_body, sign_up, with_server }

with scenarios

const managers_only: List<Text> = ["/members/*", "POST /sailings", "PUT /segregation"]

fn set_up_customer(name: Str) -> Customer {
  password = "{name} password"
  change = json.object().put("old_password", password).put("new_password", password).finish()
  _ = sign_up(name).post("/password", change)
  (owner, spare) = (log_in(name), log_in(name))
  (manager, agent) = (appoint("{name}-manager", "manager"), appoint("{name}-agent", "agent"))
  _ = manager.put("/segregation", scene.segregation_body)
  _ = manager.post("/sailings", sailing_body(10))
  Customer {
    people: [owner],
    staff: [manager, agent],
    staff_only: managers_only,
    refused: managers_only.map(routes => (agent, routes)),
    leavers: [(spare, spare.new_request("POST", "/logout", ""))],
  }
}

test "each route keeps customers apart" {
  set_time_limit(5m)
  access_test.run(with_server, set_up_customer, [
    :shared("GET /sailings"),
    :shared("GET /segregation"),
  ])
}

// This fails if a generated request breaks a rule in state.stet, causes a panic or gets a 500.
test "no sequence of requests breaks a rule" (seed: request_search.Seed) {
  request_search.run(with_server, seed, set_up_customer)
}
