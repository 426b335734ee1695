// Tests that find every route by themselves, including any that's added later.
import server/access_test { Customer }
import server/request_search
import server/scenarios
import ./scene { log_in, sailing_body, sign_up, with_server }

with scenarios

fn set_up_customer(name: Str) -> Customer {
  (owner, spare, boss) = (sign_up(name), log_in(name), log_in("boss"))
  _ = boss.post("/sailings", sailing_body(10))
  Customer {
    people: [owner],
    staff: [boss],
    staff_only: ["POST /sailings"],
    leavers: [(spare, spare.new_request("POST", "/logout", ""))],
  }
}

test "each route keeps customers apart" {
  set_time_limit(5m)
  access_test.run(with_server, set_up_customer, [:shared("GET /sailings")])
}

// This fails if a generated request breaks a rule in state.stet, causes a panic or gets a 500.
test "no sequence of requests breaks a rule" (seed: request_search.Seed) {
  request_search.run(with_server, seed, set_up_customer)
}
