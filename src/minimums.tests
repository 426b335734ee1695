// A container's minimum charge, through the routes.
import server/scenarios { Reply }
import ./scene { Desk, amount, open_desk, with_server }

with scenarios

fn price(minimum: Str, cost: Str = "1000") -> Text {
  "\{\"cost\":{cost},\"kg_per_m3\":1000,\"minimum\":{minimum}}"
}

fn enter(desk: Desk, label: Str, minimum: Str) -> Reply {
  terms = "\"limits\":{amount("26000", "67")},\"price\":{price(minimum)}"
  desk.manager.post(
    "/containers",
    "\{\"sailing\":\"{desk.sailing}\",\"label\":\"{label}\",{terms}}",
  )
}

fn reprice(desk: Desk, box: Str, body: Str) -> Reply {
  desk.manager.put("/containers/{box}/price", body)
}

test "a minimum has the form and range of a cost, and only a manager sets it" {
  with_server(() => {
    desk = open_desk()
    (box, list) = (enter(desk, "A", "50").text_at("id"), "/sailings/{desk.sailing}/containers")
    before = desk.agent.get(list)
    expect before.json_at("items.0.price.minimum") == "50.00"
    for bad in ["-1", "0.001", "1000000000.01", "null", "true", `"fifty"`] {
      expect enter(desk, "B", bad).status() == 400
      expect reprice(desk, box, price(bad)).status() == 400
    }

    expect desk.agent.put("/containers/{box}/price", price("80")).status() == 403
    expect enter(Desk { ..desk, manager: desk.agent }, "B", "80").status() == 403
    expect desk.agent.get(list).body == before.body

    for good in ["0.00", "0.01", "1000000000.00"] {
      expect enter(desk, good, good).json_at("price.minimum") == good
      expect reprice(desk, box, price(good)).json_at("price.minimum") == good
    }

    expect reprice(desk, box, `{"cost":1000,"kg_per_m3":1000}`).json_at("price.minimum") == "0.00"
  })
}
