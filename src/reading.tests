// What every list and every look-up does with a request that doesn't fit.
import server/scenarios
import ./scene { Packed, open_desk, pack, refusal, with_server }

with scenarios

test "a list's limit is from 1 to 200" {
  with_server(() => {
    Packed { desk, box, shipments: [id], .. } = pack("1", [("ann", "1/1", "general")])
    lists: List<Text> = [
      "/sailings",
      "/sailings/{desk.sailing}/waiting",
      "/sailings/{desk.sailing}/containers",
      "/shipments",
      "/shipments/{id}/corrections",
      "/charges",
      "/containers/{box}/charges",
      "/members",
    ]

    for path in lists {
      for good in ["1", "200"] {
        expect desk.manager.get("{path}?limit={good}").status() == 200
      }

      for bad in ["0", "201", "x"] {
        refused = desk.manager.get("{path}?limit={bad}")
        expect refused.status() == 400 and refused.text_at("field") == "limit"
      }
    }
  })
}

test "a list for a customer's name, in place of their id, is empty for staff and refused to them" {
  with_server(() => {
    Packed { desk, customers: [ann], .. } = pack("1", [("ann", "1/1", "general")]).issued()
    for path in ["/charges", "/shipments"] {
      expect ann.get(path).int_at("items.size") == 1
      listed = desk.agent.get("{path}?customer=ann")
      expect listed.status() == 200 and listed.body == `{"items":[],"next":null}`
      expect ann.get("{path}?customer=ann").status() == 403
    }
  })
}

test "an id that nothing has gets 404" {
  with_server(() => {
    agent = open_desk().agent
    for (path, message) in [
      ("/sailings/unknown", "there's no such sailing"),
      ("/containers/unknown", "there's no such container"),
      ("/sailings/unknown/containers", "it wasn't found"),
      ("/sailings/unknown/waiting", "it wasn't found"),
      ("/containers/unknown/charges", "it wasn't found"),
      ("/shipments/unknown", "it wasn't found"),
    ] {
      refused = agent.get(path)
      expect refusal(refused) == "404 not_found" and refused.text_at("message") == message
    }
  })
}
