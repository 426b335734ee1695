import server/scenarios { Reply }
import ./scene {
  Desk, at_once, book, log_in, open_desk, pairs_in, put_table, refusal, sign_up, table_body,
  usual_classes, with_server,
}

with scenarios

test "a manager supplies the table, and customers can read it" {
  with_server(() => {
    ann = sign_up("ann")
    expect ann.get("/segregation").body == `{"classes":[],"incompatible":[]}`
    supplied = `{"classes":["general","acid","base"],"incompatible":[["acid","base"]]}`
    expect log_in("boss").put("/segregation", supplied).status() == 200
    expect ann.get("/segregation").body == supplied
  })
}

test "a pair has to name listed classes" {
  with_server(() => {
    expect refusal(put_table(log_in("boss"), "acid base", "acid/bass")) == "400 unknown_class"
  })
}

// Returns the pairs that a table was refused for.
fn dropped(reply: Reply) -> Text {
  expect refusal(reply) == "409 drops_pair"
  reply.json_at("pairs")
}

const four = "general acid base gas"

fn desk_with_gas() -> Desk {
  desk = open_desk()
  expect put_table(desk.manager, four, "acid/base gas/acid").status() == 200
  desk
}

test "a table from an older copy can't drop a pair until it names it" {
  with_server(() => {
    (desk, ann) = (desk_with_gas(), sign_up("ann"))
    (box, gas) = (desk.add_container(desk.sailing, "1"), book(ann, desk.sailing, "1", "1", "gas"))
    expect desk.load(box, book(ann, desk.sailing, "1", "1", "acid")).status() == 200

    expect dropped(put_table(desk.manager, "{four} food", "base/acid")) == `[["gas","acid"]]`
    expect ann.get("/segregation").body == table_body(four, "acid/base gas/acid")
    expect refusal(desk.load(box, gas)) == "409 incompatible"

    expect put_table(desk.manager, "{four} food", "base/acid", drop: "acid/gas").status() == 200
    expect desk.load(box, gas).status() == 200
    expect put_table(desk.manager, "{four} food", "base/acid", drop: "acid/gas").body
      == table_body("{four} food", "base/acid")
  })
}

test "each dropped pair has to be named, unless its class goes too, and other names are ignored" {
  with_server(() => {
    desk = desk_with_gas()
    expect dropped(put_table(desk.manager, four, "")) == `[["acid","base"],["gas","acid"]]`
    expect dropped(put_table(desk.manager, four, "", drop: "acid/base")) == `[["gas","acid"]]`
    expect put_table(desk.manager, four, "acid/base gas/acid", drop: "acid/base food/gas /").body
      == table_body(four, "acid/base gas/acid")
    expect put_table(desk.manager, usual_classes, "acid/base").body
      == table_body(usual_classes, "acid/base")
  })
}

test "a pair that's listed both ways, or is one class twice, is named once to drop it" {
  with_server(() => {
    desk = open_desk()
    expect put_table(desk.manager, four, "gas/gas base/acid acid/base").status() == 200
    expect dropped(put_table(desk.manager, four, ""))
      == `[["gas","gas"],["base","acid"],["acid","base"]]`
    expect put_table(desk.manager, four, "", drop: "gas/gas acid/base").status() == 200
  })
}

test "a table gets drops_pair only if nothing else is wrong with it" {
  with_server(() => {
    (desk, ann) = (desk_with_gas(), sign_up("ann"))
    _ = desk.load(desk.add_container(desk.sailing, "1"), book(ann, desk.sailing, "1", "1"))
    expect refusal(put_table(desk.manager, four, "acid/bass")) == "400 unknown_class"
    expect refusal(put_table(desk.manager, four, "", drop: "acid")) == "400 bad_request"
    null_drop = `{"classes":["general","acid","base","gas"],"incompatible":[],"drop":null}`
    expect refusal(desk.manager.put("/segregation", null_drop)) == "400 bad_request"
    expect refusal(put_table(desk.manager, "acid base gas", "")) == "409 already_packed"
  })
}

test "of two managers who each add a pair at once, one is told of the other's" {
  with_server(() => {
    desk = open_desk()
    managers = [desk.manager, scene.appoint("other", "manager")]
    added = ["general/acid", "general/base"]
    replies = at_once(2, i => {
      put_table(managers[i], usual_classes, "acid/base {added[i]}")
    })

    first = if replies[0].status() == 200 { 0 } else { 1 }
    expect dropped(replies[1 - first]) == json.encode(pairs_in(added[first]))
    expect desk.agent.get("/segregation").body == replies[first].body
  })
}

test "a table has at most 100 classes, of at most 40 bytes each" {
  with_server(() => {
    (boss, names) = (log_in("boss"), List.filled_by(101, at => "class{at}"))
    expect put_table(boss, names[..100].join(" "), "").status() == 200
    expect put_table(boss, names.join(" "), "").status() == 400
    for longest in ["a".repeat(40), "é".repeat(20)] {
      expect put_table(boss, longest, "").status() == 200
      expect put_table(boss, "{longest}a", "").status() == 400
    }
  })
}

test "a class or a pair that's listed twice is shown once" {
  with_server(() => {
    supplied = put_table(log_in("boss"), "acid base acid", "acid/base acid/base")
    expect supplied.status() == 200 and supplied.body == table_body("acid base", "acid/base")
  })
}

test "a table that's refused leaves its idempotency key unused" {
  with_server(() => {
    manager = open_desk().manager.with_header("idempotency-key", "one table")
    expect refusal(put_table(manager, usual_classes, "")) == "409 drops_pair"
    expect put_table(manager, usual_classes, "", drop: "acid/base").status() == 200
  })
}
