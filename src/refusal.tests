import server/scenarios { move_clock }
import ./scene { Packed, pack, put_table, usual_classes, with_server }

with scenarios

test "a refusal that lists what's in the way is an error with one more field" {
  with_server(() => {
    Packed { desk, box, shipments: [anns, _], .. } =
      pack("1", [("ann", "1/1", "general"), ("bob", "1/1", "base")])
    move_clock(24h * 10)
    bodies = [
      put_table(desk.manager, "acid base", "acid/base"),
      put_table(desk.manager, usual_classes, ""),
      desk.reclassify(anns, "acid"),
    ].map(reply => reply.body.replace(box, "BOX"))

    expect bodies == [
      `{"error":"already_packed","message":"these containers hold goods that the new table doesn't allow","containers":["BOX"]}`,
      `{"error":"drops_pair","message":"the new table leaves out these pairs, so add them to it or name them in drop","pairs":[["acid","base"]]}`,
      `{"error":"incompatible","message":"that class clashes with other goods in these containers, and it's too late to unload them, so record the departure or have the sailing rescheduled, and then try again","containers":["BOX"]}`,
    ]
  })
}
