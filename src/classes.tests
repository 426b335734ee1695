import server/scenarios
import ./scene { log_in, refusal, segregation_body, sign_up, with_server }

with scenarios

test "a manager supplies the table, and customers can read it" {
  with_server(() => {
    ann = sign_up("ann")
    expect ann.get("/segregation").body == `{"classes":[],"incompatible":[]}`
    expect log_in("boss").put("/segregation", segregation_body).status() == 200
    expect ann.get("/segregation").body == segregation_body
  })
}

test "a pair has to name listed classes" {
  with_server(() => {
    misspelled = `{"classes":["acid","base"],"incompatible":[["acid","bass"]]}`
    expect refusal(log_in("boss").put("/segregation", misspelled)) == "400 unknown_class"
  })
}
