// Steps that the tests of the routes share. They run the real server on a simulated network, disk
// and clock, which starts on 2027-03-01 just after 09:00 UTC.
import json
import tasks
import server/scenarios { Reply, TestClient, anonymous, as_user }
import ./main

pub fn with_server(scene: fn()) {
  scenarios.run(main.main, settings: ["ADMIN_NAME=boss", "ADMIN_PASSWORD=boss password"], scene)
}

pub fn sign_up(name: Str) -> TestClient {
  as_user(name).with_login(anonymous().post("/join", "name={name}&password={name}+password", :form))
}

pub fn log_in(name: Str) -> TestClient {
  as_user(name)
    .with_login(anonymous().post("/login", "name={name}&password={name}+password", :form))
}

// Signs someone up, and has the admin give them a role.
pub fn appoint(name: Str, role: Str) -> TestClient {
  joined = anonymous().post("/join", "name={name}&password={name}+password", :form)
  body = json.object().put("role", role).finish()
  expect log_in("boss").put("/members/{joined.text_at("id")}/role", body).status() == 200
  as_user(name).with_login(joined)
}

// Returns the status and the error's code, as in "409 over_weight".
pub fn refusal(reply: Reply) -> Text { "{reply.status()} {reply.text_at("error")}" }

// The same for any reply, which is just its status if it succeeded.
pub fn outcome(reply: Reply) -> Text {
  if reply.status() < 300 { "{reply.status()}" } else { refusal(reply) }
}

// Returns that field of each item on a page.
pub fn column(page: Reply, field: Str) -> List<Text> {
  List.filled_by(page.int_at("items.size"), at => page.text_at("items.{at}.{field}"))
}

// Sends that many requests at the same moment, with no faults. The test is run again for each of
// many orders in which they could arrive.
pub fn at_once(count: Size, send: concurrent fn(Int) -> Reply) -> List<Reply> {
  simulate(only: [], () => tasks.map_index(count, send))
}

pub fn statuses_at_once(count: Size, send: concurrent fn(Int) -> Reply) -> List<Int> {
  at_once(count, send).map(reply => reply.status())
}

// Noon on that day of March.
pub fn noon(day: Int) -> Text { "2027-03-{day.zero_pad(2)}T12:00:00Z" }

// A sailing from Shanghai at noon on that day of March, whose bookings close the day before.
pub fn sailing_body(day: Int, destination: Str = "NLRTM", vessel: Str = "Aurora") -> Text {
  json.object()
    .put("vessel", vessel)
    .put("origin", "CNSHA")
    .put("destination", destination)
    .put("cutoff_at", noon(day - 1))
    .put("departs_at", noon(day))
    .finish()
}

pub fn set_schedule(manager: TestClient, sailing: Str, cutoff_at: Str, departs_at: Str) -> Reply {
  body = json.object().put("cutoff_at", cutoff_at).put("departs_at", departs_at).finish()
  manager.put("/sailings/{sailing}/schedule", body)
}

// The words in `classes` are separated by spaces, and each pair is written as in "acid/base".
pub fn table_body(classes: Str, pairs: Str, drop: Str? = none) -> Text {
  var body = json.object()
    .put("classes", classes.words().map(word => Text(word)))
    .put("incompatible", pairs_in(pairs))
  if drop is some(named) { body = body.put("drop", pairs_in(named)) }
  body.finish()
}

pub fn pairs_in(pairs: Str) -> List<List<Text>> {
  pairs.words().map(pair => pair.split('/').map(class => Text(class)))
}

pub fn put_table(manager: TestClient, classes: Str, pairs: Str, drop: Str? = none) -> Reply {
  manager.put("/segregation", table_body(classes, pairs, drop))
}

pub const usual_classes = "general acid base"

// A desk with a segregation table, and two sailings to Rotterdam: Aurora on March 10, and Borealis
// on March 17.
pub data Desk { manager: TestClient, agent: TestClient, sailing: Text, later_sailing: Text }

pub fn open_desk(prefix: Str = "") -> Desk {
  (manager, agent) = (appoint("{prefix}manager", "manager"), appoint("{prefix}agent", "agent"))
  expect put_table(manager, usual_classes, "acid/base").status() == 200
  sailing = manager.post("/sailings", sailing_body(10, vessel: "{prefix}Aurora")).text_at("id")
  later_sailing =
    manager.post("/sailings", sailing_body(17, vessel: "{prefix}Borealis")).text_at("id")
  Desk { manager, agent, sailing, later_sailing }
}

pub fn amount(kg: Str, m3: Str) -> Text { "\{\"weight_kg\":{kg},\"volume_m3\":{m3}}" }

// The same from figures such as "1000/1", for 1,000 kg and 1 m³.
fn amount_of(figures: Str) -> Text {
  (kg, m3) = kg_and_m3(figures)
  amount(kg, m3)
}

fn kg_and_m3(figures: Str) -> (Str, Str) {
  (kg, m3) = figures.cut('/')
  (kg, m3 else panic("figures have a slash"))
}

pub fn booking_body(sailing: Str, kg: Str, m3: Str, class: Str = "general") -> Text {
  """
    \{"sailing":"{sailing}","description":"tea","class":"{class}","cargo":{amount(kg, m3)}}
    """
}

// Returns the new shipment's id.
pub fn book(customer: TestClient, sailing: Str, kg: Str, m3: Str, class: Str = "general") -> Text {
  customer.post("/shipments", booking_body(sailing, kg, m3, class)).text_at("id")
}

// A cubic meter counts as 1,000 kg unless that's given, and the minimum is left out.
pub fn price(cost: Str, kg_per_m3: Str = "1000", minimum: Str? = none) -> Text {
  last: Text = if minimum is some(least) { ",\"minimum\":{least}" } else { "" }
  "\{\"cost\":{cost},\"kg_per_m3\":{kg_per_m3}{last}}"
}

pub fn Desk.set_price(
  self,
  container: Str,
  cost: Str,
  kg_per_m3: Str = "1000",
  minimum: Str? = none,
) -> Reply {
  @manager.put("/containers/{container}/price", price(cost, kg_per_m3, minimum))
}

// A container that takes 10,000 kg and 30 m³.
pub fn container_body(sailing: Str, cost: Str, label: Str = "box", minimum: Str? = none) -> Text {
  json.object()
    .put("sailing", sailing)
    .put("label", label)
    .raw("limits", amount("10000", "30"))
    .raw("price", price(cost, minimum: minimum))
    .finish()
}

// Returns the new container's id.
pub fn Desk.add_container(
  self,
  sailing: Str,
  cost: Str,
  label: Str = "box",
  minimum: Str? = none,
) -> Text {
  @manager.post("/containers", container_body(sailing, cost, label, minimum)).text_at("id")
}

// The body of a load or an unload. `cargo` is an `amount`, or null for all that's there.
pub fn handling(shipment: Str, cargo: Str = "null") -> Text {
  "\{\"shipment\":\"{shipment}\",\"cargo\":{cargo}}"
}

pub fn Desk.load(self, container: Str, shipment: Str, cargo: Str = "null") -> Reply {
  @agent.post("/containers/{container}/load", handling(shipment, cargo))
}

// Books cargo such as "1000/1" on the first sailing, and loads it. Returns the shipment's id.
pub fn Desk.ship(
  self,
  container: Str,
  customer: TestClient,
  figures: Str,
  class: Str = "general",
) -> Text {
  (kg, m3) = kg_and_m3(figures)
  id = book(customer, @sailing, kg, m3, class)
  expect @load(container, id).status() == 200
  id
}

// A new desk with one container, on its first sailing. The shipments are in the order that they
// were loaded, and `customers` has the owner of each.
pub data Packed<n> { desk: Desk, box: Text, customers: [TestClient; n], shipments: [Text; n] }

// Each lot is a customer's name, the figures and the class, as in ("ann", "1000/1", "general").
pub fn pack<n>(cost: Str, lots: [(Str, Str, Str); n], minimum: Str? = none) -> Packed<n> {
  desk = open_desk()
  box = desk.add_container(desk.sailing, cost, minimum: minimum)
  var customers = [anonymous(); n], shipments = [Text(); n]
  for at, (name, figures, class) in lots {
    earlier = lots[..at].find_where(lot => lot.0 == name)
    customers[at] = if earlier is some(first) { customers[first] } else { sign_up(name) }
    shipments[at] = desk.ship(box, customers[at], figures, class)
  }

  Packed { desk, box, customers, shipments }
}

pub fn Packed.issued<n>(take self) -> Packed<n> {
  expect @desk.issue(@box).status() == 200
  self
}

pub fn Desk.unload(self, container: Str, shipment: Str, cargo: Str = "null") -> Reply {
  @agent.post("/containers/{container}/unload", handling(shipment, cargo))
}

pub fn Desk.issue(self, container: Str) -> Reply {
  @agent.post("/containers/{container}/issue", "")
}

// Returns a customer's charges, each as in "adjustment cargo_added -75.00 = 25.00". Staff can name
// the customer.
pub fn bill(caller: TestClient, of: Str? = none) -> List<Text> {
  listed =
    caller.get(if of is some(customer) { "/charges?customer={customer}" } else { "/charges" })
  List.filled_by(listed.int_at("items.size"), at => {
    (kind, reason) = (listed.text_at("items.{at}.kind"), listed.text_at("items.{at}.reason"))
    "{kind} {reason} {listed.json_at("items.{at}.amount")} = {listed.json_at("items.{at}.total")}"
  })
}

// The same with their chargeable weights, as in "charge issued 25.00 = 25.00 for 600.000 kg".
pub fn weighed_bill(customer: TestClient) -> List<Text> {
  (listed, lines) = (customer.get("/charges"), bill(customer))
  List.filled_by(lines.size, at => {
    "{lines[at]} for {listed.json_at("items.{at}.chargeable_kg")} kg"
  })
}

pub fn Desk.depart(self, sailing: Str) -> Reply { @agent.post("/sailings/{sailing}/depart", "") }

pub fn Desk.move(self, from: Str, to: Str, shipment: Str, cargo: Str = "null") -> Reply {
  body = "\{\"shipment\":\"{shipment}\",\"to\":\"{to}\",\"cargo\":{cargo}}"
  @agent.post("/containers/{from}/move", body)
}

pub fn Desk.roll(self, container: Str, sailing: Str) -> Reply {
  @agent.post("/containers/{container}/roll", json.object().put("sailing", sailing).finish())
}

pub fn Desk.relabel(self, container: Str, label: Str) -> Reply {
  @manager.put("/containers/{container}/label", json.object().put("label", label).finish())
}

// Only a manager can look this up.
pub fn member_id(manager: TestClient, name: Str) -> Text {
  listed = manager.get("/members")
  for at in 0..listed.int_at("items.size") {
    if listed.text_at("items.{at}.name") == name { return listed.text_at("items.{at}.id") }
  }

  panic("nobody has that name")
}

pub fn limit_bookings(caller: TestClient, member: Str, limit: Str) -> Reply {
  caller.put("/members/{member}/booking_limit", "\{\"booking_limit\":{limit}}")
}

// The body of a measurement, whose figures are given as in "1000/1" for 1,000 kg and 1 m³.
pub fn measurement(was: Str, now: Str, container: Str? = none) -> Text {
  place: Text = if container is some(id) { "\"container\":\"{id}\"," } else { "" }
  "\{{place}\"was\":{amount_of(was)},\"cargo\":{amount_of(now)},\"note\":\"on the scale\"}"
}

pub fn Desk.measure(self, shipment: Str, was: Str, now: Str, container: Str? = none) -> Reply {
  @agent.post("/shipments/{shipment}/measure", measurement(was, now, container))
}

pub fn new_class(class: Str) -> Text {
  json.object().put("class", class).put("note", "on the drums").finish()
}

pub fn Desk.reclassify(self, shipment: Str, class: Str) -> Reply {
  @agent.post("/shipments/{shipment}/reclassify", new_class(class))
}
