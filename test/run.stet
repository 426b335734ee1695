// Tries the built server, on real sockets and files, with the largest sailing that it allows. It
// runs in an empty folder, with the program's path in PROGRAM, a free port in PORT, and its address
// in URL. OTHER_SAILINGS says how many more it fills first, as in slow/run.sh.
import exec
import json { Json }
import settings
import tasks
import web
import ./support/built_server { admin_name, admin_password, start }

const containers_per_sailing = 100
const shipments_per_container = 200
const class_count = 100

type Money = Decimal(2)

const cost: Money = 999_999_999.99

// About a third of the shipments in a full container fall below this.
const minimum: Money = 3_000_000

data Login is Json { name: Text, password: Text }
data Session is Json { token: Text }
data Row is Json { id: Text }
data Charge is Json { amount: Money }
data Charges is Json { items: List<Charge>, next: Text? }
data Correction is Json { unloaded: List<Text> }
data Corrections is Json { items: List<Correction> }

data Table is Json {
  classes: List<Text>,
  incompatible: List<(Text, Text)>,
  drop: List<(Text, Text)>,
}

const admin = Login { name: admin_name, password: admin_password }

fn put(api: web.Client, path: Url, body: Str) {
  _ = api.request(path, web.Request { method: "PUT", body: :bytes("application/json", body.bytes) })
}

fn post(api: web.Client, path: Url, body: Str) -> web.Response {
  api.post(path, :bytes("application/json", body.bytes))
}

fn add(api: web.Client, path: Url, body: Str) -> Text { post(api, path, body).parse_json<Row>().id }

fn class_name(number: Int) -> Text { number.zero_pad(40) }

// A table with the most classes, in which the first few can travel with nothing. No shipment is of
// the very first. It names every other pair to drop it, unless it's from an older copy.
fn segregation(loners: Size, is_old_copy: Bool = false) -> Text {
  classes = List.filled_by(class_count, number => class_name(number))
  pairs = classes[..loners].flat_map(a => classes.map(b => (a, b)))
  others = classes[loners..].flat_map(a => classes.map(b => (a, b)))
  json.encode(Table { classes, incompatible: pairs, drop: if is_old_copy { [] } else { others } })
}

fn add_sailing(api: web.Client, year: Int) -> Text {
  at = "{year}-01-01T00:00:00Z"
  body = json.object().put("vessel", label(0)).put("origin", "CNSHA").put("destination", "NLRTM")
  add(api, "/sailings", body.put("cutoff_at", at).put("departs_at", at).finish())
}

fn reschedule(api: web.Client, sailing: Str, year: Int) {
  at = "{year}-01-01T00:00:00Z"
  put(
    api,
    "/sailings/{sailing}/schedule",
    json.object().put("cutoff_at", at).put("departs_at", at).finish(),
  )
}

fn amount(kg: Int, m3: Int) -> Text { "\{\"weight_kg\":{kg},\"volume_m3\":{m3}}" }

// These are as long as a label can be, and differ only at the end.
fn label(number: Int) -> Text { number.zero_pad(200) }

fn container_body(sailing: Str, number: Int) -> Text {
  price = "\{\"cost\":{cost},\"kg_per_m3\":10000,\"minimum\":{minimum}}"
  "\{\"sailing\":\"{sailing}\",\"label\":\"{label(number)}\",\"limits\":{amount(1_000_000, 10_000)},\"price\":{price}}"
}

fn book(api: web.Client, sailing: Str, number: Int) -> Text {
  cargo = amount(1_000_000 - number, 10_000)
  add(
    api,
    "/shipments",
    "\{\"sailing\":\"{sailing}\",\"description\":\"tea\",\"class\":\"{class_name(1 + number % (class_count - 1))}\",\"cargo\":{cargo}}",
  )
}

fn load_body(shipment: Str, number: Int) -> Text {
  "\{\"shipment\":\"{shipment}\",\"cargo\":{amount(4_000 + number, 1 + number % 49)}}"
}

fn check_refused(api: web.Client, method: Str, path: Url, body: Str, code: Str) {
  call = web.Request { method, body: :bytes("application/json", body.bytes) }
  :response(reply) = api.send(path, call) else panic("there was no reply")
  if reply.status != 409 or not reply.text().contains(code) {
    panic("a request wasn't refused as it should be")
  }
}

fn total_charged(api: web.Client) -> Money {
  var total: Money = 0, from = ""
  loop {
    page = api.get_json<Charges>("/charges?limit=200&from={from}")
    total += page.items.sum(charge => charge.amount)
    from = page.next else return total
  }
}

fn timed<E>(name: Str, step: fn() fails E) {
  began = Clock.monotonic()
  step()
  Console.print("{name}: {Clock.monotonic() - began}")
}

// Packs a sailing with all that it can take. Returns the ids of its containers and its shipments.
fn fill(api: web.Client, sailing: Str) -> (List<Text>, List<Text>) {
  var boxes = List<Text>(), shipments = List<Text>()
  for number in 0..containers_per_sailing {
    boxes.push(add(api, "/containers", container_body(sailing, number)))
  }

  // Every shipment is split across every container, by as many agents at once.
  for number in 0..shipments_per_container { shipments.push(book(api, sailing, number)) }
  timed("packing", () => {
    _ = tasks.map(boxes, box => {
      for number, shipment in shipments {
        _ = post(api, "/containers/{box}/load", load_body(shipment, number))
      }
    })
  })

  (boxes, shipments)
}

// The store gives a change about a second, and then refuses it. So each kind of change to cargo,
// containers or sailings is tried on the full desk, here or in main.
fn change_container(api: web.Client, box: Str, shipment: Str) {
  timed("issuing", () => _ = post(api, "/containers/{box}/issue", ""))

  // The cost is too low for the first of these.
  for least in [cost, minimum, 0] {
    price = "\{\"cost\":{cost},\"kg_per_m3\":167,\"minimum\":{least}}"
    timed("a new price", () => put(api, "/containers/{box}/price", price))
  }

  relabeling = json.object().put("label", label(containers_per_sailing)).finish()
  timed("a new label", () => put(api, "/containers/{box}/label", relabeling))
  timed("new limits", () => put(api, "/containers/{box}/limits", amount(999_999, 9_999)))
  timed("unloading", () => _ = post(api, "/containers/{box}/unload", load_body(shipment, 0)))
  timed("reloading", () => _ = post(api, "/containers/{box}/load", load_body(shipment, 0)))
}

// The shipment is in every container, and they're all issued and still to sail.
fn correct(api: web.Client, box: Str, shipment: Str) {
  note = label(0)
  measurements: List<(Text, Text, Text)> = [
    ("null", amount(600_000, 9_900), amount(1, 1)),
    (json.quote(box), amount(4_000, 1), amount(100_000, 1)),
    (json.quote(box), amount(100_000, 1), amount(603_999, 9_900)),
  ]

  for (place, was, now) in measurements {
    body = "\{\"container\":{place},\"was\":{was},\"cargo\":{now},\"note\":\"{note}\"}"
    timed("measuring", () => _ = post(api, "/shipments/{shipment}/measure", body))
  }

  for class in [2, 0] {
    body = json.object().put("class", class_name(class)).put("note", note).finish()
    timed("reclassifying", () => _ = post(api, "/shipments/{shipment}/reclassify", body))
  }

  listed = api.get_json<Corrections>("/shipments/{shipment}/corrections")
  if listed.items.map(item => item.unloaded.size) != [0, 0, 1, 0, containers_per_sailing - 1] {
    panic("the corrections didn't unload what they should have")
  }
}

// The shipment is in every container of that sailing, which is put past its time for a while.
fn correct_too_late(api: web.Client, sailing: Str, shipment: Str) {
  reschedule(api, sailing, 2000)
  body = json.object().put("class", class_name(0)).put("note", "late").finish()
  timed("a refused class", () => {
    check_refused(api, "POST", "/shipments/{shipment}/reclassify", body, `"containers"`)
  })

  reschedule(api, sailing, 2201)
}

fn main() {
  url = settings.url("URL") else panic("URL isn't set")
  var api = web.Client { site: web.site(url) }, server = start()
  api.auth = web.bearer_from_secret(api.post_json<Session>("/login", json.encode(admin)).token, url)

  put(api, "/segregation", segregation(loners: class_count))
  timed("refusing to drop every pair", () => {
    check_refused(
      api,
      "PUT",
      "/segregation",
      segregation(loners: 0, is_old_copy: true),
      "drops_pair",
    )
  })

  put(api, "/segregation", segregation(loners: 0))
  (sailing, later) = (add_sailing(api, 2199), add_sailing(api, 2201))
  for number in 0..(settings.int("OTHER_SAILINGS", 0, 1_000) else 0) {
    _ = fill(api, add_sailing(api, 2202 + number))
  }

  (boxes, shipments) = fill(api, sailing)

  one_more = container_body(sailing, containers_per_sailing)
  check_refused(api, "POST", "/containers", one_more, "too_many_containers")
  check_refused(
    api,
    "POST",
    "/containers/{boxes[0]}/load",
    load_body(book(api, sailing, 0), 0),
    "too_many_shipments",
  )

  change_container(api, boxes[2], shipments[0])
  spare = book(api, sailing, 0)
  timed("canceling", () => _ = post(api, "/shipments/{spare}/cancel", ""))
  timed("a new schedule", () => reschedule(api, sailing, 2200))
  timed(
    "a refused table",
    () => check_refused(
      api,
      "PUT",
      "/segregation",
      segregation(loners: class_count),
      "already_packed",
    ),
  )
  timed("a new table", () => put(api, "/segregation", segregation(loners: 1)))
  timed("listing containers", () => _ = api.get("/sailings/{sailing}/containers?limit=200"))
  timed("departing", () => _ = post(api, "/sailings/{sailing}/depart", ""))
  timed("listing shipments", () => _ = api.get("/shipments?limit=200"))
  timed(
    "rolling",
    () => _ =
      post(api, "/containers/{boxes[0]}/roll", json.object().put("sailing", later).finish()),
  )
  timed(
    "moving",
    () => _ = post(
      api,
      "/containers/{boxes[1]}/move",
      "\{\"shipment\":\"{shipments[7]}\",\"to\":\"{boxes[0]}\"}",
    ),
  )

  for box in boxes {
    _ = post(api, "/containers/{box}/roll", json.object().put("sailing", later).finish())
  }

  correct_too_late(api, later, shipments[0])
  correct(api, boxes[2], shipments[0])

  // The charges are really on the disk, and add up to the containers' costs.
  _ = exec.stop(server, :kill, 0s)
  timed("restarting", () => server = start())
  if total_charged(api) != cost * containers_per_sailing { panic("the charges don't add up") }

  if exec.stop(server, :term, 10s) is not :exited(0) { panic("the server didn't stop cleanly") }
}
