// Seven accounts repeat a cancellation under new idempotency keys as fast as they can, while Ann
// books once a second. slow/run.sh runs this, with the settings that test/run.stet gets.
import exec
import json { Json }
import settings
import tasks
import web
import ../test/support/built_server { admin_name, admin_password }

const stranger_count = 7
const seconds = 90

data Login is Json { name: Text, password: Text = admin_password }
data Session is Json { id: Text, token: Text }
data Row is Json { id: Text }

fn start() -> exec.Child {
  built_server.start([exec.EnvVar { name: "STET_MEMORY", value: "256M" }])
}

data Member { id: Text, api: web.Client }

// `path` is /join or /login.
fn enter(path: Url, name: Str) -> Member {
  url = settings.url("URL") else panic("URL isn't set")
  var api = web.Client { site: web.site(url) }
  session = api.post_json<Session>(path, json.encode(Login { name }))
  api.auth = web.bearer_from_secret(session.token, url)
  Member { id: session.id, api }
}

// Sends a request under a new key, and returns the id in its reply. Fails unless that's a 2xx.
fn Member.call(self, method: Str, path: Url, body: Str) -> Text {
  key = "{Random.below(1 << 60)}"
  request = web.Request {
    method,
    headers: [("idempotency-key", key)],
    body: :bytes("application/json", body.bytes),
  }

  @api.request(path, request).parse_json<Row>().id
}

fn Member.book(self, sailing: Str, description: Str) -> Text {
  cargo = json.object().put("weight_kg", 1).put("volume_m3", 1)
  body = json.object().put("sailing", sailing).put("description", description).put("class", "tea")
  @call("POST", "/shipments", body.object("cargo", cargo).finish())
}

fn Member.limit_bookings(self, member: Member, limit: Int) {
  body = json.object().put("booking_limit", limit).finish()
  _ = @call("PUT", "/members/{member.id}/booking_limit", body)
}

// Returns the id of its sailing.
fn open_desk(boss: Member) -> Text {
  table = `{"classes":["tea"],"incompatible":[]}`
  _ = boss.api.request("/segregation", web.Request {
    method: "PUT",
    body: :bytes("application/json", table.bytes),
  })

  at = "2200-01-01T00:00:00Z"
  body = json.object().put("vessel", "Aurora").put("origin", "CNSHA").put("destination", "NLRTM")
  boss.call("POST", "/sailings", body.put("cutoff_at", at).put("departs_at", at).finish())
}

// Returns how many times it canceled.
fn flood(boss: Member, sailing: Str, name: Str) -> Int {
  stranger = enter("/join", name)
  shipment = stranger.book(sailing, "\u{1}".repeat(200))
  boss.limit_bookings(stranger, 0)

  began = Clock.monotonic()
  var count = 0
  while Clock.monotonic() - began < 1s * seconds {
    if stranger.call("POST", "/shipments/{shipment}/cancel", "") != shipment {
      panic("a cancellation didn't return its shipment")
    }

    count += 1
  }

  count
}

fn main() {
  var server = start()
  (boss, ann) = (enter("/login", admin_name), enter("/join", "ann"))
  sailing = open_desk(boss)
  boss.limit_bookings(ann, seconds + 1)

  counts = tasks.map_index(1 + stranger_count, number => {
    if number > 0 { return flood(boss, sailing, "stranger{number}") }
    for _ in 0..seconds {
      _ = ann.book(sailing, "tea")
      _ = tasks.sleep(1s)
    }

    0
  })

  Console.print("{counts.sum().with_commas()} cancellations")
  _ = enter("/join", "bob")
  _ = exec.stop(server, :kill, 0s)
  server = start()
  _ = enter("/join", "cy")
  _ = ann.book(sailing, "tea")
  if exec.stop(server, :term, 10s) is not :exited(0) { panic("the server didn't stop cleanly") }
}
