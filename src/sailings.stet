// The routes for the schedule of sailings.
import error
import json { Json }
import server/http { Created, Reply, Request, Response, SignedIn }
import server/verbs { Verbs }
import ./access { Agent, Manager }
import ./paging { Page, Wanted }
import ./sailing { departed, PortCode, Sailing, Time }
import ./short_text { ShortText }
import ./state { database, Stamp }

pub fn add_routes(edit router: http.Router<Text>) {
  router.read("GET /sailings", list)
  router.read("GET /sailings/:id", show)
  router.write("POST /sailings", create)
  router.write("PUT /sailings/:id/schedule", reschedule)

  // The largest departure takes over half of the second that a change usually gets.
  router.with(http.Options { cpu: 10s }, group => group.write("POST /sailings/:id/depart", depart))
}

data SailingView is Json {
  id: Text,
  vessel: Text,
  origin: Text,
  destination: Text,
  cutoff_at: Moment,
  departs_at: Moment,
  has_departed: Bool,
}

fn view(id: Str, sailing: Sailing) -> SailingView {
  Sailing { vessel, origin, destination, cutoff_at, departs_at, has_departed } = sailing
  SailingView { id, vessel, origin, destination, cutoff_at, departs_at, has_departed }
}

// The last to depart comes first, so that past sailings don't bury the coming ones.
fn list(_: SignedIn<Text>, request: Request, wanted: Wanted) -> Page<SailingView> {
  database.read(request, state => {
    rows = state.sailings.all_by(it => it.departure).reversed()
    paging.reply(rows.page(wanted.from, wanted.limit, (id, sailing) => view(id, sailing)))
  })
}

fn show(_: SignedIn<Text>, request: Request, id: Str) -> SailingView {
  database.read(request, state => view(id, state.sailing(id)))
}

data NewSailing is Json {
  vessel: ShortText,
  origin: PortCode,
  destination: PortCode,
  cutoff_at: Time,
  departs_at: Time,
}

fn create(caller: Manager, request: Request, new: NewSailing) -> Response {
  NewSailing { vessel, origin, destination, cutoff_at, departs_at } = new
  error.check(origin != destination, "the origin and the destination must differ", "same_port")
  check_times(cutoff_at, departs_at)

  database.write(request, caller, (state, tx) => {
    id = tx.new_id()
    sailing = Sailing { vessel, origin, destination, cutoff_at, departs_at }
    state.check_voyage(id, sailing)
    state.sailings.insert(id, sailing)
    Created(view(id, sailing)).respond()
  })
}

data Schedule is Json { cutoff_at: Time, departs_at: Time }

fn reschedule(caller: Manager, request: Request, id: Str, schedule: Schedule) -> Response {
  Schedule { cutoff_at, departs_at } = schedule
  check_times(cutoff_at, departs_at)

  database.write(request, caller, (state, _) => {
    sailing = state.sailing(id)

    // Unlike a load, this works once `departs_at` has passed, since the ship may be delayed.
    if sailing.has_departed { fail departed() }

    rescheduled = Sailing { ..sailing, cutoff_at, departs_at }
    if departs_at != sailing.departs_at { state.check_voyage(id, rescheduled) }
    state.sailings.put(id, rescheduled)
    http.json_of(200, view(id, state.sailing(id)))
  })
}

fn check_times(cutoff_at: Moment, departs_at: Moment) {
  error.check(cutoff_at <= departs_at, "the cutoff can't be after the departure", "late_cutoff")
}

fn depart(agent: Agent, request: Request, id: Str) -> Response {
  database.write(request, agent.caller, (state, tx) => {
    state.depart(Stamp(edit tx), id)
    http.json_of(200, view(id, state.sailing(id)))
  })
}
