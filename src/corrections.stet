// The routes for correcting a shipment at the warehouse, and for reading what was corrected.
import json { Json }
import server/http { Created, Reply, Request, Response, SignedIn }
import server/verbs { Verbs }
import ./access { Agent }
import ./cargo { Amount }
import ./correction { Correction, Goods, Kind }
import ./paging { Page, Wanted }
import ./refusal { conflict_listing }
import ./segregation { GoodsClass }
import ./shipments
import ./short_text { ShortText }
import ./state { database, State, TooLateToUnload }

pub fn add_routes(edit router: http.Router<Text>) {
  router.write("POST /shipments/:id/measure", measure)
  router.read("GET /shipments/:id/corrections", list)

  // This takes about a second for each 100 full containers that it unloads, and nothing limits how
  // many a shipment is split across.
  router.with(
    http.Options { cpu: 60s },
    group => group.write("POST /shipments/:id/reclassify", reclassify),
  )
}

data CorrectionView {
  id: Text,
  shipment: Text,
  kind: Kind,
  container: Text?,
  was: Goods,
  now: Goods,
  unloaded: List<Text>,
  note: Text,
  by: Text,
  at: Moment,
}

CorrectionView is Json { writes_null = true }

fn view(id: Str, correction: Correction) -> CorrectionView {
  Correction { shipment, kind, container, was, now, unloaded, note, by, at } = correction
  CorrectionView { id, shipment, kind, container, was, now, unloaded, note, by, at }
}

fn reply_with(state: State, id: Str) -> Response {
  Created(view(id, state.corrections.get(id) else panic("it has just been recorded"))).respond()
}

data Measurement is Json { container: Text?, was: Amount, cargo: Amount, note: ShortText }

fn measure(agent: Agent, request: Request, id: Str, body: Measurement) -> Response {
  database.write(request, agent.caller, (state, tx) => {
    recorded = state.measure(edit tx, id, body.container, body.was, body.cargo, body.note)
    reply_with(state, recorded)
  })
}

data NewClass is Json { class: GoodsClass, note: ShortText }

fn too_late_to_unload(containers: List<Text>) -> Response {
  message: Literal = "that class clashes with other goods in these containers, and it's too late to unload them, so record the departure or have the sailing rescheduled, and then try again"
  conflict_listing(message, "incompatible", "containers", containers)
}

fn reclassify(agent: Agent, request: Request, id: Str, body: NewClass) -> Response {
  database.write(request, agent.caller, (state, tx) => {
    recorded = state.reclassify(
      edit tx,
      id,
      body.class,
      body.note,
    ) catch TooLateToUnload { containers } {
      return too_late_to_unload(containers)
    }

    reply_with(state, recorded)
  })
}

fn list(caller: SignedIn<Text>, request: Request, id: Str, wanted: Wanted) -> Page<CorrectionView> {
  database.read(request, state => page_for(state, caller, id, wanted))
}

fn page_for(state: State, caller: SignedIn<Text>, id: Str, wanted: Wanted) -> Page<CorrectionView> {
  claim if succeeds and caller.role == access.Role.customer.rank {
    every item in result.items { state.shipments.row(item.shipment)?.customer == caller.id }
  }

  _ = shipments.find(state, caller, id)
  rows = state.corrections.all_with_key(it => it.shipment, id)
  paging.reply(rows.page(wanted.from, wanted.limit, (key, row) => view(key, row)))
}
