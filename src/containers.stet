// The routes for containers. Managers enter their limits and prices, and agents pack them.
import error
import json { Json }
import server/http { Created, Reply, Request, Response }
import server/verbs { Verbs }
import ./access { Agent, Manager }
import ./cargo { Amount, Cargo, CubicMeters, Kilograms }
import ./container { Container, Lot }
import ./paging { Page, Wanted }
import ./pricing { Money, Price }
import ./short_text { ShortText }
import ./state { database, Stamp, State }

pub fn add_routes(edit router: http.Router<Text>) {
  router.write("POST /containers", create)
  router.read("GET /containers/:id", show)
  router.read("GET /sailings/:id/containers", list)
  router.write("PUT /containers/:id/label", set_label)
  router.write("PUT /containers/:id/limits", set_limits)
  router.write("PUT /containers/:id/price", set_price)
  router.write("POST /containers/:id/load", load)
  router.write("POST /containers/:id/unload", unload)
  router.write("POST /containers/:id/move", move)
  router.write("POST /containers/:id/roll", roll)
  router.write("POST /containers/:id/issue", issue)
}

data Loaded is Json { weight_kg: Kilograms, volume_m3: CubicMeters }

data LotView is Json {
  shipment: Text,
  class: Text,
  cargo: Cargo,
  chargeable_kg: Kilograms,
  share: Money,
}

data ContainerView is Json {
  id: Text,
  label: Text,
  sailing: Text,
  limits: Amount,
  loaded: Loaded,
  price: Price,
  is_issued: Bool,
  lots: List<LotView>,
}

fn view(id: Str, container: Container) -> ContainerView {
  lots = container.shares().map(share => {
    Lot { class, cargo } = container.lots[share.shipment]
    LotView {
      shipment: share.shipment,
      class,
      cargo,
      chargeable_kg: share.chargeable_kg,
      share: share.amount,
    }
  })

  ContainerView {
    id,
    label: container.label,
    sailing: container.sailing,
    limits: container.limits,
    loaded: Loaded { weight_kg: container.weight(), volume_m3: container.volume() },
    price: container.price,
    is_issued: container.is_issued,
    lots,
  }
}

fn reply_with(state: State, id: Str) -> Response {
  http.json_of(200, view(id, state.container(id)))
}

fn show(_: Agent, request: Request, id: Str) -> ContainerView {
  database.read(request, state => view(id, state.container(id)))
}

fn list(_: Agent, request: Request, id: Str, wanted: Wanted) -> Page<ContainerView> {
  database.read(request, state => {
    if not state.sailings.has(id) { fail error.not_found() }
    rows = state.containers.all_with_key(it => it.sailing, id)
    paging.reply(rows.page(wanted.from, wanted.limit, (key, container) => view(key, container)))
  })
}

data NewContainer is Json { sailing: Text, label: ShortText, limits: Amount, price: Price }

fn create(caller: Manager, request: Request, new: NewContainer) -> Response {
  database.write(request, caller, (state, tx) => {
    id = state.add_container(edit tx, Container(new.label, new.sailing, new.limits, new.price))
    Created(view(id, state.container(id))).respond()
  })
}

data NewLabel is Json { label: ShortText }

fn set_label(caller: Manager, request: Request, id: Str, new: NewLabel) -> Response {
  database.write(request, caller, (state, _) => {
    state.set_label(id, new.label)
    reply_with(state, id)
  })
}

fn set_limits(caller: Manager, request: Request, id: Str, limits: Amount) -> Response {
  database.write(request, caller, (state, _) => {
    state.set_limits(id, limits)
    reply_with(state, id)
  })
}

fn set_price(caller: Manager, request: Request, id: Str, price: Price) -> Response {
  database.write(request, caller, (state, tx) => {
    state.set_price(Stamp(edit tx), id, price)
    reply_with(state, id)
  })
}

// Giving `cargo` splits the shipment. Without it, all that's there is meant.
data Handling is Json { shipment: Text, cargo: Amount? }

fn load(agent: Agent, request: Request, id: Str, body: Handling) -> Response {
  database.write(request, agent.caller, (state, tx) => {
    state.load(Stamp(edit tx), id, body.shipment, body.cargo?.cargo())
    reply_with(state, id)
  })
}

fn unload(agent: Agent, request: Request, id: Str, body: Handling) -> Response {
  database.write(request, agent.caller, (state, tx) => {
    _ = state.unload(Stamp(edit tx), id, body.shipment, body.cargo?.cargo())
    reply_with(state, id)
  })
}

data Move is Json { shipment: Text, to: Text, cargo: Amount? }
data Moved is Json { from: ContainerView, to: ContainerView }

fn move(agent: Agent, request: Request, id: Str, body: Move) -> Response {
  database.write(request, agent.caller, (state, tx) => {
    state.move(Stamp(edit tx), id, body.to, body.shipment, body.cargo?.cargo())
    (from, to) = (view(id, state.container(id)), view(body.to, state.container(body.to)))
    http.json_of(200, Moved { from, to })
  })
}

data Roll is Json { sailing: Text }

fn roll(agent: Agent, request: Request, id: Str, body: Roll) -> Response {
  database.write(request, agent.caller, (state, tx) => {
    state.roll(tx, id, body.sailing)
    reply_with(state, id)
  })
}

fn issue(agent: Agent, request: Request, id: Str) -> Response {
  database.write(request, agent.caller, (state, tx) => {
    state.issue(Stamp(edit tx), id)
    reply_with(state, id)
  })
}
