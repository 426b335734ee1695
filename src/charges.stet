// The routes that list charges and their adjustments, oldest first.
import error
import json { Json }
import server/http { Request, SignedIn }
import server/verbs { Verbs }
import ./access { Agent, Whose }
import ./cargo { Kilograms }
import ./charge { Charge, Kind, Reason }
import ./paging { Page, Wanted }
import ./pricing { Money }
import ./state { database, State }

pub fn add_routes(edit router: http.Router<Text>) {
  router.read("GET /charges", list_for_customer)
  router.read("GET /containers/:id/charges", list_for_container)
}

data ChargeView is Json {
  id: Text,
  customer: Text,
  shipment: Text,
  container: Text,
  kind: Kind,
  reason: Reason,
  amount: Money,
  total: Money,
  chargeable_kg: Kilograms,
  issued_at: Moment,
}

fn view(id: Str, line: Charge) -> ChargeView {
  Charge { customer, shipment, container, kind, reason, amount, total, chargeable_kg, issued_at } =
    line
  ChargeView {
    id,
    customer,
    shipment,
    container,
    kind,
    reason,
    amount,
    total,
    chargeable_kg,
    issued_at,
  }
}

fn list_for_customer(
  caller: SignedIn<Text>,
  request: Request,
  wanted: Wanted,
  whose: Whose,
) -> Page<ChargeView> {
  customer = access.customer_to_list(caller, whose)
  database.read(request, state => page_for(state, customer, wanted))
}

fn page_for(state: State, customer: Str, wanted: Wanted) -> Page<ChargeView> {
  claim every item in result.items {
    state.charges.row(item.id) is some(line)
      and line.customer == customer
      and (item.container, item.shipment) == (line.container, line.shipment)
      and (item.amount, item.total) == (line.amount, line.total)
  }

  rows = state.charges.all_with_key(it => it.customer, customer)
  paging.reply(rows.page(wanted.from, wanted.limit, (id, line) => view(id, line)))
}

fn list_for_container(_: Agent, request: Request, id: Str, wanted: Wanted) -> Page<ChargeView> {
  database.read(request, state => {
    if not state.containers.has(id) { fail error.not_found() }
    rows = state.charges.all_with_key(it => it.container, id)
    paging.reply(rows.page(wanted.from, wanted.limit, (key, line) => view(key, line)))
  })
}
