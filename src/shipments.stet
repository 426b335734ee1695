// The routes for booking cargo and following it.
part shipment_privacy

import error
import json { Json }
import server/http { Created, Reply, Request, Response, SignedIn }
import server/verbs { Verbs }
import ./access { Agent }
import ./cargo { Amount, Cargo }
import ./paging { Page, Wanted }
import ./pricing { Money }
import ./segregation { GoodsClass }
import ./shipment { Shipment }
import ./short_text { ShortText }
import ./state { check_listed, database, State }

pub fn add_routes(edit router: http.Router<Text>) {
  router.write("POST /shipments", create)
  router.read("GET /shipments", list)
  router.read("GET /shipments/:id", show)
  router.write("POST /shipments/:id/cancel", cancel)
  router.read("GET /sailings/:id/waiting", list_waiting)
}

// What one container holds of a shipment. `charged` is null until its charges are issued.
data PartView { container: Text, sailing: Text, cargo: Cargo, charged: Money? }
PartView is Json { writes_null = true }

data ShipmentView is Json {
  id: Text,
  customer: Text,
  sailing: Text,
  description: Text,
  class: Text,
  booked_class: Text,
  booked_at: Moment,
  is_canceled: Bool,
  booked: Cargo,
  actual: Cargo,
  waiting: Cargo,
  parts: List<PartView>,
}

fn parts_of(state: State, id: Str) -> List<PartView> {
  holders(state, id).map(container => part_in(state, container, id))
}

// The ids of the containers that hold some of that shipment, in order.
fn holders(state: State, id: Str) -> List<Text> {
  claim every container: Text {
    result.has(container) == (state.containers.row(container)?.lots.has(id) == true)
  }

  claim every j in 0..result.size {
    every i in 0..j { result[i] < result[j] }
  }

  state.containers.all_with_key(it => it.shipment, id).keys()
}

fn part_in(state: State, container: Str, id: Str) -> PartView {
  (sailing, cargo) = state.containers.read(container, box => (box.sailing, box.cargo_of(id)))
    else panic("the index lists the containers that hold it")
  PartView { container, sailing, cargo, charged: state.billed.get((container, id)) }
}

fn view(state: State, id: Str, shipment: Shipment) -> ShipmentView {
  ShipmentView {
    id,
    customer: shipment.customer,
    sailing: shipment.sailing,
    description: shipment.description,
    class: shipment.class,
    booked_class: shipment.booked_class,
    booked_at: shipment.booked_at,
    is_canceled: shipment.is_canceled,
    booked: shipment.booked,
    actual: shipment.actual,
    waiting: shipment.waiting,
    parts: parts_of(state, id),
  }
}

// Another customer's shipment gets 404, as if it didn't exist.
pub fn find(state: State, caller: SignedIn<Text>, id: Str) -> Shipment {
  claim succeeds
    == (state.shipments.row(id) is some(row) and (row.customer == caller.id or caller.role >= 1))

  shipment = error.found(state.shipments.get(id))
  if not access.may_act_for(caller, shipment.customer) { fail error.not_found() }
  shipment
}

data Booking is Json { sailing: Text, description: ShortText, class: GoodsClass, cargo: Amount }

fn create(caller: SignedIn<Text>, request: Request, booking: Booking) -> Response {
  database.write(request, caller, (state, tx) => {
    sailing = state.sailing(booking.sailing)
    if not sailing.takes_bookings(tx.now) {
      fail error.conflict("bookings for this sailing have closed", "past_cutoff")
    }

    check_listed(state.segregation, booking.class)
    if state.shipments.count_by(it => it.customer, tx.user_id) >= state.booking_limit(tx.user_id) {
      fail error.conflict("you have booked too many shipments", "too_many_shipments")
    }

    shipment = Shipment {
      customer: tx.user_id,
      sailing: booking.sailing,
      booked_departure: sailing.departs_at,
      description: booking.description,
      booked_class: booking.class,
      class: booking.class,
      booked: booking.cargo.cargo(),
      actual: booking.cargo.cargo(),
      waiting: booking.cargo.cargo(),
      booked_at: tx.now,
    }

    id = tx.new_id()
    state.shipments.insert(id, shipment)
    Created(view(state, id, shipment)).respond()
  })
}

fn list(
  caller: SignedIn<Text>,
  request: Request,
  wanted: Wanted,
  whose: access.Whose,
) -> Page<ShipmentView> {
  customer = access.customer_to_list(caller, whose)
  database.read(request, state => page_for(state, customer, wanted))
}

fn page_for(state: State, customer: Str, wanted: Wanted) -> Page<ShipmentView> {
  claim every item in result.items { state.shipments.row(item.id)?.customer == customer }

  rows = state.shipments.all_with_key(it => it.customer, customer)
  paging.reply(rows.page(wanted.from, wanted.limit, (id, row) => page_item(state, id, row)))
}

// This is never none. It's optional so that the proof above needn't show that `view` returns.
fn page_item(state: State, id: Str, shipment: Shipment) -> ShipmentView? {
  view(state, id, shipment)
}

fn show(caller: SignedIn<Text>, request: Request, id: Str) -> ShipmentView {
  database.read(request, state => look_up(state, caller, id))
}

fn look_up(state: State, caller: SignedIn<Text>, id: Str) -> ShipmentView {
  view(state, id, find(state, caller, id))
}

fn cancel(caller: SignedIn<Text>, request: Request, id: Str) -> Response {
  database.write(request, caller, (state, tx) => {
    var shipment = find(state, caller, id)
    if shipment.waiting != shipment.actual {
      fail error.conflict("some of this shipment is in a container", "already_packed")
    }

    // Saving this again would keep its reply for a day under each new idempotency key, and nothing
    // limits how often a customer cancels.
    if shipment.is_canceled { tx.rollback() }

    shipment.is_canceled = true
    state.shipments.put(id, shipment)
    http.json_of(200, view(state, id, shipment))
  })
}

// The shipments that were booked on this sailing and still have cargo to pack. Once it has left,
// those are the ones that missed it.
fn list_waiting(_: Agent, request: Request, id: Str, wanted: Wanted) -> Page<ShipmentView> {
  database.read(request, state => {
    if not state.sailings.has(id) { fail error.not_found() }
    rows = state.shipments.all_with_key(it => it.waiting_for, id)
    paging.reply(
      rows.page(wanted.from, wanted.limit, (key, shipment) => view(state, key, shipment))
    )
  })
}
