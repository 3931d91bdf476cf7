// Sales staff enter orders. Each is for one escalator.
import error
import json { Json }
import sql { Row }
import server/db { Page, Tx }
import server/http { Created, SignedIn }
import server/owned
import server/row_ids { Id }
import server/verbs { Verbs }
import ./access { Orders, Sales }
import ./approvals
import ./coefficients
import ./inputs { Duty }
import ./parts

pub fn add_routes(edit router: http.Router<Text>) {
  router.read("GET /orders", list_orders)
  router.change("POST /orders", add_order)
  router.query("GET /orders/:id", show_order)
  router.change("PUT /orders/:id/duty", change_duty)
  router.change("POST /orders/:id/cancel", cancel)
  router.change("POST /orders/:id/complete", complete)
}

// An order is open for as long as it still needs its parts, even once it's approved.
pub type Status = open | completed | canceled
pub Status is Row

pub data Order is Json, Row {
  id: Id<Orders>,
  reference: Text,
  status: Status,
  revision: Int,  // It goes up whenever the duty changes.
  duty: Duty,
  made_by: Int,
  made_at: Moment,
}

pub fn get(edit tx: Tx, id: Int) -> Order { error.found(tx.find<Order>(access.orders(), id)) }

pub fn get_open(edit tx: Tx, id: Int) -> Order {
  order = get(edit tx, id)
  if order.status is not :open {
    fail error.conflict("The order is {order.status}.", code: "order_closed")
  }

  order
}

data Filter is http.Query { status: Status? = none, reference: Text? = none }

fn list_orders(_: SignedIn<Text>, filter: Filter, paging: owned.Wanted<100>) -> Page<Order> {
  var rows = access.orders()
  if filter.status is some(status) { rows = rows.where("status = {status}") }
  if filter.reference is some(reference) { rows = rows.where("reference = {reference}") }
  db.page<Order>(rows, "id", paging.page())
}

fn show_order(_: SignedIn<Text>, edit tx: Tx, id: Int) -> Order { get(edit tx, id) }

type Reference = Text where 1 <= it.char_count() <= 100

data NewOrder is Json { reference: Reference, duty: Duty }

fn add_order(sales: Sales, edit tx: Tx, new: NewOrder) -> Created<Order> {
  duty = new.duty
  added = tx.execute_one<Order>("""
    insert into {access.orders_for(sales)} (reference, height_m, width_m, speed_m_s, traffic, made_by)
    values ({new.reference}, {duty.height_m}, {duty.width_m}, {duty.speed_m_s}, {duty.traffic}, {sales.account})
    on conflict (reference) do nothing returning *
    """)
    else fail error.conflict("Another order has that reference.", code: "reference_taken")
  Created(added)
}

fn change_duty(sales: Sales, edit tx: Tx, id: Int, duty: Duty) -> Order {
  order = get_open(edit tx, id)
  if duty == order.duty { return order }
  if approvals.is_approved(edit tx, id) {
    fail error.conflict("An engineer has to withdraw the approval first.", code: "order_approved")
  }

  changed = Order { ..copy order, duty, revision: order.revision + 1 }
  tx.save(access.orders_for(sales), order, changed)
  changed
}

fn cancel(sales: Sales, edit tx: Tx, id: Int) -> Order {
  close(sales, edit tx, get_open(edit tx, id), :canceled)
}

fn complete(sales: Sales, edit tx: Tx, id: Int) -> Order {
  // Unless a read fails, an open order is only refused if it has no approval or its parts fail.
  // main.stet has the other half.
  claim if fails {
    get_open failed
      or approvals.in_force failed
      or coefficients.in_force failed
      or parts.find failed
      or approvals.in_force returned none
      or (last get_open(_, _) returned order and approvals.was_judged(order, false))
  }

  order = get_open(edit tx, id)
  verdict = approvals.verdict_now(edit tx, order)
    else fail error.conflict("An engineer has to approve a selection first.", code: "not_approved")
  if verdict.faults.first() is some(first) {
    var named: error.Sentence = "{first}"
    for fault in verdict.faults[1..] { named = "{named}, {fault}" }
    fail error.conflict("The approved parts now fail, with {named}.", code: "approval_fails")
  }

  // If a revision is saved before this is, the whole transaction runs again and judges by it.
  // Being serializable doesn't see to that, but approval_is_up_to_date does (database.stet).
  close(sales, edit tx, order, :completed)
}

fn close(sales: Sales, edit tx: Tx, order: Order, status: Status) -> Order {
  closed = Order { ..copy order, status }
  tx.save(access.orders_for(sales), order, closed)
  closed
}
