// An engineer approves one of an order's options. The approval is then a record that never changes,
// though it can be withdrawn.
import error
import json { Json }
import sql { Row }
import server/db { Page, Tx }
import server/http { Created, SignedIn }
import server/owned
import server/row_ids { Id }
import server/verbs { Verbs }
import ./access { Approvals, Engineer }
import ./inputs { Duty, Hundredths }
import ./options { Basis, Combination, Numbers, Selection }
import ./orders
import ./sizing { Figures }

pub fn add_routes(edit router: http.Router<Text>) {
  router.query("GET /orders/:id/approval", show_in_force)
  router.change("POST /orders/:id/approval", approve)
  router.change("DELETE /orders/:id/approval", withdraw)
  router.query("GET /orders/:id/approvals", list_history)
}

// What was approved.
data Grounds is Json, Row {
  order_id: Int,
  order_revision: Int,
  coefficients_revision: Int,
  motor_number: Text,
  motor_revision: Int,
  gearbox_number: Text,
  gearbox_revision: Int,
  brake_number: Text,
  brake_revision: Int,
  duty: Duty,
  price: Hundredths,
  figures: Figures,
}

data Approval is Json, Row {
  id: Id<Approvals>,
  grounds: Grounds,
  approved_by: Int,
  approved_at: Moment,
  withdrawn_by: Int?,
  withdrawn_at: Moment?,
}

Approval is row_ids.Searchable { skip grounds }

fn in_force(edit tx: Tx, order_id: Int) -> Approval? {
  tx.one<Approval>(
    "select * from {access.approvals()} where order_id = {order_id} and withdrawn_at is null"
  )
}

fn show_in_force(_: SignedIn<Text>, edit tx: Tx, id: Int) -> Approval {
  error.found(in_force(edit tx, id))
}

fn list_history(
  _: SignedIn<Text>,
  edit tx: Tx,
  id: Int,
  paging: owned.Wanted<100>,
) -> Page<Approval> {
  _ = orders.get(edit tx, id)
  tx.page<Approval>(access.approvals().where("order_id = {id}"), "id", paging.page())
}

// The engineer sends back the selection that they saw. The verdict is reached again here, in the
// transaction that saves it.
fn approve(engineer: Engineer, edit tx: Tx, id: Int, seen: Selection) -> Created<Approval> {
  order = orders.get_open(edit tx, id)
  if orders.is_approved(edit tx, id) {
    fail error.conflict("The order is approved already.", code: "order_approved")
  }

  basis = options.basis_of(edit tx, order)
  numbers = Numbers {
    motor: seen.motor.number,
    gearbox: seen.gearbox.number,
    brake: seen.brake.number,
  }

  grounds = grounds_for(id, basis, options.combination_of(edit tx, numbers), seen)
  tx.insert(access.approvals_for(engineer), NewApproval { grounds, approved_by: engineer.account })
  Created(in_force(edit tx, id) else panic("the approval was just written"))
}

data NewApproval is Row { grounds: Grounds, approved_by: Int }

// Fails with 409 unless the combination passes, and is just as the engineer saw it.
fn grounds_for(order_id: Int, basis: Basis, chosen: Combination, seen: Selection) -> Grounds {
  spec is_as_seen = seen.order_revision == basis.order_revision
    and seen.coefficients_revision == basis.coefficients_revision
    and (seen.motor.number, seen.motor.revision) == (chosen.motor.number, chosen.motor.revision)
    and (seen.gearbox.number, seen.gearbox.revision)
      == (chosen.gearbox.number, chosen.gearbox.revision)
    and (seen.brake.number, seen.brake.revision) == (chosen.brake.number, chosen.brake.revision)
  claim succeeds
    == (is_as_seen
      and basis.demand.passes(chosen.motor.rating, chosen.gearbox.rating, chosen.brake.rating))
  claim if succeeds {
    result.duty == basis.demand.duty
      and result.figures
        == basis.demand.figures(chosen.motor.rating, chosen.gearbox.rating, chosen.brake.rating)
  }

  claim if succeeds {
    (result.order_revision, result.coefficients_revision)
        == (basis.order_revision, basis.coefficients_revision)
      and (result.motor_number, result.motor_revision)
        == (chosen.motor.number, chosen.motor.revision)
      and (result.gearbox_number, result.gearbox_revision)
        == (chosen.gearbox.number, chosen.gearbox.revision)
      and (result.brake_number, result.brake_revision)
        == (chosen.brake.number, chosen.brake.revision)
  }

  verdict = basis.verdict_on(chosen)
  if verdict.selection != seen {
    fail error.conflict(
      "The order, the coefficients or a part has been revised since.",
      code: "stale_selection",
    )
  }

  if verdict.faults.first() is some(fault) {
    fail error.conflict("The combination fails, with {fault}.", code: "combination_fails")
  }

  Grounds {
    order_id,
    order_revision: seen.order_revision,
    coefficients_revision: seen.coefficients_revision,
    motor_number: seen.motor.number,
    motor_revision: seen.motor.revision,
    gearbox_number: seen.gearbox.number,
    gearbox_revision: seen.gearbox.revision,
    brake_number: seen.brake.number,
    brake_revision: seen.brake.revision,
    duty: basis.demand.duty,
    price: verdict.price,
    figures: verdict.figures,
  }
}

fn withdraw(engineer: Engineer, edit tx: Tx, id: Int) {
  _ = orders.get_open(edit tx, id)
  tx.must_change("""
    update {access.approvals_for(engineer)} set withdrawn_by = {engineer.account}, withdrawn_at = now()
    where order_id = {id} and withdrawn_at is null
    """)
}
