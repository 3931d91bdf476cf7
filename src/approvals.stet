// An engineer approves one of an order's options. The approval is then a record that never changes,
// though it can be withdrawn or replaced.
import error
import json { Json }
import sql { Row }
import server/db { Page, Tx }
import server/http { Created, SignedIn }
import server/owned
import server/row_ids { Id }
import server/verbs { Verbs }
import ./access { Approvals, Engineer }
import ./coefficients
import ./inputs { Duty, Hundredths }
import ./options { Basis, Combination, Numbers, Selection, Verdict }
import ./orders { Order }
import ./parts { Part }
import ./sizing { Demand, Figures }
import ./staleness { Seen }

pub fn add_routes(edit router: http.Router<Text>) {
  router.query("GET /orders/:id/approval", show_in_force)
  router.change("POST /orders/:id/approval", approve)
  router.change("DELETE /orders/:id/approval", withdraw_approval)
  router.change("POST /orders/:id/approval/replacement", replace_approval)
  router.query("GET /orders/:id/approvals", list_history)
}

// What was approved.
data Grounds is Json, Row {
  order_id: Int,
  order_revision: Int,
  coefficients_revision: Int,
  motor_number: Text,
  motor_revision: Int,
  gearbox_number: Text,
  gearbox_revision: Int,
  brake_number: Text,
  brake_revision: Int,
  duty: Duty,
  price: Hundredths,
  figures: Figures,
}

data Approval is Json, Row {
  id: Id<Approvals>,
  grounds: Grounds,
  approved_by: Int,
  approved_at: Moment,
  withdrawn_by: Int?,
  withdrawn_at: Moment?,
}

Approval is row_ids.Searchable { skip grounds }

// An approval is in force until it's withdrawn. The database lets an order have only one of those.
pub fn all_in_force() -> sql.Rows<Approvals> { access.approvals().where("withdrawn_at is null") }

fn in_force(edit tx: Tx, order_id: Int) -> Approval? {
  tx.one<Approval>("select * from {all_in_force()} where order_id = {order_id}")
}

pub fn is_approved(edit tx: Tx, order_id: Int) -> Bool { in_force(edit tx, order_id) is not none }

fn show_in_force(_: SignedIn<Text>, edit tx: Tx, id: Int) -> Approval {
  error.found(in_force(edit tx, id))
}

fn list_history(
  _: SignedIn<Text>,
  edit tx: Tx,
  id: Int,
  paging: owned.Wanted<100>,
) -> Page<Approval> {
  _ = orders.get(edit tx, id)
  tx.page<Approval>(access.approvals().where("order_id = {id}"), "id", paging.page())
}

// The engineer sends back the selection that they saw. The verdict is reached again here, in the
// transaction that saves it.
fn approve(engineer: Engineer, edit tx: Tx, id: Int, selection: Selection) -> Created<Approval> {
  // What's saved is the selection that was seen, judged by what this transaction read.
  claim before save(_, _, saved) {
    last orders.get_open(_, asked) returned order
      and asked == id
      and last coefficients.in_force(_) returned current
      and last options.combination_of(_, _) returned chosen
      and selection.names(Basis.of(order, current), chosen)
      and saved.order_id == id
      and saved.records_a_pass(Basis.of(order, current), chosen)
  }

  claim if succeeds { save returned _ }

  order = orders.get_open(edit tx, id)
  if selection.order_id != id {
    fail error.conflict("That selection is for another order.", code: "wrong_order")
  }

  if is_approved(edit tx, id) {
    fail error.conflict("The order is approved already.", code: "order_approved")
  }

  basis = options.basis_of(edit tx, order)
  numbers = Numbers {
    motor: selection.motor.number,
    gearbox: selection.gearbox.number,
    brake: selection.brake.number,
  }

  save(engineer, edit tx, grounds_for(basis, options.combination_of(edit tx, numbers), selection))
  Created(in_force(edit tx, id) else panic("the approval was just written"))
}

data NewApproval is Row { grounds: Grounds, approved_by: Int }

fn save(engineer: Engineer, edit tx: Tx, grounds: Grounds) {
  tx.insert(access.approvals_for(engineer), NewApproval { grounds, approved_by: engineer.account })
}

// Whether the combination passes, and these are its revisions, price and figures.
spec fn Grounds.records_a_pass(self, basis: Basis, chosen: Combination) -> Bool {
  Combination { motor, gearbox, brake } = chosen
  basis.demand.passes(motor.rating, gearbox.rating, brake.rating)
    and (@order_id, @order_revision, @duty)
      == (basis.order_id, basis.order_revision, basis.demand.duty)
    and @coefficients_revision == basis.coefficients_revision
    and (@motor_number, @motor_revision) == (motor.number, motor.revision)
    and (@gearbox_number, @gearbox_revision) == (gearbox.number, gearbox.revision)
    and (@brake_number, @brake_revision) == (brake.number, brake.revision)
    and @price == motor.price + gearbox.price + brake.price
    and @figures == basis.demand.figures(motor.rating, gearbox.rating, brake.rating)
}

// Fails with 409 unless the combination passes, and is just as the engineer saw it.
fn grounds_for(basis: Basis, chosen: Combination, selection: Selection) -> Grounds {
  claim succeeds
    == (selection.names(basis, chosen)
      and basis.demand.passes(chosen.motor.rating, chosen.gearbox.rating, chosen.brake.rating))
  claim if succeeds { result.records_a_pass(basis, chosen) }

  verdict = basis.verdict_on(chosen)
  if verdict.selection != selection {
    fail error.conflict(
      "The order, the coefficients or a part has been revised since.",
      code: "stale_selection",
    )
  }

  if verdict.faults.first() is some(fault) {
    fail error.conflict("The combination fails, with {fault}.", code: "combination_fails")
  }

  Grounds {
    order_id: selection.order_id,
    order_revision: selection.order_revision,
    coefficients_revision: selection.coefficients_revision,
    motor_number: selection.motor.number,
    motor_revision: selection.motor.revision,
    gearbox_number: selection.gearbox.number,
    gearbox_revision: selection.gearbox.revision,
    brake_number: selection.brake.number,
    brake_revision: selection.brake.revision,
    duty: basis.demand.duty,
    price: verdict.price,
    figures: verdict.figures,
  }
}

fn withdraw_approval(engineer: Engineer, edit tx: Tx, id: Int, seen: Seen) {
  claim before withdraw(_, _, order) {
    order == id
      and last in_force(_, asked) returned some(current)
      and asked == id
      and seen.names(current.id.value)
  }

  _ = orders.get_open(edit tx, id)
  approval = error.found(in_force(edit tx, id))
  approval.require_id(seen.to_int())
  withdraw(engineer, edit tx, id)
}

// Fails with 409 unless this is the approval that the engineer named.
fn Approval.require_id(self, named: Int?) {
  if named != @id.value {
    fail error.conflict("That isn't the order's approval in force.", code: "approval_changed")
  }
}

fn withdraw(engineer: Engineer, edit tx: Tx, id: Int) {
  tx.must_change("""
    update {access.approvals_for(engineer)} set withdrawn_by = {engineer.account}, withdrawn_at = now()
    where order_id = {id} and withdrawn_at is null
    """)
}

data Replacement is Json { replaces: Id<Approvals>, selection: Selection }

// It's all one transaction, so nobody sees the order unapproved, and refusing the selection undoes
// the withdrawal.
fn replace_approval(
  engineer: Engineer,
  edit tx: Tx,
  id: Int,
  wanted: Replacement,
) -> Created<Approval> {
  // Only the approval that the engineer named is withdrawn.
  claim before withdraw(_, _, order) {
    order == id
      and last in_force(_, asked) returned some(current)
      and asked == id
      and current.id == wanted.replaces
  }

  // A withdrawal is only kept along with an approval of the selection.
  claim if succeeds {
    last approve(_, _, order, selection) returned reply
      and (order, selection, reply) == (id, wanted.selection, result)
  }

  _ = orders.get_open(edit tx, id)
  replaced = in_force(edit tx, id)
    else fail error.conflict("The order has no approval to replace.", code: "not_approved")
  replaced.require_id(wanted.replaces.value)

  withdraw(engineer, edit tx, id)
  approve(engineer, edit tx, id, wanted.selection)
}

// ## Whether an approval still passes

// As much of an approval in force as is needed to judge it again, or to report on it.
pub data Approved {
  id: Int,
  price: Hundredths,
  motor_number: Text,
  gearbox_number: Text,
  brake_number: Text,
}

// Completing, the report of failing approvals and the previews all judge an approval here, so they
// agree. `find` gives a part at its latest revision, even if it's discontinued, since it may still
// be on the shelf.
pub fn Approved.verdict<E>(self, basis: Basis, find: fn(Str) -> Part? fails E) -> Verdict {
  match (find(@motor_number), find(@gearbox_number), find(@brake_number)) {
    (some(motor), some(gearbox), some(brake)) =>
      basis.verdict_on(Combination.of(motor, gearbox, brake))
    else => panic("an approval's parts are never deleted, and are read before it's judged")
  }
}

// Judges an order's approval by what this transaction reads. It's none if there's no approval.
pub fn verdict_now(edit tx: Tx, order: Order) -> Verdict? {
  approval = try in_force(edit tx, order.id.value)
  Grounds { price, motor_number, gearbox_number, brake_number, .. } = approval.grounds
  approved = Approved { id: approval.id.value, price, motor_number, gearbox_number, brake_number }
  basis = options.basis_of(edit tx, order)
  approved.verdict(basis, number => parts.find(edit tx, number))
}

// Whether the order's approval, its three parts and the coefficients have all been read, and the
// parts' ratings as they were read pass, or don't.
pub spec fn was_judged(order: Order, passes: Bool) -> Bool {
  last in_force(_, asked) returned some(approval)
    and asked == order.id.value
    and last coefficients.in_force(_) returned current
    and any parts.find(_, m) returned some(motor_part) {
      any parts.find(_, g) returned some(gearbox_part) {
        any parts.find(_, b) returned some(brake_part) {
          Grounds { motor_number, gearbox_number, brake_number, .. } = approval.grounds
          demand = Demand { duty: order.duty, coefficients: current.coefficients.value }
          (m, g, b) == (motor_number, gearbox_number, brake_number)
            and motor_part.rating.value is :motor(motor)
            and gearbox_part.rating.value is :gearbox(gearbox)
            and brake_part.rating.value is :brake(brake)
            and demand.passes(motor, gearbox, brake) == passes
        }
      }
    }
}
