// What saving a revision would do to the open orders. Each is judged twice: by the facts as they
// are, and by a copy that has the revision.
import json { Json }
import server/db
import server/http
import server/verbs { Verbs }
import ./access { Engineer }
import ./coefficients
import ./facts { Facts }
import ./inputs { Coefficients }
import ./open_orders { OpenOrder, Report, Start }
import ./options
import ./parts { NewRevision }
import ./search
import ./sizing { Fault }
import ./staleness { Seen }

// These are POSTs for the sake of their bodies. As `read` routes, they can't save anything.
pub fn add_routes(edit router: http.Router<Text>) {
  router.with(options.searching, group => {
    group.read("POST /parts/:number/revisions/preview", preview_part)
    group.read("POST /coefficients/revisions/preview", preview_coefficients)
  })
}

type Effect = approval_breaks | approval_recovers | loses_last_option | gains_first_option

data Affected is Json { order_id: Int, reference: Text, effects: List<Effect>, faults: List<Fault> }

fn preview_part(
  _: Engineer,
  request: http.Request,
  number: parts.Number,
  seen: Seen,
  new: NewRevision,
  start: Start,
) -> Report<Affected> {
  claim if succeeds {
    last facts.read_page(_, after, _) returned (loaded, read)
      and after == start.after
      and last compare(compared, before, revised, _) returned page
      and (compared, before, page) == (loaded, read, result)
      and revised.coefficients == read.coefficients
      and revised.inventory.is_rerated(read.inventory, number, new.rating)
  }

  claim before facts.read_page(_, _, _) { parts.is_as_seen(number, seen) }

  (orders, now) = db.snapshot(tx => {
    _ = parts.check_revision(edit tx, number, seen, new)
    facts.read_page(edit tx, start.after, :with_approved_parts)
  })

  then = Facts {
    coefficients_revision: now.coefficients_revision,
    coefficients: now.coefficients,
    inventory: now.inventory.with_rating(number, new.rating),
  }

  compare(orders, now, then, request)
}

fn preview_coefficients(
  _: Engineer,
  request: http.Request,
  seen: Seen,
  new: Coefficients,
  start: Start,
) -> Report<Affected> {
  claim if succeeds {
    last facts.read_page(_, after, _) returned (loaded, read)
      and after == start.after
      and last compare(compared, before, revised, _) returned page
      and (compared, before, page) == (loaded, read, result)
      and revised.coefficients == new
      and revised.inventory == read.inventory
  }

  claim before facts.read_page(_, _, _) { coefficients.are_as_seen(seen) }

  (orders, now) = db.snapshot(tx => {
    _ = coefficients.check_revision(edit tx, seen)
    facts.read_page(edit tx, start.after, :with_approved_parts)
  })

  then = Facts {
    ..copy now,
    coefficients_revision: now.coefficients_revision + 1,
    coefficients: new,
  }

  compare(orders, now, then, request)
}

fn compare(
  orders: [OpenOrder],
  now: Facts,
  then: Facts,
  request: http.Request,
) -> Report<Affected> {
  claim if succeeds {
    any count in 0..=orders.size {
      open_orders.ends_page_after(orders, count, result.next)
        and result.items == orders[..count].filter_map(order => effects_on(order, now, then))
    }
  }

  open_orders.report_on(orders, request, order => effects_on(order, now, then))
}

fn effects_on(order: OpenOrder, now: Facts, then: Facts) -> Affected? {
  spec has_now = search.has_option(now.basis_of(order).demand, now.inventory.catalog, none)
  spec has_then = search.has_option(then.basis_of(order).demand, then.inventory.catalog, none)
  claim every effect: Effect {
    (result is some(found) and found.effects.has(effect)) == match effect {
      :approval_breaks =>
        now.has_approval_that(order, passes: true) and then.has_approval_that(order, passes: false)
      :approval_recovers =>
        now.has_approval_that(order, passes: false) and then.has_approval_that(order, passes: true)
      :loses_last_option => has_now and not has_then
      :gains_first_option => not has_now and has_then
    }
  }

  claim if result is some(found) {
    (found.order_id, found.reference) == (order.id, order.reference)
      and not found.effects.is_empty()
      and found.faults.is_empty() == not then.has_approval_that(order, passes: false)
  }

  (faults_now, faults_then) = (now.faults_of(order), then.faults_of(order))
  (has_option, would_have) = (now.has_option(order), then.has_option(order))

  var effects = List<Effect>()
  if faults_now.is_empty() and not faults_then.is_empty() { effects.push(:approval_breaks) }
  if faults_then.is_empty() and not faults_now.is_empty() { effects.push(:approval_recovers) }
  if has_option and not would_have { effects.push(:loses_last_option) }
  if would_have and not has_option { effects.push(:gains_first_option) }
  if effects.is_empty() { return none }
  Affected { order_id: order.id, reference: order.reference, effects, faults: faults_then }
}
