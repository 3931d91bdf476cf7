// Purchasing's questions: which open orders depend on a part that has no alternative, and what
// would happen to them if a part were discontinued.
import error
import json { Json }
import server/db
import server/http { SignedIn }
import server/verbs { Verbs }
import ./facts { Facts }
import ./open_orders { OpenOrder, Report, Start }
import ./options
import ./parts
import ./search { Effect }
import ./sizing { Demand }

pub fn add_routes(edit router: http.Router<Text>) {
  router.with(options.searching, group => {
    group.read("GET /reports/sole-parts", report_sole_parts)
    group.read("GET /reports/discontinuation", report_discontinuation)
  })
}

data Dependence is Json { order_id: Int, reference: Text, has_option: Bool, sole_parts: List<Text> }

fn report_sole_parts(_: SignedIn<Text>, request: http.Request, start: Start) -> Report<Dependence> {
  claim if succeeds {
    last facts.read_page(_, after, scope) returned (loaded, read)
      and (after, scope) == (start.after, :catalog_only)
      and last list_dependences(judged, given, _) returned page
      and (judged, given, page) == (loaded, read, result)
  }

  (orders, now) = db.snapshot(tx => facts.read_page(edit tx, start.after, :catalog_only))
  list_dependences(orders, now, request)
}

fn list_dependences(orders: [OpenOrder], now: Facts, request: http.Request) -> Report<Dependence> {
  claim if succeeds {
    any count in 0..=orders.size {
      open_orders.ends_page_after(orders, count, result.next)
        and result.items == orders[..count].filter_map(order => dependence_of(order, now))
    }
  }

  open_orders.report_on(orders, request, order => dependence_of(order, now))
}

// An order that has no option at all is listed too, since it's worse off than any of the others.
fn dependence_of(order: OpenOrder, now: Facts) -> Dependence? {
  spec demand = Demand { duty: order.duty, coefficients: now.coefficients }
  spec catalog = now.inventory.catalog
  spec has_now = search.has_option(demand, catalog, none)
  claim (result is none)
    == (has_now and every number: Text { search.has_option(demand, catalog, number) })
  claim if result is some(found) {
    (found.order_id, found.reference, found.has_option) == (order.id, order.reference, has_now)
      and every number: Text {
        found.sole_parts.has(number) == (has_now and not search.has_option(demand, catalog, number))
      }
  }

  sole_parts = search.sole_parts(now.demand_of(order), now.inventory.catalog)
  if sole_parts is some(numbers) and numbers.is_empty() { return none }
  Dependence {
    order_id: order.id,
    reference: order.reference,
    has_option: sole_parts is not none,
    sole_parts: sole_parts else [],
  }
}

data Question is http.Query { part: parts.Number }
data Impact is Json { order_id: Int, reference: Text, effect: Effect, is_in_approval: Bool }

fn report_discontinuation(
  _: SignedIn<Text>,
  request: http.Request,
  question: Question,
  start: Start,
) -> Report<Impact> {
  claim if succeeds {
    last facts.read_page(_, after, scope) returned (loaded, read)
      and (after, scope) == (start.after, :catalog_only)
      and last list_impacts(judged, given, number, _) returned page
      and (judged, given, page) == (loaded, read, result)
      and number == question.part
  }

  (orders, now) = db.snapshot(tx => {
    _ = error.found(parts.find(edit tx, question.part))
    facts.read_page(edit tx, start.after, :catalog_only)
  })

  list_impacts(orders, now, question.part, request)
}

fn list_impacts(
  orders: [OpenOrder],
  now: Facts,
  number: Str,
  request: http.Request,
) -> Report<Impact> {
  claim if succeeds {
    any count in 0..=orders.size {
      open_orders.ends_page_after(orders, count, result.next)
        and result.items == orders[..count].filter_map(order => impact_on(order, now, number))
    }
  }

  open_orders.report_on(orders, request, order => impact_on(order, now, number))
}

fn impact_on(order: OpenOrder, now: Facts, number: Str) -> Impact? {
  spec demand = Demand { duty: order.duty, coefficients: now.coefficients }
  spec catalog = now.inventory.catalog
  spec has_now = search.has_option(demand, catalog, none)
  spec has_after = search.has_option(demand, catalog, number)
  claim (result is none) == (has_after and not order.approved_parts().has(number))
  claim if result is some(found) {
    (found.order_id, found.reference) == (order.id, order.reference)
      and found.is_in_approval == order.approved_parts().has(number)
      and match found.effect {
        :loses_last_option => has_now and not has_after
        :already_without_option => not has_now
        :needs_new_approval => has_after and found.is_in_approval
      }
  }

  is_in_approval = order.approved_parts().has(number)
  effect =
    try search.effect_of_losing(now.demand_of(order), now.inventory.catalog, number, is_in_approval)
  Impact { order_id: order.id, reference: order.reference, effect, is_in_approval }
}
