// Purchasing's questions: which open orders depend on a part that has no alternative, and what
// would happen to them if a part were discontinued.
import error
import json { Json }
import server/db { Tx }
import server/http { SignedIn }
import server/verbs { Verbs }
import ./coefficients
import ./inputs { Coefficients }
import ./open_orders { OpenOrder, Report, Start }
import ./options
import ./parts
import ./search { Catalog, Effect }
import ./sizing { Demand }

pub fn add_routes(edit router: http.Router<Text>) {
  router.with(options.searching, group => {
    group.read("GET /reports/sole-parts", report_sole_parts)
    group.read("GET /reports/discontinuation", report_discontinuation)
  })
}

data Dependence is Json { order_id: Int, reference: Text, has_option: Bool, sole_parts: List<Text> }

fn report_sole_parts(_: SignedIn<Text>, request: http.Request, start: Start) -> Report<Dependence> {
  claim if succeeds {
    last survey_after(_, after) returned survey
      and after == start.after
      and last Survey.dependences(surveyed, _) returned page
      and surveyed == survey
      and page == result
  }

  survey = db.snapshot(tx => survey_after(edit tx, start.after))
  survey.dependences(request)
}

fn Survey.dependences(self, request: http.Request) -> Report<Dependence> {
  claim if succeeds {
    any count in 0..=@orders.size {
      open_orders.ends_page_after(@orders, count, result.next)
        and result.items == @orders[..count].filter_map(order => @dependence_of(order))
    }
  }

  open_orders.report_on(@orders, request, order => @dependence_of(order))
}

// An order that has no option at all is listed too, since it's worse off than any of the others.
fn Survey.dependence_of(self, order: OpenOrder) -> Dependence? {
  spec demand = Demand { duty: order.duty, coefficients: @coefficients }
  spec has_now = search.has_option(demand, @catalog, none)
  claim (result is none)
    == (has_now and every number: Text { search.has_option(demand, @catalog, number) })
  claim if result is some(found) {
    (found.order_id, found.reference, found.has_option) == (order.id, order.reference, has_now)
      and every number: Text {
        found.sole_parts.has(number)
          == (has_now and not search.has_option(demand, @catalog, number))
      }
  }

  sole_parts = search.sole_parts(@demand_of(order), @catalog)
  if sole_parts is some(numbers) and numbers.is_empty() { return none }
  Dependence {
    order_id: order.id,
    reference: order.reference,
    has_option: sole_parts is not none,
    sole_parts: sole_parts else [],
  }
}

data Question is http.Query { part: parts.Number }
data Impact is Json { order_id: Int, reference: Text, effect: Effect, is_in_approval: Bool }

fn report_discontinuation(
  _: SignedIn<Text>,
  request: http.Request,
  question: Question,
  start: Start,
) -> Report<Impact> {
  claim if succeeds {
    last survey_after(_, after) returned survey
      and after == start.after
      and last Survey.impacts(surveyed, _, number) returned page
      and surveyed == survey
      and number == question.part
      and page == result
  }

  survey = db.snapshot(tx => {
    _ = error.found(parts.find(edit tx, question.part))
    survey_after(edit tx, start.after)
  })

  survey.impacts(request, question.part)
}

fn Survey.impacts(self, request: http.Request, number: Str) -> Report<Impact> {
  claim if succeeds {
    any count in 0..=@orders.size {
      open_orders.ends_page_after(@orders, count, result.next)
        and result.items == @orders[..count].filter_map(order => @impact_on(order, number))
    }
  }

  open_orders.report_on(@orders, request, order => @impact_on(order, number))
}

fn Survey.impact_on(self, order: OpenOrder, number: Str) -> Impact? {
  spec demand = Demand { duty: order.duty, coefficients: @coefficients }
  spec has_now = search.has_option(demand, @catalog, none)
  spec has_after = search.has_option(demand, @catalog, number)
  claim (result is none) == (has_after and not order.approved_parts().has(number))
  claim if result is some(found) {
    (found.order_id, found.reference) == (order.id, order.reference)
      and found.is_in_approval == order.approved_parts().has(number)
      and match found.effect {
        :loses_last_option => has_now and not has_after
        :already_without_option => not has_now
        :needs_new_approval => has_after and found.is_in_approval
      }
  }

  is_in_approval = order.approved_parts().has(number)
  effect = try search.effect_of_losing(@demand_of(order), @catalog, number, is_in_approval)
  Impact { order_id: order.id, reference: order.reference, effect, is_in_approval }
}

// All that one of purchasing's reports needs, as it was at one moment.
data Survey { orders: List<OpenOrder>, coefficients: Coefficients, catalog: Catalog }

fn Survey.demand_of(self, order: OpenOrder) -> Demand {
  Demand { duty: order.duty, coefficients: @coefficients }
}

fn survey_after(edit tx: Tx, after: Int) -> Survey {
  Survey {
    coefficients: coefficients.in_force(edit tx).coefficients.value,
    catalog: parts.catalog(edit tx),
    orders: open_orders.read_after(edit tx, after),
  }
}
