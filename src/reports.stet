// Purchasing's questions: which open orders depend on a part that has no alternative, and what
// would happen to them if a part were discontinued. The report of failing approvals and the
// previews share its way of going through the open orders.
import error
import json { Json }
import sql { Row }
import server/db { Tx }
import server/http { SignedIn }
import server/verbs { Verbs }
import ./access
import ./coefficients
import ./inputs { Coefficients, Duty, Hundredths }
import ./options
import ./parts
import ./search { Catalog, Effect }
import ./sizing { Demand }

pub fn add_routes(edit router: http.Router<Text>) {
  router.with(options.searching, group => {
    group.read("GET /reports/sole-parts", report_sole_parts)
    group.read("GET /reports/discontinuation", report_discontinuation)
  })
}

pub data Start is http.Query { after: Int = 0 }

// If `next` isn't null, there are orders that haven't been looked at. It's the `after` for the
// rest.
pub data Report<T> { items: List<T>, next: Int? }
pub Report<T: Json> is Json { writes_null = true }

data Dependence is Json { order_id: Int, reference: Text, has_option: Bool, sole_parts: List<Text> }

fn report_sole_parts(_: SignedIn<Text>, request: http.Request, start: Start) -> Report<Dependence> {
  claim if succeeds {
    last survey_after(_, after) returned survey
      and after == start.after
      and last Survey.dependences(surveyed, _) returned page
      and surveyed == survey
      and page == result
  }

  survey = db.snapshot(tx => survey_after(edit tx, start.after))
  survey.dependences(request)
}

fn Survey.dependences(self, request: http.Request) -> Report<Dependence> {
  claim if succeeds {
    any count in 0..=@orders.size {
      ends_page_after(@orders, count, result.next)
        and result.items == @orders[..count].filter_map(order => @dependence_of(order))
    }
  }

  report_on(@orders, request, order => @dependence_of(order))
}

// An order that has no option at all is listed too, since it's worse off than any of the others.
fn Survey.dependence_of(self, order: OpenOrder) -> Dependence? {
  spec demand = Demand { duty: order.duty, coefficients: @coefficients }
  spec has_now = search.has_option(demand, @catalog, none)
  claim (result is none)
    == (has_now and every number: Text { search.has_option(demand, @catalog, number) })
  claim if result is some(found) {
    (found.order_id, found.reference, found.has_option) == (order.id, order.reference, has_now)
      and every number: Text {
        found.sole_parts.has(number)
          == (has_now and not search.has_option(demand, @catalog, number))
      }
  }

  sole_parts = search.sole_parts(@demand_of(order), @catalog)
  if sole_parts is some(numbers) and numbers.is_empty() { return none }
  Dependence {
    order_id: order.id,
    reference: order.reference,
    has_option: sole_parts is not none,
    sole_parts: sole_parts else [],
  }
}

data Question is http.Query { part: parts.Number }
data Impact is Json { order_id: Int, reference: Text, effect: Effect, is_in_approval: Bool }

fn report_discontinuation(
  _: SignedIn<Text>,
  request: http.Request,
  question: Question,
  start: Start,
) -> Report<Impact> {
  claim if succeeds {
    last survey_after(_, after) returned survey
      and after == start.after
      and last Survey.impacts(surveyed, _, number) returned page
      and surveyed == survey
      and number == question.part
      and page == result
  }

  survey = db.snapshot(tx => {
    _ = error.found(parts.find(edit tx, question.part))
    survey_after(edit tx, start.after)
  })

  survey.impacts(request, question.part)
}

fn Survey.impacts(self, request: http.Request, number: Str) -> Report<Impact> {
  claim if succeeds {
    any count in 0..=@orders.size {
      ends_page_after(@orders, count, result.next)
        and result.items == @orders[..count].filter_map(order => @impact_on(order, number))
    }
  }

  report_on(@orders, request, order => @impact_on(order, number))
}

fn Survey.impact_on(self, order: OpenOrder, number: Str) -> Impact? {
  spec demand = Demand { duty: order.duty, coefficients: @coefficients }
  spec has_now = search.has_option(demand, @catalog, none)
  spec has_after = search.has_option(demand, @catalog, number)
  claim (result is none) == (has_after and not order.approved_parts().has(number))
  claim if result is some(found) {
    (found.order_id, found.reference) == (order.id, order.reference)
      and found.is_in_approval == order.approved_parts().has(number)
      and match found.effect {
        :loses_last_option => has_now and not has_after
        :already_without_option => not has_now
        :needs_new_approval => has_after and found.is_in_approval
      }
  }

  is_in_approval = order.approved_parts().has(number)
  effect = try search.effect_of_losing(@demand_of(order), @catalog, number, is_in_approval)
  Impact { order_id: order.id, reference: order.reference, effect, is_in_approval }
}

// ## Going through the open orders

// A page ends when it has looked at this many orders, or has taken this long.
data Budget { orders: Int, time: Duration } where orders >= 1

const usual_budget = Budget { orders: 10_000, time: 3s }

pub data OpenOrder { id: Int, reference: Text, revision: Int, duty: Duty, approval: Approved? }

// The approval that's in force.
pub data Approved {
  id: Int,
  price: Hundredths,
  motor_number: Text,
  gearbox_number: Text,
  brake_number: Text,
}

pub fn OpenOrder.approved_parts(self) -> List<Text> {
  claim every number: Text {
    result.has(number)
      == (@approval is some(it)
        and (number == it.motor_number or number == it.gearbox_number or number == it.brake_number))
  }

  approved = @approval else return []
  [approved.motor_number, approved.gearbox_number, approved.brake_number]
}

// All that one of purchasing's reports needs, as it was at one moment.
data Survey { orders: List<OpenOrder>, coefficients: Coefficients, catalog: Catalog }

fn Survey.demand_of(self, order: OpenOrder) -> Demand {
  Demand { duty: order.duty, coefficients: @coefficients }
}

fn survey_after(edit tx: Tx, after: Int) -> Survey {
  Survey {
    coefficients: coefficients.in_force(edit tx).coefficients.value,
    catalog: parts.catalog(edit tx),
    orders: open_orders_after(edit tx, after),
  }
}

// It reads one order more than a page can have, to tell whether there's another page.
pub fn open_orders_after(edit tx: Tx, after: Int) -> List<OpenOrder> {
  rows = tx.all<OrderRow>("""
    select sales_order.*, approval.id as approval_id, price, motor_number, gearbox_number, brake_number
    from {access.orders()}
    left join {access.approvals()} on order_id = sales_order.id and withdrawn_at is null
    where status = 'open' and sales_order.id > {after}
    order by sales_order.id limit {usual_budget.orders + 1}
    """)
  rows.map(row => OpenOrder {
    id: row.id,
    reference: row.reference,
    revision: row.revision,
    duty: row.duty,
    approval: row.approval(),
  })
}

// A row can't hold an optional record, so the approval's columns are each null if there's none.
data OrderRow is Row {
  id: Int,
  reference: Text,
  revision: Int,
  duty: Duty,
  approval_id: Int?,
  price: Hundredths?,
  motor_number: Text?,
  gearbox_number: Text?,
  brake_number: Text?,
}

fn OrderRow.approval(self) -> Approved? {
  Approved {
    id: try @approval_id,
    price: try @price,
    motor_number: try @motor_number,
    gearbox_number: try @gearbox_number,
    brake_number: try @brake_number,
  }
}

// Whether `next` leads on from a page that has looked at that many orders, with none skipped or
// repeated. A page mustn't use up the survey's spare order, since there may be others beyond it.
pub spec fn ends_page_after(orders: [OpenOrder], count: Int, next: Int?) -> Bool {
  count <= usual_budget.orders and match next {
    none => count == orders.size
    some(id) => 1 <= count < orders.size and id == orders[count - 1].id
  }
}

// Returns one page, with the items of those orders that have one.
pub fn report_on<T: Copy + Owned>(
  orders: [OpenOrder],
  request: http.Request,
  item_for: pure fn(OpenOrder) -> T?,
) -> Report<T> {
  claim if succeeds {
    any count in 0..=orders.size {
      ends_page_after(orders, count, result.next)
        and identical(result.items, orders[..count].filter_map(item_for))
    }
  }

  var items = List<T>()
  spec var done = 0
  next = go_through(orders, usual_budget, order => {
    invariant 0 <= done <= orders.size and identical(items, orders[..done].filter_map(item_for))

    if request.compute(() => item_for(order)) is some(item) { items.push(item) }
    spec done += 1
  })

  Report { items, next }
}

// Examines orders until the budget is spent, and returns the last one's id if others are left. It
// always examines one, so paging always ends.
fn go_through(
  orders: [OpenOrder],
  budget: Budget,
  examine: fn(OpenOrder) fails error.Error,
) -> Int? {
  deadline = Clock.monotonic() + budget.time
  for at, order in orders {
    invariant at < budget.orders or at == orders.size == budget.orders

    examine(order)

    is_spent = at + 1 >= budget.orders or Clock.monotonic() >= deadline
    if is_spent and at + 1 < orders.size { return order.id }
  }

  none
}
