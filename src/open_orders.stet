// Every report and preview goes through the open orders in order of id, a page at a time.
import error
import json { Json }
import sql { Row }
import server/db { Tx }
import server/http
import ./access
import ./approvals { Approved }
import ./inputs { Duty, Hundredths }

pub data OpenOrder { id: Int, reference: Text, revision: Int, duty: Duty, approval: Approved? }

pub fn OpenOrder.approved_parts(self) -> List<Text> {
  claim every number: Text {
    result.has(number)
      == (@approval is some(it)
        and (number == it.motor_number or number == it.gearbox_number or number == it.brake_number))
  }

  approved = @approval else return []
  [approved.motor_number, approved.gearbox_number, approved.brake_number]
}

// It reads one order more than a page can have, to tell whether there's another page.
pub fn read_after(edit tx: Tx, after: Int) -> List<OpenOrder> {
  rows = tx.all<OrderRow>("""
    select sales_order.*, approval.id as approval_id, price, motor_number, gearbox_number, brake_number
    from {access.orders()}
    left join {approvals.all_in_force()} on order_id = sales_order.id
    where status = 'open' and sales_order.id > {after}
    order by sales_order.id limit {usual_budget.orders + 1}
    """)
  rows.map(row => OpenOrder {
    id: row.id,
    reference: row.reference,
    revision: row.revision,
    duty: row.duty,
    approval: row.approval(),
  })
}

// A row can't hold an optional record, so the approval's columns are each null if there's none.
data OrderRow is Row {
  id: Int,
  reference: Text,
  revision: Int,
  duty: Duty,
  approval_id: Int?,
  price: Hundredths?,
  motor_number: Text?,
  gearbox_number: Text?,
  brake_number: Text?,
}

fn OrderRow.approval(self) -> Approved? {
  Approved {
    id: try @approval_id,
    price: try @price,
    motor_number: try @motor_number,
    gearbox_number: try @gearbox_number,
    brake_number: try @brake_number,
  }
}

// ## Pages

pub data Start is http.Query { after: Int = 0 }

// If `next` isn't null, there are orders that haven't been looked at. It's the `after` for the
// rest.
pub data Report<T> { items: List<T>, next: Int? }
pub Report<T: Json> is Json { writes_null = true }

// A page ends when it has looked at this many orders, or has taken this long.
data Budget { orders: Int, time: Duration } where orders >= 1

const usual_budget = Budget { orders: 10_000, time: 3s }

// Whether `next` leads on from a page that has looked at that many orders, with none skipped or
// repeated. A page mustn't use up the spare order, since there may be others beyond it.
pub spec fn ends_page_after(orders: [OpenOrder], count: Int, next: Int?) -> Bool {
  count <= usual_budget.orders and match next {
    none => count == orders.size
    some(id) => 1 <= count < orders.size and id == orders[count - 1].id
  }
}

// Returns one page, with the items of those orders that have one.
pub fn report_on<T: Copy + Owned>(
  orders: [OpenOrder],
  request: http.Request,
  item_for: pure fn(OpenOrder) -> T?,
) -> Report<T> {
  claim if succeeds {
    any count in 0..=orders.size {
      ends_page_after(orders, count, result.next)
        and identical(result.items, orders[..count].filter_map(item_for))
    }
  }

  var items = List<T>()
  spec var done = 0
  next = go_through(orders, usual_budget, order => {
    invariant 0 <= done <= orders.size and identical(items, orders[..done].filter_map(item_for))

    if request.compute(() => item_for(order)) is some(item) { items.push(item) }
    spec done += 1
  })

  Report { items, next }
}

// Examines orders until the budget is spent, and returns the last one's id if others are left. It
// always examines one, so paging always ends.
fn go_through(
  orders: [OpenOrder],
  budget: Budget,
  examine: fn(OpenOrder) fails error.Error,
) -> Int? {
  deadline = Clock.monotonic() + budget.time
  for at, order in orders {
    invariant at < budget.orders or at == orders.size == budget.orders

    examine(order)

    is_spent = at + 1 >= budget.orders or Clock.monotonic() >= deadline
    if is_spent and at + 1 < orders.size { return order.id }
  }

  none
}
