// What every report and preview judges open orders by. It's read once for a whole page of them.
import server/db { Tx }
import ./coefficients
import ./inputs { Coefficients }
import ./inventories { Inventory }
import ./open_orders { OpenOrder }
import ./options { Basis, Verdict }
import ./search
import ./sizing { Demand, Fault }

pub data Facts { coefficients_revision: Int, coefficients: Coefficients, inventory: Inventory }

// Which parts to read. The catalog is enough to search for options. To judge an approval, its parts
// have to be read even if they're discontinued, and a page's approvals can have 30,000 of those.
pub type Scope = catalog_only | with_approved_parts

// Reads the open orders after that id, and the facts to judge them by.
pub fn read_page(edit tx: Tx, after: Int, scope: Scope) -> (List<OpenOrder>, Facts) {
  claim if succeeds {
    (page, found) = result
    last coefficients.in_force(_) returned current
      and (found.coefficients_revision, found.coefficients)
        == (current.revision, current.coefficients.value)
      and last open_orders.read_after(_, asked) returned loaded
      and (asked, loaded) == (after, page)
      and last inventories.load(_, _) returned stock
      and found.inventory == stock
  }

  claim before inventories.load(_, others) { scope is :with_approved_parts or others.is_empty() }

  in_force = coefficients.in_force(edit tx)
  orders = open_orders.read_after(edit tx, after)
  numbers: List<Text> = match scope {
    :catalog_only => []
    :with_approved_parts => orders.flat_map(order => order.approved_parts())
  }

  facts = Facts {
    coefficients_revision: in_force.revision,
    coefficients: in_force.coefficients.value,
    inventory: inventories.load(edit tx, numbers),
  }

  (orders, facts)
}

pub fn Facts.demand_of(self, order: OpenOrder) -> Demand {
  Demand { duty: order.duty, coefficients: @coefficients }
}

pub fn Facts.basis_of(self, order: OpenOrder) -> Basis {
  claim (result.order_id, result.order_revision, result.demand.duty)
    == (order.id, order.revision, order.duty)
  claim (result.coefficients_revision, result.demand.coefficients)
    == (@coefficients_revision, @coefficients)

  Basis {
    order_id: order.id,
    order_revision: order.revision,
    coefficients_revision: @coefficients_revision,
    demand: @demand_of(order),
  }
}

pub fn Facts.has_option(self, order: OpenOrder) -> Bool {
  search.find_option(@demand_of(order), @inventory.catalog, none) is not none
}

// Judges the approved parts as completing the order does. It's none if the order has no approval.
// The facts have to have been read `:with_approved_parts`.
pub fn Facts.verdict_on_approval(self, order: OpenOrder) -> Verdict? {
  claim (result is none) == (order.approval is none)
  claim @has_approval_that(order, passes: true)
    == (result is some(verdict) and verdict.faults.is_empty())
  claim @has_approval_that(order, passes: false)
    == (result is some(verdict) and not verdict.faults.is_empty())

  approved = try order.approval
  approved.verdict(@basis_of(order), number => @inventory.by_number.get(number))
}

// An order that has no approval has no faults.
pub fn Facts.faults_of(self, order: OpenOrder) -> List<Fault> {
  @verdict_on_approval(order)?.faults else []
}

// Whether the order is approved, and its three parts pass by these ratings, or don't.
pub spec fn Facts.has_approval_that(self, order: OpenOrder, passes: Bool) -> Bool {
  order.approval is some(approved)
    and @inventory.rating_of(approved.motor_number) is some(:motor(motor))
    and @inventory.rating_of(approved.gearbox_number) is some(:gearbox(gearbox))
    and @inventory.rating_of(approved.brake_number) is some(:brake(brake))
    and Demand { duty: order.duty, coefficients: @coefficients }.passes(motor, gearbox, brake)
      == passes
}
