// Which approvals would stop their orders from being completed, and what could replace each.
import json { Json }
import server/db
import server/http { SignedIn }
import server/verbs { Verbs }
import ./facts { Facts }
import ./inputs { Hundredths }
import ./open_orders { OpenOrder, Report, Start }
import ./options { Selection, Verdict }
import ./search
import ./sizing { Fault, Figures }

pub fn add_routes(edit router: http.Router<Text>) {
  router.with(options.searching, group => group.read("GET /reports/failing-approvals", report))
}

data Failing {
  order_id: Int,
  reference: Text,
  approval_id: Int,
  faults: List<Fault>,
  figures: Figures,
  replacement: Verdict?,
  price_change: Hundredths?,
}

Failing is Json { writes_null = true }

fn report(_: SignedIn<Text>, request: http.Request, start: Start) -> Report<Failing> {
  claim if succeeds {
    last facts.read_page(_, after, _) returned (loaded, read)
      and after == start.after
      and any count in 0..=loaded.size {
        open_orders.ends_page_after(loaded, count, result.next)
          and result.items == loaded[..count].filter_map(order => failure_of(order, read))
      }
  }

  (orders, now) = db.snapshot(tx => facts.read_page(edit tx, start.after, :with_approved_parts))
  open_orders.report_on(orders, request, order => failure_of(order, now))
}

fn failure_of(order: OpenOrder, now: Facts) -> Failing? {
  claim (result is not none) == now.has_approval_that(order, passes: false)
  claim if result is some(found) {
    order.approval is some(approved)
      and (found.order_id, found.reference) == (order.id, order.reference)
      and found.approval_id == approved.id
      and match found.replacement {
        none => found.price_change is none
          and not search.has_option(now.basis_of(order).demand, now.inventory.catalog, none)
        some(option) => found.price_change is some(change)
          and approved.price + change == option.price
          and option.is_closest(now.basis_of(order), now.inventory.catalog, order.approved_parts())
      }
  }

  // Nobody is told to buy a part that's discontinued, or is shown an old revision of one.
  claim if result is some(found) and found.replacement is some(option) {
    Selection { motor, gearbox, brake, .. } = option.selection
    now.inventory.can_supply(motor.number, motor.revision)
      and now.inventory.can_supply(gearbox.number, gearbox.revision)
      and now.inventory.can_supply(brake.number, brake.revision)
  }

  approved = try order.approval
  verdict = try now.verdict_on_approval(order)
  if verdict.faults.is_empty() { return none }

  replacement = options.closest(now.basis_of(order), now.inventory.catalog, order.approved_parts())
  Failing {
    order_id: order.id,
    reference: order.reference,
    approval_id: approved.id,
    faults: verdict.faults,
    figures: verdict.figures,
    replacement,
    price_change: replacement.map(option => option.price - approved.price),
  }
}
