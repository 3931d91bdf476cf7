// An order's options by today's parts and coefficients, and the reasons why a combination isn't
// one.
import error
import json { Json }
import server/db { Tx }
import server/http { SignedIn }
import server/verbs { Verbs }
import ./coefficients
import ./inputs { Brake, Gearbox, Hundredths, Motor, NewtonMeters }
import ./orders { Order }
import ./parts { Part }
import ./physics
import ./search { Listed }
import ./sizing { Demand, Fault, Figures }

// With a time limit of its own, a route's CPU limit is on each stretch between waits, and isn't a
// total. `slow` won't do instead: it only excuses time inside `compute`, and a report also works
// between those calls.
pub const searching = http.Options { time_limit: 30s }

pub fn add_routes(edit router: http.Router<Text>) {
  router.with(searching, group => group.read("GET /orders/:id/options", list_options))
  router.query("GET /orders/:id/check", check_combination)
}

pub data PartRevision { number: parts.Number, revision: Int }

// Names everything that a verdict rests on.
pub data Selection is Json {
  order_revision: Int,
  coefficients_revision: Int,
  motor: PartRevision,
  gearbox: PartRevision,
  brake: PartRevision,
}

pub data Verdict is Json {
  selection: Selection,
  price: Hundredths,
  figures: Figures,
  faults: List<Fault>,
}

// An order, and the coefficients that are in force.
pub data Basis { order_revision: Int, coefficients_revision: Int, demand: Demand }

pub fn basis_of(edit tx: Tx, order: Order) -> Basis {
  in_force = coefficients.in_force(edit tx)
  Basis {
    order_revision: order.revision,
    coefficients_revision: in_force.revision,
    demand: Demand { duty: order.duty, coefficients: in_force.coefficients.value },
  }
}

pub data Combination { motor: Listed<Motor>, gearbox: Listed<Gearbox>, brake: Listed<Brake> }

pub fn Basis.verdict_on(self, chosen: Combination) -> Verdict {
  claim result.faults.is_empty()
    == @demand.passes(chosen.motor.rating, chosen.gearbox.rating, chosen.brake.rating)

  Combination { motor, gearbox, brake } = chosen
  Verdict {
    selection: Selection {
      order_revision: @order_revision,
      coefficients_revision: @coefficients_revision,
      motor: revision_of(motor),
      gearbox: revision_of(gearbox),
      brake: revision_of(brake),
    },
    price: motor.price + gearbox.price + brake.price,
    figures: @demand.figures(motor.rating, gearbox.rating, brake.rating),
    faults: @demand.faults(motor.rating, gearbox.rating, brake.rating),
  }
}

fn revision_of<R>(part: Listed<R>) -> PartRevision {
  PartRevision { number: part.number, revision: part.revision }
}

// ## Ranking

data Wanted is http.Query { limit: search.Limit = 20 }
data Ranking is Json { needed_torque_nm: NewtonMeters, options: List<Verdict>, has_more: Bool }

// The search runs after the snapshot has ended, so that a long one holds no database connection.
fn list_options(_: SignedIn<Text>, request: http.Request, id: Int, wanted: Wanted) -> Ranking {
  (basis, catalog) =
    db.snapshot(tx => (basis_of(edit tx, orders.get(edit tx, id)), parts.catalog(edit tx)))
  request.compute(() => ranking(basis, catalog, wanted.limit))
}

fn ranking(basis: Basis, catalog: search.Catalog, limit: search.Limit) -> Ranking {
  claim every option in result.options { option.faults.is_empty() }

  shortlist = search.rank(basis.demand, catalog, limit)
  Ranking {
    needed_torque_nm: physics.needed_torque(basis.demand.duty, basis.demand.coefficients),
    options: shortlist.best.map(choice => basis.verdict_on(Combination {
      motor: catalog.motors[choice.motor],
      gearbox: catalog.gearboxes[choice.gearbox],
      brake: catalog.brakes[choice.brake],
    })),
    has_more: shortlist.has_more,
  }
}

// ## One combination

pub data Numbers is http.Query { motor: parts.Number, gearbox: parts.Number, brake: parts.Number }

fn check_combination(_: SignedIn<Text>, edit tx: Tx, id: Int, numbers: Numbers) -> Verdict {
  basis_of(edit tx, orders.get(edit tx, id)).verdict_on(combination_of(edit tx, numbers))
}

// Returns those three parts at their latest revisions.
pub fn combination_of(edit tx: Tx, numbers: Numbers) -> Combination {
  motor = part_in_production(edit tx, :motor, numbers.motor)
  gearbox = part_in_production(edit tx, :gearbox, numbers.gearbox)
  brake = part_in_production(edit tx, :brake, numbers.brake)
  match (motor.rating.value, gearbox.rating.value, brake.rating.value) {
    (:motor(m), :gearbox(g), :brake(b)) => Combination {
      motor: motor.listed(m),
      gearbox: gearbox.listed(g),
      brake: brake.listed(b),
    }
    else => panic("each part's kind was checked")
  }
}

fn part_in_production(edit tx: Tx, kind: inputs.Kind, number: Str) -> Part {
  part = parts.find(edit tx, number) else fail unknown_part(kind)
  if part.rating.value.kind() != kind { fail unknown_part(kind) }
  if part.is_discontinued {
    fail error.conflict("The {kind} is discontinued.", code: "part_discontinued")
  }

  part
}

fn unknown_part(kind: inputs.Kind) -> error.Error {
  error.bad_request("No {kind} has that number.", code: "unknown_part")
}
