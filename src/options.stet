// An order's options by today's parts and coefficients, and the reasons why a combination isn't
// one.
part options_proofs

import error
import json { Json }
import server/db { Tx }
import server/http { SignedIn }
import server/verbs { Verbs }
import ./catalogs
import ./coefficients
import ./inputs { Brake, Gearbox, Hundredths, Motor, NewtonMeters }
import ./orders { Order }
import ./parts { Part }
import ./physics
import ./search { Catalog, Choice, Listed }
import ./sizing { Demand, Fault, Figures }

// With a time limit of its own, a route's CPU limit is on each stretch between waits, and isn't a
// total. `slow` won't do instead: it only excuses time inside `compute`, and a report also works
// between those calls.
pub const searching = http.Options { time_limit: 30s }

pub fn add_routes(edit router: http.Router<Text>) {
  router.with(searching, group => group.read("GET /orders/:id/options", list_options))
  router.query("GET /orders/:id/check", check_combination)
}

pub data PartRevision { number: parts.Number, revision: Int }

// Names everything that a verdict rests on.
pub data Selection is Json {
  order_id: Int,
  order_revision: Int,
  coefficients_revision: Int,
  motor: PartRevision,
  gearbox: PartRevision,
  brake: PartRevision,
}

pub data Verdict is Json {
  selection: Selection,
  price: Hundredths,
  figures: Figures,
  faults: List<Fault>,
}

// An order, and the coefficients that are in force.
pub data Basis { order_id: Int, order_revision: Int, coefficients_revision: Int, demand: Demand }

pub fn basis_of(edit tx: Tx, order: Order) -> Basis {
  Basis.of(order, coefficients.in_force(edit tx))
}

pub fn Basis.of(order: Order, in_force: coefficients.Revision) -> Basis {
  claim (result.order_id, result.order_revision, result.demand.duty)
    == (order.id.value, order.revision, order.duty)
  claim (result.coefficients_revision, result.demand.coefficients)
    == (in_force.revision, in_force.coefficients.value)

  Basis {
    order_id: order.id.value,
    order_revision: order.revision,
    coefficients_revision: in_force.revision,
    demand: Demand { duty: order.duty, coefficients: in_force.coefficients.value },
  }
}

pub data Combination { motor: Listed<Motor>, gearbox: Listed<Gearbox>, brake: Listed<Brake> }

pub spec fn Combination.total_price(self) -> Hundredths {
  @motor.price + @gearbox.price + @brake.price
}

pub spec fn Selection.names(self, basis: Basis, chosen: Combination) -> Bool {
  (@order_id, @order_revision) == (basis.order_id, basis.order_revision)
    and @coefficients_revision == basis.coefficients_revision
    and (@motor.number, @motor.revision) == (chosen.motor.number, chosen.motor.revision)
    and (@gearbox.number, @gearbox.revision) == (chosen.gearbox.number, chosen.gearbox.revision)
    and (@brake.number, @brake.revision) == (chosen.brake.number, chosen.brake.revision)
}

spec fn Verdict.describes(self, basis: Basis, chosen: Combination) -> Bool {
  @selection.names(basis, chosen)
    and @price == chosen.total_price()
    and @figures
      == basis.demand.figures(chosen.motor.rating, chosen.gearbox.rating, chosen.brake.rating)
}

pub fn Basis.verdict_on(self, chosen: Combination) -> Verdict {
  claim result.describes(self, chosen)
  claim result.faults.is_empty()
    == @demand.passes(chosen.motor.rating, chosen.gearbox.rating, chosen.brake.rating)

  Combination { motor, gearbox, brake } = chosen
  Verdict {
    selection: Selection {
      order_id: @order_id,
      order_revision: @order_revision,
      coefficients_revision: @coefficients_revision,
      motor: revision_of(motor),
      gearbox: revision_of(gearbox),
      brake: revision_of(brake),
    },
    price: motor.price + gearbox.price + brake.price,
    figures: @demand.figures(motor.rating, gearbox.rating, brake.rating),
    faults: @demand.faults(motor.rating, gearbox.rating, brake.rating),
  }
}

fn revision_of<R>(part: Listed<R>) -> PartRevision {
  PartRevision { number: part.number, revision: part.revision }
}

// ## Ranking

data Wanted is http.Query { limit: search.Limit = 20 }
data Ranking is Json { needed_torque_nm: NewtonMeters, options: List<Verdict>, has_more: Bool }

// The search runs after the snapshot has ended, so that a long one holds no database connection.
fn list_options(_: SignedIn<Text>, request: http.Request, id: Int, wanted: Wanted) -> Ranking {
  claim if succeeds {
    last orders.get(_, asked) returned order
      and asked == id
      and last coefficients.in_force(_) returned in_force
      and last catalogs.load(_) returned loaded
      and any ranking(judged, searched, limit) returned reply {
        (judged, searched, limit, reply)
          == (Basis.of(order, in_force), loaded, wanted.limit, result)
      }
  }

  (basis, catalog) =
    db.snapshot(tx => (basis_of(edit tx, orders.get(edit tx, id)), catalogs.load(edit tx)))
  request.compute(() => ranking(basis, catalog, wanted.limit))
}

fn ranking(basis: Basis, catalog: Catalog, limit: search.Limit) -> Ranking {
  spec options = result.options
  claim result.needed_torque_nm
    == physics.needed_torque(basis.demand.duty, basis.demand.coefficients)
  claim options.size <= limit and (not result.has_more or options.size == limit)

  // Each option is three of the catalog's parts that pass, with their own price and figures.
  claim every option in options {
    option.faults.is_empty() and any chosen: Combination {
      is_on_offer(basis, catalog, chosen) and option.describes(basis, chosen)
    }
  }

  // A combination that passes is only left out if the reply says that there are more, and has none
  // that's dearer.
  claim every chosen: Combination {
    if is_on_offer(basis, catalog, chosen) and not result.lists(basis, chosen) {
      result.has_more and every option in options { option.price <= chosen.total_price() }
    }
  }

  claim if result.has_more and catalog.is_in_order() {
    any chosen: Combination {
      is_on_offer(basis, catalog, chosen) and not result.lists(basis, chosen)
    }
  }

  // The cheapest comes first, a tie goes by part number, and so none is listed twice.
  claim every j in 0..options.size {
    every i in 0..j {
      options[i].price <= options[j].price
        and (not catalog.is_in_order() or options[i].outranks(options[j]))
    }
  }

  shortlist = search.rank(basis.demand, catalog, limit)
  reply = Ranking {
    needed_torque_nm: physics.needed_torque(basis.demand.duty, basis.demand.coefficients),
    options: shortlist.best.map(choice => basis.verdict_on(combination_at(catalog, choice))),
    has_more: shortlist.has_more,
  }

  prove every chosen: Combination {
    if is_on_offer(basis, catalog, chosen) and not reply.lists(basis, chosen) {
      reply.has_more and every option in reply.options { option.price <= chosen.total_price() }
    }
  } by {
    left_out_is_no_cheaper(reply, basis, catalog, shortlist, chosen)
  }

  proof order_is_kept(reply, basis, catalog, shortlist)
  proof more_are_unlisted(reply, basis, catalog, shortlist)
  reply
}

fn combination_at(catalog: Catalog, choice: Choice) -> Combination {
  Combination {
    motor: catalog.motors[choice.motor],
    gearbox: catalog.gearboxes[choice.gearbox],
    brake: catalog.brakes[choice.brake],
  }
}

spec fn is_on_offer(basis: Basis, catalog: Catalog, chosen: Combination) -> Bool {
  catalog.motors.has(chosen.motor)
    and catalog.gearboxes.has(chosen.gearbox)
    and catalog.brakes.has(chosen.brake)
    and basis.demand.passes(chosen.motor.rating, chosen.gearbox.rating, chosen.brake.rating)
}

spec fn Ranking.lists(self, basis: Basis, chosen: Combination) -> Bool {
  any option in @options { option.describes(basis, chosen) }
}

spec fn Verdict.outranks(self, other: Verdict) -> Bool {
  (mine, theirs) = (@selection, other.selection)
  if @price != other.price { return @price < other.price }
  if mine.motor.number != theirs.motor.number { return mine.motor.number < theirs.motor.number }
  if mine.gearbox.number != theirs.gearbox.number {
    return mine.gearbox.number < theirs.gearbox.number
  }

  mine.brake.number < theirs.brake.number
}

// ## The option that keeps the most of some parts

pub fn closest(basis: Basis, catalog: Catalog, numbers: [Text]) -> Verdict? {
  claim (result is not none) == search.has_option(basis.demand, catalog, none)
  claim if result is some(option) { option.is_closest(basis, catalog, numbers) }

  choice = try search.closest_option(basis.demand, catalog, numbers)
  basis.verdict_on(combination_at(catalog, choice))
}

pub spec fn Verdict.is_closest(self, basis: Basis, catalog: Catalog, numbers: [Text]) -> Bool {
  @faults.is_empty() and any choice: Choice {
    search.is_closest(basis.demand, catalog, choice, numbers)
      and @describes(basis, combination_at(catalog, choice))
  }
}

// ## One combination

pub data Numbers is http.Query { motor: parts.Number, gearbox: parts.Number, brake: parts.Number }

fn check_combination(_: SignedIn<Text>, edit tx: Tx, id: Int, numbers: Numbers) -> Verdict {
  basis_of(edit tx, orders.get(edit tx, id)).verdict_on(combination_of(edit tx, numbers))
}

// Returns those three parts at their latest revisions.
pub fn combination_of(edit tx: Tx, numbers: Numbers) -> Combination {
  claim if succeeds {
    (any parts.find(_, number) returned found {
      number == numbers.motor
        and found is some(part)
        and is_offered_as(part, result.motor, :motor(result.motor.rating))
    })
      and (any parts.find(_, number) returned found {
        number == numbers.gearbox
          and found is some(part)
          and is_offered_as(part, result.gearbox, :gearbox(result.gearbox.rating))
      })
      and (any parts.find(_, number) returned found {
        number == numbers.brake
          and found is some(part)
          and is_offered_as(part, result.brake, :brake(result.brake.rating))
      })
  }

  motor = part_in_production(edit tx, :motor, numbers.motor)
  gearbox = part_in_production(edit tx, :gearbox, numbers.gearbox)
  brake = part_in_production(edit tx, :brake, numbers.brake)
  Combination.of(motor, gearbox, brake)
}

// The caller has to know that each part is of the right kind.
pub fn Combination.of(motor: Part, gearbox: Part, brake: Part) -> Combination {
  match (motor.rating.value, gearbox.rating.value, brake.rating.value) {
    (:motor(m), :gearbox(g), :brake(b)) => Combination {
      motor: motor.listed(m),
      gearbox: gearbox.listed(g),
      brake: brake.listed(b),
    }
    else => panic("each part's kind was checked")
  }
}

spec fn is_offered_as<R>(part: Part, listed: Listed<R>, rating: inputs.Rating) -> Bool {
  not part.is_discontinued and part.is_listed_as(listed) and part.rating.value == rating
}

fn part_in_production(edit tx: Tx, kind: inputs.Kind, number: Str) -> Part {
  part = parts.find(edit tx, number) else fail unknown_part(kind)
  if part.rating.value.kind() != kind { fail unknown_part(kind) }
  if part.is_discontinued {
    fail error.conflict("The {kind} is discontinued.", code: "part_discontinued")
  }

  part
}

fn unknown_part(kind: inputs.Kind) -> error.Error {
  error.bad_request("No {kind} has that number.", code: "unknown_part")
}
