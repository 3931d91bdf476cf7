// Searches the catalog for an escalator's options, which are the combinations that pass.
must not panic

import json { Json }
import ./inputs { Brake, Gearbox, Hundredths, Motor, Price }
import ./sizing { Demand }

// A part that's in production, at its latest revision.
pub data Listed<R> { number: Text, revision: Int, price: Price, rating: R }

// Each list is in order of part number.
pub data Catalog {
  motors: List<Listed<Motor>> = [],
  gearboxes: List<Listed<Gearbox>> = [],
  brakes: List<Listed<Brake>> = [],
}

// The order is strict, so no list has a number twice.
pub spec fn Catalog.is_in_order(self) -> Bool {
  rises(@motors) and rises(@gearboxes) and rises(@brakes)
}

spec fn rises<R>(parts: [Listed<R>]) -> Bool {
  every j in 0..parts.size {
    every i in 0..j { parts[i].number < parts[j].number }
  }
}

// Three parts, by their positions in a Catalog, and their total price.
pub data Choice { motor: Size, gearbox: Size, brake: Size, price: Hundredths }

pub spec fn is_option(demand: Demand, catalog: Catalog, choice: Choice) -> Bool {
  motor = catalog.motors.get(choice.motor) else return false
  gearbox = catalog.gearboxes.get(choice.gearbox) else return false
  brake = catalog.brakes.get(choice.brake) else return false
  demand.passes(motor.rating, gearbox.rating, brake.rating)
    and choice.price == motor.price + gearbox.price + brake.price
}

// ## Ranking

pub type Limit = Int where 1 <= it <= 1_000

// The cheaper of two choices is the better, and a tie goes by the catalog's order.
pub spec fn Choice.outranks(self, other: Choice) -> Bool {
  @price < other.price
    or (@price == other.price and @comes_before(other.motor, other.gearbox, other.brake))
}

// The best of the choices that it's been offered. A large catalog can have millions of options, so
// it doesn't keep the rest.
pub type Shortlist {
  pub readonly best: List<Choice> = [],
  pub readonly limit: Limit,
  pub readonly has_more: Bool = false,
}
  claim @best.size <= @limit
  claim if @has_more { @best.size == @limit }
  claim every j in 0..@best.size {
    every i in 0..j { @best[i].outranks(@best[j]) }
  }

// Whether a choice is listed, or was left out of a full list in which all are better.
pub spec fn Shortlist.accounts_for(self, choice: Choice) -> Bool {
  @best.has(choice) or @has_left_out(choice)
}

spec fn Shortlist.has_left_out(self, choice: Choice) -> Bool {
  @has_more and (every listed in @best { listed.outranks(choice) })
}

// Choices are offered in the catalog's order, so a tie goes to the one that's listed already.
fn Shortlist.offer(edit self, choice: Choice) {
  proved require every listed in @best {
    listed.comes_before(choice.motor, choice.gearbox, choice.brake)
  }

  claim @limit == old @limit
  claim @has_more == ((old @best).size == @limit)
  claim @accounts_for(choice)
  claim every other: Choice {
    if (old self).accounts_for(other) { @accounts_for(other) }
  }

  claim every listed in @best { listed == choice or (old @best).has(listed) }
  claim if @has_more {
    @has_left_out(choice) or @has_left_out((old @best)[@limit - 1])
  }

  at = @best.partition_point(listed => listed.price <= choice.price)
  if @best.size == @limit {
    @has_more = true
    if at == @limit { return }
    _ = @best.pop()
  }

  @best.insert(at, choice)
}

// Returns the cheapest options, with ties in the catalog's order.
pub fn rank(demand: Demand, catalog: Catalog, limit: Limit) -> Shortlist {
  claim result.limit == limit
  claim every choice in result.best { is_option(demand, catalog, choice) }
  claim every choice: Choice {
    if is_option(demand, catalog, choice) { result.accounts_for(choice) }
  }

  claim result.has_more == any choice: Choice {
    is_option(demand, catalog, choice) and not result.best.has(choice)
  }

  var list = Shortlist { limit }
  for m, motor in catalog.motors {
    invariant has_ranked(list, demand, catalog, m, 0, 0) and list.limit == limit

    for g, gearbox in catalog.gearboxes {
      invariant has_ranked(list, demand, catalog, m, g, 0) and list.limit == limit

      if not demand.drive_passes(motor.rating, gearbox.rating) { continue }

      for b, brake in catalog.brakes {
        invariant has_ranked(list, demand, catalog, m, g, b) and list.limit == limit

        if demand.brake_passes(motor.rating, gearbox.rating, brake.rating) {
          list.offer(Choice {
            motor: m,
            gearbox: g,
            brake: b,
            price: motor.price + gearbox.price + brake.price,
          })
        }
      }
    }
  }

  list
}

// Whether a search has been past a choice, when it has got to these three positions.
spec fn Choice.comes_before(self, m: Int, g: Int, b: Int) -> Bool {
  @motor < m or (@motor == m and (@gearbox < g or (@gearbox == g and @brake < b)))
}

spec fn has_ranked(
  list: Shortlist,
  demand: Demand,
  catalog: Catalog,
  m: Int,
  g: Int,
  b: Int,
) -> Bool {
  is_listed_rightly = every choice in list.best {
    is_option(demand, catalog, choice) and choice.comes_before(m, g, b)
  }

  has_missed_none = every choice: Choice {
    if is_option(demand, catalog, choice) and choice.comes_before(m, g, b) {
      list.accounts_for(choice)
    }
  }

  has_left_one_out = any choice: Choice {
    is_option(demand, catalog, choice) and list.has_left_out(choice)
  }

  is_listed_rightly and has_missed_none and (not list.has_more or has_left_one_out)
}

// ## The option that keeps the most of some parts

// It's 1 if the part has one of those numbers.
fn kept<R>(part: Listed<R>, numbers: [Text]) -> Int {
  if numbers.has(part.number) { 1 } else { 0 }
}

// How many of a choice's three parts have one of those numbers.
spec fn count_kept(catalog: Catalog, choice: Choice, numbers: [Text]) -> Int {
  motor = catalog.motors.get(choice.motor) else return 0
  gearbox = catalog.gearboxes.get(choice.gearbox) else return 0
  brake = catalog.brakes.get(choice.brake) else return 0
  [motor.number, gearbox.number, brake.number].count(number => numbers.has(number))
}

// Whether a choice is the option that keeps the most of those parts. A tie goes as in the ranking.
pub spec fn is_closest(demand: Demand, catalog: Catalog, choice: Choice, numbers: [Text]) -> Bool {
  is_option(demand, catalog, choice) and every other: Choice {
    if is_option(demand, catalog, other) and other != choice {
      (mine, theirs) = (count_kept(catalog, choice, numbers), count_kept(catalog, other, numbers))
      mine > theirs or (mine == theirs and choice.outranks(other))
    }
  }
}

// Few combinations keep two parts, so trying those first usually saves judging all the rest.
pub fn closest_option(demand: Demand, catalog: Catalog, numbers: [Text]) -> Choice? {
  claim (result is not none) == has_option(demand, catalog, none)
  claim if result is some(choice) { is_closest(demand, catalog, choice, numbers) }

  for count in reverse 0..4 {
    invariant every choice: Choice {
      if is_option(demand, catalog, choice) { count_kept(catalog, choice, numbers) < count }
    }

    if best_keeping(demand, catalog, numbers, count) is some(choice) { return choice }
  }

  none
}

type Count = Int where 0 <= it <= 3

// Returns the best of the options that keep just that many of those parts.
fn best_keeping(demand: Demand, catalog: Catalog, numbers: [Text], count: Count) -> Choice? {
  claim is_best_before(result, demand, catalog, numbers, count, catalog.motors.size, 0, 0)

  var best: Choice? = none
  for m, motor in catalog.motors {
    invariant is_best_before(best, demand, catalog, numbers, count, m, 0, 0)

    after_motor = count - kept(motor, numbers)
    if after_motor is not 0..=2 { continue }

    for g, gearbox in catalog.gearboxes {
      invariant is_best_before(best, demand, catalog, numbers, count, m, g, 0)

      after_gearbox = after_motor - kept(gearbox, numbers)
      if after_gearbox is not 0..=1 or not demand.drive_passes(motor.rating, gearbox.rating) {
        continue
      }

      for b, brake in catalog.brakes {
        invariant is_best_before(best, demand, catalog, numbers, count, m, g, b)

        price = motor.price + gearbox.price + brake.price
        if best is some(earlier) and earlier.price <= price { continue }
        if kept(brake, numbers) == after_gearbox
            and demand.brake_passes(motor.rating, gearbox.rating, brake.rating) {
          best = Choice { motor: m, gearbox: g, brake: b, price }
        }
      }
    }
  }

  best
}

spec fn is_best_before(
  best: Choice?,
  demand: Demand,
  catalog: Catalog,
  numbers: [Text],
  count: Int,
  m: Int,
  g: Int,
  b: Int,
) -> Bool {
  is_one_of_them = if best is some(found) {
    is_option(demand, catalog, found)
      and count_kept(catalog, found, numbers) == count
      and found.comes_before(m, g, b)
  } else {
    true
  }

  is_one_of_them and every choice: Choice {
    if is_option(demand, catalog, choice)
        and count_kept(catalog, choice, numbers) == count
        and choice.comes_before(m, g, b) {
      best is some(found) and (found == choice or found.outranks(choice))
    }
  }
}

// ## Parts that have no alternative

spec fn has_part(catalog: Catalog, choice: Choice, number: Str) -> Bool {
  (catalog.motors.get(choice.motor) is some(motor) and motor.number == number)
    or (catalog.gearboxes.get(choice.gearbox) is some(gearbox) and gearbox.number == number)
    or (catalog.brakes.get(choice.brake) is some(brake) and brake.number == number)
}

spec fn is_option_without(demand: Demand, catalog: Catalog, choice: Choice, without: Str?) -> Bool {
  is_option(demand, catalog, choice)
    and not (without is some(number) and has_part(catalog, choice, number))
}

pub spec fn has_option(demand: Demand, catalog: Catalog, without: Str?) -> Bool {
  any choice: Choice { is_option_without(demand, catalog, choice, without) }
}

// Returns any one option that does without the part of that number.
pub fn find_option(demand: Demand, catalog: Catalog, without: Str?) -> Choice? {
  claim if result is some(choice) { is_option_without(demand, catalog, choice, without) }
  claim (result is not none) == has_option(demand, catalog, without)

  for m, motor in catalog.motors {
    invariant has_none_before(demand, catalog, without, m, 0, 0)

    if motor.number == without { continue }

    for g, gearbox in catalog.gearboxes {
      invariant has_none_before(demand, catalog, without, m, g, 0)

      if gearbox.number == without or not demand.drive_passes(motor.rating, gearbox.rating) {
        continue
      }

      for b, brake in catalog.brakes {
        invariant has_none_before(demand, catalog, without, m, g, b)

        if brake.number != without
            and demand.brake_passes(motor.rating, gearbox.rating, brake.rating) {
          return Choice {
            motor: m,
            gearbox: g,
            brake: b,
            price: motor.price + gearbox.price + brake.price,
          }
        }
      }
    }
  }

  none
}

spec fn has_none_before(
  demand: Demand,
  catalog: Catalog,
  without: Str?,
  m: Int,
  g: Int,
  b: Int,
) -> Bool {
  every choice: Choice {
    if choice.comes_before(m, g, b) { not is_option_without(demand, catalog, choice, without) }
  }
}

// Returns the parts without which an escalator would have no option, or none if it has none
// already.
pub fn sole_parts(demand: Demand, catalog: Catalog) -> List<Text>? {
  claim (result is not none) == has_option(demand, catalog, none)
  claim if result is some(numbers) {
    every number: Text {
      numbers.has(number) == not has_option(demand, catalog, number)
    }
  }

  // A part that's in every option is in this one.
  found = try find_option(demand, catalog, none)
  suspects: List<Text> = [
    catalog.motors[found.motor].number,
    catalog.gearboxes[found.gearbox].number,
    catalog.brakes[found.brake].number,
  ]
  suspects.filter(number => find_option(demand, catalog, number) is none)
}

pub type Effect = loses_last_option | already_without_option | needs_new_approval
pub Effect is Json

// Returns what discontinuing a part would do to an order, or none if the order would be fine.
pub fn effect_of_losing(
  demand: Demand,
  catalog: Catalog,
  number: Str,
  is_in_approval: Bool,
) -> Effect? {
  spec has_now = has_option(demand, catalog, none)
  spec has_after = has_option(demand, catalog, number)
  claim (result == :loses_last_option) == (has_now and not has_after)
  claim (result == :already_without_option) == not has_now
  claim (result == :needs_new_approval) == (has_after and is_in_approval)

  if find_option(demand, catalog, number) is not none {
    if is_in_approval { :needs_new_approval } else { none }
  } else if find_option(demand, catalog, none) is not none {
    :loses_last_option
  } else {
    :already_without_option
  }
}
