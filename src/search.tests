import ./samples

const demand = Demand { duty: samples.duty, coefficients: samples.coefficients }

// Few values, so that parts often fit, often don't, and often tie on price.
type Size3 = small | right | large
type Code = usual | other
type Cost = Int where 1 <= it <= 3
data Sketch { size: Size3, mount: Code, cost: Cost }
type Sketches = List<Sketch> where it.size <= 6

fn listed<R: Copy>(prefix: Str, sketches: [Sketch], rating: fn(Sketch) -> R) -> List<Listed<R>> {
  List.filled_by(sketches.size, i => Listed {
    number: "{prefix}{i}",
    revision: 1,
    price: Price(sketches[i].cost),
    rating: rating(sketches[i]),
  })
}

fn Sketch.torque(
  self,
  small: inputs.Torque,
  right: inputs.Torque,
  large: inputs.Torque,
) -> inputs.Torque {
  [small, right, large][Int(@size)]
}

fn catalog_of(motors: [Sketch], gearboxes: [Sketch], brakes: [Sketch]) -> Catalog {
  Catalog {
    motors: listed("M", motors, it => Motor {
      ..samples.motor,
      torque_nm: it.torque(50, 110, 200),
      gearbox_mount: "{it.mount}",
      brake_mount: "{it.mount}",
    }),
    gearboxes: listed("G", gearboxes, it => Gearbox {
      ..samples.gearbox,
      max_output_torque_nm: it.torque(4_000, 9_000, 20_000),
      motor_mount: "{it.mount}",
    }),
    brakes: listed("B", brakes, it => Brake {
      torque_nm: it.torque(60, 105, 200),
      motor_mount: "{it.mount}",
    }),
  }
}

// The plain model: judge every combination, and sort them all.
fn all_options(catalog: Catalog) -> List<Choice> {
  var options = List<Choice>()
  for m, motor in catalog.motors {
    for g, gearbox in catalog.gearboxes {
      for b, brake in catalog.brakes {
        price = motor.price + gearbox.price + brake.price
        if demand.faults(motor.rating, gearbox.rating, brake.rating).is_empty() {
          options.push(Choice { motor: m, gearbox: g, brake: b, price })
        }
      }
    }
  }

  options.sorted_by(it => (it.price, it.motor, it.gearbox, it.brake))
}

fn good(cost: Cost) -> Sketch { Sketch { size: :right, mount: :usual, cost } }

test "the cheapest comes first, and a tie goes by part number" {
  catalog = catalog_of([good(2), good(1)], [good(1)], [good(2), good(1)])
  order = rank(demand, catalog, 10).best.map(it => "M{it.motor} B{it.brake} {it.price}")
  expect order == ["M1 B1 3.00", "M0 B1 4.00", "M1 B0 4.00", "M0 B0 5.00"]
  expect rank(demand, catalog, 3).has_more and not rank(demand, catalog, 4).has_more
}

expect rank(demand, Catalog {}, 10).best.is_empty()

test "ranking agrees with the plain model" (
  motors: Sketches,
  gearboxes: Sketches,
  brakes: Sketches,
) {
  catalog = catalog_of(motors, gearboxes, brakes)
  options = all_options(catalog)
  for limit in [1, 2, 5, 1_000] {
    ranked = rank(demand, catalog, limit)
    expect ranked.best == options.first_items(limit)
    expect ranked.has_more == (options.size > limit)
  }
}

// ## The option that keeps the most of some parts

fn closest_to(numbers: List<Text>, catalog: Catalog) -> Text? {
  closest_option(demand, catalog, numbers).map(it => "M{it.motor} G{it.gearbox} B{it.brake}")
}

test "keeping a part counts for more than any price, and a tie goes as in the ranking" {
  catalog = catalog_of([good(3), good(1), good(1)], [good(3), good(1)], [good(2), good(2)])
  expect closest_to(["M0", "G0", "B1"], catalog) == "M0 G0 B1"
  expect closest_to(["M0", "G0", "B9"], catalog) == "M0 G0 B0"
  expect closest_to(["M9", "G0", "B9"], catalog) == "M1 G0 B0"
  expect closest_to(["M9", "G9", "B9"], catalog) == "M1 G1 B0"
  expect closest_to(["M0", "G0", "B0"], Catalog {}) is none
}

test "two parts that bolt together are kept rather than a cheaper one that fits neither" {
  (cheap, dear) = (good(1), Sketch { ..good(3), mount: :other })
  catalog = catalog_of([cheap, dear], [cheap, dear], [cheap, dear])
  expect closest_to(["M0", "G1", "B1"], catalog) == "M1 G1 B1"
}

test "the closest option agrees with the plain model" (
  motors: Sketches,
  gearboxes: Sketches,
  brakes: Sketches,
) {
  catalog = catalog_of(motors, gearboxes, brakes)
  options = all_options(catalog)
  for m in 0..3 {
    for g in 0..3 {
      for b in 0..3 {
        // The sort is stable, so ties stay in the ranking's order.
        by_changes = options.sorted_by(
          it => [it.motor != m, it.gearbox != g, it.brake != b].count(is_new => is_new)
        )
        numbers: List<Text> = ["M{m}", "G{g}", "B{b}"]
        expect closest_option(demand, catalog, numbers) == by_changes.first()
      }
    }
  }
}

// ## Parts that have no alternative

test "a part that would do, but doesn't bolt on, is no alternative" {
  other_brake = Sketch { ..good(1), mount: :other }
  catalog = catalog_of([good(1), good(2)], [good(1)], [good(1), other_brake])
  expect sole_parts(demand, catalog) is some(numbers) and numbers == ["G0", "B0"]
  expect effect_of_losing(demand, catalog, "B0", false) == :loses_last_option
  expect effect_of_losing(demand, catalog, "M0", true) == :needs_new_approval
  expect effect_of_losing(demand, catalog, "M0", false) is none
}

expect sole_parts(demand, Catalog {}) is none
expect effect_of_losing(demand, Catalog {}, "M0", true) == :already_without_option

test "a prediction matches what taking the part out does" (
  motors: Sketches,
  gearboxes: Sketches,
  brakes: Sketches,
) {
  catalog = catalog_of(motors, gearboxes, brakes)
  has_options = not all_options(catalog).is_empty()
  sole = sole_parts(demand, catalog)
  expect (sole is not none) == has_options

  for number in ["M0", "M1", "M5", "G0", "G1", "G5", "B0", "B1", "B5"] {
    rest = Catalog {
      motors: catalog.motors.filter(it => it.number != number),
      gearboxes: catalog.gearboxes.filter(it => it.number != number),
      brakes: catalog.brakes.filter(it => it.number != number),
    }

    is_stranded = has_options and all_options(rest).is_empty()
    expect (sole is some(numbers) and numbers.has(number)) == is_stranded
    expect (effect_of_losing(demand, catalog, number, false) == :loses_last_option) == is_stranded
  }
}
