// Reads the parts that are in production, as a search takes them.
import server/db { Tx }
import ./parts { Part }
import ./search { Catalog }

pub fn load(edit tx: Tx) -> Catalog { of(parts.all_in_production(edit tx)) }

// Parts are sorted here, so that ties don't depend on the database's collation.
pub fn of(take parts: List<Part>) -> Catalog {
  claim has_exactly(result, old parts)

  // The number is the table's key.
  claim if have_distinct_numbers(old parts) { result.is_in_order() }

  parts.sort_by(part => part.number[..])
  var found = Catalog {}
  for at, part in parts {
    invariant has_exactly(found, parts[..at])

    match part.rating.value {
      :motor(motor) => found.motors.push(part.listed(motor))
      :gearbox(gearbox) => found.gearboxes.push(part.listed(gearbox))
      :brake(brake) => found.brakes.push(part.listed(brake))
    }
  }

  found
}

// Whether a catalog has each of the parts under its own kind, and no others.
pub spec fn has_exactly(catalog: Catalog, parts: [Part]) -> Bool {
  (every part in parts { is_in(part, catalog) })
    and (every motor in catalog.motors {
      any part in parts {
        part.is_listed_as(motor) and part.rating.value == :motor(motor.rating)
      }
    })
    and (every gearbox in catalog.gearboxes {
      any part in parts {
        part.is_listed_as(gearbox) and part.rating.value == :gearbox(gearbox.rating)
      }
    })
    and (every brake in catalog.brakes {
      any part in parts {
        part.is_listed_as(brake) and part.rating.value == :brake(brake.rating)
      }
    })
}

spec fn is_in(part: Part, catalog: Catalog) -> Bool {
  match part.rating.value {
    :motor(rating) => any motor in catalog.motors {
      part.is_listed_as(motor) and motor.rating == rating
    }
    :gearbox(rating) => any gearbox in catalog.gearboxes {
      part.is_listed_as(gearbox) and gearbox.rating == rating
    }
    :brake(rating) => any brake in catalog.brakes {
      part.is_listed_as(brake) and brake.rating == rating
    }
  }
}

spec fn have_distinct_numbers(parts: [Part]) -> Bool {
  every j in 0..parts.size {
    every i in 0..j { parts[i].number != parts[j].number }
  }
}
