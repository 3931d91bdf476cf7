// The parts that a report or a preview judges by.
import json
import server/db { Tx }
import ./catalogs
import ./inputs { Rating }
import ./parts { Part }
import ./search { Catalog }

// The parts that are in production and some that aren't, all at their latest revisions. An approval
// is judged by any of them, but only the catalog's can be in an option.
pub type Inventory { pub readonly by_number: Map<Text, Part>, pub readonly catalog: Catalog }
  claim catalogs.has_exactly(@catalog, still_made(@by_number))

fn Inventory.of(take by_number: Map<Text, Part>) -> Inventory {
  Inventory { catalog: catalogs.of(still_made(by_number)), by_number }
}

fn still_made(by_number: Map<Text, Part>) -> List<Part> {
  claim every part in result { not part.is_discontinued and by_number.values().has(part) }
  claim every _, part in by_number { part.is_discontinued or result.has(part) }

  by_number.filter_map((_, part) => if part.is_discontinued { none } else { part })
}

// Whether a part is in production, and that's its latest revision.
pub spec fn Inventory.can_supply(self, number: Str, revision: Int) -> Bool {
  any part in @by_number.values() {
    not part.is_discontinued and part.number == number and part.revision == revision
  }
}

pub spec fn Inventory.rating_of(self, number: Str) -> Rating? {
  @by_number.get(number)?.rating.value
}

// A page's approvals can have 30,000 parts, and decoding that many at once nears a request's CPU
// limit.
const batch_size = 2_000

// There's no limit on discontinued parts, so it only reads those that have one of these numbers.
pub fn load(edit tx: Tx, numbers: [Text]) -> Inventory {
  var by_number = Map.of(parts.all_in_production(edit tx), part => (part.number, part))
  others = Set.of(numbers.filter(number => not by_number.has(number))).keys()
  for batch in others.chunks(batch_size) {
    for part in take parts.find_all(edit tx, batch) { by_number.put(copy part.number, part) }
  }

  Inventory.of(by_number)
}

// The inventory as it would be after a revision of that part. It may not have the part, if that's
// discontinued.
pub fn Inventory.with_rating(self, number: Str, rating: Rating) -> Inventory {
  claim result.is_rerated(self, number, rating)

  var by_number = copy @by_number
  if edit by_number.get(number) is some(part) { part.rating = json.AsText(rating) }
  Inventory.of(by_number)
}

// Whether that part has that rating, and all else is as before, including what's discontinued.
pub spec fn Inventory.is_rerated(self, before: Inventory, number: Str, rating: Rating) -> Bool {
  every key: Text {
    match (before.by_number.get(key), @by_number.get(key)) {
      (none, none) => true
      (some(was), some(part)) => part == Part { ..was, rating: part.rating }
        and part.rating.value == if key == number { rating } else { was.rating.value }
      else => false
    }
  }
}
