// Engineers maintain the parts. Each change is a new revision, and the old ones stay unless the
// whole part is removed.
import error
import json { Json }
import sql { Row }
import url
import server/db { Page, Tx }
import server/http { Created, SignedIn }
import server/owned
import server/row
import server/row_ids { Id }
import server/verbs { Verbs }
import ./access { Engineer, EngineerOrPurchasing, PartsById }
import ./inputs { Kind, Price, Rating }
import ./search { Catalog, Listed }
import ./staleness { Seen }

pub fn add_routes(edit router: http.Router<Text>) {
  router.read("GET /parts", list_parts)
  router.change("POST /parts", add_part)
  router.query("GET /parts/:number", show_part)
  router.change("DELETE /parts/:number", remove)
  router.query("GET /parts/:number/revisions", list_revisions)
  router.change("POST /parts/:number/revisions", revise)
  router.change("POST /parts/:number/discontinue", discontinue)
  router.change("POST /parts/:number/reinstate", reinstate)
}

// The most parts of one kind that can be in production. A search's work grows with the cube of
// this.
const max_in_production = 200

const number_characters = ascii_set_where(c => c.is_letter() or c.is_digit() or c is '-' | '_')

pub type Number = Text
  where 1 <= it.size <= 40 and it.bytes.all(c => number_characters.has(c)),
    "must have 1 to 40 letters, digits, - or _"

type Name = Text where 1 <= it.char_count() <= 200

// A part as it was at one revision. Only `is_discontinued` is as it is now.
pub data Part is Row {
  id: Id<PartsById>?,  // Every part has one, but a field that JSON skips has to be optional.
  number: Text,
  revision: Int,
  name: Text,
  price: Price,
  rating: json.AsText<Rating>,
  made_by: Int,
  made_at: Moment,
  is_discontinued: Bool,
}

// The id is only there so that a repeated write doesn't show a removed part, even once another has
// its number.
pub Part is Json { skip id }

// The id covers these, though the library doesn't count one that's optional.
Part is row_ids.Searchable {
  skip number
  skip name
  skip rating
}

fn at_every_revision() -> sql.Rows<Part> {
  """
    select part_revision.*, part.id, part.is_discontinued
    from {access.parts()} join {access.part_revisions()} on part_revision.number = part.number
    """
}

fn at_latest_revision() -> sql.Rows<Part> {
  """
    select part_revision.*, part.id, part.is_discontinued
    from {access.parts()} join {access.part_revisions()}
      on part_revision.number = part.number and part_revision.revision = part.revision
    """
}

pub fn find(edit tx: Tx, number: Str) -> Part? {
  tx.one<Part>("select * from {at_latest_revision().where("number = {number}")}")
}

data Filter is http.Query { kind: Kind? = none }

fn list_parts(_: SignedIn<Text>, filter: Filter, paging: owned.Wanted<100>) -> Page<Part> {
  var rows = at_latest_revision()
  if filter.kind is some(kind) { rows = rows.where("rating ->> 'kind' = {kind}") }
  db.page<Part>(rows, "number", paging.page())
}

fn show_part(_: SignedIn<Text>, edit tx: Tx, number: Number) -> Part {
  error.found(find(edit tx, number))
}

fn list_revisions(
  _: SignedIn<Text>,
  edit tx: Tx,
  number: Number,
  paging: owned.Wanted<100>,
) -> Page<Part> {
  _ = error.found(find(edit tx, number))
  tx.page<Part>(at_every_revision().where("number = {number}"), "revision", paging.page())
}

data NewPart is Json { number: Number, name: Name, price: Price, rating: Rating }
pub data NewRevision is Json { name: Name, price: Price, rating: Rating }

fn add_part(engineer: Engineer, edit tx: Tx, new: NewPart) -> Created<Part> {
  revision = first_revision(edit tx, new.number)
  _ = tx.execute_one<Text>("""
    insert into {access.parts_for(engineer)} (number, revision)
    values ({new.number}, {revision}) on conflict do nothing returning number
    """)
    else fail error.conflict("Another part has that number.", code: "number_taken")

  require_room(edit tx, new.rating.kind())
  first = NewRevision { name: new.name, price: new.price, rating: new.rating }
  Created(add_revision(engineer, edit tx, new.number, revision, first))
}

// It's 1 unless the number has been removed. If it started again, a selection that was seen for the
// removed part would approve the new one. A selection has the exact spelling, so only that counts.
fn first_revision(edit tx: Tx, number: Str) -> Int {
  row.required(
    tx.one<Int>(
      "select coalesce(max(last_revision), 0) + 1 from {access.removed_parts()} where number = {number}"
    )
  )
}

fn revise(
  engineer: Engineer,
  edit tx: Tx,
  number: Number,
  seen: Seen,
  new: NewRevision,
) -> Created<Part> {
  claim before access.parts_for(_) { is_as_seen(number, seen) }
  claim before add_revision(_, _, revised, _, _) { revised == number and is_as_seen(number, seen) }

  revision = check_revision(edit tx, number, seen, new).revision + 1
  tx.must_change(
    "update {access.parts_for(engineer)} set revision = {revision} where number = {number}"
  )
  Created(add_revision(engineer, edit tx, number, revision, new))
}

// Whether the part has been read, and was at the revision that the sender saw.
pub spec fn is_as_seen(number: Str, seen: Seen) -> Bool {
  last find(_, asked) returned some(part) and asked == number and seen.names(part.revision)
}

// Makes every refusal of a revision and of its preview, and returns the part as it is now.
pub fn check_revision(edit tx: Tx, number: Str, seen: Seen, new: NewRevision) -> Part {
  part = error.found(find(edit tx, number))

  // Text that the database can't store, such as a NUL, only gets its 400 once it's sent.
  _ = tx.one<Bool>("select {new.name}::text is null or {json.AsText(new.rating)}::jsonb is null")

  seen.require_revision(part.revision)
  if new.rating.kind() != part.rating.value.kind() {
    fail error.conflict("A part can't change its kind.", code: "wrong_kind")
  }

  part
}

fn add_revision(
  engineer: Engineer,
  edit tx: Tx,
  number: Str,
  revision: Int,
  new: NewRevision,
) -> Part {
  tx.execute("""
    insert into {access.part_revisions_for(engineer)} (number, revision, name, price, rating, made_by)
    values ({number}, {revision}, {new.name}, {new.price}, {json.AsText(new.rating)}, {engineer.account})
    """)
  find(edit tx, number) else panic("the part was just written")
}

// The part stays on record, and in the approvals that have it, but is no longer offered.
fn discontinue(caller: EngineerOrPurchasing, edit tx: Tx, number: Number) -> Part {
  tx.must_change(access.set_discontinued(caller, number, true))
  error.found(find(edit tx, number))
}

fn reinstate(caller: EngineerOrPurchasing, edit tx: Tx, number: Number) -> Part {
  part = error.found(find(edit tx, number))
  if part.is_discontinued { require_room(edit tx, part.rating.value.kind()) }
  tx.must_change(access.set_discontinued(caller, number, false))
  Part { ..part, is_discontinued: false }
}

fn remove(engineer: Engineer, edit tx: Tx, request: http.Request, number: Number, seen: Seen) {
  claim before access.removed_parts_for(_) { is_as_seen(number, seen) }

  require_only_seen(request)
  part = error.found(find(edit tx, number))
  seen.require_revision(part.revision)
  if was_ever_approved(edit tx, number) {
    fail error.conflict(
      "An approval has that part, so it can only be discontinued.",
      code: "part_approved",
    )
  }

  tx.execute("""
    insert into {access.removed_parts_for(engineer)} (number, last_revision)
    values ({number}, {part.revision})
    """)
  tx.execute("delete from {access.part_revisions_for(engineer)} where number = {number}")
  tx.must_change("delete from {access.parts_for(engineer)} where number = {number}")
}

// The library ignores the rest of a query. But that may have been meant to narrow a removal, as in
// `?revision=2`, and a removal can't be undone.
fn require_only_seen(request: http.Request) {
  (_, query) = request.target().cut('?')
  if url.parse_query(query else "").any(param => param.name != "seen") {
    fail error.bad_request("A removal takes the whole part, so its query can only have seen.")
  }
}

// An approval keeps its parts' revisions for good, even once it's withdrawn or its order is closed.
fn was_ever_approved(edit tx: Tx, number: Str) -> Bool {
  tx.one<Int>("""
    select id from {access.approvals()}
    where motor_number = {number} or gearbox_number = {number} or brake_number = {number} limit 1
    """)
    is not none
}

fn in_production() -> sql.Rows<Part> { at_latest_revision().where("not is_discontinued") }

fn require_room(edit tx: Tx, kind: Kind) {
  rows = in_production().where("rating ->> 'kind' = {kind}")
  if row.required(tx.one<Int>("select count(*) from {rows}")) >= max_in_production {
    fail error.conflict(
      "Only {max_in_production} parts of a kind can be in production.",
      code: "catalog_full",
    )
  }
}

// ## The catalog

// The parts that are in production, as a search takes them.
pub fn catalog(edit tx: Tx) -> Catalog {
  catalog_of(tx.all<Part>("select * from {in_production()}"))
}

// Parts are sorted here, so that ties don't depend on the database's collation.
fn catalog_of(take parts: List<Part>) -> Catalog {
  claim has_exactly(result, old parts)

  // The number is the table's key.
  claim if have_distinct_numbers(old parts) { result.is_in_order() }

  parts.sort_by(part => part.number[..])
  var found = Catalog {}
  for at, part in parts {
    invariant has_exactly(found, parts[..at])

    match part.rating.value {
      :motor(motor) => found.motors.push(part.listed(motor))
      :gearbox(gearbox) => found.gearboxes.push(part.listed(gearbox))
      :brake(brake) => found.brakes.push(part.listed(brake))
    }
  }

  found
}

// Whether a catalog has each of the parts under its own kind, and no others.
spec fn has_exactly(catalog: Catalog, parts: [Part]) -> Bool {
  (every part in parts { part.is_in(catalog) })
    and (every motor in catalog.motors {
      any part in parts {
        part.is_listed_as(motor) and part.rating.value == :motor(motor.rating)
      }
    })
    and (every gearbox in catalog.gearboxes {
      any part in parts {
        part.is_listed_as(gearbox) and part.rating.value == :gearbox(gearbox.rating)
      }
    })
    and (every brake in catalog.brakes {
      any part in parts {
        part.is_listed_as(brake) and part.rating.value == :brake(brake.rating)
      }
    })
}

spec fn Part.is_in(self, catalog: Catalog) -> Bool {
  match @rating.value {
    :motor(rating) => any motor in catalog.motors {
      @is_listed_as(motor) and motor.rating == rating
    }
    :gearbox(rating) => any gearbox in catalog.gearboxes {
      @is_listed_as(gearbox) and gearbox.rating == rating
    }
    :brake(rating) => any brake in catalog.brakes {
      @is_listed_as(brake) and brake.rating == rating
    }
  }
}

pub spec fn Part.is_listed_as<R>(self, listed: Listed<R>) -> Bool {
  listed.number == @number and listed.revision == @revision and listed.price == @price
}

spec fn have_distinct_numbers(parts: [Part]) -> Bool {
  every j in 0..parts.size {
    every i in 0..j { parts[i].number != parts[j].number }
  }
}

pub fn Part.listed<R>(self, take rating: R) -> Listed<R> {
  Listed { number: @number, revision: @revision, price: @price, rating }
}

// ## The inventory

// The parts that are in production and some that aren't, all at their latest revisions. An approval
// is judged by any of them, but only the catalog's can be in an option.
pub type Inventory { pub readonly by_number: Map<Text, Part>, pub readonly catalog: Catalog }
  claim has_exactly(@catalog, still_made(@by_number))

fn Inventory.of(take by_number: Map<Text, Part>) -> Inventory {
  Inventory { catalog: catalog_of(still_made(by_number)), by_number }
}

fn still_made(by_number: Map<Text, Part>) -> List<Part> {
  claim every part in result { not part.is_discontinued and by_number.values().has(part) }
  claim every _, part in by_number { part.is_discontinued or result.has(part) }

  by_number.filter_map((_, part) => if part.is_discontinued { none } else { part })
}

// Whether a part is in production, and that's its latest revision.
pub spec fn Inventory.can_supply(self, number: Str, revision: Int) -> Bool {
  any part in @by_number.values() {
    not part.is_discontinued and part.number == number and part.revision == revision
  }
}

pub spec fn Inventory.rating_of(self, number: Str) -> Rating? {
  @by_number.get(number)?.rating.value
}

// A page's approvals can have 30,000 parts, and decoding that many at once nears a request's CPU
// limit.
const batch_size = 2_000

// There's no limit on discontinued parts, so it only reads those that have one of these numbers.
pub fn inventory(edit tx: Tx, numbers: [Text]) -> Inventory {
  var by_number =
    Map.of(tx.all<Part>("select * from {in_production()}"), part => (part.number, part))
  others = Set.of(numbers.filter(number => not by_number.has(number))).keys()
  for batch in others.chunks(batch_size) {
    // With `= any`, Postgres may compare every part with the whole batch.
    rows = at_latest_revision().where("number in (select unnest({batch}::text[]))")
    for part in take tx.all<Part>("select * from {rows}") { by_number.put(copy part.number, part) }
  }

  Inventory.of(by_number)
}

// The inventory as it would be after a revision of that part. It may not have the part, if that's
// discontinued.
pub fn Inventory.with_rating(self, number: Str, rating: Rating) -> Inventory {
  claim result.is_rerated(self, number, rating)

  var by_number = copy @by_number
  if edit by_number.get(number) is some(part) { part.rating = json.AsText(rating) }
  Inventory.of(by_number)
}

// Whether that part has that rating, and all else is as before, including what's discontinued.
pub spec fn Inventory.is_rerated(self, before: Inventory, number: Str, rating: Rating) -> Bool {
  every key: Text {
    match (before.by_number.get(key), @by_number.get(key)) {
      (none, none) => true
      (some(was), some(part)) => part == Part { ..was, rating: part.rating }
        and part.rating.value == if key == number { rating } else { was.rating.value }
      else => false
    }
  }
}
