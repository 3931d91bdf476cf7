// Engineers maintain the parts. Each change is a new revision, and the old ones stay unless the
// whole part is removed (removals.stet).
import error
import json { Json }
import sql { Row }
import server/db { Page, Tx }
import server/http { Created, SignedIn }
import server/owned
import server/row
import server/row_ids { Id }
import server/verbs { Verbs }
import ./access { Engineer, EngineerOrPurchasing, PartsById }
import ./inputs { Kind, Price, Rating }
import ./removals
import ./search { Listed }
import ./staleness { Seen }

pub fn add_routes(edit router: http.Router<Text>) {
  router.read("GET /parts", list_parts)
  router.change("POST /parts", add_part)
  router.query("GET /parts/:number", show_part)
  router.change("DELETE /parts/:number", removals.remove)
  router.query("GET /parts/:number/revisions", list_revisions)
  router.change("POST /parts/:number/revisions", revise)
  router.change("POST /parts/:number/discontinue", discontinue)
  router.change("POST /parts/:number/reinstate", reinstate)
}

// The most parts of one kind that can be in production. A search's work grows with the cube of
// this.
const max_in_production = 200

const number_characters = ascii_set_where(c => c.is_letter() or c.is_digit() or c is '-' | '_')

pub type Number = Text
  where 1 <= it.size <= 40 and it.bytes.all(c => number_characters.has(c)),
    "must have 1 to 40 letters, digits, - or _"

type Name = Text where 1 <= it.char_count() <= 200

// A part as it was at one revision. Only `is_discontinued` is as it is now.
pub data Part is Row {
  id: Id<PartsById>?,  // Every part has one, but a field that JSON skips has to be optional.
  number: Text,
  revision: Int,
  name: Text,
  price: Price,
  rating: json.AsText<Rating>,
  made_by: Int,
  made_at: Moment,
  is_discontinued: Bool,
}

// The id is only there so that a repeated write doesn't show a removed part, even once another has
// its number.
pub Part is Json { skip id }

// The id covers these, though the library doesn't count one that's optional.
Part is row_ids.Searchable {
  skip number
  skip name
  skip rating
}

pub fn Part.listed<R>(self, take rating: R) -> Listed<R> {
  Listed { number: @number, revision: @revision, price: @price, rating }
}

pub spec fn Part.is_listed_as<R>(self, listed: Listed<R>) -> Bool {
  listed.number == @number and listed.revision == @revision and listed.price == @price
}

fn at_every_revision() -> sql.Rows<Part> {
  """
    select part_revision.*, part.id, part.is_discontinued
    from {access.parts()} join {access.part_revisions()} on part_revision.number = part.number
    """
}

fn at_latest_revision() -> sql.Rows<Part> {
  """
    select part_revision.*, part.id, part.is_discontinued
    from {access.parts()} join {access.part_revisions()}
      on part_revision.number = part.number and part_revision.revision = part.revision
    """
}

fn in_production() -> sql.Rows<Part> { at_latest_revision().where("not is_discontinued") }

pub fn find(edit tx: Tx, number: Str) -> Part? {
  tx.one<Part>("select * from {at_latest_revision().where("number = {number}")}")
}

pub fn find_all(edit tx: Tx, numbers: [Text]) -> List<Part> {
  // With `= any`, Postgres may compare every part with the whole list.
  rows = at_latest_revision().where("number in (select unnest({numbers}::text[]))")
  tx.all<Part>("select * from {rows}")
}

pub fn all_in_production(edit tx: Tx) -> List<Part> {
  tx.all<Part>("select * from {in_production()}")
}

data Filter is http.Query { kind: Kind? = none }

fn list_parts(_: SignedIn<Text>, filter: Filter, paging: owned.Wanted<100>) -> Page<Part> {
  var rows = at_latest_revision()
  if filter.kind is some(kind) { rows = rows.where("rating ->> 'kind' = {kind}") }
  db.page<Part>(rows, "number", paging.page())
}

fn show_part(_: SignedIn<Text>, edit tx: Tx, number: Number) -> Part {
  error.found(find(edit tx, number))
}

fn list_revisions(
  _: SignedIn<Text>,
  edit tx: Tx,
  number: Number,
  paging: owned.Wanted<100>,
) -> Page<Part> {
  _ = error.found(find(edit tx, number))
  tx.page<Part>(at_every_revision().where("number = {number}"), "revision", paging.page())
}

data NewPart is Json { number: Number, name: Name, price: Price, rating: Rating }
pub data NewRevision is Json { name: Name, price: Price, rating: Rating }

fn add_part(engineer: Engineer, edit tx: Tx, new: NewPart) -> Created<Part> {
  revision = removals.first_revision(edit tx, new.number)
  _ = tx.execute_one<Text>("""
    insert into {access.parts_for(engineer)} (number, revision)
    values ({new.number}, {revision}) on conflict do nothing returning number
    """)
    else fail error.conflict("Another part has that number.", code: "number_taken")

  require_room(edit tx, new.rating.kind())
  first = NewRevision { name: new.name, price: new.price, rating: new.rating }
  Created(add_revision(engineer, edit tx, new.number, revision, first))
}

fn revise(
  engineer: Engineer,
  edit tx: Tx,
  number: Number,
  seen: Seen,
  new: NewRevision,
) -> Created<Part> {
  claim before access.parts_for(_) { is_as_seen(number, seen) }
  claim before add_revision(_, _, revised, _, _) { revised == number and is_as_seen(number, seen) }

  revision = check_revision(edit tx, number, seen, new).revision + 1
  tx.must_change(
    "update {access.parts_for(engineer)} set revision = {revision} where number = {number}"
  )
  Created(add_revision(engineer, edit tx, number, revision, new))
}

// Whether the part has been read, and was at the revision that the sender saw.
pub spec fn is_as_seen(number: Str, seen: Seen) -> Bool {
  last find(_, asked) returned some(part) and asked == number and seen.names(part.revision)
}

// Makes every refusal of a revision and of its preview, and returns the part as it is now.
pub fn check_revision(edit tx: Tx, number: Str, seen: Seen, new: NewRevision) -> Part {
  part = error.found(find(edit tx, number))
  require_storable(edit tx, new)
  seen.require_revision(part.revision)
  if new.rating.kind() != part.rating.value.kind() {
    fail error.conflict("A part can't change its kind.", code: "wrong_kind")
  }

  part
}

// Fails with 400 if the revision has text that the database can't store, such as a NUL. That only
// shows once the text is sent, so this sends it in a query whose answer doesn't matter. The insert
// would be too late: a preview never gets there, and a malformed request's 400 comes before a 409.
fn require_storable(edit tx: Tx, new: NewRevision) {
  _ = tx.one<Bool>("select {new.name}::text is null or {json.AsText(new.rating)}::jsonb is null")
}

fn add_revision(
  engineer: Engineer,
  edit tx: Tx,
  number: Str,
  revision: Int,
  new: NewRevision,
) -> Part {
  tx.execute("""
    insert into {access.part_revisions_for(engineer)} (number, revision, name, price, rating, made_by)
    values ({number}, {revision}, {new.name}, {new.price}, {json.AsText(new.rating)}, {engineer.account})
    """)
  find(edit tx, number) else panic("the part was just written")
}

// The part stays on record, and in the approvals that have it, but is no longer offered.
fn discontinue(caller: EngineerOrPurchasing, edit tx: Tx, number: Number) -> Part {
  tx.must_change(access.set_discontinued(caller, number, true))
  error.found(find(edit tx, number))
}

fn reinstate(caller: EngineerOrPurchasing, edit tx: Tx, number: Number) -> Part {
  part = error.found(find(edit tx, number))
  if part.is_discontinued { require_room(edit tx, part.rating.value.kind()) }
  tx.must_change(access.set_discontinued(caller, number, false))
  Part { ..part, is_discontinued: false }
}

fn require_room(edit tx: Tx, kind: Kind) {
  rows = in_production().where("rating ->> 'kind' = {kind}")
  if row.required(tx.one<Int>("select count(*) from {rows}")) >= max_in_production {
    fail error.conflict(
      "Only {max_in_production} parts of a kind can be in production.",
      code: "catalog_full",
    )
  }
}
