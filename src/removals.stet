// Removing a part that was entered by mistake, along with all its revisions.
import error
import url
import server/db { Tx }
import server/http
import server/row
import ./access { Engineer }
import ./parts { Number }
import ./staleness { Seen }

pub fn remove(engineer: Engineer, edit tx: Tx, request: http.Request, number: Number, seen: Seen) {
  claim before access.removed_parts_for(_) { parts.is_as_seen(number, seen) }

  require_only_seen(request)
  part = error.found(parts.find(edit tx, number))
  seen.require_revision(part.revision)
  if was_ever_approved(edit tx, number) {
    fail error.conflict(
      "An approval has that part, so it can only be discontinued.",
      code: "part_approved",
    )
  }

  tx.execute("""
    insert into {access.removed_parts_for(engineer)} (number, last_revision)
    values ({number}, {part.revision})
    """)
  tx.execute("delete from {access.part_revisions_for(engineer)} where number = {number}")
  tx.must_change("delete from {access.parts_for(engineer)} where number = {number}")
}

// The library ignores the rest of a query. But that may have been meant to narrow a removal, as in
// `?revision=2`, and a removal can't be undone.
fn require_only_seen(request: http.Request) {
  (_, query) = request.target().cut('?')
  if url.parse_query(query else "").any(param => param.name != "seen") {
    fail error.bad_request("A removal takes the whole part, so its query can only have seen.")
  }
}

// An approval keeps its parts' revisions for good, even once it's withdrawn or its order is closed.
fn was_ever_approved(edit tx: Tx, number: Str) -> Bool {
  tx.one<Int>("""
    select id from {access.approvals()}
    where motor_number = {number} or gearbox_number = {number} or brake_number = {number} limit 1
    """)
    is not none
}

// A new part starts at revision 1 unless its number has been removed. If it started again, a
// selection that was seen for the removed part would approve the new one. A selection has the exact
// spelling, so only that counts.
pub fn first_revision(edit tx: Tx, number: Str) -> Int {
  row.required(
    tx.one<Int>(
      "select coalesce(max(last_revision), 0) + 1 from {access.removed_parts()} where number = {number}"
    )
  )
}
