// Engineers maintain the load coefficients. Each change is a new revision, and the old ones stay.
import error
import json { Json }
import sql { Row }
import server/db { Page, Tx }
import server/http { Created, SignedIn }
import server/owned
import server/row
import server/verbs { Verbs }
import ./access { Engineer }
import ./inputs { Coefficients }
import ./staleness { Seen }

pub fn add_routes(edit router: http.Router<Text>) {
  router.query("GET /coefficients", show_latest)
  router.read("GET /coefficients/revisions", list_revisions)
  router.change("POST /coefficients/revisions", revise)
}

pub data Revision is Json, Row {
  revision: Int,
  coefficients: json.AsText<Coefficients>,
  made_by: Int,
  made_at: Moment,
}

// No default is built in, so that nothing is ever approved on figures that no engineer entered.
pub fn in_force(edit tx: Tx) -> Revision {
  latest(edit tx) else fail error.conflict(
    "An engineer has to enter the coefficients first.",
    code: "no_coefficients",
  )
}

fn latest(edit tx: Tx) -> Revision? {
  tx.one<Revision>("select * from {access.coefficient_revisions()} order by revision desc limit 1")
}

fn show_latest(_: SignedIn<Text>, edit tx: Tx) -> Revision { error.found(latest(edit tx)) }

fn list_revisions(_: SignedIn<Text>, paging: owned.Wanted<100>) -> Page<Revision> {
  db.page<Revision>(access.coefficient_revisions(), "revision", paging.page())
}

fn revise(engineer: Engineer, edit tx: Tx, seen: Seen, new: Coefficients) -> Created<Revision> {
  claim before access.coefficient_revisions_for(_) { are_as_seen(seen) }

  revision = check_revision(edit tx, seen) + 1
  Created(row.required(tx.execute_one<Revision>("""
    insert into {access.coefficient_revisions_for(engineer)} (revision, coefficients, made_by)
    values ({revision}, {json.AsText(new)}, {engineer.account}) returning *
    """)))
}

// Whether the coefficients have been read, and were at the revision that the sender saw.
pub spec fn are_as_seen(seen: Seen) -> Bool {
  last latest(_) returned found and seen.names(found?.revision else 0)
}

// Refuses a stale revision or its preview, and returns the revision in force, or 0 if there's none.
pub fn check_revision(edit tx: Tx, seen: Seen) -> Int {
  current = latest(edit tx)?.revision else 0
  seen.require_revision(current)
  current
}
