// Who is calling, and which tables they may change. A statement takes each table from one of these
// functions, so a handler can only write what its caller's type allows.

import error
import json { Json }
import keys
import sql { Row }
import server/auth
import server/http { SignedIn, Staff }
import server/row_ids
import server/tables
import server/verbs

// ## Callers

// The library knows a role by its position, and takes the last for its `Staff`. The roles aren't
// ranks: the admin manages accounts, and can't do anyone else's job.
pub type Role = sales | purchasing | engineer | admin
pub Role is Json
pub Role is Row

// The first migration adds this account.
pub const first_admin_id = 1

data TokenOwner is Row { id: Int, role: Role }

// The first admin's token is a setting. Every other is stored, as its hash.
pub fn sign_in(request: http.SignInRequest, admin_token: keys.Key) -> auth.SignIn<Text> {
  proof = auth.verify_key("ADMIN_TOKEN", request.bearer(), admin_token) catch e {
    return auth.key_unavailable(e)
  }

  if proof is not none {
    return auth.by_proof_lookup(proof, _ => :found("{first_admin_id}", Int(Role.admin)))
  }

  auth.by_hash(request.bearer(), hash => {
    owner = Accounts.whole().find_by_token<TokenOwner>("token_hash", hash) else return :unknown
    :found("{owner.id}", Int(owner.role))
  })
}

// Returns the caller's account, and fails with 403 unless they have one of these roles.
fn account_with_role(caller: SignedIn<Text>, allowed: [Role]) -> Int {
  if not allowed.any(role => Int(role) == caller.role) { fail error.forbidden() }
  caller.id.to_int() else panic("sign_in names each caller by their account's id")
}

pub check Engineer { pub readonly account: Int }

pub Engineer is verbs.Caller<Text> {
  checks = ["engineer"]
  fn admit(take by: SignedIn<Text>, _given: (), edit _tx: verbs.NoDatabase) -> Engineer {
    Engineer { account: account_with_role(by, [:engineer]) }
  }
}

pub check Sales { pub readonly account: Int }

pub Sales is verbs.Caller<Text> {
  checks = ["sales"]
  fn admit(take by: SignedIn<Text>, _given: (), edit _tx: verbs.NoDatabase) -> Sales {
    Sales { account: account_with_role(by, [:sales]) }
  }
}

pub check EngineerOrPurchasing { account: Int }

pub EngineerOrPurchasing is verbs.Caller<Text> {
  checks = ["engineer or purchasing"]
  fn admit(
    take by: SignedIn<Text>,
    _given: (),
    edit _tx: verbs.NoDatabase,
  ) -> EngineerOrPurchasing {
    EngineerOrPurchasing { account: account_with_role(by, [:engineer, :purchasing]) }
  }
}

// ## Tables
// It's one company's data, so anyone who is signed in may read all of it but the accounts.

pub type Accounts {}

Accounts is tables.Shared {
  name = "account"
  fixed = ["role"]
}

pub fn accounts_for(_: Staff<Text>) -> sql.Writable<Accounts, sql.Everyone> { Accounts.rows() }

pub type CoefficientRevisions {}
CoefficientRevisions is tables.Shared { name = "coefficient_revision" }

pub fn coefficient_revisions() -> sql.Rows<CoefficientRevisions> {
  CoefficientRevisions.rows().read_only()
}

pub fn coefficient_revisions_for(_: Engineer) -> sql.Writable<CoefficientRevisions, sql.Everyone> {
  CoefficientRevisions.rows()
}

pub type Parts {}

Parts is tables.Shared {
  name = "part"
  fixed = ["number"]
}

// A kept reply knows a part by its id, since a later part can take its number. Don't give `Parts`
// itself a line like this one. Older builds kept numbers under that name, and their replies are
// only withheld while it's unknown.
pub type PartsById {}

pub PartsById is row_ids.Table {
  Key = Int
  fn column() -> row_ids.Column { Parts.whole().ids_in("id") }
}

pub fn parts() -> sql.Rows<Parts> { Parts.rows().read_only() }
pub fn parts_for(_: Engineer) -> sql.Writable<Parts, sql.Everyone> { Parts.rows() }

// This is the only change that purchasing may make.
pub fn set_discontinued(
  _: EngineerOrPurchasing,
  number: Str,
  is_discontinued: Bool,
) -> sql.Statement {
  "update {Parts.rows()} set is_discontinued = {is_discontinued} where number = {number}"
}

pub type PartRevisions {}
PartRevisions is tables.Shared { name = "part_revision" }

pub fn part_revisions() -> sql.Rows<PartRevisions> { PartRevisions.rows().read_only() }

pub fn part_revisions_for(_: Engineer) -> sql.Writable<PartRevisions, sql.Everyone> {
  PartRevisions.rows()
}

pub type RemovedParts {}
RemovedParts is tables.Shared { name = "removed_part" }

pub fn removed_parts() -> sql.Rows<RemovedParts> { RemovedParts.rows().read_only() }

pub fn removed_parts_for(_: Engineer) -> sql.Writable<RemovedParts, sql.Everyone> {
  RemovedParts.rows()
}

pub type Orders {}

Orders is tables.Shared {
  name = "sales_order"
  fixed = ["reference"]
}

pub Orders is row_ids.Table {
  Key = Int
  fn column() -> row_ids.Column { Orders.whole().ids_in("id") }
}

pub fn orders() -> sql.Rows<Orders> { Orders.rows().read_only() }
pub fn orders_for(_: Sales) -> sql.Writable<Orders, sql.Everyone> { Orders.rows() }

pub type Approvals {}
Approvals is tables.Shared { name = "approval" }

pub Approvals is row_ids.Table {
  Key = Int
  fn column() -> row_ids.Column { Approvals.whole().ids_in("id") }
}

pub fn approvals() -> sql.Rows<Approvals> { Approvals.rows().read_only() }
pub fn approvals_for(_: Engineer) -> sql.Writable<Approvals, sql.Everyone> { Approvals.rows() }
