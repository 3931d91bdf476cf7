// The admin adds accounts, and hands out their tokens.
import error
import json { Json }
import sql { Row }
import server/auth
import server/db { Page, Tx }
import server/http { Staff }
import server/owned
import server/row
import server/verbs { Verbs }
import ./access { Role }

pub fn add_routes(edit router: http.Router<Text>) {
  router.read("GET /accounts", list_accounts)
  router.change("POST /accounts", add_account)
  router.change("DELETE /accounts/:id/token", revoke_token)

  // A token is never stored, so a retry can't be sent the same one. It gets a new one.
  router.change("POST /accounts/:id/token", replace_token, key: :ignored)
}

data Account is Json, Row { id: Int, name: Text, role: Role }

fn list_accounts(admin: Staff<Text>, paging: owned.Wanted<100>) -> Page<Account> {
  db.page<Account>(access.accounts_for(admin), "id", paging.page())
}

type Name = Text where 1 <= it.char_count() <= 100

data NewAccount is Json { name: Name, role: Role }

fn add_account(admin: Staff<Text>, edit tx: Tx, new: NewAccount) -> http.Response {
  token = auth.new_token()
  id = row.required(tx.execute_one<Int>("""
    insert into {access.accounts_for(admin)} (name, role, token_hash)
    values ({new.name}, {new.role}, {token.hash}) returning id
    """))
  http.json(201, json.object().put("id", id).finish()).with_token("token", token)
}

// The account's last token stops working.
fn replace_token(admin: Staff<Text>, edit tx: Tx, id: Int) -> http.Response {
  require_stored_token(id)
  token = auth.new_token()
  tx.must_change(
    "update {access.accounts_for(admin)} set token_hash = {token.hash} where id = {id}"
  )
  http.json_with_token(201, "token", token)
}

// The account stays, since the records that it made name it.
fn revoke_token(admin: Staff<Text>, edit tx: Tx, id: Int) {
  require_stored_token(id)
  tx.must_change("update {access.accounts_for(admin)} set token_hash = null where id = {id}")
}

fn require_stored_token(id: Int) {
  if id == access.first_admin_id {
    fail error.conflict(
      "That account's token is the setting ADMIN_TOKEN. Change it, and restart the server.",
      code: "token_is_a_setting",
    )
  }
}
