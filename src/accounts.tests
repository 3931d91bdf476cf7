import tasks
import server/scenarios { anonymous }
import ./samples
import ./scenes {
  admin, conflict_of, database_refuses, hire, revise_coefficients, with_mall_approved, with_server,
  with_token,
}

with scenarios

test "only the admin adds accounts" {
  with_server(() => {
    body = `{"name":"bo","role":"engineer"}`
    expect anonymous().post("/accounts", body).status() == 401
    expect with_token("eve", "a guess").post("/accounts", body).status() == 401
    expect hire("ann", :engineer).post("/accounts", body).status() == 403
    expect admin().post("/accounts", body).status() == 201
    expect admin().post("/accounts", `{"name":"cy","role":"boss"}`).status() == 400
  })
}

test "only the admin lists accounts" {
  with_server(() => {
    expect hire("ann", :sales).get("/accounts").status() == 403
    expect admin().get("/accounts").json_at("items.1") == `{"id":2,"name":"ann","role":"sales"}`
  })
}

test "a token stops working once it's replaced or revoked" {
  with_server(() => {
    ann = hire("ann", :sales)
    expect ann.post("/accounts/2/token", "").status() == 403
    expect ann.delete("/accounts/2/token").status() == 403

    renewed = with_token("ann", admin().post("/accounts/2/token", "").text_at("token"))
    expect ann.get("/accounts").status() == 401
    expect renewed.get("/accounts").status() == 403

    expect admin().delete("/accounts/2/token").status() == 204
    expect renewed.get("/accounts").status() == 401
    expect admin().delete("/accounts/9/token").status() == 404
  })
}

test "an account and its approvals outlast its token, and it can be given another" {
  with_mall_approved(team => {
    expect admin().delete("/accounts/2/token").status() == 204
    expect admin().get("/accounts").json_at("items.1") == `{"id":2,"name":"eve","role":"engineer"}`
    expect team.sales.get("/orders/1/approval").int_at("approved_by") == 2

    issued = admin().post("/accounts/2/token", "")
    expect issued.status() == 201 and team.engineer.get("/orders").status() == 401
    renewed = with_token("eve", issued.text_at("token"))
    expect renewed.delete("/orders/1/approval?seen=1").status() == 204
    expect team.sales.get("/orders/1/approvals").int_at("items.0.withdrawn_by") == 2
  })
}

// The library signs a caller in again if their request has taken a few seconds to arrive.
test "a write can't be held back to outlast its token" {
  with_server(() => {
    leaver = hire("lee", :engineer).with_slow_body(5s)
    expect revise_coefficients(leaver, samples.coefficients).status() == 201

    (late, revoked) = tasks.all(
      () => revise_coefficients(leaver, samples.coefficients),
      () => {
        _ = tasks.sleep(1s)
        admin().delete("/accounts/2/token")
      },
    )

    expect revoked.status() == 204 and late.status() == 503
    expect admin().get("/coefficients").int_at("revision") == 1
  })
}

test "whoever's token it is, it stops working exactly when the admin is told so" {
  is_replaced = each(true, false)
  with_server(() => {
    boss = hire("boss", :admin)
    holders = [(1, admin())] + Role.all.map(role => (3 + Int(role), hire(role.name, role)))
    for (id, holder) in holders {
      path = "/accounts/{id}/token"
      reply = if is_replaced { boss.post(path, "") } else { boss.delete(path) }
      expect holder.get("/orders").status() == if reply.status() < 300 { 401 } else { 200 }
    }
  })
}

test "the database itself keeps the first admin from having a second token" {
  with_server(() => {
    expect database_refuses("update account set token_hash = 'x' where id = 1")
  })
}

test "the first admin's token is a setting, so no route replaces or revokes it" {
  with_server(() => {
    for refused in [admin().delete("/accounts/1/token"), admin().post("/accounts/1/token", "")] {
      expect conflict_of(refused) == "token_is_a_setting"
    }
  })
}
