// These tests find the routes by themselves, so they cover any that are added later.
import json
import sql
import server/access_test { Customer }
import server/request_search
import server/scenarios { Reply, TestClient }
import server/test_db
import ./samples
import ./scenes {
  Team, add_order, add_part, approve_best, best_selection, database_refuses, hire, remove_part,
  replace_approval, revise_coefficients, revise_part, with_mall_approved, with_samples, with_server,
  withdraw_approval,
}

with scenarios

fn replace_with_best(engineer: TestClient, order: Int, approval: Reply) {
  selection = best_selection(engineer, order)
  expect replace_approval(engineer, approval.int_at("id"), selection, order).status() == 201
}

// Removes one part, and leaves another that can be removed, since it's too dear to be approved.
fn add_spares(engineer: TestClient, name: Str) {
  for number in ["kept-{name}", "removed-{name}"] {
    _ = add_part(engineer, number, :brake(samples.brake), 200)
  }

  expect revise_part(engineer, "kept-{name}", :brake(samples.brake), 200, seen: 1).status() == 201
  expect remove_part(engineer, "removed-{name}", seen: 1).status() == 204
}

fn preview_revisions(engineer: TestClient, brake: Str) {
  for (path, body) in [
    ("/parts/{brake}", scenes.revision_body(brake, :brake(samples.brake))),
    ("/coefficients", json.encode(samples.coefficients)),
  ] {
    expect engineer.post("{path}/revisions/preview?seen={scenes.seen_at(path)}&after=0", body)
        .status()
      == 200
  }
}

// Takes a team through each route once. Teams share everything, as they work for one company.
fn set_up_team(name: Str) -> Customer {
  engineer = hire("{name} the engineer", :engineer)
  sales = hire("{name} in sales", :sales)
  purchasing = hire("{name} in purchasing", :purchasing)

  seen = engineer.get("/coefficients/revisions").int_at("items.size")
  revised = revise_coefficients(engineer, samples.coefficients, seen)

  // A search can only bring a `seen` up to date if it came from a reply, as this one does.
  _ = revise_coefficients(engineer, samples.coefficients, revised.int_at("revision"))
  _ = add_part(engineer, "M-{name}", :motor(samples.motor))
  _ = add_part(engineer, "G-{name}", :gearbox(samples.gearbox))
  _ = add_part(engineer, "B-{name}", :brake(samples.brake))
  _ = revise_part(engineer, "M-{name}", :motor(samples.motor), seen: 1)
  _ = revise_part(engineer, "G-{name}", :gearbox(samples.gearbox), seen: 1)
  _ = revise_part(engineer, "B-{name}", :brake(samples.brake), seen: 1)
  _ = purchasing.post("/parts/M-{name}/discontinue", "")
  _ = purchasing.post("/parts/M-{name}/reinstate", "")
  add_spares(engineer, name)
  preview_revisions(engineer, "B-{name}")

  orders =
    ["waiting", "approved", "done"].map(state => add_order(sales, "{name} {state}").int_at("id"))
  _ = approve_best(engineer, orders[0])
  expect withdraw_approval(engineer, orders[0]).status() == 204
  replace_with_best(engineer, orders[1], approve_best(engineer, orders[1]))
  _ = approve_best(engineer, orders[2])
  _ = sales.post("/orders/{orders[2]}/complete", "")
  _ = sales.get("/orders/{orders[0]}/check?motor=M-{name}&gearbox=G-{name}&brake=B-{name}")
  _ = purchasing.get("/reports/discontinuation?part=M-{name}")

  Customer {
    people: [engineer, sales, purchasing],
    // A request to this route only works once, so a scene below compares the rows around it.
    refused: [
      (sales, "POST /coefficients/revisions"),
      (purchasing, "POST /coefficients/revisions"),
    ],
    never_changes: off_limits(Team { engineer, sales, purchasing }),
  }
}

// Who mustn't change which rows.
fn off_limits(team: Team) -> List<(List<TestClient>, Sql)> {
  Team { engineer, sales, purchasing } = team
  [
    ([sales, purchasing], "select * from part_revision"),
    ([sales, purchasing], "select * from coefficient_revision"),
    ([sales, purchasing], "select * from approval"),
    ([sales, purchasing], "select * from removed_part"),
    ([sales], "select * from part"),
    ([engineer, purchasing], "select * from sales_order"),
    ([engineer, sales, purchasing], "select id, name, role, token_hash::text from account"),
  ]
}

test "each role changes only what's its own to change" {
  set_time_limit(5m)
  access_test.run(
    with_server,
    set_up_team,
    [:shared("/*"), :untested("/accounts/*")],
    read_rows: test_db.rows,
  )
}

test "whoever sends a revision of the coefficients changes only what's their own to change" {
  with_mall_approved(team => {
    add_spares(team.engineer, "brake")
    for (people, query) in off_limits(team) {
      for person in people {
        before = test_db.rows(query)
        status = revise_coefficients(person, samples.coefficients).status()
        expect status == if person == team.engineer { 201 } else { 403 }
        expect not before.is_empty() and test_db.rows(query) == before
      }
    }
  })
}

const admin_only: List<Str> = [
  "POST /accounts",
  "POST /accounts/:id/token",
  "DELETE /accounts/:id/token",
]

// A search takes most of a minute on Postgres, so this has two seeds and not all of them.
test "no sequence of requests breaks a rule of the database, or gets a 500" {
  set_time_limit(10m)
  never_saved = admin_only + ["POST /orders/:id/approval", "POST /orders/:id/approval/replacement"]
  request_search.run(with_server, each(1, 2), set_up_team, except: never_saved, requests: 400)
}

// The search above never gets an approval saved, since its set-up also revises what a selection
// names. Here the parts and coefficients are there beforehand, so the set-up's selections stay
// good.
fn set_up_approvals(name: Str) -> Customer {
  engineer = hire("{name} the engineer", :engineer)
  sales = hire("{name} in sales", :sales)
  add_spares(engineer, name)

  orders =
    ["waiting", "approved", "done"].map(state => add_order(sales, "{name} {state}").int_at("id"))
  for order in orders { expect approve_best(engineer, order).status() == 201 }
  expect withdraw_approval(engineer, orders[0]).status() == 204
  replace_with_best(engineer, orders[1], engineer.get("/orders/{orders[1]}/approval"))
  _ = sales.post("/orders/{orders[2]}/complete", "")
  Customer { people: [engineer, sales] }
}

// A search follows an id from a reply to a request by its value. If orders and approvals counted
// from 1, as revisions do, it would mix them up and never get a withdrawal saved.
fn with_catalog(scene: fn()) {
  with_samples(_ => {
    expect not database_refuses("select setval('sales_order_id_seq', 1000)")
    expect not database_refuses("select setval('approval_id_seq', 2000)")
    scene()
  })
}

test "no sequence of requests around approvals breaks a rule, or gets a 500" {
  set_time_limit(10m)
  never_saved = admin_only + ["POST /coefficients/revisions"]
  request_search.run(with_catalog, each(1, 2), set_up_approvals, except: never_saved, requests: 400)
}
