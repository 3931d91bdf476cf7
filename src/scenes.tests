// Helpers for the tests that run the real server beside an empty database, on a simulated network
// and clock.
import error
import json
import sql
import server/db { Db, Schema }
import server/scenarios { Reply, TestClient, as_user }
import server/test_db
import ./access { Role }
import ./database
import ./inputs { Brake, Duty, Price, Rating }
import ./main
import ./samples

const admin_token: Str = "the-admin-token-for-tests"

// The database starts with those migrations and rows, and the server runs any later migrations.
pub fn with_server_on(migrations: [db.Step], inserts: [Sql], scene: fn()) {
  test_db.run(
    main.main,
    migrations,
    settings: ["ADMIN_TOKEN={admin_token}"],
    inserts: inserts,
    scene,
  )
}

pub fn with_server(scene: fn()) { with_server_on(database.Migrations.steps, [], scene) }

pub fn with_token(name: Str, token: Str) -> TestClient {
  as_user(name).with_header("authorization", "Bearer {token}")
}

pub fn admin() -> TestClient { with_token("admin", admin_token) }

pub fn hire(name: Str, role: Role) -> TestClient {
  body = json.object().put("name", name).put("role", role).finish()
  with_token(name, admin().post("/accounts", body).text_at("token"))
}

pub fn add_part(by: TestClient, number: Str, rating: Rating, price: Price = 100) -> Reply {
  body = json.object().put("number", number).put("name", "Part {number}").put("price", price)
  by.post("/parts", body.put("rating", rating).finish())
}

pub fn revision_body(number: Str, rating: Rating, price: Price = 100) -> Text {
  json.object().put("name", "Revised {number}").put("price", price).put("rating", rating).finish()
}

// The `seen` of someone who has just read that path. It's 0 if there's nothing there. The helpers
// that take a `seen` send this unless they're given another.
pub fn seen_at(path: Str, field: Str = "revision") -> Int {
  reply = admin().get(path)
  if reply.status() == 404 { 0 } else { reply.int_at(field) }
}

pub fn revise_part(
  by: TestClient,
  number: Str,
  rating: Rating,
  price: Price = 100,
  seen: Int? = none,
) -> Reply {
  path = "/parts/{number}"
  by.post("{path}/revisions?seen={seen else seen_at(path)}", revision_body(number, rating, price))
}

pub fn remove_part(by: TestClient, number: Str, seen: Int? = none) -> Reply {
  path = "/parts/{number}"
  by.delete("{path}?seen={seen else seen_at(path)}")
}

pub fn add_order(by: TestClient, reference: Str, duty: Duty = samples.duty) -> Reply {
  by.post("/orders", json.object().put("reference", reference).put("duty", duty).finish())
}

pub data Team { engineer: TestClient, sales: TestClient, purchasing: TestClient }

// Starts a server that has a team, the sample coefficients, the sample parts as M1, G1 and B1 at
// these prices, and the sample escalator as order 1.
fn with_samples_at(motor: Price, gearbox: Price, brake: Price, scene: fn(Team)) {
  with_server(() => {
    team = Team {
      engineer: hire("eve", :engineer),
      sales: hire("sam", :sales),
      purchasing: hire("pat", :purchasing),
    }

    expect revise_coefficients(team.engineer, samples.coefficients).status() == 201
    expect add_part(team.engineer, "M1", :motor(samples.motor), motor).status() == 201
    expect add_part(team.engineer, "G1", :gearbox(samples.gearbox), gearbox).status() == 201
    expect add_part(team.engineer, "B1", :brake(samples.brake), brake).status() == 201
    expect add_order(team.sales, "Mall").int_at("id") == 1
    scene(team)
  })
}

pub fn with_samples(scene: fn(Team)) { with_samples_at(100, 100, 100, scene) }

// README.md's example, with its prices, and with Mall approved on M1, G1 and B1.
pub fn with_mall_approved(scene: fn(Team)) {
  with_samples_at(1_800, 2_600, 450, team => {
    _ = add_part(team.engineer, "B2", :brake(Brake { ..samples.brake, torque_nm: 160 }), 520)
    approved = approve_best(team.engineer)
    expect approved.int_at("grounds.brake_revision") == 1
    expect approved.json_at("grounds.figures.loaded_stop_m") == "0.593"
    expect approved.json_at("grounds.price") == "4850.00"
    scene(team)
  })
}

pub fn revise_coefficients(
  by: TestClient,
  coefficients: inputs.Coefficients,
  seen: Int? = none,
) -> Reply {
  path = "/coefficients"
  by.post("{path}/revisions?seen={seen else seen_at(path)}", json.encode(coefficients))
}

// Expects a 409, and returns its code.
pub fn conflict_of(reply: Reply) -> Text {
  expect reply.status() == 409
  reply.text_at("code")
}

// Expects all but one of these revisions to have been stale, and returns the one that was saved.
pub fn only_fresh_one(replies: [Reply]) -> Reply {
  saved = replies.filter(reply => reply.status() == 201)
  expect saved.size == 1
  expect replies.all(reply => reply.status() == 201 or conflict_of(reply) == "stale_revision")
  saved[0]
}

// The parts and the price of the option at that place in a reply, as in "M1 G1 B1 300.00".
pub fn option_at(reply: Reply, at: Str) -> Text {
  numbers = ["motor", "gearbox", "brake"].map(kind => reply.text_at("{at}.selection.{kind}.number"))
  "{numbers.join(" ")} {reply.json_at("{at}.price")}"
}

pub fn options_in(ranking: Reply) -> List<Text> {
  List.filled_by(ranking.int_at("options.size"), i => option_at(ranking, "options.{i}"))
}

pub fn malls_options(team: Team) -> List<Text> { options_in(team.sales.get("/orders/1/options")) }

// Returns the body that approves an order's best option.
pub fn best_selection(by: TestClient, order: Int = 1) -> Text {
  by.get("/orders/{order}/options").json_at("options.0.selection")
}

pub fn approve_best(by: TestClient, order: Int = 1) -> Reply {
  by.post("/orders/{order}/approval", best_selection(by, order))
}

pub fn withdraw_approval(by: TestClient, order: Int = 1, seen: Int? = none) -> Reply {
  path = "/orders/{order}/approval"
  by.delete("{path}?seen={seen else seen_at(path, "id")}")
}

pub fn replace_approval(by: TestClient, replaces: Int, selection: Str, order: Int = 1) -> Reply {
  by.post(
    "/orders/{order}/approval/replacement",
    "\{\"replaces\":{replaces},\"selection\":{selection}}",
  )
}

pub fn rerate_brake(team: Team, number: Str, torque_nm: inputs.Torque, price: Price = 100) {
  rating = Brake { ..samples.brake, torque_nm }
  expect revise_part(team.engineer, number, :brake(rating), price).status() == 201
}

// Sends a write that goes around the routes, and returns the database's reason if it's refused.
pub fn database_refusal(statement: sql.Statement) -> Text? {
  with db.Pool = db.new_pool(), Db = test_db.of_scene() {
    db.transaction(tx => tx.execute(statement)) catch error.Error(e) { return "{e}" }
  }

  none
}

pub fn database_refuses(statement: sql.Statement) -> Bool {
  database_refusal(statement) is not none
}
