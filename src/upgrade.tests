// Repeats of writes that the build at 4f18f6a took, before a part could be removed or had an id.
import sql
import server/db { Schema }
import server/scenarios { Reply, TestClient }
import server/test_db
import ./database
import ./main
import ./samples { brake }
import ./scenes { add_part, admin, admin_token, remove_part, with_token }

with scenarios

// What that build was sent, byte for byte.
const motor_fields: Str = `"name":"Motor","price":1,"rating":{"kind":"motor","torque_nm":1,"speed_rpm":1,"inertia_kg_m2":1,"gearbox_mount":"F","brake_mount":"B"}`
const new_b3: Text = `{"number":"B3",` + motor_fields + "}"

fn sign_in(account: Int) -> TestClient {
  with_token("account {account}", admin().post("/accounts/{account}/token", "").text_at("token"))
}

fn repeat(by: TestClient, key: Str, path: Str, body: Str = "") -> Reply {
  by.with_header("idempotency-key", key).post(path, body)
}

fn is_already_done(reply: Reply) -> Bool {
  reply.status() == 409 and reply.text_at("code") == "already_done"
}

test "a repeat from before the upgrade doesn't show a removed part" {
  with_upgraded_server(() => {
    eve = sign_in(2)
    expect remove_part(eve, "B3", seen: 1).status() == 204
    expect add_part(eve, "B3", :brake(brake)).status() == 201

    expect is_already_done(repeat(eve, "k1", "/parts", new_b3))
    b3 = eve.get("/parts/B3")
    expect b3.text_at("rating.kind") == "brake" and b3.int_at("revision") == 2
  })
}

// ## What that build left in the database

fn with_upgraded_server(scene: fn()) {
  test_db.run(
    main.main,
    database.Migrations.steps[..scenes.steps_before_removal],
    settings: ["ADMIN_TOKEN={admin_token}"],
    inserts: [old_accounts, old_parts, old_replies],
    scene,
  )
}

const old_accounts: Sql = "insert into account (name, role) values ('Eve', 'engineer')"

const old_parts: Sql = """
  with added as (insert into part values ('B3', 1) returning number, revision)
  insert into part_revision (number, revision, name, price, rating, made_by)
  select number, generate_series(1, revision), 'Motor', 1,
    jsonb_build_object('kind', 'motor', 'torque_nm', 1, 'speed_rpm', 1, 'inertia_kg_m2', 1,
      'gearbox_mount', 'F', 'brake_mount', 'B'), 2
  from added
  """

// These were copied from a run of that build. Each reply is encrypted under its request and key.
const old_replies: Sql = """
  insert into acted_once (who, rank, status, key, sum, response)
  select who, rank, status, chr(10) || chr(10) || key, decode(sum, 'base64'), decode(response, 'base64')
  from (values
  ('2', 2, 201, 'b0ef80fbe5283aac03accdc076064f5c79eb0f4757a6317c65fbfdedf97d86fe',
    'AmUa+6TfpxsKEoIwUHWO86asHWoTWN/AF/mAOMBvfSc=',
    'a2VwdDFZhGMeTp/8lswaoms4rqlv1gqg9ht4u0LpbcBovnytztTI0QM/bPSdqLAnqr0Vf//PUnfm4iEZ1pJ4kyA+TiIV
    Y4BGyNYvy+jyvOhWcnZ6gsBnfnR4+2/qlYrUCwds0uTu5d9nAwNsUaA1r5XE0T7xz/Z6cbk6EJ6dOYWzcjSz+DYGCeRA
    qBn6BEXIFaXo/nyt4rf7zF+OjG9MlkHQXeozIvQ+AXuQT8/LaplPmMn6jHca85RdFiFC58p3VSnKH+c8FyhJoo4XkI+b
    UOr6hfcpFrnl/PYZI9gEQfh2kp6oEm9MlmDyaJiulKE2Y4dfXyudDoMwNdeclR8LJFmH2uAmyBggDD6sgYpQMq9j3GWi
    jALbUvgoX6KI7uwh7tfOeeuIVlYrzNq95Uy97uxNHqB0eAJIuJmMmKclH25CS5zDqKvumzwDH7hiY4z5yHqHOExfweEL
    oEHq3SrmU+/kl00Xm4ziuU3srueu2yf03/lGwrHR')
  ) kept (who, rank, status, key, sum, response)
  """
