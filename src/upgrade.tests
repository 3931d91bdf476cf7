// The server on databases that older builds wrote.
import sql
import server/db { Schema }
import server/scenarios { Reply, TestClient }
import ./database
import ./inputs { Rating }
import ./samples { brake, gearbox, motor }
import ./scenes { add_part, admin, conflict_of, remove_part, with_server_on, with_token }

with scenarios

// How many migrations had run while the first admin could have a stored token, and before a part
// could be removed.
const steps_before_admin_token_rule = 20
const steps_before_removal = 21

fn with_older_database(steps: Int, inserts: [Sql], scene: fn()) {
  with_server_on(database.Migrations.steps[..steps], inserts, scene)
}

test "an older database loses the first admin's stored token, and keeps the others" {
  tokens: List<Sql> = [
    "update account set token_hash = sha256('second')",
    "insert into account (name, role, token_hash) values ('ann', 'sales', sha256('anns'))",
  ]
  with_older_database(steps_before_admin_token_rule, tokens, () => {
    expect with_token("thief", "second").get("/orders").status() == 401
    expect with_token("ann", "anns").get("/orders").status() == 200
  })
}

// ## After the build at 4f18f6a, in which a part couldn't be removed and had no id

// What that build was sent, byte for byte.
const motor_fields: Str = `"name":"Motor","price":1,"rating":{"kind":"motor","torque_nm":1,"speed_rpm":1,"inertia_kg_m2":1,"gearbox_mount":"F","brake_mount":"B"}`
const new_b3: Text = `{"number":"B3",` + motor_fields + "}"

fn sign_in(account: Int) -> TestClient {
  with_token("account {account}", admin().post("/accounts/{account}/token", "").text_at("token"))
}

fn repeat(by: TestClient, key: Str, path: Str, body: Str = "") -> Reply {
  by.with_header("idempotency-key", key).post(path, body)
}

test "a part that an older build entered can be removed" {
  with_upgraded_server(() => {
    eve = sign_in(2)
    expect remove_part(eve, "B3", seen: 1).status() == 204
    expect add_part(eve, "B3", :brake(brake)).int_at("revision") == 2
    expect eve.get("/parts/M3").text_at("name") == "Motor"
  })
}

test "a repeat from before the upgrade doesn't show a removed part" {
  with_upgraded_server(() => {
    eve = sign_in(2)
    expect remove_part(eve, "B3", seen: 1).status() == 204
    expect add_part(eve, "B3", :brake(brake)).status() == 201

    expect conflict_of(repeat(eve, "k1", "/parts", new_b3)) == "already_done"
    b3 = eve.get("/parts/B3")
    expect b3.text_at("rating.kind") == "brake" and b3.int_at("revision") == 2
  })
}

// Every write whose reply has a part. A revision had no `seen` then.
fn repeat_each(by: TestClient) -> List<Reply> {
  [
    repeat(by, "k1", "/parts", new_b3),
    repeat(by, "k2", "/parts/B3/discontinue"),
    repeat(by, "k3", "/parts/B3/reinstate"),
    repeat(by, "k4", "/parts/M3/revisions", "\{{motor_fields}}"),
  ]
}

test "no write from before the upgrade shows a removed part or is done again, whatever has its number" {
  with_upgraded_server(() => {
    eve = sign_in(2)
    for rating in [Rating.motor(motor), Rating.gearbox(gearbox), Rating.brake(brake)] {
      for number in ["B3", "M3"] { expect remove_part(eve, number).status() == 204 }
      expect repeat_each(eve).all(reply => conflict_of(reply) == "already_done")

      for number in ["B3", "M3"] { expect add_part(eve, number, rating).status() == 201 }
      before = eve.get("/parts").body
      expect repeat_each(eve).all(reply => conflict_of(reply) == "already_done")
      expect eve.get("/parts").body == before
    }
  })
}

test "a repeat from before the upgrade gets its first reply if that had no part" {
  with_upgraded_server(() => {
    mall =
      `{"reference":"Mall","duty":{"height_m":4.5,"width_m":1,"speed_m_s":0.5,"traffic":"medium"}}`
    reply = repeat(sign_in(3), "k5", "/orders", mall)
    expect reply.status() == 201 and reply.int_at("id") == 1
  })
}

// ## What that build left in the database

fn with_upgraded_server(scene: fn()) {
  with_older_database(
    steps_before_removal,
    [old_accounts, old_parts, old_order, old_replies],
    scene,
  )
}

const old_accounts: Sql =
  "insert into account (name, role) values ('Eve', 'engineer'), ('Sam', 'sales')"

const old_parts: Sql = """
  with added as (insert into part values ('B3', 1), ('M3', 2) returning number, revision)
  insert into part_revision (number, revision, name, price, rating, made_by)
  select number, generate_series(1, revision), 'Motor', 1,
    jsonb_build_object('kind', 'motor', 'torque_nm', 1, 'speed_rpm', 1, 'inertia_kg_m2', 1,
      'gearbox_mount', 'F', 'brake_mount', 'B'), 2
  from added
  """

const old_order: Sql = """
  insert into sales_order (reference, height_m, width_m, speed_m_s, traffic, made_by)
  values ('Mall', 4.5, 1, 0.5, 'medium', 3)
  """

// The rows for k1 to k5 were copied from a run of that build. Each reply is encrypted under its
// request and key.
const old_replies: Sql = """
  insert into acted_once (who, rank, status, key, sum, response)
  select who, rank, status, chr(10) || chr(10) || key, decode(sum, 'base64'), decode(response, 'base64')
  from (values
  ('2', 2, 201, 'b0ef80fbe5283aac03accdc076064f5c79eb0f4757a6317c65fbfdedf97d86fe',
    'AmUa+6TfpxsKEoIwUHWO86asHWoTWN/AF/mAOMBvfSc=',
    'a2VwdDFZhGMeTp/8lswaoms4rqlv1gqg9ht4u0LpbcBovnytztTI0QM/bPSdqLAnqr0Vf//PUnfm4iEZ1pJ4kyA+TiIV
    Y4BGyNYvy+jyvOhWcnZ6gsBnfnR4+2/qlYrUCwds0uTu5d9nAwNsUaA1r5XE0T7xz/Z6cbk6EJ6dOYWzcjSz+DYGCeRA
    qBn6BEXIFaXo/nyt4rf7zF+OjG9MlkHQXeozIvQ+AXuQT8/LaplPmMn6jHca85RdFiFC58p3VSnKH+c8FyhJoo4XkI+b
    UOr6hfcpFrnl/PYZI9gEQfh2kp6oEm9MlmDyaJiulKE2Y4dfXyudDoMwNdeclR8LJFmH2uAmyBggDD6sgYpQMq9j3GWi
    jALbUvgoX6KI7uwh7tfOeeuIVlYrzNq95Uy97uxNHqB0eAJIuJmMmKclH25CS5zDqKvumzwDH7hiY4z5yHqHOExfweEL
    oEHq3SrmU+/kl00Xm4ziuU3srueu2yf03/lGwrHR'),
  ('2', 2, 200, '5a2861a39a533358aeaa6fe9dda4eeabd1e28c0e260a5a48bd3dddacfcd8d82f',
    'oqDD7V4zeNiUNsf6Jbh58zFmje9qyfk6GzeUPWwWX0Q=',
    'a2VwdDHKL8HRsLnqILAQudFa2BTyaTK4/gMrUHtd5E+/+lDLrpLEDYuP4v6XtyNhWoymV0OwbbQy0RJZu4WNGPZ35zmj
    WYc5IWlaYwXZMyVWSV9QKLlyV586HDu2aQzW6XXnasASa8HWdwtjyw0BIza5oMrEWEVyaV1bug0Vt6v5hRCujBbEvBIg
    LVbfbLDPSXA/3BVSQmyUdON9thpHezxBGEZwQgKpACcNS8ZH5ABsczAGS4ffpYckUzPtW6EUwz10F/M3oorFa8snYFj7
    uOs/drFBKueyV5pgyCQUgLcP795Dxi2qc+5LNE+0jo5avmmsBa8W09PN932Bd/n6QYjtMutphyaMZkclZ5zKWN1I1L1D
    XgtCSV72IZm9yIBsP6bhZpQmqdPTGWVh8xXNtxx+uun3aMpptWI7GvI17XIB5xmA6Bfl8z9IsRoeYG9x1osvwK+4Nmfk
    YXTOTlZkrzUOuaXC2Wv/aYyvEBkbao1/gDcbTbw='),
  ('2', 2, 200, 'd860256da344013189eb573811e80e925ec61a4648534fec460dbb555e46cc1b',
    'LMB0D4Q/GD9GKL/fKZ58Sk+wbr07k/+i2CbTPoBg+Jw=',
    'a2VwdDFxZePG2OBioLX2kT0MV+D0c+rPUhYd9xwgA3CSUG/4HnIpkS4Mj5HvdSe9dtFl7qXWJ5K0HMbnkNil10dfMbJo
    uc9VYh+jd2LmcXty4ent8L5MgOwaDwv6G4bKEAVVp/sNg0Ix2eSbbFqJGD9Kig5xjSdbuXcDo3u46UJa4EfCesmEtE9d
    2AEA0fhiiwE0nLLp+dKv0fkDCgpY3vTk3h48w0z13rbCoPyhXtbTYKthk3Q9ZWYMXWSTP+46sucuCNpG/qujwRGA6OAn
    XgdD+mZxtqaYkblbjHbdLpPmc3N3SJgGXmng30smDYHuiMefxS4QUSFxtRQWYOQMzFvGCLbrloUv8H1Tj7uaOJj8dxci
    QBotFEb6kpZR1jtWBGfKWAim4w4gW94ONNbutBPznraMs8S+QgfwjzocPAP7fCDJxZi1IMiPEOxpoHl9Wx7uWZkMt79F
    rlLyCRqGCpA70fAI7E6+8iY1i0XGnhmQRJF+MkxN'),
  ('2', 2, 201, 'd60d4672fa1eb9497712b2a243ed53fbf0a7b9ea8d6702f942e70e63bc5bb323',
    'F/m41JSvQF9WPwaTWeKh7Mh5KTzbl74ffjQMj5SZ97g=',
    'a2VwdDFsGSKhqOACJowktbdZ9EwmnVrij+SlL+/2KRoRVVc3YhiWH9qNm6S6bmHtBofEXrfVbrHbwxuYpqRHjlHvvbJd
    B5EXSb+bT8/qNNebcbU2aX+tAnetL4DkmNMQX8g1QAUF4PikcWO9zpNmG3fkFeJIFQGKnZR4szhxJPZQO8D/PBVoipH7
    5/at5xyv10oykeXR1+VTJXAxKB0ykcfOv5a72YKMoXZ5NJfYgdy+9452+toNV61CZv1WCc3y/YA3A4LqbkozEnyTan2E
    RYFswcTYiXklcGfm3ClrV9fs5IkkzCP3ukaIxDiu/ax4zZimoZEvXc2xP+gnXFE643yU21bwWCD6L8FvZUlvktK98Z77
    buK0mCmWiIZY63p/I5J9oBrNq/p1jVg1HhP4/QZKJvdTmw1Ow2V0xlN04it0U72Ir+Hobk18rVY+Bzm+TeSAuDYxxGgi
    XH9rLec3PKCSQIlqPqDs5V2HOxEWl0rDD36jl6va'),
  ('3', 0, 201, '5abc3efef93ab337e2ffeb7ecda17ea108dd4f67d1b6e983741368f38e8711c5',
    '+zOMLr3TKf8PxxevUdjgNk+tuLif4xw0vdTedmXhdmg=',
    'a2VwdDEe89csrLSYLgDmf0q9vvUDI+By9uK/c1Sh9Igp3h5nD8hdJgeJnj/FhBzcFJvFXpoQAq7wJ8uyxFNn81D/Ij47
    vfj7PIPo+OHMhS+VblaFBAXLGXxacbmetSQw5XWyqf/s/7Ujbad+UWHyie4J6393adk0kbuJz+oRtQHFD5FuHW7eJn3Y
    xAgc2Ehz4/4ds/Ww0qL2qY0MKkpKokflDqU3CJVsXXmgXZgP9a/y8CevCLjKmYq7B4vXjf+kDYfnVaoNsmtxZarQH6+o
    GCIvs/Ys1/dBW9p/8Teu//81YoapXhlqTz4JHbicOiml9zEZogn3BhBQ1+OndWmsO6mjiGXAGIR+VeDufDcBO+3u/b4+
    x7BYNlCyNc/fU3KICKSB/b8GKvQy2THBXz1SIErhXinCy3zREzo=')
  ) kept (who, rank, status, key, sum, response)
  """
