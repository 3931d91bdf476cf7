// Revisions, removals and withdrawals that were meant for something that has since changed.
import json
import random
import server/scenarios { TestClient }
import ./inputs { Brake, Coefficients, Price, Torque }
import ./samples { brake, motor }
import ./scenes {
  add_part, approve_best, best_selection, conflict_of, hire, replace_approval, revision_body,
  with_mall_approved, with_server,
}

with scenarios

fn brake_body(torque_nm: Torque, price: Price = 450) -> Text {
  revision_body("brake", :brake(Brake { ..brake, torque_nm }), price)
}

// Sends a revision and its preview.
fn expect_stale(by: TestClient, path: Str, seen: Int, body: Str) {
  for route in ["revisions", "revisions/preview"] {
    expect conflict_of(by.post("{path}/{route}?seen={seen}", body)) == "stale_revision"
  }
}

test "a late revision doesn't undo a re-rating" {
  with_mall_approved(team => {
    ed = hire("ed", :engineer)
    rerated = team.engineer.post("/parts/B1/revisions?seen=1", brake_body(80))
    expect rerated.status() == 201 and rerated.int_at("revision") == 2

    for seen in [1, 3] { expect_stale(ed, "/parts/B1", seen, brake_body(105, 470)) }
    expect ed.get("/parts/B1/revisions").int_at("items.size") == 2
    expect conflict_of(team.sales.post("/orders/1/complete", "")) == "approval_fails"

    repriced = ed.post("/parts/B1/revisions?seen=2", brake_body(80, 470))
    expect repriced.status() == 201 and repriced.int_at("revision") == 3
  })
}

test "late coefficients don't undo a colleague's" {
  with_mall_approved(team => {
    ed = hire("ed", :engineer)
    crowded = json.encode(Coefficients { ..samples.coefficients, passengers_kg_per_m2: 750 })
    saved = team.engineer.post("/coefficients/revisions?seen=1", crowded)
    expect saved.status() == 201 and saved.int_at("revision") == 2

    rougher = json.encode(Coefficients { ..samples.coefficients, friction: 0.03 })
    for seen in [1, 0] { expect_stale(ed, "/coefficients", seen, rougher) }
    expect ed.get("/coefficients").json_at("coefficients") == crowded
  })
}

test "the first coefficients follow revision 0" {
  with_server(() => {
    (eve, first) = (hire("eve", :engineer), json.encode(samples.coefficients))
    expect_stale(eve, "/coefficients", 1, first)
    expect conflict_of(eve.post("/coefficients/revisions/preview?seen=0", first))
      == "no_coefficients"
    expect eve.post("/coefficients/revisions?seen=0", first).status() == 201
  })
}

test "a repeat of a saved revision gets its first reply, though what it saw is old by then" {
  with_mall_approved(team => {
    keyed = team.engineer.with_header("idempotency-key", "k")
    first = keyed.post("/parts/B2/revisions?seen=1", brake_body(100))
    expect team.engineer.post("/parts/B2/revisions?seen=2", brake_body(101)).status() == 201

    repeat = keyed.post("/parts/B2/revisions?seen=1", brake_body(100))
    expect repeat.status() == 201 and repeat.int_at("revision") == 2 and repeat.body == first.body
    expect team.sales.get("/parts/B2/revisions").int_at("items.size") == 3
    expect team.sales.get("/parts/B2").json_at("rating.torque_nm") == "101.0"
  })
}

test "a stale revision doesn't use up its key, but a saved one does" {
  with_mall_approved(team => {
    (keyed, body) = (team.engineer.with_header("idempotency-key", "k"), brake_body(100))
    expect conflict_of(keyed.post("/parts/B2/revisions?seen=7", body)) == "stale_revision"
    expect keyed.post("/parts/B2/revisions?seen=1", body).status() == 201
    expect conflict_of(keyed.post("/parts/B2/revisions?seen=2", body)) == "key_reused"
    expect team.sales.get("/parts/B2/revisions").int_at("items.size") == 2
  })
}

// ## Removals

test "a late removal doesn't delete the corrected part" {
  with_mall_approved(team => {
    eve = team.engineer
    expect add_part(eve, "B3", :motor(motor)).status() == 201
    expect eve.delete("/parts/B3?seen=1").status() == 204
    expect add_part(eve, "B3", :brake(brake)).int_at("revision") == 2
    expect conflict_of(eve.delete("/parts/B3?seen=1")) == "stale_revision"

    expect eve.post("/parts/B3/revisions?seen=2", brake_body(105)).status() == 201
    expect eve.delete("/parts/B3?revision=3").status() == 400
    history = eve.get("/parts/B3/revisions")
    expect history.int_at("items.0.revision") == 2 and history.int_at("items.1.revision") == 3

    expect eve.post("/parts/B3/discontinue", "").status() == 200
    expect eve.delete("/parts/B3?seen=3").status() == 204
    expect eve.delete("/parts/B3?seen=3").status() == 404
  })
}

test "asking to remove one revision doesn't remove them all, even with a `seen` that's current" {
  with_mall_approved(team => {
    expect team.engineer.post("/parts/B2/revisions?seen=1", brake_body(100)).status() == 201
    expect team.engineer.delete("/parts/B2?revision=2&seen=2").status() == 400
    expect team.sales.get("/parts/B2/revisions").int_at("items.size") == 2
  })
}

test "a removal is only carried out if all of its query was understood" {
  with_mall_approved(team => {
    var rng = random.new(1)
    words = ["rev", "revisions", "only", "after", "Seen", "seen2", "_", "%C3%A9"]
    for _ in 0..50 {
      name = List.filled_by(1 + rng.below(2), _ => words[rng.below(words.size)]).join("_")
      other = name + ["", "=", "=1", "=true"][rng.below(4)]
      query = if rng.below(2) == 0 { "seen=1&{other}" } else { "{other}&seen=1" }
      expect team.engineer.delete("/parts/B2?{query}").status() == 400
    }

    expect team.engineer.delete("/parts/B2?seen=1").status() == 204
  })
}

// ## Withdrawals

test "a late withdrawal doesn't take away a new approval" {
  with_mall_approved(team => {
    (eve, ed) = (team.engineer, hire("ed", :engineer))
    expect replace_approval(eve, 1, best_selection(eve)).int_at("id") == 2
    expect conflict_of(ed.delete("/orders/1/approval?seen=1")) == "approval_changed"
    expect ed.get("/orders/1/approval").int_at("id") == 2

    expect ed.delete("/orders/1/approval?seen=2").status() == 204
    expect ed.delete("/orders/1/approval?seen=2").status() == 404

    expect approve_best(eve).status() == 201
    expect team.sales.post("/orders/1/complete", "").status() == 200
    expect conflict_of(ed.delete("/orders/1/approval?seen=1")) == "order_closed"
  })
}

test "a repeated withdrawal doesn't take away a new approval" {
  with_mall_approved(team => {
    keyed = team.engineer.with_header("idempotency-key", "w")
    expect keyed.delete("/orders/1/approval?seen=1").status() == 204
    expect approve_best(team.engineer).int_at("id") == 2
    expect keyed.delete("/orders/1/approval?seen=1").status() == 204
    expect team.sales.get("/orders/1/approval").int_at("id") == 2
  })
}

// ## The order of refusals

// Sends each of the six requests that take a `seen`, and returns their statuses.
fn send_each(by: TestClient, query: Str) -> List<Int> {
  coefficients = json.encode(samples.coefficients)
  [
    by.post("/parts/B2/revisions/preview{query}", brake_body(100)),
    by.post("/parts/B2/revisions{query}", brake_body(100)),
    by.delete("/parts/B2{query}"),
    by.post("/coefficients/revisions/preview{query}", coefficients),
    by.post("/coefficients/revisions{query}", coefficients),
    by.delete("/orders/1/approval{query}"),
  ].map(reply => reply.status())
}

test "`seen` has to be an integer, any wrong one gets 409, and a refusal changes nothing" {
  with_mall_approved(team => {
    paths = ["/parts", "/coefficients", "/orders/1/approvals"]
    before = paths.map(path => team.sales.get(path).body)
    for query in ["", "?seen=", "?seen=x", "?seen=1.5", "?seen=1&seen=2"] {
      expect send_each(team.engineer, query) == [400; 6]
    }

    for seen in ["7", "0", "-1", "18446744073709551617"] {
      expect send_each(team.engineer, "?seen={seen}") == [409; 6]
    }

    for query in ["?seen=7", ""] {
      expect send_each(team.sales, query) == [403; 6]
      expect send_each(scenarios.anonymous(), query) == [401; 6]
    }

    expect paths.map(path => team.sales.get(path).body) == before
  })
}

test "a stale revision or removal is refused after a 400 or a 404, and before any other 409" {
  with_mall_approved(team => {
    (eve, motors) = (team.engineer, revision_body("B1", :motor(motor)))
    for route in ["revisions", "revisions/preview"] {
      expect conflict_of(eve.post("/parts/B1/{route}?seen=7", motors)) == "stale_revision"
      expect conflict_of(eve.post("/parts/B1/{route}?seen=1", motors)) == "wrong_kind"
      expect eve.post("/parts/B9/{route}?seen=7", motors).status() == 404
      for name in ["", `\u0000`] {
        expect eve.post("/parts/B1/{route}?seen=7", motors.replace("Revised B1", name)).status()
          == 400
      }
    }

    expect conflict_of(eve.delete("/parts/B1?seen=7")) == "stale_revision"
    expect conflict_of(eve.delete("/parts/B1?seen=1")) == "part_approved"
    expect eve.delete("/parts/B9?seen=7").status() == 404
  })
}
