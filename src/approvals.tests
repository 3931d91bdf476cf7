import tasks
import server/scenarios { kill, start }
import ./inputs { Brake, Coefficients }
import ./samples { brake, gearbox, motor, taller }
import ./scenes {
  Team, add_order, add_part, admin, approve_best, best_selection, conflict_of, database_refuses,
  hire, rerate_brake, revise_coefficients, revise_part, with_mall_approved, with_samples,
}

with scenarios

test "an approval keeps its revisions and figures, whatever changes later" {
  with_samples(team => {
    eve = team.engineer
    for _ in 0..2 { _ = revise_part(eve, "G1", :gearbox(gearbox)) }
    for _ in 0..3 { _ = revise_part(eve, "B1", :brake(brake), 50) }
    _ = revise_coefficients(eve, samples.coefficients)
    figures = eve.get("/orders/1/options").json_at("options.0.figures")

    approved = approve_best(eve)
    expect approved.status() == 201 and approved.int_at("approved_by") == 2
    expect approved.json_at("grounds")
      == `{"order_id":1,"order_revision":1,"coefficients_revision":2,"motor_number":"M1","motor_revision":1,`
        + `"gearbox_number":"G1","gearbox_revision":3,"brake_number":"B1","brake_revision":4,`
        + `"duty":`
        + json.encode(samples.duty)
        + `,"price":250.00,"figures":`
        + figures
        + "}"

    expect revise_part(eve, "B1", :brake(Brake { ..brake, torque_nm: 160 }), 999).status() == 201
    expect revise_coefficients(eve, Coefficients { ..samples.coefficients, friction: 0.2 }).status()
      == 201
    expect team.purchasing.post("/parts/M1/discontinue", "").status() == 200
    kill()
    start([])
    expect team.sales.get("/orders/1/approval").body == approved.body
  })
}

test "nobody but an engineer approves or withdraws" {
  with_samples(team => {
    for other in [admin(), team.sales, team.purchasing] {
      expect approve_best(other).status() == 403
      expect other.delete("/orders/1/approval?seen=1").status() == 403
    }
  })
}

test "a combination that fails isn't approved" {
  with_samples(team => {
    _ = add_part(team.engineer, "B2", :brake(Brake { ..brake, torque_nm: 160 }))
    refused =
      team.engineer.post("/orders/1/approval", best_selection(team.engineer).replace("B1", "B2"))
    expect conflict_of(refused) == "combination_fails" and refused.contains("brake_too_strong")
    expect team.engineer.get("/orders/1/approval").status() == 404
  })
}

test "a selection isn't approved if anything has changed since it was seen" {
  with_samples(team => {
    eve = team.engineer
    for change in 0..6 {
      selection = best_selection(eve)
      _ = match change {
        0 => revise_part(eve, "M1", :motor(motor))
        1 => revise_part(eve, "G1", :gearbox(gearbox))
        2 => revise_part(eve, "B1", :brake(brake))
        3 => revise_coefficients(eve, samples.coefficients)
        4 => team.sales.put("/orders/1/duty", taller)
        else => team.purchasing.post("/parts/G1/discontinue", "")
      }

      code = conflict_of(eve.post("/orders/1/approval", selection))
      expect code == if change == 5 { "part_discontinued" } else { "stale_selection" }
    }
  })
}

test "a selection stays stale if the duty changes back, but is good again once its part is reinstated" {
  with_mall_approved(team => {
    (eve, sam) = (team.engineer, team.sales)
    expect add_order(sam, "Station").int_at("id") == 2
    kept = best_selection(eve, 2)
    expect sam.put("/orders/2/duty", taller).status() == 200
    expect sam.put("/orders/2/duty", json.encode(samples.duty)).int_at("revision") == 3
    refused = eve.post("/orders/2/approval", kept)
    expect conflict_of(refused) == "stale_selection"

    fresh = best_selection(eve, 2)
    expect eve.post("/parts/B1/discontinue", "").status() == 200
    expect eve.post("/parts/B1/reinstate", "").status() == 200
    expect eve.post("/orders/2/approval", fresh).status() == 201
  })
}

test "one order's selection doesn't approve another, even if it would pass there" {
  with_samples(team => {
    expect add_order(team.sales, "Station", Duty { ..samples.duty, height_m: 3 }).int_at("id") == 2
    refused = team.engineer.post("/orders/2/approval", best_selection(team.engineer, 1))
    expect conflict_of(refused) == "wrong_order"
    expect team.engineer.get("/orders/1/approval").status() == 404
    expect team.engineer.get("/orders/2/approval").status() == 404
    expect approve_best(team.engineer, 2).status() == 201
  })
}

test "an approved order can't change until the approval is withdrawn, and that stays on record" {
  with_samples(team => {
    first = approve_best(team.engineer)
    expect conflict_of(approve_best(team.engineer)) == "order_approved"
    expect conflict_of(team.sales.put("/orders/1/duty", taller)) == "order_approved"

    expect team.engineer.delete("/orders/1/approval?seen=1").status() == 204
    expect team.engineer.delete("/orders/1/approval?seen=1").status() == 404
    expect team.sales.put("/orders/1/duty", taller).status() == 200
    expect approve_best(team.engineer).json_at("grounds.duty") == taller

    history = team.sales.get("/orders/1/approvals")
    expect history.int_at("items.size") == 2 and history.int_at("items.0.withdrawn_by") == 2
    expect history.json_at("items.0.grounds") == first.json_at("grounds")
  })
}

test "a canceled order can't be approved" {
  with_samples(team => {
    _ = team.sales.post("/orders/1/cancel", "")
    expect conflict_of(approve_best(team.engineer)) == "order_closed"
  })
}

test "the database itself keeps an approval as it was" {
  with_samples(team => {
    _ = approve_best(team.engineer)
    expect database_refuses("update approval set loaded_stop_m = 0.5")
    expect database_refuses("update approval set price = 1, withdrawn_at = now()")
    expect database_refuses("delete from approval")
    expect database_refuses("update sales_order set height_m = 9")
    expect database_refuses("update sales_order set height_m = 9, revision = 2")

    _ = team.engineer.delete("/orders/1/approval?seen=1")
    expect database_refuses("update approval set withdrawn_at = null")
  })
}

test "of two approvals and a change of duty that arrive together, just one is taken" {
  with_samples(team => {
    selection = best_selection(team.engineer)
    statuses = simulate(only: [], () => tasks.map_index(3, i => {
      if i == 0 { return team.sales.put("/orders/1/duty", taller).status() }
      team.engineer.post("/orders/1/approval", selection).status()
    }))

    expect statuses.count(status => status == 409) == 2
    expect team.sales.get("/orders/1/approvals").int_at("items.size")
      == if statuses[0] == 200 { 0 } else { 1 }
  })
}

// ## Replacing an approval

// Sends a replacement for Mall that has to leave its history as it was, and returns the code.
fn refusal_of(team: Team, replaces: Int, selection: Str) -> Text {
  history = team.sales.get("/orders/1/approvals").body
  refused = scenes.replace_approval(team.engineer, replaces, selection)
  expect team.sales.get("/orders/1/approvals").body == history
  conflict_of(refused)
}

test "a replaced approval stays on record, withdrawn by whoever replaced it" {
  with_mall_approved(team => {
    (first, ed) = (team.sales.get("/orders/1/approval"), hire("ed", :engineer))
    rerate_brake(team, "B1", 80, 450)
    rerate_brake(team, "B2", 100, 520)
    selection = best_selection(ed)

    second = scenes.replace_approval(ed, 1, selection)
    expect second.status() == 201 and second.json_at("grounds.price") == "4920.00"
    expect second.int_at("approved_by") == 5
    expect team.sales.get("/orders/1/approval").body == second.body

    history = team.sales.get("/orders/1/approvals")
    expect history.int_at("items.size") == 2 and history.json_at("items.1") == second.body
    expect history.json_at("items.0.grounds") == first.json_at("grounds")
    expect history.int_at("items.0.approved_by") == 2
    expect history.int_at("items.0.withdrawn_by") == 5

    expect refusal_of(team, 1, selection) == "approval_changed"
    expect team.sales.post("/orders/1/complete", "").status() == 200
    expect refusal_of(team, 1, selection) == "order_closed"
  })
}

test "an approval is only replaced by a fresh selection that passes, even of the same parts" {
  with_mall_approved(team => {
    eve = team.engineer
    failing = eve.get("/orders/1/check?motor=M1&gearbox=G1&brake=B2").json_at("selection")
    expect refusal_of(team, 1, failing) == "combination_fails"

    stale = best_selection(eve)
    rerate_brake(team, "B1", 105, 500)
    expect refusal_of(team, 1, stale) == "stale_selection"
    expect eve.get("/orders/1/approval").int_at("id") == 1
    expect eve.get("/orders/1/approvals").int_at("items.size") == 1

    second = scenes.replace_approval(eve, 1, best_selection(eve))
    expect second.status() == 201 and second.json_at("grounds.price") == "4900.00"

    expect scenes.withdraw_approval(eve).status() == 204
    expect refusal_of(team, second.int_at("id"), best_selection(eve)) == "not_approved"
  })
}

test "a replacement that has several things wrong is refused for the first" {
  with_mall_approved(team => {
    (eve, selection) = (team.engineer, best_selection(team.engineer))
    expect add_order(team.sales, "Station").int_at("id") == 2
    stations = best_selection(eve, 2)
    expect approve_best(eve, 2).int_at("id") == 2
    expect team.purchasing.post("/parts/B1/discontinue", "").status() == 200

    expect refusal_of(team, 1, selection) == "part_discontinued"
    expect refusal_of(team, 1, stations) == "wrong_order"
    expect refusal_of(team, 2, stations) == "approval_changed"
    expect scenes.replace_approval(eve, 1, selection.replace("M1", "M9")).text_at("code")
      == "unknown_part"
    expect scenes.replace_approval(eve, 1, selection, order: 9).status() == 404

    expect eve.delete("/orders/1/approval?seen=1").status() == 204
    expect refusal_of(team, 2, stations) == "not_approved"
    expect team.sales.post("/orders/1/cancel", "").status() == 200
    expect refusal_of(team, 2, stations) == "order_closed"
    expect eve.get("/orders/2/approval").int_at("id") == 2
  })
}

test "nobody but an engineer replaces an approval" {
  with_mall_approved(team => {
    for other in [admin(), team.sales, team.purchasing] {
      expect scenes.replace_approval(other, 1, best_selection(other)).status() == 403
    }
  })
}

test "a retry doesn't replace an approval twice, even if a reply is lost" {
  with_mall_approved(team => {
    selection = best_selection(team.engineer)
    eve = team.engineer.with_header("idempotency-key", "k")
    _ = simulate(only: [:lost_reply], () => scenes.replace_approval(eve, 1, selection))
    expect scenes.replace_approval(eve, 1, selection).status() == 201
    expect team.sales.get("/orders/1/approvals").int_at("items.size") == 2
  })
}
