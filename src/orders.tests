import tasks
import server/scenarios
import ./inputs { Brake, Coefficients, Gearbox, Motor, StopRange }
import ./samples { brake, gearbox, motor, taller }
import ./scenes {
  Team, admin, approve_best, conflict_of, database_refuses, hire, rerate_brake, revise_coefficients,
  revise_part, with_mall_approved, with_samples, with_server,
}
import ./sizing { Fault }

with scenarios

test "sales staff enter an order, and its revision counts changes to its duty" {
  with_server(() => {
    (sam, pat) = (hire("sam", :sales), hire("pat", :purchasing))
    expect scenes.add_order(sam, "Mall").int_at("revision") == 1
    expect conflict_of(scenes.add_order(sam, "Mall")) == "reference_taken"
    expect pat.get("/orders/1").json_at("duty") == json.encode(samples.duty)

    expect sam.put("/orders/1/duty", taller).int_at("revision") == 2
    expect sam.put("/orders/1/duty", taller).int_at("revision") == 2
    expect pat.get("/orders?reference=Mall").json_at("items.0.duty") == taller
    expect sam.put("/orders/9/duty", taller).status() == 404
  })
}

test "nobody else changes orders" {
  with_server(() => {
    _ = scenes.add_order(hire("sam", :sales), "Mall")
    for other in [admin(), hire("eve", :engineer), hire("pat", :purchasing)] {
      expect scenes.add_order(other, "Station").status() == 403
      expect other.put("/orders/1/duty", taller).status() == 403
      expect other.post("/orders/1/cancel", "").status() == 403
      expect other.post("/orders/1/complete", "").status() == 403
    }
  })
}

test "a duty that's out of range is refused, as when it's in the wrong unit" {
  with_server(() => {
    sam = hire("sam", :sales)
    _ = scenes.add_order(sam, "Mall")
    for (good, bad) in [
      ("4.600", "4600"),
      ("4.600", "0"),
      ("1.000", "-1"),
      ("0.500", "30"),
      ("medium", "busy"),
    ] {
      expect sam.put("/orders/1/duty", taller.replace(good, bad)).status() == 400
    }
  })
}

test "a canceled order is final" {
  with_server(() => {
    sam = hire("sam", :sales)
    for reference in ["Mall", "Station"] { _ = scenes.add_order(sam, reference) }
    expect sam.post("/orders/1/cancel", "").text_at("status") == "canceled"
    expect conflict_of(sam.put("/orders/1/duty", taller)) == "order_closed"
    expect sam.get("/orders?status=open").text_at("items.0.reference") == "Station"
    expect database_refuses("update sales_order set status = 'open' where id = 1")
  })
}

test "sending an order the duty that it has changes nothing, and is only refused once it's closed" {
  with_mall_approved(team => {
    (sam, own) = (team.sales, json.encode(samples.duty))
    approval = sam.get("/orders/1/approval").body
    unchanged = sam.put("/orders/1/duty", own)
    expect unchanged.status() == 200 and unchanged.int_at("revision") == 1
    changed = sam.put("/orders/1/duty", json.encode(Duty { ..samples.duty, height_m: 4.501 }))
    expect conflict_of(changed) == "order_approved"

    expect sam.post("/orders/1/cancel", "").status() == 200
    late = sam.put("/orders/1/duty", own)
    expect conflict_of(late) == "order_closed"
    expect sam.get("/orders/1/approval").body == approval
  })
}

test "a retry doesn't enter an order twice, even if a reply is lost" {
  with_server(() => {
    sam = hire("sam", :sales).with_header("idempotency-key", "k")
    _ = simulate(only: [:lost_reply], () => scenes.add_order(sam, "Mall"))
    expect scenes.add_order(sam, "Mall").status() == 201
    expect sam.get("/orders").int_at("items.size") == 1
  })
}

test "only an approved order is completed, and its approval is then final" {
  with_samples(team => {
    expect conflict_of(team.sales.post("/orders/1/complete", "")) == "not_approved"
    _ = approve_best(team.engineer)
    expect team.sales.post("/orders/1/complete", "").text_at("status") == "completed"
    expect conflict_of(team.sales.post("/orders/1/cancel", "")) == "order_closed"
    expect conflict_of(team.engineer.delete("/orders/1/approval?seen=1")) == "order_closed"
    expect database_refuses("update approval set withdrawn_at = now()")
  })
}

test "an order isn't completed while its approval is being withdrawn" {
  with_samples(team => {
    _ = approve_best(team.engineer)
    statuses = simulate(
      only: [],
      () => tasks.all(
        () => team.sales.post("/orders/1/complete", "").status(),
        () => team.engineer.delete("/orders/1/approval?seen=1").status(),
      ),
    )
    expect statuses == (200, 409) or statuses == (409, 204)
  })
}

// ## Completing an order after a revision

fn expect_mall_refused(team: Team, faults: [Fault]) {
  before = ["/orders/1", "/orders/1/approval"].map(path => team.sales.get(path).body)
  refused = team.sales.post("/orders/1/complete", "")
  expect conflict_of(refused) == "approval_fails"
  expect Fault.all.filter(fault => refused.text_at("error").contains(fault.name)) == faults
  expect ["/orders/1", "/orders/1/approval"].map(path => team.sales.get(path).body) == before
}

fn expect_mall_completed(team: Team) {
  approval = team.sales.get("/orders/1/approval").body
  completed = team.sales.post("/orders/1/complete", "")
  expect completed.status() == 200 and completed.text_at("status") == "completed"
  expect team.sales.get("/orders/1").body == completed.body
  expect team.sales.get("/orders/1/approval").body == approval
}

test "an order whose brake is now too weak isn't completed, and can be canceled" {
  with_mall_approved(team => {
    approval = team.sales.get("/orders/1/approval").body
    rerate_brake(team, "B1", 80)
    expect_mall_refused(team, [:brake_too_weak])
    expect team.sales.get("/orders/1").text_at("status") == "open"
    expect team.sales.get("/orders/1/approval").body == approval
    expect team.sales.post("/orders/1/cancel", "").status() == 200
  })
}

test "an order is completed once its brake is just strong enough again" {
  with_mall_approved(team => {
    rerate_brake(team, "B1", 87.3)
    expect_mall_refused(team, [:brake_too_weak])
    rerate_brake(team, "B1", 87.4)
    expect_mall_completed(team)
    approval = team.sales.get("/orders/1/approval")
    expect approval.int_at("grounds.brake_revision") == 1
    expect approval.json_at("grounds.figures.loaded_stop_m") == "0.593"
  })
}

test "an order is completed once its brake is just gentle enough again" {
  with_mall_approved(team => {
    rerate_brake(team, "B1", 117.7)
    expect_mall_refused(team, [:brake_too_strong])
    rerate_brake(team, "B1", 117.6)
    expect_mall_completed(team)
  })
}

test "an order isn't completed if it fails under the coefficients in force" {
  with_mall_approved(team => {
    crowded = Coefficients { ..samples.coefficients, passengers_kg_per_m2: 800 }
    _ = revise_coefficients(team.engineer, crowded)
    expect_mall_refused(team, [:motor_too_weak, :brake_too_weak])

    slow_only = StopRange { up_to_speed_m_s: 0.499, min_m: 0.2, max_m: 1 }
    _ = revise_coefficients(team.engineer, Coefficients {
      ..samples.coefficients,
      stop_ranges: [slow_only],
    })

    expect_mall_refused(team, [:no_stop_range])
  })
}

test "an order whose brake no longer bolts on is completed with a new approval" {
  with_mall_approved(team => {
    _ = revise_part(team.engineer, "B1", :brake(Brake { ..brake, motor_mount: "b20" }))
    expect_mall_refused(team, [:brake_mount_differs])

    rerate_brake(team, "B2", 100)
    expect team.engineer.delete("/orders/1/approval?seen=1").status() == 204
    expect approve_best(team.engineer).text_at("grounds.brake_number") == "B2"
    expect_mall_completed(team)
  })
}

test "a refused completion names every fault, when there are as many as can be" {
  with_mall_approved(team => {
    _ = revise_part(team.engineer, "M1", :motor(Motor {
      torque_nm: 1,
      speed_rpm: 500,
      inertia_kg_m2: 0.001,
      gearbox_mount: "F300",
      brake_mount: "B25",
    }))

    _ = revise_part(team.engineer, "G1", :gearbox(Gearbox { ..gearbox, max_output_torque_nm: 1 }))
    rerate_brake(team, "B1", 50)
    expect_mall_refused(team, Fault.all.filter(fault => fault is not :no_stop_range))
  })
}

test "a new price and a discontinued part don't stop a completion" {
  with_mall_approved(team => {
    expect revise_part(team.engineer, "B1", :brake(brake), 500).status() == 201
    expect team.purchasing.post("/parts/B1/discontinue", "").status() == 200
    expect_mall_completed(team)
    expect team.sales.get("/orders/1/approval").json_at("grounds.price") == "4850.00"
  })
}

test "a discontinued part's latest rating is judged like any other's" {
  with_mall_approved(team => {
    rerate_brake(team, "B1", 80)
    expect team.purchasing.post("/parts/B1/discontinue", "").status() == 200
    expect_mall_refused(team, [:brake_too_weak])
  })
}

test "a completed order stays so when its brake is re-rated" {
  with_mall_approved(team => {
    expect_mall_completed(team)
    rerate_brake(team, "B1", 80)
    expect team.sales.get("/orders/1").text_at("status") == "completed"
    again = team.sales.post("/orders/1/complete", "")
    expect conflict_of(again) == "order_closed"
  })
}
