import server/scenarios { Reply }
import ./samples { brake, motor }
import ./scenes {
  Team, add_order, add_part, conflict_of, hire, malls_options, options_in, revise_coefficients,
  revise_part, with_mall_approved, with_samples, with_server,
}

with scenarios

test "an option shows its revisions and figures" {
  with_samples(team => {
    reply = team.sales.get("/orders/1/options")
    expect reply.json_at("needed_torque_nm") == "5933.1"
    expect reply.json_at("options.0.selection")
      == `{"order_id":1,"order_revision":1,"coefficients_revision":1,"motor":{"number":"M1","revision":1},`
        + `"gearbox":{"number":"G1","revision":1},"brake":{"number":"B1","revision":1}}`
    expect reply.json_at("options.0.figures")
      == `{"needed_torque_nm":5933.1,"delivered_torque_nm":6930.0,"running_speed_m_s":0.503,`
        + `"empty_stop_m":0.223,"loaded_stop_m":0.593,"min_stop_m":0.200,"max_stop_m":1.000}`
  })
}

test "options are ranked by price and then by number, and those that fail are left out" {
  with_samples(team => {
    _ = add_part(team.engineer, "M0", :motor(motor), 100)
    _ = add_part(team.engineer, "B2", :brake(brake), 99.99)
    _ = add_part(team.engineer, "B-big", :brake(Brake { ..brake, torque_nm: 160 }), 1)
    _ = add_part(team.engineer, "B-odd", :brake(Brake { ..brake, motor_mount: "b20" }), 1)

    all = team.sales.get("/orders/1/options")
    expect options_in(all)
      == ["M0 G1 B2 299.99", "M1 G1 B2 299.99", "M0 G1 B1 300.00", "M1 G1 B1 300.00"]
    expect all.json_at("has_more") == "false"

    first = team.sales.get("/orders/1/options?limit=1")
    expect options_in(first) == ["M0 G1 B2 299.99"] and first.json_at("has_more") == "true"
    expect team.sales.get("/orders/1/options?limit=0").status() == 400
  })
}

test "a tie goes by the part numbers' ASCII order" {
  with_mall_approved(team => {
    for number in ["a1", "B9", "_1", "B10", "B-1"] {
      expect add_part(team.engineer, number, :brake(brake), 450).status() == 201
    }

    expect malls_options(team)
      == ["B-1", "B1", "B10", "B9", "_1", "a1"].map(number => "M1 G1 {number} 4850.00")
  })
}

test "a canceled order still has its options" {
  with_mall_approved(team => {
    expect team.sales.post("/orders/1/cancel", "").status() == 200
    expect malls_options(team) == ["M1 G1 B1 4850.00"]
  })
}

test "options follow today's parts, coefficients and duty" {
  change = each("discontinue", "revise", "coefficients", "duty")
  with_samples(team => {
    _ = match change {
      "discontinue" => team.purchasing.post("/parts/G1/discontinue", "")
      "revise" => revise_part(team.engineer, "B1", :brake(Brake { ..brake, torque_nm: 160 }))
      "coefficients" => revise_coefficients(team.engineer, inputs.Coefficients {
        ..samples.coefficients,
        friction: 0.2,
      })
      else => team.sales.put("/orders/1/duty", json.encode(inputs.Duty {
        ..samples.duty,
        traffic: :heavy,
      }))
    }

    expect malls_options(team).is_empty()
  })
}

test "there are no options until the coefficients have been entered" {
  with_server(() => {
    sam = hire("sam", :sales)
    _ = add_order(sam, "Mall")
    expect conflict_of(sam.get("/orders/1/options")) == "no_coefficients"
    expect sam.get("/orders/2/options").status() == 404
  })
}

test "a check says why a combination fails" {
  with_samples(team => {
    _ = add_part(team.engineer, "B2", :brake(Brake { torque_nm: 160, motor_mount: "B25" }))
    _ = add_part(team.engineer, "B3", :brake(Brake { ..brake, torque_nm: 10 }))
    path = "/orders/1/check?motor=M1&gearbox=G1&brake="

    expect team.sales.get("{path}B1").body
      == team.sales.get("/orders/1/options").json_at("options.0")
    expect team.sales.get("{path}B2").json_at("faults")
      == `["brake_mount_differs","brake_too_strong"]`
    expect team.sales.get("{path}B3").json_at("figures.loaded_stop_m") == "null"
    expect team.sales.get("{path}B4").text_at("code") == "unknown_part"
    expect team.sales.get("{path}M1").text_at("code") == "unknown_part"

    _ = team.purchasing.post("/parts/B1/discontinue", "")
    expect conflict_of(team.sales.get("{path}B1")) == "part_discontinued"
  })
}

// Checks M1, G1 and B1 for an order.
fn check_samples(team: Team, order: Int) -> Reply {
  team.sales.get("/orders/{order}/check?motor=M1&gearbox=G1&brake=B1")
}

fn speed_and_stops(check: Reply) -> Text {
  figures = ["running_speed_m_s", "empty_stop_m", "loaded_stop_m"]
  figures.map(figure => check.json_at("figures.{figure}")).join(" ")
}

test "the speed's tolerance applies to the speed that's shown" {
  with_mall_approved(team => {
    // This runs at 0.52517 m/s, and Mall allows up to 0.525.
    _ = revise_part(team.engineer, "M1", :motor(Motor { ..motor, speed_rpm: 1_003 }))
    near = check_samples(team, 1)
    expect speed_and_stops(near) == "0.525 0.244 0.647" and near.json_at("faults") == "[]"
    expect team.sales.get("/reports/failing-approvals").int_at("items.size") == 0

    _ = revise_part(team.engineer, "M1", :motor(Motor { ..motor, speed_rpm: 1_004 }))
    fast = check_samples(team, 1)
    expect speed_and_stops(fast) == "0.526 0.244 0.648"
    expect fast.json_at("faults") == `["wrong_speed"]`
    expect team.sales.get("/reports/failing-approvals").text_at("items.0.reference") == "Mall"
  })
}

test "an order that's faster than the last stop range is accepted, and has no option" {
  with_mall_approved(team => {
    fast = inputs.Duty { ..samples.duty, speed_m_s: 0.751 }
    expect add_order(team.sales, "Metro", fast).status() == 201
    expect team.sales.get("/orders/2/options").body
      == `{"needed_torque_nm":5933.1,"options":[],"has_more":false}`

    check = check_samples(team, 2)
    expect check.json_at("faults") == `["wrong_speed","no_stop_range"]`
    expect speed_and_stops(check) == "0.503 0.223 0.593"
    for limit in ["min_stop_m", "max_stop_m"] { expect check.json_at("figures.{limit}") == "null" }

    expect team.purchasing.get("/reports/sole-parts").json_at("items")
      == `[{"order_id":1,"reference":"Mall","has_option":true,"sole_parts":["M1","G1","B1"]},`
        + `{"order_id":2,"reference":"Metro","has_option":false,"sole_parts":[]}]`
  })
}
