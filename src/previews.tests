import server/scenarios { Reply, TestClient }
import ./inputs { Brake, Duty, Rating, Torque }
import ./samples { brake, motor }
import ./scenes {
  Team, add_order, add_part, admin, conflict_of, hire, rerate_brake, revision_body,
  with_mall_approved, with_server,
}

with scenarios

const coefficients_path: Str = "/coefficients/revisions/preview"

fn lines_of(reply: Reply) -> List<Text> {
  expect reply.status() == 200
  json.decode<Report<Affected>>(reply.body).items.map(it => {
    "{it.reference}: {it.effects.map(effect => effect.name).join(" ")} ({it.faults.map(fault => fault.name).join(" ")})"
  })
}

fn preview(by: TestClient, number: Str, rating: Rating) -> Reply {
  path = "/parts/{number}"
  by.post("{path}/revisions/preview?seen={scenes.seen_at(path)}", revision_body(number, rating))
}

fn with_brake_at(team: Team, number: Str, torque_nm: Torque) -> List<Text> {
  lines_of(preview(team.engineer, number, :brake(Brake { ..brake, torque_nm })))
}

fn with_passengers_at(
  team: Team,
  passengers_kg_per_m2: inputs.Density,
  query: Str = "",
) -> List<Text> {
  new = Coefficients { ..samples.coefficients, passengers_kg_per_m2 }
  lines_of(team.engineer.post("{coefficients_path}?seen=1{query}", json.encode(new)))
}

test "a preview lists an approval that would break, and saves nothing" {
  with_mall_approved(team => {
    expect with_brake_at(team, "B1", 87.4).is_empty()
    expect preview(team.engineer, "B1", :brake(Brake { ..brake, torque_nm: 87.3 })).body
      == `{"items":[{"order_id":1,"reference":"Mall","effects":["approval_breaks","loses_last_option"],"faults":["brake_too_weak"]}],"next":null}`
    expect team.sales.get("/parts/B1").int_at("revision") == 1
    expect team.sales.get("/reports/failing-approvals").int_at("items.size") == 0
  })
}

test "an approval can break while the order keeps an option" {
  with_mall_approved(team => {
    rerate_brake(team, "B2", 100)
    expect with_brake_at(team, "B1", 120) == ["Mall: approval_breaks (brake_too_strong)"]
  })
}

test "a preview lists only what would change" {
  with_mall_approved(team => {
    rerate_brake(team, "B1", 80, 450)
    expect with_brake_at(team, "B1", 105) == ["Mall: approval_recovers gains_first_option ()"]
    expect with_brake_at(team, "B2", 100) == ["Mall: gains_first_option (brake_too_weak)"]
    expect with_brake_at(team, "B1", 120).is_empty()

    expect team.sales.post("/orders/1/cancel", "").status() == 200
    expect with_brake_at(team, "B1", 105).is_empty()
  })
}

test "a discontinued part stays discontinued in a preview" {
  with_mall_approved(team => {
    rerate_brake(team, "B1", 105, 500)
    expect team.purchasing.post("/parts/B1/discontinue", "").status() == 200
    rerate_brake(team, "B1", 80, 500)
    expect with_brake_at(team, "B1", 105) == ["Mall: approval_recovers ()"]

    // No approval has this one.
    expect team.purchasing.post("/parts/B2/discontinue", "").status() == 200
    expect with_brake_at(team, "B2", 105).is_empty()
  })
}

test "new coefficients are previewed on every open order, approved or not" {
  with_mall_approved(team => {
    heights: List<(Text, inputs.Height)> = [("Depot", 3), ("Station", 5), ("Airport", 5.5)]
    for (reference, height_m) in heights {
      expect add_order(team.sales, reference, Duty { ..samples.duty, height_m }).status() == 201
    }

    expect with_passengers_at(team, 800) == [
      "Mall: approval_breaks loses_last_option (motor_too_weak brake_too_weak)",
      "Station: loses_last_option ()",
    ]
    expect with_passengers_at(team, 800, "&after=1") == ["Station: loses_last_option ()"]
    expect with_passengers_at(team, 500) == ["Airport: gains_first_option ()"]
    expect team.sales.get("/coefficients").int_at("revision") == 1
  })
}

test "nobody but an engineer previews" {
  with_mall_approved(team => {
    for other in [admin(), team.sales, team.purchasing] {
      expect preview(other, "B1", :brake(brake)).status() == 403
      expect other.post("{coefficients_path}?seen=1", json.encode(samples.coefficients)).status()
        == 403
    }
  })
}

test "a preview is refused just as the revision is" {
  with_mall_approved(team => {
    (good, motors) = (revision_body("B1", :brake(brake)), revision_body("B1", :motor(motor)))
    with_nul = good.replace("Revised", `\u0000`)
    coefficients = json.encode(samples.coefficients)
    for (path, body, status) in [
      ("/parts/B1/revisions", motors, 409),
      ("/parts/B9/revisions", good, 404),
      ("/parts/b1/revisions", good, 404),
      ("/parts/B1/revisions", good.replace("105.0", "0"), 400),
      ("/parts/B1/revisions", good.replace("105.0", "105.05"), 400),
      ("/parts/B1/revisions", good.replace("Revised B1", ""), 400),
      ("/parts/B1/revisions", with_nul, 400),
      ("/parts/B1/revisions", good.replace("B20", `B\u0000`), 400),
      ("/parts/B9/revisions", with_nul, 404),
      ("/coefficients/revisions", coefficients.replace("600", "0"), 400),
      ("/coefficients/revisions", good, 400),
    ] {
      (previewed, saved) = (
        team.engineer.post("{path}/preview?seen=1", body),
        team.engineer.post("{path}?seen=1", body),
      )
      expect previewed.status() == status and saved.status() == status
      expect previewed.body == saved.body
    }

    expect conflict_of(preview(team.engineer, "B1", :motor(motor))) == "wrong_kind"
  })
}

test "a preview doesn't use up the idempotency key of the revision that follows it" {
  with_mall_approved(team => {
    eve = team.engineer.with_header("idempotency-key", "k")
    expect preview(eve, "B1", :brake(brake)).status() == 200
    expect scenes.revise_part(eve, "B1", :brake(brake)).int_at("revision") == 2
  })
}

test "there's no preview until there are coefficients" {
  with_server(() => {
    eve = hire("eve", :engineer)
    expect add_part(eve, "B1", :brake(brake)).status() == 201
    for refused in [
      preview(eve, "B1", :brake(brake)),
      eve.post("{coefficients_path}?seen=0", json.encode(samples.coefficients)),
    ] {
      expect conflict_of(refused) == "no_coefficients"
    }

    expect preview(eve, "B9", :brake(brake)).status() == 404
  })
}
