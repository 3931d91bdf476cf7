import server/scenarios
import ./inputs { Brake, Duty, Motor }
import ./samples { brake, gearbox, motor }
import ./scenes { Team, add_order, add_part, approve_best, with_samples }

with scenarios

// Mall can have either motor. Station is busier, and needs M2. Nothing suits Tower.
fn with_three_orders(scene: fn(Team)) {
  with_samples(team => {
    _ = add_part(team.engineer, "M2", :motor(Motor { ..motor, torque_nm: 130 }), 200)
    _ = add_part(team.engineer, "G2", :gearbox(gearbox), 200)
    _ = add_part(team.engineer, "B-big", :brake(Brake { ..brake, torque_nm: 160 }))
    _ = add_order(team.sales, "Station", Duty { ..samples.duty, traffic: :heavy })
    _ = add_order(team.sales, "Tower", Duty { ..samples.duty, height_m: 30 })
    scene(team)
  })
}

fn dependences(team: Team, query: Str = "") -> List<Text> {
  json.decode<Report<Dependence>>(team.purchasing.get("/reports/sole-parts{query}").body).items
    .map(it => {
      "{it.reference}: {if it.has_option { it.sole_parts.join(" ") } else { "no option" }}"
    })
}

fn impacts(team: Team, part: Str) -> List<Text> {
  json.decode<Report<Impact>>(
    team.purchasing.get("/reports/discontinuation?part={part}").body
  ).items.map(it => "{it.reference}: {it.effect}")
}

test "an order is listed until each of its parts has an alternative" {
  with_three_orders(team => {
    expect dependences(team) == ["Mall: B1", "Station: M2 B1", "Tower: no option"]
    expect dependences(team, "?after=2") == ["Tower: no option"]

    _ = add_part(team.engineer, "B2", :brake(brake))
    expect dependences(team) == ["Station: M2", "Tower: no option"]

    _ = team.purchasing.post("/parts/G1/discontinue", "")
    expect dependences(team) == ["Mall: G2", "Station: M2 G2", "Tower: no option"]
  })
}

test "an approved order is still listed, but a closed one isn't" {
  with_three_orders(team => {
    _ = approve_best(team.engineer)
    _ = team.sales.post("/orders/3/cancel", "")
    expect dependences(team) == ["Mall: B1", "Station: M2 B1"]

    _ = team.sales.post("/orders/1/complete", "")
    expect dependences(team) == ["Station: M2 B1"]
    expect team.purchasing.get("/reports/discontinuation?part=B1").body
      == `{"items":[{"order_id":2,"reference":"Station","effect":"loses_last_option","is_in_approval":false}],"next":null}`
  })
}

test "a discontinuation does just what was predicted" {
  with_three_orders(team => {
    for part in ["M1", "M2", "G1", "G2", "B1", "B-big"] {
      predicted = impacts(team, part)
      _ = team.purchasing.post("/parts/{part}/discontinue", "")

      var stranded = List<Text>()
      for (id, reference) in [(1, "Mall"), (2, "Station")] {
        if team.sales.get("/orders/{id}/options").int_at("options.size") == 0 {
          stranded.push("{reference}: loses_last_option")
        }
      }

      expect predicted == stranded + ["Tower: already_without_option"]
      _ = team.purchasing.post("/parts/{part}/reinstate", "")
    }

    expect team.purchasing.get("/reports/discontinuation?part=m1").status() == 404
  })
}

test "an approval that has the part needs replacing, even once the part has gone" {
  with_samples(team => {
    _ = add_part(team.engineer, "M2", :motor(motor), 200)
    _ = approve_best(team.engineer)
    expect impacts(team, "M1") == ["Mall: needs_new_approval"] and impacts(team, "M2").is_empty()
    expect impacts(team, "B1") == ["Mall: loses_last_option"]

    _ = team.purchasing.post("/parts/M1/discontinue", "")
    expect impacts(team, "M1") == ["Mall: needs_new_approval"]

    _ = team.engineer.delete("/orders/1/approval?seen=1")
    expect impacts(team, "M1").is_empty()
  })
}
