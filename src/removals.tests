// Removing a part, and what the other routes then make of its number.
import server/scenarios { Reply, TestClient, anonymous }
import ./inputs { Brake, Price, Rating }
import ./samples { brake, gearbox, motor }
import ./scenes {
  Team, add_order, add_part, admin, best_selection, conflict_of, malls_options, option_at,
  remove_part, replace_approval, rerate_brake, revise_part, revision_body, with_mall_approved,
}

with scenarios

const lighter_brake = Rating.brake(Brake { ..brake, torque_nm: 100 })

fn add_brake(team: Team, number: Str, price: Price = 45) -> Reply {
  add_part(team.engineer, number, lighter_brake, price)
}

// README.md's example, and B3, which is in Mall's first option.
fn with_b3(scene: fn(Team)) {
  with_mall_approved(team => {
    expect add_brake(team, "B3").status() == 201
    scene(team)
  })
}

test "a removed part is neither offered nor listed, and the others are as they were" {
  with_mall_approved(team => {
    before = team.sales.get("/parts").body
    _ = add_brake(team, "B3")
    expect malls_options(team) == ["M1 G1 B3 4445.00", "M1 G1 B1 4850.00"]

    expect remove_part(team.engineer, "B3").status() == 204
    expect malls_options(team) == ["M1 G1 B1 4850.00"]
    expect team.sales.get("/parts").body == before

    brakes = team.sales.get("/parts?kind=brake")
    expect brakes.int_at("items.size") == 2
    for i, number in ["B1", "B2"] {
      expect brakes.text_at("items.{i}.number") == number
      expect brakes.int_at("items.{i}.revision") == 1
    }
  })
}

test "every route answers for a removed part as for a number that was never entered" {
  with_b3(team => {
    eve = team.engineer
    _ = add_order(team.sales, "Station")
    rerate_brake(team, "B3", 100, 480)
    (malls, stations) = (best_selection(eve, 1), best_selection(eve, 2))
    expect remove_part(team.engineer, "B3").status() == 204

    for number in ["B3", "B9"] {
      revision = revision_body(number, lighter_brake)
      for reply in [
        eve.get("/parts/{number}"),
        eve.get("/parts/{number}/revisions"),
        eve.post("/parts/{number}/revisions?seen=2", revision),
        eve.post("/parts/{number}/revisions/preview?seen=2", revision),
        eve.post("/parts/{number}/discontinue", ""),
        eve.post("/parts/{number}/reinstate", ""),
        eve.get("/reports/discontinuation?part={number}"),
        remove_part(team.engineer, number),
      ] {
        expect reply.status() == 404
      }

      for reply in [
        eve.get("/orders/1/check?motor=M1&gearbox=G1&brake={number}"),
        eve.post("/orders/2/approval", stations.replace("B1", number)),
        replace_approval(eve, 1, malls.replace("B1", number)),
      ] {
        expect reply.status() == 400 and reply.text_at("code") == "unknown_part"
      }
    }
  })
}

test "only an engineer removes a part, and only by its exact number" {
  with_b3(team => {
    for other in [team.sales, team.purchasing, admin()] {
      expect other.delete("/parts/B3?seen=1").status() == 403
    }

    expect anonymous().delete("/parts/B3?seen=1").status() == 401
    for number in ["b3", "B9"] { expect remove_part(team.engineer, number).status() == 404 }
    expect malls_options(team)[0] == "M1 G1 B3 4445.00"
  })
}

test "a removed part's number is free for a new part of any kind, in any case" {
  (number, first_revision) = each(("b3", 1), ("B3", 3))
  with_mall_approved(team => {
    eve = team.engineer
    expect add_part(eve, "B3", :motor(motor)).status() == 201
    expect revise_part(eve, "B3", :motor(motor), 200).status() == 201
    expect eve.post("/parts/B3/discontinue", "").status() == 200
    expect remove_part(team.engineer, "B3").status() == 204

    added = add_brake(team, number, 480)
    expect added.status() == 201 and added.json_at("is_discontinued") == "false"
    expect added.text_at("rating.kind") == "brake" and added.int_at("revision") == first_revision
    expect eve.get("/parts/{number}/revisions").json_at("items") == "[{added.body}]"
    expect malls_options(team) == ["M1 G1 B1 4850.00", "M1 G1 {number} 4880.00"]
  })
}

test "the reports and previews go by the parts that are left" {
  with_b3(team => {
    rerate_brake(team, "B1", 80, 450)
    suggested = team.sales.get("/reports/failing-approvals")
    expect option_at(suggested, "items.0.replacement") == "M1 G1 B3 4445.00"
    expect suggested.json_at("items.0.price_change") == "-405.00"

    expect remove_part(team.engineer, "B3").status() == 204
    failing = team.sales.get("/reports/failing-approvals")
    expect failing.text_at("items.0.reference") == "Mall"
    expect failing.json_at("items.0.replacement") == "null"
    expect failing.json_at("items.0.price_change") == "null"
    expect team.purchasing.get("/reports/sole-parts").json_at("items")
      == `[{"order_id":1,"reference":"Mall","has_option":false,"sole_parts":[]}]`

    preview =
      team.engineer.post("/parts/B2/revisions/preview?seen=1", revision_body("B2", lighter_brake))
    expect preview.json_at("items.0.effects") == `["gains_first_option"]`
  })
}

test "a removed part doesn't count toward the 200 of its kind" {
  with_b3(team => {
    for n in 0..197 { expect add_brake(team, "X{n}").status() == 201 }
    refused = add_brake(team, "Y")
    expect conflict_of(refused) == "catalog_full"

    expect remove_part(team.engineer, "B3").status() == 204
    expect add_brake(team, "Y").status() == 201
  })
}

// ## Approvals

type Since = nothing | revised | discontinued | withdrawn | completed | canceled

test "a part that an approval has isn't removed, whatever has happened since" {
  since = each(Since.all)
  with_mall_approved(team => {
    eve = team.engineer
    happened = match since {
      :nothing => eve.get("/orders/1")
      :revised => revise_part(eve, "B1", lighter_brake)
      :discontinued => eve.post("/parts/B1/discontinue", "")
      :withdrawn => eve.delete("/orders/1/approval?seen=1")
      :completed => team.sales.post("/orders/1/complete", "")
      :canceled => team.sales.post("/orders/1/cancel", "")
    }

    expect happened.status() < 300
    approvals = eve.get("/orders/1/approvals").body
    for number in ["M1", "G1", "B1"] {
      history = eve.get("/parts/{number}/revisions").body
      refused = remove_part(team.engineer, number)
      expect conflict_of(refused) == "part_approved"
      expect eve.get("/parts/{number}/revisions").body == history
    }

    expect remove_part(team.engineer, "B2").status() == 204
    expect eve.get("/orders/1/approvals").body == approvals
  })
}

test "a selection that was seen for a removed part never approves one that takes its number" {
  (number, rating) =
    each(("M3", Rating.motor(motor)), ("G3", Rating.gearbox(gearbox)), ("B3", lighter_brake))
  with_mall_approved(team => {
    eve = team.engineer
    _ = add_order(team.sales, "Station")

    // Each of these is the cheapest of its kind, and would pass.
    var selections = List<(Text, Text)>()
    for price in 1..=3 {
      expect add_part(eve, number, rating, Price(price)).status() == 201
      for (malls, stations) in selections {
        expect conflict_of(replace_approval(eve, 1, malls)) == "stale_selection"
        expect conflict_of(eve.post("/orders/2/approval", stations)) == "stale_selection"
      }

      selections.push((best_selection(eve, 1), best_selection(eve, 2)))
      expect remove_part(team.engineer, number).status() == 204
    }

    expect add_part(eve, number, rating, 4).status() == 201
    approved = scenes.approve_best(eve, 2)
    expect approved.text_at("grounds.{rating.kind()}_number") == number
    expect conflict_of(remove_part(team.engineer, number)) == "part_approved"
  })
}

// ## Repeated requests

test "a repeat neither shows a removed part, nor removes one that has taken its number" {
  with_mall_approved(team => {
    keyed = ["add", "revise", "discontinue", "reinstate", "remove"].map(
      key => team.engineer.with_header("idempotency-key", key)
    )
    expect write_b3(keyed) == [201, 201, 200, 200]
    expect write_b3(keyed) == [201, 201, 200, 200]
    expect keyed[4].delete("/parts/B3?seen=2").status() == 204
    expect write_b3(keyed) == [409, 409, 409, 409]

    added = add_brake(team, "B3")
    expect write_b3(keyed) == [409, 409, 409, 409]
    expect keyed[4].delete("/parts/B3?seen=2").status() == 204
    expect team.sales.get("/parts/B3").body == added.body
  })
}

fn write_b3(by: [TestClient]) -> List<Int> {
  [
    add_part(by[0], "B3", :motor(motor)).status(),
    revise_part(by[1], "B3", :motor(motor), seen: 1).status(),
    by[2].post("/parts/B3/discontinue", "").status(),
    by[3].post("/parts/B3/reinstate", "").status(),
  ]
}
