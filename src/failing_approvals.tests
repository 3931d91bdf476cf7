import server/scenarios { Reply, anonymous }
import ./inputs { Coefficients }
import ./samples { motor }
import ./scenes {
  Team, add_order, add_part, admin, approve_best, conflict_of, option_at, replace_approval,
  rerate_brake, revise_coefficients, with_mall_approved, with_server,
}

with scenarios

const path: Str = "/reports/failing-approvals"
const nothing: Str = `{"items":[],"next":null}`

// The first item's replacement, with its price and the change in that.
fn suggestion(team: Team) -> Text {
  reply = team.sales.get(path)
  "{option_at(reply, "items.0.replacement")} {reply.json_at("items.0.price_change")}"
}

fn order_ids(reply: Reply) -> List<Int> {
  List.filled_by(reply.int_at("items.size"), i => reply.int_at("items.{i}.order_id"))
}

test "an open order is listed while its approval fails, with a replacement if it has an option" {
  with_mall_approved(team => {
    expect team.sales.get(path).body == nothing

    rerate_brake(team, "B1", 80, 450)
    check = team.sales.get("/orders/1/check?motor=M1&gearbox=G1&brake=B1")
    expect check.json_at("figures.empty_stop_m") == "0.292"
    expect check.json_at("figures.loaded_stop_m") == "1.406"
    expect team.sales.get(path).body
      == `{"items":[{"order_id":1,"reference":"Mall","approval_id":1,"faults":["brake_too_weak"],"figures":`
        + check.json_at("figures")
        + `,"replacement":null,"price_change":null}],"next":null}`

    rerate_brake(team, "B2", 100, 520)
    expect suggestion(team) == "M1 G1 B2 4920.00 70.00"
    listed = team.sales.get(path)
    expect listed.json_at("items.0.replacement.figures.loaded_stop_m") == "0.670"
    expect listed.json_at("items.0.replacement")
      == team.sales.get("/orders/1/options").json_at("options.0")

    expect team.sales.post("/orders/1/cancel", "").status() == 200
    expect team.sales.get(path).body == nothing
  })
}

test "a replacement keeps the approved parts that are in production, though others are cheaper" {
  with_mall_approved(team => {
    expect add_part(team.engineer, "M2", :motor(motor), 1_500).status() == 201
    rerate_brake(team, "B1", 80, 450)
    rerate_brake(team, "B2", 100, 520)
    cheapest = team.sales.get("/orders/1/options")
    expect cheapest.text_at("options.0.selection.motor.number") == "M2"
    expect cheapest.json_at("options.0.price") == "4620.00"
    expect suggestion(team) == "M1 G1 B2 4920.00 70.00"

    expect team.purchasing.post("/parts/M1/discontinue", "").status() == 200
    expect suggestion(team) == "M2 G1 B2 4620.00 -230.00"
  })
}

test "a discontinued part is only listed for its rating" {
  with_mall_approved(team => {
    rerate_brake(team, "B1", 105, 500)
    expect team.purchasing.post("/parts/B1/discontinue", "").status() == 200
    expect team.sales.get(path).body == nothing

    rerate_brake(team, "B1", 80, 500)
    expect team.sales.get(path).json_at("items.0.faults") == `["brake_too_weak"]`
  })
}

test "a suggested replacement is accepted as it stands, and the order can then be completed" {
  with_mall_approved(team => {
    rerate_brake(team, "B1", 80, 450)
    rerate_brake(team, "B2", 100, 520)
    selection = team.sales.get(path).json_at("items.0.replacement.selection")
    replaced = replace_approval(team.engineer, 1, selection)
    expect replaced.status() == 201 and replaced.json_at("grounds.price") == "4920.00"
    expect team.sales.get(path).body == nothing
    expect team.sales.post("/orders/1/complete", "").status() == 200
  })
}

test "the report goes by order id, and leaves out an order that has no approval in force" {
  with_mall_approved(team => {
    for reference in ["Depot", "Station", "Airport"] { _ = add_order(team.sales, reference) }
    for order in [4, 3] { expect approve_best(team.engineer, order).status() == 201 }
    expect scenes.withdraw_approval(team.engineer, 3).status() == 204
    crowded = Coefficients { ..samples.coefficients, passengers_kg_per_m2: 800 }
    expect revise_coefficients(team.engineer, crowded).status() == 201

    for reader in [admin(), team.engineer, team.sales, team.purchasing] {
      expect order_ids(reader.get(path)) == [1, 4]
    }

    rest = team.sales.get("{path}?after=1")
    expect order_ids(rest) == [4] and rest.int_at("items.0.approval_id") == 2
    expect rest.json_at("items.0.faults") == `["motor_too_weak","brake_too_weak"]`
    expect anonymous().get(path).status() == 401
  })
}

test "there's no report until there are coefficients" {
  with_server(() => {
    refused = admin().get(path)
    expect conflict_of(refused) == "no_coefficients"
  })
}
