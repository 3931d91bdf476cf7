// No route should ever break these rules, so the tests write to the database directly.
import json
import sql
import server/scenarios
import ./inputs { Brake, Gearbox }
import ./samples { brake, gearbox, motor, taller }
import ./scenes {
  Team, add_part, approve_best, database_refusal, revise_coefficients, revise_part, with_samples,
}

with scenarios

// Order 1 has had an approval, which is withdrawn.
fn with_old_approval(scene: fn(Team)) {
  with_samples(team => {
    expect approve_best(team.engineer).status() == 201
    expect team.engineer.delete("/orders/1/approval?seen=1").status() == 204
    scene(team)
  })
}

// Adds a copy of approval 1 that's in force, with the columns that a JSON object gives.
fn refusal_of_copy(changes: Str = `{}`) -> Text? {
  database_refusal("""
    insert into approval
    select (jsonb_populate_record(approval, {changes}::text::jsonb
      || jsonb_build_object('id', 2, 'withdrawn_by', null, 'withdrawn_at', null))).*
    from approval where id = 1
    """)
}

fn is_for(refusal: Text?, cause: Str) -> Bool { refusal is some(reason) and reason.contains(cause) }

fn copy_breaks(rule: Str, changes: Str = `{}`) -> Bool { is_for(refusal_of_copy(changes), rule) }

test "the database itself refuses a second approval, or one whose figures fail" {
  with_samples(team => {
    sound = `{"delivered_torque_nm": 6000, "empty_stop_m": 0.20, "loaded_stop_m": 1.00}`
    _ = approve_best(team.engineer)
    expect refusal_of_copy(sound) is not none

    _ = team.engineer.delete("/orders/1/approval?seen=1")
    for (good, bad) in [("6000", "5000"), ("0.20", "0.19"), ("1.00", "1.01")] {
      expect refusal_of_copy(sound.replace(good, bad)) is not none
    }

    expect refusal_of_copy(sound) is none
  })
}

test "an approval's parts have to bolt together, bear the load and add up to its price" {
  with_old_approval(team => {
    eve = team.engineer
    _ = add_part(eve, "G-odd", :gearbox(Gearbox { ..gearbox, motor_mount: "f265" }))
    _ = add_part(eve, "B-odd", :brake(Brake { ..brake, motor_mount: "B20 " }))
    _ = add_part(eve, "G-weak", :gearbox(Gearbox { ..gearbox, max_output_torque_nm: 5_933 }))
    _ = add_part(eve, "G-exact", :gearbox(Gearbox { ..gearbox, max_output_torque_nm: 5_933.1 }))
    _ = add_part(eve, "G-as-brake", :gearbox(Gearbox { ..gearbox, motor_mount: "B20" }))

    for changes in [
      `{"gearbox_number": "G-odd"}`,
      `{"brake_number": "B-odd"}`,
      `{"gearbox_number": "G-weak"}`,
      `{"brake_number": "G-as-brake"}`,
      `{"price": 300.01}`,
    ] {
      expect copy_breaks("approval_fits_its_parts", changes)
    }

    expect refusal_of_copy(`{"gearbox_number": "G-exact"}`) is none
  })
}

test "an approval has to run near the ordered speed, and have that speed's stop range" {
  slowest_or_fastest = each(`{"running_speed_m_s": 0.475}`, `{"running_speed_m_s": 0.525}`)
  with_old_approval(_ => {
    for changes in [
      `{"running_speed_m_s": 0.474}`,
      `{"running_speed_m_s": 0.526}`,
      `{"min_stop_m": 0.199}`,
      `{"max_stop_m": 1.001}`,
      `{"min_stop_m": 0.3, "empty_stop_m": 0.3, "max_stop_m": 1.3}`,
    ] {
      expect copy_breaks("approval_fits_its_coefficients", changes)
    }

    expect refusal_of_copy(slowest_or_fastest) is none
  })
}

test "a new approval has to have the latest revisions" {
  with_old_approval(team => {
    eve = team.engineer
    for (number, rating) in [
      ("M1", inputs.Rating.motor(motor)),
      ("G1", :gearbox(gearbox)),
      ("B1", :brake(brake)),
    ] {
      expect revise_part(eve, number, rating).status() == 201
    }

    expect revise_coefficients(eve, samples.coefficients).status() == 201
    expect team.sales.put("/orders/1/duty", taller).status() == 200

    latest = `{"motor_revision": 2, "gearbox_revision": 2, "brake_revision": 2, `
      + `"coefficients_revision": 2, "order_revision": 2, "height_m": 4.6}`
    for stale in ["motor", "gearbox", "brake", "coefficients", "order"] {
      expect copy_breaks(
        "approval_is_up_to_date",
        latest.replace("{stale}_revision\": 2", "{stale}_revision\": 1"),
      )
    }

    expect refusal_of_copy(latest) is none
  })
}

test "a new approval has to have parts that are in production, and an open order" {
  with_old_approval(team => {
    for number in ["M1", "G1", "B1"] {
      expect team.purchasing.post("/parts/{number}/discontinue", "").status() == 200
      expect copy_breaks("approval_is_up_to_date")
      expect team.purchasing.post("/parts/{number}/reinstate", "").status() == 200
    }

    expect team.sales.post("/orders/1/cancel", "").status() == 200
    expect copy_breaks("approval_is_up_to_date")
  })
}

test "an order's revision goes up whenever its duty changes, and never goes back" {
  with_samples(_ => {
    changes: List<sql.Statement> = [
      "update sales_order set height_m = 5",
      "update sales_order set width_m = 0.8",
      "update sales_order set speed_m_s = 0.65",
      "update sales_order set traffic = 'heavy'",
      "update sales_order set revision = 0",
    ]
    for change in changes {
      expect database_refusal(change) is some(reason)
        and reason.contains("changes_of_duty_are_counted")
    }

    expect database_refusal("update sales_order set height_m = 5, revision = 2") is none
  })
}

// Deletes all of a part, and records a removal up to that revision.
fn refusal_of_removal(number: Str, last_revision: Int) -> Text? {
  database_refusal("""
    with recorded as (insert into removed_part values ({number}, {last_revision})),
      revisions as (delete from part_revision where number = {number})
    delete from part where number = {number}
    """)
}

test "revisions are only deleted with their part, on record, and if no approval has it" {
  with_old_approval(team => {
    _ = add_part(team.engineer, "B2", :brake(brake))
    _ = revise_part(team.engineer, "B2", :brake(brake))
    for number in ["M1", "G1", "B1"] {
      expect is_for(refusal_of_removal(number, 1), "a link to another record")
    }

    only_the_first = database_refusal("""
      with recorded as (insert into removed_part values ('B2', 1))
      delete from part_revision where number = 'B2' and revision = 1
      """)
    expect is_for(only_the_first, "revisions_only_go_with_their_part")
    expect is_for(refusal_of_removal("B2", 1), "revisions_only_go_with_their_part")
    expect refusal_of_removal("B2", 2) is none
  })
}

fn refusal_of_new_b1(revision: Int) -> Text? {
  database_refusal("""
    with added as (insert into part values ('B1', {revision}))
    insert into part_revision (number, revision, name, price, rating, made_by)
    values ('B1', {revision}, 'Brake', 1, {json.AsText(inputs.Rating.brake(brake))}, 1)
    """)
}

test "a removed part's number never has one of its revisions again" {
  with_samples(team => {
    _ = revise_part(team.engineer, "B1", :brake(brake))
    expect team.engineer.delete("/parts/B1?seen=2").status() == 204
    expect is_for(database_refusal("delete from removed_part"), "removals_are_kept")
    expect is_for(
      database_refusal("update removed_part set last_revision = 0"),
      "removals_never_change",
    )

    for revision in [1, 2] {
      expect is_for(refusal_of_new_b1(revision), "removed_revisions_are_not_reused")
    }

    expect refusal_of_new_b1(3) is none
  })
}
