// No route should ever break these rules, so the tests write to the database directly.
import server/scenarios
import ./inputs { Brake, Gearbox }
import ./samples { brake, gearbox }
import ./scenes { Team, add_part, approve_best, database_refusal, with_samples }

with scenarios

// Order 1 has had an approval, which is withdrawn.
fn with_old_approval(scene: fn(Team)) {
  with_samples(team => {
    expect approve_best(team.engineer).status() == 201
    expect team.engineer.delete("/orders/1/approval").status() == 204
    scene(team)
  })
}

// Adds a copy of that approval that's in force, with the columns that a JSON object gives.
fn refusal_of_copy(changes: Str = `{}`) -> Text? {
  database_refusal("""
    insert into approval
    select (jsonb_populate_record(approval, {changes}::text::jsonb
      || jsonb_build_object('id', 2, 'withdrawn_by', null, 'withdrawn_at', null))).*
    from approval where id = 1
    """)
}

fn copy_breaks(rule: Str, changes: Str = `{}`) -> Bool {
  refusal_of_copy(changes) is some(reason) and reason.contains(rule)
}

test "an approval's parts have to bolt together, bear the load and add up to its price" {
  with_old_approval(team => {
    eve = team.engineer
    _ = add_part(eve, "G-odd", :gearbox(Gearbox { ..gearbox, motor_mount: "f265" }))
    _ = add_part(eve, "B-odd", :brake(Brake { ..brake, motor_mount: "B20 " }))
    _ = add_part(eve, "G-weak", :gearbox(Gearbox { ..gearbox, max_output_torque_nm: 5_933 }))
    _ = add_part(eve, "G-exact", :gearbox(Gearbox { ..gearbox, max_output_torque_nm: 5_933.1 }))
    _ = add_part(eve, "G-as-brake", :gearbox(Gearbox { ..gearbox, motor_mount: "B20" }))

    for changes in [
      `{"gearbox_number": "G-odd"}`,
      `{"brake_number": "B-odd"}`,
      `{"gearbox_number": "G-weak"}`,
      `{"brake_number": "G-as-brake"}`,
      `{"price": 300.01}`,
    ] {
      expect copy_breaks("approval_fits_its_parts", changes)
    }

    expect refusal_of_copy(`{"gearbox_number": "G-exact"}`) is none
  })
}

test "an approval has to run near the ordered speed, and have that speed's stop range" {
  slowest_or_fastest = each(`{"running_speed_m_s": 0.475}`, `{"running_speed_m_s": 0.525}`)
  with_old_approval(_ => {
    for changes in [
      `{"running_speed_m_s": 0.474}`,
      `{"running_speed_m_s": 0.526}`,
      `{"min_stop_m": 0.199}`,
      `{"max_stop_m": 1.001}`,
      `{"min_stop_m": 0.3, "empty_stop_m": 0.3, "max_stop_m": 1.3}`,
    ] {
      expect copy_breaks("approval_fits_its_coefficients", changes)
    }

    expect refusal_of_copy(slowest_or_fastest) is none
  })
}
