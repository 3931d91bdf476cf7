import ./inputs { StopRange }
import ./samples { brake, gearbox, motor }

const demand = Demand { duty: samples.duty, coefficients: samples.coefficients }

fn faults_of_brake(torque_nm: inputs.Torque) -> List<Fault> {
  demand.faults(motor, gearbox, Brake { ..brake, torque_nm })
}

fn faults_in_range(min_m: inputs.StopLimit, max_m: inputs.StopLimit) -> List<Fault> {
  stop_ranges: inputs.StopRanges = [StopRange { up_to_speed_m_s: 0.5, min_m, max_m }]
  Demand { ..demand, coefficients: Coefficients { ..samples.coefficients, stop_ranges } }.faults(
    motor, gearbox, brake,
  )
}

fn faults_at_speed(speed_m_s: inputs.Speed) -> List<Fault> {
  Demand { ..demand, duty: Duty { ..samples.duty, speed_m_s } }.faults(motor, gearbox, brake)
}

test "the sample passes, with these figures" {
  expect demand.passes(motor, gearbox, brake)
  expect demand.figures(motor, gearbox, brake) == Figures {
    needed_torque_nm: 5_933.1,
    delivered_torque_nm: 6_930,
    running_speed_m_s: 0.503,
    empty_stop_m: 0.223,
    loaded_stop_m: 0.593,
    min_stop_m: 0.2,
    max_stop_m: 1,
  }
}

test "an oversized brake fails, and so does a weak one" {
  expect faults_of_brake(117.6) == []
  expect faults_of_brake(117.7) == [:brake_too_strong]
  expect faults_of_brake(87.4) == []
  expect faults_of_brake(87.3) == [:brake_too_weak]
  expect faults_of_brake(10) == [:brake_too_weak]  // It never stops a full load.
}

// The exact distances are 0.2236 m and 0.5922 m.
test "a stop that's a fraction of a millimeter outside the range fails" {
  expect faults_in_range(0.223, 0.593) == []
  expect faults_in_range(0.224, 0.593) == [:brake_too_strong]
  expect faults_in_range(0.223, 0.592) == [:brake_too_weak]
  expect faults_in_range(0.3, 0.4) == [:brake_too_strong, :brake_too_weak]
}

// These drives run at 0.50265 m/s and 0.49648 m/s, which are shown as 0.503 and 0.496.
test "a stop is judged at the exact speed, and not the one that's shown" {
  expect faults_of_brake(117.7) == [:brake_too_strong]  // Empty, it stops in 0.1999 m.
  expect faults_of_brake(87.4) == []                    // Full, it stops in 0.9994 m.

  // Full, it stops in 1.0017 m.
  slower = Gearbox { ..gearbox, ratio: 70.87 }
  expect demand.faults(motor, slower, Brake { ..brake, torque_nm: 86.2 }) == [:brake_too_weak]
}

test "mounting codes have to match exactly" {
  code = each("f265", "F265 ", "F26", "F2650", "B20")
  expect demand.faults(motor, Gearbox { ..gearbox, motor_mount: code }, brake)
    == [:gearbox_mount_differs]
  expect demand.faults(motor, gearbox, Brake { ..brake, motor_mount: "b20" })
    == [:brake_mount_differs]
}

test "the motor and the gearbox each have to carry the load" {
  expect demand.faults(Motor { ..motor, torque_nm: 94.2 }, gearbox, brake) == []
  expect demand.faults(Motor { ..motor, torque_nm: 94.1 }, gearbox, brake) == [:motor_too_weak]
  expect demand.faults(motor, Gearbox { ..gearbox, max_output_torque_nm: 5_933.1 }, brake) == []
  expect demand.faults(motor, Gearbox { ..gearbox, max_output_torque_nm: 5_933 }, brake)
    == [:gearbox_too_weak]
}

// The load is 5,933.088 N·m, and this drive delivers just that. They're shown as 5,933.1 and 5,933.
test "a motor with nothing to spare can be refused" {
  geared = Gearbox { ..gearbox, ratio: 69.76 }
  expect demand.faults(Motor { ..motor, torque_nm: 94.5 }, geared, brake) == [:motor_too_weak]
}

test "the steps have to run near the ordered speed" {
  expect faults_at_speed(0.48) == []
  expect faults_at_speed(0.479) == [:wrong_speed]
  expect not faults_at_speed(0.529).has(:wrong_speed)
  expect faults_at_speed(0.53).has(:wrong_speed)
}

test "nothing passes at a speed that has no stop range" {
  expect faults_at_speed(0.751) == [:wrong_speed, :no_stop_range]
}
