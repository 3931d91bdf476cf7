import math { pi }
import ./samples

// Worked by hand: 2,700 kg of passengers pull with 13,243.5 N, and friction adds 882.9 N. At 0.35 m
// that's 4,944.24 N·m, before the traffic's factor.
test "the needed torque is rounded up, and grows with the traffic" {
  expect needed_torque(Duty { ..samples.duty, traffic: :light }, samples.coefficients) == 4_944.3
  expect needed_torque(samples.duty, samples.coefficients) == 5_933.1
  expect needed_torque(Duty { ..samples.duty, traffic: :heavy }, samples.coefficients) == 7_416.4
}

expect delivered_torque(samples.motor, samples.gearbox) == 6_930
expect delivered_torque(samples.motor, Gearbox { ..samples.gearbox, ratio: 70.01 }) == 6_930.9
expect running_speed(0.35, samples.motor, samples.gearbox) == 0.503

fn sample_stop(load: Load, torque_nm: inputs.Torque, rounding: Rounding) -> Meters? {
  motion(load, samples.duty, samples.coefficients, samples.motor, samples.gearbox)
    .stopping_distance(Brake { ..samples.brake, torque_nm }, rounding)
}

// Worked by hand: the motor counts as 36,000 kg at the steps, and the brake holds with 21,000 N.
// Empty, that's 37,800 kg against 21,353.16 N. Full, it's 40,500 kg against 8,639.4 N.
test "a full escalator takes longer to stop than an empty one" {
  expect sample_stop(:empty, 105, :down) == 0.223 and sample_stop(:empty, 105, :up) == 0.224
  expect sample_stop(:full, 105, :down) == 0.592 and sample_stop(:full, 105, :up) == 0.593
}

// The passengers' pull, less friction, takes 61.803 N·m to hold.
test "a brake that can't hold the passengers never stops them" {
  expect sample_stop(:full, 61.8, :up) is none
  expect sample_stop(:full, 61.9, :up) == 263.733
}

// ## The same formulas as a textbook has them, in floats and SI units

// Whether `figure` is `exact`, rounded up to a multiple of `step`, allowing for the floats' error.
fn is_rounded_up(figure: F64, exact: F64, step: F64) -> Bool {
  error = exact.abs() * 1e-9
  exact - error <= figure <= exact + step + error
}

fn is_rounded_down(figure: F64, exact: F64, step: F64) -> Bool {
  is_rounded_up(-figure, -exact, step)
}

test "the needed torque agrees with the textbook" (duty: Duty, given: Coefficients) {
  area = F64(duty.height_m) * F64(duty.width_m)
  (steps, people) = (F64(given.steps_kg_per_m2) * area, F64(given.passengers_kg_per_m2) * area)
  force = people * 9.81 * (pi / 6.0).sin() + F64(given.friction) * (steps + people) * 9.81
  factors = given.traffic_factors
  factor = [factors.light, factors.medium, factors.heavy][Int(duty.traffic)]
  exact = force * F64(given.sprocket_radius_m) * F64(factor)
  expect is_rounded_up(F64(needed_torque(duty, given)), exact, 0.1)
}

test "a drive's torque and speed agree with the textbook" (
  radius: Radius,
  motor: Motor,
  gearbox: Gearbox,
) {
  torque = F64(motor.torque_nm) * F64(gearbox.ratio) * F64(gearbox.efficiency)
  expect is_rounded_down(F64(delivered_torque(motor, gearbox)), torque, 0.1)

  speed = F64(motor.speed_rpm) / 60.0 / F64(gearbox.ratio) * 2.0 * pi * F64(radius)
  expect (F64(running_speed(radius, motor, gearbox)) - speed).abs() <= 0.0005 + speed * 1e-7
}

test "a stopping distance agrees with the textbook" (
  load: Load,
  duty: Duty,
  given: Coefficients,
  motor: Motor,
  gearbox: Gearbox,
  brake: Brake,
) {
  area = F64(duty.height_m) * F64(duty.width_m)
  people = if load is :full { F64(given.passengers_kg_per_m2) * area } else { 0.0 }
  mass = F64(given.steps_kg_per_m2) * area + people
  radians_per_meter = F64(gearbox.ratio) / F64(given.sprocket_radius_m)  // Of the motor's shaft.
  speed = F64(motor.speed_rpm) / 60.0 * 2.0 * (355.0 / 113.0) / radians_per_meter

  energy = mass * speed.powi(2) / 2.0
    + F64(motor.inertia_kg_m2) * (speed * radians_per_meter).powi(2) / 2.0
  force = F64(brake.torque_nm) * radians_per_meter
    + F64(given.friction) * mass * 9.81
    - people * 9.81 / 2.0

  moving = motion(load, duty, given, motor, gearbox)
  match (moving.stopping_distance(brake, :down), moving.stopping_distance(brake, :up)) {
    (some(shorter), some(longer)) => {
      expect is_rounded_down(F64(shorter), energy / force, 0.001)
      expect is_rounded_up(F64(longer), energy / force, 0.001)
    }
    (none, none) => expect force <= 0.0 or energy / force > 999.999
    else => expect false
  }
}
