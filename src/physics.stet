// The formulas, for an escalator on a 30° incline. They work at the main shaft, which turns the
// step band's sprocket. The arithmetic is exact, and only a finished figure is rounded.
must not panic

import ./inputs {
  Brake, Coefficients, Duty, Gearbox, Meters, MetersPerSecond, Motor, NewtonMeters, Radius,
}

const gravity = 981  // In cm/s².
const incline = 500  // The sine of 30°, in thousandths.

// Milligrams, times thousandths, times cm/s², times millimeters, are torques in units of 10⁻¹⁴ N·m.
// This many of those make 0.1 N·m, which is the unit of a NewtonMeters.
const fine_per_torque_unit = 10_000_000_000_000

type Milligrams = Int where 0 <= it <= 5_000_000_000_000

fn steps_mass(duty: Duty, coefficients: Coefficients) -> Milligrams {
  coefficients.steps_kg_per_m2 * duty.height_m.units * duty.width_m.units
}

fn passengers_mass(duty: Duty, coefficients: Coefficients) -> Milligrams {
  coefficients.passengers_kg_per_m2 * duty.height_m.units * duty.width_m.units
}

// The turning force that carries a full load up, with the margin for the traffic. It's rounded up.
pub fn needed_torque(duty: Duty, coefficients: Coefficients) -> NewtonMeters {
  passengers = passengers_mass(duty, coefficients)
  moving = steps_mass(duty, coefficients) + passengers
  resisting = passengers * incline + moving * coefficients.friction.units
  torque = i128(resisting) * gravity * coefficients.sprocket_radius_m.units
  factor = coefficients.traffic_factors.at(duty.traffic)
  NewtonMeters.units(Int(divide_up(torque * factor.units, fine_per_torque_unit * 100)))
}

// The turning force that a motor delivers through a gearbox. It's rounded down.
pub fn delivered_torque(motor: Motor, gearbox: Gearbox) -> NewtonMeters {
  NewtonMeters.units(
    motor.torque_nm.units * gearbox.ratio.units * gearbox.efficiency.units / 100_000
  )
}

pub type RunningSpeed = MetersPerSecond where 0 <= it <= 2_100

// How fast the steps move, in mm/s, as a numerator and a denominator. π is taken as 355/113.
fn exact_speed(radius: Radius, motor: Motor, gearbox: Gearbox) -> (Int, Int) {
  (motor.speed_rpm * 3_550 * radius.units, 339 * gearbox.ratio.units)  // 2π / 60 × 100 is 3550/339.
}

// To the nearest mm/s.
pub fn running_speed(radius: Radius, motor: Motor, gearbox: Gearbox) -> RunningSpeed {
  (numerator, denominator) = exact_speed(radius, motor, gearbox)
  MetersPerSecond.units((2 * numerator + denominator) / (2 * denominator))
}

// ## Stopping

// An escalator that's running down, at the moment when its power is cut. Its stopping distance is
// its kinetic energy, divided by the force that holds it back. The units make that millimeters.
pub type Motion { pub readonly energy: Energy, drag: Drag, leverage: Leverage }

// It's in halves of a unit.
pub type Energy = i128 where 0 <= it <= 1 << 119

// Friction less the passengers' pull, so it's negative if they would speed the escalator up.
type Drag = i128 where -(1 << 90) <= it <= 1 << 90

// The force from each unit of a brake's torque.
type Leverage = i128 where 1 <= it <= 1 << 70

pub type Load = empty | full

pub fn motion(
  load: Load,
  duty: Duty,
  coefficients: Coefficients,
  motor: Motor,
  gearbox: Gearbox,
) -> Motion {
  claim never panics

  passengers = if load is :full { passengers_mass(duty, coefficients) } else { 0 }
  moving = steps_mass(duty, coefficients) + passengers
  radius = i128(coefficients.sprocket_radius_m.units)
  ratio = i128(gearbox.ratio.units)
  (speed, divisor) = exact_speed(coefficients.sprocket_radius_m, motor, gearbox)

  // In units of 10⁻¹² kg·m². The motor's counts by the square of the ratio.
  inertia = radius * radius * moving + ratio * ratio * motor.inertia_kg_m2.units * 100_000
  resisting = moving * coefficients.friction.units - passengers * incline

  // No speed is over 2,100 m/s, which is why the energy fits its type.
  prove speed * speed <= (divisor * 2_100_000) * (divisor * 2_100_000)

  // The distance is speed² × inertia / (2 × radius × torque).
  Motion {
    energy: in_halves(inertia, 50 * i128(speed) * speed, divisor * divisor),
    drag: radius * radius * resisting * gravity,
    leverage: radius * ratio * (fine_per_torque_unit / 100),
  }
}

// Returns value × numerator / denominator, in halves, with any fraction counted as one half. So it
// compares with a whole number just as the exact quotient does. The product wouldn't fit an i128.
fn in_halves(value: i128, numerator: i128, denominator: i128) -> i128 {
  require 0 <= value <= 1 << 70, 1 <= denominator <= 1 << 51
  require 0 <= numerator <= denominator * (1 << 48)
  claim never panics
  claim 0 <= result <= 1 << 119
  claim is_in_halves(result, value * numerator, denominator)

  rest = value * (numerator % denominator)
  whole = value * (numerator / denominator) + rest / denominator
  if rest % denominator == 0 { 2 * whole } else { 2 * whole + 1 }
}

pub spec fn is_in_halves(halves: Int, dividend: Int, divisor: Int) -> Bool {
  opaque
  whole = halves / 2
  halves >= 0
    and if halves % 2 == 0 {
      dividend == whole * divisor
    } else {
      whole * divisor < dividend < (whole + 1) * divisor
    }
}

// An escalator that's still moving after a kilometer counts as one that doesn't stop.
const runaway_mm = 1_000_000

pub type Rounding = down | up

// In halves, as the energy is.
pub fn Motion.braking_force(self, brake: Brake) -> i128 {
  2 * (@leverage * brake.torque_nm.units + @drag)
}

// Returns none if the brake can't stop it.
pub fn Motion.stopping_distance(self, brake: Brake, rounding: Rounding) -> Meters? {
  spec holding = @braking_force(brake)
  claim (result is none) == (holding <= 0 or @energy > holding * runaway_mm)
  claim if result is some(distance) {
    match rounding {
      :down => holding * distance.units <= @energy < holding * (distance.units + 1)
      :up => holding * (distance.units - 1) < @energy <= holding * distance.units
    }
  }

  force = @braking_force(brake)
  if force <= 0 or @energy > force * runaway_mm { return none }

  Meters.units(Int(match rounding {
    :down => @energy / force
    :up => divide_up(@energy, force)
  }))
}

fn divide_up(numerator: i128, denominator: i128) -> i128 {
  require numerator >= 0, denominator > 0

  if numerator == 0 { 0 } else { (numerator - 1) / denominator + 1 }
}
