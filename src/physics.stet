// The formulas, for an escalator on a 30° incline. They work at the main shaft, which turns the
// step band's sprocket. The arithmetic is exact, and only a finished figure is rounded.
must not panic

import ./inputs {
  Brake, Coefficients, Duty, Gearbox, Meters, MetersPerSecond, Motor, NewtonMeters, Radius,
}

const gravity = 981  // In cm/s².
const incline = 500  // The sine of 30°, in thousandths.

// Milligrams, times thousandths, times cm/s², times millimeters, are torques in units of 10⁻¹⁴ N·m.
// This many of those make 0.1 N·m, which is the unit of a NewtonMeters.
const fine_per_torque_unit = 10_000_000_000_000

type Milligrams = Int where 0 <= it <= 5_000_000_000_000

fn steps_mass(duty: Duty, coefficients: Coefficients) -> Milligrams {
  coefficients.steps_kg_per_m2 * duty.height_m.units * duty.width_m.units
}

fn passengers_mass(duty: Duty, coefficients: Coefficients) -> Milligrams {
  coefficients.passengers_kg_per_m2 * duty.height_m.units * duty.width_m.units
}

// The turning force that carries a full load up, with the margin for the traffic. It's rounded up.
pub fn needed_torque(duty: Duty, coefficients: Coefficients) -> NewtonMeters {
  passengers = passengers_mass(duty, coefficients)
  moving = steps_mass(duty, coefficients) + passengers
  resisting = passengers * incline + moving * coefficients.friction.units
  torque = i128(resisting) * gravity * coefficients.sprocket_radius_m.units
  factor = coefficients.traffic_factors.at(duty.traffic)
  NewtonMeters.units(Int(divide_up(torque * factor.units, fine_per_torque_unit * 100)))
}

// The turning force that a motor delivers through a gearbox. It's rounded down.
pub fn delivered_torque(motor: Motor, gearbox: Gearbox) -> NewtonMeters {
  NewtonMeters.units(
    motor.torque_nm.units * gearbox.ratio.units * gearbox.efficiency.units / 100_000
  )
}

pub type RunningSpeed = MetersPerSecond where 0 <= it <= 2_100

// How fast the steps move, to the nearest mm/s. π is taken as 355/113.
pub fn running_speed(radius: Radius, motor: Motor, gearbox: Gearbox) -> RunningSpeed {
  numerator = motor.speed_rpm * 2 * 355 * radius.units * 100
  denominator = 60 * 113 * gearbox.ratio.units
  MetersPerSecond.units((numerator + denominator / 2) / denominator)
}

// ## Stopping

// An escalator that's running down, at the moment when its power is cut. Its stopping distance is
// its kinetic energy, divided by the force that holds it back. The units make that millimeters.
pub type Motion { pub readonly energy: Energy, drag: Drag, leverage: Leverage }

pub type Energy = i128 where 0 <= it <= 1 << 118

// Friction less the passengers' pull, so it's negative if they would speed the escalator up.
type Drag = i128 where -(1 << 90) <= it <= 1 << 90

// The force from each unit of a brake's torque.
type Leverage = i128 where 1 <= it <= 1 << 70

pub type Load = empty | full

pub fn motion(
  load: Load,
  duty: Duty,
  coefficients: Coefficients,
  motor: Motor,
  gearbox: Gearbox,
) -> Motion {
  passengers = if load is :full { passengers_mass(duty, coefficients) } else { 0 }
  moving = steps_mass(duty, coefficients) + passengers
  radius = i128(coefficients.sprocket_radius_m.units)
  ratio = i128(gearbox.ratio.units)
  speed = i128(running_speed(coefficients.sprocket_radius_m, motor, gearbox).units)

  // In units of 10⁻¹² kg·m². The motor's counts by the square of the ratio.
  inertia = radius * radius * moving + ratio * ratio * motor.inertia_kg_m2.units * 100_000
  resisting = moving * coefficients.friction.units - passengers * incline

  // The distance is speed² × inertia / (2 × radius × torque).
  Motion {
    energy: 50 * speed * speed * inertia,
    drag: radius * radius * resisting * gravity,
    leverage: radius * ratio * (fine_per_torque_unit / 100),
  }
}

// An escalator that's still moving after a kilometer counts as one that doesn't stop.
const runaway_mm = 1_000_000

pub type Rounding = down | up

pub fn Motion.braking_force(self, brake: Brake) -> i128 {
  @leverage * brake.torque_nm.units + @drag
}

// Returns none if the brake can't stop it.
pub fn Motion.stopping_distance(self, brake: Brake, rounding: Rounding) -> Meters? {
  spec holding = @braking_force(brake)
  claim (result is none) == (holding <= 0 or @energy > holding * runaway_mm)
  claim if result is some(distance) {
    match rounding {
      :down => holding * distance.units <= @energy < holding * (distance.units + 1)
      :up => holding * (distance.units - 1) < @energy <= holding * distance.units
    }
  }

  force = @braking_force(brake)
  if force <= 0 or @energy > force * runaway_mm { return none }

  Meters.units(Int(match rounding {
    :down => @energy / force
    :up => divide_up(@energy, force)
  }))
}

fn divide_up(numerator: i128, denominator: i128) -> i128 {
  require numerator >= 0, denominator > 0

  if numerator == 0 { 0 } else { (numerator - 1) / denominator + 1 }
}
