// Judges one combination of a motor, a gearbox and a brake for one escalator.
must not panic

part sizing_safety, sizing_exactness

import json { Json }
import sql { Row }
import ./inputs { Brake, Coefficients, Duty, Gearbox, Meters, MetersPerSecond, Motor, NewtonMeters }
import ./physics

// What a combination has to meet.
pub data Demand { duty: Duty, coefficients: Coefficients }

// Each torque and distance is rounded toward the limit that it could break, so one that's shown
// inside its limit really is inside it. The speed is to the nearest mm/s.
pub data Figures {
  needed_torque_nm: NewtonMeters,
  delivered_torque_nm: NewtonMeters,
  running_speed_m_s: MetersPerSecond,
  empty_stop_m: Meters?,  // None if it doesn't stop.
  loaded_stop_m: Meters?,
  min_stop_m: Meters?,  // None if no range covers the ordered speed.
  max_stop_m: Meters?,
}

pub Figures is Json { writes_null = true }
pub Figures is Row

pub fn Demand.figures(self, motor: Motor, gearbox: Gearbox, brake: Brake) -> Figures {
  allowed = @coefficients.stop_range_at(@duty.speed_m_s)
  Figures {
    needed_torque_nm: physics.needed_torque(@duty, @coefficients),
    delivered_torque_nm: physics.delivered_torque(motor, gearbox),
    running_speed_m_s: physics.running_speed(@coefficients.sprocket_radius_m, motor, gearbox),
    empty_stop_m: @empty_stop(motor, gearbox, brake),
    loaded_stop_m: @loaded_stop(motor, gearbox, brake),
    min_stop_m: allowed?.min_m,
    max_stop_m: allowed?.max_m,
  }
}

fn Demand.empty_stop(self, motor: Motor, gearbox: Gearbox, brake: Brake) -> Meters? {
  physics.motion(:empty, @duty, @coefficients, motor, gearbox).stopping_distance(brake, :down)
}

fn Demand.loaded_stop(self, motor: Motor, gearbox: Gearbox, brake: Brake) -> Meters? {
  physics.motion(:full, @duty, @coefficients, motor, gearbox).stopping_distance(brake, :up)
}

// ## The rules

pub type Fault =
  | gearbox_mount_differs
  | brake_mount_differs
  | wrong_speed
  | motor_too_weak
  | gearbox_too_weak
  | no_stop_range
  | brake_too_strong
  | brake_too_weak

pub Fault is Json

// Every reason why a combination doesn't pass.
pub fn Demand.faults(self, motor: Motor, gearbox: Gearbox, brake: Brake) -> List<Fault> {
  claim result.is_empty() == @passes(motor, gearbox, brake)

  var faults = List<Fault>()
  if not gearbox_fits(motor, gearbox) { faults.push(:gearbox_mount_differs) }
  if not brake_fits(motor, brake) { faults.push(:brake_mount_differs) }
  if not @runs_at_speed(motor, gearbox) { faults.push(:wrong_speed) }
  if not @has_enough_torque(motor, gearbox) { faults.push(:motor_too_weak) }
  if not @gearbox_bears_load(gearbox) { faults.push(:gearbox_too_weak) }

  if @coefficients.stop_range_at(@duty.speed_m_s) is some(allowed) {
    if @stops_too_soon(allowed, motor, gearbox, brake) { faults.push(:brake_too_strong) }
    if @stops_too_late(allowed, motor, gearbox, brake) { faults.push(:brake_too_weak) }
  } else {
    faults.push(:no_stop_range)
  }

  faults
}

pub fn Demand.passes(self, motor: Motor, gearbox: Gearbox, brake: Brake) -> Bool {
  // The verdict is the one that an engineer would reach from the figures.
  claim result == looks_right(self, motor, gearbox, brake, @figures(motor, gearbox, brake))

  // Only the loaded stop is tested for being none.
  proof what_stops_full_stops_empty(self, motor, gearbox, brake)
  @drive_passes(motor, gearbox) and @brake_passes(motor, gearbox, brake)
}

// The rules that don't involve the brake, so that a search can rule out all brakes at once.
pub fn Demand.drive_passes(self, motor: Motor, gearbox: Gearbox) -> Bool {
  gearbox_fits(motor, gearbox)
    and @runs_at_speed(motor, gearbox)
    and @has_enough_torque(motor, gearbox)
    and @gearbox_bears_load(gearbox)
}

pub fn Demand.brake_passes(self, motor: Motor, gearbox: Gearbox, brake: Brake) -> Bool {
  brake_fits(motor, brake)
    and @coefficients.stop_range_at(@duty.speed_m_s) is some(allowed)
    and not @stops_too_late(allowed, motor, gearbox, brake)
    and not @stops_too_soon(allowed, motor, gearbox, brake)
}

fn gearbox_fits(motor: Motor, gearbox: Gearbox) -> Bool {
  motor.gearbox_mount == gearbox.motor_mount
}

fn brake_fits(motor: Motor, brake: Brake) -> Bool { motor.brake_mount == brake.motor_mount }

fn Demand.runs_at_speed(self, motor: Motor, gearbox: Gearbox) -> Bool {
  running = physics.running_speed(@coefficients.sprocket_radius_m, motor, gearbox).units
  ordered = @duty.speed_m_s.units
  (running - ordered).abs() * 1_000 <= ordered * @coefficients.speed_tolerance.units
}

fn Demand.has_enough_torque(self, motor: Motor, gearbox: Gearbox) -> Bool {
  physics.delivered_torque(motor, gearbox) >= physics.needed_torque(@duty, @coefficients)
}

fn Demand.gearbox_bears_load(self, gearbox: Gearbox) -> Bool {
  gearbox.max_output_torque_nm >= physics.needed_torque(@duty, @coefficients)
}

// Friction is never more than the incline's pull, so passengers only ever lengthen a stop. That's
// why the empty stop is the one to test against the minimum, and the loaded one against the
// maximum.
fn Demand.stops_too_soon(
  self,
  allowed: inputs.StopRange,
  motor: Motor,
  gearbox: Gearbox,
  brake: Brake,
) -> Bool {
  @empty_stop(motor, gearbox, brake) is some(distance) and distance < allowed.min_m
}

fn Demand.stops_too_late(
  self,
  allowed: inputs.StopRange,
  motor: Motor,
  gearbox: Gearbox,
  brake: Brake,
) -> Bool {
  not (@loaded_stop(motor, gearbox, brake) is some(distance) and distance <= allowed.max_m)
}
