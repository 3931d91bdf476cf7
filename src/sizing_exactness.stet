// The other direction from sizing_safety.stet: the code is no more cautious than the formulas ask.
// A combination that was wrongly refused would be missing from rankings, and could make another
// part look as if it had no alternative.
part of sizing

// A combination that bolts together, runs at speed, carries the load and stops in range is never
// refused. The one exception is a motor with less than 0.1 N·m to spare, since its torque and the
// load are compared as they're shown.
pub proof fn a_sound_combination_passes(
  demand: Demand,
  allowed: inputs.StopRange,
  motor: Motor,
  gearbox: Gearbox,
  brake: Brake,
) {
  require motor.gearbox_mount == gearbox.motor_mount, motor.brake_mount == brake.motor_mount
  require is_near_ordered_speed(demand, step_speed(demand, motor, gearbox))
  require load_with_margin(demand) + torque_step <= drive_torque(motor, gearbox)
  require load_with_margin(demand) <= gearbox.max_output_torque_nm.units * torque_step
  require demand.coefficients.stop_range_at(demand.duty.speed_m_s) == allowed
  require braking_work(demand, gearbox, brake, 0, allowed.min_m.units)
    <= kinetic_energy(demand, motor, gearbox, 0)
  require kinetic_energy(demand, motor, gearbox, full_load(demand))
    <= braking_work(demand, gearbox, brake, full_load(demand), allowed.max_m.units)
  claim demand.passes(motor, gearbox, brake)

  running_speed_is_right(demand, motor, gearbox)
  prove demand.drive_passes(motor, gearbox)

  empty = physics.motion(:empty, demand.duty, demand.coefficients, motor, gearbox)
  motion_is_right(:empty, demand, motor, gearbox, brake, allowed.min_m.units)
  rounding_keeps_a_limit(empty, brake, allowed.min_m)

  full = physics.motion(:full, demand.duty, demand.coefficients, motor, gearbox)
  motion_is_right(:full, demand, motor, gearbox, brake, allowed.max_m.units)
  rounding_keeps_a_limit(full, brake, allowed.max_m)
}

// A limit is a whole number of millimeters, so rounding never takes a stop past it.
proof fn rounding_keeps_a_limit(motion: physics.Motion, brake: Brake, limit: inputs.StopLimit) {
  spec work = motion.braking_force(brake) * limit.units
  claim if work <= motion.energy and motion.stopping_distance(brake, :down) is some(distance) {
    limit <= distance
  }

  claim if 0 < motion.energy <= work {
    motion.stopping_distance(brake, :up) is some(distance) and distance <= limit
  }
}

// Each figure that's shown is its formula's value, rounded by less than one of its last places.
pub proof fn the_figures_are_exact(demand: Demand, motor: Motor, gearbox: Gearbox, brake: Brake) {
  spec shown = demand.figures(motor, gearbox, brake)
  spec full = full_load(demand)
  claim shown.running_speed_m_s.units == step_speed(demand, motor, gearbox)
  claim 0 <= shown.needed_torque_nm.units * torque_step - load_with_margin(demand) < torque_step
  claim 0
    <= drive_torque(motor, gearbox) - shown.delivered_torque_nm.units * torque_step
    < torque_step
  claim (shown.empty_stop_m is not none)
    == stops_within(demand, motor, gearbox, brake, 0, kilometer)
  claim (shown.loaded_stop_m is not none)
    == stops_within(demand, motor, gearbox, brake, full, kilometer)
  claim if shown.empty_stop_m is some(distance) {
    braking_work(demand, gearbox, brake, 0, distance.units)
      <= kinetic_energy(demand, motor, gearbox, 0)
      < braking_work(demand, gearbox, brake, 0, distance.units + 1)
  }

  claim if shown.loaded_stop_m is some(distance) {
    braking_work(demand, gearbox, brake, full, distance.units - 1)
      < kinetic_energy(demand, motor, gearbox, full)
      <= braking_work(demand, gearbox, brake, full, distance.units)
  }

  running_speed_is_right(demand, motor, gearbox)
  motion_is_right(:empty, demand, motor, gearbox, brake, kilometer)
  motion_is_right(:full, demand, motor, gearbox, brake, kilometer)

  if shown.empty_stop_m is some(distance) {
    motion_is_right(:empty, demand, motor, gearbox, brake, distance.units)
    motion_is_right(:empty, demand, motor, gearbox, brake, distance.units + 1)
  }

  if shown.loaded_stop_m is some(distance) {
    motion_is_right(:full, demand, motor, gearbox, brake, distance.units - 1)
    motion_is_right(:full, demand, motor, gearbox, brake, distance.units)
  }
}

const kilometer = 1_000_000

// Whether the escalator is slowing down, and has stopped after that many millimeters.
spec fn stops_within(
  demand: Demand,
  motor: Motor,
  gearbox: Gearbox,
  brake: Brake,
  passengers: Int,
  millimeters: Int,
) -> Bool {
  work = braking_work(demand, gearbox, brake, passengers, millimeters)
  work > 0 and kinetic_energy(demand, motor, gearbox, passengers) <= work
}
