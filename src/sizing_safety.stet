// What it means for a combination to pass. The lemmas work from the inputs, without the code's
// helpers or its rounding, so keep their formulas apart from those in physics.stet.
part of sizing

spec fn looks_right(
  demand: Demand,
  motor: Motor,
  gearbox: Gearbox,
  brake: Brake,
  shown: Figures,
) -> Bool {
  ordered = demand.duty.speed_m_s.units
  tolerance = demand.coefficients.speed_tolerance.units
  motor.gearbox_mount == gearbox.motor_mount
    and motor.brake_mount == brake.motor_mount
    and ordered * (1_000 - tolerance)
      <= shown.running_speed_m_s.units * 1_000
      <= ordered * (1_000 + tolerance)
    and shown.needed_torque_nm <= shown.delivered_torque_nm
    and shown.needed_torque_nm <= gearbox.max_output_torque_nm
    and shown.min_stop_m is some(shortest)
    and shown.max_stop_m is some(longest)
    and shown.empty_stop_m is some(empty)
    and shown.loaded_stop_m is some(loaded)
    and shortest <= empty
    and loaded <= longest
}

// Masses are in milligrams.
spec fn mass(demand: Demand, kg_per_m2: Int) -> Int {
  kg_per_m2 * demand.duty.height_m.units * demand.duty.width_m.units
}

spec fn full_load(demand: Demand) -> Int { mass(demand, demand.coefficients.passengers_kg_per_m2) }

// Torques are at the main shaft, in units of 10⁻¹⁴ N·m.
spec fn friction_torque(demand: Demand, passengers: Int) -> Int {
  given = demand.coefficients
  (mass(demand, given.steps_kg_per_m2) + passengers) * given.friction.units * 981
    * given.sprocket_radius_m.units
}

spec fn gravity_torque(demand: Demand, passengers: Int) -> Int {
  passengers * 500 * 981 * demand.coefficients.sprocket_radius_m.units
}

// In mm/s, this is the exact speed times `speed_divisor`. The ratio is in hundredths, and π is
// taken as 355/113.
spec fn speed_dividend(demand: Demand, motor: Motor) -> Int {
  motor.speed_rpm * 100 * 2 * 355 * demand.coefficients.sprocket_radius_m.units
}

spec fn speed_divisor(gearbox: Gearbox) -> Int { 60 * gearbox.ratio.units * 113 }

// To the nearest mm/s, with a half going up.
spec fn step_speed(demand: Demand, motor: Motor, gearbox: Gearbox) -> Int {
  (2 * speed_dividend(demand, motor) + speed_divisor(gearbox)) / (2 * speed_divisor(gearbox))
}

proof fn running_speed_is_right(demand: Demand, motor: Motor, gearbox: Gearbox) {
  claim physics.running_speed(demand.coefficients.sprocket_radius_m, motor, gearbox).units
    == step_speed(demand, motor, gearbox)
}

// The steps move at the ordered speed, within the tolerance.
pub proof fn the_speed_is_as_ordered(demand: Demand, motor: Motor, gearbox: Gearbox, brake: Brake) {
  require demand.passes(motor, gearbox, brake)
  claim is_near_ordered_speed(demand, step_speed(demand, motor, gearbox))
}

spec fn is_near_ordered_speed(demand: Demand, speed: Int) -> Bool {
  ordered = demand.duty.speed_m_s.units
  tolerance = demand.coefficients.speed_tolerance.units
  ordered * (1_000 - tolerance) <= speed * 1_000 <= ordered * (1_000 + tolerance)
}

// Energy and work share a unit. Both are times the square of `speed_divisor`, so that the speed is
// exact.
spec fn kinetic_energy(demand: Demand, motor: Motor, gearbox: Gearbox, passengers: Int) -> Int {
  radius = demand.coefficients.sprocket_radius_m
  speed = speed_dividend(demand, motor)
  band =
    (mass(demand, demand.coefficients.steps_kg_per_m2) + passengers) * radius.units * radius.units
  rotor = motor.inertia_kg_m2.units * gearbox.ratio.units * gearbox.ratio.units * 100_000
  50 * speed * speed * (band + rotor)
}

// What holds back an escalator that's running down.
spec fn holding_torque(demand: Demand, gearbox: Gearbox, brake: Brake, passengers: Int) -> Int {
  braking = brake.torque_nm.units * gearbox.ratio.units * 100_000_000_000
  braking + friction_torque(demand, passengers) - gravity_torque(demand, passengers)
}

// The energy that the brake and friction take from an escalator that's running down, less what
// gravity adds, over a distance.
spec fn braking_work(
  demand: Demand,
  gearbox: Gearbox,
  brake: Brake,
  passengers: Int,
  millimeters: Int,
) -> Int {
  torque = holding_torque(demand, gearbox, brake, passengers)
  torque * demand.coefficients.sprocket_radius_m.units * millimeters
    * (speed_divisor(gearbox) * speed_divisor(gearbox))
}

// The code's energy compares with its work over any distance just as the exact ones do.
proof fn motion_is_right(
  load: physics.Load,
  demand: Demand,
  motor: Motor,
  gearbox: Gearbox,
  brake: Brake,
  millimeters: Int,
) {
  spec motion = physics.motion(load, demand.duty, demand.coefficients, motor, gearbox)
  spec work = motion.braking_force(brake) * millimeters
  spec passengers = if load is :full { full_load(demand) } else { 0 }
  spec exact_energy = kinetic_energy(demand, motor, gearbox, passengers)
  spec exact_work = braking_work(demand, gearbox, brake, passengers, millimeters)
  claim (work <= motion.energy) == (exact_work <= exact_energy)
  claim (motion.energy <= work) == (exact_energy <= exact_work)
  claim (work > 0) == (exact_work > 0)
  claim motion.energy > 0

  energy_is_right(load, demand, motor, gearbox)
  work_is_right(load, demand, motor, gearbox, brake, millimeters)
  scale = speed_divisor(gearbox) * speed_divisor(gearbox)
  halves_compare_exactly(motion.energy, exact_energy, work, exact_work, scale)
}

proof fn energy_is_right(load: physics.Load, demand: Demand, motor: Motor, gearbox: Gearbox) {
  spec passengers = if load is :full { full_load(demand) } else { 0 }
  spec exact = kinetic_energy(demand, motor, gearbox, passengers)
  spec halves = physics.motion(load, demand.duty, demand.coefficients, motor, gearbox).energy
  claim exact > 0
  claim physics.is_in_halves(halves, exact, speed_divisor(gearbox) * speed_divisor(gearbox))

  // The code has canceled a factor of 20 from its speed.
  radius = demand.coefficients.sprocket_radius_m.units
  ratio = gearbox.ratio.units
  speed = motor.speed_rpm * 3_550 * radius
  inertia = radius * radius * (mass(demand, demand.coefficients.steps_kg_per_m2) + passengers)
    + ratio * ratio * motor.inertia_kg_m2.units * 100_000
  dividend = inertia * (50 * speed * speed)
  prove exact == 400 * dividend
}

proof fn work_is_right(
  load: physics.Load,
  demand: Demand,
  motor: Motor,
  gearbox: Gearbox,
  brake: Brake,
  millimeters: Int,
) {
  spec motion = physics.motion(load, demand.duty, demand.coefficients, motor, gearbox)
  spec passengers = if load is :full { full_load(demand) } else { 0 }
  spec work = motion.braking_force(brake) * millimeters
  claim work % 2 == 0
  claim work * (speed_divisor(gearbox) * speed_divisor(gearbox))
    == 2 * braking_work(demand, gearbox, brake, passengers, millimeters)

  prove motion.braking_force(brake)
    == 2 * holding_torque(demand, gearbox, brake, passengers)
      * demand.coefficients.sprocket_radius_m.units
}

proof fn halves_compare_exactly(
  energy: Int,
  exact_energy: Int,
  work: Int,
  exact_work: Int,
  scale: Int,
) {
  require scale > 0, physics.is_in_halves(energy, exact_energy, scale)
  require work % 2 == 0, work * scale == 2 * exact_work
  claim (work <= energy) == (exact_work <= exact_energy)
  claim (energy <= work) == (exact_energy <= exact_work)
  claim (work > 0) == (exact_work > 0)
  claim (energy > 0) == (exact_energy > 0)
}

// Nobody is thrown by a sudden stop, or carried on by a slow one. That holds for an empty
// escalator, a full one, and every load in between.
pub proof fn every_load_stops_in_range(
  demand: Demand,
  motor: Motor,
  gearbox: Gearbox,
  brake: Brake,
  passengers: Int,
) {
  require demand.passes(motor, gearbox, brake), 0 <= passengers <= full_load(demand)
  claim demand.coefficients.stop_range_at(demand.duty.speed_m_s) is some(allowed)
    and braking_work(demand, gearbox, brake, passengers, allowed.min_m.units)
      <= kinetic_energy(demand, motor, gearbox, passengers)
      <= braking_work(demand, gearbox, brake, passengers, allowed.max_m.units)

  if demand.coefficients.stop_range_at(demand.duty.speed_m_s) is some(allowed) {
    empty_stop_is_long_enough(demand, allowed, motor, gearbox, brake)
    loaded_stop_is_short_enough(demand, allowed, motor, gearbox, brake)
    passengers_lengthen_a_stop(demand, motor, gearbox, brake, 0, passengers, allowed.min_m)
    passengers_lengthen_a_stop(
      demand,
      motor,
      gearbox,
      brake,
      passengers,
      full_load(demand),
      allowed.max_m,
    )
  }
}

proof fn empty_stop_is_long_enough(
  demand: Demand,
  allowed: inputs.StopRange,
  motor: Motor,
  gearbox: Gearbox,
  brake: Brake,
) {
  require demand.empty_stop(motor, gearbox, brake) is some(distance) and allowed.min_m <= distance
  claim braking_work(demand, gearbox, brake, 0, allowed.min_m.units)
    <= kinetic_energy(demand, motor, gearbox, 0)

  motion_is_right(:empty, demand, motor, gearbox, brake, allowed.min_m.units)
  motion = physics.motion(:empty, demand.duty, demand.coefficients, motor, gearbox)
  prove motion.braking_force(brake) * allowed.min_m.units <= motion.energy
}

proof fn loaded_stop_is_short_enough(
  demand: Demand,
  allowed: inputs.StopRange,
  motor: Motor,
  gearbox: Gearbox,
  brake: Brake,
) {
  require demand.loaded_stop(motor, gearbox, brake) is some(distance) and distance <= allowed.max_m
  claim kinetic_energy(demand, motor, gearbox, full_load(demand))
    <= braking_work(demand, gearbox, brake, full_load(demand), allowed.max_m.units)

  motion_is_right(:full, demand, motor, gearbox, brake, allowed.max_m.units)
  motion = physics.motion(:full, demand.duty, demand.coefficients, motor, gearbox)
  if motion.stopping_distance(brake, :up) is some(distance) {
    longer_takes_more(motion.braking_force(brake), distance.units, allowed.max_m.units)
  }
}

proof fn what_stops_full_stops_empty(demand: Demand, motor: Motor, gearbox: Gearbox, brake: Brake) {
  claim if demand.loaded_stop(motor, gearbox, brake) is not none {
    demand.empty_stop(motor, gearbox, brake) is not none
  }

  motion_is_right(:empty, demand, motor, gearbox, brake, kilometer)
  motion_is_right(:full, demand, motor, gearbox, brake, kilometer)
  passengers_lengthen_a_stop(
    demand,
    motor,
    gearbox,
    brake,
    0,
    full_load(demand),
    Meters.units(kilometer),
  )
}

proof fn longer_takes_more(force: Int, shorter: Int, longer: Int) {
  require force > 0, shorter <= longer
  claim force * shorter <= force * longer
}

proof fn passengers_lengthen_a_stop(
  demand: Demand,
  motor: Motor,
  gearbox: Gearbox,
  brake: Brake,
  fewer: Int,
  more: Int,
  distance: Meters,
) {
  require fewer <= more, distance >= 0
  claim kinetic_energy(demand, motor, gearbox, fewer)
    <= kinetic_energy(demand, motor, gearbox, more)
  claim braking_work(demand, gearbox, brake, more, distance.units)
    <= braking_work(demand, gearbox, brake, fewer, distance.units)
}

// A full escalator neither stalls its motor nor overloads its gearbox, even with the traffic's
// margin.
pub proof fn a_full_load_is_carried(demand: Demand, motor: Motor, gearbox: Gearbox, brake: Brake) {
  require demand.passes(motor, gearbox, brake)
  claim load_with_margin(demand) <= drive_torque(motor, gearbox)
  claim load_with_margin(demand) <= gearbox.max_output_torque_nm.units * torque_step
}

// These three are in units of 10⁻¹⁶ N·m. A step is 0.1 N·m, the last place of a torque.
const torque_step = 1_000_000_000_000_000

spec fn drive_torque(motor: Motor, gearbox: Gearbox) -> Int {
  motor.torque_nm.units * gearbox.ratio.units * gearbox.efficiency.units * 10_000_000_000
}

spec fn load_with_margin(demand: Demand) -> Int {
  factors = demand.coefficients.traffic_factors
  factor = match demand.duty.traffic {
    :light => factors.light
    :medium => factors.medium
    :heavy => factors.heavy
  }

  (gravity_torque(demand, full_load(demand)) + friction_torque(demand, full_load(demand)))
    * factor.units
}
