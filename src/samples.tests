// An escalator and the parts that suit it, for tests to vary. They're README.md's example.
import ./inputs { Coefficients, Duty, Gearbox, Motor, TrafficFactors }

pub const duty = Duty { height_m: 4.5, width_m: 1, speed_m_s: 0.5, traffic: :medium }

pub const coefficients = Coefficients {
  sprocket_radius_m: 0.35,
  steps_kg_per_m2: 400,
  passengers_kg_per_m2: 600,
  friction: 0.02,
  traffic_factors: TrafficFactors { light: 1, medium: 1.2, heavy: 1.5 },
  speed_tolerance: 0.05,
}

pub const motor = Motor {
  torque_nm: 110,
  speed_rpm: 960,
  inertia_kg_m2: 0.9,
  gearbox_mount: "F265",
  brake_mount: "B20",
}

pub const gearbox = Gearbox {
  ratio: 70,
  efficiency: 0.9,
  max_output_torque_nm: 9_000,
  motor_mount: "F265",
}
