// An escalator and the parts that suit it, for tests to vary. They're README.md's example.
import json
import ./inputs { Brake, Coefficients, Duty, Gearbox, Motor, StopRange, TrafficFactors }

pub const duty = Duty { height_m: 4.5, width_m: 1, speed_m_s: 0.5, traffic: :medium }

// The body of a change of duty. The sample parts suit this one too.
pub const taller: Text = json.encode(Duty { ..duty, height_m: 4.6 })

pub const coefficients = Coefficients {
  sprocket_radius_m: 0.35,
  steps_kg_per_m2: 400,
  passengers_kg_per_m2: 600,
  friction: 0.02,
  traffic_factors: TrafficFactors { light: 1, medium: 1.2, heavy: 1.5 },
  speed_tolerance: 0.05,
  stop_ranges: [
    StopRange { up_to_speed_m_s: 0.5, min_m: 0.2, max_m: 1 },
    StopRange { up_to_speed_m_s: 0.65, min_m: 0.3, max_m: 1.3 },
    StopRange { up_to_speed_m_s: 0.75, min_m: 0.4, max_m: 1.5 },
  ],
}

pub const motor = Motor {
  torque_nm: 110,
  speed_rpm: 960,
  inertia_kg_m2: 0.9,
  gearbox_mount: "F265",
  brake_mount: "B20",
}

pub const gearbox = Gearbox {
  ratio: 70,
  efficiency: 0.9,
  max_output_torque_nm: 9_000,
  motor_mount: "F265",
}

pub const brake = Brake { torque_nm: 105, motor_mount: "B20" }
