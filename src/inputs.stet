// What people enter: an escalator's duty, the parts' ratings and the load coefficients. Each range
// is far wider than any real escalator needs. It catches a wrong unit, and keeps the arithmetic
// exact.
import json { Json }
import sql { Row }

pub type Meters = Decimal(3)
pub type MetersPerSecond = Decimal(3)
pub type NewtonMeters = Decimal(1)
pub type Hundredths = Decimal(2)
pub type Thousandths = Decimal(3)

// ## An escalator

pub type Height = Meters where 0.001 <= it <= 100
pub type Width = Meters where 0.001 <= it <= 5
pub type Speed = MetersPerSecond where 0.001 <= it <= 5
pub type Traffic = light | medium | heavy
pub Traffic is Row

pub data Duty is Json, Row { height_m: Height, width_m: Width, speed_m_s: Speed, traffic: Traffic }

// ## Parts

pub type Price = Hundredths where 0 <= it <= 100_000_000
pub type Mount = Text where 1 <= it.char_count() <= 40
pub type Torque = NewtonMeters where 0.1 <= it <= 1_000_000
pub type Rpm = Int where 1 <= it <= 10_000
pub type Inertia = Thousandths where 0.001 <= it <= 1_000
pub type Ratio = Hundredths where 1 <= it <= 1_000
pub type Efficiency = Thousandths where 0.001 <= it <= 1

// The gearbox bolts to one end of the motor, and the brake to the other.
pub data Motor {
  torque_nm: Torque,
  speed_rpm: Rpm,
  inertia_kg_m2: Inertia,  // Of all that turns on its shaft, including any flywheel.
  gearbox_mount: Mount,
  brake_mount: Mount,
}

pub data Gearbox {
  ratio: Ratio,
  efficiency: Efficiency,
  max_output_torque_nm: Torque,
  motor_mount: Mount,
}

pub data Brake { torque_nm: Torque, motor_mount: Mount }

pub type Rating = motor(Motor) | gearbox(Gearbox) | brake(Brake)

pub Rating is Json {
  tag = :member("kind")
  is_saved = true
}

pub type Kind = motor | gearbox | brake
pub Kind is Row

pub fn Rating.kind(self) -> Kind {
  match self {
    :motor(_) => :motor
    :gearbox(_) => :gearbox
    :brake(_) => :brake
  }
}

// ## Coefficients

pub type Radius = Meters where 0.01 <= it <= 2
pub type Density = Int where 1 <= it <= 10_000  // Kilograms for each meter of height and of width.
pub type Share = Thousandths where 0 <= it <= 0.5
pub type Factor = Hundredths where 1 <= it <= 5

pub data TrafficFactors { light: Factor, medium: Factor, heavy: Factor }

pub type StopLimit = Meters where 0.001 <= it <= 100

// The allowed stopping distances, for ordered speeds above the range before it and up to its own.
pub data StopRange { up_to_speed_m_s: Speed, min_m: StopLimit, max_m: StopLimit }
  where min_m <= max_m, "can't have a min_m above its max_m"

pub type StopRanges = List<StopRange>
  where 1 <= it.size <= 50
      and (every i in 1..it.size { it[i - 1].up_to_speed_m_s < it[i].up_to_speed_m_s }),
    "must have 1 to 50 ranges, in order of rising speed"

pub data Coefficients {
  sprocket_radius_m: Radius,
  steps_kg_per_m2: Density,
  passengers_kg_per_m2: Density,
  friction: Share,  // Of the weight that moves.
  traffic_factors: TrafficFactors,
  speed_tolerance: Share,  // Of the ordered speed, either way.
  stop_ranges: StopRanges,
}

pub fn TrafficFactors.at(self, traffic: Traffic) -> Factor {
  match traffic {
    :light => @light
    :medium => @medium
    :heavy => @heavy
  }
}

pub Coefficients is Json { is_saved = true }

// There's none for a speed above the last range, and then no brake passes.
pub fn Coefficients.stop_range_at(self, speed: Speed) -> StopRange? {
  claim (result is none) == every range in @stop_ranges { range.up_to_speed_m_s < speed }
  claim if result is some(found) {
    any i in 0..@stop_ranges.size {
      @stop_ranges[i] == found
        and speed <= found.up_to_speed_m_s
        and (i == 0 or @stop_ranges[i - 1].up_to_speed_m_s < speed)
    }
  }

  @stop_ranges.first_where(range => speed <= range.up_to_speed_m_s)
}
