"""An escalator and the parts that suit it, for scripts to vary. They're from README.md's example."""

DUTY = {"height_m": 4.5, "width_m": 1, "speed_m_s": 0.5, "traffic": "medium"}

COEFFICIENTS = {
    "sprocket_radius_m": 0.35, "steps_kg_per_m2": 400, "passengers_kg_per_m2": 600, "friction": 0.02,
    "traffic_factors": {"light": 1, "medium": 1.2, "heavy": 1.5}, "speed_tolerance": 0.05,
    "stop_ranges": [{"up_to_speed_m_s": 0.5, "min_m": 0.2, "max_m": 1}],
}

# By the letter that a part's number begins with.
RATINGS = {
    "M": {"kind": "motor", "torque_nm": 110, "speed_rpm": 960, "inertia_kg_m2": 0.9,
          "gearbox_mount": "F265", "brake_mount": "B20"},
    "G": {"kind": "gearbox", "ratio": 70, "efficiency": 0.9, "max_output_torque_nm": 9000,
          "motor_mount": "F265"},
    "B": {"kind": "brake", "torque_nm": 105, "motor_mount": "B20"},
}


def rating(prefix, mount=None, **changes):
    """Returns a sample rating with those changes. A `mount` replaces each of its mounting codes."""
    mounts = {field: mount for field in RATINGS[prefix] if mount and field.endswith("_mount")}
    return {**RATINGS[prefix], **mounts, **changes}


def largest_coefficients(max_m=1):
    """These have the most stop ranges allowed, and only the last covers the sample escalator."""
    ranges = [{"up_to_speed_m_s": (451 + n) / 1000, "min_m": 0.2, "max_m": max_m} for n in range(50)]
    return {**COEFFICIENTS, "stop_ranges": ranges}
