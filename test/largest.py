#!/usr/bin/env python3
"""Runs the searches and the reports on the largest catalog: first where every motor suits every
gearbox, which is the most work that a search can have, and then on a full page of orders.

The second part keeps 45 parts of each kind, or as many as the argument says. With 45, a report is
thousands of short searches that add up to more than a request's usual CPU limit."""
import os
import subprocess
import sys
import time

from harness import call, hire, revise, running_server

PARTS = 200
KEPT = int(sys.argv[1]) if len(sys.argv) > 1 else 45
ORDERS = 10_050


def timed(token, path):
    started = time.monotonic()
    reply = call(token, "GET", path)
    print(f"{time.monotonic() - started:6.2f} s  GET {path}", flush=True)
    return reply


def whole_report(token, path):
    items, after = [], 0
    while after is not None:
        page = timed(token, f"{path}after={after}")
        items += page["items"]
        after = page["next"]
    return items


def ratings(n, mount):
    return {
        "M": {"kind": "motor", "torque_nm": 110 + n, "speed_rpm": 960, "inertia_kg_m2": 0.9,
              "gearbox_mount": mount, "brake_mount": mount},
        "G": {"kind": "gearbox", "ratio": 70, "efficiency": 0.9, "max_output_torque_nm": 9000 + n,
              "motor_mount": mount},
        "B": {"kind": "brake", "torque_nm": 105, "motor_mount": mount},
    }


def duty(height):
    return {"height_m": height, "width_m": 1, "speed_m_s": 0.5, "traffic": "light"}


with running_server():
    engineer, sales = hire("engineer"), hire("sales")
    revise(engineer, "/coefficients/revisions", {
        "sprocket_radius_m": 0.35, "steps_kg_per_m2": 400, "passengers_kg_per_m2": 600, "friction": 0.02,
        "traffic_factors": {"light": 1, "medium": 1.2, "heavy": 1.5}, "speed_tolerance": 0.05,
        "stop_ranges": [{"up_to_speed_m_s": (451 + n) / 1000, "min_m": 0.2, "max_m": 1} for n in range(50)],
    })

    # Prices fall as the numbers rise, so that the search keeps finding better options.
    for n in range(PARTS):
        for prefix, rating in ratings(n, "X" * 40).items():
            part = {"number": f"{prefix}{n:03}", "name": "n" * 200, "price": 1000 - n, "rating": rating}
            call(engineer, "POST", "/parts", part)

    # All 8,000,000 combinations pass for the first order. For the rest, every brake is too weak.
    call(sales, "POST", "/orders", {"reference": "easy", "duty": duty(4.5)})
    for n in range(4):
        call(sales, "POST", "/orders", {"reference": f"tall {n}", "duty": duty(6)})

    ranking = timed(sales, "/orders/1/options?limit=1000")
    assert len(ranking["options"]) == 1000 and ranking["has_more"]
    assert ranking["options"][0]["price"] == 3 * (1000 - 199)
    assert timed(sales, "/orders/2/options?limit=1000")["options"] == []
    assert [item["order_id"] for item in whole_report(sales, "/reports/sole-parts?")] == [2, 3, 4, 5]
    assert len(whole_report(sales, "/reports/discontinuation?part=B000&")) == 4

    for n in range(PARTS - KEPT):
        for prefix in "MGB":
            call(engineer, "POST", f"/parts/{prefix}{n:03}/discontinue")

    # Now only the last part of each kind bolts to another, so every order depends on all three.
    for n in range(PARTS - KEPT, PARTS - 1):
        for prefix in "GB":
            revision = {"name": "odd", "price": 1, "rating": ratings(n, "Y" * 40)[prefix]}
            revise(engineer, f"/parts/{prefix}{n:03}/revisions", revision)
        revision = {"name": "odd", "price": 1, "rating": ratings(n, "Z" * 40)["M"]}
        revise(engineer, f"/parts/M{n:03}/revisions", revision)

    subprocess.run(["psql", "--quiet", os.environ["DATABASE_URL"], "--command", f"""
        insert into sales_order (reference, height_m, width_m, speed_m_s, traffic, made_by)
        select lpad(n::text, 100, 'r'), 2 + n % 2500 / 1000.0, 1, 0.5, 'light', 1
        from generate_series(6, {ORDERS}) n"""], check=True)

    items = whole_report(sales, "/reports/sole-parts?")
    assert [item["order_id"] for item in items] == list(range(1, ORDERS + 1))
    assert all(item["sole_parts"] == ["M199", "G199", "B199"] for item in items[5:])

    items = whole_report(sales, "/reports/discontinuation?part=G199&")
    assert sum(item["effect"] == "loses_last_option" for item in items) == ORDERS - 4
