#!/usr/bin/env python3
"""Runs the searches and the reports on the largest catalog: first where every motor suits every
gearbox, which is the most work that a search can have, and then on a full page of orders.

The second part keeps 45 parts of each kind, or as many as the argument says. With 45, a report is
thousands of short searches that add up to more than a request's usual CPU limit."""
import sys

from harness import add_order, all_pages, call, hire, revise, running_server, sql, timed
from samples import largest_coefficients, rating

PARTS = 200
KEPT = int(sys.argv[1]) if len(sys.argv) > 1 else 45
ORDERS = 10_050


def ratings(n, mount):
    return {
        "M": rating("M", mount, torque_nm=110 + n),
        "G": rating("G", mount, max_output_torque_nm=9000 + n),
        "B": rating("B", mount),
    }


with running_server():
    engineer, sales = hire("engineer"), hire("sales")
    revise(engineer, "/coefficients/revisions", largest_coefficients())

    # Prices fall as the numbers rise, so that the search keeps finding better options.
    for n in range(PARTS):
        for prefix, rated in ratings(n, "X" * 40).items():
            part = {"number": f"{prefix}{n:03}", "name": "n" * 200, "price": 1000 - n, "rating": rated}
            call(engineer, "POST", "/parts", part)

    # All 8,000,000 combinations pass for the first order. For the rest, every brake is too weak.
    add_order(sales, "easy", traffic="light")
    for n in range(4):
        add_order(sales, f"tall {n}", traffic="light", height_m=6)

    ranking = timed(sales, "GET", "/orders/1/options?limit=1000")
    assert len(ranking["options"]) == 1000 and ranking["has_more"]
    assert ranking["options"][0]["price"] == 3 * (1000 - 199)
    assert timed(sales, "GET", "/orders/2/options?limit=1000")["options"] == []
    assert [item["order_id"] for item in all_pages(sales, "/reports/sole-parts")] == [2, 3, 4, 5]
    assert len(all_pages(sales, "/reports/discontinuation?part=B000")) == 4

    for n in range(PARTS - KEPT):
        for prefix in "MGB":
            call(engineer, "POST", f"/parts/{prefix}{n:03}/discontinue")

    # Now only the last part of each kind bolts to another, so every order depends on all three.
    for n in range(PARTS - KEPT, PARTS - 1):
        for prefix in "GB":
            revision = {"name": "odd", "price": 1, "rating": ratings(n, "Y" * 40)[prefix]}
            revise(engineer, f"/parts/{prefix}{n:03}/revisions", revision)
        revision = {"name": "odd", "price": 1, "rating": ratings(n, "Z" * 40)["M"]}
        revise(engineer, f"/parts/M{n:03}/revisions", revision)

    sql(f"""
        insert into sales_order (reference, height_m, width_m, speed_m_s, traffic, made_by)
        select lpad(n::text, 100, 'r'), 2 + n % 2500 / 1000.0, 1, 0.5, 'light', 1
        from generate_series(6, {ORDERS}) n""")

    items = all_pages(sales, "/reports/sole-parts")
    assert [item["order_id"] for item in items] == list(range(1, ORDERS + 1))
    assert all(item["sole_parts"] == ["M199", "G199", "B199"] for item in items[5:])

    items = all_pages(sales, "/reports/discontinuation?part=G199")
    assert sum(item["effect"] == "loses_last_option" for item in items) == ORDERS - 4
