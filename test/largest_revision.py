#!/usr/bin/env python3
"""Previews, revises, reports and replaces with more than a page of approved orders, each on three
discontinued parts of its own. That's the most parts that a page can read.

With a small catalog every order is listed, which is the longest reply. Then the catalog is filled,
which makes the longest searches. Last, a part with a long history is removed from among all those."""
from harness import add_order, all_pages, call, hire, page, revise, running_server, sql, timed
from samples import largest_coefficients, rating

PARTS = 200
ORDERS = 10_050
REVISIONS = 10_000
REPORT = "/reports/failing-approvals"
MOUNT = "X" * 40


def number(prefix, n):
    return f"{prefix}{n:039}"


def revision(prefix, price, **changes):
    return {"name": "n" * 200, "price": price, "rating": rating(prefix, MOUNT, **changes)}


def expect_every_order(items, field, value):
    assert [item["order_id"] for item in items] == list(range(1, ORDERS + 1))
    assert all(item[field] == value for item in items)


def copy_first_order():
    """Gives each copy of the order a copy of its approval, on copies of its three parts."""
    copies = f"generate_series(2, {ORDERS}) n"
    suffix = "'-' || lpad(n::text, 38, '0')"
    originals = f"part_revision where number in {tuple(number(prefix, 0) for prefix in 'MGB')}"
    sql(f"""
        insert into part (number, revision) select left(number, 1) || {suffix}, 1 from {copies}, {originals};
        insert into part_revision (number, revision, name, price, rating, made_by)
        select left(number, 1) || {suffix}, 1, name, price, rating, made_by from {copies}, {originals};
        insert into sales_order (reference, height_m, width_m, speed_m_s, traffic, made_by)
        select lpad(n::text, 100, 'r'), height_m, width_m, speed_m_s, traffic, made_by
        from sales_order, {copies} order by n;
        analyze part, part_revision, sales_order;
        insert into approval
        select nextval('approval_id_seq'), n, 1, 1, 'M' || {suffix}, 1, 'G' || {suffix}, 1, 'B' || {suffix}, 1,
          height_m, width_m, speed_m_s, traffic, price, needed_torque_nm, delivered_torque_nm,
          running_speed_m_s, empty_stop_m, loaded_stop_m, min_stop_m, max_stop_m, approved_by
        from approval, {copies};
        analyze approval""")


def produce_only(count):
    """Discontinues all but that many parts of each kind, and all that were approved at the start."""
    numbers = tuple(number(prefix, n) for prefix in "MGB" for n in range(1, count + 1))
    sql(f"update part set is_discontinued = not is_discontinued where is_discontinued = (number in {numbers})")


with running_server():
    engineer, sales = hire("engineer"), hire("sales")
    revise(engineer, "/coefficients/revisions", largest_coefficients(max_m=1))
    for prefix in "MGB":
        call(engineer, "POST", "/parts", {"number": number(prefix, 0), **revision(prefix, 1000)})
    add_order(sales, "first", traffic="light")
    call(engineer, "POST", "/orders/1/approval", call(engineer, "GET", "/orders/1/options")["options"][0]["selection"])
    for prefix in "MGB":
        call(engineer, "POST", f"/parts/{number(prefix, 0)}/discontinue")

    # Prices fall as the numbers rise, so that a search keeps finding better options.
    for n in range(1, PARTS + 1):
        for prefix, changes in [("M", {}), ("G", {}), ("B", {"torque_nm": 115})]:
            call(engineer, "POST", "/parts", {"number": number(prefix, n), **revision(prefix, 1000 - n, **changes)})
    copy_first_order()
    produce_only(1)
    assert all_pages(engineer, REPORT) == []

    # The approved brakes stop in 0.593 m, and those in production are stronger.
    stricter = largest_coefficients(max_m=0.55)
    expect_every_order(all_pages(engineer, "/coefficients/revisions/preview", stricter), "effects", ["approval_breaks"])
    revise(engineer, "/coefficients/revisions", stricter)
    expect_every_order(all_pages(engineer, REPORT), "price_change", -3)
    preview_brake = f"/parts/{number('B', 1)}/revisions/preview"
    expect_every_order(all_pages(engineer, preview_brake, revision("B", 1)), "effects", ["loses_last_option"])

    # All 8,000,000 combinations pass, and none keeps an approved part.
    produce_only(PARTS)
    failing = page(engineer, REPORT)["items"][0]
    assert failing["order_id"] == 1 and failing["price_change"] == -3 * PARTS
    body = {"replaces": failing["approval_id"], "selection": failing["replacement"]["selection"]}
    assert call(engineer, "POST", "/orders/1/approval/replacement", body)["grounds"]["price"] == 3 * (1000 - PARTS)

    # The dearest motor and gearbox are kept, though millions of options outrank any that has both.
    dearest = f"motor={number('M', 1)}&gearbox={number('G', 1)}&brake={number('B', 1)}"
    body = {
        "replaces": call(engineer, "GET", f"/orders/{ORDERS}/approval")["id"],
        "selection": call(engineer, "GET", f"/orders/{ORDERS}/check?{dearest}")["selection"],
    }
    call(engineer, "POST", f"/orders/{ORDERS}/approval/replacement", body)
    revise(engineer, f"/parts/{number('B', 1)}/revisions", revision("B", 1))
    [failing] = all_pages(engineer, REPORT, after=ORDERS - 1)
    suggested = [failing["replacement"]["selection"][kind]["number"] for kind in ["motor", "gearbox", "brake"]]
    assert suggested == [number("M", 1), number("G", 1), number("B", PARTS)]

    # Now every motor suits every gearbox, and every brake is too weak, before a preview and after.
    last_two = ORDERS - 2
    revise(engineer, "/coefficients/revisions", largest_coefficients(max_m=0.3))
    assert all_pages(engineer, preview_brake, revision("B", 1), last_two) == []
    assert all_pages(engineer, "/coefficients/revisions/preview", largest_coefficients(max_m=0.31), last_two) == []
    assert [item["replacement"] for item in all_pages(engineer, REPORT, after=last_two)] == [None, None]

    # Each revision that's deleted is checked against the approvals.
    mistake = number("B", 2)
    sql(f"""
        insert into part_revision (number, revision, name, price, rating, made_by)
        select number, n, name, price, rating, made_by
        from part_revision, generate_series(2, {REVISIONS}) n where number = '{mistake}';
        update part set revision = {REVISIONS} where number = '{mistake}'""")
    timed(engineer, "DELETE", f"/parts/{mistake}?seen={REVISIONS}")
    assert call(engineer, "POST", "/parts", {"number": mistake, **revision("B", 1)})["revision"] == REVISIONS + 1
