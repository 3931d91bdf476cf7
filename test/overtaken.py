#!/usr/bin/env python3
"""Holds up an approval that has passed all of its checks, and meanwhile changes something that it
rests on. The approval then has to be refused, even though it began first."""
import concurrent.futures
import contextlib
import os
import subprocess
import time

from harness import call, hire, running_server, send

PSQL = ["psql", "--quiet", "--tuples-only", "--no-align", os.environ["DATABASE_URL"]]

COEFFICIENTS = {
    "sprocket_radius_m": 0.35, "steps_kg_per_m2": 400, "passengers_kg_per_m2": 600, "friction": 0.02,
    "traffic_factors": {"light": 1, "medium": 1.2, "heavy": 1.5}, "speed_tolerance": 0.05,
    "stop_ranges": [{"up_to_speed_m_s": 0.5, "min_m": 0.2, "max_m": 1}],
}
RATINGS = {
    "M1": {"kind": "motor", "torque_nm": 110, "speed_rpm": 960, "inertia_kg_m2": 0.9,
           "gearbox_mount": "F265", "brake_mount": "B20"},
    "G1": {"kind": "gearbox", "ratio": 70, "efficiency": 0.9, "max_output_torque_nm": 9000,
           "motor_mount": "F265"},
    "B1": {"kind": "brake", "torque_nm": 105, "motor_mount": "B20"},
}
DUTY = {"height_m": 4.5, "width_m": 1, "speed_m_s": 0.5, "traffic": "medium"}
APPROVER_ID = 2  # The first account after the admin's.


def part(number):
    return {"name": number, "price": 100, "rating": RATINGS[number]}


@contextlib.contextmanager
def approvals_held_up():
    """An approval refers to its engineer's account, so it can't be saved while that's locked."""
    with subprocess.Popen(PSQL, stdin=subprocess.PIPE, stdout=subprocess.PIPE, text=True) as psql:
        print(f"begin; select id from account where id = {APPROVER_ID} for update;", file=psql.stdin, flush=True)
        assert psql.stdout.readline().strip() == str(APPROVER_ID)
        yield


def wait_until_held_up():
    query = "select count(*) from pg_stat_activity where datname = current_database() and wait_event_type = 'Lock'"
    deadline = time.monotonic() + 30
    while int(subprocess.check_output([*PSQL, "--command", query])) == 0:
        assert time.monotonic() < deadline, "the approval never reached the lock"
        time.sleep(0.01)


def approve_during(name, change):
    """Approves a new order, calls `change` with its path meanwhile, and returns how the approval ends."""
    order = "/orders/{id}".format(**call(sales, "POST", "/orders", {"reference": name, "duty": DUTY}))
    seen = call(approver, "GET", f"{order}/options")["options"][0]["selection"]
    with concurrent.futures.ThreadPoolExecutor() as threads:
        with approvals_held_up():
            approval = threads.submit(send, approver, "POST", f"{order}/approval", seen)
            wait_until_held_up()
            change(order)
            assert call(sales, "GET", f"{order}/approvals")["items"] == []
        status, reply = approval.result()

    saved = len(call(sales, "GET", f"{order}/approvals")["items"])
    print(f"{name}: {status} {reply.get('code', '')}", flush=True)
    return status, reply.get("code"), saved


with running_server():
    approver, colleague, sales = hire("engineer"), hire("engineer"), hire("sales")
    call(colleague, "POST", "/coefficients/revisions", COEFFICIENTS)
    for number in RATINGS:
        call(colleague, "POST", "/parts", {"number": number, **part(number)})

    stale = (409, "stale_selection", 0)
    for number in RATINGS:
        path = f"/parts/{number}"
        assert approve_during(
            f"revise {number}", lambda _: call(colleague, "POST", f"{path}/revisions", part(number))
        ) == stale
        assert approve_during(
            f"discontinue {number}", lambda _: call(colleague, "POST", f"{path}/discontinue")
        ) == (409, "part_discontinued", 0)
        call(colleague, "POST", f"{path}/reinstate")

    assert approve_during(
        "new coefficients", lambda _: call(colleague, "POST", "/coefficients/revisions", COEFFICIENTS)
    ) == stale
    assert approve_during(
        "new duty", lambda order: call(sales, "PUT", f"{order}/duty", {**DUTY, "height_m": 4.6})
    ) == stale
    assert approve_during(
        "cancel", lambda order: call(sales, "POST", f"{order}/cancel")
    ) == (409, "order_closed", 0)

    # A change that has nothing to do with the approval doesn't stop it.
    assert approve_during(
        "another part", lambda _: call(colleague, "POST", "/parts", {"number": "B2", **part("B1")})
    ) == (201, None, 1)
