#!/usr/bin/env python3
"""Holds up a write that has passed its checks, and meanwhile changes something that it rests on. It then
has to be judged by that change, even though it began first."""
import concurrent.futures
import contextlib
import os
import subprocess
import time

from harness import call, hire, revise, running_server, send, with_seen

PSQL = ["psql", "--quiet", "--tuples-only", "--no-align", os.environ["DATABASE_URL"]]

COEFFICIENTS = {
    "sprocket_radius_m": 0.35, "steps_kg_per_m2": 400, "passengers_kg_per_m2": 600, "friction": 0.02,
    "traffic_factors": {"light": 1, "medium": 1.2, "heavy": 1.5}, "speed_tolerance": 0.05,
    "stop_ranges": [{"up_to_speed_m_s": 0.5, "min_m": 0.2, "max_m": 1}],
}
RATINGS = {
    "M1": {"kind": "motor", "torque_nm": 110, "speed_rpm": 960, "inertia_kg_m2": 0.9,
           "gearbox_mount": "F265", "brake_mount": "B20"},
    "G1": {"kind": "gearbox", "ratio": 70, "efficiency": 0.9, "max_output_torque_nm": 9000,
           "motor_mount": "F265"},
    "B1": {"kind": "brake", "torque_nm": 105, "motor_mount": "B20"},
}
DUTY = {"height_m": 4.5, "width_m": 1, "speed_m_s": 0.5, "traffic": "medium"}
APPROVER_ID = 2  # The first account after the admin's.


def part(number, **changes):
    return {"name": number, "price": 100, "rating": {**RATINGS[number], **changes}}


@contextlib.contextmanager
def locked(table, row_id):
    with subprocess.Popen(PSQL, stdin=subprocess.PIPE, stdout=subprocess.PIPE, text=True) as psql:
        print(f"begin; select id from {table} where id = {row_id} for update;", file=psql.stdin, flush=True)
        assert psql.stdout.readline().strip() == str(row_id)
        yield


@contextlib.contextmanager
def writes_locked(table):
    with subprocess.Popen(PSQL, stdin=subprocess.PIPE, stdout=subprocess.PIPE, text=True) as psql:
        print(f"begin; lock {table} in share mode; select 1;", file=psql.stdin, flush=True)
        assert psql.stdout.readline().strip() == "1"
        yield


def wait_until_held_up(requests=1):
    query = "select count(*) from pg_stat_activity where datname = current_database() and wait_event_type = 'Lock'"
    deadline = time.monotonic() + 30
    while int(subprocess.check_output([*PSQL, "--command", query])) < requests:
        assert time.monotonic() < deadline, "the request never reached the lock"
        time.sleep(0.01)


def approve_during(name, change):
    """Approves a new order, calls `change` with its path meanwhile, and returns how the approval ends."""
    order = "/orders/{id}".format(**call(sales, "POST", "/orders", {"reference": name, "duty": DUTY}))
    seen = call(approver, "GET", f"{order}/options")["options"][0]["selection"]
    with concurrent.futures.ThreadPoolExecutor() as threads:
        # An approval refers to its engineer's account, so it can't be saved while that's locked.
        with locked("account", APPROVER_ID):
            approval = threads.submit(send, approver, "POST", f"{order}/approval", seen)
            wait_until_held_up()
            change(order)
            assert call(sales, "GET", f"{order}/approvals")["items"] == []
        status, reply = approval.result()

    saved = len(call(sales, "GET", f"{order}/approvals")["items"])
    print(f"{name}: {status} {reply.get('code', '')}", flush=True)
    return status, reply.get("code"), saved


def replace_during(name, change):
    """Replaces a new order's approval, calls `change` with its path meanwhile, and returns how the
    replacement ends."""
    order = "/orders/{id}".format(**call(sales, "POST", "/orders", {"reference": name, "duty": DUTY}))
    seen = call(approver, "GET", f"{order}/check?motor=M1&gearbox=G1&brake=B1")["selection"]
    first = call(colleague, "POST", f"{order}/approval", seen)
    with concurrent.futures.ThreadPoolExecutor() as threads:
        with locked("account", APPROVER_ID):
            body = {"replaces": first["id"], "selection": seen}
            replacement = threads.submit(send, approver, "POST", f"{order}/approval/replacement", body)
            wait_until_held_up()
            change(order)
            assert call(sales, "GET", f"{order}/approvals")["items"] == [first]
        status, reply = replacement.result()

    assert call(sales, "GET", f"{order}/approval") == (reply if status == 201 else first)
    print(f"{name}: {status} {reply.get('code', '')}", flush=True)
    return status, reply.get("code")


def replace_twice_at_once():
    """Has two engineers both find the approval in force before either can withdraw it."""
    order = "/orders/{id}".format(**call(sales, "POST", "/orders", {"reference": "twice", "duty": DUTY}))
    seen = call(approver, "GET", f"{order}/options")["options"][0]["selection"]
    first = call(approver, "POST", f"{order}/approval", seen)
    with concurrent.futures.ThreadPoolExecutor() as threads:
        with locked("approval", first["id"]):
            body = {"replaces": first["id"], "selection": seen}
            sent = [
                threads.submit(send, engineer, "POST", f"{order}/approval/replacement", body)
                for engineer in [approver, colleague]
            ]
            wait_until_held_up(2)
        replies = dict(request.result() for request in sent)

    assert sorted(replies) == [201, 409] and replies[409]["code"] == "approval_changed"
    assert call(sales, "GET", f"{order}/approvals")["items"][1:] == [replies[201]]


def complete_during(name, path, revision):
    """Completes a new order, posts a revision meanwhile, and returns how the completion ends."""
    order_id = call(sales, "POST", "/orders", {"reference": name, "duty": DUTY})["id"]
    order = f"/orders/{order_id}"
    seen = call(approver, "GET", f"{order}/check?motor=M1&gearbox=G1&brake=B1")["selection"]
    approval = call(approver, "POST", f"{order}/approval", seen)
    with concurrent.futures.ThreadPoolExecutor() as threads:
        with locked("sales_order", order_id):
            completion = threads.submit(send, sales, "POST", f"{order}/complete")
            wait_until_held_up()
            revise(colleague, path, revision)
            assert call(sales, "GET", order)["status"] == "open"
        status, reply = completion.result()

    assert call(sales, "GET", f"{order}/approval") == approval
    print(f"{name}: {status} {reply.get('code', '')}", flush=True)
    return status, reply.get("code"), call(sales, "GET", order)["status"]


def add_cheapest_brake(number):
    call(colleague, "POST", "/parts", {"number": number, **part("B1"), "price": 1})


def remove_during(name, change):
    """Removes a new brake, calls `change` with its number meanwhile, and returns how the removal ends."""
    add_cheapest_brake(name)
    with concurrent.futures.ThreadPoolExecutor() as threads:
        with writes_locked("removed_part"):
            removal = threads.submit(send, colleague, "DELETE", f"/parts/{name}?seen=1")
            wait_until_held_up()
            change(name)
        status, reply = removal.result()

    print(f"{name}: {status} {reply or ''}", flush=True)
    return status, reply and reply.get("code"), send(sales, "GET", f"/parts/{name}/revisions")[0]


def collide(table, *requests):
    """Has each request pass its checks before any can write to the table, and returns how each ends."""
    with concurrent.futures.ThreadPoolExecutor(len(requests)) as threads:
        with writes_locked(table):
            sent = [threads.submit(send, colleague, *request) for request in requests]
            wait_until_held_up(len(requests))
        return [reply["code"] if status == 409 else status for status, reply in (it.result() for it in sent)]


def approve_new_order(brake):
    order = "/orders/{id}".format(**call(sales, "POST", "/orders", {"reference": brake, "duty": DUTY}))
    seen = call(approver, "GET", f"{order}/check?motor=M1&gearbox=G1&brake={brake}")["selection"]
    call(approver, "POST", f"{order}/approval", seen)
    return order


with running_server():
    approver, colleague, sales = hire("engineer"), hire("engineer"), hire("sales")
    revise(colleague, "/coefficients/revisions", COEFFICIENTS)
    for number in RATINGS:
        call(colleague, "POST", "/parts", {"number": number, **part(number)})

    stale = (409, "stale_selection", 0)
    for number in RATINGS:
        path = f"/parts/{number}"
        assert approve_during(
            f"revise {number}", lambda _: revise(colleague, f"{path}/revisions", part(number))
        ) == stale
        assert approve_during(
            f"discontinue {number}", lambda _: call(colleague, "POST", f"{path}/discontinue")
        ) == (409, "part_discontinued", 0)
        call(colleague, "POST", f"{path}/reinstate")

    assert approve_during(
        "new coefficients", lambda _: revise(colleague, "/coefficients/revisions", COEFFICIENTS)
    ) == stale
    assert approve_during(
        "new duty", lambda order: call(sales, "PUT", f"{order}/duty", {**DUTY, "height_m": 4.6})
    ) == stale
    assert approve_during(
        "cancel", lambda order: call(sales, "POST", f"{order}/cancel")
    ) == (409, "order_closed", 0)

    # A change that has nothing to do with the approval doesn't stop it.
    assert approve_during(
        "another part", lambda _: call(colleague, "POST", "/parts", {"number": "B2", **part("B1")})
    ) == (201, None, 1)

    for path, body, code in [
        (with_seen("/parts/B1/revisions"), part("B1"), "stale_selection"),
        (with_seen("/coefficients/revisions"), COEFFICIENTS, "stale_selection"),
        ("/parts/B1/discontinue", None, "part_discontinued"),
    ]:
        assert replace_during(f"replace {path}", lambda _: call(colleague, "POST", path, body)) == (409, code)
    call(colleague, "POST", "/parts/B1/reinstate")

    for verb in ["complete", "cancel"]:
        assert replace_during(
            f"replace {verb}", lambda order: call(sales, "POST", f"{order}/{verb}")
        ) == (409, "order_closed")
    assert replace_during(
        "replace another part", lambda _: revise(colleague, "/parts/B2/revisions", part("B1"))
    ) == (201, None)
    replace_twice_at_once()

    # The second revision of each puts the first right, and doesn't stop the completion that it overtakes.
    for path, failing, passing in [
        ("/parts/M1/revisions", part("M1", torque_nm=50), part("M1")),
        ("/parts/G1/revisions", part("G1", ratio=50), part("G1")),
        ("/parts/B1/revisions", part("B1", torque_nm=80), part("B1")),
        ("/coefficients/revisions", {**COEFFICIENTS, "passengers_kg_per_m2": 800}, COEFFICIENTS),
    ]:
        assert complete_during(f"failing {path}", path, failing) == (409, "approval_fails", "open")
        revise(colleague, path, passing)
        assert complete_during(f"passing {path}", path, passing) == (200, None, "completed")

    def remove_b3(_):
        call(colleague, "DELETE", with_seen("/parts/B3"))

    def enter_b3_again(order):
        remove_b3(order)
        add_cheapest_brake("B3")

    add_cheapest_brake("B3")
    assert approve_during("enter B3 again", enter_b3_again) == stale
    assert approve_during("remove B3", remove_b3) == (400, "unknown_part", 0)

    assert remove_during(
        "revised", lambda number: revise(approver, f"/parts/{number}/revisions", part("B1"))
    ) == (409, "stale_revision", 200)
    call(colleague, "DELETE", "/parts/revised?seen=2")
    assert call(approver, "POST", "/parts", {"number": "revised", **part("B1")})["revision"] == 3
    assert remove_during("approved", approve_new_order) == (409, "part_approved", 200)

    # Of several that name the same revision, just one is saved.
    for table, path, body in [("part", "/parts/B2", part("B1")), ("coefficient_revision", "/coefficients", COEFFICIENTS)]:
        seen = call(sales, "GET", path)["revision"]
        ends = collide(table, *[("POST", f"{path}/revisions?seen={seen}", body)] * 8)
        assert ends.count(201) == 1 and ends.count("stale_revision") == 7, ends
        assert call(sales, "GET", path)["revision"] == seen + 1

    ends = collide("part", ("POST", with_seen("/parts/B2/revisions"), part("B1")), ("DELETE", with_seen("/parts/B2")))
    assert (*ends, send(sales, "GET", "/parts/B2")[0]) in [(201, "stale_revision", 200), (404, 204, 404)], ends

    order = approve_new_order("B1")
    approval = f"{order}/approval"
    seen = call(sales, "GET", approval)["id"]
    best = call(sales, "GET", f"{order}/options")["options"][0]["selection"]
    withdrawal = ("DELETE", f"{approval}?seen={seen}")
    ends = collide("approval", ("POST", f"{approval}/replacement", {"replaces": seen, "selection": best}), withdrawal)
    assert (*ends, send(sales, "GET", approval)[0]) in [(201, "approval_changed", 200), ("not_approved", 204, 404)], ends
