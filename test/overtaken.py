#!/usr/bin/env python3
"""Holds up a write that has passed its checks, and meanwhile changes something that it rests on. It then
has to be judged by that change, even though it began first.

To add a race, write a function under `@race`. Each run gets a new Scene, so none depends on another."""
import concurrent.futures
import contextlib
import time

from harness import add_order, call, hire, holding, revise, running_server, send, sql, with_seen
from samples import COEFFICIENTS, DUTY, rating

RUNS = []


def race(*cases):
    """Has a function run once for each case, which is a tuple of its arguments after the scene."""
    def register(function):
        RUNS.extend((function, case) for case in cases or [()])
        return function
    return register


def part(prefix, **changes):
    return {"name": prefix, "price": 100, "rating": rating(prefix, **changes)}


class Scene:
    """A new order and three new parts that suit it, under the sample coefficients. A `subject` is
    "coefficients", or else "M", "G" or "B" for one of those parts."""

    def __init__(self, serial):
        self.numbers = {prefix: f"{prefix}{serial}" for prefix in "MGB"}
        self.revise("coefficients")
        for prefix in self.numbers:
            self.add_part(prefix)
        self.order_id = add_order(sales, f"race {serial}")
        self.order = f"/orders/{self.order_id}"
        self.approval = f"{self.order}/approval"
        query = "motor={M}&gearbox={G}&brake={B}".format(**self.numbers)
        self.selection = call(approver, "GET", f"{self.order}/check?{query}")["selection"]

    def path(self, subject):
        return "/coefficients" if subject == "coefficients" else f"/parts/{self.numbers[subject]}"

    def history(self):
        return call(sales, "GET", f"{self.order}/approvals")["items"]

    # These return a request's method, path and body, for a race to send.

    def revision(self, subject, **changes):
        body = {**COEFFICIENTS, **changes} if subject == "coefficients" else part(subject, **changes)
        return "POST", with_seen(f"{self.path(subject)}/revisions"), body

    def removal(self):
        return "DELETE", with_seen(self.path("B")), None

    def replacement(self, approval):
        return "POST", f"{self.approval}/replacement", {"replaces": approval["id"], "selection": self.selection}

    # These make a change at once.

    def add_part(self, prefix):
        return call(colleague, "POST", "/parts", {"number": self.numbers[prefix], **part(prefix)})

    def revise(self, subject, **changes):
        call(colleague, *self.revision(subject, **changes))

    def discontinue(self, prefix):
        call(colleague, "POST", f"{self.path(prefix)}/discontinue")

    def remove_brake(self):
        call(colleague, *self.removal())

    def enter_brake_again(self):
        self.remove_brake()
        return self.add_part("B")

    def add_and_revise_another_part(self):
        number = f"{self.numbers['B']}-other"
        call(colleague, "POST", "/parts", {"number": number, **part("B")})
        revise(colleague, f"/parts/{number}/revisions", part("B"))

    def change_duty(self):
        call(sales, "PUT", f"{self.order}/duty", {**DUTY, "height_m": 4.6})

    def close(self, verb):
        call(sales, "POST", f"{self.order}/{verb}")

    def approve(self):
        return call(colleague, "POST", self.approval, self.selection)


# Holding up requests


def row_lock(table, row_id):
    return f"select id from {table} where id = {row_id} for update"


def write_lock(table):
    return f"lock {table} in share mode"


# An approval refers to its engineer's account, so it can't be saved while that's locked. The
# approver's is the first after the admin's.
APPROVERS_ACCOUNT = row_lock("account", 2)


@contextlib.contextmanager
def held_up(lock, *requests):
    """Sends the requests, and runs the block while all of them wait for the lock. Yields a future of
    each one's status and reply, which are there once the block has ended."""
    waiting = "select count(*) from pg_stat_activity where datname = current_database() and wait_event_type = 'Lock'"
    with concurrent.futures.ThreadPoolExecutor(len(requests)) as threads, holding(lock):
        sent = [threads.submit(send, *request) for request in requests]
        deadline = time.monotonic() + 30
        while int(sql(waiting)) < len(requests):
            assert time.monotonic() < deadline, "a request never reached the lock"
            time.sleep(0.01)
        yield sent


def collide(lock, *requests):
    """Has each request pass its checks before any can write."""
    with held_up(lock, *requests) as sent:
        return sent


def ending(sent):
    """Returns a request's status, and its code if it has one, as in "409 order_closed"."""
    status, reply = sent.result()
    return f"{status} {reply['code']}" if status in (400, 409) else str(status)


def status_of(path):
    return send(sales, "GET", path)[0]


# The races


@race(
    *[("409 stale_selection", Scene.revise, subject) for subject in ["M", "G", "B", "coefficients"]],
    *[("409 part_discontinued", Scene.discontinue, prefix) for prefix in "MGB"],
    ("409 stale_selection", Scene.change_duty),
    ("409 order_closed", Scene.close, "cancel"),
    ("409 stale_selection", Scene.enter_brake_again),
    ("400 unknown_part", Scene.remove_brake),
    ("201", Scene.add_and_revise_another_part),
)
def change_overtakes_approval(scene, expected, change, *arguments):
    with held_up(APPROVERS_ACCOUNT, (approver, "POST", scene.approval, scene.selection)) as [approval]:
        change(scene, *arguments)
        assert scene.history() == []
    assert ending(approval) == expected, approval.result()
    assert len(scene.history()) == (1 if expected == "201" else 0)


@race(
    ("409 stale_selection", Scene.revise, "B"),
    ("409 stale_selection", Scene.revise, "coefficients"),
    ("409 part_discontinued", Scene.discontinue, "B"),
    ("409 order_closed", Scene.close, "complete"),
    ("409 order_closed", Scene.close, "cancel"),
    ("201", Scene.add_and_revise_another_part),
)
def change_overtakes_replacement(scene, expected, change, *arguments):
    first = scene.approve()
    with held_up(APPROVERS_ACCOUNT, (approver, *scene.replacement(first))) as [replacement]:
        change(scene, *arguments)
        assert scene.history() == [first]
    status, reply = replacement.result()
    assert ending(replacement) == expected, reply
    assert call(sales, "GET", scene.approval) == (reply if status == 201 else first)


# A revision with no changes doesn't stop the completion.
@race(
    ("M", {"torque_nm": 50}),
    ("G", {"ratio": 50}),
    ("B", {"torque_nm": 80}),
    ("coefficients", {"passengers_kg_per_m2": 800}),
    *[(subject, {}) for subject in ["M", "G", "B", "coefficients"]],
)
def revision_overtakes_completion(scene, subject, changes):
    approval = scene.approve()
    with held_up(row_lock("sales_order", scene.order_id), (sales, "POST", f"{scene.order}/complete")) as [completion]:
        scene.revise(subject, **changes)
        assert call(sales, "GET", scene.order)["status"] == "open"
    ends = ending(completion), call(sales, "GET", scene.order)["status"]
    assert ends == (("409 approval_fails", "open") if changes else ("200", "completed")), ends
    assert call(sales, "GET", scene.approval) == approval


@race()
def revision_overtakes_removal(scene):
    with held_up(write_lock("removed_part"), (approver, *scene.removal())) as [removal]:
        scene.revise("B")
    assert ending(removal) == "409 stale_revision", removal.result()
    assert status_of(f"{scene.path('B')}/revisions") == 200
    assert scene.enter_brake_again()["revision"] == 3


@race()
def approval_overtakes_removal(scene):
    with held_up(write_lock("removed_part"), (approver, *scene.removal())) as [removal]:
        scene.approve()
    assert ending(removal) == "409 part_approved", removal.result()
    assert status_of(f"{scene.path('B')}/revisions") == 200


@race(("B", "part"), ("coefficients", "coefficient_revision"))
def eight_revisions_collide(scene, subject, table):
    seen = call(sales, "GET", scene.path(subject))["revision"]
    ends = sorted(map(ending, collide(write_lock(table), *[(colleague, *scene.revision(subject))] * 8)))
    assert ends == ["201"] + ["409 stale_revision"] * 7, ends
    assert call(sales, "GET", scene.path(subject))["revision"] == seen + 1


@race()
def revision_collides_with_removal(scene):
    sent = collide(write_lock("part"), (colleague, *scene.revision("B")), (colleague, *scene.removal()))
    ends = *map(ending, sent), status_of(scene.path("B"))
    assert ends in [("201", "409 stale_revision", 200), ("404", "204", 404)], ends


@race()
def two_replacements_collide(scene):
    first = scene.approve()
    requests = [(engineer, *scene.replacement(first)) for engineer in [approver, colleague]]
    winner, loser = sorted(collide(row_lock("approval", first["id"]), *requests), key=ending)
    assert (ending(winner), ending(loser)) == ("201", "409 approval_changed")
    assert scene.history()[1:] == [winner.result()[1]]


@race()
def replacement_collides_with_withdrawal(scene):
    first = scene.approve()
    withdrawal = (colleague, "DELETE", f"{scene.approval}?seen={first['id']}")
    sent = collide(write_lock("approval"), (colleague, *scene.replacement(first)), withdrawal)
    ends = *map(ending, sent), status_of(scene.approval)
    assert ends in [("201", "409 approval_changed", 200), ("409 not_approved", "204", 404)], ends


with running_server():
    approver, colleague, sales = hire("engineer"), hire("engineer"), hire("sales")
    for serial, (function, case) in enumerate(RUNS):
        print(function.__name__, *[getattr(argument, "__name__", argument) for argument in case], flush=True)
        function(Scene(serial), *case)
