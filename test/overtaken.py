#!/usr/bin/env python3
"""A secretary's request has passed its checks and is waiting for a lock, when he's recused.

It mustn't take effect once the recusal has been answered, so the recusal has to wait for it. That
goes for one who joined after the motion was put, too.
"""
import itertools
import os
import sys
from concurrent.futures import ThreadPoolExecutor

sys.dont_write_bytecode = True
sys.path.insert(0, os.path.join(os.path.dirname(__file__), "support"))
from database import begin, waiting
from service import ADMIN, add_member, call, enroll, put_motion, result_of, send, server, wait_until

REASON = {"reason": "It's his own pay"}
LATER = {"closes_at": "2099-01-01T00:00:00Z"}
SEAT = "seat where motion_id = {motion} and member_id = {bo}"

# Each has a request, the row that it waits for, and its status and the recusal's.
CASES = [
    ("PUT", "/motions/{motion}/recusals/{bo}", REASON, SEAT, [204, 204]),
    ("DELETE", "/motions/{motion}/recusals/{bo}", None, SEAT, [204, 204]),
    ("DELETE", "/members/{bo}", None, "account where id = {bo}", [204, 204]),
    ("POST", "/members/{bo}/token", None, "account where id = {bo}", [201, 204]),
    ("POST", "/motions/{motion}/close", None, "motion where id = {motion}", [200, 409]),
    ("POST", "/motions/{motion}/extend", LATER, "motion where id = {motion}", [200, 204]),
]


def locked(row, strength="share"):
    """The row stays locked until the end of the `with`."""
    return begin(f"select from {row} for {strength}")


def motion_and_secretary(topic, is_on_roll):
    """Returns an open motion, and the secretary's id and token."""
    earlier = put_motion(topic, 3600)
    sam, token = enroll("Sam", "secretary")
    return put_motion(topic, 3600) if is_on_roll else earlier, sam, token


with server(), ThreadPoolExecutor(2) as pool:
    topic = call(ADMIN, "POST", "/topics", {"name": "Pay"})["id"]
    for is_on_roll, (method, path, body, row, expected) in itertools.product((True, False), CASES):
        bo = add_member("Bo")
        motion, sam, token = motion_and_secretary(topic, is_on_roll)
        with locked(row.format(motion=motion, bo=bo)):
            request = pool.submit(send, token, method, path.format(motion=motion, bo=bo), body)
            wait_until(lambda: waiting() == 1, 60)
            recusal = pool.submit(send, ADMIN, "PUT", f"/motions/{motion}/recusals/{sam}", REASON)
            wait_until(lambda: recusal.done() or waiting() == 2, 60)
            was_overtaken = recusal.done()
        statuses = [request.result()[0], recusal.result()[0]]
        assert not was_overtaken and statuses == expected, (is_on_roll, method, path, statuses)

        # A count during the next case could have its request run again, behind the recusal.
        if path.endswith("/close"):
            result_of(motion)

    # This one has begun, but waits for another motion ahead of its checks, and so has to be refused.
    for is_on_roll in (True, False):
        bo = add_member("Bo")
        motion, sam, token = motion_and_secretary(topic, is_on_roll)
        overdue = put_motion(topic, 4)
        with locked(f"motion where id = {overdue} and stage = 'open'", "update"):
            wait_until(lambda: call(ADMIN, "GET", f"/motions/{overdue}")["stage"] == "closed", 60)
            request = pool.submit(send, token, "DELETE", f"/members/{bo}")
            wait_until(lambda: waiting("%for key share%") == 1, 60)
            call(ADMIN, "PUT", f"/motions/{motion}/recusals/{sam}", REASON)
        status, answer = request.result()
        assert status == 403 and answer["code"] == "recused", (is_on_roll, status, answer)
