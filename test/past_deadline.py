#!/usr/bin/env python3
"""Transactions that begin before a deadline go on past it, and nothing has marked the motion yet.

However they change its roll, the result has to be the one that stood at the deadline.
"""
import itertools
import os
import sys
from concurrent.futures import ThreadPoolExecutor

sys.dont_write_bytecode = True
sys.path.insert(0, os.path.join(os.path.dirname(__file__), "support"))
from database import psql, sleepers, try_psql
from service import ADMIN, call, enroll, put_motion, result_of, send, server, wait_until

LEVELS = ["read committed", "repeatable read", "serializable"]
SEAT = "motion_id = {motion} and member_id = {member}"
CHANGES = [
    "update seat set ballot = 'no' where " + SEAT,
    "update seat set proxies = array[{voter}] where " + SEAT,
    "update seat set recusal = 'Too late' where " + SEAT,
    "delete from seat where " + SEAT,
    "insert into seat (motion_id, member_id, proxies) values ({motion}, {joiner}, array[{voter}])",
    "insert into off_roll_recusal values ({motion}, {joiner}, 'Too late')",
]


def outlast(motion, level, before, after=""):
    """Runs a transaction from before the motion's deadline until after it. Returns its errors."""
    printed, errors = try_psql(f"""
        begin isolation level {level};
        select closes_at > now() from motion where id = {motion};
        {before};
        select pg_sleep_until(closes_at + interval '1s') from motion where id = {motion};
        {after};
        commit;""")
    assert printed.split()[0] == "t", "the transaction didn't begin in time"
    return errors


def try_other_programs(topic, voter, token):
    """Each makes its change before the deadline or after it, and commits after. No server is up."""
    cases = list(itertools.product(CHANGES, LEVELS, (False, True)))
    with server():
        members = [enroll("member")[0] for _ in cases]
        motion = put_motion(topic, 15)
        joiners = [enroll("joiner")[0] for _ in cases]
        call(token, "PUT", f"/motions/{motion}/ballot", {"choice": "yes"})

    def attempt(case, member, joiner):
        change, level, is_made_late = case
        change = change.format(motion=motion, member=member, joiner=joiner, voter=voter)
        return outlast(motion, level, *(["", change] if is_made_late else [change]))

    with ThreadPoolExecutor(len(cases)) as pool:
        errors = list(pool.map(attempt, cases, members, joiners))
    with server():
        result = result_of(motion)
    assert result["yes"] == 1 and result["unused"] == result["eligible"] - 1 == len(cases), result
    assert all("40001" in error for error in errors), errors


def try_hiding_behind_a_closing(topic):
    """It gets the other rules over with, and then closes the motion as of when it began."""
    with server():
        motion = put_motion(topic, 6)
    errors = outlast(motion, "read committed", "", f"""
        set constraints all immediate;
        set constraints written_before_the_deadline deferred;
        update seat set ballot = 'no' where motion_id = {motion};
        update motion set stage = 'closed', closes_at = now() where id = {motion}""")
    assert "40001" in errors, errors
    with server():
        assert result_of(motion)["no"] == 0


def try_reopening(topic):
    """Each extends a motion before the deadline or after it, and commits after. No server is up."""
    cases = list(itertools.product(LEVELS, (False, True)))
    with server():
        motions = [put_motion(topic, 10) for _ in cases]

    def attempt(case, motion):
        level, is_made_late = case
        change = f"update motion set closes_at = closes_at + interval '1h' where id = {motion}"
        deadline = psql(f"select extract(epoch from closes_at) from motion where id = {motion}")
        wait = f"select pg_sleep_until(to_timestamp({deadline} + 1))"
        steps = f"{wait}; {change}" if is_made_late else f"{change}; {wait}"
        return try_psql(f"begin isolation level {level}; {steps}; commit;")[1]

    with ThreadPoolExecutor(len(cases)) as pool:
        errors = list(pool.map(attempt, cases, motions))
    assert all("40001" in error and "the motion closed" in error for error in errors), errors


def try_stalled_requests(topic, voter, token):
    """Each waits for a lock until after the deadline, and is then answered as a late one would be."""
    with server(), ThreadPoolExecutor(6) as pool:
        (_, ann), (_, bo), (cy, _), (dee, _) = [enroll(name) for name in ("Ann", "Bo", "Cy", "Dee")]
        _, eve = enroll("Eve")
        motion = put_motion(topic, 8)
        call(token, "PUT", f"/motions/{motion}/ballot", {"choice": "yes"})
        seats = int(psql(f"select count(*) from seat where motion_id = {motion}"))

        # The lock on the motion keeps the server from marking it as closed.
        holder = pool.submit(outlast, motion, "read committed", f"""
            select from motion where id = {motion} for share;
            select from seat where motion_id = {motion} for update""")
        wait_until(lambda: sleepers() == 1, 60)
        replies = pool.map(lambda request: send(*request)[0], [
            (ann, "PUT", f"/motions/{motion}/ballot", {"choice": "no"}),
            (bo, "PUT", f"/topics/{topic}/proxies", {"proxies": [voter]}),
            (eve, "PUT", "/me/proxies", {"proxies": [voter]}),
            (ADMIN, "PUT", f"/motions/{motion}/recusals/{cy}", {"reason": "Too late"}),
            (ADMIN, "DELETE", f"/members/{dee}"),
        ])
        assert (statuses := list(replies)) == [409, 200, 200, 409, 204], statuses
        assert holder.result() == ""
        result = result_of(motion)
        assert result["yes"] == 1 and result["unused"] == result["eligible"] - 1 == seats - 1, result


with server():
    budget = call(ADMIN, "POST", "/topics", {"name": "Budget"})["id"]
    flo = enroll("Flo")
try_other_programs(budget, *flo)
try_hiding_behind_a_closing(budget)
try_reopening(budget)
try_stalled_requests(budget, *flo)
