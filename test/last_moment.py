#!/usr/bin/env python3
"""An extension arrives before the old deadline, and is still under way after it.

Either it's refused and the motion closes as it would have, or it's accepted and no write is late.
"""
import os
import subprocess
import sys
from concurrent.futures import ThreadPoolExecutor

sys.dont_write_bytecode = True
sys.path.insert(0, os.path.join(os.path.dirname(__file__), "support"))
from service import ADMIN, call, put_motion, result_of, send, server, token_for, wait_until

PSQL = ["psql", "-qXAt", "-v", "ON_ERROR_STOP=1", os.environ["DATABASE_URL"]]
LATER = {"closes_at": "2099-01-01T00:00:00.000Z"}
SLEEPERS = """select count(*) from pg_stat_activity
              where wait_event = 'PgSleep' and datname = current_database()"""


def psql(script):
    return subprocess.check_output(PSQL, input=script, text=True, timeout=120).strip()


def enroll(name, role="member"):
    member = call(ADMIN, "POST", "/members", {"name": name, "role": role})["id"]
    return member, token_for(member)


def has_passed(deadline):
    return psql(f"select now() > '{deadline}'") == "t"


def try_stalled_extension(pool, topic):
    """It waits for a lock until the motion has been seen to close, so it mustn't reopen it."""
    motion = put_motion(topic, 8)
    deadline = call(ADMIN, "GET", f"/motions/{motion}")["closes_at"]
    holder = pool.submit(psql, f"""
        begin;
        select from motion where id = {motion} for share;
        select pg_sleep_until('{deadline}'::timestamptz + interval '2s');
        commit""")
    wait_until(lambda: psql(SLEEPERS) == "1", 60)
    assert not has_passed(deadline), "the extension wasn't sent in time"
    status, answer = send(ADMIN, "POST", f"/motions/{motion}/extend", LATER)
    assert (status, answer.get("code")) == (409, "closed"), (status, answer)
    holder.result()
    result_of(motion)
    assert call(ADMIN, "GET", f"/motions/{motion}")["closes_at"] == deadline


with server(), ThreadPoolExecutor(8) as threads:
    budget = call(ADMIN, "POST", "/topics", {"name": "Budget"})["id"]
    enroll("Flo")
    try_stalled_extension(threads, budget)
