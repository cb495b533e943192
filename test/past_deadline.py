#!/usr/bin/env python3
"""Another program begins a transaction before the deadline, and changes a ballot after it.

No server is running, so nothing has marked the motion as closed.
"""
import os
import subprocess
import sys

sys.dont_write_bytecode = True
sys.path.insert(0, os.path.join(os.path.dirname(__file__), "support"))
from service import ADMIN, call, put_motion, result_of, server

with server():
    topic = call(ADMIN, "POST", "/topics", {"name": "Budget"})["id"]
    ann = call(ADMIN, "POST", "/members", {"name": "Ann"})["id"]
    token = call(ADMIN, "POST", f"/members/{ann}/token")["token"]
    motion = put_motion(topic, 10)
    call(token, "PUT", f"/motions/{motion}/ballot", {"choice": "yes"})

subprocess.run(["psql", "-qX", os.environ["DATABASE_URL"]], text=True, input="""
    begin;
    select pg_sleep_until(closes_at + interval '1s') from motion;
    update seat set ballot = 'no';
    commit;""")

with server():
    result = result_of(motion)
    assert (result["yes"], result["no"]) == (1, 0), result
