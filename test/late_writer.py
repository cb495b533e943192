#!/usr/bin/env python3
"""Another program changes a ballot before the deadline, and only commits after the count.

Its transaction began while the motion was open, so the deadline alone wouldn't stop it. The
database has to refuse it at every isolation level, and accept the same change if it's in time.
"""
import os
import sys

sys.dont_write_bytecode = True
sys.path.insert(0, os.path.join(os.path.dirname(__file__), "support"))
from database import begin, commit
from service import ADMIN, add_member, call, put_motion, result_of, server

LEVELS = ["read committed", "repeatable read", "serializable"]


def begin_ballot(level, motion, member, choice):
    seat = f"motion_id = {motion} and member_id = {member}"
    return begin(f"update seat set ballot = '{choice}' where {seat}", level)


with server():
    topic = call(ADMIN, "POST", "/topics", {"name": "Budget"})["id"]
    members = {level: add_member(level) for level in LEVELS}
    for is_closed_early in (False, True):
        motion = put_motion(topic, 3600 if is_closed_early else 10)
        for level, member in members.items():
            assert commit(begin_ballot(level, motion, member, "yes")) == ""
        late = {level: begin_ballot(level, motion, member, "no") for level, member in members.items()}
        if is_closed_early:
            call(ADMIN, "POST", f"/motions/{motion}/close")
        assert result_of(motion)["yes"] == 3

        # Only read committed sees the closing. The others conflict with it, which is error 40001.
        for level, session in late.items():
            error = commit(session)
            expected = "seat_changed_before_closing" if level == "read committed" else "40001"
            assert expected in error, (level, error)
            trace = call(ADMIN, "GET", f"/motions/{motion}/votes/{members[level]}")
            assert trace["fate"] == "yes", (level, trace)
