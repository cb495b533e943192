#!/usr/bin/env python3
"""Members change their ballots and proxies on two copies of the server, right through the closing.

The result has to be what their last accepted requests give, whether a deadline or a secretary
closes the motion, and however often it's extended meanwhile.
"""
import datetime
import os
import random
import sys
import time
from concurrent.futures import ThreadPoolExecutor

sys.dont_write_bytecode = True
sys.path.insert(0, os.path.join(os.path.dirname(__file__), "support"))
from service import ADMIN, PORT, all_votes, call, enroll, put_motion, result_of, send, server

PORTS = [PORT, PORT + 1]


def vote_until_closed(member, token, everyone, topic, motion):
    """Returns the last ballot that was accepted, and when the next had been refused."""
    rng, accepted = random.Random(member), None
    for _ in range(100_000):
        choice = rng.choice([choice for choice in ("yes", "no", "abstain") if choice != accepted])
        port = rng.choice(PORTS)
        status, answer = send(token, "PUT", f"/motions/{motion}/ballot", {"choice": choice}, port)
        if status != 200:
            assert (status, answer["code"]) == (409, "closed"), (status, answer)
            return accepted, time.time()
        accepted = choice
        proxies = rng.sample([other for other in everyone if other != member], 3)
        call(token, "PUT", f"/topics/{topic}/proxies", {"proxies": proxies}, port)
    raise AssertionError("the motion never closed")


def keep_extending(motion):
    """Returns the last deadline."""
    for turn in range(20):
        time.sleep(0.25)
        deadline = datetime.datetime.now(datetime.timezone.utc) + datetime.timedelta(seconds=4)
        body = {"closes_at": deadline.isoformat()}
        call(ADMIN, "POST", f"/motions/{motion}/extend", body, PORTS[turn % 2])
    return deadline.timestamp()


with server(PORTS[0]), server(PORTS[1]), ThreadPoolExecutor(16) as pool:
    topic = call(ADMIN, "POST", "/topics", {"name": "Budget"})["id"]
    tokens = dict(enroll(f"member {n}") for n in range(16))
    for is_closed_early, is_extended in ((False, False), (True, False), (False, True)):
        motion = put_motion(topic, 3600 if is_closed_early else 4)
        voting = {
            member: pool.submit(vote_until_closed, member, token, tokens, topic, motion)
            for member, token in tokens.items()
        }
        if is_closed_early:
            time.sleep(3)
            call(ADMIN, "POST", f"/motions/{motion}/close")
        if is_extended:
            deadline = keep_extending(motion)
            assert all(done.result()[1] >= deadline for done in voting.values())
        ballots = {member: done.result()[0] for member, done in voting.items()}

        result = result_of(motion)
        assert result["counted"] + result["abstaining"] + result["unused"] == 16, result
        assert any(ballots.values())
        for vote in all_votes(motion):
            member, caster = vote["member_id"], vote["cast_by"]
            assert (caster == member) == (ballots[member] is not None), (vote, ballots)
            assert vote["fate"] == (ballots[caster] if caster else "unused"), (vote, ballots)
