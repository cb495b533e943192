#!/usr/bin/env python3
"""The largest rolls: 10,000 members with 20 proxies each, in tangles that have one way out."""
import contextlib
import os
import random
import sys
import time

sys.dont_write_bytecode = True
sys.path.insert(0, os.path.join(os.path.dirname(__file__), "support"))
from database import psql
from service import ADMIN, all_votes, call, put_motion, result_of, send, server, token_for

MEMBERS = range(2, 10_002)
VOTER, TANGLE = MEMBERS[0], MEMBERS[1:]


def proxies_of(member, rng):
    """A ring joins everyone, and only the last backup of its first member has a ballot."""
    successor = TANGLE[(member - TANGLE[0] + 1) % len(TANGLE)]
    others = [other for other in rng.sample(TANGLE, 21) if other not in (member, successor)]
    return others[:18] + [successor, VOTER if member == TANGLE[0] else others[18]]


def looping_proxies_of(member):
    """For the longest trace. Only the last backup leads on, and those before it loop back."""
    earlier = range(max(member - 19, TANGLE[0]), member)
    return [*earlier, VOTER if member == TANGLE[-1] else member + 1]


def store(topic, named):
    """Each member's first ten are their topic proxies, and the rest are standing."""
    psql("truncate proxy, standing_proxy")
    psql("copy proxy (member_id, topic_id, rank, proxy_id) from stdin;\n" + "".join(
        f"{member}\t{topic}\t{rank}\t{proxy}\n"
        for member in named for rank, proxy in enumerate(named[member][:10], 1)))
    psql("copy standing_proxy (member_id, rank, proxy_id) from stdin;\n" + "".join(
        f"{member}\t{rank}\t{proxy}\n"
        for member in named for rank, proxy in enumerate(named[member][10:], 1)))


@contextlib.contextmanager
def timed(what):
    began = time.monotonic()
    yield
    print(f"{what}: {time.monotonic() - began:.2f} s")


with server():
    topic = call(ADMIN, "POST", "/topics", {"name": "Budget"})["id"]
    psql("""insert into account (name, role, is_member)
            select 'member ' || n, 'member', true from generate_series(1, 10000) n""")
    rng = random.Random(1)
    named = {member: proxies_of(member, rng) for member in TANGLE}
    store(topic, named)
    assert send(ADMIN, "POST", "/members", {"name": "one too many"})[0] == 409
    call(ADMIN, "PUT", f"/members/{VOTER}/role", {"role": "secretary"})
    voter, last = token_for(VOTER), token_for(TANGLE[-1])

    with timed("put the motion"):
        motion = put_motion(topic, 3600)
    with timed("extend it"):
        call(voter, "POST", f"/motions/{motion}/extend", {"closes_at": "9999-12-31T23:59:59Z"})
    with timed("cast a ballot"):
        call(voter, "PUT", f"/motions/{motion}/ballot", {"choice": "yes"})
    with timed("name proxies"):
        call(last, "PUT", f"/topics/{topic}/proxies", {"proxies": named[TANGLE[-1]][:10]})
        call(last, "PUT", "/me/proxies", {"proxies": named[TANGLE[-1]][10:]})
        assert call(last, "GET", f"/topics/{topic}/proxies")["in_effect"] == named[TANGLE[-1]]
    with timed("trace a vote"):
        chain = [link["member_id"] for link in call(last, "GET", f"/motions/{motion}/trace")["chain"]]
    assert chain[0] == TANGLE[-1] and chain[-1] == VOTER and len(set(chain)) == len(chain)
    assert all(proxy in named[member] for member, proxy in zip(chain, chain[1:]))

    recusals, reason = f"/motions/{motion}/recusals", {"reason": "x" * 1000}
    with timed("recuse a member, lift that, and invite them"):
        call(voter, "PUT", f"{recusals}/{TANGLE[0]}", reason)
        call(voter, "DELETE", f"{recusals}/{TANGLE[0]}")
        call(voter, "POST", f"/members/{TANGLE[0]}/token")
    with timed("refuse a recused secretary"):
        call(voter, "PUT", f"{recusals}/{VOTER}", reason)
        assert send(voter, "DELETE", f"/members/{TANGLE[0]}")[1]["code"] == "recused"
        call(ADMIN, "DELETE", f"{recusals}/{VOTER}")

    with timed("close and count"):
        call(voter, "POST", f"/motions/{motion}/close")
        result = result_of(motion)
    assert result["yes"] == result["eligible"] == 10_000 and result["has_quorum"], result
    assert (result["direct"], result["by_topic"], result["by_standing"]) == (1, 0, 9_999), result
    with timed("list the votes"):
        votes = all_votes(motion)
    assert votes == [{"member_id": member, "fate": "yes", "cast_by": VOTER} for member in MEMBERS]

    motion = put_motion(topic, 3600)
    psql(f"delete from seat where motion_id = {motion} and member_id = {VOTER}")
    recusals = f"/motions/{motion}/recusals"
    with timed("recuse a secretary who's off the roll, refuse her, list it and lift it"):
        call(ADMIN, "PUT", f"{recusals}/{VOTER}", reason)
        assert send(voter, "DELETE", f"/members/{TANGLE[0]}")[1]["code"] == "recused"
        assert call(last, "GET", recusals)["items"] == [{"member_id": VOTER, **reason}]
        call(ADMIN, "DELETE", f"{recusals}/{VOTER}")

    named = {member: looping_proxies_of(member) for member in TANGLE}
    store(topic, named)
    motion, first = put_motion(topic, 3600), token_for(TANGLE[0])
    call(voter, "PUT", f"/motions/{motion}/ballot", {"choice": "no"})
    with timed("trace the longest chain"):
        chain = call(first, "GET", f"/motions/{motion}/trace")["chain"]
    assert [link["member_id"] for link in chain] == [*TANGLE, VOTER]
    for member, link, onward in zip(TANGLE, chain, chain[1:]):
        tried = [(proxy["member_id"], proxy["via"]) for proxy in link["passed_over"] + [onward]]
        assert tried == list(zip(named[member], ["topic"] * 10 + ["standing"] * 10)), link
    with timed("close and count it"):
        call(voter, "POST", f"/motions/{motion}/close")
        assert result_of(motion)["no"] == 10_000
    with timed("trace it as a secretary"):
        assert call(voter, "GET", f"/motions/{motion}/votes/{TANGLE[0]}")["chain"] == chain
