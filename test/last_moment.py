#!/usr/bin/env python3
"""An extension arrives before the old deadline, and is still under way after it.

Either it's refused and the motion closes as it would have, or it's accepted and no write is late.
"""
import os
import sys
from concurrent.futures import ThreadPoolExecutor

sys.dont_write_bytecode = True
sys.path.insert(0, os.path.join(os.path.dirname(__file__), "support"))
from database import psql, sleepers
from service import ADMIN, add_member, call, enroll, put_motion, result_of, send, server, wait_until

LATER = {"closes_at": "2099-01-01T00:00:00.000Z"}


def has_passed(deadline):
    return psql(f"select now() > '{deadline}'") == "t"


def try_stalled_extension(pool, topic):
    """It waits for a lock until the motion has been seen to close, so it mustn't reopen it."""
    motion = put_motion(topic, 8)
    deadline = call(ADMIN, "GET", f"/motions/{motion}")["closes_at"]
    holder = pool.submit(psql, f"""
        begin;
        select from motion where id = {motion} for share;
        select pg_sleep_until('{deadline}'::timestamptz + interval '2s');
        commit""")
    wait_until(lambda: sleepers() == 1, 60)
    assert not has_passed(deadline), "the extension wasn't sent in time"
    status, answer = send(ADMIN, "POST", f"/motions/{motion}/extend", LATER)
    assert (status, answer.get("code")) == (409, "closed"), (status, answer)
    holder.result()
    result_of(motion)
    assert call(ADMIN, "GET", f"/motions/{motion}")["closes_at"] == deadline


def try_slow_commit(pool, topic):
    """It has passed every check in time, but nobody can see it until after the old deadline."""
    (flo, flos), (_, ann), (_, bo), (_, cy) = [enroll(name) for name in ("Flo", "Ann", "Bo", "Cy")]
    (dee, _), (eve, _) = [enroll(name) for name in ("Dee", "Eve")]
    # Gus has never had a token, so only a recusal stops Sam from inviting him.
    gus = add_member("Gus")
    sam, sams = enroll("Sam", "secretary")

    # This fires after the service's own triggers, and stands in for a slow disk.
    psql("""
        create function slow_disk() returns trigger language plpgsql as $$
        begin perform pg_sleep_until(old.closes_at + interval '4s'); return null; end $$;
        create constraint trigger zz_slow_disk after update on motion deferrable initially deferred
          for each row when (new.closes_at > old.closes_at) execute function slow_disk()""")
    motion = put_motion(topic, 8)
    path = f"/motions/{motion}"
    deadline = call(ADMIN, "GET", path)["closes_at"]
    call(flos, "PUT", f"{path}/ballot", {"choice": "yes"})
    call(sams, "PUT", f"{path}/recusals/{sam}", {"reason": "It's his own pay"})
    extension = pool.submit(call, ADMIN, "POST", f"{path}/extend", LATER)
    wait_until(lambda: has_passed(deadline), 60)

    replies = pool.map(lambda request: send(*request)[0], [
        (ann, "PUT", f"{path}/ballot", {"choice": "no"}),
        (bo, "PUT", f"/topics/{topic}/proxies", {"proxies": [flo]}),
        (cy, "PUT", "/me/proxies", {"proxies": [flo]}),
        (ADMIN, "PUT", f"{path}/recusals/{dee}", {"reason": "Works for the bidder"}),
        (ADMIN, "DELETE", f"/members/{eve}"),
        (sams, "DELETE", f"/members/{gus}"),
        (sams, "POST", f"/members/{gus}/token"),
    ])
    assert (statuses := list(replies)) == [200, 200, 200, 204, 204, 403, 403], statuses
    assert extension.result() == call(ADMIN, "GET", path) and extension.result()["stage"] == "open"
    call(ADMIN, "POST", f"{path}/close")
    result = result_of(motion)
    expected = {"yes": 3, "no": 1, "unused": 1, "recused": 2, "by_topic": 1, "by_standing": 1}
    assert {name: result[name] for name in expected} == expected, result


with server(), ThreadPoolExecutor(8) as threads:
    budget = call(ADMIN, "POST", "/topics", {"name": "Budget"})["id"]
    try_stalled_extension(threads, budget)
    try_slow_commit(threads, budget)
