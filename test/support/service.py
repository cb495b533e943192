"""Starts the built program, and calls it. The scripts in the folder above share this."""
import contextlib
import datetime
import http.client
import json
import os
import subprocess
import time

ADMIN = "the-admin-token-for-scripts"
PORT = int(os.environ["PORT"])


def send(token, method, path, body=None, port=PORT):
    """Returns the reply's status and JSON."""
    with contextlib.closing(http.client.HTTPConnection("127.0.0.1", port, timeout=120)) as server:
        headers = {"authorization": f"Bearer {token}", "content-type": "application/json"}
        server.request(method, path, None if body is None else json.dumps(body), headers)
        reply = server.getresponse()
        text = reply.read()
        return reply.status, json.loads(text) if text else None


def call(token, method, path, body=None, port=PORT):
    """Returns the JSON of a reply that has to be a success."""
    status, answer = send(token, method, path, body, port)
    assert 200 <= status < 300, (method, path, status, answer)
    return answer


def wait_until(is_done, seconds):
    deadline = time.monotonic() + seconds
    while not is_done():
        assert time.monotonic() < deadline, f"still waiting after {seconds} s"
        time.sleep(0.1)


@contextlib.contextmanager
def server(port=PORT):
    def is_up():
        try:
            return send(ADMIN, "GET", "/me", port=port)[0] == 200
        except ConnectionError:
            return False

    settings = {**os.environ, "ADMIN_TOKEN": ADMIN, "PORT": str(port)}
    with open(f"server.{port}.log", "w") as log:
        process = subprocess.Popen([os.environ["PROGRAM"]], env=settings, stderr=log)
    try:
        wait_until(is_up, 60)
        yield process
    finally:
        process.terminate()
        process.wait()


def add_member(name, role="member"):
    """Returns the id of a member who has never had a token."""
    return call(ADMIN, "POST", "/members", {"name": name, "role": role})["id"]


def token_for(member):
    """Has the admin invite a member, and exchanges the invitation for their own token."""
    invitation = call(ADMIN, "POST", f"/members/{member}/token")["token"]
    return call(invitation, "POST", f"/members/{member}/token")["token"]


def enroll(name, role="member"):
    """Returns a new member's id and token."""
    member = add_member(name, role)
    return member, token_for(member)


def put_motion(topic, seconds):
    closes_at = datetime.datetime.now(datetime.timezone.utc) + datetime.timedelta(seconds=seconds)
    motion = {"topic_id": topic, "title": "Adopt the budget", "quorum_percent": 50}
    return call(ADMIN, "POST", "/motions", {**motion, "closes_at": closes_at.isoformat()})["id"]


def result_of(motion):
    wait_until(lambda: call(ADMIN, "GET", f"/motions/{motion}")["stage"] == "counted", 300)
    return call(ADMIN, "GET", f"/motions/{motion}/result")


def all_votes(motion):
    votes, after = [], ""
    while after is not None:
        page = call(ADMIN, "GET", f"/motions/{motion}/votes?limit=1000&after={after}")
        votes += page["items"]
        after = page.get("next")
    return votes
