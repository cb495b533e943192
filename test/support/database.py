"""Reaches the service's database through psql, as another program might."""
import os
import subprocess

PSQL = [
    "psql", "-qXAt", "-v", "ON_ERROR_STOP=1", "-v", "VERBOSITY=verbose", os.environ["DATABASE_URL"]
]


def try_psql(script):
    """Runs a script as far as its first error. Returns what it printed, and that error or ""."""
    done = subprocess.run(PSQL, input=script, text=True, capture_output=True, timeout=120)
    assert done.returncode == 0 or done.stderr, done
    return done.stdout.strip(), done.stderr


def psql(script):
    """Returns what a script printed, which has to succeed."""
    printed, error = try_psql(script)
    assert not error, error
    return printed


def begin(statement, level="read committed"):
    """Returns a psql that has run a statement on exactly one row, and hasn't committed."""
    pipe = subprocess.PIPE
    session = subprocess.Popen(PSQL, text=True, stdin=pipe, stdout=pipe, stderr=pipe)
    script = f"begin isolation level {level};\n{statement} \\g /dev/null\n\\echo :ROW_COUNT"
    print(script, file=session.stdin, flush=True)
    assert session.stdout.readline() == "1\n", session.communicate(timeout=60)
    return session


def commit(session):
    """Ends what `begin` began. Returns the database's error, or "" if there was none."""
    return session.communicate("commit;\n", timeout=60)[1]


def sessions(condition):
    return int(psql(f"""select count(*) from pg_stat_activity
                        where datname = current_database() and {condition}"""))


def sleepers():
    """How many sessions are in pg_sleep."""
    return sessions("wait_event = 'PgSleep'")


def waiting(statement="%"):
    """How many sessions are waiting for a lock, in a statement that's like this one."""
    return sessions(f"wait_event_type = 'Lock' and query like '{statement}'")
