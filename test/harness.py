"""Helpers for the scripts, which run $PROGRAM beside the empty database in $DATABASE_URL."""
import atexit
import json
import os
import pathlib
import re
import subprocess
import tempfile
import time

PROGRAM = os.environ["PROGRAM"]
URL = os.environ["DATABASE_URL"]
PSQL = ["psql", "--no-psqlrc", "--quiet", "--no-align", "--tuples-only"]


def start(command, **options):
    process = subprocess.Popen(command, text=True, **options)
    atexit.register(process.kill)
    return process


def sql(statement):
    return subprocess.check_output(PSQL + [URL, "-c", statement], text=True).strip()


def wait_until(condition):
    deadline = time.monotonic() + 30
    while not condition():
        assert time.monotonic() < deadline, "gave up waiting"
        time.sleep(0.05)


def pileup(*arguments):
    return subprocess.check_output([PROGRAM, *arguments], text=True)


def cells(table):
    """Returns the rows of a printed table, without its heading."""
    return [re.split(r"  +", line.strip()) for line in table.splitlines()[1:]]


class Session:
    """One connection to the database."""

    def __init__(self, application="web"):
        self.psql = start(
            PSQL + [URL],
            env={**os.environ, "PGAPPNAME": application},
            stdin=subprocess.PIPE,
            stdout=subprocess.PIPE,
            stderr=subprocess.STDOUT,
        )
        self.number = self.run("select pg_backend_pid();")

    def send(self, statements):
        self.psql.stdin.write(f"{statements}\n\\echo done\n")
        self.psql.stdin.flush()
        return self

    def result(self):
        """Waits for what was sent to end, and returns what it printed."""
        return "".join(iter(lambda: self.psql.stdout.readline() or "done\n", "done\n")).strip()

    def run(self, statements):
        return self.send(statements).result()

    def hold(self, statements):
        printed = self.run(statements)
        assert printed == "", printed
        return self

    def get_stuck(self, statements):
        self.send(statements)
        wait_until(self.is_blocked)
        return self

    def is_blocked(self):
        return sql(f"select pg_blocking_pids({self.number})") != "{}"

    def state(self):
        return sql(f"select state from pg_stat_activity where pid = {self.number}")

    def is_connected(self):
        return self.state() != ""


def create_works(table):
    sql(f"create table {table} as select id, '' as title from generate_series(1, 3) id")


def saved_events(session):
    """Returns the events that the journal has for this session so far."""
    entries = map(json.loads, pathlib.Path("journal").read_text().split("\n")[:-1])
    return [entry["event"] for entry in entries if str(entry["session"]) == session.number]


class Watcher:
    """A running `pileup watch`, which has little patience unless it's given other times."""

    HASTY = ("--min-delay", "200ms", "--patience", "1s", "--grace", "2s", "--interval", "50ms")

    def __init__(self, *options, times=HASTY):
        command = [PROGRAM, "watch", "--journal", "journal", *times, *options]
        self.log = tempfile.NamedTemporaryFile("r", dir=".")
        with open(self.log.name, "a") as stderr:
            self.process = start(command, stderr=stderr)
        self.wait_for("watching the database")

    def logged(self):
        return pathlib.Path(self.log.name).read_text()

    def wait_for(self, text):
        wait_until(lambda: text in self.logged())

    def stop(self):
        self.process.terminate()
        assert self.process.wait(30) == 0
