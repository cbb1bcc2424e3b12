"""Helpers for the scripts, which run $PROGRAM beside the empty database in $DATABASE_URL."""
import atexit
import json
import os
import pathlib
import re
import subprocess
import tempfile
import time

PROGRAM = os.environ["PROGRAM"]
URL = os.environ["DATABASE_URL"]
PSQL = ["psql", "--no-psqlrc", "--quiet", "--no-align", "--tuples-only"]
JOURNAL = pathlib.Path("journal")


def start(command, **options):
    process = subprocess.Popen(command, text=True, **options)
    atexit.register(process.kill)
    return process


def sql(statement):
    return subprocess.check_output(PSQL + [URL, "-c", statement], text=True).strip()


def wait_until(condition):
    deadline = time.monotonic() + 30
    while not condition():
        assert time.monotonic() < deadline, "gave up waiting"
        time.sleep(0.05)


def pileup(*arguments):
    return subprocess.check_output([PROGRAM, *arguments], text=True)


def cells(table):
    """Returns the rows of a printed table, without its heading."""
    return [re.split(r"  +", line.strip()) for line in table.splitlines()[1:]]


class Session:
    """One connection to the database."""

    def __init__(self, application="web"):
        self.psql = start(
            PSQL + [URL],
            env={**os.environ, "PGAPPNAME": application},
            stdin=subprocess.PIPE,
            stdout=subprocess.PIPE,
            stderr=subprocess.STDOUT,
        )
        self.number = self.run("select pg_backend_pid();")

    def send(self, statements):
        self.psql.stdin.write(f"{statements}\n\\echo done\n")
        self.psql.stdin.flush()
        return self

    def result(self):
        """Waits for what was sent to end, and returns what it printed."""
        return "".join(iter(lambda: self.psql.stdout.readline() or "done\n", "done\n")).strip()

    def run(self, statements):
        return self.send(statements).result()

    def hold(self, statements):
        printed = self.run(statements)
        assert printed == "", printed
        return self

    def get_stuck(self, statements):
        self.send(statements)
        wait_until(self.is_blocked)
        return self

    def is_blocked(self):
        return sql(f"select pg_blocking_pids({self.number})") != "{}"

    def state(self):
        return sql(f"select state from pg_stat_activity where pid = {self.number}")

    def is_connected(self):
        return self.state() != ""


def create_table(name):
    """Creates a table with rows 1 to 3, each of which has an id and a title."""
    sql(f"create table {name} as select id, '' as title from generate_series(1, 3) id")


def update(row):
    """Returns a statement that locks this row of `works`."""
    return f"update works set title = '' where id = {row};"


def saved_entries(session=None):
    """Returns the journal's entries so far, or just one session's."""
    *lines, _unfinished = JOURNAL.read_text().split("\n")
    entries = map(json.loads, lines)
    return [entry for entry in entries if session is None or entry["session"] == int(session.number)]


def saved_events(session=None):
    return [entry["event"] for entry in saved_entries(session)]


# Short times for `watch`, so that the scripts are quick.
HASTY = {"min_delay": "200ms", "patience": "1s", "grace": "2s", "interval": "50ms"}


class Watcher:
    """A running `pileup watch`.

    It has the HASTY times, or with `hasty=False` the program's defaults. A keyword such as
    `grace="1s"` sets that one option in their place.
    """

    def __init__(self, *options, hasty=True, **times):
        command = [PROGRAM, "watch", "--journal", JOURNAL, *options]
        for name, value in ({**HASTY, **times} if hasty else times).items():
            command += ["--" + name.replace("_", "-"), value]
        self.log = tempfile.NamedTemporaryFile("r", dir=".")
        with open(self.log.name, "a") as stderr:
            self.process = start(command, stderr=stderr)
        self.wait_for("watching the database")

    def logged(self):
        return pathlib.Path(self.log.name).read_text()

    def wait_for(self, text):
        wait_until(lambda: text in self.logged())

    def stop(self):
        self.process.terminate()
        assert self.process.wait(30) == 0
        assert JOURNAL.read_text()[-1:] in ["", "\n"], "the journal's last line is unfinished"
