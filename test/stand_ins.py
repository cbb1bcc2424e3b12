#!/usr/bin/env python3
"""Checks how `status` treats the sessions that a script can't really start, and a huge pileup.

Tables stand in for Postgres's views, by coming before them on the search path.
"""
import os
import time

from harness import cells, pileup, sql

sql("""
    create table public.pg_stat_activity as select * from pg_stat_activity where false;
    create table public.pg_locks as select * from pg_locks where false;
    create table public.waits (pid int primary key, blocked_by int[]);
    create function public.pg_blocking_pids(int) returns int[] language sql
      as 'select blocked_by from public.waits where pid = $1';
""")
os.environ["DATABASE_URL"] += "&options=-c%20search_path%3Dpublic,pg_catalog"


def add_sessions(first, last, blocked_by=None, **columns):
    columns = {
        "datname": "current_database()",
        "usesysid": "current_user::regrole",
        "usename": "'app'",
        "application_name": "'web'",
        "backend_start": "now()",
        "backend_type": "'client backend'",
        "query": "'select 1'",
        **columns,
    }
    numbers = f"from generate_series({first}, {last}) n"
    sql(f"""insert into public.pg_stat_activity (pid, {", ".join(columns)})
            select n, {", ".join(columns.values())} {numbers}""")
    if blocked_by:
        sql(f"""insert into public.waits select n, {blocked_by} {numbers};
                insert into public.pg_locks (pid, locktype, granted, waitstart)
                select n, 'relation', false, now() - interval '1 minute' {numbers}""")


def status(*options):
    return cells(pileup("status", *options))


superuser = "(select min(oid) from pg_roles where rolsuper)"
add_sessions(1, 1)
add_sessions(2, 2, backend_type="'autovacuum worker'")
add_sessions(3, 3, datname="'another'")
add_sessions(4, 4, backend_start="null", backend_type="null")
add_sessions(5, 5, usesysid=superuser)
add_sessions(6, 6, usesysid="'pg_monitor'::regrole")
add_sessions(10, 10, blocked_by="array[0, 1, 1, 2, 3, 4, 5, 6]")
add_sessions(11, 12, blocked_by="array[1]", leader_pid="10", backend_type="'parallel worker'")
add_sessions(13, 13, blocked_by="array[1]", datname="'another'")

found = {row[0]: (row[1], row[3]) for row in status()}
assert found == {
    "0": ("1", "prepared transaction"),
    "1": ("1", "eligible"),
    "2": ("1", "Postgres's own"),
    "3": ("1", "in another database"),
    "4": ("1", "our role lacks the rights"),
    "5": ("1", "our role lacks the rights"),
    "6": ("1", "our role lacks the rights"),
}, found

# The worst case is one long line, where everyone waits for all who are ahead of them.
sql("truncate public.pg_stat_activity, public.pg_locks, public.waits")
add_sessions(1, 1)
add_sessions(2, 2000, blocked_by="array(select generate_series(1, n - 1))")
started = time.monotonic()
rows = status()
print(f"a line of 2,000 sessions took {time.monotonic() - started:.1f} s")
assert [(row[0], row[1]) for row in rows] == [(str(n), str(2000 - n)) for n in range(1, 2000)]
assert [row[0] for row in rows if row[3] == "eligible"] == ["1"]

# Behind a protected root, that line is left alone, except for the last, who holds up a reader.
sql("update public.pg_stat_activity set application_name = 'importer' where pid = 1")
add_sessions(2001, 2001, blocked_by="array[2000]")
started = time.monotonic()
rows = status("--protect-app", "importer")
print(f"behind a protected root, it took {time.monotonic() - started:.1f} s")
assert [row[0] for row in rows if row[3] == "eligible"] == ["2000"]
