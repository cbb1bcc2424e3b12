#!/usr/bin/env python3
"""Has `watch` break two real jams that are deep behind a protected import."""
from harness import Session, Watcher, cells, create_table, pileup

create_table("works")
create_table("drafts")
importer = Session("importer").hold(
    "begin; update works set title = 'a' where id = 1; update drafts set title = 'a' where id = 1;"
)

# A migration waits for the import and for an editor, and three readers queue behind it.
editor = Session().get_stuck("update works set title = 'b' where id = 1;")
migration = Session().get_stuck("alter table works add x int;")
readers = [Session().get_stuck("select count(*) from works;") for _ in range(3)]

# The second in line for row 1 holds row 2, which four others want.
first = Session().get_stuck("update drafts set title = 'b' where id = 1;")
second = Session().hold("begin; update drafts set title = 'c' where id = 2;")
second.get_stuck("update drafts set title = 'c' where id = 1;")
others = [Session().get_stuck("update drafts set title = 'd' where id = 2;") for _ in range(4)]

rows = cells(pileup("status", "--protect-app", "importer"))
assert {row[0] for row in rows if row[3] == "eligible"} == {migration.number, second.number}, rows

watcher = Watcher("--protect-app", "importer")
for session in [migration, second]:
    watcher.wait_for(f"session {session.number}: let go")
    assert "canceling statement due to user request" in session.result()
assert [session.result() for session in readers + others] == ["3"] * 3 + [""] * 4
assert editor.is_blocked() and first.is_blocked()

assert importer.run("commit;") == "" and editor.result() == "" and first.result() == ""
watcher.stop()
log = watcher.logged()
assert log.count(": jam ") == 3 and log.count(": canceled") == 2 and "disconnected" not in log, log
