#!/usr/bin/env python3
"""Checks the digest of real jams, one of which outlasts a restart, and then of a huge journal."""
import json
import time

from harness import Session, Watcher, cells, create_table, pileup, saved_entries

# One query jams the database twice, with different values.
create_table("works")
watcher = Watcher()
for ids in ["1", "2, 3"]:
    blocker = Session().hold(f"begin; update works set title = 'to {ids}' where id in ({ids});")
    assert Session().run("update works set title = '';") == ""
    watcher.wait_for(f"session {blocker.number}: let go")
watcher.stop()

[row] = cells(pileup("digest", "--journal", "journal"))
assert row[:3] == ["2", "2", "2"] and row[6] == "update works set title = ? where id in (?)", row

# A dry run reports a jam, and the next run reports it again and breaks it.
blocker = Session().hold("begin; lock works;")
Session().get_stuck("select count(*) from works;")
for options, last_event in [(["--dry-run"], "jam"), ([], "let go")]:
    watcher = Watcher(*options)
    watcher.wait_for(f"session {blocker.number}: {last_event}")
    watcher.stop()

[_, row] = cells(pileup("digest", "--journal", "journal", "--min-jams", "1"))
assert row[:3] == ["1", "1", "1"] and row[6] == "lock works", row

# This is a jam every minute for a year.
entry = saved_entries()[0]
with open("year", "w") as year:
    for minute in range(525_600):
        jam = {"session": minute, "shape": f"lock t{minute % 100}", "source": f"Job{minute % 300}"}
        print(json.dumps({**entry, **jam}), file=year)

started = time.monotonic()
rows = cells(pileup("digest", "--journal", "year"))
print(f"a year of jams took {time.monotonic() - started:.1f} s")
assert [row[0] for row in rows] == ["5256"] * 100
assert rows[7][6] == "lock t7 -- Job107 (1752), Job207 (1752), Job7 (1752)", rows[7]
