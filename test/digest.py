#!/usr/bin/env python3
"""Has one query jam the database twice with different values, and then reads a huge journal."""
import json
import time

from harness import Session, Watcher, cells, create_works, pileup

create_works("works")
watcher = Watcher()
for ids in ["1", "2, 3"]:
    blocker = Session().hold(f"begin; update works set title = 'to {ids}' where id in ({ids});")
    assert Session().run("update works set title = '';") == ""
    watcher.wait_for(f"session {blocker.number}: let go")
watcher.stop()

[row] = cells(pileup("digest", "--journal", "journal"))
assert row[:3] == ["2", "2", "2"] and row[5] == "update works set title = ? where id in (?)", row

# This is a jam every minute for a year.
with open("journal") as journal:
    entry = json.loads(journal.readline())
with open("year", "w") as year:
    for minute in range(525_600):
        print(json.dumps({**entry, "session": minute, "shape": f"lock t{minute % 100}"}), file=year)

started = time.monotonic()
rows = cells(pileup("digest", "--journal", "year"))
print(f"a year of jams took {time.monotonic() - started:.1f} s")
assert [row[0] for row in rows] == ["5256"] * 100
