import ./blockers
import ./protection { Protected }
import ./queries { Query }
import ./samples { backup, holder, snapshot, waiter }
import ./sessions { Session }

expect report([]) == "Nobody is waiting.\n"

test "each blocker has a line, with no values in its query" {
  sessions = [backup(1), waiter(2, [1], 90s), waiter(3, [2], 20s), waiter(4, [3], 1.5s)]
  expect report(blockers.find(snapshot(sessions), Protected {})) == """
    SESSION  WAITERS  DELAY  STANDING     USER  APPLICATION  QUERY
          1        3   111s  backup tool  site  pg_dump      update works set hits = ?
          2        2    21s  eligible     site  web          update works set hits = ?
          3        1     1s  waiting too  site  web          update works set hits = ?

    """
}

test "a query that has a source ends with it" {
  sessions = [
    Session { ..holder(1), query: Query("lock works /*controller:works,action:update*/") },
    Session { ..waiter(2, [1]), query: Query("lock works /*controller:works,job:two words*/") },
    waiter(3, [2]),
  ]
  expect report(blockers.find(snapshot(sessions), Protected {})) == """
    SESSION  WAITERS  DELAY  STANDING     USER  APPLICATION  QUERY
          1        2   120s  eligible     site  web          lock works -- works#update
          2        1    60s  waiting too  site  web          lock works

    """
}
