// When a cancel is followed by a disconnect, and when the blocker has let go.
import /src/queries { Query }
import /src/samples { holder, snapshot, untracked, waiter }
import /src/sessions { Session }
import ./runs {
  Run, between_transactions, jam, newcomer, next_in_batch, next_transaction, run_after_cancel,
  two_jams,
}

test "a blocker that lets go isn't disconnected" {
  var run = run_after_cancel()
  expect run.poll(20, [between_transactions]) == ["5 let_go 1"]
}

test "a blocker that holds on after its cancel is disconnected, just once" {
  var run = run_after_cancel()
  expect run.poll(20, jam) == ["5 disconnected 1", "8 lingering 1"]
  expect run.poll(1, []) == ["25 let_go 1"]
}

test "a newcomer with the same number starts afresh" {
  var run = run_after_cancel()
  expect run.poll(4, [newcomer, waiter(2, [1])]) == ["5 let_go 1", "7 jam 1", "7 canceled 1"]
}

test "the same connection's next transaction starts afresh" {
  var run = run_after_cancel()
  crowd = List.filled_by(20, at => waiter(at + 2, [1], -4.6s))
  next = each(next_transaction, next_in_batch)
  expect run.poll(4, [next] + crowd) == ["5 let_go 1", "7 jam 1", "7 canceled 1"]
}

test "a new transaction is no excuse if the same waiter is still stuck" {
  var run = run_after_cancel()
  expect run.poll(1, [next_transaction, waiter(2, [1])]) == ["5 disconnected 1"]
}

test "new waiters give a blocker no fresh start in the same transaction" {
  var run = run_after_cancel()
  crowd = List.filled_by(100, at => waiter(at + 3, [1], -4.6s))
  expect run.poll(1, [holder(1)] + crowd) == ["5 disconnected 1"]
}

test "if Postgres doesn't track transactions, only a lasting wait shows that a blocker held on" {
  blocker = untracked(holder(1))
  (waited, expected) = each((1m, "5 disconnected 1"), (-4.6s, "5 let_go 1"))

  var run = Run.new()
  expect run.poll(5, [blocker, waiter(2, [1])]) == ["2 jam 1", "2 canceled 1"]
  expect run.poll(1, [blocker] + List.filled_by(100, at => waiter(at + 2, [1], waited)))
    == [expected]
}

test "a blocker isn't disconnected once it's protected or waiting itself" {
  var run = run_after_cancel()
  sessions: List<Session> = each(
    [Session { ..holder(1), application: "importer" }, waiter(2, [1])],
    [waiter(1, [9]), waiter(2, [1])],
  )
  expect run.poll(20, sessions) == []
}

test "a blocker is disconnected even if its old waiters have given up, and one has just come" {
  var run = run_after_cancel()
  expect run.poll(1, [holder(1), waiter(3, [1], -4.9s)]) == ["5 disconnected 1"]
}

test "a snapshot that was asked for during the grace period can't lead to a disconnect" {
  var run = run_after_cancel()
  _ = run.breaker.observe(snapshot(jam, 4.5s), run.start + 9s)
  expect run.breaker.next_order(run.start + 4.5s) is none
}

test "a cancel that isn't confirmed is tried again, and doesn't hold up other jams" {
  var run = Run.new()
  expect run.poll(6, two_jams, lost_for: 3) == ["2 jam 3", "2 jam 1", "3 canceled 1"]
  expect run.poll(1, two_jams) == ["6 canceled 3"]
}

test "a signal is put down to the query that was reported" {
  var run = run_after_cancel()
  now = run.start + 5s
  _ = run.breaker.observe(
    snapshot([Session { ..holder(1), query: Query("b") }, waiter(2, [1])], 5s),
    now,
  )
  order = run.breaker.next_order(now) else panic("it's due")
  expect run.breaker.record_sent(order, now).report.query == holder(1).query
}
