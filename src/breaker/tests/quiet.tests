// What becomes of a blocker while nobody is waiting for it.
import /src/samples { backup, holder, untracked, waiter }
import /src/sessions { Session }
import ./runs {
  Run, between_transactions, jam, lull, new_waiter, newcomer, next_in_batch, next_query,
  next_transaction, run_after_cancel,
}

test "a quiet blocker is left alone while its grace runs on, and disconnected when it blocks" {
  var run = run_after_cancel()
  expect run.poll(5, lull) == []
  expect run.poll(1, [holder(1), new_waiter(run)]) == ["10 disconnected 1"]

  // Nor is it said to need a person while it's quiet.
  expect run.poll(5, lull) == []
  expect run.poll(1, jam) == ["16 lingering 1"]
}

test "a quiet blocker keeps its harm and uses up its patience, but isn't reported until it blocks" {
  var run = Run.new()
  expect run.poll(1, jam) == [] and run.poll(5, lull) == []
  expect run.poll(1, [holder(1), new_waiter(run)]) == ["6 jam 1", "6 canceled 1"]
}

test "a blocker that was only in line is never quiet" {
  var run = Run.new()
  expect run.poll(1, [waiter(1, [9]), waiter(2, [1])]) == [] and run.poll(5, lull) == []
  expect run.poll(3, jam) == ["8 jam 1", "8 canceled 1"]
}

test "a quiet blocker is forgotten once no poll has shown it blocking for long enough" {
  var run = run_after_cancel()
  expect run.poll(20, lull) == ["14 let_go 1"]
  expect run.poll(3, jam) == ["27 jam 1", "27 canceled 1"]
}

test "each poll that shows a session blocking puts off forgetting it, even at the last moment" {
  var run = Run.new()
  expect run.poll(3, [backup(1), waiter(2, [1])]) == ["2 jam 1"]
  expect run.poll(9, [backup(1)]) == [] and run.poll(1, [backup(1), new_waiter(run)]) == []
  expect run.poll(20, [backup(1)]) == ["22 let_go 1"]
}

test "after a lull, only the same transaction and the canceled query carry the jam on" {
  later = each(
    newcomer,
    between_transactions,
    next_transaction,
    next_in_batch,
    untracked(holder(1)),
    next_query,
  )

  var run = run_after_cancel()
  expect run.poll(1, lull) == []
  if each(true, false) {
    expect run.poll(3, [later]) == ["6 let_go 1"]
  } else {
    expect run.poll(3, [later, waiter(2, [1])]) == ["6 let_go 1", "8 jam 1", "8 canceled 1"]
  }
}

test "another query after the cancel is no excuse while it blocks, but ends the jam at a lull" {
  var run = run_after_cancel()
  expect run.poll(1, [next_query, waiter(2, [1])]) == ["5 disconnected 1"]
  expect run.poll(1, [next_query]) == ["6 let_go 1"]
}

test "a query that began before the cancel doesn't end the jam at a lull" {
  var run = Run.new()
  expect run.poll(2, jam) == [] and run.poll(2, [next_query]) == []
  expect run.poll(1, [next_query, waiter(2, [1])]) == ["4 jam 1", "4 canceled 1"]
  expect run.poll(3, [next_query]) == []
  expect run.poll(1, [next_query, waiter(2, [1])]) == ["8 disconnected 1"]
}

test "a lock that's held outside a transaction is forgotten at a poll without waiters" {
  var run = Run.new()
  expect run.poll(3, [between_transactions, waiter(2, [1])]) == ["2 jam 1", "2 canceled 1"]
  expect run.poll(1, [between_transactions]) == ["3 let_go 1"]
}

test "a query that was its own transaction lets go when it ends, though their starts match" {
  ended = Session { ..between_transactions, query_started_at: holder(1).transaction?.started_at }
  running = Session { ..holder(1), query_started_at: holder(1).transaction?.started_at }
  var run = Run.new()
  expect run.poll(3, [running, waiter(2, [1])]) == ["2 jam 1", "2 canceled 1"]
  expect run.poll(1, [ended]) == ["3 let_go 1"]
}
