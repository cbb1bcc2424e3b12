// How harm adds up from poll to poll, and ranks the jams.
import /src/breaker { Event }
import /src/chains { Harm }
import /src/samples { backup, holder, moment, waiter }
import /src/sessions { Session }
import ./runs { Run, newcomer, next_in_batch, next_transaction, run_after_cancel, two_jams }

test "nothing happens until the total delay reaches the limit" {
  var run = Run.new()
  expect run.poll(16, [holder(1), waiter(2, [1], 0s), waiter(3, [2], 0s)])
    == ["15 jam 1", "15 canceled 1"]
}

// Eight workers whose queries began at this second, one directly behind the root and the rest in
// line behind that one.
fn workers(second: Int) -> List<Session> {
  List.filled_by(8, at => Session {
    ..waiter(at + 2, [if at == 0 { 1 } else { 2 }], -1s * second),
    query_started_at: moment(1s * second),
  })
}

test "waits that give up after two seconds add up to a jam, even behind a protected blocker" {
  (blocker, events): (Session, List<Event>) =
    each((holder(1), [:jam, :canceled]), (backup(1), [:jam]))
  var run = Run.new()
  for second in 0..7 {
    expect run.poll(1, [blocker] + workers(second - second % 2)) == []
  }

  notices = run.poll_once([blocker] + workers(6))
  expect notices.map(notice => notice.event) == events
  expect notices.all(notice => notice.harm == Harm { waiters: 8, delay: 32s, held_up: 32 })
}

test "a fresh start leaves the earlier harm behind" {
  var run = run_after_cancel()
  expect run.poll(31, [each(newcomer, next_transaction, next_in_batch), waiter(3, [1], -5s)])
    == ["5 let_go 1", "35 jam 1", "35 canceled 1"]
}

test "a jam's end is reported with all its harm, even if most waiters have given up by then" {
  var run = Run.new()
  one_stuck = [backup(1), waiter(2, [1])]
  expect run.poll(3, one_stuck) == ["2 jam 1"]
  expect run.poll(1, one_stuck + List.filled_by(9, at => waiter(at + 3, [1]))) == []
  expect run.poll(2, one_stuck) == []

  ended = run.poll_once([])
  expect ended.map(notice => (notice.event, notice.harm))
    == [(:let_go, Harm { waiters: 10, delay: 632s, held_up: 10 })]
}

test "separate jams are worked on together, with the worst first" {
  var run = Run.new()
  expect run.poll(7, two_jams) == [
    "2 jam 3", "2 jam 1", "2 canceled 3", "3 canceled 1", "5 disconnected 3", "6 disconnected 1",
  ]
}

test "a huge jam goes first, even if it's listed behind many small ones" {
  small = List.filled_by(200, at => holder(at + 1000))
    + List.filled_by(200, at => waiter(at + 2000, [at + 1000]))
  huge = [holder(1)] + List.filled_by(500, at => waiter(at + 2, [1]))
  var run = Run.new()
  expect run.poll(3, small + huge).last() == "2 canceled 1"
}

test "blockers are ranked by all that they've held up, and not just by who is waiting now" {
  var run = Run.new()
  expect run.poll(2, two_jams + [waiter(5, [1], 5m)]) == []
  expect run.poll(1, two_jams).last() == "2 canceled 1"
}

test "blockers are ranked up to the latest poll, and then by their waiters" {
  var run = Run.new()
  expect run.poll(2, two_jams) == []
  expect run.poll(1, two_jams + [waiter(5, [1], 58s)]) == ["2 jam 1", "2 jam 3", "2 canceled 1"]
}

// If each poll went through the ended waits, this would take billions of steps, and time out.
test "a night-long jam with 100,000 ended waits doesn't slow the polls" {
  has_new_sessions = each(false, true)
  var run = Run.new()
  for second in 0..100_000 {
    stuck = waiter(if has_new_sessions { 2 + second } else { 2 }, [1], 0.5s - 1s * second)
    retry = Session { ..stuck, query_started_at: stuck.waiting_since }
    _ = run.poll_once([backup(1), retry])
  }

  waiters = if has_new_sessions { 100_000 } else { 1 }
  expect run.poll_once([]).map(notice => notice.harm)
    == [Harm { waiters, delay: 50_000s, held_up: 100_000 }]
}
