import random
import ./breaker/tests/runs {
  Run, between_transactions, default_times, jam, lull, new_waiter, newcomer, next_in_batch,
  next_query, next_transaction, run_after_cancel, two_jams,
}
import ./samples { backup, holder, importer, moment, snapshot, untracked, waiter }

test "a blocker that lets go isn't disconnected" {
  var run = run_after_cancel()
  expect run.poll(20, [between_transactions]) == ["5 let_go 1"]
}

test "a blocker that holds on after its cancel is disconnected, just once" {
  var run = run_after_cancel()
  expect run.poll(20, jam) == ["5 disconnected 1", "8 lingering 1"]
  expect run.poll(1, []) == ["25 let_go 1"]
}

test "a newcomer with the same number starts afresh" {
  var run = run_after_cancel()
  expect run.poll(4, [newcomer, waiter(2, [1])]) == ["5 let_go 1", "7 jam 1", "7 canceled 1"]
}

test "the same connection's next transaction starts afresh" {
  var run = run_after_cancel()
  crowd = List.filled_by(20, at => waiter(at + 2, [1], -4.6s))
  next = each(next_transaction, next_in_batch)
  expect run.poll(4, [next] + crowd) == ["5 let_go 1", "7 jam 1", "7 canceled 1"]
}

test "a new transaction is no excuse if the same waiter is still stuck" {
  var run = run_after_cancel()
  expect run.poll(1, [next_transaction, waiter(2, [1])]) == ["5 disconnected 1"]
}

test "new waiters give a blocker no fresh start in the same transaction" {
  var run = run_after_cancel()
  crowd = List.filled_by(100, at => waiter(at + 3, [1], -4.6s))
  expect run.poll(1, [holder(1)] + crowd) == ["5 disconnected 1"]
}

test "if Postgres doesn't track transactions, only a lasting wait shows that a blocker held on" {
  blocker = untracked(holder(1))
  (waited, expected) = each((1m, "5 disconnected 1"), (-4.6s, "5 let_go 1"))

  var run = Run.new()
  expect run.poll(5, [blocker, waiter(2, [1])]) == ["2 jam 1", "2 canceled 1"]
  expect run.poll(1, [blocker] + List.filled_by(100, at => waiter(at + 2, [1], waited)))
    == [expected]
}

test "a blocker isn't disconnected once it's protected or waiting itself" {
  var run = run_after_cancel()
  sessions: List<Session> = each(
    [Session { ..holder(1), application: "importer" }, waiter(2, [1])],
    [waiter(1, [9]), waiter(2, [1])],
  )
  expect run.poll(20, sessions) == []
}

test "a blocker is disconnected even if its old waiters have given up, and one has just come" {
  var run = run_after_cancel()
  expect run.poll(1, [holder(1), waiter(3, [1], -4.9s)]) == ["5 disconnected 1"]
}

// Eight workers whose queries began at this second, one directly behind the root and the rest in
// line behind that one.
fn workers(second: Int) -> List<Session> {
  List.filled_by(8, at => Session {
    ..waiter(at + 2, [if at == 0 { 1 } else { 2 }], -1s * second),
    query_started_at: moment(1s * second),
  })
}

test "waits that give up after two seconds add up to a jam, even behind a protected blocker" {
  (blocker, events): (Session, List<Event>) =
    each((holder(1), [:jam, :canceled]), (backup(1), [:jam]))
  var run = Run.new()
  for second in 0..7 {
    expect run.poll(1, [blocker] + workers(second - second % 2)) == []
  }

  notices = run.poll_once([blocker] + workers(6))
  expect notices.map(notice => notice.event) == events
  expect notices.all(notice => notice.harm == Harm { waiters: 8, delay: 32s, held_up: 32 })
}

test "a fresh start leaves the earlier harm behind" {
  var run = run_after_cancel()
  expect run.poll(31, [each(newcomer, next_transaction, next_in_batch), waiter(3, [1], -5s)])
    == ["5 let_go 1", "35 jam 1", "35 canceled 1"]
}

test "a blocker that reaches the front without having been a root has only its present waiters" {
  var run = Run.new()
  expect run.poll(each(0, 1), [backup(9), waiter(1, [9]), waiter(2, [1])]) == []
  expect run.poll(1, [waiter(1, [9]), waiter(2, [1])]) == []
  expect run.poll(20, [holder(1), waiter(3, [1], 0s)]) == []
}

test "a snapshot that was asked for during the grace period can't lead to a disconnect" {
  var run = run_after_cancel()
  _ = run.breaker.observe(snapshot(jam, 4.5s), run.start + 9s)
  expect run.breaker.next_order(run.start + 4.5s) is none
}

test "nothing happens until the total delay reaches the limit" {
  var run = Run.new()
  expect run.poll(16, [holder(1), waiter(2, [1], 0s), waiter(3, [2], 0s)])
    == ["15 jam 1", "15 canceled 1"]
}

test "the next in line gets its own chance to finish" {
  var run = Run.new()
  expect run.poll(3, jam + [waiter(3, [2])]) == ["2 jam 1", "2 canceled 1"]
  expect run.poll(3, [holder(2), waiter(3, [2])]) == ["3 let_go 1", "5 jam 2", "5 canceled 2"]
}

test "a jam that's been reported gets no new patience by waiting for somebody in between" {
  var run = run_after_cancel()
  expect run.poll(2, [waiter(1, [9]), waiter(2, [1])]) == []
  expect run.poll(1, jam) == ["7 disconnected 1"]
}

test "a protected blocker is reported once, and never signaled" {
  var run = Run.new()
  expect run.poll(60, [backup(1), waiter(2, [1])]) == ["2 jam 1"]
  expect run.poll(5, []) == ["60 let_go 1"]
}

test "protected sessions that are only stuck in a jam aren't blamed for it" {
  line = [waiter(2, [1]), waiter(3, [1, 2]), waiter(4, [1, 2, 3])].map(importer)
  (root, expected): (Session, List<Text>) =
    each((holder(1), ["2 jam 1", "2 canceled 1"]), (importer(holder(1)), ["2 jam 1"]))
  var run = Run.new()
  expect run.poll(4, [root] + line) == expected
}

test "a protected session is reported once it has been at the front for the whole patience" {
  var run = Run.new()
  expect run.poll(3, [holder(1), importer(waiter(2, [1])), waiter(3, [2])])
    == ["2 jam 1", "2 canceled 1"]
  expect run.poll(3, [importer(holder(2)), waiter(3, [2])]) == ["3 let_go 1", "5 jam 2"]
}

test "a protected migration that waits for the backup and holds up readers is reported" {
  var run = Run.new()
  expect run.poll(9, [backup(1), importer(waiter(2, [1])), waiter(3, [2])])
    == ["2 jam 1", "2 jam 2"]
}

test "a migration deep behind the backup gets the whole patience once nobody ahead is eligible" {
  line = [backup(1), waiter(2, [1]), waiter(3, [1, 2]), waiter(4, [3])]
  var run = Run.new()
  expect run.poll(9, line + [waiter(5, [2])], lost_for: 2) == ["2 jam 1", "2 jam 2"]
  expect run.poll(3, line) == ["11 jam 3", "11 canceled 3"]
}

test "a quiet blocker is left alone while its grace runs on, and disconnected when it blocks" {
  var run = run_after_cancel()
  expect run.poll(5, lull) == []
  expect run.poll(1, [holder(1), new_waiter(run)]) == ["10 disconnected 1"]

  // Nor is it said to need a person while it's quiet.
  expect run.poll(5, lull) == []
  expect run.poll(1, jam) == ["16 lingering 1"]
}

test "a quiet blocker keeps its harm and uses up its patience, but isn't reported until it blocks" {
  var run = Run.new()
  expect run.poll(1, jam) == [] and run.poll(5, lull) == []
  expect run.poll(1, [holder(1), new_waiter(run)]) == ["6 jam 1", "6 canceled 1"]
}

test "a blocker that was only in line is never quiet" {
  var run = Run.new()
  expect run.poll(1, [waiter(1, [9]), waiter(2, [1])]) == [] and run.poll(5, lull) == []
  expect run.poll(3, jam) == ["8 jam 1", "8 canceled 1"]
}

// Session 1 blocks nobody, and is waiting its turn in the same transaction.
const own_turn: List<Session> = [waiter(1, [9])]

test "an unreported root that waits its turn gets the whole patience again" {
  var run = Run.new()
  expect run.poll(1, jam) == [] and run.poll(each(0, 2), lull) == []
  expect run.poll(each(1, 3), own_turn) == [] and run.poll(each(0, 2), lull) == []
  expect run.poll(2, jam) == []

  due = run.second
  expect run.poll(1, jam) == ["{due} jam 1", "{due} canceled 1"]
}

test "an unreported root that has waited its turn has only its present waiters" {
  var run = Run.new()
  expect run.poll(1, jam) == [] and run.poll(1, own_turn) == []
  expect run.poll(31, [holder(1), new_waiter(run)]) == ["32 jam 1", "32 canceled 1"]
}

test "a reported blocker keeps its harm, stage and deadline while it waits its turn" {
  var run = run_after_cancel()
  expect run.poll(3, own_turn) == []
  expect run.poll(1, [holder(1), new_waiter(run)]) == ["8 disconnected 1"]
}

test "a blocker keeps its harm and deadline while it's quiet in a protected root's place" {
  queued = [backup(9), waiter(1, [9])]
  var run = Run.new()
  expect run.poll(1, [backup(9), waiter(8, [9]), each(holder(1), queued[1]), waiter(2, [1])]) == []
  expect run.poll(1, queued + [waiter(2, [1])]) == [] and run.poll(3, queued) == ["2 jam 9"]
  expect run.poll(1, queued + [new_waiter(run)]) == ["5 jam 1", "5 canceled 1"]
}

test "a quiet root keeps its harm and deadline if it next blocks in a protected root's place" {
  var run = Run.new()
  expect run.poll(1, jam) == [] and run.poll(2, lull) == []
  expect run.poll(1, [backup(9), waiter(1, [9]), new_waiter(run)]) == ["3 jam 1", "3 canceled 1"]
}

// Session 1 is waiting, with session 2 still behind it.
const stuck_too: List<Session> = [waiter(1, [9]), waiter(2, [1])]

test "a root that often waits briefly is reported, canceled and disconnected" {
  var run = Run.new(default_times), happened = List<Text>()
  for _ in 0..5 { happened += run.poll(3, jam) + run.poll(1, stuck_too) }
  expect happened == ["9 jam 1", "9 canceled 1", "14 disconnected 1", "19 lingering 1"]
}

test "a waiting root's patience is paused from its last poll at the front to the next" {
  var run = Run.new()
  expect run.poll(1, jam) == [] and run.poll(1, each(jam, lull, stuck_too + [backup(9)])) == []
  expect run.poll(20, stuck_too) == [] and run.poll(1, each(jam, lull)) == []
  expect run.poll(1, jam) == ["23 jam 1", "23 canceled 1"]
}

test "a waiting root's harm adds up, but it's only reported at the front" {
  var run = Run.new()
  expect run.poll(5, [holder(1), waiter(2, [1], 0s)]) == []
  expect run.poll(40, [waiter(1, [9]), waiter(2, [1], 0s)]) == []
  expect run.poll(1, [holder(1), new_waiter(run)]) == ["45 jam 1", "45 canceled 1"]
}

test "a waiting root starts afresh if it's left with nobody behind it, or if it lets go" {
  has_let_go = [Session { ..next_transaction, blocked_by: [9] }, waiter(3, [1], -3s)]
  var run = Run.new()
  expect run.poll(2, jam) == [] and run.poll(1, stuck_too) == []
  expect run.poll(1, each(own_turn, own_turn + [backup(9)], copy has_let_go[..])) == []
  expect run.poll(3, jam) == ["6 jam 1", "6 canceled 1"]
}

test "a root starts afresh if it leaves a protected one's place to wait for somebody eligible" {
  var run = Run.new()
  expect run.poll(1, jam) == [] and run.poll(1, stuck_too + [backup(9)]) == []
  expect run.poll(2, [waiter(1, [8]), holder(8)]) == []
  expect run.poll(3, jam) == ["6 jam 1", "6 canceled 1"]
}

test "a quiet blocker is forgotten once no poll has shown it blocking for long enough" {
  var run = run_after_cancel()
  expect run.poll(20, lull) == ["14 let_go 1"]
  expect run.poll(3, jam) == ["27 jam 1", "27 canceled 1"]
}

test "each poll that shows a session blocking puts off forgetting it, even at the last moment" {
  var run = Run.new()
  expect run.poll(3, [backup(1), waiter(2, [1])]) == ["2 jam 1"]
  expect run.poll(9, [backup(1)]) == [] and run.poll(1, [backup(1), new_waiter(run)]) == []
  expect run.poll(20, [backup(1)]) == ["22 let_go 1"]
}

test "after a lull, only the same transaction and the canceled query carry the jam on" {
  later = each(
    newcomer,
    between_transactions,
    next_transaction,
    next_in_batch,
    untracked(holder(1)),
    next_query,
  )

  var run = run_after_cancel()
  expect run.poll(1, lull) == []
  if each(true, false) {
    expect run.poll(3, [later]) == ["6 let_go 1"]
  } else {
    expect run.poll(3, [later, waiter(2, [1])]) == ["6 let_go 1", "8 jam 1", "8 canceled 1"]
  }
}

test "another query after the cancel is no excuse while it blocks, but ends the jam at a lull" {
  var run = run_after_cancel()
  expect run.poll(1, [next_query, waiter(2, [1])]) == ["5 disconnected 1"]
  expect run.poll(1, [next_query]) == ["6 let_go 1"]
}

test "a query that began before the cancel doesn't end the jam at a lull" {
  var run = Run.new()
  expect run.poll(2, jam) == [] and run.poll(2, [next_query]) == []
  expect run.poll(1, [next_query, waiter(2, [1])]) == ["4 jam 1", "4 canceled 1"]
  expect run.poll(3, [next_query]) == []
  expect run.poll(1, [next_query, waiter(2, [1])]) == ["8 disconnected 1"]
}

test "a lock that's held outside a transaction is forgotten at a poll without waiters" {
  var run = Run.new()
  expect run.poll(3, [between_transactions, waiter(2, [1])]) == ["2 jam 1", "2 canceled 1"]
  expect run.poll(1, [between_transactions]) == ["3 let_go 1"]
}

test "a query that was its own transaction lets go when it ends, though their starts match" {
  ended = Session { ..between_transactions, query_started_at: holder(1).transaction?.started_at }
  running = Session { ..holder(1), query_started_at: holder(1).transaction?.started_at }
  var run = Run.new()
  expect run.poll(3, [running, waiter(2, [1])]) == ["2 jam 1", "2 canceled 1"]
  expect run.poll(1, [ended]) == ["3 let_go 1"]
}

// Session 1 begins a new query before each poll. Five visitors wait for two seconds of every four.
fn Run.poll_busy_job(edit self, times: Int, job: Session) -> List<Text> {
  var happened = List<Text>()
  for _ in 0..times {
    since = 1s * (@second - @second % 4) - 0.5s
    visitors =
      List.filled_by(if @second % 4 < 2 { 5 } else { 0 }, at => waiter(at + 2, [1], -since))
    happened += @poll(1, [Session { ..job, query_started_at: moment(1s * @second) }] + visitors)
  }

  happened
}

test "a job that runs short queries in one transaction is disconnected after a second cancel" {
  var run = Run.new(default_times)
  expect run.poll_busy_job(40, holder(1)) == [
    "13 jam 1", "13 canceled 1", "14 let_go 1", "29 jam 1", "29 canceled 1", "36 disconnected 1",
  ]
}

test "another transaction or a newcomer gets two cancels of its own" {
  var run = Run.new(default_times)
  expect run.poll_busy_job(16, holder(1)) == ["13 jam 1", "13 canceled 1", "14 let_go 1"]
  expect run.poll_busy_job(40, each(next_transaction, next_in_batch, newcomer)) == [
    "29 jam 1", "29 canceled 1", "30 let_go 1", "45 jam 1", "45 canceled 1", "52 disconnected 1",
  ]
}

test "a first cancel carries over no harm or patience, and the next signal is a cancel too" {
  var run = run_after_cancel()
  expect run.poll(1, [next_query]) == ["5 let_go 1"]
  (stuck, due) = each((waiter(2, [1]), 8), (new_waiter(run), 36))
  expect run.poll(due - 5, [next_query, stuck]) == ["{due} jam 1", "{due} canceled 1"]
}

test "a first cancel is forgotten once no poll has shown its session blocking, at the front or not" {
  var run = run_after_cancel()
  expect run.poll(9, [next_query]) == ["5 let_go 1"]

  (between, is_remembered): (List<Session>, Bool) =
    each((lull, false), ([waiter(1, [9]), waiter(2, [1])], true))
  expect run.poll(1, between) == []
  expect run.poll(3, jam) == ["17 jam 1", "17 canceled 1"]
  expect run.poll(1, [next_query]) == if is_remembered { [] } else { ["18 let_go 1"] }
}

test "after a second cancel, a blocker still lets go by ending its transaction or staying quiet" {
  var run = run_after_cancel()
  expect run.poll(1, [next_query]) == ["5 let_go 1"]
  expect run.poll(3, jam) == ["8 jam 1", "8 canceled 1"]

  (later, second) = each((between_transactions, 9), (next_transaction, 9), (next_query, 18))
  expect run.poll(20, [later]) == ["{second} let_go 1"]
}

test "a jam that goes on into another transaction doesn't take the two cancels with it" {
  var run = run_after_cancel()
  expect run.poll(1, [next_query]) == ["5 let_go 1"]
  expect run.poll(3, jam) == ["8 jam 1", "8 canceled 1"]
  expect run.poll(1, [next_transaction, waiter(2, [1])]) == []
  expect run.poll(1, [Session { ..next_transaction, query_started_at: moment(9s) }])
    == ["10 let_go 1"]
}

test "a cancel that wasn't confirmed isn't a first one" {
  var run = Run.new()
  expect run.poll(3, jam, lost_for: 1) == ["2 jam 1"] and run.poll(2, jam) == ["4 canceled 1"]
  expect run.poll(1, [next_query]) == ["5 let_go 1"]
}

test "separate jams are worked on together, with the worst first" {
  var run = Run.new()
  expect run.poll(7, two_jams) == [
    "2 jam 3", "2 jam 1", "2 canceled 3", "3 canceled 1", "5 disconnected 3", "6 disconnected 1",
  ]
}

test "a huge jam goes first, even if it's listed behind many small ones" {
  small = List.filled_by(200, at => holder(at + 1000))
    + List.filled_by(200, at => waiter(at + 2000, [at + 1000]))
  huge = [holder(1)] + List.filled_by(500, at => waiter(at + 2, [1]))
  var run = Run.new()
  expect run.poll(3, small + huge).last() == "2 canceled 1"
}

test "blockers are ranked by all that they've held up, and not just by who is waiting now" {
  var run = Run.new()
  expect run.poll(2, two_jams + [waiter(5, [1], 5m)]) == []
  expect run.poll(1, two_jams).last() == "2 canceled 1"
}

test "blockers are ranked up to the latest poll, and then by their waiters" {
  var run = Run.new()
  expect run.poll(2, two_jams) == []
  expect run.poll(1, two_jams + [waiter(5, [1], 58s)]) == ["2 jam 1", "2 jam 3", "2 canceled 1"]
}

test "a cancel that isn't confirmed is tried again, and doesn't hold up other jams" {
  var run = Run.new()
  expect run.poll(6, two_jams, lost_for: 3) == ["2 jam 3", "2 jam 1", "3 canceled 1"]
  expect run.poll(1, two_jams) == ["6 canceled 3"]
}

test "a signal is put down to the query that was reported" {
  var run = run_after_cancel()
  now = run.start + 5s
  _ = run.breaker.observe(
    snapshot([Session { ..holder(1), query: Query("b") }, waiter(2, [1])], 5s),
    now,
  )
  order = run.breaker.next_order(now) else panic("it's due")
  expect run.breaker.record_sent(order, now).report.query == holder(1).query
}

test "a jam's end is reported with all its harm, even if most waiters have given up by then" {
  var run = Run.new()
  one_stuck = [backup(1), waiter(2, [1])]
  expect run.poll(3, one_stuck) == ["2 jam 1"]
  expect run.poll(1, one_stuck + List.filled_by(9, at => waiter(at + 3, [1]))) == []
  expect run.poll(2, one_stuck) == []

  ended = run.poll_once([])
  expect ended.map(notice => (notice.event, notice.harm))
    == [(:let_go, Harm { waiters: 10, delay: 632s, held_up: 10 })]
}

test "however a root's waits fall, it's reported just when its time at the front has added up" (
  seed: u64,
) {
  var rng = random.new(seed), run = Run.new(default_times)
  var at_front = 0s, was_at_front = true
  expect run.poll(1, jam) == []
  while at_front < default_times.patience {
    (sessions, is_at_front): (List<Session>, Bool) = match rng.below(4) {
      0 => (jam, true)
      1 => (stuck_too + [backup(9)], true)
      2 => (stuck_too + [holder(9)], false)
      else => (stuck_too + [importer(waiter(9, [8])), holder(8)], false)
    }

    if was_at_front and is_at_front { at_front += 1s }
    was_at_front = is_at_front

    events = run.poll_once(sessions)
      .filter(notice => notice.blocker.session.id.number == 1)
      .map(notice => notice.event)
    expect events == if at_front < default_times.patience { [] } else { [:jam, :canceled] }
  }
}

test "a transaction that keeps blocking is disconnected, whatever queries it runs" (seed: u64) {
  var rng = random.new(seed), run = Run.new(), job = holder(1), signals = List<Event>()
  while run.second < 150 and not signals.has(:disconnected) {
    if rng.below(3) > 0 { job.query_started_at = moment(1s * run.second) }
    is_blocking = run.second % 9 == 0 or rng.below(2) == 0
    for notice in run.poll_once(if is_blocking { [job, waiter(2, [1])] } else { [job] }) {
      if notice.event is :canceled | :disconnected { signals.push(notice.event) }
    }
  }

  expect signals is [:canceled, :disconnected] | [:canceled, :canceled, :disconnected]
}

// If each poll went through the ended waits, this would take billions of steps, and time out.
test "a night-long jam with 100,000 ended waits doesn't slow the polls" {
  has_new_sessions = each(false, true)
  var run = Run.new()
  for second in 0..100_000 {
    stuck = waiter(if has_new_sessions { 2 + second } else { 2 }, [1], 0.5s - 1s * second)
    retry = Session { ..stuck, query_started_at: stuck.waiting_since }
    _ = run.poll_once([backup(1), retry])
  }

  waiters = if has_new_sessions { 100_000 } else { 1 }
  expect run.poll_once([]).map(notice => notice.harm)
    == [Harm { waiters, delay: 50_000s, held_up: 100_000 }]
}
