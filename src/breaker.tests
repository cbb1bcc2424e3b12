import random
import system { FakeDisk }
import tasks
import ./chains { Harm }
import ./journal
import ./samples { backup, holder, importer, moment, snapshot, transaction_at, untracked, waiter }
import ./sessions { Session, TransactionId }

const policy = Policy {
  protected: Protected { applications: ["importer"] },
  min_delay: 30s,
  patience: 2s,
  grace: 3s,
  retry_after: 2s,
  forget_after: 10s,
}

const default_times = Policy { ..policy, patience: 5s, grace: 5s, forget_after: 5m }

// Polls once a second, and notes what happens as "SECOND EVENT SESSION".
type Run { breaker: Breaker, start: MonotonicTime, second: Int = 0 }

fn Run.new(times: Policy = policy) -> Run {
  Run { breaker: Breaker.new(times), start: Clock.monotonic() }
}

fn Run.poll(edit self, times: Int, sessions: [Session], lost_for: Int? = none) -> List<Text> {
  var happened = List<Text>()
  for _ in 0..times {
    second = @second
    for notice in @poll_once(sessions, number => lost_for == number) {
      happened.push("{second} {notice.event.name} {notice.blocker.session.id.number}")
    }
  }

  happened
}

fn never_lost(_number: Int) -> Bool { false }

fn Run.poll_once(
  edit self,
  sessions: [Session],
  is_lost_for: fn(Int) -> Bool = never_lost,
) -> List<Notice> {
  now = @start + 1s * @second
  var notices = @breaker.observe(snapshot(sessions, 1s * @second), now)
  if @breaker.next_order(now) is some(order) {
    if is_lost_for(order.blocker.session.id.number) {
      @breaker.record_unsent(order, now)
    } else {
      notices.push(@breaker.record_sent(order, now))
    }
  }

  @second += 1
  notices
}

const jam: List<Session> = [holder(1), waiter(2, [1])]

// A run in which session 1 was canceled at second 2, and is due a disconnect at the next poll.
fn run_after_cancel() -> Run {
  var run = Run.new()
  expect run.poll(5, jam) == ["2 jam 1", "2 canceled 1"]
  run
}

// Another session that has taken number 1.
const newcomer = Session { ..holder(1), id: SessionId { number: 1, started_at: moment(4.5s) } }

const between_transactions = Session { ..holder(1), transaction: none }

test "a blocker that lets go isn't disconnected" {
  var run = run_after_cancel()
  expect run.poll(20, [between_transactions]) == ["5 let_go 1"]
}

test "a blocker that holds on after its cancel is disconnected, just once" {
  var run = run_after_cancel()
  expect run.poll(20, jam) == ["5 disconnected 1", "8 lingering 1"]
  expect run.poll(1, []) == ["25 let_go 1"]
}

test "a newcomer with the same number starts afresh" {
  var run = run_after_cancel()
  expect run.poll(4, [newcomer, waiter(2, [1])]) == ["5 let_go 1", "7 jam 1", "7 canceled 1"]
}

const next_transaction = Session { ..holder(1), transaction: transaction_at(moment(4.5s)) }

const next_in_batch = Session { ..holder(1), transaction: transaction_at(moment(-10m), 2) }

test "the same connection's next transaction starts afresh" {
  var run = run_after_cancel()
  crowd = List.filled_by(20, at => waiter(at + 2, [1], -4.6s))
  next = each(next_transaction, next_in_batch)
  expect run.poll(4, [next] + crowd) == ["5 let_go 1", "7 jam 1", "7 canceled 1"]
}

test "a new transaction is no excuse if the same waiter is still stuck" {
  var run = run_after_cancel()
  expect run.poll(1, [next_transaction, waiter(2, [1])]) == ["5 disconnected 1"]
}

test "new waiters give a blocker no fresh start in the same transaction" {
  var run = run_after_cancel()
  crowd = List.filled_by(100, at => waiter(at + 3, [1], -4.6s))
  expect run.poll(1, [holder(1)] + crowd) == ["5 disconnected 1"]
}

test "if Postgres doesn't track transactions, only a lasting wait shows that a blocker held on" {
  blocker = untracked(holder(1))
  (waited, expected) = each((1m, "5 disconnected 1"), (-4.6s, "5 let_go 1"))

  var run = Run.new()
  expect run.poll(5, [blocker, waiter(2, [1])]) == ["2 jam 1", "2 canceled 1"]
  expect run.poll(1, [blocker] + List.filled_by(100, at => waiter(at + 2, [1], waited)))
    == [expected]
}

test "a blocker isn't disconnected once it's protected or waiting itself" {
  var run = run_after_cancel()
  sessions: List<Session> = each(
    [Session { ..holder(1), application: "importer" }, waiter(2, [1])],
    [waiter(1, [9]), waiter(2, [1])],
  )
  expect run.poll(20, sessions) == []
}

test "a blocker is disconnected even if its old waiters have given up, and one has just come" {
  var run = run_after_cancel()
  expect run.poll(1, [holder(1), waiter(3, [1], -4.9s)]) == ["5 disconnected 1"]
}

// Eight workers whose queries began at this second, one directly behind the root and the rest in
// line behind that one.
fn workers(second: Int) -> List<Session> {
  List.filled_by(8, at => Session {
    ..waiter(at + 2, [if at == 0 { 1 } else { 2 }], -1s * second),
    query_started_at: moment(1s * second),
  })
}

test "waits that give up after two seconds add up to a jam, even behind a protected blocker" {
  (blocker, events): (Session, List<Event>) =
    each((holder(1), [:jam, :canceled]), (backup(1), [:jam]))
  var run = Run.new()
  for second in 0..7 {
    expect run.poll(1, [blocker] + workers(second - second % 2)) == []
  }

  notices = run.poll_once([blocker] + workers(6))
  expect notices.map(notice => notice.event) == events
  expect notices.all(notice => notice.harm == Harm { waiters: 8, delay: 32s, held_up: 32 })
}

test "a fresh start leaves the earlier harm behind" {
  var run = run_after_cancel()
  expect run.poll(31, [each(newcomer, next_transaction, next_in_batch), waiter(3, [1], -5s)])
    == ["5 let_go 1", "35 jam 1", "35 canceled 1"]
}

test "a blocker that reaches the front without having been a root has only its present waiters" {
  var run = Run.new()
  expect run.poll(each(0, 1), [backup(9), waiter(1, [9]), waiter(2, [1])]) == []
  expect run.poll(1, [waiter(1, [9]), waiter(2, [1])]) == []
  expect run.poll(20, [holder(1), waiter(3, [1], 0s)]) == []
}

test "a snapshot that was asked for during the grace period can't lead to a disconnect" {
  var run = run_after_cancel()
  _ = run.breaker.observe(snapshot(jam, 4.5s), run.start + 9s)
  expect run.breaker.next_order(run.start + 4.5s) is none
}

test "nothing happens until the total delay reaches the limit" {
  var run = Run.new()
  expect run.poll(16, [holder(1), waiter(2, [1], 0s), waiter(3, [2], 0s)])
    == ["15 jam 1", "15 canceled 1"]
}

test "the next in line gets its own chance to finish" {
  var run = Run.new()
  expect run.poll(3, jam + [waiter(3, [2])]) == ["2 jam 1", "2 canceled 1"]
  expect run.poll(3, [holder(2), waiter(3, [2])]) == ["3 let_go 1", "5 jam 2", "5 canceled 2"]
}

test "a jam that's been reported gets no new patience by waiting for somebody in between" {
  var run = run_after_cancel()
  expect run.poll(2, [waiter(1, [9]), waiter(2, [1])]) == []
  expect run.poll(1, jam) == ["7 disconnected 1"]
}

test "a protected blocker is reported once, and never signaled" {
  var run = Run.new()
  expect run.poll(60, [backup(1), waiter(2, [1])]) == ["2 jam 1"]
  expect run.poll(5, []) == ["60 let_go 1"]
}

test "protected sessions that are only stuck in a jam aren't blamed for it" {
  line = [waiter(2, [1]), waiter(3, [1, 2]), waiter(4, [1, 2, 3])].map(importer)
  (root, expected): (Session, List<Text>) =
    each((holder(1), ["2 jam 1", "2 canceled 1"]), (importer(holder(1)), ["2 jam 1"]))
  var run = Run.new()
  expect run.poll(4, [root] + line) == expected
}

test "a protected session is reported once it has been at the front for the whole patience" {
  var run = Run.new()
  expect run.poll(3, [holder(1), importer(waiter(2, [1])), waiter(3, [2])])
    == ["2 jam 1", "2 canceled 1"]
  expect run.poll(3, [importer(holder(2)), waiter(3, [2])]) == ["3 let_go 1", "5 jam 2"]
}

test "a protected migration that waits for the backup and holds up readers is reported" {
  var run = Run.new()
  expect run.poll(9, [backup(1), importer(waiter(2, [1])), waiter(3, [2])])
    == ["2 jam 1", "2 jam 2"]
}

test "a migration deep behind the backup gets the whole patience once nobody ahead is eligible" {
  line = [backup(1), waiter(2, [1]), waiter(3, [1, 2]), waiter(4, [3])]
  var run = Run.new()
  expect run.poll(9, line + [waiter(5, [2])], lost_for: 2) == ["2 jam 1", "2 jam 2"]
  expect run.poll(3, line) == ["11 jam 3", "11 canceled 3"]
}

// Session 1 blocks nobody, but is still in its transaction.
const lull: List<Session> = [holder(1)]

fn new_waiter(run: Run) -> Session { waiter(3, [1], -1s * run.second) }

test "a quiet blocker is left alone while its grace runs on, and disconnected when it blocks" {
  var run = run_after_cancel()
  expect run.poll(5, lull) == []
  expect run.poll(1, [holder(1), new_waiter(run)]) == ["10 disconnected 1"]

  // Nor is it said to need a person while it's quiet.
  expect run.poll(5, lull) == []
  expect run.poll(1, jam) == ["16 lingering 1"]
}

test "a quiet blocker keeps its harm and uses up its patience, but isn't reported until it blocks" {
  var run = Run.new()
  expect run.poll(1, jam) == [] and run.poll(5, lull) == []
  expect run.poll(1, [holder(1), new_waiter(run)]) == ["6 jam 1", "6 canceled 1"]
}

test "a blocker that was only in line is never quiet" {
  var run = Run.new()
  expect run.poll(1, [waiter(1, [9]), waiter(2, [1])]) == [] and run.poll(5, lull) == []
  expect run.poll(3, jam) == ["8 jam 1", "8 canceled 1"]
}

// Session 1 blocks nobody, and is waiting its turn in the same transaction.
const own_turn: List<Session> = [waiter(1, [9])]

test "an unreported root that waits its turn gets the whole patience again" {
  var run = Run.new()
  expect run.poll(1, jam) == [] and run.poll(each(0, 2), lull) == []
  expect run.poll(each(1, 3), own_turn) == [] and run.poll(each(0, 2), lull) == []
  expect run.poll(2, jam) == []

  due = run.second
  expect run.poll(1, jam) == ["{due} jam 1", "{due} canceled 1"]
}

test "an unreported root that has waited its turn has only its present waiters" {
  var run = Run.new()
  expect run.poll(1, jam) == [] and run.poll(1, own_turn) == []
  expect run.poll(31, [holder(1), new_waiter(run)]) == ["32 jam 1", "32 canceled 1"]
}

test "a reported blocker keeps its harm, stage and deadline while it waits its turn" {
  var run = run_after_cancel()
  expect run.poll(3, own_turn) == []
  expect run.poll(1, [holder(1), new_waiter(run)]) == ["8 disconnected 1"]
}

test "a blocker keeps its harm and deadline while it's quiet in a protected root's place" {
  queued = [backup(9), waiter(1, [9])]
  var run = Run.new()
  expect run.poll(1, [backup(9), waiter(8, [9]), each(holder(1), queued[1]), waiter(2, [1])]) == []
  expect run.poll(1, queued + [waiter(2, [1])]) == [] and run.poll(3, queued) == ["2 jam 9"]
  expect run.poll(1, queued + [new_waiter(run)]) == ["5 jam 1", "5 canceled 1"]
}

test "a quiet root keeps its harm and deadline if it next blocks in a protected root's place" {
  var run = Run.new()
  expect run.poll(1, jam) == [] and run.poll(2, lull) == []
  expect run.poll(1, [backup(9), waiter(1, [9]), new_waiter(run)]) == ["3 jam 1", "3 canceled 1"]
}

// Session 1 is waiting, with session 2 still behind it.
const stuck_too: List<Session> = [waiter(1, [9]), waiter(2, [1])]

test "a root that often waits briefly is reported, canceled and disconnected" {
  var run = Run.new(default_times), happened = List<Text>()
  for _ in 0..5 { happened += run.poll(3, jam) + run.poll(1, stuck_too) }
  expect happened == ["9 jam 1", "9 canceled 1", "14 disconnected 1", "19 lingering 1"]
}

test "a waiting root's patience is paused from its last poll at the front to the next" {
  var run = Run.new()
  expect run.poll(1, jam) == [] and run.poll(1, each(jam, lull, stuck_too + [backup(9)])) == []
  expect run.poll(20, stuck_too) == [] and run.poll(1, each(jam, lull)) == []
  expect run.poll(1, jam) == ["23 jam 1", "23 canceled 1"]
}

test "a waiting root's harm adds up, but it's only reported at the front" {
  var run = Run.new()
  expect run.poll(5, [holder(1), waiter(2, [1], 0s)]) == []
  expect run.poll(40, [waiter(1, [9]), waiter(2, [1], 0s)]) == []
  expect run.poll(1, [holder(1), new_waiter(run)]) == ["45 jam 1", "45 canceled 1"]
}

test "a waiting root starts afresh if it's left with nobody behind it, or if it lets go" {
  has_let_go = [Session { ..next_transaction, blocked_by: [9] }, waiter(3, [1], -3s)]
  var run = Run.new()
  expect run.poll(2, jam) == [] and run.poll(1, stuck_too) == []
  expect run.poll(1, each(own_turn, own_turn + [backup(9)], copy has_let_go[..])) == []
  expect run.poll(3, jam) == ["6 jam 1", "6 canceled 1"]
}

test "a root starts afresh if it leaves a protected one's place to wait for somebody eligible" {
  var run = Run.new()
  expect run.poll(1, jam) == [] and run.poll(1, stuck_too + [backup(9)]) == []
  expect run.poll(2, [waiter(1, [8]), holder(8)]) == []
  expect run.poll(3, jam) == ["6 jam 1", "6 canceled 1"]
}

test "a quiet blocker is forgotten once no poll has shown it blocking for long enough" {
  var run = run_after_cancel()
  expect run.poll(20, lull) == ["14 let_go 1"]
  expect run.poll(3, jam) == ["27 jam 1", "27 canceled 1"]
}

test "each poll that shows a session blocking puts off forgetting it, even at the last moment" {
  var run = Run.new()
  expect run.poll(3, [backup(1), waiter(2, [1])]) == ["2 jam 1"]
  expect run.poll(9, [backup(1)]) == [] and run.poll(1, [backup(1), new_waiter(run)]) == []
  expect run.poll(20, [backup(1)]) == ["22 let_go 1"]
}

const next_query = Session { ..holder(1), query_started_at: moment(2.5s) }

test "after a lull, only the same transaction and the canceled query carry the jam on" {
  later = each(
    newcomer,
    between_transactions,
    next_transaction,
    next_in_batch,
    untracked(holder(1)),
    next_query,
  )

  var run = run_after_cancel()
  expect run.poll(1, lull) == []
  if each(true, false) {
    expect run.poll(3, [later]) == ["6 let_go 1"]
  } else {
    expect run.poll(3, [later, waiter(2, [1])]) == ["6 let_go 1", "8 jam 1", "8 canceled 1"]
  }
}

test "another query after the cancel is no excuse while it blocks, but ends the jam at a lull" {
  var run = run_after_cancel()
  expect run.poll(1, [next_query, waiter(2, [1])]) == ["5 disconnected 1"]
  expect run.poll(1, [next_query]) == ["6 let_go 1"]
}

test "a query that began before the cancel doesn't end the jam at a lull" {
  var run = Run.new()
  expect run.poll(2, jam) == [] and run.poll(2, [next_query]) == []
  expect run.poll(1, [next_query, waiter(2, [1])]) == ["4 jam 1", "4 canceled 1"]
  expect run.poll(3, [next_query]) == []
  expect run.poll(1, [next_query, waiter(2, [1])]) == ["8 disconnected 1"]
}

test "a lock that's held outside a transaction is forgotten at a poll without waiters" {
  var run = Run.new()
  expect run.poll(3, [between_transactions, waiter(2, [1])]) == ["2 jam 1", "2 canceled 1"]
  expect run.poll(1, [between_transactions]) == ["3 let_go 1"]
}

test "a query that was its own transaction lets go when it ends, though their starts match" {
  ended = Session { ..between_transactions, query_started_at: holder(1).transaction?.started_at }
  running = Session { ..holder(1), query_started_at: holder(1).transaction?.started_at }
  var run = Run.new()
  expect run.poll(3, [running, waiter(2, [1])]) == ["2 jam 1", "2 canceled 1"]
  expect run.poll(1, [ended]) == ["3 let_go 1"]
}

// Session 1 begins a new query before each poll. Five visitors wait for two seconds of every four.
fn Run.poll_busy_job(edit self, times: Int, job: Session) -> List<Text> {
  var happened = List<Text>()
  for _ in 0..times {
    since = 1s * (@second - @second % 4) - 0.5s
    visitors =
      List.filled_by(if @second % 4 < 2 { 5 } else { 0 }, at => waiter(at + 2, [1], -since))
    happened += @poll(1, [Session { ..job, query_started_at: moment(1s * @second) }] + visitors)
  }

  happened
}

test "a job that runs short queries in one transaction is disconnected after a second cancel" {
  var run = Run.new(default_times)
  expect run.poll_busy_job(40, holder(1)) == [
    "13 jam 1", "13 canceled 1", "14 let_go 1", "29 jam 1", "29 canceled 1", "36 disconnected 1",
  ]
}

test "another transaction or a newcomer gets two cancels of its own" {
  var run = Run.new(default_times)
  expect run.poll_busy_job(16, holder(1)) == ["13 jam 1", "13 canceled 1", "14 let_go 1"]
  expect run.poll_busy_job(40, each(next_transaction, next_in_batch, newcomer)) == [
    "29 jam 1", "29 canceled 1", "30 let_go 1", "45 jam 1", "45 canceled 1", "52 disconnected 1",
  ]
}

test "a first cancel carries over no harm or patience, and the next signal is a cancel too" {
  var run = run_after_cancel()
  expect run.poll(1, [next_query]) == ["5 let_go 1"]
  (stuck, due) = each((waiter(2, [1]), 8), (new_waiter(run), 36))
  expect run.poll(due - 5, [next_query, stuck]) == ["{due} jam 1", "{due} canceled 1"]
}

test "a first cancel is forgotten once no poll has shown its session blocking, at the front or not" {
  var run = run_after_cancel()
  expect run.poll(9, [next_query]) == ["5 let_go 1"]

  (between, is_remembered): (List<Session>, Bool) =
    each((lull, false), ([waiter(1, [9]), waiter(2, [1])], true))
  expect run.poll(1, between) == []
  expect run.poll(3, jam) == ["17 jam 1", "17 canceled 1"]
  expect run.poll(1, [next_query]) == if is_remembered { [] } else { ["18 let_go 1"] }
}

test "after a second cancel, a blocker still lets go by ending its transaction or staying quiet" {
  var run = run_after_cancel()
  expect run.poll(1, [next_query]) == ["5 let_go 1"]
  expect run.poll(3, jam) == ["8 jam 1", "8 canceled 1"]

  (later, second) = each((between_transactions, 9), (next_transaction, 9), (next_query, 18))
  expect run.poll(20, [later]) == ["{second} let_go 1"]
}

test "a jam that goes on into another transaction doesn't take the two cancels with it" {
  var run = run_after_cancel()
  expect run.poll(1, [next_query]) == ["5 let_go 1"]
  expect run.poll(3, jam) == ["8 jam 1", "8 canceled 1"]
  expect run.poll(1, [next_transaction, waiter(2, [1])]) == []
  expect run.poll(1, [Session { ..next_transaction, query_started_at: moment(9s) }])
    == ["10 let_go 1"]
}

test "a cancel that wasn't confirmed isn't a first one" {
  var run = Run.new()
  expect run.poll(3, jam, lost_for: 1) == ["2 jam 1"] and run.poll(2, jam) == ["4 canceled 1"]
  expect run.poll(1, [next_query]) == ["5 let_go 1"]
}

const two_jams: List<Session> = jam + [holder(3), waiter(4, [3], 2m)]

test "separate jams are worked on together, with the worst first" {
  var run = Run.new()
  expect run.poll(7, two_jams) == [
    "2 jam 3", "2 jam 1", "2 canceled 3", "3 canceled 1", "5 disconnected 3", "6 disconnected 1",
  ]
}

test "a huge jam goes first, even if it's listed behind many small ones" {
  small = List.filled_by(200, at => holder(at + 1000))
    + List.filled_by(200, at => waiter(at + 2000, [at + 1000]))
  huge = [holder(1)] + List.filled_by(500, at => waiter(at + 2, [1]))
  var run = Run.new()
  expect run.poll(3, small + huge).last() == "2 canceled 1"
}

test "blockers are ranked by all that they've held up, and not just by who is waiting now" {
  var run = Run.new()
  expect run.poll(2, two_jams + [waiter(5, [1], 5m)]) == []
  expect run.poll(1, two_jams).last() == "2 canceled 1"
}

test "blockers are ranked up to the latest poll, and then by their waiters" {
  var run = Run.new()
  expect run.poll(2, two_jams) == []
  expect run.poll(1, two_jams + [waiter(5, [1], 58s)]) == ["2 jam 1", "2 jam 3", "2 canceled 1"]
}

test "a cancel that isn't confirmed is tried again, and doesn't hold up other jams" {
  var run = Run.new()
  expect run.poll(6, two_jams, lost_for: 3) == ["2 jam 3", "2 jam 1", "3 canceled 1"]
  expect run.poll(1, two_jams) == ["6 canceled 3"]
}

test "a signal is put down to the query that was reported" {
  var run = run_after_cancel()
  now = run.start + 5s
  _ = run.breaker.observe(
    snapshot([Session { ..holder(1), query: Query("b") }, waiter(2, [1])], 5s),
    now,
  )
  order = run.breaker.next_order(now) else panic("it's due")
  expect run.breaker.record_sent(order, now).report.query == holder(1).query
}

test "a jam's end is reported with all its harm, even if most waiters have given up by then" {
  var run = Run.new()
  one_stuck = [backup(1), waiter(2, [1])]
  expect run.poll(3, one_stuck) == ["2 jam 1"]
  expect run.poll(1, one_stuck + List.filled_by(9, at => waiter(at + 3, [1]))) == []
  expect run.poll(2, one_stuck) == []

  ended = run.poll_once([])
  expect ended.map(notice => (notice.event, notice.harm))
    == [(:let_go, Harm { waiters: 10, delay: 632s, held_up: 10 })]
}

type Number = Int where 1 <= it <= 4

// What can happen on the site. A signal frees nothing here, until a later step says so.
type Step =
  | waits(Number, Number)
  | releases(Number)
  | begins_transaction(Number)
  | is_replaced(Number)
  | becomes_importer(Number)
  | polls(Number, is_lost: Bool)

type Site {
  run: Run,
  sessions: List<Session>,
  reported: Map<SessionId, Event> = Map(),  // the last thing that was reported of each open jam
  delays: Map<SessionId, List<Duration>> = Map(),  // its delay at each poll since it was reported
}

fn Site.take_step(edit self, step: Step) {
  now = moment(1s * @run.second - 500ms)
  match step {
    :waits(waiting, blocker) => {
      @sessions[waiting - 1].blocked_by = [blocker]
      @sessions[waiting - 1].waiting_since = now
    }
    :releases(number) => {
      for edit session in @sessions { session.blocked_by.retain(blocker => blocker != number) }
    }
    :begins_transaction(number) => @sessions[number - 1].transaction = transaction_at(now)
    :is_replaced(number) => {
      @sessions[number - 1] = Session {
        ..holder(number),
        id: SessionId { number, started_at: now },
      }
    }
    :becomes_importer(number) => @sessions[number - 1].application = "importer"
    :polls(times, is_lost) => for _ in 0..times * 2 { @poll(is_lost) }
  }
}

fn Site.poll(edit self, is_lost: Bool) {
  found = blockers.find(snapshot(@sessions, 1s * @run.second), policy.protected)
  for notice in @run.poll_once(@sessions, _ => is_lost) {
    id = notice.blocker.session.id
    expected_before: List<Event?> = match notice.event {
      :jam => [none]
      :canceled => [Event.jam]
      :disconnected => [Event.canceled]
      :lingering => [Event.disconnected]
      :let_go => [Event.jam, Event.canceled, Event.disconnected, Event.lingering]
    }

    expect expected_before.has(@reported.swap_remove(id))
    if notice.event is not :let_go { @reported[id] = notice.event }
    if notice.event is :let_go {
      expect @delays.swap_remove(id)?.max() is some(peak) and notice.harm.delay >= peak
    }

    if notice.event is :canceled | :disconnected {
      expect @sessions[id.number - 1].id == id and @sessions[id.number - 1].application == "web"
      expect @sessions.any(other => other.id != id and other.blocked_by.has(id.number))
    }
  }

  for blocker in found {
    id = blocker.session.id
    if @reported.has(id) { @delays.get_or_insert(id, []).push(blocker.harm.delay) }
  }
}

test "any jam is reported once, escalates in order and ends with at least its peak" (
  steps: List<Step>,
) {
  var site = Site { run: Run.new(), sessions: two_jams }
  for step in steps { site.take_step(step) }

  // However it got here, a blocker that stays put is disconnected in the end.
  site.sessions = [site.sessions[0]] + [waiter(2, [1])]
  site.sessions[0].blocked_by = []
  for _ in 0..8 { site.poll(is_lost: false) }
  if site.sessions[0].application == "web" {
    expect site.reported.get(site.sessions[0].id) is some(:disconnected | :lingering)
  }

  site.sessions = []
  site.poll(is_lost: false)
  expect site.reported.is_empty()
}

// The rules in NOTES.md, written slowly and plainly. Times are in seconds.
data ModelJam {
  blocker: Blocker,
  blocked_at: Int,
  was_quiet: Bool = false,
  has_been_root: Bool = false,
  behind: List<(Session, Int)> = [],  // each session that a poll showed behind it, and when
  due_at: Int,
  events: List<Event> = [],
  canceled_as: Session? = none,
  was_second_cancel: Bool = false,
}

fn ModelJam.harm(self) -> Harm {
  var seconds = Set<(SessionId, Int)>(), queries = Set<(SessionId, Moment?)>()
  for (session, seen_at) in @behind {
    since = session.waiting_since else panic("every wait here has a start")
    for second in (since - moment(0s)).seconds()..seen_at { seconds.add((session.id, second)) }
    queries.add((session.id, session.query_started_at else session.waiting_since))
  }

  waiters = Set.of(@behind.map(((session, _)) => session.id)).size
  Harm { waiters, delay: 1s * seconds.size, held_up: queries.size }
}

fn ModelJam.lets_go(self, sessions: [Session], found: [Blocker], now: Int) -> Bool {
  was = @blocker.session
  session = sessions.first_where(other => other.id == was.id) else return true
  if not @blocker.is_at_front and @events.is_empty() and not @has_been_root { return true }

  if not @was_quiet and found.any(blocker => blocker.session.id == was.id) {
    has_lasting_wait = sessions.any(other => {
      other.blocked_by.has(was.id.number)
        and other.waiting_since is some(since)
        and since < moment(1s * @blocked_at)
    })

    is_unknown = session.work_started_at() is none and @events.last() == Event.canceled
    is_another = Set.of([was, session].filter_map(one => one.transaction)).size == 2
    return not has_lasting_wait
      and (is_unknown or is_another or session.work_started_at() != was.work_started_at())
  }

  blocks_nobody = found.all(blocker => blocker.session.id != was.id)
  with_reader = snapshot(sessions + [waiter(99, [was.id.number])])
  keeps_place = not was.is_root()
    and @blocker.is_at_front
    and blockers.find(with_reader, policy.protected)
      .any(blocker => blocker.session == session and blocker.is_at_front)
  waits_its_turn = @has_been_root and not session.is_root() and not keeps_place
  session.transaction is none
    or session.transaction != was.transaction
    or (blocks_nobody and now - @blocked_at >= 10)
    or (blocks_nobody and @events.is_empty() and waits_its_turn)
    or (@canceled_as is some(canceled)
      and canceled.query_started_at != session.query_started_at
      and not (@was_second_cancel and canceled.transaction == session.transaction))
}

fn sessions_behind(blocker: Session, sessions: [Session]) -> List<Session> {
  var ahead = Set.of([blocker.id.number])
  for _ in sessions {
    for other in sessions {
      if other.blocked_by.any(number => ahead.has(number)) { ahead.add(other.id.number) }
    }
  }

  sessions.filter(other => other.id != blocker.id and ahead.has(other.id.number))
}

data ModelCancel { session: Session, blocked_at: Int }
data Model { jams: List<ModelJam> = [], cancels: List<ModelCancel> = [] }
data Outcome { event: Event, id: SessionId, harm: Harm }

fn ModelCancel.reached(self, session: Session) -> Bool {
  session.id == @session.id
    and session.transaction is not none
    and session.transaction == @session.transaction
}

fn ModelJam.report(edit self, event: Event) -> Outcome {
  @events.push(event)
  Outcome { event, id: @blocker.session.id, harm: @harm() }
}

fn Model.observe(edit self, sessions: [Session], now: Int) -> List<Outcome> {
  found = blockers.find(snapshot(sessions, 1s * now), policy.protected)
  for edit cancel in @cancels {
    if found.any(blocker => cancel.reached(blocker.session)) { cancel.blocked_at = now }
  }

  @cancels.retain(cancel => {
    now - cancel.blocked_at < 10 and sessions.any(session => cancel.reached(session))
  })

  var outcomes = List<Outcome>()
  for edit case in @jams {
    if case.lets_go(sessions, found, now) and not case.events.is_empty() {
      outcomes.push(Outcome { event: :let_go, id: case.blocker.session.id, harm: case.harm() })
    }
  }

  @jams.retain(case => not case.lets_go(sessions, found, now))
  for blocker in found {
    if @jams.all(case => case.blocker.session.id != blocker.session.id) {
      @jams.push(ModelJam { blocker, blocked_at: now, due_at: now + 2 })
    }
  }

  for edit case in @jams {
    sighting = found.first_where(blocker => blocker.session.id == case.blocker.session.id)
    was_behind = not case.was_quiet and not case.blocker.is_at_front
    if case.events.is_empty() and (was_behind or sighting?.is_at_front == false) {
      case.due_at += 1
    }

    case.was_quiet = sighting is none
    case.blocker = sighting else continue
    if case.blocker.session.is_root() { case.has_been_root = true }
    case.blocked_at = now
    case.behind += sessions_behind(case.blocker.session, sessions).map(session => (session, now))
    if now < case.due_at or case.harm().delay < 30s { continue }

    if case.events.is_empty() and case.blocker.is_at_front { outcomes.push(case.report(:jam)) }
    if case.events.last() == Event.disconnected { outcomes.push(case.report(:lingering)) }
  }

  outcomes
}

// A tie may go either way, so this is told who was signaled.
fn Model.signal(edit self, chosen: SessionId?, now: Int) -> Outcome? {
  due = @jams.filter(case => {
    not case.was_quiet
      and case.blocker.standing() is :eligible
      and case.events.last() is some(:jam | :canceled)
      and case.due_at <= now
  })

  worst = try due.map(case => (case.harm().delay, case.harm().waiters)).max()
  expect due.any(case => {
    case.blocker.session.id == chosen and (case.harm().delay, case.harm().waiters) == worst
  })

  edit case = try @jams.first_where(case => case.blocker.session.id == chosen)
  case.due_at = now + 3
  if case.canceled_as is not none { return case.report(:disconnected) }
  case.canceled_as = case.blocker.session
  case.was_second_cancel = @cancels.any(cancel => cancel.reached(case.blocker.session))
  @cancels.push(ModelCancel { session: case.blocker.session, blocked_at: now })
  case.report(:canceled)
}

// Changes one of five sessions. The low numbers are mostly waited for, and the high ones mostly
// wait.
fn stir(edit sessions: List<Session>, second: Int, edit rng: random.Rng) {
  number = rng.below(5)
  now = moment(1s * second)
  edit session = sessions[number]
  match rng.below(25) {
    0 => session = Session { ..holder(number), id: SessionId { number, started_at: now } }
    1 => session.transaction = if rng.below(3) == 0 { none } else { transaction_at(now) }
    2 => session = if rng.below(2) == 0 { untracked(session) } else { importer(session) }
    3..=5 => session.query_started_at = now
    6..=14 => if number > 0 or rng.below(8) == 0 {
      session.blocked_by = [rng.below(if rng.below(8) == 0 { 6 } else { max(number, 1) })]
      session.waiting_since = now - 1s * rng.below(20)
    }
    15 => if session.transaction is some(earlier) {
      session.transaction = transaction_at(earlier.started_at, second)
    }
    else => (session.blocked_by, session.waiting_since) = ([], none)
  }
}

test "every notice and its harm are as a simple model has them" (seed: u64) {
  var rng = random.new(seed), run = Run.new(), model = Model {}
  var sessions = List.filled_by(5, number => holder(number))
  for now in 0..150 {
    for _ in 0..rng.below(4) { stir(edit sessions, now, edit rng) }

    notices = run.poll_once(sessions)
    actual = notices.map(notice => {
      Outcome { event: notice.event, id: notice.blocker.session.id, harm: notice.harm }
    })

    chosen = actual.first_where(outcome => outcome.event is :canceled | :disconnected)?.id

    var expected = model.observe(sessions, now)
    if model.signal(chosen, now) is some(signal) { expected.push(signal) }
    expect actual.size == expected.size and Set.of(actual) == Set.of(expected)
  }
}

// This goes only by what the polls show and the notices say, and knows nothing of being quiet.
test "whatever came before, a root that has waited its turn is spared for the whole patience" (
  seed: u64,
) {
  var rng = random.new(seed), run = Run.new()
  var sessions = List.filled_by(5, number => holder(number))
  var roots = Set<SessionId>(), reported = Set<SessionId>(), has_waited = Set<SessionId>()
  var spared_until = Map<SessionId, Int>()
  for now in 0..150 {
    for _ in 0..rng.below(4) { stir(edit sessions, now, edit rng) }

    for session in sessions {
      id = session.id
      if sessions_behind(session, sessions).is_empty() {
        if roots.has(id) and not reported.has(id) and not session.is_root() { has_waited.add(id) }
        continue
      }

      if session.is_root() { roots.add(id) } else { roots.swap_remove(id) }
      if has_waited.swap_remove(id) { spared_until[id] = now + policy.patience.seconds() }
    }

    for notice in run.poll_once(sessions) {
      id = notice.blocker.session.id
      expect not has_waited.has(id) and now >= (spared_until.get(id) else 0)
      if notice.event is :let_go { reported.swap_remove(id) } else { reported.add(id) }
    }
  }
}

test "however a root's waits fall, it's reported just when its time at the front has added up" (
  seed: u64,
) {
  var rng = random.new(seed), run = Run.new(default_times)
  var at_front = 0s, was_at_front = true
  expect run.poll(1, jam) == []
  while at_front < default_times.patience {
    (sessions, is_at_front): (List<Session>, Bool) = match rng.below(4) {
      0 => (jam, true)
      1 => (stuck_too + [backup(9)], true)
      2 => (stuck_too + [holder(9)], false)
      else => (stuck_too + [importer(waiter(9, [8])), holder(8)], false)
    }

    if was_at_front and is_at_front { at_front += 1s }
    was_at_front = is_at_front

    events = run.poll_once(sessions)
      .filter(notice => notice.blocker.session.id.number == 1)
      .map(notice => notice.event)
    expect events == if at_front < default_times.patience { [] } else { [:jam, :canceled] }
  }
}

test "a transaction that keeps blocking is disconnected, whatever queries it runs" (seed: u64) {
  var rng = random.new(seed), run = Run.new(), job = holder(1), signals = List<Event>()
  while run.second < 150 and not signals.has(:disconnected) {
    if rng.below(3) > 0 { job.query_started_at = moment(1s * run.second) }
    is_blocking = run.second % 9 == 0 or rng.below(2) == 0
    for notice in run.poll_once(if is_blocking { [job, waiter(2, [1])] } else { [job] }) {
      if notice.event is :canceled | :disconnected { signals.push(notice.event) }
    }
  }

  expect signals is [:canceled, :disconnected] | [:canceled, :canceled, :disconnected]
}

test "every entry of a jam has the work_start and the query that it was reported with" (seed: u64)
    with Fs, Disk, FileInfo, FileControl = FakeDisk.new() {
  var rng = random.new(seed), run = Run.new()
  var sessions = List.filled_by(5, number => holder(number))
  var as_reported = Map<Int, Session>(), expected = List<(Moment?, Text, Text?)>()
  is_saved = journal.keep(
    "journal",
    record => for now in 0..150 {
      for _ in 0..rng.below(4) { stir(edit sessions, now, edit rng) }
      for edit session in sessions {
        session.query = Query("lock t{now}" + if now % 3 == 0 { "" } else { " /*job:j{now}*/" })
      }

      for notice in run.poll_once(sessions) {
        number = notice.blocker.session.id.number
        if notice.event is :jam { as_reported[number] = sessions[number] }
        was = as_reported.get(number) else panic("a jam is reported first")
        work_start = was.transaction?.started_at else was.query_started_at
        expected.push((work_start, was.query.shape(), was.query.source()))
        record(notice)
      }

      _ = tasks.sleep(1s)
    },
  )

  var saved = List<(Moment?, Text, Text?)>()
  damaged = journal.each_entry("journal", entry => {
    saved.push((entry.work_start, entry.shape, entry.source))
  })

  expect is_saved and damaged == 0 and saved == expected
}

test "tags never change who is reported or signaled" (seed: u64) {
  var rng = random.new(seed), plain = Run.new(), with_tags = Run.new()
  var sessions = List.filled_by(5, number => holder(number))
  for _ in 0..150 {
    for _ in 0..rng.below(4) { stir(edit sessions, plain.second, edit rng) }

    tagged = sessions.map(session => {
      tag = ["application:importer", "job:pg_dump", "controller:a,action:b"][rng.below(3)]
      Session { ..session, query: Query("UPDATE works SET hits = {session.id.number} /*{tag}*/") }
    })

    expect with_tags.poll(1, tagged) == plain.poll(1, sessions)
  }
}

// If each poll went through the ended waits, this would take billions of steps, and time out.
test "a night-long jam with 100,000 ended waits doesn't slow the polls" {
  has_new_sessions = each(false, true)
  var run = Run.new()
  for second in 0..100_000 {
    stuck = waiter(if has_new_sessions { 2 + second } else { 2 }, [1], 0.5s - 1s * second)
    retry = Session { ..stuck, query_started_at: stuck.waiting_since }
    _ = run.poll_once([backup(1), retry])
  }

  waiters = if has_new_sessions { 100_000 } else { 1 }
  expect run.poll_once([]).map(notice => notice.harm)
    == [Harm { waiters, delay: 50_000s, held_up: 100_000 }]
}
