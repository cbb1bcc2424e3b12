// Drives a breaker for the tests in this folder, and has the sessions that they share.
import /src/breaker { Breaker, Notice, Policy }
import /src/protection { Protected }
import /src/samples { holder, moment, snapshot, transaction_at, waiter }
import /src/sessions { Session, SessionId }

pub const policy = Policy {
  protected: Protected { applications: ["importer"] },
  min_delay: 30s,
  patience: 2s,
  grace: 3s,
  retry_after: 2s,
  forget_after: 10s,
}

pub const default_times = Policy { ..policy, patience: 5s, grace: 5s, forget_after: 5m }

// Polls once a second, and notes what happens as "SECOND EVENT SESSION".
pub data Run { breaker: Breaker, start: MonotonicTime, second: Int = 0 }

pub fn Run.new(times: Policy = policy) -> Run {
  Run { breaker: Breaker.new(times), start: Clock.monotonic() }
}

pub fn Run.poll(edit self, times: Int, sessions: [Session], lost_for: Int? = none) -> List<Text> {
  var happened = List<Text>()
  for _ in 0..times {
    second = @second
    for notice in @poll_once(sessions, number => lost_for == number) {
      happened.push("{second} {notice.event.name} {notice.blocker.session.id.number}")
    }
  }

  happened
}

pub fn never_lost(_number: Int) -> Bool { false }

pub fn Run.poll_once(
  edit self,
  sessions: [Session],
  is_lost_for: fn(Int) -> Bool = never_lost,
) -> List<Notice> {
  now = @start + 1s * @second
  var notices = @breaker.observe(snapshot(sessions, 1s * @second), now)
  if @breaker.next_order(now) is some(order) {
    if is_lost_for(order.blocker.session.id.number) {
      @breaker.record_unsent(order, now)
    } else {
      notices.push(@breaker.record_sent(order, now))
    }
  }

  @second += 1
  notices
}

pub const jam: List<Session> = [holder(1), waiter(2, [1])]

// A run in which session 1 was canceled at second 2, and is due a disconnect at the next poll.
pub fn run_after_cancel() -> Run {
  var run = Run.new()
  expect run.poll(5, jam) == ["2 jam 1", "2 canceled 1"]
  run
}

// Another session that has taken number 1.
pub const newcomer = Session { ..holder(1), id: SessionId { number: 1, started_at: moment(4.5s) } }

pub const between_transactions = Session { ..holder(1), transaction: none }

pub const next_transaction = Session { ..holder(1), transaction: transaction_at(moment(4.5s)) }

pub const next_in_batch = Session { ..holder(1), transaction: transaction_at(moment(-10m), 2) }

pub const next_query = Session { ..holder(1), query_started_at: moment(2.5s) }

// Session 1 blocks nobody, but is still in its transaction.
pub const lull: List<Session> = [holder(1)]

pub fn new_waiter(run: Run) -> Session { waiter(3, [1], -1s * run.second) }

pub const two_jams: List<Session> = jam + [holder(3), waiter(4, [3], 2m)]
