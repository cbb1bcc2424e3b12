// Follows each blocker from one poll to the next, and decides whom to cancel or disconnect.
import ./blockers { Blocker }
import ./protection { Protected }
import ./sessions { SessionId, Snapshot }

pub data Policy {
  protected: Protected,
  min_delay: Duration,    // the total delay at which a blocker is a jam
  patience: Duration,     // how long a blocker is watched before that
  grace: Duration,        // how long it has to let go after a signal
  retry_after: Duration,  // how long others go first after a signal that wasn't confirmed
}

pub type Signal = cancel | disconnect

// `seen_at` is the time of the snapshot that the order rests on.
pub data Order { signal: Signal, blocker: Blocker, seen_at: Moment }

pub type Event =
  | jam  // A blocker has done enough harm for long enough.
  | canceled
  | disconnected
  | let_go     // The jam is over. Its harm is as it was last seen.
  | lingering  // It's still there after a disconnect, so there's nothing left to try.

// `query` is what the blocker ran when its jam was reported, though it may since have run another.
pub data Notice { event: Event, blocker: Blocker, query: Text }

type Stage = watched | canceled | disconnected | lingering

// One unbroken spell of blocking by one session.
data Case {
  blocker: Blocker,  // as it was in the latest snapshot
  seen_at: Moment,
  stage: Stage = :watched,
  due_at: MonotonicTime,  // when it may go on to the next stage
  reported_query: Text? = none,
}

pub type Breaker { pub readonly policy: Policy, cases: Map<SessionId, Case> }

pub fn Breaker.new(take policy: Policy) -> Breaker { Breaker { policy, cases: Map() } }

// Brings the cases up to date with a snapshot that arrived at `now`.
pub fn Breaker.observe(edit self, snapshot: Snapshot, now: MonotonicTime) -> List<Notice> {
  var cases = Map<SessionId, Case>(), notices = List<Notice>()
  for blocker in blockers.find(snapshot, @policy.protected) {
    id = blocker.session.id
    var case = if @cases.get(id) is some(earlier) and earlier.is_continued_by(blocker) {
      Case { ..earlier, blocker, seen_at: snapshot.taken_at }
    } else {
      Case { blocker, seen_at: snapshot.taken_at, due_at: now + @policy.patience }
    }

    if case.review(@policy, now) is some(event) { notices.push(case.notice(event)) }
    cases[id] = case
  }

  for id, earlier in @cases {
    holds_on = cases.get(id) is some(case) and earlier.is_continued_by(case.blocker)
    if earlier.is_reported() and not holds_on { notices.push(earlier.notice(:let_go)) }
  }

  @cases = cases
  notices
}

// Whether this later sighting of the same session shows that it never let go. A pooled connection
// may have gone on to another request's work, which deserves a fresh start.
fn Case.is_continued_by(self, later: Blocker) -> Bool {
  // One that has just reached the front of the line hasn't had a chance to finish yet.
  if not @is_reported() and @blocker.standing is :waiting_too { return false }

  // An advisory lock can outlast a transaction, so a wait that has lasted is evidence too.
  later.session.work_started_at == @blocker.session.work_started_at
    or (later.oldest_wait is some(since) and since < @seen_at)
}

// Returns what there is to report of this case, once.
fn Case.review(edit self, policy: Policy, now: MonotonicTime) -> Event? {
  if not @is_reported() and @blocker.standing is not :waiting_too and @is_due(policy, now) {
    @reported_query = @blocker.session.query
    return :jam
  }

  if @stage is :disconnected and now >= @due_at {
    @stage = :lingering
    return :lingering
  }

  none
}

fn Case.is_reported(self) -> Bool { @reported_query is not none }

fn Case.is_due(self, policy: Policy, now: MonotonicTime) -> Bool {
  now >= @due_at and @blocker.harm.delay >= policy.min_delay
}

fn Case.notice(self, event: Event) -> Notice {
  Notice { event, blocker: @blocker, query: @reported_query else @blocker.session.query }
}

fn Case.next_signal(self, policy: Policy, now: MonotonicTime) -> Signal? {
  if @blocker.standing is not :eligible or not @is_due(policy, now) { return none }
  match @stage {
    :watched => :cancel
    :canceled => :disconnect
    :disconnected | :lingering => none
  }
}

// Chooses the most harmful blocker that's due a signal. Pass the time when the latest snapshot was
// asked for, so that a slow reply can't pass for a look that was taken after the grace period.
pub fn Breaker.next_order(self, asked_at: MonotonicTime) -> Order? {
  orders = @cases.filter_map((_, case) => {
    signal = try case.next_signal(@policy, asked_at)
    Order { signal, blocker: case.blocker, seen_at: case.seen_at }
  })

  orders.max_by(order => (order.blocker.harm.delay, order.blocker.harm.waiters))
}

// Records that the database confirmed this order, which has to be the latest one.
pub fn Breaker.record_sent(edit self, order: Order, now: MonotonicTime) -> Notice {
  edit case = @cases.get(order.blocker.session.id) else panic("an order comes from a case")
  case.due_at = now + @policy.grace
  (stage, event): (Stage, Event) = match order.signal {
    :cancel => (:canceled, :canceled)
    :disconnect => (:disconnected, :disconnected)
  }

  case.stage = stage
  case.notice(event)
}

// Has the same signal tried again later. A cancel that may have been lost never counts as a
// warning.
pub fn Breaker.record_unsent(edit self, order: Order, now: MonotonicTime) {
  edit case = @cases.get(order.blocker.session.id) else panic("an order comes from a case")
  case.due_at = now + @policy.retry_after
}
