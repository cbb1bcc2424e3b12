// The life of one blocker: whether it has let go, and what's due to happen to it next.
part of breaker

// A case goes through these in order, until its blocker lets go.
type Stage =
  | watched
  | reported(Report)
  | canceled(Report, Cancel)
  | disconnected(Report, Cancel)
  | lingering(Report, Cancel)

fn Stage.report(self) -> Report? {
  claim (result is none) == (self is :watched)

  match self {
    :watched => none
    :reported(report) | :canceled(report, _) | :disconnected(report, _) | :lingering(report, _) =>
      report
  }
}

fn Stage.cancel(self) -> read Cancel? {
  claim (result is none) == (self is :watched | :reported(_))

  match self {
    :watched | :reported(_) => none
    :canceled(_, cancel) | :disconnected(_, cancel) | :lingering(_, cancel) => cancel
  }
}

fn Stage.next_signal(self) -> Signal? {
  match self {
    :reported(_) => :cancel
    :canceled(_, _) => :disconnect
    :watched | :disconnected(_, _) | :lingering(_, _) => none
  }
}

// One spell of blocking by one session, from when it's at the front of its chain.
data Case {
  blocker: Blocker,  // as it was in the latest snapshot that showed it blocking
  seen_at: Moment,
  is_quiet: Bool = false,       // It blocks nobody now, but is still in that transaction.
  has_been_root: Bool = false,  // A poll has shown it blocking, and waiting for nobody.
  forget_at: MonotonicTime,
  tally: Tally,
  stage: Stage = :watched,
  due_at: MonotonicTime,  // when it may go on to the next stage
}

fn Case.is_reported(self) -> Bool { @stage is not :watched }

fn Case.is_due(self, policy: Policy, now: MonotonicTime) -> Bool {
  now >= @due_at and @tally.harm.delay >= policy.min_delay
}

fn Case.notice(self, event: Event, take report: Report) -> Notice {
  Notice { event, blocker: @blocker, harm: @tally.harm, report }
}

fn Case.holds_on(self, blocking: Map<SessionId, Blocker>, quiet: Set<SessionId>) -> Bool {
  id = @blocker.session.id
  if blocking.get(id) is some(blocker) { @is_continued_by(blocker) } else { quiet.has(id) }
}

// Whether this later sighting of the same session shows that it never let go. A pooled connection
// may have gone on to another request's work, which deserves a fresh start.
fn Case.is_continued_by(self, later: Blocker) -> Bool {
  // One that's back in line will need a chance to finish when it reaches the front again. A
  // root gets that from the pause in its patience.
  if not @is_reported() and not @has_been_root and not later.is_at_front { return false }

  if @is_quiet { return @keeps_locks(later.session) }

  // An advisory lock can outlast a transaction, so a wait that has lasted is evidence too.
  if later.oldest_wait is some(since) and since < @seen_at { return true }

  // With track_activities off, all transactions look alike, which is no ground for a disconnect.
  if @stage is :canceled(_, _) and later.session.work_started_at() is none { return false }

  later.session.has_same_work(@blocker.session)
}

// Whether the session is taken to have its locks still, when there's no waiter to show that.
fn Case.keeps_locks(self, later: Session) -> Bool {
  later.transaction is not none
    and later.transaction == @blocker.session.transaction
    and not (@stage.cancel() is some(cancel) and cancel.has_moved_on(later))
}

// An unreported root that's back in line, with nobody behind it, will need a chance to finish once
// it's had its turn. But one that had taken a protected root's place may still be in that place.
fn Case.waits_its_turn(self, later: Session, chains: Chains, protected: Protected) -> Bool {
  if @is_reported() or not @has_been_root or later.is_root() { return false }

  stood_in = @blocker.is_at_front and not @blocker.session.is_root()
  not (stood_in and fronts.could_be_front(later, chains, protected))
}

// Takes in a poll that shows it blocking.
fn Case.add_sighting(edit self, blocker: Blocker, chains: Chains, forget_at: MonotonicTime) {
  @blocker = blocker
  if blocker.session.is_root() { @has_been_root = true }
  @seen_at = chains.snapshot.taken_at
  @forget_at = forget_at
  @tally.add_pileup(chains, blocker.position)
}

// Takes the next step if it's due and needs no signal: a jam is reported, or is given up on.
fn Case.advance(edit self, policy: Policy, now: MonotonicTime) -> Notice? {
  claim identical(self, Case { ..old self, stage: @stage })
  claim @has_advanced_from(old @stage, policy, now)
  claim if result is some(notice) {
    notice.blocker == @blocker
      and @stage.report() == notice.report
      and @due_at <= now
      and (notice.event is :jam) == (old @stage is :watched)
      and (notice.event is not :jam or @blocker.is_at_front)
  } else {
    @stage == old @stage
  }

  match @stage {
    :watched if @blocker.is_at_front and @is_due(policy, now) => {
      session = @blocker.session
      report = Report { query: session.query, work_start: session.work_started_at() }
      @stage = :reported(report)
      @notice(:jam, report)
    }
    :disconnected(report, cancel) if now >= @due_at => {
      notice = @notice(:lingering, report)
      @stage = :lingering(report, cancel)
      notice
    }
    else => none
  }
}

fn Case.next_signal(self, policy: Policy, now: MonotonicTime) -> Signal? {
  if @is_quiet or @blocker.standing() is not :eligible or not @is_due(policy, now) { return none }
  @stage.next_signal()
}

// Takes the step that follows a confirmed signal.
fn Case.escalate(edit self, order: Order) -> Notice {
  require @stage.next_signal() == order.signal

  match copy @stage {
    :reported(report) => {
      @stage = :canceled(report, order.as_cancel())
      @notice(:canceled, report)
    }
    :canceled(report, cancel) => {
      @stage = :disconnected(report, cancel)
      @notice(:disconnected, report)
    }
    else => never
  }
}
