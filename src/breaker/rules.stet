// The terms that the claims use. Many restate a decision that the code makes. Keep them apart from
// that code, so that one slip can't change both.
part of breaker

// Whether every case that isn't quiet is of a session that this snapshot shows blocking somebody.
pub spec fn Breaker.reflects(self, snapshot: Snapshot) -> Bool {
  every _, case in @cases {
    case.is_quiet or snapshot.shows_blocking(case.blocker.session)
  }
}

// When this session may be disconnected, if that would be its next signal.
pub spec fn Breaker.disconnect_due_at(self, id: SessionId) -> MonotonicTime? {
  if @cases.get(id) is some(case) and case.stage is :canceled(_, _) { case.due_at } else { none }
}

pub spec fn Breaker.cancel_of(self, id: SessionId) -> Cancel? {
  (try @cases.get(id)).stage.cancel()
}

pub spec fn Breaker.remembers_cancel(self, id: SessionId, transaction: TransactionId) -> Bool {
  @canceled.has_reached(id, transaction)
}

// Whether it's in the same open transaction, and has begun no other query since any first cancel.
spec fn Case.is_undisturbed(self, later: Session) -> Bool {
  has_moved_on = @stage.cancel() is some(cancel)
    and later.query_started_at != cancel.query_start
    and (not cancel.is_second or later.transaction != cancel.transaction)
  @blocker.session.transaction is some(transaction)
    and later.transaction == transaction
    and not has_moved_on
}

// Whether a poll alone could lead to this stage from that one.
spec fn Stage.follows_unsignaled(self, earlier: Stage) -> Bool {
  self == earlier
    or (earlier is :watched and self is :reported(_))
    or (earlier is :disconnected(report, cancel) and self == :lingering(report, cancel))
}

spec fn Case.is_unreported_root(self) -> Bool { @stage is :watched and @has_been_root }

spec fn Case.may_be_quiet(self, later: Session, snapshot: Snapshot, protected: Protected) -> Bool {
  opaque
  keeps_protected_roots_place = @blocker.is_at_front
    and @blocker.session.blocked_by.size > 0
    and fronts.has_only_immovable_ahead(later, snapshot, protected)
  @is_undisturbed(later)
    and (later.blocked_by.size == 0 or not @is_unreported_root() or keeps_protected_roots_place)
}

spec fn Case.is_ready(self, policy: Policy, now: MonotonicTime) -> Bool {
  not @is_quiet
    and @blocker.standing() is :eligible
    and @stage is :watched | :reported(_) | :canceled(_, _)
    and @due_at <= now
    and policy.min_delay <= @tally.harm.delay
}

// A case's deadline after a snapshot that arrives at `now`. `is_behind` is whether that shows it
// blocking, but not at the front. The time between two polls is patience only if neither does.
spec fn Breaker.next_due_at(
  self,
  case: Case,
  is_behind: Bool,
  now: MonotonicTime,
) -> MonotonicTime {
  runs_on =
    case.stage is not :watched or (not is_behind and (case.is_quiet or case.blocker.is_at_front))
  if runs_on { case.due_at } else { case.due_at + (now - @observed_at) }
}

// The case of the jam that this sighting carries on, if it's the very same session and it hasn't
// let go since the previous poll.
spec fn Breaker.ongoing_case(self, later: Blocker) -> Case? {
  earlier = try @cases.get(later.session.id)
  was = earlier.blocker.session
  is_same_session =
    was.id.number == later.session.id.number and was.id.started_at == later.session.id.started_at
  is_new_transaction =
    was.transaction is some(first) and later.session.transaction is some(second) and first != second
  is_same_work = was.work_started_at() == later.session.work_started_at()
    and not is_new_transaction
    and (was.work_started_at() is not none or earlier.stage is not :canceled(_, _))
  has_lasting_wait = later.oldest_wait is some(since) and since < earlier.seen_at
  holds_on = if earlier.is_quiet {
    earlier.is_undisturbed(later.session)
  } else {
    is_same_work or has_lasting_wait
  }

  is_back_in_line =
    not later.is_at_front and earlier.stage is :watched and not earlier.has_been_root
  if is_same_session and holds_on and not is_back_in_line { earlier } else { none }
}

spec fn Breaker.report_of(self, id: SessionId) -> Report? { (try @cases.get(id)).stage.report() }

spec fn Breaker.ongoing_report(self, later: Blocker) -> Report? {
  (try @ongoing_case(later)).stage.report()
}

// All that will have been seen behind a blocker in the next snapshot. A fresh start keeps nothing.
pub spec fn Breaker.tally_for(self, blocker: Blocker, snapshot: Snapshot) -> Tally? {
  tallies.with_pileup(@ongoing_case(blocker)?.tally, snapshot, blocker.position)
}

// Whether a blocker in the next snapshot was canceled in this same jam, and hasn't let go.
pub spec fn Breaker.has_ignored_cancel(self, blocker: Blocker) -> Bool {
  @ongoing_case(blocker) is some(case) and case.stage is :canceled(_, _)
}

// Whether a blocker in the next snapshot will be due a signal, if that's asked for at `asked_at`
// and arrives at `now`.
pub spec fn Breaker.owes_signal(
  self,
  blocker: Blocker,
  snapshot: Snapshot,
  asked_at: MonotonicTime,
  now: MonotonicTime,
) -> Bool {
  @ongoing_case(blocker) is some(case)
    and @tally_for(blocker, snapshot) is some(tally)
    and Case {
      ..case,
      blocker,
      is_quiet: false,
      tally,
      due_at: @next_due_at(case, not blocker.is_at_front, now),
    }.is_ready(@policy, asked_at)
}

spec fn Breaker.changes_only(self, id: SessionId, before: Breaker) -> Bool {
  @policy == before.policy and every other: SessionId {
    other == id or identical(@cases.get(other), before.cases.get(other))
  }
}

spec fn Breaker.keeps_harm_and_reports(self, before: Breaker) -> Bool {
  every id: SessionId {
    identical(@cases.get(id)?.tally, before.cases.get(id)?.tally)
      and @report_of(id) == before.report_of(id)
  }
}
