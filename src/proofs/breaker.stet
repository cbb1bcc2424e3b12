// What holds between the steps of `observe`.
part of breaker

spec fn is_index_of(
  blocking: Map<SessionId, Blocker>,
  found: [Blocker],
  snapshot: Snapshot,
) -> Bool {
  (every id, blocker in blocking { found.has(blocker) and blocker.session.id == id })
    and every blocker in found {
      blocking.get(blocker.session.id) is some(indexed)
        and if snapshot.lists_each_once() { indexed == blocker }
    }
}

// A blocker's case is kept just if its jam goes on.
spec fn Breaker.keeps_ongoing_cases(
  self,
  kept: Breaker,
  blocking: Map<SessionId, Blocker>,
  now: MonotonicTime,
) -> Bool {
  every id, blocker in blocking {
    if @ongoing_case(blocker) is some(earlier) {
      due_at = @next_due_at(earlier, not blocker.is_at_front, now)
      kept.cases.get(id) is some(case)
        and identical(case, Case { ..earlier, is_quiet: false, due_at })
    } else {
      not kept.cases.has(id)
    }
  }
}

// Any other is kept just if it's quiet.
spec fn Breaker.keeps_quiet_cases(
  self,
  kept: Breaker,
  blocking: Map<SessionId, Blocker>,
  quiet: Set<SessionId>,
  now: MonotonicTime,
) -> Bool {
  every id: SessionId {
    blocking.has(id)
      or if quiet.has(id) and @cases.get(id) is some(earlier) {
        due_at = @next_due_at(earlier, false, now)
        kept.cases.get(id) is some(case)
          and identical(case, Case { ..earlier, is_quiet: true, due_at })
      } else {
        not kept.cases.has(id)
      }
  }
}

// Whether a case of this blocker would meet the claims on `Breaker`, and isn't marked as quiet.
spec fn Breaker.may_follow(self, id: SessionId, blocker: Blocker) -> Bool {
  blocker.session.id == id
    and not (blocker.standing() is :eligible and @policy.protected.covers(blocker.session))
    and if @cases.get(id) is some(case) {
      not case.is_quiet and (blocker.is_at_front or case.has_been_root or case.is_reported())
    }
}

// Whether `updated` is what `update_cases` makes of a session's case, given any sighting of it.
spec fn Breaker.updates_to(
  self,
  updated: Case?,
  id: SessionId,
  seen: Blocker?,
  chains: Chains,
  now: MonotonicTime,
) -> Bool {
  kept = @cases.get(id)
  if seen is some(blocker) and (blocker.is_at_front or kept is not none) {
    updated is some(case)
      and case.blocker == blocker
      and case.continues(kept, chains, @policy, now)
      and case.due_at == (kept?.due_at else (now + @policy.patience))
  } else {
    identical(updated, kept)
  }
}

// Whether each notice is true of the updated cases, and each new report has a notice.
spec fn Breaker.reports_changes(
  self,
  notices: [Notice],
  updated: Map<SessionId, Case>,
  blocking: Map<SessionId, Blocker>,
  now: MonotonicTime,
) -> Bool {
  (every notice in notices {
    id = notice.blocker.session.id
    blocking.get(id) == notice.blocker
      and (notice.event is not :jam or notice.blocker.is_at_front)
      and updated.get(id) is some(case)
      and case.due_at <= now
      and case.stage.report() == notice.report
      and (notice.event is :jam) == (@report_of(id) is none)
  })
    and every id, case in updated {
      case.stage.report() == @report_of(id)
        or any notice in notices { notice.event is :jam and notice.blocker == case.blocker }
    }
}

// Whether `case` is what the next snapshot makes of its blocker.
spec fn Breaker.leads_to(self, case: Case, chains: Chains, now: MonotonicTime) -> Bool {
  case.continues(@ongoing_case(case.blocker), chains, @policy, now)
    and if @ongoing_case(case.blocker) is some(earlier) {
      case.due_at == @next_due_at(earlier, not case.blocker.is_at_front, now)
    } else {
      case.blocker.is_at_front and case.due_at == now + @policy.patience
    }
}

spec fn Breaker.leads_to_all(
  self,
  cases: Map<SessionId, Case>,
  blocking: Map<SessionId, Blocker>,
  chains: Chains,
  now: MonotonicTime,
) -> Bool {
  every id, case in cases {
    case.is_quiet or (blocking.get(id) == case.blocker and @leads_to(case, chains, now))
  }
}

// Whether this is, but for its deadline, what a sighting makes of an earlier case or of none.
spec fn Case.continues(
  self,
  earlier: Case?,
  chains: Chains,
  policy: Policy,
  now: MonotonicTime,
) -> Bool {
  not @is_quiet
    and @has_been_root == (@blocker.session.is_root() or earlier?.has_been_root == true)
    and @seen_at == chains.snapshot.taken_at
    and @forget_at == now + policy.forget_after
    and tallies.with_pileup(earlier?.tally, chains.snapshot, @blocker.position) is some(tally)
    and identical(@tally, tally)
    and @has_advanced_from(earlier?.stage else Stage.watched, policy, now)
}

spec fn Case.has_advanced_from(self, stage: Stage, policy: Policy, now: MonotonicTime) -> Bool {
  if stage is not :watched {
    @stage.follows_unsignaled(stage)
  } else if @blocker.is_at_front and @is_due(policy, now) {
    @stage is :reported(report)
      and report.work_start == @blocker.session.work_started_at()
      and report.query == @blocker.session.query
  } else {
    @stage is :watched
  }
}

// These rules follow from what becomes of each case, whatever code brought that about.
proof fn further_rules_follow(
  poll: Poll,
  end: Breaker,
  found: List<Blocker>,
  blocking: Map<SessionId, Blocker>,
  chains: Chains,
) {
  require identical(found, blockers.find(poll.snapshot, poll.start.policy.protected))
  require poll.has_no_stale_case(end, found) and poll.keeps_just_the_quiet(end, found)
  require poll.start.leads_to_all(end.cases, blocking, chains, poll.now)
  claim poll.pauses_waiting_roots(end)
  claim poll.spares_roots_behind_eligible(end, found)
  claim poll.reports_all_who_are_due(end)
  claim poll.keeps_only_ignored_cancels(end)
}

proof fn owed_signals_follow(poll: Poll, end: Breaker, found: List<Blocker>) {
  require poll.follows_every_front(end, found) and poll.reports_all_who_are_due(end)
  require poll.keeps_stage_or_starts_afresh(end) and poll.keeps_harm_or_starts_afresh(end)
  claim poll.readies_owed_signals(end, found)
}
