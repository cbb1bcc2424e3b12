// Follows each blocker from one poll to the next, and decides whom to cancel or disconnect.
//
// This file takes in each poll. In breaker/, cases.stet has the life of one blocker, and
// orders.stet chooses the signals. The other parts only serve the claims. The tests are in
// breaker/tests/.
part breaker/cases, breaker/orders, breaker/rules, breaker/poll_rules, proofs/breaker

import ./blockers { Blocker }
import ./cancels { Cancel, CanceledTransactions }
import ./chains { Chains, Harm }
import ./fronts
import ./protection { Protected }
import ./queries { Query }
import ./sessions { Session, SessionId, Snapshot, TransactionId }
import ./tallies { Tally }

pub data Policy {
  protected: Protected,
  min_delay: Duration,     // the total delay at which a blocker is a jam
  patience: Duration,      // how long a blocker is watched before that
  grace: Duration,         // how long it has to let go after a signal
  retry_after: Duration,   // how long others go first after a signal that wasn't confirmed
  forget_after: Duration,  // how long a quiet blocker is remembered
}

pub type Event =
  | jam  // A blocker has done enough harm for long enough.
  | canceled
  | disconnected
  | let_go     // The jam is over.
  | lingering  // It's still there after a disconnect, so there's nothing left to try.

// What a blocker was doing when its jam was reported, though it may since have gone on to other
// work.
pub data Report { query: Query, work_start: Moment? }

// `harm` is what all the polls have shown.
pub data Notice { event: Event, blocker: Blocker, harm: Harm, report: Report }

pub type Breaker {
  pub readonly policy: Policy,
  cases: Map<SessionId, Case>,
  canceled: CanceledTransactions,
  observed_at: MonotonicTime = MonotonicTime.distant_past(),  // when the latest snapshot arrived
}
  // A case belongs to one session, and a protected session's is never eligible.
  claim every id, case in @cases { case.blocker.session.id == id }
  claim every _, case in @cases {
    if case.blocker.standing() is :eligible { not @policy.protected.covers(case.blocker.session) }
  }

  // One that's only stuck in somebody else's jam has no case, unless it was a root or was reported.
  claim every _, case in @cases {
    case.blocker.is_at_front or case.has_been_root or case.is_reported()
  }

pub fn Breaker.new(take policy: Policy) -> Breaker {
  claim result.policy == old policy and result.cases.is_empty()

  Breaker { policy, cases: Map(), canceled: CanceledTransactions.new() }
}

// The next snapshot has to list these sessions, even if they block nobody by then.
pub fn Breaker.followed_numbers(self) -> List<Int> {
  claim every id, _ in @cases { result.has(id.number) }

  @cases.map((id, _) => id.number) + @canceled.session_numbers()
}

// Brings the cases up to date with a snapshot that arrived at `now`.
pub fn Breaker.observe(edit self, snapshot: Snapshot, now: MonotonicTime) -> List<Notice> {
  spec found = blockers.find(snapshot, (old @policy).protected)
  spec poll = Poll { start: old self, snapshot, now }
  claim @policy == old @policy and @observed_at == now and @reflects(snapshot)

  // Who has a case.
  claim poll.follows_every_front(self, found)
  claim poll.has_no_stale_case(self, found)
  claim poll.keeps_just_the_quiet(self, found)
  claim poll.remembers_roots(self)

  // What a case carries over.
  claim poll.pauses_waiting_roots(self)
  claim poll.spares_roots_behind_eligible(self, found)
  claim poll.keeps_stage_or_starts_afresh(self)
  claim poll.keeps_harm_or_starts_afresh(self)

  // What's reported.
  claim poll.reports_nobody_quiet(self, result)
  claim poll.reports_nobody_early(self, result)
  claim poll.reports_all_who_are_due(self)
  claim poll.reports_what_was_shown(self, result)
  claim poll.keeps_reports(self, result)
  claim poll.blames_only_fronts(result)

  // What the next signal rests on.
  claim poll.keeps_only_ignored_cancels(self)
  claim poll.invents_no_cancel(self)
  claim poll.readies_owed_signals(self, found)

  blocking =
    Map.of(blockers.find(snapshot, @policy.protected), blocker => (blocker.session.id, blocker))
  chains = Chains.new(snapshot)
  quiet = @find_quiet(chains, blocking, now)
  @pause_patience(blocking, now)
  endings = @close_cases(blocking, quiet)
  @canceled.observe(snapshot, blocking, now, @policy.forget_after)
  spec kept = self
  notices = @update_cases(chains, blocking, now)

  prove is_index_of(blocking, found, snapshot)
  prove (old self).keeps_ongoing_cases(kept, blocking, now)
  prove (old self).keeps_quiet_cases(self, blocking, quiet, now)
  prove (old self).leads_to_all(@cases, blocking, chains, now)
  prove poll.reports_what_was_shown(self, notices)
  proof further_rules_follow(poll, self, found, blocking, chains)
  proof owed_signals_follow(poll, self, found)
  notices + endings
}

// Returns those who block nobody now, but are taken to have their locks still.
fn Breaker.find_quiet(
  self,
  chains: Chains,
  blocking: Map<SessionId, Blocker>,
  now: MonotonicTime,
) -> Set<SessionId> {
  claim every id: SessionId {
    result.has(id)
      == (@cases.get(id) is some(case)
        and not blocking.has(id)
        and now < case.forget_at
        and any session in chains.snapshot.sessions {
          session.id == id and case.may_be_quiet(session, chains.snapshot, @policy.protected)
        })
  }

  Set.of(chains.snapshot.sessions.filter_map(session => {
    case = try @cases.get(session.id)
    is_quiet = not blocking.has(session.id)
      and now < case.forget_at
      and case.keeps_locks(session)
      and not case.waits_its_turn(session, chains, @policy.protected)
    if is_quiet { session.id } else { none }
  }))
}

// Gives the time since the previous poll back to each unreported blocker that was stuck behind the
// front of its chain then, or is now.
fn Breaker.pause_patience(edit self, blocking: Map<SessionId, Blocker>, now: MonotonicTime) {
  claim @policy == old @policy and @observed_at == now
  claim every id: SessionId {
    if (old @cases).get(id) is some(earlier) {
      due_at = (old self).next_due_at(earlier, blocking.get(id)?.is_at_front == false, now)
      @cases.get(id) is some(case) and identical(case, Case { ..earlier, due_at })
    } else {
      not @cases.has(id)
    }
  }

  elapsed = now - @observed_at
  for id, edit case in @cases {
    was_behind = not case.is_quiet and not case.blocker.is_at_front
    is_behind = blocking.get(id) is some(blocker) and not blocker.is_at_front
    if not case.is_reported() and (was_behind or is_behind) { case.due_at += elapsed }
  }

  @observed_at = now
}

// Forgets those who have let go, and returns the ends of the jams that were reported.
fn Breaker.close_cases(
  edit self,
  blocking: Map<SessionId, Blocker>,
  quiet: Set<SessionId>,
) -> List<Notice> {
  claim @policy == old @policy
  claim every id: SessionId {
    if (old @cases).get(id) is some(earlier) and earlier.holds_on(blocking, quiet) {
      @cases.get(id) is some(case) and identical(case, Case { ..earlier, is_quiet: quiet.has(id) })
    } else {
      not @cases.has(id)
    }
  }

  claim every notice in result {
    notice.event is :let_go
      and not @cases.has(notice.blocker.session.id)
      and (old self).report_of(notice.blocker.session.id) == notice.report
  }

  endings = @cases.filter_map((_, case) => {
    if case.holds_on(blocking, quiet) {
      none
    } else {
      case.notice(:let_go, try case.stage.report())
    }
  })

  @cases.retain((_, case) => case.holds_on(blocking, quiet))
  for id, edit case in @cases { case.is_quiet = quiet.has(id) }
  endings
}

// Adds this poll's sighting of each blocker to its case, and opens one for any that's new at the
// front. Returns what there is to report of them.
fn Breaker.update_cases(
  edit self,
  chains: Chains,
  blocking: Map<SessionId, Blocker>,
  now: MonotonicTime,
) -> List<Notice> {
  proved require Chains.new(chains.snapshot) returns _
  proved require identical(chains, Chains.new(chains.snapshot))
  proved require every id, blocker in blocking { @may_follow(id, blocker) }
  claim identical(self, Breaker { ..old self, cases: @cases })
  claim every id: SessionId {
    (old self).updates_to(@cases.get(id), id, blocking.get(id), chains, now)
  }

  claim (old self).reports_changes(result, @cases, blocking, now)

  var notices = List<Notice>()
  for id, blocker in blocking {
    invariant every other: SessionId {
      seen = if _rest.has(other) { none } else { blocking.get(other) }
      (old self).updates_to(@cases.get(other), other, seen, chains, now)
    }

    invariant every notice in notices { not _rest.has(notice.blocker.session.id) }
    invariant (old self).reports_changes(notices, @cases, blocking, now)

    if not blocker.is_at_front and not @cases.has(id) { continue }

    forget_at = now + @policy.forget_after
    edit case = @cases.get_or_insert_by(id, () => {
      due_at = now + @policy.patience
      Case { blocker, seen_at: chains.snapshot.taken_at, forget_at, tally: Tally.new(), due_at }
    })

    case.add_sighting(blocker, chains, forget_at)
    if case.advance(@policy, now) is some(notice) { notices.push(notice) }
  }

  notices
}
