// Follows each blocker from one poll to the next, and decides whom to cancel or disconnect.
//
// This file takes in each poll. In breaker/, cases.stet has the life of one blocker, orders.stet
// chooses the signals, and rules.stet defines what the claims say.
part breaker/cases, breaker/orders, breaker/rules, proofs/breaker

import ./blockers { Blocker }
import ./cancels { Cancel, CanceledTransactions }
import ./chains { Chains, Harm }
import ./fronts
import ./protection { Protected }
import ./queries { Query }
import ./sessions { Session, SessionId, Snapshot, TransactionId }
import ./tallies { Tally }

pub data Policy {
  protected: Protected,
  min_delay: Duration,     // the total delay at which a blocker is a jam
  patience: Duration,      // how long a blocker is watched before that
  grace: Duration,         // how long it has to let go after a signal
  retry_after: Duration,   // how long others go first after a signal that wasn't confirmed
  forget_after: Duration,  // how long a quiet blocker is remembered
}

pub type Event =
  | jam  // A blocker has done enough harm for long enough.
  | canceled
  | disconnected
  | let_go     // The jam is over.
  | lingering  // It's still there after a disconnect, so there's nothing left to try.

// What a blocker was doing when its jam was reported, though it may since have gone on to other
// work.
pub data Report { query: Query, work_start: Moment? }

// `harm` is what all the polls have shown.
pub data Notice { event: Event, blocker: Blocker, harm: Harm, report: Report }

pub type Breaker {
  pub readonly policy: Policy,
  cases: Map<SessionId, Case>,
  canceled: CanceledTransactions,
  observed_at: MonotonicTime = MonotonicTime.distant_past(),  // when the latest snapshot arrived
}
  // A case belongs to one session, and a protected session's is never eligible.
  claim every id, case in @cases { case.blocker.session.id == id }
  claim every _, case in @cases {
    if case.blocker.standing() is :eligible { not @policy.protected.covers(case.blocker.session) }
  }

  // One that's only stuck in somebody else's jam has no case, unless it was a root or was reported.
  claim every _, case in @cases {
    case.blocker.is_at_front or case.has_been_root or case.is_reported()
  }

pub fn Breaker.new(take policy: Policy) -> Breaker {
  claim result.policy == old policy and result.cases.is_empty()

  Breaker { policy, cases: Map(), canceled: CanceledTransactions.new() }
}

// The next snapshot has to list these sessions, even if they block nobody by then.
pub fn Breaker.followed_numbers(self) -> List<Int> {
  claim every id, _ in @cases { result.has(id.number) }

  @cases.map((id, _) => id.number) + @canceled.session_numbers()
}

// Brings the cases up to date with a snapshot that arrived at `now`.
pub fn Breaker.observe(edit self, snapshot: Snapshot, now: MonotonicTime) -> List<Notice> {
  claim @policy == old @policy and @observed_at == now and @reflects(snapshot)

  // Every blocker at the front has a case, with this snapshot's standing, and so has every jam that
  // goes on. Any other is quiet.
  spec found = blockers.find(snapshot, (old @policy).protected)
  claim every blocker in found {
    if snapshot.lists_each_once()
        and (blocker.is_at_front or (old self).ongoing_case(blocker) is not none) {
      @cases.get(blocker.session.id) is some(case) and case.blocker == blocker and not case.is_quiet
    }
  }

  claim every id, case in @cases {
    if case.is_quiet {
      (old @cases).has(id) and every blocker in found { blocker.session.id != id }
    } else {
      found.has(case.blocker)
        and case.seen_at == snapshot.taken_at
        and case.forget_at == now + @policy.forget_after
    }
  }

  // One that blocks nobody now has let go, or else is quiet. That ends any pause in its patience,
  // and leaves all else as it was.
  claim every id, earlier in old @cases {
    if every blocker in found { blocker.session.id != id } {
      if now < earlier.forget_at and any session in snapshot.sessions {
        session.id == id and earlier.may_be_quiet(session, snapshot, @policy.protected)
      } {
        due_at = (old self).next_due_at(earlier, false, now)
        @cases.get(id) is some(case) and identical(case, Case { ..earlier, is_quiet: true, due_at })
      } else {
        not @cases.has(id)
      }
    }
  }

  claim every notice in result {
    not (@cases.get(notice.blocker.session.id) is some(case) and case.is_quiet)
  }

  // An unreported root's patience never runs on while it waits its turn, unless only a protected
  // root is to blame. It has as much left as it had at the previous poll.
  claim every id, earlier in old @cases {
    if earlier.is_unreported_root() and @cases.get(id) is some(case) {
      case.due_at == earlier.due_at + (now - old @observed_at) or any session in snapshot.sessions {
        session.id == id
          and (fronts.is_front_of_chain(session, snapshot, @policy.protected)
            or fronts.has_only_immovable_ahead(session, snapshot, @policy.protected))
      }
    }
  }

  // So none of it is used up behind somebody eligible, however far behind.
  claim every session in snapshot.sessions {
    every ahead in found {
      if snapshot.uses_each_number_once()
          and ahead.standing() is :eligible
          and any through: Size { snapshot.shows_behind(session, ahead.session, through) }
          and (old @cases).get(session.id) is some(earlier)
          and earlier.is_unreported_root()
          and @cases.get(session.id) is some(case) {
        case.is_unreported_root() and case.due_at == earlier.due_at + (now - old @observed_at)
      }
    }
  }

  // It counts as a root from the first poll that shows it as one, for as long as its jam goes on.
  claim every _, case in @cases {
    case.is_quiet
      or case.has_been_root
        == (case.blocker.session.blocked_by.size == 0
          or (old self).ongoing_case(case.blocker)?.has_been_root == true)
  }

  // Nobody is reported before their patience has run out.
  claim every notice in result {
    if notice.event is :jam {
      @cases.get(notice.blocker.session.id) is some(case) and case.due_at <= now
    }
  }

  // Nor is anybody left unreported who is due a signal.
  claim every _, case in @cases { case.is_reported() or not case.is_ready(@policy, now) }

  // A jam is reported with the query and the work that this poll shows, and its later notices
  // repeat those.
  claim every notice in result {
    session = notice.blocker.session
    if notice.event is :jam {
      notice.report.work_start == (session.transaction?.started_at else session.query_started_at)
        and notice.report.query == session.query
        and @report_of(session.id) == notice.report
        and (old self).ongoing_report(notice.blocker) is none
    } else {
      (old self).report_of(session.id) == notice.report
    }
  }

  // It keeps its report for as long as it goes on, and only gets one by being reported.
  claim every _, case in @cases {
    case.is_quiet
      or case.stage.report() == (old self).ongoing_report(case.blocker)
      or any notice in result { notice.event is :jam and notice.blocker == case.blocker }
  }

  // A jam that goes on keeps its stage, and its deadline but for any pause. Any other starts with a
  // clean slate.
  claim every _, case in @cases {
    if not case.is_quiet {
      if (old self).ongoing_case(case.blocker) is some(earlier) {
        case.due_at == (old self).next_due_at(earlier, not case.blocker.is_at_front, now)
          and case.stage.follows_unsignaled(earlier.stage)
      } else {
        case.stage.follows_unsignaled(:watched) and case.due_at == now + @policy.patience
      }
    }
  }

  // The same goes for its harm, so that never passes to another session or survives a fresh start.
  claim every _, case in @cases {
    case.is_quiet
      or ((old self).tally_for(case.blocker, snapshot) is some(tally)
        and identical(case.tally, tally))
  }

  // So a disconnect only stays pending while that very session blocks somebody, or stays in the
  // query that was canceled, or in the transaction of a second cancel. A poll never adds one.
  claim every id: SessionId {
    if @disconnect_due_at(id) is some(deadline) {
      (old self).disconnect_due_at(id) == deadline
        and @cancel_of(id) is some(cancel)
        and (old self).cancel_of(id) == cancel
        and cancel.is_ignored_by(id, snapshot)
    }
  }

  // Nor does a poll ever make up a cancel, or move one to another session or transaction.
  claim every id: SessionId {
    every transaction: TransactionId {
      if @remembers_cancel(id, transaction) { (old self).remembers_cancel(id, transaction) }
    }
  }

  // A jam is never blamed on a session that's only stuck in it, whether or not that's protected.
  claim every notice in result {
    if notice.event is :jam {
      fronts.is_front_of_chain(notice.blocker.session, snapshot, @policy.protected)
    }
  }

  blocking =
    Map.of(blockers.find(snapshot, @policy.protected), blocker => (blocker.session.id, blocker))
  chains = Chains.new(snapshot)
  quiet = @find_quiet(chains, blocking, now)
  @pause_patience(blocking, now)
  endings = @close_cases(blocking, quiet)
  @canceled.observe(snapshot, blocking, now, @policy.forget_after)
  spec kept = self
  notices = @update_cases(chains, blocking, now)

  prove is_index_of(blocking, found, snapshot)
  prove (old self).keeps_ongoing_cases(kept, blocking, now)
  prove (old self).keeps_quiet_cases(self, blocking, quiet, now)
  prove every id, case in @cases {
    case.is_quiet
      or (blocking.get(id) is some(seen) and (old self).leads_to(case, seen, chains, now))
  }

  notices + endings
}

// Returns those who block nobody now, but are taken to have their locks still.
fn Breaker.find_quiet(
  self,
  chains: Chains,
  blocking: Map<SessionId, Blocker>,
  now: MonotonicTime,
) -> Set<SessionId> {
  claim every id: SessionId {
    result.has(id)
      == (@cases.get(id) is some(case)
        and not blocking.has(id)
        and now < case.forget_at
        and any session in chains.snapshot.sessions {
          session.id == id and case.may_be_quiet(session, chains.snapshot, @policy.protected)
        })
  }

  Set.of(chains.snapshot.sessions.filter_map(session => {
    case = try @cases.get(session.id)
    is_quiet = not blocking.has(session.id)
      and now < case.forget_at
      and case.keeps_locks(session)
      and not case.waits_its_turn(session, chains, @policy.protected)
    if is_quiet { session.id } else { none }
  }))
}

// Gives the time since the previous poll back to each unreported blocker that was stuck behind the
// front of its chain then, or is now.
fn Breaker.pause_patience(edit self, blocking: Map<SessionId, Blocker>, now: MonotonicTime) {
  claim @policy == old @policy and @observed_at == now
  claim every id: SessionId {
    if (old @cases).get(id) is some(earlier) {
      due_at = (old self).next_due_at(earlier, blocking.get(id)?.is_at_front == false, now)
      @cases.get(id) is some(case) and identical(case, Case { ..earlier, due_at })
    } else {
      not @cases.has(id)
    }
  }

  elapsed = now - @observed_at
  for id, edit case in @cases {
    was_behind = not case.is_quiet and not case.blocker.is_at_front
    is_behind = blocking.get(id) is some(blocker) and not blocker.is_at_front
    if not case.is_reported() and (was_behind or is_behind) { case.due_at += elapsed }
  }

  @observed_at = now
}

// Forgets those who have let go, and returns the ends of the jams that were reported.
fn Breaker.close_cases(
  edit self,
  blocking: Map<SessionId, Blocker>,
  quiet: Set<SessionId>,
) -> List<Notice> {
  claim @policy == old @policy
  claim every id: SessionId {
    if (old @cases).get(id) is some(earlier) and earlier.holds_on(blocking, quiet) {
      @cases.get(id) is some(case) and identical(case, Case { ..earlier, is_quiet: quiet.has(id) })
    } else {
      not @cases.has(id)
    }
  }

  claim every notice in result {
    notice.event is :let_go
      and not @cases.has(notice.blocker.session.id)
      and (old self).report_of(notice.blocker.session.id) == notice.report
  }

  endings = @cases.filter_map((_, case) => {
    if case.holds_on(blocking, quiet) {
      none
    } else {
      case.notice(:let_go, try case.stage.report())
    }
  })

  @cases.retain((_, case) => case.holds_on(blocking, quiet))
  for id, edit case in @cases { case.is_quiet = quiet.has(id) }
  endings
}

// Adds this poll's sighting of each blocker to its case, and opens one for any that's new at the
// front. Returns what there is to report of them.
fn Breaker.update_cases(
  edit self,
  chains: Chains,
  blocking: Map<SessionId, Blocker>,
  now: MonotonicTime,
) -> List<Notice> {
  proved require every id, blocker in blocking { @may_follow(id, blocker) }
  claim identical(self, Breaker { ..old self, cases: @cases })
  claim every id: SessionId {
    (old self).updates_to(@cases.get(id), id, blocking.get(id), chains, now)
  }

  claim (old self).reports_changes(result, @cases, blocking, now)

  var notices = List<Notice>()
  for id, blocker in blocking {
    invariant identical(self, Breaker { ..old self, cases: @cases })
    invariant every other: SessionId {
      seen = if _rest.has(other) { none } else { blocking.get(other) }
      (old self).updates_to(@cases.get(other), other, seen, chains, now)
    }

    invariant every notice in notices { not _rest.has(notice.blocker.session.id) }
    invariant (old self).reports_changes(notices, @cases, blocking, now)

    if not blocker.is_at_front and not @cases.has(id) { continue }

    forget_at = now + @policy.forget_after
    edit case = @cases.get_or_insert_by(id, () => {
      due_at = now + @policy.patience
      Case { blocker, seen_at: chains.snapshot.taken_at, forget_at, tally: Tally.new(), due_at }
    })

    case.add_sighting(blocker, chains, forget_at)
    if case.advance(@policy, now) is some(notice) { notices.push(notice) }
  }

  notices
}
