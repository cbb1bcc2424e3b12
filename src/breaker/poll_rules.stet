// What `observe` is proved to do. In each rule, `end` is the breaker after the poll, `found` is the
// snapshot's blockers, and `notices` is what the poll reported. A rule is `opaque` if the watcher's
// proofs don't need it, which keeps their search small.
part of breaker

// `start` is the breaker before the poll.
spec data Poll { start: Breaker, snapshot: Snapshot, now: MonotonicTime }

// Every blocker at the front has a case, with this snapshot's standing, and so has every jam that
// goes on.
spec fn Poll.follows_every_front(self, end: Breaker, found: [Blocker]) -> Bool {
  every blocker in found {
    if @snapshot.lists_each_once()
        and (blocker.is_at_front or @start.ongoing_case(blocker) is not none) {
      end.cases.get(blocker.session.id) is some(case)
        and case.blocker == blocker
        and not case.is_quiet
    }
  }
}

// Each case is of a blocker as this snapshot shows it, or else is quiet.
spec fn Poll.has_no_stale_case(self, end: Breaker, found: [Blocker]) -> Bool {
  every id, case in end.cases {
    if case.is_quiet {
      @start.cases.has(id) and every blocker in found { blocker.session.id != id }
    } else {
      found.has(case.blocker)
        and case.seen_at == @snapshot.taken_at
        and case.forget_at == @now + @start.policy.forget_after
    }
  }
}

// One that blocks nobody now has let go, or else is quiet. That ends any pause in its patience,
// and leaves all else as it was.
spec fn Poll.keeps_just_the_quiet(self, end: Breaker, found: [Blocker]) -> Bool {
  opaque
  every id, earlier in @start.cases {
    if every blocker in found { blocker.session.id != id } {
      if @now < earlier.forget_at and any session in @snapshot.sessions {
        session.id == id and earlier.may_be_quiet(session, @snapshot, @start.policy.protected)
      } {
        due_at = @start.next_due_at(earlier, false, @now)
        end.cases.get(id) is some(case)
          and identical(case, Case { ..earlier, is_quiet: true, due_at })
      } else {
        not end.cases.has(id)
      }
    }
  }
}

// A blocker counts as a root from the first poll that shows it as one, while its jam goes on.
spec fn Poll.remembers_roots(self, end: Breaker) -> Bool {
  opaque
  every _, case in end.cases {
    case.is_quiet
      or case.has_been_root
        == (case.blocker.session.blocked_by.size == 0
          or @start.ongoing_case(case.blocker)?.has_been_root == true)
  }
}

// An unreported root's patience never runs on while it waits its turn, unless only a protected
// root is to blame. It has as much left as it had at the previous poll.
spec fn Poll.pauses_waiting_roots(self, end: Breaker) -> Bool {
  opaque
  every id, earlier in @start.cases {
    if earlier.is_unreported_root() and end.cases.get(id) is some(case) {
      case.due_at == earlier.due_at + (@now - @start.observed_at)
        or any session in @snapshot.sessions {
          session.id == id
            and (fronts.is_front_of_chain(session, @snapshot, @start.policy.protected)
              or fronts.has_only_immovable_ahead(session, @snapshot, @start.policy.protected))
        }
    }
  }
}

// None of an unreported root's patience is used up behind somebody eligible, however far behind.
spec fn Poll.spares_roots_behind_eligible(self, end: Breaker, found: [Blocker]) -> Bool {
  opaque
  every session in @snapshot.sessions {
    every ahead in found {
      if @snapshot.uses_each_number_once()
          and ahead.standing() is :eligible
          and any through: Size { @snapshot.shows_behind(session, ahead.session, through) }
          and @start.cases.get(session.id) is some(earlier)
          and earlier.is_unreported_root()
          and end.cases.get(session.id) is some(case) {
        case.is_unreported_root() and case.due_at == earlier.due_at + (@now - @start.observed_at)
      }
    }
  }
}

// A jam that goes on keeps its stage, and its deadline but for any pause. Any other starts with a
// clean slate.
spec fn Poll.keeps_stage_or_starts_afresh(self, end: Breaker) -> Bool {
  every _, case in end.cases {
    if not case.is_quiet {
      if @start.ongoing_case(case.blocker) is some(earlier) {
        case.due_at == @start.next_due_at(earlier, not case.blocker.is_at_front, @now)
          and case.stage.follows_unsignaled(earlier.stage)
      } else {
        case.stage.follows_unsignaled(:watched) and case.due_at == @now + @start.policy.patience
      }
    }
  }
}

// Only a jam that goes on keeps its harm, so that never passes to another session or survives a
// fresh start.
spec fn Poll.keeps_harm_or_starts_afresh(self, end: Breaker) -> Bool {
  every _, case in end.cases {
    case.is_quiet
      or (@start.tally_for(case.blocker, @snapshot) is some(tally) and identical(case.tally, tally))
  }
}

spec fn Poll.reports_nobody_quiet(self, end: Breaker, notices: [Notice]) -> Bool {
  opaque
  every notice in notices {
    not (end.cases.get(notice.blocker.session.id) is some(case) and case.is_quiet)
  }
}

// Nobody is reported before their patience has run out.
spec fn Poll.reports_nobody_early(self, end: Breaker, notices: [Notice]) -> Bool {
  opaque
  every notice in notices {
    if notice.event is :jam {
      end.cases.get(notice.blocker.session.id) is some(case) and case.due_at <= @now
    }
  }
}

// Nobody is left unreported who is due a signal.
spec fn Poll.reports_all_who_are_due(self, end: Breaker) -> Bool {
  every _, case in end.cases { case.is_reported() or not case.is_ready(@start.policy, @now) }
}

// A jam is reported with the query and the work that this poll shows, and its later notices
// repeat those.
spec fn Poll.reports_what_was_shown(self, end: Breaker, notices: [Notice]) -> Bool {
  opaque
  every notice in notices {
    session = notice.blocker.session
    if notice.event is :jam {
      notice.report.work_start == (session.transaction?.started_at else session.query_started_at)
        and notice.report.query == session.query
        and end.report_of(session.id) == notice.report
        and @start.ongoing_report(notice.blocker) is none
    } else {
      @start.report_of(session.id) == notice.report
    }
  }
}

// A jam keeps its report for as long as it goes on, and only gets one by being reported.
spec fn Poll.keeps_reports(self, end: Breaker, notices: [Notice]) -> Bool {
  opaque
  every _, case in end.cases {
    case.is_quiet
      or case.stage.report() == @start.ongoing_report(case.blocker)
      or any notice in notices { notice.event is :jam and notice.blocker == case.blocker }
  }
}

// A jam is never blamed on a session that's only stuck in it, whether or not that's protected.
spec fn Poll.blames_only_fronts(self, notices: [Notice]) -> Bool {
  opaque
  every notice in notices {
    if notice.event is :jam {
      fronts.is_front_of_chain(notice.blocker.session, @snapshot, @start.policy.protected)
    }
  }
}

// A disconnect only stays pending while that very session blocks somebody, or stays in the query
// that was canceled, or in the transaction of a second cancel. A poll never adds one.
spec fn Poll.keeps_only_ignored_cancels(self, end: Breaker) -> Bool {
  every id: SessionId {
    if end.disconnect_due_at(id) is some(deadline) {
      @start.disconnect_due_at(id) == deadline
        and end.cancel_of(id) is some(cancel)
        and @start.cancel_of(id) == cancel
        and cancel.is_ignored_by(id, @snapshot)
    }
  }
}

// A poll never makes up a cancel, or moves one to another session or transaction.
spec fn Poll.invents_no_cancel(self, end: Breaker) -> Bool {
  every id: SessionId {
    every transaction: TransactionId {
      if end.remembers_cancel(id, transaction) { @start.remembers_cancel(id, transaction) }
    }
  }
}

// Whoever is owed a signal has a case that `next_order` will weigh, with all their harm.
spec fn Poll.readies_owed_signals(self, end: Breaker, found: [Blocker]) -> Bool {
  every blocker in found {
    every asked_at: MonotonicTime {
      if @snapshot.lists_each_once()
          and @start.owes_signal(blocker, @snapshot, asked_at, @now)
          and @start.owes_signal(blocker, @snapshot, @now, @now) {
        end.cases.get(blocker.session.id) is some(case)
          and case.is_reported()
          and case.is_ready(@start.policy, asked_at)
          and @start.tally_for(blocker, @snapshot) is some(tally)
          and tally.harm == case.tally.harm
      }
    }
  }
}
