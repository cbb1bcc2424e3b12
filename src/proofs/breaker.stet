// What the loop in `observe` keeps true.
part of breaker

// Whether `case` is what the next snapshot makes of a blocker that it shows.
spec fn Breaker.leads_to(
  self,
  case: Case,
  blocker: Blocker,
  snapshot: Snapshot,
  now: MonotonicTime,
) -> Bool {
  case.blocker == blocker
    and not case.is_quiet
    and (blocker.is_at_front or case.has_been_root or case.is_reported())
    and case.has_been_root
      == (blocker.session.is_root() or @ongoing_case(blocker)?.has_been_root == true)
    and (case.is_reported() or not case.is_ready(@policy, now))
    and case.seen_at == snapshot.taken_at
    and case.forget_at == now + @policy.forget_after
    and (if @ongoing_report(blocker) is some(report) {
      case.stage.report() == report
    } else {
      case.stage.report() is none
        or (case.stage.report()?.work_start == blocker.session.work_started_at()
          and case.stage.report()?.query == blocker.session.query)
    })
    and @tally_for(blocker, snapshot) is some(tally)
    and identical(case.tally, tally)
    and if @ongoing_case(blocker) is some(earlier) {
      case.due_at == @next_due_at(earlier, not blocker.is_at_front, now)
        and case.stage.follows_unsignaled(earlier.stage)
    } else {
      blocker.is_at_front
        and case.stage.follows_unsignaled(:watched)
        and case.due_at == now + @policy.patience
    }
}
