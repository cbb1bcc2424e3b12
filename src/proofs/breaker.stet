// What the loop in `observe` keeps true.
part of breaker

// Whether `case` is what the next snapshot makes of a blocker that it shows.
spec fn Breaker.leads_to(
  self,
  case: Case,
  blocker: Blocker,
  snapshot: Snapshot,
  now: MonotonicTime,
) -> Bool {
  case.blocker == blocker
    and not case.is_quiet
    and (blocker.is_at_front or case.is_reported())
    and case.seen_at == snapshot.taken_at
    and case.forget_at == now + @policy.forget_after
    and (if @ongoing_report(blocker) is some(report) {
      case.report == report
    } else {
      case.report is none
        or (case.report?.work_start == blocker.session.work_started_at()
          and case.report?.query == blocker.session.query)
    })
    and @tally_for(blocker, snapshot) is some(tally)
    and identical(case.tally, tally)
    and if @ongoing_case(blocker) is some(earlier) {
      case.due_at == earlier.due_at
        and case.warning == earlier.warning
        and (case.stage == earlier.stage
          or (earlier.stage is :disconnected and case.stage is :lingering))
    } else {
      case.stage is :watched and case.due_at == now + @policy.patience
    }
}
