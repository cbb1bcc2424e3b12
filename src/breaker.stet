// Follows each blocker from one poll to the next, and decides whom to cancel or disconnect.
part proofs/breaker

import ./blockers { Blocker }
import ./cancels { Cancels }
import ./chains { Chains, Harm }
import ./fronts
import ./protection { Protected }
import ./queries { Query }
import ./sessions { Session, SessionId, Snapshot, TransactionId }
import ./tallies { Tally }

pub data Policy {
  protected: Protected,
  min_delay: Duration,     // the total delay at which a blocker is a jam
  patience: Duration,      // how long a blocker is watched before that
  grace: Duration,         // how long it has to let go after a signal
  retry_after: Duration,   // how long others go first after a signal that wasn't confirmed
  forget_after: Duration,  // how long a quiet blocker is remembered
}

pub type Signal = cancel | disconnect

// `blocker` is from the snapshot that the order rests on, which was taken at `seen_at`. `harm` is
// what all the polls have shown.
pub data Order {
  signal: Signal,
  blocker: Blocker,
  harm: Harm,
  seen_at: Moment,
  follows_cancel: Bool = false,  // A cancel has already reached this session in this transaction.
}

// What a session was doing when it was canceled.
pub data Warning {
  query_start: Moment? = none,
  repeated_in: TransactionId? = none,  // its transaction, if this wasn't the first cancel there
}

pub fn Order.warning(self) -> Warning {
  session = @blocker.session
  repeated_in = if @follows_cancel { session.transaction } else { none }
  Warning { query_start: session.query_started_at, repeated_in }
}

pub type Event =
  | jam  // A blocker has done enough harm for long enough.
  | canceled
  | disconnected
  | let_go     // The jam is over.
  | lingering  // It's still there after a disconnect, so there's nothing left to try.

// What a blocker was doing when its jam was reported, though it may since have gone on to other
// work.
pub data Report { query: Query, work_start: Moment? }

// `harm` is what all the polls have shown.
pub data Notice { event: Event, blocker: Blocker, harm: Harm, report: Report }

type Stage = watched | canceled | disconnected | lingering

// One spell of blocking by one session, from when it's at the front of its chain.
data Case {
  blocker: Blocker,  // as it was in the latest snapshot that showed it blocking
  seen_at: Moment,
  is_quiet: Bool = false,       // It blocks nobody now, but is still in that transaction.
  has_been_root: Bool = false,  // A poll has shown it blocking, and waiting for nobody.
  forget_at: MonotonicTime,
  tally: Tally,
  stage: Stage = :watched,
  due_at: MonotonicTime,  // when it may go on to the next stage
  report: Report? = none,
  warning: Warning = Warning {},  // empty until it's canceled
}

pub type Breaker {
  pub readonly policy: Policy,
  cases: Map<SessionId, Case>,
  cancels: Cancels,
  observed_at: MonotonicTime = MonotonicTime.distant_past(),  // when the latest snapshot arrived
}
  // A case belongs to one session, and a protected session's is never eligible.
  claim every id, case in @cases { case.blocker.session.id == id }
  claim every _, case in @cases {
    if case.blocker.standing() is :eligible { not @policy.protected.covers(case.blocker.session) }
  }

  // One that's only stuck in somebody else's jam has no case, unless it was a root or was reported.
  claim every _, case in @cases {
    case.blocker.is_at_front or case.has_been_root or case.is_reported()
  }

  // Nobody is signaled unreported, so a pause in patience never moves another deadline.
  claim every _, case in @cases { case.stage is :watched or case.is_reported() }

// Whether every case that isn't quiet is of a session that this snapshot shows blocking somebody.
pub spec fn Breaker.reflects(self, snapshot: Snapshot) -> Bool {
  every _, case in @cases {
    case.is_quiet or snapshot.shows_blocking(case.blocker.session)
  }
}

// When this session may be disconnected, if that would be its next signal.
pub spec fn Breaker.warned_until(self, id: SessionId) -> MonotonicTime? {
  if @cases.get(id) is some(case) and case.stage is :canceled { case.due_at } else { none }
}

pub spec fn Breaker.warning_of(self, id: SessionId) -> Warning? { @cases.get(id)?.warning }

pub spec fn Breaker.remembers_cancel(self, id: SessionId, transaction: TransactionId) -> Bool {
  @cancels.has_reached(id, transaction)
}

// Whether it's in the same open transaction, and has begun no other query since any first cancel.
spec fn Case.is_undisturbed(self, later: Session) -> Bool {
  has_moved_on = @stage is :canceled | :disconnected | :lingering
    and later.query_started_at != @warning.query_start
    and later.transaction != @warning.repeated_in
  @blocker.session.transaction is some(transaction)
    and later.transaction == transaction
    and not has_moved_on
}

spec fn Case.is_unreported_root(self) -> Bool { @report is none and @has_been_root }

spec fn Case.may_be_quiet(self, later: Session, snapshot: Snapshot, protected: Protected) -> Bool {
  opaque
  keeps_protected_roots_place = @blocker.is_at_front
    and @blocker.session.blocked_by.size > 0
    and fronts.has_only_immovable_ahead(later, snapshot, protected)
  @is_undisturbed(later)
    and (later.blocked_by.size == 0 or not @is_unreported_root() or keeps_protected_roots_place)
}

// A case's deadline after a snapshot that arrives at `now`. `is_behind` is whether that shows it
// blocking, but not at the front. The time between two polls is patience only if neither does.
spec fn Breaker.next_due_at(
  self,
  case: Case,
  is_behind: Bool,
  now: MonotonicTime,
) -> MonotonicTime {
  runs_on =
    case.report is not none or (not is_behind and (case.is_quiet or case.blocker.is_at_front))
  if runs_on { case.due_at } else { case.due_at + (now - @observed_at) }
}

// The case of the jam that this sighting carries on, if it's the very same session and it hasn't
// let go since the previous poll.
spec fn Breaker.ongoing_case(self, later: Blocker) -> Case? {
  earlier = try @cases.get(later.session.id)
  was = earlier.blocker.session
  is_same_session =
    was.id.number == later.session.id.number and was.id.started_at == later.session.id.started_at
  is_new_transaction =
    was.transaction is some(first) and later.session.transaction is some(second) and first != second
  is_same_work = was.work_started_at() == later.session.work_started_at()
    and not is_new_transaction
    and (was.work_started_at() is not none or earlier.stage is not :canceled)
  has_lasting_wait = later.oldest_wait is some(since) and since < earlier.seen_at
  holds_on = if earlier.is_quiet {
    earlier.is_undisturbed(later.session)
  } else {
    is_same_work or has_lasting_wait
  }

  is_back_in_line = not later.is_at_front and earlier.report is none and not earlier.has_been_root
  if is_same_session and holds_on and not is_back_in_line { earlier } else { none }
}

spec fn Breaker.report_of(self, id: SessionId) -> Report? { (try @cases.get(id)).report }

spec fn Breaker.ongoing_report(self, later: Blocker) -> Report? {
  (try @ongoing_case(later)).report
}

// All that will have been seen behind a blocker in the next snapshot. A fresh start keeps nothing.
pub spec fn Breaker.tally_for(self, blocker: Blocker, snapshot: Snapshot) -> Tally? {
  tallies.with_pileup(@ongoing_case(blocker)?.tally, snapshot, blocker.position)
}

// Whether a blocker in the next snapshot was canceled in this same jam, and hasn't let go.
pub spec fn Breaker.has_ignored_cancel(self, blocker: Blocker) -> Bool {
  @ongoing_case(blocker) is some(case) and case.stage is :canceled
}

// Whether a blocker in the next snapshot will be due a signal, if that's asked for at `asked_at`
// and arrives at `now`.
pub spec fn Breaker.owes_signal(
  self,
  blocker: Blocker,
  snapshot: Snapshot,
  asked_at: MonotonicTime,
  now: MonotonicTime,
) -> Bool {
  @ongoing_case(blocker) is some(case)
    and @tally_for(blocker, snapshot) is some(tally)
    and Case {
      ..case,
      blocker,
      is_quiet: false,
      tally,
      due_at: @next_due_at(case, not blocker.is_at_front, now),
    }.is_ready(@policy, asked_at)
}

pub fn Breaker.new(take policy: Policy) -> Breaker {
  claim result.policy == old policy and result.cases.is_empty()

  Breaker { policy, cases: Map(), cancels: Cancels.new() }
}

// The next snapshot has to list these sessions, even if they block nobody by then.
pub fn Breaker.followed_numbers(self) -> List<Int> {
  claim every id, _ in @cases { result.has(id.number) }

  @cases.map((id, _) => id.number) + @cancels.session_numbers()
}

// Brings the cases up to date with a snapshot that arrived at `now`.
pub fn Breaker.observe(edit self, snapshot: Snapshot, now: MonotonicTime) -> List<Notice> {
  claim @policy == old @policy and @observed_at == now and @reflects(snapshot)

  // Every blocker at the front has a case, with this snapshot's standing, and so has every jam that
  // goes on. Any other is quiet.
  spec found = blockers.find(snapshot, (old @policy).protected)
  claim every blocker in found {
    if snapshot.lists_each_once()
        and (blocker.is_at_front or (old self).ongoing_case(blocker) is not none) {
      @cases.get(blocker.session.id) is some(case) and case.blocker == blocker and not case.is_quiet
    }
  }

  claim every id, case in @cases {
    if case.is_quiet {
      (old @cases).has(id) and every blocker in found { blocker.session.id != id }
    } else {
      found.has(case.blocker)
        and case.seen_at == snapshot.taken_at
        and case.forget_at == now + @policy.forget_after
    }
  }

  // One that blocks nobody now has let go, or else is quiet. That ends any pause in its patience,
  // and leaves all else as it was.
  claim every id, earlier in old @cases {
    if every blocker in found { blocker.session.id != id } {
      if now < earlier.forget_at and any session in snapshot.sessions {
        session.id == id and earlier.may_be_quiet(session, snapshot, @policy.protected)
      } {
        due_at = (old self).next_due_at(earlier, false, now)
        @cases.get(id) is some(case) and identical(case, Case { ..earlier, is_quiet: true, due_at })
      } else {
        not @cases.has(id)
      }
    }
  }

  claim every notice in result {
    not (@cases.get(notice.blocker.session.id) is some(case) and case.is_quiet)
  }

  // An unreported root's patience never runs on while it waits its turn, unless only a protected
  // root is to blame. It has as much left as it had at the previous poll.
  claim every id, earlier in old @cases {
    if earlier.is_unreported_root() and @cases.get(id) is some(case) {
      case.due_at == earlier.due_at + (now - old @observed_at) or any session in snapshot.sessions {
        session.id == id
          and (fronts.is_front_of_chain(session, snapshot, @policy.protected)
            or fronts.has_only_immovable_ahead(session, snapshot, @policy.protected))
      }
    }
  }

  // So none of it is used up behind somebody eligible, however far behind.
  claim every session in snapshot.sessions {
    every ahead in found {
      if snapshot.uses_each_number_once()
          and ahead.standing() is :eligible
          and any through: Size { snapshot.shows_behind(session, ahead.session, through) }
          and (old @cases).get(session.id) is some(earlier)
          and earlier.is_unreported_root()
          and @cases.get(session.id) is some(case) {
        case.is_unreported_root() and case.due_at == earlier.due_at + (now - old @observed_at)
      }
    }
  }

  // It counts as a root from the first poll that shows it as one, for as long as its jam goes on.
  claim every _, case in @cases {
    case.is_quiet
      or case.has_been_root
        == (case.blocker.session.blocked_by.size == 0
          or (old self).ongoing_case(case.blocker)?.has_been_root == true)
  }

  // Nobody is reported before their patience has run out.
  claim every notice in result {
    if notice.event is :jam {
      @cases.get(notice.blocker.session.id) is some(case) and case.due_at <= now
    }
  }

  // A jam is reported with the query and the work that this poll shows, and its later notices
  // repeat those.
  claim every notice in result {
    session = notice.blocker.session
    if notice.event is :jam {
      notice.report.work_start == (session.transaction?.started_at else session.query_started_at)
        and notice.report.query == session.query
        and @report_of(session.id) == notice.report
        and (old self).ongoing_report(notice.blocker) is none
    } else {
      (old self).report_of(session.id) == notice.report
    }
  }

  // It keeps its report for as long as it goes on, and only gets one by being reported.
  claim every _, case in @cases {
    case.is_quiet
      or case.report == (old self).ongoing_report(case.blocker)
      or any notice in result { notice.event is :jam and notice.blocker == case.blocker }
  }

  // A jam that goes on keeps its stage, and its deadline but for any pause. Any other starts with a
  // clean slate.
  claim every _, case in @cases {
    if not case.is_quiet {
      if (old self).ongoing_case(case.blocker) is some(earlier) {
        case.due_at == (old self).next_due_at(earlier, not case.blocker.is_at_front, now)
          and (case.stage == earlier.stage
            or (earlier.stage is :disconnected and case.stage is :lingering))
      } else {
        case.stage is :watched and case.due_at == now + @policy.patience
      }
    }
  }

  // The same goes for its harm, so that never passes to another session or survives a fresh start.
  claim every _, case in @cases {
    case.is_quiet
      or ((old self).tally_for(case.blocker, snapshot) is some(tally)
        and identical(case.tally, tally))
  }

  // So a warning only lasts while that very session blocks somebody or stays in the query that was
  // canceled, or in a transaction that was canceled twice. A poll never starts one.
  claim every id: SessionId {
    if @warned_until(id) is some(deadline) {
      (old self).warned_until(id) == deadline
        and @warning_of(id) is some(warning)
        and (old self).warning_of(id) == warning
        and snapshot.shows_id_holding_on(id, warning.query_start, warning.repeated_in)
    }
  }

  // Nor does a poll ever make up a cancel, or move one to another session or transaction.
  claim every id: SessionId {
    every transaction: TransactionId {
      if @remembers_cancel(id, transaction) { (old self).remembers_cancel(id, transaction) }
    }
  }

  // A jam is never blamed on a session that's only stuck in it, whether or not that's protected.
  claim every notice in result {
    if notice.event is :jam {
      fronts.is_front_of_chain(notice.blocker.session, snapshot, @policy.protected)
    }
  }

  blocking =
    Map.of(blockers.find(snapshot, @policy.protected), blocker => (blocker.session.id, blocker))
  chains = Chains.new(snapshot)
  quiet = @find_quiet(chains, blocking, now)
  @pause_patience(blocking, now)
  endings = @close_cases(blocking, quiet)
  @cancels.observe(snapshot, blocking, now, @policy.forget_after)

  var notices = List<Notice>()
  spec kept = @cases
  prove every id, blocker in blocking { found.has(blocker) and blocker.session.id == id }
  prove every blocker in found { blocking.has(blocker.session.id) }
  prove every blocker in found {
    if snapshot.lists_each_once() { blocking.get(blocker.session.id) == blocker }
  }

  // A blocker's case has been kept just if its jam goes on.
  prove every id, blocker in blocking {
    identical(
      kept.get(id),
      if (old self).ongoing_case(blocker) is some(earlier) {
        Case {
          ..earlier,
          is_quiet: false,
          due_at: (old self).next_due_at(earlier, not blocker.is_at_front, now),
        }
      } else {
        none
      },
    )
  }

  // Any other has been kept just if it's quiet.
  prove every id: SessionId {
    blocking.has(id)
      or identical(
        kept.get(id),
        if quiet.has(id) and (old @cases).get(id) is some(earlier) {
          Case { ..earlier, is_quiet: true, due_at: (old self).next_due_at(earlier, false, now) }
        } else {
          none
        },
      )
  }

  for id, blocker in blocking {
    invariant @policy == old @policy
    invariant every other: SessionId {
      if blocking.get(other) is some(seen)
          and not _rest.has(other)
          and (seen.is_at_front or kept.has(other)) {
        @cases.get(other) is some(case) and (old self).leads_to(case, seen, snapshot, now)
      } else {
        identical(@cases.get(other), kept.get(other))
      }
    }

    invariant every notice in notices {
      blocking.get(notice.blocker.session.id) == notice.blocker
        and (notice.event is not :jam or notice.blocker.is_at_front)
        and not _rest.has(notice.blocker.session.id)
        and @cases.get(notice.blocker.session.id) is some(case)
        and case.due_at <= now
        and case.report == notice.report
        and (notice.event is :jam) == ((old self).ongoing_report(notice.blocker) is none)
    }

    invariant every other, case in @cases {
      case.report == kept.get(other)?.report
        or any notice in notices { notice.event is :jam and notice.blocker == case.blocker }
    }

    if not blocker.is_at_front and not @cases.has(id) { continue }

    due_at = now + @policy.patience
    forget_at = now + @policy.forget_after
    edit case = @cases.get_or_insert_by(id, () => {
      Case { blocker, seen_at: snapshot.taken_at, forget_at, tally: Tally.new(), due_at }
    })

    case.blocker = blocker
    if blocker.session.is_root() { case.has_been_root = true }
    case.seen_at = snapshot.taken_at
    case.forget_at = forget_at
    case.tally.add_pileup(chains, blocker.position)
    if case.review(@policy, now) is some(event) { notices.push(case.notice(event)) }
  }

  prove every id: SessionId { blocking.has(id) or identical(@cases.get(id), kept.get(id)) }
  prove every id, case in kept { case.is_quiet or blocking.has(id) }
  prove every id, case in @cases {
    case.is_quiet
      or (blocking.get(id) is some(seen) and (old self).leads_to(case, seen, snapshot, now))
  }

  prove every id, case in @cases {
    if case.is_quiet and case.stage is :canceled {
      snapshot.shows_id_holding_on(id, case.warning.query_start, case.warning.repeated_in)
    }
  }

  prove every _, case in @cases { case.is_quiet or found.has(case.blocker) }
  notices + endings
}

fn Breaker.find_quiet(
  self,
  chains: Chains,
  blocking: Map<SessionId, Blocker>,
  now: MonotonicTime,
) -> Set<SessionId> {
  claim every id: SessionId {
    result.has(id)
      == (@cases.get(id) is some(case)
        and not blocking.has(id)
        and now < case.forget_at
        and any session in chains.snapshot.sessions {
          session.id == id and case.may_be_quiet(session, chains.snapshot, @policy.protected)
        })
  }

  Set.of(chains.snapshot.sessions.filter_map(session => {
    case = try @cases.get(session.id)
    is_quiet = not blocking.has(session.id)
      and now < case.forget_at
      and case.keeps_locks(session)
      and not case.waits_its_turn(session, chains, @policy.protected)
    if is_quiet { session.id } else { none }
  }))
}

// An unreported root that's back in line, with nobody behind it, will need a chance to finish once
// it's had its turn. But one that had taken a protected root's place may still be in that place.
fn Case.waits_its_turn(self, later: Session, chains: Chains, protected: Protected) -> Bool {
  if @is_reported() or not @has_been_root or later.is_root() { return false }

  stood_in = @blocker.is_at_front and not @blocker.session.is_root()
  not (stood_in and fronts.could_be_front(later, chains, protected))
}

// Gives the time since the previous poll back to each unreported blocker that was stuck behind the
// front of its chain then, or is now.
fn Breaker.pause_patience(edit self, blocking: Map<SessionId, Blocker>, now: MonotonicTime) {
  claim @policy == old @policy and @observed_at == now
  claim every id: SessionId {
    if (old @cases).get(id) is some(earlier) {
      due_at = (old self).next_due_at(earlier, blocking.get(id)?.is_at_front == false, now)
      @cases.get(id) is some(case) and identical(case, Case { ..earlier, due_at })
    } else {
      not @cases.has(id)
    }
  }

  elapsed = now - @observed_at
  for id, edit case in @cases {
    was_behind = not case.is_quiet and not case.blocker.is_at_front
    is_behind = blocking.get(id) is some(blocker) and not blocker.is_at_front
    if not case.is_reported() and (was_behind or is_behind) { case.due_at += elapsed }
  }

  @observed_at = now
}

// Forgets those who have let go, and returns the ends of the jams that were reported.
fn Breaker.close_cases(
  edit self,
  blocking: Map<SessionId, Blocker>,
  quiet: Set<SessionId>,
) -> List<Notice> {
  claim @policy == old @policy
  claim every id: SessionId {
    if (old @cases).get(id) is some(earlier) and earlier.holds_on(blocking, quiet) {
      @cases.get(id) is some(case) and identical(case, Case { ..earlier, is_quiet: quiet.has(id) })
    } else {
      not @cases.has(id)
    }
  }

  claim every notice in result {
    notice.event is :let_go
      and not @cases.has(notice.blocker.session.id)
      and (old self).report_of(notice.blocker.session.id) == notice.report
  }

  endings = @cases.filter_map((_, case) => {
    has_ended = case.is_reported() and not case.holds_on(blocking, quiet)
    if has_ended { case.notice(:let_go) } else { none }
  })

  @cases.retain((_, case) => case.holds_on(blocking, quiet))
  for id, edit case in @cases { case.is_quiet = quiet.has(id) }
  endings
}

fn Case.holds_on(self, blocking: Map<SessionId, Blocker>, quiet: Set<SessionId>) -> Bool {
  id = @blocker.session.id
  if blocking.get(id) is some(blocker) { @is_continued_by(blocker) } else { quiet.has(id) }
}

// Whether this later sighting of the same session shows that it never let go. A pooled connection
// may have gone on to another request's work, which deserves a fresh start.
fn Case.is_continued_by(self, later: Blocker) -> Bool {
  // One that's back in line will need a chance to finish when it reaches the front again. A
  // root gets that from the pause in its patience.
  if not @is_reported() and not @has_been_root and not later.is_at_front { return false }

  if @is_quiet { return @keeps_locks(later.session) }

  // An advisory lock can outlast a transaction, so a wait that has lasted is evidence too.
  if later.oldest_wait is some(since) and since < @seen_at { return true }

  // With track_activities off, all transactions look alike, which is no ground for a disconnect.
  if @stage is :canceled and later.session.work_started_at() is none { return false }

  later.session.has_same_work(@blocker.session)
}

// Whether the session is taken to have its locks still, when there's no waiter to show that. With
// a query after the cancel, it may have released them and taken new ones. But the cancel may also
// have fallen between two queries, so a transaction only gets the benefit of that doubt once.
fn Case.keeps_locks(self, later: Session) -> Bool {
  later.transaction is not none
    and later.transaction == @blocker.session.transaction
    and (@stage is :watched
      or later.query_started_at == @warning.query_start
      or later.transaction == @warning.repeated_in)
}

// Returns what there is to report of this case, once.
fn Case.review(edit self, policy: Policy, now: MonotonicTime) -> Event? {
  if not @is_reported() and @blocker.is_at_front and @is_due(policy, now) {
    @report = Report {
      query: @blocker.session.query,
      work_start: @blocker.session.work_started_at(),
    }

    return :jam
  }

  if @stage is :disconnected and now >= @due_at {
    @stage = :lingering
    return :lingering
  }

  none
}

fn Case.is_reported(self) -> Bool { @report is not none }

fn Case.is_due(self, policy: Policy, now: MonotonicTime) -> Bool {
  now >= @due_at and @tally.harm.delay >= policy.min_delay
}

fn Case.notice(self, event: Event) -> Notice {
  report = @report else panic("a jam is reported before anything else happens to it")
  Notice { event, blocker: @blocker, harm: @tally.harm, report }
}

fn Case.next_signal(self, policy: Policy, now: MonotonicTime) -> Signal? {
  if @is_quiet or @blocker.standing() is not :eligible or not @is_due(policy, now) { return none }
  match @stage {
    :watched => :cancel
    :canceled => :disconnect
    :disconnected | :lingering => none
  }
}

spec fn Case.is_ready(self, policy: Policy, now: MonotonicTime) -> Bool {
  not @is_quiet
    and @blocker.standing() is :eligible
    and @stage is :watched | :canceled
    and @due_at <= now
    and policy.min_delay <= @tally.harm.delay
}

// Chooses the most harmful blocker that's due a signal. Pass the time when the latest snapshot was
// asked for, so that a slow reply can't pass for a look that was taken after the grace period.
pub fn Breaker.next_order(self, asked_at: MonotonicTime) -> Order? {
  claim if result is some(order) {
    @cases.get(order.blocker.session.id) is some(case)
      and order.blocker == case.blocker
      and order.harm == case.tally.harm
      and case.is_ready(@policy, asked_at)
      and (order.signal is :disconnect) == (case.stage is :canceled)
  }

  claim if result is some(order) {
    session = order.blocker.session
    order.follows_cancel
      == (session.transaction is some(transaction) and @remembers_cancel(session.id, transaction))
  }

  // No blocker that's ready is passed over, except for one that has done at least as much harm.
  claim every _, case in @cases {
    if case.is_ready(@policy, asked_at) {
      result is some(order) and not case.tally.harm.exceeds(order.harm)
    }
  }

  orders = @cases.filter_map((_, case) => {
    signal = try case.next_signal(@policy, asked_at)
    Case { blocker, seen_at, .. } = case
    follows_cancel = @cancels.has_reached(blocker.session.id, blocker.session.transaction)
    Order { signal, blocker, harm: case.tally.harm, seen_at, follows_cancel }
  })

  orders.max_by(order => (order.harm.delay, order.harm.waiters))
}

spec fn Breaker.changes_only(self, id: SessionId, before: Breaker) -> Bool {
  @policy == before.policy and every other: SessionId {
    other == id or identical(@cases.get(other), before.cases.get(other))
  }
}

spec fn Breaker.keeps_harm_and_reports(self, before: Breaker) -> Bool {
  every id: SessionId {
    identical(@cases.get(id)?.tally, before.cases.get(id)?.tally)
      and @report_of(id) == before.report_of(id)
  }
}

// Records that the database confirmed this order, which has to be the latest one.
pub fn Breaker.record_sent(edit self, order: Order, now: MonotonicTime) -> Notice {
  claim @changes_only(order.blocker.session.id, old self) and @keeps_harm_and_reports(old self)
  claim @report_of(order.blocker.session.id) == result.report
  claim @cases.get(order.blocker.session.id) is some(case)
    and case.due_at == now + @policy.grace
    and case.stage == if order.signal is :cancel { Stage.canceled } else { Stage.disconnected }
  claim if order.signal is :cancel { @warning_of(order.blocker.session.id) == order.warning() }
  claim every id: SessionId {
    every transaction: TransactionId {
      session = order.blocker.session
      @remembers_cancel(id, transaction)
        == if order.signal is :cancel and session.id == id and session.transaction is not none {
          session.transaction == transaction
        } else {
          (old self).remembers_cancel(id, transaction)
        }
    }
  }

  edit case = @cases.get(order.blocker.session.id) else panic("an order comes from a case")
  case.due_at = now + @policy.grace
  (stage, event): (Stage, Event) = match order.signal {
    :cancel => (:canceled, :canceled)
    :disconnect => (:disconnected, :disconnected)
  }

  case.stage = stage
  if order.signal is :cancel {
    case.warning = order.warning()
    @cancels.add(order.blocker.session, case.forget_at)
  }

  case.notice(event)
}

// Has the same signal tried again later. A cancel that may have been lost never counts as a
// warning.
pub fn Breaker.record_unsent(edit self, order: Order, now: MonotonicTime) {
  claim @changes_only(order.blocker.session.id, old self) and @keeps_harm_and_reports(old self)
  claim @cases.get(order.blocker.session.id)?.stage
    == (old @cases).get(order.blocker.session.id)?.stage
  claim @warning_of(order.blocker.session.id) == (old self).warning_of(order.blocker.session.id)

  claim identical(@cancels, old @cancels)

  // It never cuts a waiting period short.
  claim @cases.get(order.blocker.session.id) is some(case)
    and (old @cases).get(order.blocker.session.id) is some(earlier)
    and case.due_at == max(earlier.due_at, now + @policy.retry_after)

  edit case = @cases.get(order.blocker.session.id) else panic("an order comes from a case")
  case.due_at = max(case.due_at, now + @policy.retry_after)
}
