// The rules in NOTES.md, written slowly and plainly. Times are in seconds.
import random
import /src/blockers { Blocker }
import /src/breaker { Event }
import /src/chains { Harm }
import /src/samples { moment, snapshot, waiter }
import /src/sessions { Session, SessionId }
import ./runs { Run, policy }
import ./traffic { five_sessions, sessions_behind, stir }

data ModelJam {
  blocker: Blocker,
  blocked_at: Int,
  was_quiet: Bool = false,
  has_been_root: Bool = false,
  behind: List<(Session, Int)> = [],  // each session that a poll showed behind it, and when
  due_at: Int,
  events: List<Event> = [],
  canceled_as: Session? = none,
  was_second_cancel: Bool = false,
}

fn ModelJam.harm(self) -> Harm {
  var seconds = Set<(SessionId, Int)>(), queries = Set<(SessionId, Moment?)>()
  for (session, seen_at) in @behind {
    since = session.waiting_since else panic("every wait here has a start")
    for second in (since - moment(0s)).seconds()..seen_at { seconds.add((session.id, second)) }
    queries.add((session.id, session.query_started_at else session.waiting_since))
  }

  waiters = Set.of(@behind.map(((session, _)) => session.id)).size
  Harm { waiters, delay: 1s * seconds.size, held_up: queries.size }
}

fn ModelJam.lets_go(self, sessions: [Session], found: [Blocker], now: Int) -> Bool {
  was = @blocker.session
  session = sessions.first_where(other => other.id == was.id) else return true
  if not @blocker.is_at_front and @events.is_empty() and not @has_been_root { return true }

  if not @was_quiet and found.any(blocker => blocker.session.id == was.id) {
    has_lasting_wait = sessions.any(other => {
      other.blocked_by.has(was.id.number)
        and other.waiting_since is some(since)
        and since < moment(1s * @blocked_at)
    })

    is_unknown = session.work_started_at() is none and @events.last() == Event.canceled
    is_another = Set.of([was, session].filter_map(one => one.transaction)).size == 2
    return not has_lasting_wait
      and (is_unknown or is_another or session.work_started_at() != was.work_started_at())
  }

  blocks_nobody = found.all(blocker => blocker.session.id != was.id)
  with_reader = snapshot(sessions + [waiter(99, [was.id.number])])
  keeps_place = not was.is_root()
    and @blocker.is_at_front
    and blockers.find(with_reader, policy.protected)
      .any(blocker => blocker.session == session and blocker.is_at_front)
  waits_its_turn = @has_been_root and not session.is_root() and not keeps_place
  session.transaction is none
    or session.transaction != was.transaction
    or (blocks_nobody and now - @blocked_at >= 10)
    or (blocks_nobody and @events.is_empty() and waits_its_turn)
    or (@canceled_as is some(canceled)
      and canceled.query_started_at != session.query_started_at
      and not (@was_second_cancel and canceled.transaction == session.transaction))
}

data ModelCancel { session: Session, blocked_at: Int }
data Model { jams: List<ModelJam> = [], cancels: List<ModelCancel> = [] }
data Outcome { event: Event, id: SessionId, harm: Harm }

fn ModelCancel.reached(self, session: Session) -> Bool {
  session.id == @session.id
    and session.transaction is not none
    and session.transaction == @session.transaction
}

fn ModelJam.report(edit self, event: Event) -> Outcome {
  @events.push(event)
  Outcome { event, id: @blocker.session.id, harm: @harm() }
}

fn Model.observe(edit self, sessions: [Session], now: Int) -> List<Outcome> {
  found = blockers.find(snapshot(sessions, 1s * now), policy.protected)
  for edit cancel in @cancels {
    if found.any(blocker => cancel.reached(blocker.session)) { cancel.blocked_at = now }
  }

  @cancels.retain(cancel => {
    now - cancel.blocked_at < 10 and sessions.any(session => cancel.reached(session))
  })

  var outcomes = List<Outcome>()
  for edit case in @jams {
    if case.lets_go(sessions, found, now) and not case.events.is_empty() {
      outcomes.push(Outcome { event: :let_go, id: case.blocker.session.id, harm: case.harm() })
    }
  }

  @jams.retain(case => not case.lets_go(sessions, found, now))
  for blocker in found {
    if @jams.all(case => case.blocker.session.id != blocker.session.id) {
      @jams.push(ModelJam { blocker, blocked_at: now, due_at: now + 2 })
    }
  }

  for edit case in @jams {
    sighting = found.first_where(blocker => blocker.session.id == case.blocker.session.id)
    was_behind = not case.was_quiet and not case.blocker.is_at_front
    if case.events.is_empty() and (was_behind or sighting?.is_at_front == false) {
      case.due_at += 1
    }

    case.was_quiet = sighting is none
    case.blocker = sighting else continue
    if case.blocker.session.is_root() { case.has_been_root = true }
    case.blocked_at = now
    case.behind += sessions_behind(case.blocker.session, sessions).map(session => (session, now))
    if now < case.due_at or case.harm().delay < 30s { continue }

    if case.events.is_empty() and case.blocker.is_at_front { outcomes.push(case.report(:jam)) }
    if case.events.last() == Event.disconnected { outcomes.push(case.report(:lingering)) }
  }

  outcomes
}

// A tie may go either way, so this is told who was signaled.
fn Model.signal(edit self, chosen: SessionId?, now: Int) -> Outcome? {
  due = @jams.filter(case => {
    not case.was_quiet
      and case.blocker.standing() is :eligible
      and case.events.last() is some(:jam | :canceled)
      and case.due_at <= now
  })

  worst = try due.map(case => (case.harm().delay, case.harm().waiters)).max()
  expect due.any(case => {
    case.blocker.session.id == chosen and (case.harm().delay, case.harm().waiters) == worst
  })

  edit case = try @jams.first_where(case => case.blocker.session.id == chosen)
  case.due_at = now + 3
  if case.canceled_as is not none { return case.report(:disconnected) }
  case.canceled_as = case.blocker.session
  case.was_second_cancel = @cancels.any(cancel => cancel.reached(case.blocker.session))
  @cancels.push(ModelCancel { session: case.blocker.session, blocked_at: now })
  case.report(:canceled)
}

test "every notice and its harm are as a simple model has them" (seed: u64) {
  var rng = random.new(seed), run = Run.new(), model = Model {}
  var sessions = five_sessions()
  for now in 0..150 {
    stir(edit sessions, now, edit rng)

    notices = run.poll_once(sessions)
    actual = notices.map(notice => {
      Outcome { event: notice.event, id: notice.blocker.session.id, harm: notice.harm }
    })

    chosen = actual.first_where(outcome => outcome.event is :canceled | :disconnected)?.id

    var expected = model.observe(sessions, now)
    if model.signal(chosen, now) is some(signal) { expected.push(signal) }
    expect actual.size == expected.size and Set.of(actual) == Set.of(expected)
  }
}
