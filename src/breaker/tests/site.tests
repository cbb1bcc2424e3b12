// Runs the breaker on a site that takes generated steps, and may lose its signals.
import /src/blockers
import /src/breaker { Event }
import /src/samples { holder, moment, snapshot, transaction_at, waiter }
import /src/sessions { Session, SessionId }
import ./runs { Run, policy, two_jams }

type Number = Int where 1 <= it <= 4

// What can happen on the site. A signal frees nothing here, until a later step says so.
type Step =
  | waits(Number, Number)
  | releases(Number)
  | begins_transaction(Number)
  | is_replaced(Number)
  | becomes_importer(Number)
  | polls(Number, is_lost: Bool)

type Site {
  run: Run,
  sessions: List<Session>,
  reported: Map<SessionId, Event> = Map(),  // the last thing that was reported of each open jam
  delays: Map<SessionId, List<Duration>> = Map(),  // its delay at each poll since it was reported
}

fn Site.take_step(edit self, step: Step) {
  now = moment(1s * @run.second - 500ms)
  match step {
    :waits(waiting, blocker) => {
      @sessions[waiting - 1].blocked_by = [blocker]
      @sessions[waiting - 1].waiting_since = now
    }
    :releases(number) => {
      for edit session in @sessions { session.blocked_by.retain(blocker => blocker != number) }
    }
    :begins_transaction(number) => @sessions[number - 1].transaction = transaction_at(now)
    :is_replaced(number) => {
      @sessions[number - 1] = Session {
        ..holder(number),
        id: SessionId { number, started_at: now },
      }
    }
    :becomes_importer(number) => @sessions[number - 1].application = "importer"
    :polls(times, is_lost) => for _ in 0..times * 2 { @poll(is_lost) }
  }
}

fn Site.poll(edit self, is_lost: Bool) {
  found = blockers.find(snapshot(@sessions, 1s * @run.second), policy.protected)
  for notice in @run.poll_once(@sessions, _ => is_lost) {
    id = notice.blocker.session.id
    expected_before: List<Event?> = match notice.event {
      :jam => [none]
      :canceled => [Event.jam]
      :disconnected => [Event.canceled]
      :lingering => [Event.disconnected]
      :let_go => [Event.jam, Event.canceled, Event.disconnected, Event.lingering]
    }

    expect expected_before.has(@reported.swap_remove(id))
    if notice.event is not :let_go { @reported[id] = notice.event }
    if notice.event is :let_go {
      expect @delays.swap_remove(id)?.max() is some(peak) and notice.harm.delay >= peak
    }

    if notice.event is :canceled | :disconnected {
      expect @sessions[id.number - 1].id == id and @sessions[id.number - 1].application == "web"
      expect @sessions.any(other => other.id != id and other.blocked_by.has(id.number))
    }
  }

  for blocker in found {
    id = blocker.session.id
    if @reported.has(id) { @delays.get_or_insert(id, []).push(blocker.harm.delay) }
  }
}

test "any jam is reported once, escalates in order and ends with at least its peak" (
  steps: List<Step>,
) {
  var site = Site { run: Run.new(), sessions: two_jams }
  for step in steps { site.take_step(step) }

  // However it got here, a blocker that stays put is disconnected in the end.
  site.sessions = [site.sessions[0]] + [waiter(2, [1])]
  site.sessions[0].blocked_by = []
  for _ in 0..8 { site.poll(is_lost: false) }
  if site.sessions[0].application == "web" {
    expect site.reported.get(site.sessions[0].id) is some(:disconnected | :lingering)
  }

  site.sessions = []
  site.poll(is_lost: false)
  expect site.reported.is_empty()
}
