import system { FakeLog }
import ./breaker { Signal }
import ./protection { Protected }
import ./queries { Query }
import ./samples { backup, holder, snapshot, waiter }
import ./sessions { Session }

// A database where a cancel ends the transaction of any session that isn't stubborn.
shared type FakeDatabase {
  sessions: List<Session>,
  stubborn: List<Int> = [],
  is_down: Bool = false,
  received: List<(Signal, Int)> = [],
}

FakeDatabase is Database {
  fn list_sessions(self, followed: [Int]) -> Database.list_sessions {
    if @is_down { return :failed("it's down") }

    blocking = @sessions.flat_map(session => session.blocked_by)
    involved = @sessions.filter(session => {
      not session.is_root() or blocking.has(session.id.number) or followed.has(session.id.number)
    })

    :listed(snapshot(involved))
  }

  fn send(edit self, order: Order) -> Database.send {
    number = order.blocker.session.id.number
    if not @sessions.any(session => session.blocked_by.has(number)) { return :moved_on }

    @received.push((order.signal, number))
    if order.signal is :disconnect or not @stubborn.has(number) {
      for edit session in @sessions {
        session.blocked_by.retain(blocker => blocker != number)
        if session.id.number == number { session.transaction = none }
      }
    }

    :sent
  }
}

// Session 1 yields to a cancel, session 3 doesn't, session 5 is protected and session 7 is idle.
fn three_jams() -> FakeDatabase {
  sessions: List<Session> = [
    holder(1),
    waiter(2, [1], 3m),
    holder(3),
    waiter(4, [3], 2m),
    backup(5),
    waiter(6, [5]),
    holder(7),
  ]
  FakeDatabase { sessions, stubborn: [3] }
}

with Database = three_jams(), Log = FakeLog.new()

const policy = Policy {
  protected: Protected {},
  min_delay: 30s,
  patience: 2s,
  grace: 3s,
  retry_after: 3s,
  forget_after: 5m,
}

fn watch_for(time: Duration, is_dry_run: Bool = false) {
  tasks.cancel_when(() => run(policy, 1s, is_dry_run, _ => {}), () => { _ = tasks.sleep(time) })
}

test "each jam gets no more force than it needs" {
  watch_for(1m)
  expect Database.received == [(:cancel, 1), (:cancel, 3), (:disconnect, 3)]

  culprit = `held_up=1 user=site application=web query="update works set hits = ?"`
  expect Log.lines == [
    "watching the database",
    "session 1: jam (eligible) waiters=1 delay=180s {culprit}",
    "session 3: jam (eligible) waiters=1 delay=120s {culprit}",
    "session 5: jam (backup tool) waiters=1 delay=60s {culprit.replace("web", "pg_dump")}",
    "session 1: canceled",
    "session 1: let go",
    "session 3: canceled",
    "session 3: disconnected, since it held on after the cancel",
    "session 3: let go",
  ]
}

test "a jam's line ends with its source, in quotes even if it's a plain word" {
  (tag, source) = each(("controller:works,action:update", "works#update"), ("job:Sweep", "Sweep"))
  Database.sessions[0].query = Query("lock works /*{tag}*/")
  watch_for(1m)
  expect Log.lines[1].ends_with(" query=\"lock works\" source=\"{source}\"")
  expect Log.lines.count(line => line.contains("source=")) == 1
}

test "a dry run reports the jams, and sends nothing" {
  watch_for(1m, is_dry_run: true)
  expect Database.send never called
  expect Log.lines.count(line => line.contains(": jam ")) == 3
}

test "a cancel that wasn't confirmed is repeated, and not escalated" {
  Database.stubborn = [1]
  Database.send.answer_next(each(:timed_out, :malformed, :failed("denied"), :moved_on))
  watch_for(1m)
  expect Database.received == [(:cancel, 3), (:cancel, 1), (:disconnect, 1)]
}

test "an outage is logged once, and the work goes on after it" {
  Database.is_down = true
  _ = tasks.all(
    () => watch_for(2m),
    () => {
      _ = tasks.sleep(1m)
      Database.is_down = false
    },
  )

  expect Log.lines[..2]
    == ["can't list the sessions, but will keep trying: it's down", "watching the database"]
  expect Database.received == [(:cancel, 1), (:cancel, 3), (:disconnect, 3)]
}

test "a blocker is followed through a spell with no waiters, and an outage in it" {
  Database.sessions = [holder(3), waiter(4, [3])]
  _ = tasks.all(
    () => watch_for(2m),
    () => {
      _ = tasks.sleep(2.5s)
      Database.sessions = [holder(3)]
      _ = tasks.sleep(20s)
      Database.is_down = true
      _ = tasks.sleep(20s)
      expect Database.received == [(:cancel, 3)]
      Database.is_down = false
      Database.sessions.push(waiter(5, [3], 0s))
    },
  )

  expect Database.received == [(:cancel, 3), (:disconnect, 3)]
  expect Log.lines.count(line => line.contains(": jam ")) == 1
}

test "whichever calls are lost or late, the jams clear and only the stubborn one is disconnected" {
  simulate(() => watch_for(20s))
  watch_for(1m)

  expect Set.of(Database.received) == Set.of([(Signal.cancel, 1), (:cancel, 3), (:disconnect, 3)])
  expect Database.received.filter(signal => signal.1 == 3).first() == (Signal.cancel, 3)
}
