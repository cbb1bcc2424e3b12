// Rules that have to hold in any traffic. These don't rely on the model.
import random
import system { FakeDisk }
import tasks
import /src/journal
import /src/queries { Query }
import /src/sessions { Session, SessionId }
import ./runs { Run, policy }
import ./traffic { five_sessions, sessions_behind, stir }

// This goes only by what the polls show and the notices say, and knows nothing of being quiet.
test "whatever came before, a root that has waited its turn is spared for the whole patience" (
  seed: u64,
) {
  var rng = random.new(seed), run = Run.new()
  var sessions = five_sessions()
  var roots = Set<SessionId>(), reported = Set<SessionId>(), has_waited = Set<SessionId>()
  var spared_until = Map<SessionId, Int>()
  for now in 0..150 {
    stir(edit sessions, now, edit rng)

    for session in sessions {
      id = session.id
      if sessions_behind(session, sessions).is_empty() {
        if roots.has(id) and not reported.has(id) and not session.is_root() { has_waited.add(id) }
        continue
      }

      if session.is_root() { roots.add(id) } else { roots.swap_remove(id) }
      if has_waited.swap_remove(id) { spared_until[id] = now + policy.patience.seconds() }
    }

    for notice in run.poll_once(sessions) {
      id = notice.blocker.session.id
      expect not has_waited.has(id) and now >= (spared_until.get(id) else 0)
      if notice.event is :let_go { reported.swap_remove(id) } else { reported.add(id) }
    }
  }
}

test "every entry of a jam has the work_start and the query that it was reported with" (seed: u64)
    with Fs, Disk, FileInfo, FileControl = FakeDisk.new() {
  var rng = random.new(seed), run = Run.new()
  var sessions = five_sessions()
  var as_reported = Map<Int, Session>(), expected = List<(Moment?, Text, Text?)>()
  is_saved = journal.keep(
    "journal",
    record => for now in 0..150 {
      stir(edit sessions, now, edit rng)
      for edit session in sessions {
        session.query = Query("lock t{now}" + if now % 3 == 0 { "" } else { " /*job:j{now}*/" })
      }

      for notice in run.poll_once(sessions) {
        number = notice.blocker.session.id.number
        if notice.event is :jam { as_reported[number] = sessions[number] }
        was = as_reported.get(number) else panic("a jam is reported first")
        work_start = was.transaction?.started_at else was.query_started_at
        expected.push((work_start, was.query.shape(), was.query.source()))
        record(notice)
      }

      _ = tasks.sleep(1s)
    },
  )

  var saved = List<(Moment?, Text, Text?)>()
  damaged = journal.each_entry("journal", entry => {
    saved.push((entry.work_start, entry.shape, entry.source))
  })

  expect is_saved and damaged == 0 and saved == expected
}

test "tags never change who is reported or signaled" (seed: u64) {
  var rng = random.new(seed), plain = Run.new(), with_tags = Run.new()
  var sessions = five_sessions()
  for _ in 0..150 {
    stir(edit sessions, plain.second, edit rng)

    tagged = sessions.map(session => {
      tag = ["application:importer", "job:pg_dump", "controller:a,action:b"][rng.below(3)]
      Session { ..session, query: Query("UPDATE works SET hits = {session.id.number} /*{tag}*/") }
    })

    expect with_tags.poll(1, tagged) == plain.poll(1, sessions)
  }
}
