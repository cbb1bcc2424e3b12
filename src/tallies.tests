import ./samples { moment, untracked, waiter }

// Session 2, in a query that began at `query` and a wait that began at `since`.
fn stuck(query: Duration, since: Duration) -> Session {
  Session { ..waiter(2, [1], -since), query_started_at: moment(query) }
}

// Each session comes with the time of the poll that showed it.
fn harm_of(sightings: [(Session, Duration)]) -> Harm {
  var tally = Tally.new()
  for (session, now) in sightings { tally.add(tally.counted_id(session), session, moment(now)) }
  tally.harm
}

test "a wait counts once, at the longest that was seen, even if the clock is set back" {
  expect harm_of([(stuck(0s, 0s), 1s), (stuck(0s, 0s), 3s), (stuck(0s, 0s), 2s)])
    == Harm { waiters: 1, delay: 3s, held_up: 1 }
}

test "a session that gives up and tries again is one waiter, with another query" {
  expect harm_of([(stuck(0s, 0s), 2s), (stuck(3s, 3s), 4s)])
    == Harm { waiters: 1, delay: 3s, held_up: 2 }
}

test "a query that moves up a line waits twice, and time that overlaps counts once" {
  expect harm_of([(stuck(0s, 0s), 2s), (stuck(0s, 1s), 5s)])
    == Harm { waiters: 1, delay: 5s, held_up: 1 }
}

test "a newcomer with a waiter's number is another waiter" {
  newcomer = Session { ..stuck(0s, 0s), id: SessionId { number: 2, started_at: moment(0s) } }
  expect harm_of([(stuck(0s, 0s), 2s), (newcomer, 3s)])
    == Harm { waiters: 2, delay: 5s, held_up: 2 }
}

test "if Postgres doesn't say when queries began, they're known by their waits" {
  (first, second) = (untracked(stuck(0s, 0s)), untracked(stuck(0s, 3s)))
  expect harm_of([(first, 1s), (first, 2s), (second, 4s)])
    == Harm { waiters: 1, delay: 3s, held_up: 2 }
}

test "a waiter with neither time has one query, which doesn't count again once it has a time" {
  timed = untracked(stuck(0s, 0s))
  untimed = Session { ..timed, waiting_since: none }
  expect harm_of([(untimed, 0s)]) == Harm { waiters: 1, delay: 0s, held_up: 1 }
  expect harm_of([(untimed, 0s), (timed, 1s)]) == Harm { waiters: 1, delay: 1s, held_up: 1 }
}

fn connecting(session: Session) -> Session {
  Session { ..untracked(session), id: SessionId { ..session.id, started_at: none } }
}

// Each poll comes a second after the last, and may show a new wait.
test "a session does the same harm, however long it was connecting for" (
  begins_wait: List<Bool>,
  connected_at: u8,
) {
  var plain = List<(Session, Duration)>(), late = List<(Session, Duration)>(), since = 0s
  for poll, is_new in begins_wait {
    if is_new { since = 1s * poll }
    session = untracked(stuck(since, since))
    plain.push((session, 1s * (poll + 1)))
    late.push((if poll < connected_at { connecting(session) } else { session }, 1s * (poll + 1)))
  }

  expect harm_of(late) == harm_of(plain)
}

test "a session is the one that was connecting just if it had begun by then" {
  (began, waiters) = each((-1s, 1), (2s, 1), (2s + 1us, 2))
  later = Session { ..stuck(3s, 3s), id: SessionId { number: 2, started_at: moment(began) } }
  expect harm_of([(connecting(stuck(0s, 0s)), 2s), (later, 4s), (later, 5s)])
    == Harm { waiters, delay: 4s, held_up: 2 }
}
