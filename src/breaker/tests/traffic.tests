// Five sessions that wait for each other at random, for tests that take many polls.
import random
import /src/samples { holder, importer, moment, transaction_at, untracked }
import /src/sessions { Session, SessionId }

pub fn five_sessions() -> List<Session> { List.filled_by(5, number => holder(number)) }

// Makes the changes that come before the poll at this second.
pub fn stir(edit sessions: List<Session>, second: Int, edit rng: random.Rng) {
  for _ in 0..rng.below(4) { change_one(edit sessions, second, edit rng) }
}

// The low numbers are mostly waited for, and the high ones mostly wait.
fn change_one(edit sessions: List<Session>, second: Int, edit rng: random.Rng) {
  number = rng.below(5)
  now = moment(1s * second)
  edit session = sessions[number]
  match rng.below(25) {
    0 => session = Session { ..holder(number), id: SessionId { number, started_at: now } }
    1 => session.transaction = if rng.below(3) == 0 { none } else { transaction_at(now) }
    2 => session = if rng.below(2) == 0 { untracked(session) } else { importer(session) }
    3..=5 => session.query_started_at = now
    6..=14 => if number > 0 or rng.below(8) == 0 {
      session.blocked_by = [rng.below(if rng.below(8) == 0 { 6 } else { max(number, 1) })]
      session.waiting_since = now - 1s * rng.below(20)
    }
    15 => if session.transaction is some(earlier) {
      session.transaction = transaction_at(earlier.started_at, second)
    }
    else => (session.blocked_by, session.waiting_since) = ([], none)
  }
}

pub fn sessions_behind(blocker: Session, sessions: [Session]) -> List<Session> {
  var ahead = Set.of([blocker.id.number])
  for _ in sessions {
    for other in sessions {
      if other.blocked_by.any(number => ahead.has(number)) { ahead.add(other.id.number) }
    }
  }

  sessions.filter(other => other.id != blocker.id and ahead.has(other.id.number))
}
