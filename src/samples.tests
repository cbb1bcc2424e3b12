// Sessions and snapshots for the tests.
import ./blockers { Blocker }
import ./chains { Harm }
import ./queries { Query }
import ./sessions { Session, SessionId, Snapshot, TransactionId }

// The database's clock, this long after the test began.
pub fn moment(elapsed: Duration) -> Moment { Moment.from_seconds(1_800_000_000) + elapsed }

pub fn transaction_at(started_at: Moment, count: Int = 1) -> TransactionId {
  TransactionId { started_at, virtual_id: "3/{count}" }
}

// A session that isn't waiting for anyone.
pub fn holder(number: Int) -> Session {
  Session {
    id: SessionId { number, started_at: moment(-1h) },
    user: "site",
    application: "web",
    query: Query("UPDATE works SET hits = {number}"),
    query_started_at: moment(-2m),
    transaction: transaction_at(moment(-10m)),
  }
}

// A session that had been waiting for this long when the test began.
pub fn waiter(number: Int, blocked_by: [Int], waited: Duration = 1m) -> Session {
  Session { ..holder(number), blocked_by: copy blocked_by, waiting_since: moment(-waited) }
}

// As Postgres shows a session when `track_activities` is off.
pub fn untracked(session: Session) -> Session {
  Session { ..session, query_started_at: none, transaction: none }
}

pub fn backup(number: Int) -> Session { Session { ..holder(number), application: "pg_dump" } }

pub fn importer(session: Session) -> Session { Session { ..session, application: "importer" } }

// A blocker with one waiter, who had been waiting for a minute when the test began.
pub fn root(session: Session) -> Blocker {
  harm = Harm { waiters: 1, delay: 1m, held_up: 1 }
  Blocker { session, position: 0, is_at_front: true, harm, oldest_wait: moment(-1m) }
}

pub fn snapshot(sessions: [Session], elapsed: Duration = 0s) -> Snapshot {
  Snapshot { taken_at: moment(elapsed), sessions: copy sessions }
}
