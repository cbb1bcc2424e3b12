// What one look at the database shows: who is connected, and who is waiting for whom.
import sql
import ./queries { Query }

// Postgres reuses a session's number, so it takes the start time as well to tell sessions apart.
// That time is hidden for a session that our role may not see, or that's still connecting.
pub data SessionId { number: Int, started_at: Moment? }

// Tells one session's transactions apart. Those that are sent in one message all have the same
// start time, so it takes Postgres's virtual id as well. That's missing if one was just beginning
// or ending.
pub data TransactionId { started_at: Moment, virtual_id: Text? }

pub type Kind =
  | client  // an ordinary session, which we could cancel
  | system  // one of Postgres's own, such as autovacuum or replication
  | other_database
  | prepared_transaction  // holds locks, but has no process to signal
  | out_of_reach          // our role may not see it, or may not signal it
  | connecting            // waiting for a lock before it can run its first query

pub Kind is sql.Row

pub data Session {
  id: SessionId,
  kind: Kind = :client,
  user: Text,
  application: Text,
  query: Query,  // the running query, or else the last one
  query_started_at: Moment?,
  transaction: TransactionId?,  // none if it has no open transaction, or Postgres doesn't say
  blocked_by: List<Int> = [],
  waiting_since: Moment? = none,
  // It's behind another session that's waiting for the same row.
  is_in_line_for_row: Bool = false,
}

// Every time in a snapshot is by the database's clock.
pub data Snapshot { taken_at: Moment, sessions: List<Session> }

pub spec fn Session.waits_for(self, other: Session) -> Bool { @blocked_by.has(other.id.number) }

pub spec fn Snapshot.shows_blocking(self, session: Session) -> Bool {
  any at in 0..@sessions.size {
    @sessions[at] == session
      and any other in 0..@sessions.size { other != at and @sessions[other].waits_for(session) }
  }
}

pub spec fn Snapshot.shows_id_blocking(self, id: SessionId) -> Bool {
  any session in @sessions { session.id == id and @shows_blocking(session) }
}

// Whether `waiter` waits for `ahead`, directly or through at most `through` others.
pub spec fn Snapshot.shows_behind(self, waiter: Session, ahead: Session, through: Int) -> Bool {
  waiter.waits_for(ahead)
    or (through > 0 and any next in @sessions {
      waiter.waits_for(next) and @shows_behind(next, ahead, through - 1)
    })
}

// The real database's snapshots do both of these, but the proofs don't take that for granted.
pub spec fn Snapshot.lists_each_once(self) -> Bool { @sessions.all_distinct(session => session.id) }

pub spec fn Snapshot.uses_each_number_once(self) -> Bool {
  @sessions.all_distinct(session => session.id.number)
}

pub fn Session.work_started_at(self) -> Moment? { @transaction?.started_at else @query_started_at }

// Whether two sightings of one session show the same transaction, or else the same query.
pub fn Session.has_same_work(self, other: Session) -> Bool {
  if @transaction is none or other.transaction is none {
    @work_started_at() == other.work_started_at()
  } else {
    @transaction == other.transaction
  }
}

pub fn Session.is_root(self) -> Bool {
  claim result == (@blocked_by.size == 0)

  @blocked_by.is_empty()
}

// A wait can begin while the snapshot is being taken, and has then caused no delay yet.
pub fn Session.delay(self, now: Moment) -> Duration {
  claim result.micros()
    == if @waiting_since is some(since) { max(now.micros() - since.micros(), 0) } else { 0 }

  if @waiting_since is some(since) and since < now { now - since } else { 0s }
}
