// A cancel is remembered in two ways, which answer different questions and end at different times.
//
// A `Cancel` belongs to one jam, and shows whether its blocker has moved on since. A new query
// counts as moving on, which ends the jam and drops its `Cancel`. But a job of short queries could
// get away like that for ever, so `CanceledTransactions` outlasts the jams. It shows when a cancel
// is the second in one transaction, and after that one a new query no longer counts.
import ./blockers { Blocker }
import ./sessions { Session, SessionId, Snapshot, TransactionId }

// What the last poll before a cancel showed the session doing.
pub data Cancel {
  query_start: Moment?,
  transaction: TransactionId?,
  is_second: Bool,  // An earlier cancel had reached the session in that transaction.
}

// Whether the session is blocking, or else is in an open transaction and hasn't moved on.
pub spec fn Cancel.is_ignored_by(self, id: SessionId, snapshot: Snapshot) -> Bool {
  snapshot.shows_id_blocking(id) or any session in snapshot.sessions {
    session.id == id
      and session.transaction is not none
      and (session.query_started_at == @query_start
        or (@is_second and session.transaction == @transaction))
  }
}

// Whether a later query counts as letting go. The session may have released its locks and taken new
// ones. But the cancel may also have fallen between two queries, so a transaction only gets the
// benefit of that doubt once.
pub fn Cancel.has_moved_on(self, later: Session) -> Bool {
  later.query_started_at != @query_start and not (@is_second and later.transaction == @transaction)
}

data Canceled { transaction: TransactionId, forget_at: MonotonicTime }

pub type CanceledTransactions { by_session: Map<SessionId, Canceled> }

pub fn CanceledTransactions.new() -> CanceledTransactions {
  CanceledTransactions { by_session: Map() }
}

pub fn CanceledTransactions.has_reached(self, id: SessionId, transaction: TransactionId?) -> Bool {
  @by_session.get(id) is some(canceled) and transaction == canceled.transaction
}

pub fn CanceledTransactions.session_numbers(self) -> List<Int> {
  @by_session.map((id, _) => id.number)
}

pub fn CanceledTransactions.add(edit self, session: Session, forget_at: MonotonicTime) {
  transaction = session.transaction else return
  @by_session[session.id] = Canceled { transaction, forget_at }
}

// Forgets each transaction that has ended, or has blocked nobody for `forget_after`.
pub fn CanceledTransactions.observe(
  edit self,
  snapshot: Snapshot,
  blocking: Map<SessionId, Blocker>,
  now: MonotonicTime,
  forget_after: Duration,
) {
  claim every id: SessionId {
    every transaction: TransactionId {
      @has_reached(id, transaction)
        == ((old @by_session).get(id) is some(earlier)
          and earlier.transaction == transaction
          and (blocking.has(id) or now < earlier.forget_at)
          and any session in snapshot.sessions {
            session.id == id and session.transaction == transaction
          })
    }
  }

  var kept = Map<SessionId, Canceled>()
  for session in snapshot.sessions {
    canceled = @by_session.get(session.id) else continue
    if session.transaction != canceled.transaction { continue }

    if blocking.has(session.id) {
      kept[session.id] = Canceled { ..canceled, forget_at: now + forget_after }
    } else if now < canceled.forget_at {
      kept[session.id] = canceled
    }
  }

  @by_session = kept
}
