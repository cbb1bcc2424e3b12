// Remembers the transactions that a cancel has reached, even once their jams have ended.
import ./blockers { Blocker }
import ./sessions { Session, SessionId, Snapshot, TransactionId }

data Canceled { transaction: TransactionId, forget_at: MonotonicTime }

pub type Cancels { by_session: Map<SessionId, Canceled> }

pub fn Cancels.new() -> Cancels { Cancels { by_session: Map() } }

pub fn Cancels.has_reached(self, id: SessionId, transaction: TransactionId?) -> Bool {
  @by_session.get(id) is some(canceled) and transaction == canceled.transaction
}

pub fn Cancels.session_numbers(self) -> List<Int> { @by_session.map((id, _) => id.number) }

pub fn Cancels.add(edit self, session: Session, forget_at: MonotonicTime) {
  transaction = session.transaction else return
  @by_session[session.id] = Canceled { transaction, forget_at }
}

// Forgets each transaction that has ended, or has blocked nobody for `forget_after`.
pub fn Cancels.observe(
  edit self,
  snapshot: Snapshot,
  blocking: Map<SessionId, Blocker>,
  now: MonotonicTime,
  forget_after: Duration,
) {
  claim every id: SessionId {
    every transaction: TransactionId {
      @has_reached(id, transaction)
        == ((old @by_session).get(id) is some(earlier)
          and earlier.transaction == transaction
          and (blocking.has(id) or now < earlier.forget_at)
          and any session in snapshot.sessions {
            session.id == id and session.transaction == transaction
          })
    }
  }

  var kept = Map<SessionId, Canceled>()
  for session in snapshot.sessions {
    canceled = @by_session.get(session.id) else continue
    if session.transaction != canceled.transaction { continue }

    if blocking.has(session.id) {
      kept[session.id] = Canceled { ..canceled, forget_at: now + forget_after }
    } else if now < canceled.forget_at {
      kept[session.id] = canceled
    }
  }

  @by_session = kept
}
