// All that the program asks of the database. src/postgres.stet provides it.
import ./breaker { Order }
import ./sessions { Snapshot }

pub port Database {
  list_sessions() within 10s -> listed(Snapshot) | failed(Text)

  // Sends nothing, and answers `moved_on`, unless it's still the same session and still blocks one
  // of the waits that the order's snapshot showed.
  send(order: Order) within 10s -> sent | moved_on | failed(Text)
}

pub data Unavailable { reason: Text }

pub fn take_snapshot() -> Snapshot {
  match Database.list_sessions() {
    :listed(snapshot) => snapshot
    :failed(reason) => fail Unavailable { reason }
    :timed_out | :canceled | :malformed | :cut_short(_) => fail Unavailable { reason: "no answer" }
  }
}
