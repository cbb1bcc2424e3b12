// All that the program asks of the database. src/postgres.stet provides it.
import ./breaker { Order }
import ./sessions { Snapshot }

pub port Database {
  // Lists those who wait, those whom they wait for, and any who have one of these numbers.
  list_sessions(followed: [Int]) within 10s -> listed(Snapshot) | failed(Text)

  // Sends nothing, and answers `moved_on`, unless it's still the same session and still blocks one
  // of the waits that the order's snapshot showed.
  send(order: Order) within 10s -> sent | moved_on | failed(Text)
}

pub data Unavailable { reason: Text }

pub fn take_snapshot(followed: [Int] = []) -> Snapshot {
  match Database.list_sessions(followed) {
    :listed(snapshot) => snapshot
    :failed(reason) => fail Unavailable { reason }
    :timed_out | :canceled | :malformed | :cut_short(_) => fail Unavailable { reason: "no answer" }
  }
}
