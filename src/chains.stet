// Follows the chains of waiting sessions, and totals the delay behind each blocker.
import ./sessions { Session, Snapshot }

pub data Harm { waiters: Size, delay: Duration }

// Who waits for whom. A session is named by its position in the snapshot.
pub type Chains { pub readonly snapshot: Snapshot, waiters_by_number: Map<Int, List<Size>> }

pub fn Chains.new(take snapshot: Snapshot) -> Chains {
  var waiters_by_number = Map<Int, List<Size>>()
  for at, session in snapshot.sessions {
    for number in session.blocked_by { waiters_by_number.get_or_insert(number, []).push(at) }
  }

  Chains { snapshot, waiters_by_number }
}

// Returns the sessions that wait for this one directly.
pub fn Chains.direct_waiters(self, blocker: Size) -> [Size] {
  @waiters_by_number.get(@snapshot.sessions[blocker].id.number) else []
}

// Returns the blocker, and then everyone who waits for it, directly or through others.
fn Chains.pileup(self, blocker: Size) -> List<Size> {
  var found: List<Size> = [blocker], next = 0
  var is_found = List.filled(@snapshot.sessions.size, false)
  is_found[blocker] = true
  while next < found.size {
    for waiter in @direct_waiters(found[next]) {
      if is_found[waiter] { continue }
      is_found[waiter] = true
      found.push(waiter)
    }

    next += 1
  }

  found
}

pub fn Chains.harm(self, blocker: Size) -> Harm {
  waiters = @pileup(blocker)[1..]
  var delay = 0s
  for waiter in waiters {
    delay += @snapshot.sessions[waiter].delay(@snapshot.taken_at)
  }

  Harm { waiters: waiters.size, delay }
}
