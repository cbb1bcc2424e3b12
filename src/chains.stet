// Follows the chains of waiting sessions, and totals the delay behind each blocker.
import ./sessions { Session, Snapshot }

// `waiters` counts sessions, and `held_up` their queries. In one snapshot, each has just one.
pub data Harm { waiters: Size, delay: Duration, held_up: Size }

pub spec fn Harm.exceeds(self, other: Harm) -> Bool {
  @delay > other.delay or (@delay == other.delay and @waiters > other.waiters)
}

// Who waits for whom. A session is named by its position in the snapshot.
pub type Chains { pub readonly snapshot: Snapshot, waiters_by_number: Map<Int, List<Size>> }
  claim indexes(@waiters_by_number, @snapshot.sessions)

// The map has all of these sessions' waits, and nothing else.
spec fn indexes(waiters_by_number: Map<Int, List<Size>>, sessions: [Session]) -> Bool {
  (every number, waiters in waiters_by_number {
    every at in waiters { at < sessions.size and sessions[at].blocked_by.has(number) }
  })
    and every at in 0..sessions.size {
      every number in sessions[at].blocked_by {
        waiters_by_number.get(number) is some(waiters) and waiters.has(at)
      }
    }
}

pub fn Chains.new(take snapshot: Snapshot) -> Chains {
  claim result.snapshot == old snapshot

  var waiters_by_number = Map<Int, List<Size>>()
  for at, session in snapshot.sessions {
    for number in session.blocked_by { waiters_by_number.get_or_insert(number, []).push(at) }
  }

  Chains { snapshot, waiters_by_number }
}

// Returns the sessions that wait for this one directly.
pub fn Chains.direct_waiters(self, blocker: Size) -> [Size] {
  require blocker < @snapshot.sessions.size
  spec sessions = @snapshot.sessions
  claim every at in result {
    at < sessions.size and sessions[at].waits_for(sessions[blocker])
  }

  claim every at in 0..sessions.size {
    if sessions[at].waits_for(sessions[blocker]) { result.has(at) }
  }

  @waiters_by_number.get(@snapshot.sessions[blocker].id.number) else []
}

// Returns the blocker, and then everyone who waits for it, directly or through others.
pub fn Chains.pileup(self, blocker: Size) -> List<Size> {
  require blocker < @snapshot.sessions.size
  spec sessions = @snapshot.sessions
  claim result.first() == blocker and every at in result { at < sessions.size }

  // Nobody is listed twice.
  claim result.all_distinct(at => at)

  // Nobody is listed who isn't behind the blocker.
  claim every i in 1..result.size {
    any j in 0..i { sessions[result[i]].waits_for(sessions[result[j]]) }
  }

  // Nobody who is behind it is left out.
  claim every ahead in result {
    every at in 0..sessions.size {
      if sessions[at].waits_for(sessions[ahead]) { result.has(at) }
    }
  }

  var found: List<Size> = [blocker], next = 0
  var is_found = List.filled(@snapshot.sessions.size, false)
  is_found[blocker] = true
  while next < found.size {
    for waiter in @direct_waiters(found[next]) {
      if is_found[waiter] { continue }
      is_found[waiter] = true
      found.push(waiter)
    }

    next += 1
  }

  found
}

pub fn Chains.harm(self, blocker: Size) -> Harm {
  require blocker < @snapshot.sessions.size
  spec sessions = @snapshot.sessions
  spec behind = @pileup(blocker)[1..]
  claim result.waiters == behind.size and result.held_up == behind.size

  // A Duration stops at 2^60 microseconds, which is some 36,000 years.
  claim result.delay.micros()
    == min(behind.sum(at => sessions[at].delay(@snapshot.taken_at).micros()), 1 << 60)
  claim (result.waiters > 0)
    == any at in 0..sessions.size { at != blocker and sessions[at].waits_for(sessions[blocker]) }

  waiters = @pileup(blocker)[1..]
  var delay = 0s
  for waiter in waiters {
    delay += @snapshot.sessions[waiter].delay(@snapshot.taken_at)
  }

  Harm { waiters: waiters.size, delay, held_up: waiters.size }
}
