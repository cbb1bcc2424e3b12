// Finds the front of each chain: its root, or a session that's in a protected root's place.
part proofs/fronts

import ./chains { Chains }
import ./protection { Protected }
import ./sessions { Session, Snapshot }

pub spec fn is_front_of_chain(session: Session, snapshot: Snapshot, protected: Protected) -> Bool {
  session.is_root() or may_stand_in(session, snapshot, protected)
}

spec fn may_stand_in(session: Session, snapshot: Snapshot, protected: Protected) -> Bool {
  opaque
  is_bottleneck(session.id.number, snapshot, protected) and any depth: Size {
    every ahead in session.blocked_by { is_immovable(ahead, depth, snapshot, protected) }
  }
}

// Whether this session holds up somebody who isn't just in line for a row, and whom no other
// protected session does. Canceling any other waiter would just move the next one up the line.
spec fn is_bottleneck(number: Int, snapshot: Snapshot, protected: Protected) -> Bool {
  any waiter in snapshot.sessions { holds_up(number, waiter, snapshot, protected) }
}

spec fn holds_up(number: Int, waiter: Session, snapshot: Snapshot, protected: Protected) -> Bool {
  waiter.blocked_by.has(number)
    and not waiter.is_in_line_for_row
    and every other in snapshot.sessions {
      if waiter.waits_for(other) and protected.covers(other) { other.id.number == number }
    }
}

// Whether this session wouldn't be eligible, even with nobody eligible ahead of it.
spec fn is_spared(session: Session, snapshot: Snapshot, protected: Protected) -> Bool {
  opaque
  protected.covers(session)
    or not (session.is_root() or is_bottleneck(session.id.number, snapshot, protected))
}

// Whether this session and all those ahead of it are listed and spared, and every chain from it
// ends within `depth` sessions. So each ends at a protected root, and none reaches a deadlock.
spec fn is_immovable(number: Int, depth: Int, snapshot: Snapshot, protected: Protected) -> Bool {
  depth > 0 and any session in snapshot.sessions {
    session.id.number == number
      and is_spared(session, snapshot, protected)
      and every ahead in session.blocked_by { is_immovable(ahead, depth - 1, snapshot, protected) }
  }
}

pub spec fn has_only_immovable_ahead(
  session: Session,
  snapshot: Snapshot,
  protected: Protected,
) -> Bool {
  opaque
  any depth: Size {
    every ahead in session.blocked_by { is_immovable(ahead, depth, snapshot, protected) }
  }
}

// Whether the session would be at the front of its chain, if it held somebody up.
pub fn could_be_front(session: Session, chains: Chains, protected: Protected) -> Bool {
  claim result == has_only_immovable_ahead(session, chains.snapshot, protected)

  immovable = find_immovable(chains, protected, find_bottlenecks(chains.snapshot, protected))
  session.blocked_by.all(ahead => immovable.has(ahead))
}

// Returns whether each of the snapshot's sessions is at the front of its chain.
pub fn find(chains: Chains, protected: Protected) -> List<Bool> {
  spec snapshot = chains.snapshot
  claim result.size == snapshot.sessions.size
  claim every at in 0..snapshot.sessions.size {
    result[at] == is_front_of_chain(snapshot.sessions[at], snapshot, protected)
  }

  bottlenecks = find_bottlenecks(chains.snapshot, protected)
  immovable = find_immovable(chains, protected, bottlenecks)
  chains.snapshot.sessions.map(session => {
    session.is_root()
      or (bottlenecks.has(session.id.number)
        and session.blocked_by.all(ahead => immovable.has(ahead)))
  })
}

fn find_bottlenecks(snapshot: Snapshot, protected: Protected) -> Set<Int> {
  claim every number: Int {
    result.has(number) == is_bottleneck(number, snapshot, protected)
  }

  protected_numbers = find_protected(snapshot, protected)
  var bottlenecks = Set<Int>()
  for at, waiter in snapshot.sessions {
    invariant every number: Int {
      bottlenecks.has(number)
        == any i in 0..at { holds_up(number, snapshot.sessions[i], snapshot, protected) }
    }

    if waiter.is_in_line_for_row { continue }

    protected_ahead = waiter.blocked_by.filter(number => protected_numbers.has(number))
    culprits = waiter.blocked_by.filter(number => protected_ahead.all(other => other == number))
    prove every number: Int {
      culprits.has(number) == holds_up(number, waiter, snapshot, protected)
    }

    bottlenecks.extend(culprits)
  }

  bottlenecks
}

fn find_protected(snapshot: Snapshot, protected: Protected) -> Set<Int> {
  claim every number: Int {
    result.has(number) == any session in snapshot.sessions {
      session.id.number == number and protected.covers(session)
    }
  }

  sessions = snapshot.sessions.filter(session => protected.reason(session) is not none)
  Set.of(sessions.map(session => session.id.number))
}

// Works back from the protected roots. A session is looked at again whenever one of its blockers
// turns out to be immovable.
fn find_immovable(chains: Chains, protected: Protected, bottlenecks: Set<Int>) -> Set<Int> {
  spec snapshot = chains.snapshot
  proved require every number: Int {
    bottlenecks.has(number) == is_bottleneck(number, snapshot, protected)
  }

  claim every number in result { is_immovable(number, result.size, snapshot, protected) }
  claim every number: Int {
    every depth: Size {
      if is_immovable(number, depth, snapshot, protected) { result.has(number) }
    }
  }

  sessions = chains.snapshot.sessions
  var immovable = Set<Int>()
  var to_check: List<Size> = List.filled_by(sessions.size, at => at)

  // How many of each session's blockers are known to be immovable. In a long line everyone waits
  // for all who are ahead, so it would be slow to start from the first at each look.
  var passed = List.filled(sessions.size, 0)
  while to_check.pop() is some(at) {
    invariant every number in immovable {
      is_immovable(number, immovable.size, snapshot, protected)
    }

    invariant every i in 0..sessions.size {
      0 <= passed[i] <= sessions[i].blocked_by.size
        and every j in 0..passed[i] { immovable.has(sessions[i].blocked_by[j]) }
    }

    invariant every i in 0..sessions.size {
      to_check.has(i) or is_settled(sessions[i], immovable, snapshot, protected)
    }

    session = sessions[at]
    is_worth_canceling = session.is_root() or bottlenecks.has(session.id.number)
    if is_worth_canceling and protected.reason(session) is none { continue }

    while session.blocked_by.get(passed[at]) is some(ahead) and immovable.has(ahead) {
      passed[at] += 1
    }

    prove is_spared(session, snapshot, protected)
    proof stays_immovable(immovable.size, snapshot, protected)
    prove if passed[at] == session.blocked_by.size {
      is_immovable(session.id.number, immovable.size + 1, snapshot, protected)
    }

    if passed[at] == session.blocked_by.size and immovable.add(session.id.number) {
      to_check.extend(chains.direct_waiters(at))
    }
  }

  prove every depth: Size {
    every number: Int {
      if is_immovable(number, depth, snapshot, protected) { immovable.has(number) }
    }
  } by {
    none_is_missed(immovable, depth, snapshot, protected)
  }

  immovable
}
