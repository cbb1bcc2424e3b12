// Lists the sessions that block others, and says which of them may be canceled.
import ./chains { Chains, Harm }
import ./protection { Protected, Reason }
import ./sessions { Session, Snapshot }

pub type Standing =
  | eligible
  | protected(Reason)
  | waiting_too  // The trouble is further up its chain.

pub fn Standing.description(self) -> Str {
  match self {
    :eligible => "eligible"
    :protected(reason) => reason.description
    :waiting_too => "waiting too"
  }
}

pub data Blocker {
  session: Session,
  standing: Standing,
  harm: Harm,
  oldest_wait: Moment?,  // when the oldest of its direct waiters began to wait
}

// Returns the blockers, with the most harmful first.
pub fn find(snapshot: Snapshot, protected: Protected) -> List<Blocker> {
  spec sessions = snapshot.sessions
  claim every i in 0..sessions.size {
    if any j in 0..sessions.size { j != i and sessions[j].waits_for(sessions[i]) } {
      any blocker in result { blocker.session == sessions[i] }
    }
  }

  claim every blocker in result {
    any at in 0..sessions.size {
      blocker.session == sessions[at] and blocker.harm == Chains.new(snapshot).harm(at)
    }
  }

  claim every blocker in result { snapshot.shows_blocking(blocker.session) }
  claim every blocker in result {
    (blocker.standing is :protected(_)) == protected.covers(blocker.session)
  }

  claim every blocker in result {
    if blocker.session.is_root() { blocker.standing is not :waiting_too }
  }

  claim if snapshot.lists_each_once() { result.all_distinct(blocker => blocker.session.id) }
  claim every i in 0..result.size {
    every j in i..result.size { not result[j].harm.exceeds(result[i].harm) }
  }

  chains = Chains.new(snapshot)
  protected_roots = Set.of(
    snapshot.sessions
      .filter(session => session.is_root() and protected.reason(session) is not none)
      .map(session => session.id.number)
  )

  var blockers = List<Blocker>()
  for at, session in snapshot.sessions {
    harm = chains.harm(at)
    if harm.waiters == 0 { continue }

    standing: Standing = if protected.reason(session) is some(reason) {
      :protected(reason)
    } else if session.is_root() or stands_in_for_root(chains, at, protected_roots) {
      :eligible
    } else {
      :waiting_too
    }

    oldest_wait =
      chains.direct_waiters(at).filter_map(waiter => snapshot.sessions[waiter].waiting_since).min()
    blockers.push(Blocker { session, standing, harm, oldest_wait })
  }

  blockers.sort_by(blocker => (-blocker.harm.delay, -blocker.harm.waiters))
  blockers
}

// Whether this session waits only for protected roots, and holds up somebody whom those wouldn't.
// Canceling any other waiter would just move the next one to the front of the line.
fn stands_in_for_root(chains: Chains, at: Size, protected_roots: Set<Int>) -> Bool {
  sessions = chains.snapshot.sessions
  if not sessions[at].blocked_by.all(number => protected_roots.has(number)) { return false }

  chains.direct_waiters(at).any(waiter => {
    not sessions[waiter].is_in_line_for_row
      and not sessions[waiter].blocked_by.any(number => protected_roots.has(number))
  })
}
