// Lists the sessions that block others, and says which of them may be canceled.
import ./chains { Chains, Harm }
import ./fronts { is_front_of_chain }
import ./protection { Protected, Reason }
import ./sessions { Session, Snapshot }

pub type Standing =
  | eligible
  | protected(Reason)
  | waiting_too  // The trouble is further up its chain.

pub fn Standing.description(self) -> Str {
  match self {
    :eligible => "eligible"
    :protected(reason) => reason.description
    :waiting_too => "waiting too"
  }
}

pub data Blocker {
  session: Session,
  position: Size,  // in the snapshot's list
  protection: Reason? = none,
  is_at_front: Bool,  // Otherwise it's only stuck in somebody else's jam.
  harm: Harm,
  oldest_wait: Moment?,  // when the oldest of its direct waiters began to wait
}

pub fn Blocker.standing(self) -> Standing {
  if @protection is some(reason) {
    :protected(reason)
  } else if @is_at_front {
    :eligible
  } else {
    :waiting_too
  }
}

spec fn is_oldest_wait(time: Moment?, blocker: Session, snapshot: Snapshot) -> Bool {
  opaque
  (time is none or any waiter in snapshot.sessions {
    waiter.waits_for(blocker) and waiter.waiting_since == time
  })
    and every waiter in snapshot.sessions {
      if waiter.waits_for(blocker) and waiter.waiting_since is some(since) {
        time is some(oldest) and oldest <= since
      }
    }
}

// Returns the blockers, with the most harmful first.
pub fn find(snapshot: Snapshot, protected: Protected) -> List<Blocker> {
  spec sessions = snapshot.sessions
  claim every i in 0..sessions.size {
    if any j in 0..sessions.size { j != i and sessions[j].waits_for(sessions[i]) } {
      any blocker in result { blocker.session == sessions[i] }
    }
  }

  claim every blocker in result {
    blocker.position < sessions.size
      and blocker.session == sessions[blocker.position]
      and blocker.harm == Chains.new(snapshot).harm(blocker.position)
  }

  claim every blocker in result { snapshot.shows_blocking(blocker.session) }
  claim every blocker in result {
    (blocker.standing() is :protected(_)) == protected.covers(blocker.session)
  }

  claim every blocker in result {
    if blocker.session.is_root() { blocker.standing() is not :waiting_too }
  }

  // Only the front of a chain is eligible.
  claim every blocker in result {
    blocker.is_at_front == is_front_of_chain(blocker.session, snapshot, protected)
      and (blocker.standing() is :eligible)
        == (blocker.is_at_front and not protected.covers(blocker.session))
  }

  // A session that's waiting itself is never given up just for those whom a protected one would
  // keep waiting anyway.
  claim every blocker in result {
    if blocker.standing() is :eligible and not blocker.session.is_root() {
      any waiter in sessions {
        waiter.waits_for(blocker.session) and every other in sessions {
          if waiter.waits_for(other) and protected.covers(other) {
            other.id.number == blocker.session.id.number
          }
        }
      }
    }
  }

  // Nobody is blamed who is behind an eligible session, however far.
  claim every blocker in result {
    every ahead in result {
      if snapshot.uses_each_number_once()
          and blocker.is_at_front
          and ahead.standing() is :eligible {
        not any through: Size {
          snapshot.shows_behind(blocker.session, ahead.session, through)
        }
      }
    }
  }

  // The oldest wait is what shows that a blocker hasn't let go, so it has to be a wait for it.
  claim every blocker in result {
    is_oldest_wait(blocker.oldest_wait, blocker.session, snapshot)
  }

  claim if snapshot.lists_each_once() { result.all_distinct(blocker => blocker.session.id) }
  claim every i in 0..result.size {
    every j in i..result.size { not result[j].harm.exceeds(result[i].harm) }
  }

  chains = Chains.new(snapshot)
  is_at_front = fronts.find(chains, protected)

  var blockers = List<Blocker>()
  for at, session in snapshot.sessions {
    // Each blocker comes from an earlier position, so this session isn't among them yet.
    invariant every blocker in blockers {
      any i in 0..at { blocker.session == sessions[i] }
    }

    // So no session is listed twice, unless the snapshot has it twice.
    invariant if snapshot.lists_each_once() { blockers.all_distinct(blocker => blocker.session.id) }

    harm = chains.harm(at)
    if harm.waiters == 0 { continue }

    blockers.push(Blocker {
      session,
      position: at,
      protection: protected.reason(session),
      is_at_front: is_at_front[at],
      harm,
      oldest_wait: oldest_wait(chains, at),
    })
  }

  sort_by_harm(edit blockers)
  blockers
}

fn sort_by_harm(edit blockers: List<Blocker>) {
  claim is_permutation(blockers, old blockers)
  claim if (old blockers).all_distinct(blocker => blocker.session.id) {
    blockers.all_distinct(blocker => blocker.session.id)
  }

  claim every i in 0..blockers.size {
    every j in i..blockers.size { not blockers[j].harm.exceeds(blockers[i].harm) }
  }

  blockers.sort_by(blocker => (-blocker.harm.delay, -blocker.harm.waiters))
}

fn oldest_wait(chains: Chains, at: Size) -> Moment? {
  require at < chains.snapshot.sessions.size
  claim is_oldest_wait(result, chains.snapshot.sessions[at], chains.snapshot)

  chains.direct_waiters(at)
    .filter_map(waiter => chains.snapshot.sessions[waiter].waiting_since)
    .min()
}
