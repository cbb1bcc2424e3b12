// Adds up the harm that the polls have shown behind one blocker, including waits that have ended.
import ./chains { Chains, Harm }
import ./sessions { Session, SessionId, Snapshot }
import ./timelines { Timeline }

// A query is known by when it began, or else by when its wait did.
data Waiter {
  waited: Timeline,
  queries: Set<Moment> = Set(),
  seen_at: Moment,  // the latest time at which it's known to have had its number
}

// A session that's waiting has a query, even if Postgres hasn't given either time yet.
fn Waiter.held_up(self) -> Size { max(@queries.size, 1) }

pub type Tally { waiters: Map<SessionId, Waiter>, pub readonly harm: Harm }
  // Each session, each of its queries and each moment of its waiting counts once. A Duration stops
  // at 2^60 microseconds.
  claim @harm.waiters == @waiters.size
  claim @harm.held_up == @waiters.values().sum(waiter => waiter.held_up())
  claim @harm.delay.micros()
    == min(@waiters.values().sum(waiter => waiter.waited.micros()), 1 << 60)

  claim every _, waiter in @waiters {
    every moment: Moment {
      if waiter.waited.covers(moment) { moment < waiter.seen_at }
    }
  }

// One thing that a poll can show of a waiter.
type Fact = was_behind | waited_at(Moment) | began_query_at(Moment)

spec fn Tally.counts(self, id: SessionId, fact: Fact) -> Bool {
  @waiters.get(id) is some(waiter) and match fact {
    :was_behind => true
    :waited_at(moment) => waiter.waited.covers(moment)
    :began_query_at(moment) => waiter.queries.has(moment)
  }
}

spec fn shows(session: Session, now: Moment, fact: Fact) -> Bool {
  match fact {
    :was_behind => true
    :waited_at(moment) => session.waiting_since is some(since) and since <= moment < now
    :began_query_at(moment) => session.query_started_at == moment
      or (session.query_started_at is none and session.waiting_since == moment)
  }
}

pub fn Tally.new() -> Tally {
  claim result.waiters.is_empty()

  Tally { waiters: Map(), harm: Harm { waiters: 0, delay: 0s, held_up: 0 } }
}

// Takes in everyone whom a poll shows behind the blocker, directly or through others.
pub fn Tally.add_pileup(edit self, chains: Chains, blocker: Size) {
  require blocker < chains.snapshot.sessions.size
  spec snapshot = chains.snapshot
  claim every id: SessionId {
    every fact: Fact {
      @counts(id, fact)
        == ((old self).counts(id, fact) or any at in chains.pileup(blocker)[1..] {
          (old self).counted_id(snapshot.sessions[at]) == id
            and shows(snapshot.sessions[at], snapshot.taken_at, fact)
        })
    }
  }

  behind = chains.pileup(blocker)[1..]
  ids = behind.map(at => @counted_id(chains.snapshot.sessions[at]))
  for done, at in behind {
    invariant every id: SessionId {
      every fact: Fact {
        @counts(id, fact)
          == ((old self).counts(id, fact) or any i in 0..done {
            ids[i] == id and shows(snapshot.sessions[behind[i]], snapshot.taken_at, fact)
          })
      }
    }

    @add(ids[done], chains.snapshot.sessions[at], chains.snapshot.taken_at)
  }
}

// `add_pileup` as a value, for other modules' claims. To a proof, it's none if memory runs out.
pub fn with_pileup(earlier: Tally?, snapshot: Snapshot, blocker: Size) -> Tally? {
  if blocker >= snapshot.sessions.size { return none }

  var tally = earlier else Tally.new()
  tally.add_pileup(Chains.new(snapshot), blocker)
  tally
}

fn while_connecting(id: SessionId) -> SessionId { SessionId { ..id, started_at: none } }

// A session that was seen while it connected, with no start time, goes on being counted that way.
// If this one had begun by then, it's the same, since two sessions never have one number at once.
fn Tally.counted_id(self, session: Session) -> SessionId {
  claim result == session.id
    or (result == while_connecting(session.id) and @counts(result, :was_behind))

  // No moment that was counted while it connected can be counted again under its full id.
  claim every moment: Moment {
    if session.waiting_since is some(since)
        and since <= moment
        and @counts(while_connecting(session.id), :waited_at(moment)) {
      @counts(result, :waited_at(moment))
    }
  }

  connecting = while_connecting(session.id)
  earlier = @waiters.get(connecting) else return session.id
  had_begun = (session.id.started_at is some(start) and start <= earlier.seen_at)
    or (session.waiting_since is some(since) and since <= earlier.seen_at)
  if had_begun { connecting } else { session.id }
}

fn Tally.add(edit self, id: SessionId, session: Session, now: Moment) {
  claim every other: SessionId {
    every fact: Fact {
      @counts(other, fact)
        == ((old self).counts(other, fact) or (other == id and shows(session, now, fact)))
    }
  }

  // A session can begin, and begin to wait, while the snapshot is being taken.
  seen_at = max(now, session.waiting_since else now)

  counted = @waiters.get(id)?.held_up() else 0
  edit waiter = @waiters.get_or_insert_by(id, () => Waiter { waited: Timeline.new(), seen_at })
  waiter.seen_at = max(waiter.seen_at, seen_at)
  if session.waiting_since is some(since) { @harm.delay += waiter.waited.add(since, now) }
  if (session.query_started_at else session.waiting_since) is some(start) {
    waiter.queries.add(start)
  }

  @harm.held_up += waiter.held_up() - counted
  @harm.waiters = @waiters.size
}
