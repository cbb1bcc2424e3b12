// Adds up the harm that the polls have shown behind one blocker, including waits that have ended.
import ./chains { Chains, Harm }
import ./sessions { Session, SessionId }
import ./timelines { Timeline }

// A query is known by when it began, or else by when its wait did.
data Waiter { waited: Timeline, queries: Set<Moment> = Set() }

// A session that's waiting has a query, even if Postgres hasn't given either time yet.
fn Waiter.held_up(self) -> Size { max(@queries.size, 1) }

pub type Tally { waiters: Map<SessionId, Waiter>, pub readonly harm: Harm }

pub fn Tally.new() -> Tally {
  Tally { waiters: Map(), harm: Harm { waiters: 0, delay: 0s, held_up: 0 } }
}

// Takes in everyone whom a poll shows behind the blocker, directly or through others.
pub fn Tally.add_pileup(edit self, chains: Chains, blocker: Size) {
  require blocker < chains.snapshot.sessions.size

  for at in chains.pileup(blocker)[1..] {
    @add(chains.snapshot.sessions[at], chains.snapshot.taken_at)
  }
}

fn Tally.add(edit self, session: Session, now: Moment) {
  counted = @waiters.get(session.id)?.held_up() else 0
  edit waiter = @waiters.get_or_insert_by(session.id, () => Waiter { waited: Timeline.new() })
  if session.waiting_since is some(since) { @harm.delay += waiter.waited.add(since, now) }
  if (session.query_started_at else session.waiting_since) is some(start) {
    waiter.queries.add(start)
  }

  @harm.held_up += waiter.held_up() - counted
  @harm.waiters = @waiters.size
}
