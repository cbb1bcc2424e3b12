// The lemmas about chains of any depth.
part of fronts

// Whether there's no ground for adding this session to those that were found.
spec fn is_settled(
  session: Session,
  found: Set<Int>,
  snapshot: Snapshot,
  protected: Protected,
) -> Bool {
  found.has(session.id.number)
    or not is_spared(session, snapshot, protected)
    or any ahead in session.blocked_by { not found.has(ahead) }
}

proof fn stays_immovable(depth: Int, snapshot: Snapshot, protected: Protected) {
  claim every number: Int {
    if is_immovable(number, depth, snapshot, protected) {
      is_immovable(number, depth + 1, snapshot, protected)
    }
  }

  if depth > 0 { stays_immovable(depth - 1, snapshot, protected) }
}

proof fn none_is_missed(found: Set<Int>, depth: Int, snapshot: Snapshot, protected: Protected) {
  require every session in snapshot.sessions { is_settled(session, found, snapshot, protected) }
  claim every number: Int {
    if is_immovable(number, depth, snapshot, protected) { found.has(number) }
  }

  if depth > 0 { none_is_missed(found, depth - 1, snapshot, protected) }
}

// Whoever is ahead of the front of a chain isn't eligible.
pub proof fn none_ahead_is_eligible(
  session: Session,
  ahead: Session,
  through: Int,
  snapshot: Snapshot,
  protected: Protected,
) {
  about snapshot.shows_behind(session, ahead, through),
    is_front_of_chain(session, snapshot, protected)

  require snapshot.uses_each_number_once(), snapshot.sessions.has(ahead)
  require is_front_of_chain(session, snapshot, protected),
    snapshot.shows_behind(session, ahead, through)

  claim protected.covers(ahead) or not is_front_of_chain(ahead, snapshot, protected)

  none_immovable_is_eligible(session, ahead, through, snapshot, protected)
}

// Nor is whoever is ahead of a session that could be at the front.
pub proof fn none_immovable_is_eligible(
  session: Session,
  ahead: Session,
  through: Int,
  snapshot: Snapshot,
  protected: Protected,
) {
  about snapshot.shows_behind(session, ahead, through),
    has_only_immovable_ahead(session, snapshot, protected)

  require snapshot.uses_each_number_once(), snapshot.sessions.has(ahead)
  require has_only_immovable_ahead(session, snapshot, protected),
    snapshot.shows_behind(session, ahead, through)

  claim protected.covers(ahead) or not is_front_of_chain(ahead, snapshot, protected)

  prove every depth: Size {
    if every number in session.blocked_by { is_immovable(number, depth, snapshot, protected) } {
      is_spared(ahead, snapshot, protected)
    }
  } by {
    all_ahead_are_spared(session, ahead, through, depth, snapshot, protected)
  }
}

proof fn all_ahead_are_spared(
  session: Session,
  ahead: Session,
  through: Int,
  depth: Int,
  snapshot: Snapshot,
  protected: Protected,
) {
  require snapshot.uses_each_number_once(), snapshot.sessions.has(ahead)
  require every number in session.blocked_by { is_immovable(number, depth, snapshot, protected) }
  require snapshot.shows_behind(session, ahead, through)
  decreases through
  claim is_spared(ahead, snapshot, protected)

  prove every next in snapshot.sessions {
    if through > 0 and session.waits_for(next) and snapshot.shows_behind(next, ahead, through - 1) {
      is_spared(ahead, snapshot, protected)
    }
  } by {
    all_ahead_are_spared(next, ahead, through - 1, depth - 1, snapshot, protected)
  }
}
