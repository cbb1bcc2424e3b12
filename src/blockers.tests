import random
import ./samples { backup, holder, importer, snapshot, waiter }
import ./sessions { Kind }

const protected = Protected { users: ["admin"], applications: ["importer"] }

fn standings(sessions: [Session]) -> List<(Int, Standing)> {
  find(snapshot(sessions), protected)
    .map(blocker => (blocker.session.id.number, blocker.standing()))
}

expect standings([]) == []

test "only the root of a chain is eligible, and bystanders aren't listed" {
  expect standings([waiter(3, [2]), holder(9), waiter(2, [1]), holder(1)])
    == [(1, :eligible), (2, :waiting_too)]
}

test "the longest total delay comes first, and then the most waiters" {
  sessions = [
    holder(1),
    waiter(11, [1], 10s),
    holder(2),
    waiter(21, [2], 5s),
    waiter(22, [2], 5s),
    holder(3),
    waiter(31, [3], 11s),
  ]
  expect standings(sessions).map(standing => standing.0) == [3, 2, 1]
}

test "named users and applications are protected, and so are backups" {
  (session, reason) = each(
    (Session { ..holder(1), user: "admin" }, Reason.user),
    (Session { ..holder(1), application: "importer" }, Reason.application),
    (backup(1), Reason.backup),
  )
  expect standings([session, waiter(2, [1])]) == [(1, :protected(reason))]
}

test "only an ordinary client is eligible" {
  kind = each(Kind.all)
  standing = standings([Session { ..holder(1), kind }, waiter(2, [1])])[0].1
  expect (standing is :eligible) == (kind is :client)
}

test "a deadlock has no root, so it's left for Postgres to break" {
  expect standings([waiter(1, [2]), waiter(2, [1])]) == [(1, :waiting_too), (2, :waiting_too)]
}

test "a session whose blocker isn't listed is not a root" {
  expect standings([waiter(2, [1]), waiter(3, [2])]) == [(2, :waiting_too)]
}

test "a migration that waits for the backup and holds up readers is eligible" {
  expect standings([backup(1), waiter(2, [1]), waiter(3, [2])])
    == [(1, :protected(:backup)), (2, :eligible)]
}

test "a line for the lock or the row that a protected session holds is left alone" {
  second_in_line = each(waiter(3, [1, 2]), in_line(waiter(3, [2])))
  expect standings([backup(1), waiter(2, [1]), second_in_line])
    == [(1, :protected(:backup)), (2, :waiting_too)]
}

test "a migration is left alone if its readers are also behind a protected one" {
  admin_migration = Session { ..waiter(3, [1, 2]), user: "admin" }
  line = [backup(1), waiter(2, [1]), admin_migration, waiter(4, [2, 3])]
  expect standings(line).has((2, :waiting_too))

  // A reader that came between the two would be freed.
  expect standings(line + [waiter(5, [2])]).has((2, :eligible))
}

test "of two migrations that hold up the same readers, the first is eligible" {
  expect standings([backup(1), waiter(2, [1]), waiter(3, [1, 2]), waiter(4, [2, 3])])
    == [(1, :protected(:backup)), (2, :eligible), (3, :waiting_too)]
}

test "a protected session in the middle doesn't shift the blame from the root" {
  middle = Session { ..waiter(2, [1]), user: "admin" }
  expect standings([holder(1), middle, waiter(3, [2]), waiter(4, [3])])
    == [(1, :eligible), (2, :protected(:user)), (3, :waiting_too)]
}

fn in_line(session: Session) -> Session { Session { ..session, is_in_line_for_row: true } }

test "a migration that waits for an import and for an editor behind it is eligible" {
  readers = [4, 5, 6].map(number => waiter(number, [3]))
  expect standings([importer(holder(1)), waiter(2, [1]), waiter(3, [1, 2])] + readers)
    == [(1, :protected(:application)), (2, :waiting_too), (3, :eligible)]
}

test "the second in line for a row is eligible if it holds a row that others want" {
  first_row = [importer(holder(1)), waiter(2, [1]), in_line(waiter(3, [2]))]
  second_row =
    [waiter(4, [3])] + [waiter(5, [4]), waiter(6, [4, 5]), waiter(7, [4, 5, 6])].map(in_line)
  expect standings(first_row + second_row).filter(standing => standing.1 is not :waiting_too)
    == [(1, :protected(:application)), (3, :eligible)]
}

// Eight sessions in any order, behind a protected root. Most wait for one or two of those just
// before them, so chains are long. A few also wait for anybody at all, or for the unlisted 8.
fn draw_pileup(edit rng: random.Rng) -> List<Session> {
  var sessions: List<Session> = [importer(holder(0))]
  for number in 1..8 {
    var session = waiter(number, [])
    session.is_in_line_for_row = rng.below(2) == 0
    if rng.below(10) > 0 { session.blocked_by.push(max(number - 1 - rng.below(2), 0)) }
    if rng.below(2) == 0 { session.blocked_by.push(rng.below(number)) }
    if rng.below(10) == 0 { session.blocked_by.push(rng.below(9)) }
    sessions.push(if rng.below(5) == 0 { importer(session) } else { session })
  }

  rng.shuffle(edit sessions)
  sessions
}

// The rule in NOTES.md, written slowly and plainly.
data Model { sessions: List<Session> }

fn Model.ahead_of(self, session: Session) -> List<Session> {
  var numbers = Set.of(session.blocked_by)
  for _ in @sessions {
    for other in @sessions {
      if numbers.has(other.id.number) { numbers.extend(other.blocked_by) }
    }
  }

  @sessions.filter(other => numbers.has(other.id.number))
}

fn Model.is_protected(self, number: Int) -> Bool {
  @sessions.any(session => session.id.number == number and session.application == "importer")
}

fn Model.reaches_deadlock_or_unlisted(self, session: Session) -> Bool {
  ([session] + @ahead_of(session)).any(other => {
    @ahead_of(other).has(other)
      or other.blocked_by.any(number => @sessions.all(listed => listed.id.number != number))
  })
}

fn Model.is_eligible(self, session: Session) -> Bool {
  not @is_protected(session.id.number) and @is_at_front(session)
}

fn Model.is_at_front(self, session: Session) -> Bool {
  if session.blocked_by.is_empty() { return true }

  holds_somebody_up = @sessions.any(other => {
    other.blocked_by.has(session.id.number)
      and not other.is_in_line_for_row
      and not other.blocked_by.any(number => number != session.id.number and @is_protected(number))
  })

  ahead = @ahead_of(session)
  holds_somebody_up
    and not @reaches_deadlock_or_unlisted(session)
    and ahead.all(other => not other.blocked_by.is_empty() or @is_protected(other.id.number))
    and not ahead.any(other => @is_eligible(other))
}

test "at any depth, the front of a chain is where a simple model puts it" (seed: u64) {
  var rng = random.new(seed)
  for _ in 0..20 {
    model = Model { sessions: draw_pileup(edit rng) }
    for blocker in find(snapshot(model.sessions), protected) {
      expect blocker.is_at_front == model.is_at_front(blocker.session)
      expect (blocker.standing() is :eligible) == model.is_eligible(blocker.session)
    }
  }
}

test "a reader that only unprotected sessions hold up has somebody eligible ahead" (seed: u64) {
  var rng = random.new(seed)
  for _ in 0..20 {
    model = Model { sessions: draw_pileup(edit rng) }
    found = standings(model.sessions)
    for reader in model.sessions {
      if reader.is_root() or reader.is_in_line_for_row { continue }
      if reader.blocked_by.any(number => model.is_protected(number)) { continue }
      expect model.ahead_of(reader).any(other => found.has((other.id.number, :eligible)))
        or model.reaches_deadlock_or_unlisted(reader)
    }
  }
}
