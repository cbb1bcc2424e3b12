// What becomes of a blocker that waits for a lock itself.
import random
import /src/samples { backup, holder, importer, waiter }
import /src/sessions { Session }
import ./runs { Run, default_times, jam, lull, new_waiter, next_transaction, run_after_cancel }

// Session 1 blocks nobody, and is waiting its turn in the same transaction.
const own_turn: List<Session> = [waiter(1, [9])]

test "an unreported root that waits its turn gets the whole patience again" {
  var run = Run.new()
  expect run.poll(1, jam) == [] and run.poll(each(0, 2), lull) == []
  expect run.poll(each(1, 3), own_turn) == [] and run.poll(each(0, 2), lull) == []
  expect run.poll(2, jam) == []

  due = run.second
  expect run.poll(1, jam) == ["{due} jam 1", "{due} canceled 1"]
}

test "an unreported root that has waited its turn has only its present waiters" {
  var run = Run.new()
  expect run.poll(1, jam) == [] and run.poll(1, own_turn) == []
  expect run.poll(31, [holder(1), new_waiter(run)]) == ["32 jam 1", "32 canceled 1"]
}

test "a reported blocker keeps its harm, stage and deadline while it waits its turn" {
  var run = run_after_cancel()
  expect run.poll(3, own_turn) == []
  expect run.poll(1, [holder(1), new_waiter(run)]) == ["8 disconnected 1"]
}

test "a blocker keeps its harm and deadline while it's quiet in a protected root's place" {
  queued = [backup(9), waiter(1, [9])]
  var run = Run.new()
  expect run.poll(1, [backup(9), waiter(8, [9]), each(holder(1), queued[1]), waiter(2, [1])]) == []
  expect run.poll(1, queued + [waiter(2, [1])]) == [] and run.poll(3, queued) == ["2 jam 9"]
  expect run.poll(1, queued + [new_waiter(run)]) == ["5 jam 1", "5 canceled 1"]
}

test "a quiet root keeps its harm and deadline if it next blocks in a protected root's place" {
  var run = Run.new()
  expect run.poll(1, jam) == [] and run.poll(2, lull) == []
  expect run.poll(1, [backup(9), waiter(1, [9]), new_waiter(run)]) == ["3 jam 1", "3 canceled 1"]
}

// Session 1 is waiting, with session 2 still behind it.
const stuck_too: List<Session> = [waiter(1, [9]), waiter(2, [1])]

test "a root that often waits briefly is reported, canceled and disconnected" {
  var run = Run.new(default_times), happened = List<Text>()
  for _ in 0..5 { happened += run.poll(3, jam) + run.poll(1, stuck_too) }
  expect happened == ["9 jam 1", "9 canceled 1", "14 disconnected 1", "19 lingering 1"]
}

test "a waiting root's patience is paused from its last poll at the front to the next" {
  var run = Run.new()
  expect run.poll(1, jam) == [] and run.poll(1, each(jam, lull, stuck_too + [backup(9)])) == []
  expect run.poll(20, stuck_too) == [] and run.poll(1, each(jam, lull)) == []
  expect run.poll(1, jam) == ["23 jam 1", "23 canceled 1"]
}

test "a waiting root's harm adds up, but it's only reported at the front" {
  var run = Run.new()
  expect run.poll(5, [holder(1), waiter(2, [1], 0s)]) == []
  expect run.poll(40, [waiter(1, [9]), waiter(2, [1], 0s)]) == []
  expect run.poll(1, [holder(1), new_waiter(run)]) == ["45 jam 1", "45 canceled 1"]
}

test "a waiting root starts afresh if it's left with nobody behind it, or if it lets go" {
  has_let_go = [Session { ..next_transaction, blocked_by: [9] }, waiter(3, [1], -3s)]
  var run = Run.new()
  expect run.poll(2, jam) == [] and run.poll(1, stuck_too) == []
  expect run.poll(1, each(own_turn, own_turn + [backup(9)], copy has_let_go[..])) == []
  expect run.poll(3, jam) == ["6 jam 1", "6 canceled 1"]
}

test "a root starts afresh if it leaves a protected one's place to wait for somebody eligible" {
  var run = Run.new()
  expect run.poll(1, jam) == [] and run.poll(1, stuck_too + [backup(9)]) == []
  expect run.poll(2, [waiter(1, [8]), holder(8)]) == []
  expect run.poll(3, jam) == ["6 jam 1", "6 canceled 1"]
}

test "however a root's waits fall, it's reported just when its time at the front has added up" (
  seed: u64,
) {
  var rng = random.new(seed), run = Run.new(default_times)
  var at_front = 0s, was_at_front = true
  expect run.poll(1, jam) == []
  while at_front < default_times.patience {
    (sessions, is_at_front): (List<Session>, Bool) = match rng.below(4) {
      0 => (jam, true)
      1 => (stuck_too + [backup(9)], true)
      2 => (stuck_too + [holder(9)], false)
      else => (stuck_too + [importer(waiter(9, [8])), holder(8)], false)
    }

    if was_at_front and is_at_front { at_front += 1s }
    was_at_front = is_at_front

    events = run.poll_once(sessions)
      .filter(notice => notice.blocker.session.id.number == 1)
      .map(notice => notice.event)
    expect events == if at_front < default_times.patience { [] } else { [:jam, :canceled] }
  }
}

test "a blocker that reaches the front without having been a root has only its present waiters" {
  var run = Run.new()
  expect run.poll(each(0, 1), [backup(9), waiter(1, [9]), waiter(2, [1])]) == []
  expect run.poll(1, [waiter(1, [9]), waiter(2, [1])]) == []
  expect run.poll(20, [holder(1), waiter(3, [1], 0s)]) == []
}

test "a jam that's been reported gets no new patience by waiting for somebody in between" {
  var run = run_after_cancel()
  expect run.poll(2, [waiter(1, [9]), waiter(2, [1])]) == []
  expect run.poll(1, jam) == ["7 disconnected 1"]
}
