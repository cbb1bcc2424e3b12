import ./samples { holder, snapshot, waiter }

fn harm_of_first(sessions: [Session]) -> Harm { Chains.new(snapshot(sessions)).harm(0) }

test "a session that blocks nobody does no harm" {
  expect harm_of_first([holder(1), holder(2), waiter(3, [2])])
    == Harm { waiters: 0, delay: 0s, held_up: 0 }
}

test "the whole chain counts against its root" {
  expect harm_of_first([holder(1), waiter(2, [1], 10s), waiter(3, [2], 4s)])
    == Harm { waiters: 2, delay: 14s, held_up: 2 }
}

test "a waiter counts once, though two chains lead to it and one is listed twice" {
  diamond = [holder(1), waiter(2, [1], 1s), waiter(3, [1], 2s), waiter(4, [2, 3, 3], 10s)]
  expect harm_of_first(diamond) == Harm { waiters: 3, delay: 13s, held_up: 3 }
}

test "in a deadlock, a session's own wait doesn't count against it" {
  expect harm_of_first([waiter(1, [2], 5s), waiter(2, [1], 7s)])
    == Harm { waiters: 1, delay: 7s, held_up: 1 }
}

test "a wait that began after the snapshot adds no delay" {
  expect harm_of_first([holder(1), waiter(2, [1], -1s)])
    == Harm { waiters: 1, delay: 0s, held_up: 1 }
}

type Number = Int where 0 <= it < 6

test "harm matches a simple model" (waits: List<(Number, Number)>) {
  // Session n has waited 2^n seconds, so the total shows exactly who was counted.
  sessions = List.filled_by(6, number => {
    blocked_by = waits.filter(wait => wait.0 == number).map(wait => Int(wait.1))
    waiter(number, blocked_by, 1s * 2.pow(number))
  })

  chains = Chains.new(snapshot(sessions))
  for blocker in 0..6 {
    var behind = Set<Int>()
    for _ in 0..6 {
      for (from, to) in waits {
        if from != blocker and (to == blocker or behind.has(to)) { behind.add(from) }
      }
    }

    seconds = behind.keys().sum(number => 2.pow(number))
    expect chains.harm(blocker)
      == Harm { waiters: behind.size, delay: 1s * seconds, held_up: behind.size }
  }
}
