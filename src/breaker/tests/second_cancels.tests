// A transaction that goes on to other queries after a cancel, and blocks again.
import random
import /src/breaker { Event }
import /src/samples { holder, moment, waiter }
import /src/sessions { Session }
import ./runs {
  Run, between_transactions, default_times, jam, lull, new_waiter, newcomer, next_in_batch,
  next_query, next_transaction, run_after_cancel,
}

// Session 1 begins a new query before each poll. Five visitors wait for two seconds of every four.
fn Run.poll_busy_job(edit self, times: Int, job: Session) -> List<Text> {
  var happened = List<Text>()
  for _ in 0..times {
    since = 1s * (@second - @second % 4) - 0.5s
    visitors =
      List.filled_by(if @second % 4 < 2 { 5 } else { 0 }, at => waiter(at + 2, [1], -since))
    happened += @poll(1, [Session { ..job, query_started_at: moment(1s * @second) }] + visitors)
  }

  happened
}

test "a job that runs short queries in one transaction is disconnected after a second cancel" {
  var run = Run.new(default_times)
  expect run.poll_busy_job(40, holder(1)) == [
    "13 jam 1", "13 canceled 1", "14 let_go 1", "29 jam 1", "29 canceled 1", "36 disconnected 1",
  ]
}

test "another transaction or a newcomer gets two cancels of its own" {
  var run = Run.new(default_times)
  expect run.poll_busy_job(16, holder(1)) == ["13 jam 1", "13 canceled 1", "14 let_go 1"]
  expect run.poll_busy_job(40, each(next_transaction, next_in_batch, newcomer)) == [
    "29 jam 1", "29 canceled 1", "30 let_go 1", "45 jam 1", "45 canceled 1", "52 disconnected 1",
  ]
}

test "a first cancel carries over no harm or patience, and the next signal is a cancel too" {
  var run = run_after_cancel()
  expect run.poll(1, [next_query]) == ["5 let_go 1"]
  (stuck, due) = each((waiter(2, [1]), 8), (new_waiter(run), 36))
  expect run.poll(due - 5, [next_query, stuck]) == ["{due} jam 1", "{due} canceled 1"]
}

test "a first cancel is forgotten unless its session goes on blocking, at the front or not" {
  var run = run_after_cancel()
  expect run.poll(9, [next_query]) == ["5 let_go 1"]

  (between, is_remembered): (List<Session>, Bool) =
    each((lull, false), ([waiter(1, [9]), waiter(2, [1])], true))
  expect run.poll(1, between) == []
  expect run.poll(3, jam) == ["17 jam 1", "17 canceled 1"]
  expect run.poll(1, [next_query]) == if is_remembered { [] } else { ["18 let_go 1"] }
}

test "after a second cancel, a blocker still lets go by ending its transaction or staying quiet" {
  var run = run_after_cancel()
  expect run.poll(1, [next_query]) == ["5 let_go 1"]
  expect run.poll(3, jam) == ["8 jam 1", "8 canceled 1"]

  (later, second) = each((between_transactions, 9), (next_transaction, 9), (next_query, 18))
  expect run.poll(20, [later]) == ["{second} let_go 1"]
}

test "a jam that goes on into another transaction doesn't take the two cancels with it" {
  var run = run_after_cancel()
  expect run.poll(1, [next_query]) == ["5 let_go 1"]
  expect run.poll(3, jam) == ["8 jam 1", "8 canceled 1"]
  expect run.poll(1, [next_transaction, waiter(2, [1])]) == []
  expect run.poll(1, [Session { ..next_transaction, query_started_at: moment(9s) }])
    == ["10 let_go 1"]
}

test "a cancel that wasn't confirmed isn't a first one" {
  var run = Run.new()
  expect run.poll(3, jam, lost_for: 1) == ["2 jam 1"] and run.poll(2, jam) == ["4 canceled 1"]
  expect run.poll(1, [next_query]) == ["5 let_go 1"]
}

test "a transaction that keeps blocking is disconnected, whatever queries it runs" (seed: u64) {
  var rng = random.new(seed), run = Run.new(), job = holder(1), signals = List<Event>()
  while run.second < 150 and not signals.has(:disconnected) {
    if rng.below(3) > 0 { job.query_started_at = moment(1s * run.second) }
    is_blocking = run.second % 9 == 0 or rng.below(2) == 0
    for notice in run.poll_once(if is_blocking { [job, waiter(2, [1])] } else { [job] }) {
      if notice.event is :canceled | :disconnected { signals.push(notice.event) }
    }
  }

  expect signals is [:canceled, :disconnected] | [:canceled, :canceled, :disconnected]
}
