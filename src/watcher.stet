// The loop that polls the database and carries out the breaker's orders.
import system
import tasks
import ./breaker { Breaker, Notice, Order, Policy }
import ./database { Database }
import ./sessions { SessionId }
import ./shapes

// Runs until the task is canceled. It outlasts an outage, and keeps its cases through one.
pub fn run(policy: Policy, interval: Duration, is_dry_run: Bool, record: fn(Notice)) {
  // The latest poll showed that the session blocks somebody, and it isn't protected.
  claim before Database.send(order) {
    last Database.list_sessions returned :listed(snapshot)
      and snapshot.shows_blocking(order.blocker.session)
      and not policy.protected.covers(order.blocker.session)
  } except [record]

  // Nobody is disconnected unless the database confirmed a cancel of that very session.
  claim before Database.send(order) {
    order.signal is :cancel
      or any Database.send(earlier) returned answer {
        answer is :sent | :cut_short(:sent)
          and earlier.signal is :cancel
          and earlier.blocker.session.id == order.blocker.session.id
      }
  } except [record]

  claim if is_dry_run { Database.send never called } except [record]

  var breaker = Breaker.new(policy), was_reachable: Bool? = none
  loop {
    invariant every id: SessionId {
      not breaker.has_warned(id)
        or any Database.send(earlier) returned answer {
          answer is :sent | :cut_short(:sent)
            and earlier.signal is :cancel
            and earlier.blocker.session.id == id
        }
    }

    is_reachable = {
      poll(edit breaker, is_dry_run, notice => {
        announce(notice)
        record(notice)
      })

      true
    } catch e {
      if was_reachable != false and not tasks.is_canceled() {
        Log.line("can't list the sessions, but will keep trying: {system.unquoted_line(e.reason)}")
      }

      false
    }

    if is_reachable and was_reachable != true { Log.line("watching the database") }
    was_reachable = is_reachable
    if tasks.sleep(interval) is not :woke { return }
  }
}

// Sends at most one signal, since that may change who blocks whom.
fn poll(edit breaker: Breaker, is_dry_run: Bool, report: fn(Notice)) {
  asked_at = Clock.monotonic()
  snapshot = database.take_snapshot()
  for notice in breaker.observe(snapshot, Clock.monotonic()) { report(notice) }
  if is_dry_run or tasks.is_canceled() { return }

  order = breaker.next_order(asked_at) else return

  // A shutdown waits for the answer, so that a signal doesn't go unreported.
  answer = tasks.uncanceled(forever, () => Database.send(order))
  match answer {
    :sent | :cut_short(:sent) => return report(breaker.record_sent(order, Clock.monotonic()))
    :moved_on | :cut_short(:moved_on) => {}
    :failed(reason) | :cut_short(:failed(reason)) => warn_unconfirmed(order, reason)
    :timed_out | :canceled | :malformed => warn_unconfirmed(order, "no answer")
  }

  breaker.record_unsent(order, Clock.monotonic())
}

fn warn_unconfirmed(order: Order, reason: Str) {
  number = order.blocker.session.id.number
  Log.line("session {number}: the {order.signal} wasn't confirmed: {system.unquoted_line(reason)}")
}

fn announce(notice: Notice) {
  session = notice.blocker.session
  harm = notice.blocker.harm
  what: LogLine = match notice.event {
    :jam => {
      standing = system.unquoted_line(notice.blocker.standing.description())
      who: LogLine = "user={session.user} application={session.application}"
      query = shapes.of(notice.query)
      "jam ({standing}) waiters={harm.waiters} delay={harm.delay.seconds()}s {who} query={query}"
    }
    :canceled => "canceled"
    :disconnected => "disconnected, since it held on after the cancel"
    :let_go => "let go"
    :lingering => "still blocking after the disconnect, so it needs a person"
  }

  Log.line("session {session.id.number}: {what}")
}
