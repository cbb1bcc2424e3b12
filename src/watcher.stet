// The loop that polls the database and carries out the breaker's orders.
import system
import tasks
import ./blockers { Blocker }
import ./breaker { Breaker, Notice, Order, Policy }
import ./cancels { Cancel }
import ./database { Database }
import ./queries { Query }
import ./sessions { SessionId, Snapshot, TransactionId }

spec fn confirms_cancel(order: Order, answer: Database.send, id: SessionId) -> Bool {
  order.signal is :cancel and order.blocker.session.id == id and answer is :sent | :cut_short(:sent)
}

// Inside an `after`, these four only see the calls that were made since.
spec fn was_canceled(id: SessionId) -> Bool {
  any Database.send(order) returned answer { confirms_cancel(order, answer, id) }
}

spec fn was_canceled_in(id: SessionId, transaction: TransactionId) -> Bool {
  any Database.send(order) returned answer {
    confirms_cancel(order, answer, id) and order.blocker.session.transaction == transaction
  }
}

spec fn has_held_on(id: SessionId, order: Order) -> Bool {
  was = order.blocker.session
  cancel = Cancel {
    query_start: was.query_started_at,
    transaction: was.transaction,
    is_second: order.is_second_cancel,
  }

  every Database.list_sessions returned answer {
    if answer is :listed(snapshot) { cancel.is_ignored_by(id, snapshot) }
  }
}

// Whether the clock showed `time` or later, and a snapshot was asked for and got after that.
spec fn has_polled_since(time: MonotonicTime) -> Bool {
  not after read_clock returned now {
    now < time or Database.list_sessions never returned :listed(_)
  }
}

// Runs until the task is canceled. It outlasts an outage, and keeps its cases through one.
pub fn run(policy: Policy, interval: Duration, is_dry_run: Bool, record: fn(Notice)) {
  // The latest poll showed that the session blocks somebody, and it isn't protected.
  claim before Database.send(order) {
    last Database.list_sessions returned :listed(snapshot)
      and snapshot.shows_blocking(order.blocker.session)
      and not policy.protected.covers(order.blocker.session)
  } except [record]

  // Nobody is disconnected unless the database confirmed a cancel of that very session. Since the
  // latest such cancel, every poll has shown it blocking or quiet, and one began after the grace
  // period.
  claim before Database.send(order) {
    id = order.blocker.session.id
    order.signal is :cancel
      or (was_canceled(id)
        and after Database.send(earlier) returned answer {
          if confirms_cancel(earlier, answer, id) and not was_canceled(id) {
            has_held_on(id, earlier)
              and any read_clock returned start { has_polled_since(start + policy.grace) }
          }
        })
  } except [record]

  // A cancel only counts as a second if the database confirmed an earlier one of that very session,
  // in that very transaction.
  claim before Database.send(order) {
    session = order.blocker.session
    if order.is_second_cancel {
      session.transaction is some(transaction) and was_canceled_in(session.id, transaction)
    }
  } except [record]

  claim if is_dry_run { Database.send never called } except [record]

  // The claims on `poll` are in terms of its arguments, so those have to be the ones given here.
  claim before poll(polled, is_dry_poll, _) {
    polled.policy == policy and is_dry_poll == is_dry_run
  } except [record]

  var breaker = Breaker.new(policy), was_reachable: Bool? = none
  loop {
    invariant every id: SessionId {
      if breaker.disconnect_due_at(id) is some(deadline) {
        was_canceled(id)
          and after Database.send(earlier) returned answer {
            if confirms_cancel(earlier, answer, id) and not was_canceled(id) {
              has_held_on(id, earlier)
                and breaker.cancel_of(id) == earlier.as_cancel()
                and any read_clock returned start { start + policy.grace <= deadline }
            }
          }
      }
    }

    invariant every id: SessionId {
      every transaction: TransactionId {
        if breaker.remembers_cancel(id, transaction) { was_canceled_in(id, transaction) }
      }
    }

    is_reachable = {
      poll(edit breaker, is_dry_run, notice => {
        announce(notice)
        record(notice)
      })

      true
    } catch e {
      if was_reachable != false and not is_stopping() {
        Log.line("can't list the sessions, but will keep trying: {system.unquoted_line(e.reason)}")
      }

      false
    }

    if is_reachable and was_reachable != true { Log.line("watching the database") }
    was_reachable = is_reachable
    if tasks.sleep(interval) is not :woke { return }
  }
}

// Whether the blocker was due a signal at each reading of the clock so far.
spec fn is_due_throughout(breaker: Breaker, blocker: Blocker, snapshot: Snapshot) -> Bool {
  read_clock called and every read_clock returned asked_at {
    every read_clock returned now { breaker.owes_signal(blocker, snapshot, asked_at, now) }
  }
}

// Sends at most one signal, since that may change who blocks whom.
fn poll(edit breaker: Breaker, is_dry_run: Bool, report: fn(Notice)) {
  spec protected = (old breaker).policy.protected

  // The order is for one of the snapshot's blockers, with all the harm that it has done.
  claim before Database.send(order) {
    last Database.list_sessions returned :listed(snapshot)
      and blockers.find(snapshot, protected).has(order.blocker)
      and (old breaker).tally_for(order.blocker, snapshot)?.harm == order.harm
  } except [report]

  // Nobody in the snapshot who is due a signal does more harm than the one who gets it.
  claim before Database.send(order) {
    last Database.list_sessions returned :listed(snapshot)
      and every rival in blockers.find(snapshot, protected) {
        if snapshot.lists_each_once() and is_due_throughout(old breaker, rival, snapshot) {
          (old breaker).tally_for(rival, snapshot) is some(tally)
            and not tally.harm.exceeds(order.harm)
        }
      }
  } except [report]

  // A signal goes only to an eligible jam, and is a disconnect only if that has ignored a cancel.
  claim before Database.send(order) {
    order.blocker.standing() is :eligible
      and order.harm.delay >= (old breaker).policy.min_delay
      and (order.signal is :disconnect) == (old breaker).has_ignored_cancel(order.blocker)
  } except [report]

  // Nobody is signaled while somebody whom they wait for, directly or through others, is eligible.
  claim before Database.send(order) {
    last Database.list_sessions returned :listed(snapshot)
      and every ahead in blockers.find(snapshot, protected) {
        if snapshot.uses_each_number_once() and ahead.standing() is :eligible {
          not any through: Size {
            snapshot.shows_behind(order.blocker.session, ahead.session, through)
          }
        }
      }
  } except [report]

  // If anybody is due a signal then one is sent, except in a dry run or a shutdown.
  claim if succeeds and not is_dry_run {
    Database.send called
      or is_stopping returned true
      or every Database.list_sessions returned answer {
        if answer is :listed(snapshot) and snapshot.lists_each_once() {
          every blocker in blockers.find(snapshot, protected) {
            not is_due_throughout(old breaker, blocker, snapshot)
          }
        }
      }
  } except [report]

  // Patience is counted by the clock, from a reading that was taken once the snapshot had arrived.
  claim before Breaker.observe(_, _, now) {
    (last read_clock returned time and time == now)
      and after Database.list_sessions returned _ { read_clock called }
  } except [report]

  claim before Breaker.next_order(_, now) {
    any read_clock returned time { time == now }
  } except [report]

  // Nobody is taken to be gone just because the database wasn't asked about them.
  claim before Database.list_sessions(followed) {
    followed == (old breaker).followed_numbers()
  } except [report]

  // A query is only read to report it, so a tag has no say in who is signaled.
  claim Query.source never called and Query.shape never called except [report]

  claim Database.send.calls.size <= 1 except [report]

  asked_at = read_clock()
  snapshot = database.take_snapshot(breaker.followed_numbers())
  for notice in breaker.observe(snapshot, read_clock()) { report(notice) }
  if is_dry_run or is_stopping() { return }

  order = breaker.next_order(asked_at) else return

  // A shutdown waits for the answer, so that a signal doesn't go unreported.
  answer = tasks.uncanceled(forever, () => Database.send(order))
  match answer {
    :sent | :cut_short(:sent) => return report(breaker.record_sent(order, read_clock()))
    :moved_on | :cut_short(:moved_on) => {}
    :failed(reason) | :cut_short(:failed(reason)) => log_unconfirmed(order, reason)
    :timed_out | :canceled | :malformed => log_unconfirmed(order, "no answer")
  }

  breaker.record_unsent(order, read_clock())
}

// Claims ask about the calls of these two. They can't name `tasks.is_canceled`, and naming the
// Clock would take in the database driver's readings too.
fn read_clock() -> MonotonicTime { Clock.monotonic() }
fn is_stopping() -> Bool { tasks.is_canceled() }

fn log_unconfirmed(order: Order, reason: Str) {
  number = order.blocker.session.id.number
  Log.line("session {number}: the {order.signal} wasn't confirmed: {system.unquoted_line(reason)}")
}

fn announce(notice: Notice) {
  session = notice.blocker.session
  harm = notice.harm
  what: LogLine = match notice.event {
    :jam => {
      standing = system.unquoted_line(notice.blocker.standing().description())
      who: LogLine = "user={session.user} application={session.application}"
      query = notice.report.query.shape()
      cost: LogLine = "waiters={harm.waiters} delay={harm.delay.seconds()}s held_up={harm.held_up}"
      var line: LogLine = "jam ({standing}) {cost} {who} query={query}"
      if notice.report.query.source() is some(source) { line.add(" source={quoted_line(source)}") }
      line
    }
    :canceled => "canceled"
    :disconnected => "disconnected, since it held on after the cancel"
    :let_go => "let go"
    :lingering => "still blocking after the disconnect, so it needs a person"
  }

  Log.line("session {session.id.number}: {what}")
}
