// Chooses the one signal that a poll may send, and records what came of it.
part of breaker

pub type Signal = cancel | disconnect

// `blocker` is from the snapshot that the order rests on, which was taken at `seen_at`. `harm` is
// what all the polls have shown.
pub data Order {
  signal: Signal,
  blocker: Blocker,
  harm: Harm,
  seen_at: Moment,
  follows_cancel: Bool = false,  // A cancel has already reached this session in this transaction.
}

// What a session was doing when it was canceled.
pub data Warning {
  query_start: Moment? = none,
  repeated_in: TransactionId? = none,  // its transaction, if this wasn't the first cancel there
}

pub fn Order.warning(self) -> Warning {
  session = @blocker.session
  repeated_in = if @follows_cancel { session.transaction } else { none }
  Warning { query_start: session.query_started_at, repeated_in }
}

// Chooses the most harmful blocker that's due a signal. Pass the time when the latest snapshot was
// asked for, so that a slow reply can't pass for a look that was taken after the grace period.
pub fn Breaker.next_order(self, asked_at: MonotonicTime) -> Order? {
  claim if result is some(order) {
    @cases.get(order.blocker.session.id) is some(case)
      and order.blocker == case.blocker
      and order.harm == case.tally.harm
      and case.is_ready(@policy, asked_at)
      and (order.signal is :disconnect) == (case.stage is :canceled)
  }

  claim if result is some(order) {
    session = order.blocker.session
    order.follows_cancel
      == (session.transaction is some(transaction) and @remembers_cancel(session.id, transaction))
  }

  // No blocker that's ready is passed over, except for one that has done at least as much harm.
  claim every _, case in @cases {
    if case.is_ready(@policy, asked_at) {
      result is some(order) and not case.tally.harm.exceeds(order.harm)
    }
  }

  orders = @cases.filter_map((_, case) => {
    signal = try case.next_signal(@policy, asked_at)
    Case { blocker, seen_at, .. } = case
    follows_cancel = @cancels.has_reached(blocker.session.id, blocker.session.transaction)
    Order { signal, blocker, harm: case.tally.harm, seen_at, follows_cancel }
  })

  orders.max_by(order => (order.harm.delay, order.harm.waiters))
}

// Records that the database confirmed this order, which has to be the latest one.
pub fn Breaker.record_sent(edit self, order: Order, now: MonotonicTime) -> Notice {
  claim @changes_only(order.blocker.session.id, old self) and @keeps_harm_and_reports(old self)
  claim @report_of(order.blocker.session.id) == result.report
  claim @cases.get(order.blocker.session.id) is some(case)
    and case.due_at == now + @policy.grace
    and case.stage == if order.signal is :cancel { Stage.canceled } else { Stage.disconnected }
  claim if order.signal is :cancel { @warning_of(order.blocker.session.id) == order.warning() }
  claim every id: SessionId {
    every transaction: TransactionId {
      session = order.blocker.session
      @remembers_cancel(id, transaction)
        == if order.signal is :cancel and session.id == id and session.transaction is not none {
          session.transaction == transaction
        } else {
          (old self).remembers_cancel(id, transaction)
        }
    }
  }

  edit case = @cases.get(order.blocker.session.id) else panic("an order comes from a case")
  case.due_at = now + @policy.grace
  (stage, event): (Stage, Event) = match order.signal {
    :cancel => (:canceled, :canceled)
    :disconnect => (:disconnected, :disconnected)
  }

  case.stage = stage
  if order.signal is :cancel {
    case.warning = order.warning()
    @cancels.add(order.blocker.session, case.forget_at)
  }

  case.notice(event)
}

// Has the same signal tried again later. A cancel that may have been lost never counts as a
// warning.
pub fn Breaker.record_unsent(edit self, order: Order, now: MonotonicTime) {
  claim @changes_only(order.blocker.session.id, old self) and @keeps_harm_and_reports(old self)
  claim @cases.get(order.blocker.session.id)?.stage
    == (old @cases).get(order.blocker.session.id)?.stage
  claim @warning_of(order.blocker.session.id) == (old self).warning_of(order.blocker.session.id)

  claim identical(@cancels, old @cancels)

  // It never cuts a waiting period short.
  claim @cases.get(order.blocker.session.id) is some(case)
    and (old @cases).get(order.blocker.session.id) is some(earlier)
    and case.due_at == max(earlier.due_at, now + @policy.retry_after)

  edit case = @cases.get(order.blocker.session.id) else panic("an order comes from a case")
  case.due_at = max(case.due_at, now + @policy.retry_after)
}
