// Chooses the one signal that a poll may send, and records what came of it.
part of breaker

pub type Signal = cancel | disconnect

// `blocker` is from the snapshot that the order rests on, which was taken at `seen_at`. `harm` is
// what all the polls have shown.
pub data Order {
  signal: Signal,
  blocker: Blocker,
  harm: Harm,
  seen_at: Moment,
  is_second_cancel: Bool = false,  // An earlier one reached this session in this transaction.
}

pub fn Order.as_cancel(self) -> Cancel {
  Session { query_started_at, transaction, .. } = @blocker.session
  Cancel { query_start: query_started_at, transaction, is_second: @is_second_cancel }
}

// Chooses the most harmful blocker that's due a signal. Pass the time when the latest snapshot was
// asked for, so that a slow reply can't pass for a look that was taken after the grace period.
pub fn Breaker.next_order(self, asked_at: MonotonicTime) -> Order? {
  claim if result is some(order) {
    @cases.get(order.blocker.session.id) is some(case)
      and order.blocker == case.blocker
      and order.harm == case.tally.harm
      and case.is_reported()
      and case.is_ready(@policy, asked_at)
      and (order.signal is :disconnect) == (case.stage is :canceled(_, _))
  }

  claim if result is some(order) {
    session = order.blocker.session
    order.is_second_cancel
      == (order.signal is :cancel
        and session.transaction is some(transaction)
        and @remembers_cancel(session.id, transaction))
  }

  // No jam that's ready is passed over, except for one that has done at least as much harm.
  claim every _, case in @cases {
    if case.is_reported() and case.is_ready(@policy, asked_at) {
      result is some(order) and not case.tally.harm.exceeds(order.harm)
    }
  }

  orders = @cases.filter_map((_, case) => {
    signal = try case.next_signal(@policy, asked_at)
    Case { blocker, seen_at, .. } = case
    is_second_cancel =
      signal is :cancel and @canceled.has_reached(blocker.session.id, blocker.session.transaction)
    Order { signal, blocker, harm: case.tally.harm, seen_at, is_second_cancel }
  })

  orders.max_by(order => (order.harm.delay, order.harm.waiters))
}

// Records that the database confirmed this order, which has to be the latest one.
pub fn Breaker.record_sent(edit self, order: Order, now: MonotonicTime) -> Notice {
  claim @changes_only(order.blocker.session.id, old self) and @keeps_harm_and_reports(old self)
  claim @report_of(order.blocker.session.id) == result.report
  claim @cases.get(order.blocker.session.id) is some(case)
    and case.due_at == now + @policy.grace
    and if order.signal is :cancel {
      case.stage is :canceled(_, _)
    } else {
      case.stage is :disconnected(_, _)
    }

  claim if order.signal is :cancel { @cancel_of(order.blocker.session.id) == order.as_cancel() }
  claim every id: SessionId {
    every transaction: TransactionId {
      session = order.blocker.session
      @remembers_cancel(id, transaction)
        == if order.signal is :cancel and session.id == id and session.transaction is not none {
          session.transaction == transaction
        } else {
          (old self).remembers_cancel(id, transaction)
        }
    }
  }

  edit case = @cases.get(order.blocker.session.id) else panic("an order comes from a case")
  case.due_at = now + @policy.grace
  if order.signal is :cancel { @canceled.add(order.blocker.session, case.forget_at) }
  case.escalate(order)
}

// Has the same signal tried again later. A cancel that may have been lost never counts toward a
// disconnect.
pub fn Breaker.record_unsent(edit self, order: Order, now: MonotonicTime) {
  claim @changes_only(order.blocker.session.id, old self) and @keeps_harm_and_reports(old self)
  claim @cancel_of(order.blocker.session.id) == (old self).cancel_of(order.blocker.session.id)
  claim identical(@canceled, old @canceled)

  // It keeps the stage, and never cuts a waiting period short.
  claim @cases.get(order.blocker.session.id) is some(case)
    and (old @cases).get(order.blocker.session.id) is some(earlier)
    and identical(case.stage, earlier.stage)
    and case.due_at == max(earlier.due_at, now + @policy.retry_after)

  edit case = @cases.get(order.blocker.session.id) else panic("an order comes from a case")
  case.due_at = max(case.due_at, now + @policy.retry_after)
}
