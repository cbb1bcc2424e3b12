// The stretches of time that one session has spent waiting.

data Span { from: Moment, to: Moment }

spec fn Span.micros(self) -> Int { @to.micros() - @from.micros() }

pub type Timeline { spans: List<Span> = [] }
  // The spans are in order and apart, so no moment is in two of them.
  claim every span in @spans { span.from < span.to }
  claim every j in 0..@spans.size {
    every i in 0..j { @spans[i].to < @spans[j].from }
  }

pub spec fn Timeline.covers(self, moment: Moment) -> Bool {
  any span in @spans { span.from <= moment < span.to }
}

pub spec fn Timeline.micros(self) -> Int { @spans.sum(span => span.micros()) }

pub fn Timeline.new() -> Timeline {
  claim result.micros() == 0 and every moment: Moment { not result.covers(moment) }

  Timeline {}
}

// Returns how much of this time is new. It's quick however many spans came before it.
pub fn Timeline.add(edit self, from: Moment, to: Moment) -> Duration {
  claim every moment: Moment {
    @covers(moment) == ((old self).covers(moment) or from <= moment < to)
  }

  claim result >= 0s and @micros() == (old self).micros() + result.micros()

  if to <= from { return 0s }

  spec before = @spans
  first = @spans.partition_point(span => span.to < from)
  var merged = Span { from, to }, end = first, known = 0s
  while @spans.get(end) is some(span) and span.from <= to {
    invariant merged.from == if end == first { from } else { min(from, before[first].from) }
    invariant merged.to == if end == first { to } else { max(to, before[end - 1].to) }
    invariant known.micros() == before[first..end].sum(each => each.micros())
    invariant if end > first {
      0 <= known.micros() <= before[end - 1].to.micros() - before[first].from.micros()
    }

    merged = Span { from: min(merged.from, span.from), to: max(merged.to, span.to) }
    known += span.to - span.from
    end += 1
  }

  @spans.remove_range(first, end)
  @spans.insert(first, merged)
  prove @spans == before[..first] + [merged] + before[end..]

  (merged.to - merged.from) - known
}
