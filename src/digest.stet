// Groups the journal's entries by the shape of their query, to show the repeat offenders.
import time
import unicode
import ./journal { Entry }

// One transaction of one session, or one query that's outside a transaction.
data Work { session: Int, session_start: Moment, work_start: Moment }

fn work_of(entry: Entry) -> Work? {
  Work {
    session: entry.session,
    session_start: try entry.session_start,
    work_start: try entry.work_start,
  }
}

data Offender {
  jams: Int = 0,
  counted: Set<Work> = Set(),  // A restart or a second watcher reports the same jam again.
  cancels: Int = 0,
  disconnects: Int = 0,
  worst_delay: Duration = 0s,
  last_seen: Moment,
}

pub type Digest { by_shape: Map<Text, Offender> }

spec fn is_same_jam(one: Entry, other: Entry) -> Bool {
  one.session_start is not none
    and one.work_start is not none
    and one.shape == other.shape
    and one.session == other.session
    and one.session_start == other.session_start
    and one.work_start == other.work_start
}

spec fn Digest.jams(self, shape: Text) -> Int { @by_shape.get(shape)?.jams else 0 }

spec fn Digest.has_counted(self, entry: Entry) -> Bool {
  @by_shape.get(entry.shape) is some(offender)
    and work_of(entry) is some(work)
    and offender.counted.has(work)
}

pub fn Digest.new() -> Digest {
  claim every entry: Entry {
    result.jams(entry.shape) == 0 and not result.has_counted(entry)
  }

  Digest { by_shape: Map() }
}

pub fn Digest.add(edit self, entry: Entry) {
  // A jam adds one to its own row, unless it's been counted there already.
  spec is_new_jam = entry.event is :jam and not (old self).has_counted(entry)
  claim every shape: Text {
    @jams(shape) == (old self).jams(shape) + if is_new_jam and shape == entry.shape { 1 } else { 0 }
  }

  // It has been counted just if the same jam was added before, whatever came in between.
  claim every later: Entry {
    @has_counted(later)
      == ((old self).has_counted(later) or (entry.event is :jam and is_same_jam(entry, later)))
  }

  edit offender = @by_shape.get_or_insert(entry.shape, Offender { last_seen: entry.at })
  offender.worst_delay = max(offender.worst_delay, entry.delay)
  offender.last_seen = max(offender.last_seen, entry.at)
  match entry.event {
    :jam => {
      is_repeat = work_of(entry) is some(work) and not offender.counted.add(work)
      if not is_repeat { offender.jams += 1 }
    }
    :canceled => offender.cancels += 1
    :disconnected => offender.disconnects += 1
    :let_go | :lingering => {}
  }
}

// Lists the shapes with at least `min_jams` jams: the most jams first, and then the worst delay.
pub fn Digest.report(self, min_jams: Int) -> Text {
  var listed = @by_shape.entry_list().filter(entry => entry.value.jams >= min_jams)
  if listed.is_empty() { return "No query has caused {min_jams} or more jams.\n" }
  listed.sort_by(entry => (-entry.value.jams, -entry.value.worst_delay))

  var rows: List<List<Text>> = [
    ["JAMS", "CANCELS", "DISCONNECTS", "WORST DELAY", "LAST SEEN", "QUERY"],
  ]
  for entry in listed {
    offender = entry.value
    rows.push([
      "{offender.jams}",
      "{offender.cancels}",
      "{offender.disconnects}",
      "{offender.worst_delay.seconds()}s",
      "{time.date(offender.last_seen)}",
      if entry.key.is_empty() { "(not visible)" } else { entry.key },
    ])
  }

  unicode.format_table(rows, [:right, :right, :right, :right])
}
