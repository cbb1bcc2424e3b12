// Groups the journal's entries by the shape of their query, to show the repeat offenders.
import time
import unicode
import ./journal { Entry }

// One transaction of one session, or one query that's outside a transaction.
data Work { session: Int, session_start: Moment, work_start: Moment }

fn work_of(entry: Entry) -> Work? {
  Work {
    session: entry.session,
    session_start: try entry.session_start,
    work_start: try entry.work_start,
  }
}

// What one transaction has added to its row.
data Counted { has_jam: Bool = false, held_up: u64 = 0 }

type Offender {
  jams: Int = 0,
  jams_by_source: Map<Text, Int> = Map(),
  counted: Map<Work, Counted> = Map(),  // A restart or a second watcher reports the same jam again.
  cancels: Int = 0,
  disconnects: Int = 0,
  held_up: i128 = 0,
  worst_delay: Duration = 0s,
  last_seen: Moment,
}
  // No source is blamed without a jam, and together they're never blamed for more than there were.
  claim every _, count in @jams_by_source { count > 0 }
  claim @jams_by_source.values().sum() <= @jams

fn Offender.count_jam(edit self, source: Text?) {
  @jams += 1
  if source is some(name) { @jams_by_source.get_or_insert(name, 0) += 1 }
}

// What follows the shape in its row: the most jams first, and then in byte order.
fn Offender.sources(self) -> Text {
  if @jams_by_source.is_empty() { return "" }
  sources = @jams_by_source.entry_list().sorted_by(source => (-source.value, source.key[..]))
  " -- " + sources.map(source => "{source.key} ({source.value})").join(", ")
}

pub type Digest { by_shape: Map<Text, Offender> }

spec fn is_same_jam(one: Entry, other: Entry) -> Bool {
  one.session_start is not none
    and one.work_start is not none
    and one.shape == other.shape
    and one.session == other.session
    and one.session_start == other.session_start
    and one.work_start == other.work_start
}

spec fn Digest.jams(self, shape: Text) -> Int { @by_shape.get(shape)?.jams else 0 }

spec fn Digest.jams_from(self, shape: Text, source: Text) -> Int? {
  (try @by_shape.get(shape)).jams_by_source.get(source)
}

spec fn Digest.held_up(self, shape: Text) -> Int { @by_shape.get(shape)?.held_up else 0 }

spec fn Digest.counted(self, entry: Entry) -> Counted {
  if @by_shape.get(entry.shape) is some(offender) and work_of(entry) is some(work) {
    offender.counted.get(work) else Counted {}
  } else {
    Counted {}
  }
}

spec fn Digest.has_counted(self, entry: Entry) -> Bool { @counted(entry).has_jam }

pub fn Digest.new() -> Digest {
  claim every entry: Entry {
    result.jams(entry.shape) == 0 and not result.has_counted(entry)
  }

  claim every entry: Entry {
    result.held_up(entry.shape) == 0 and result.counted(entry).held_up == 0
  }

  claim every shape: Text {
    every source: Text { result.jams_from(shape, source) is none }
  }

  Digest { by_shape: Map() }
}

pub fn Digest.add(edit self, entry: Entry) {
  // A jam adds one to its own row, unless it's been counted there already.
  spec is_new_jam = entry.event is :jam and not (old self).has_counted(entry)
  claim every shape: Text {
    @jams(shape) == (old self).jams(shape) + if is_new_jam and shape == entry.shape { 1 } else { 0 }
  }

  // It adds one to its own source there too, and nothing else puts a source in a row.
  claim every shape: Text {
    every source: Text {
      earlier = (old self).jams_from(shape, source)
      if is_new_jam and shape == entry.shape and entry.source == source {
        @jams_from(shape, source) == (earlier else 0) + 1
      } else {
        @jams_from(shape, source) == earlier
      }
    }
  }

  // It has been counted just if the same jam was added before, whatever came in between.
  claim every later: Entry {
    @has_counted(later)
      == ((old self).has_counted(later) or (entry.event is :jam and is_same_jam(entry, later)))
  }

  // A transaction adds its greatest count to its own row. An entry that lacks either time adds its
  // own, but only at the jam's end.
  spec queries = if entry.held_up is some(count) { count } else { u64(entry.waiters) }
  spec is_timed = entry.session_start is not none and entry.work_start is not none
  spec added = if is_timed or entry.event is :let_go {
    max(queries - (old self).counted(entry).held_up, 0)
  } else {
    0
  }

  claim every shape: Text {
    @held_up(shape) == (old self).held_up(shape) + if shape == entry.shape { added } else { 0 }
  }

  claim every later: Entry {
    greatest = (old self).counted(later).held_up
    @counted(later).held_up
      == if is_same_jam(entry, later) { max(greatest, queries) } else { greatest }
  }

  edit offender = @by_shape.get_or_insert(entry.shape, Offender { last_seen: entry.at })
  offender.worst_delay = max(offender.worst_delay, entry.delay)
  offender.last_seen = max(offender.last_seen, entry.at)
  if entry.event is :canceled { offender.cancels += 1 }
  if entry.event is :disconnected { offender.disconnects += 1 }

  held_up = entry.held_up else u64(entry.waiters)
  work = work_of(entry) else {
    if entry.event is :jam { offender.count_jam(entry.source) }
    if entry.event is :let_go { offender.held_up += held_up }
    return
  }

  edit counted = offender.counted.get_or_insert(work, Counted {})
  if held_up > counted.held_up {
    offender.held_up += held_up - counted.held_up
    counted.held_up = held_up
  }

  if entry.event is :jam and not counted.has_jam {
    counted.has_jam = true
    offender.count_jam(entry.source)
  }
}

// Lists the shapes with at least `min_jams` jams: the most jams first, and then the worst delay.
pub fn Digest.report(self, min_jams: Int) -> Text {
  var listed = @by_shape.entry_list().filter(entry => entry.value.jams >= min_jams)
  if listed.is_empty() { return "No query has caused {min_jams} or more jams.\n" }
  listed.sort_by(entry => (-entry.value.jams, -entry.value.worst_delay))

  var rows: List<List<Text>> = [
    ["JAMS", "CANCELS", "DISCONNECTS", "HELD UP", "WORST DELAY", "LAST SEEN", "QUERY"],
  ]
  for entry in listed {
    offender = entry.value
    shape = if entry.key.is_empty() { "(not visible)" } else { entry.key }
    rows.push([
      "{offender.jams}",
      "{offender.cancels}",
      "{offender.disconnects}",
      "{offender.held_up}",
      "{offender.worst_delay.seconds()}s",
      "{time.date(offender.last_seen)}",
      shape + offender.sources(),
    ])
  }

  unicode.format_table(rows, [:right, :right, :right, :right, :right])
}
