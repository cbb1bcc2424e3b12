// Groups the journal's entries by the shape of their query, to show the repeat offenders.
import time
import unicode
import ./journal { Entry }

data Offender {
  jams: Int = 0,
  cancels: Int = 0,
  disconnects: Int = 0,
  worst_delay: Duration = 0s,
  last_seen: Moment,
}

pub type Digest { by_shape: Map<Text, Offender> }

pub fn Digest.new() -> Digest { Digest { by_shape: Map() } }

pub fn Digest.add(edit self, entry: Entry) {
  edit offender = @by_shape.get_or_insert(entry.shape, Offender { last_seen: entry.at })
  offender.worst_delay = max(offender.worst_delay, entry.delay)
  offender.last_seen = max(offender.last_seen, entry.at)
  match entry.event {
    :jam => offender.jams += 1
    :canceled => offender.cancels += 1
    :disconnected => offender.disconnects += 1
    :let_go | :lingering => {}
  }
}

// Lists the shapes with at least `min_jams` jams: the most jams first, and then the worst delay.
pub fn Digest.report(self, min_jams: Int) -> Text {
  var listed = @by_shape.entry_list().filter(entry => entry.value.jams >= min_jams)
  if listed.is_empty() { return "No query has caused {min_jams} or more jams.\n" }
  listed.sort_by(entry => (-entry.value.jams, -entry.value.worst_delay))

  var rows: List<List<Text>> = [
    ["JAMS", "CANCELS", "DISCONNECTS", "WORST DELAY", "LAST SEEN", "QUERY"],
  ]
  for entry in listed {
    offender = entry.value
    rows.push([
      "{offender.jams}",
      "{offender.cancels}",
      "{offender.disconnects}",
      "{offender.worst_delay.seconds()}s",
      "{time.date(offender.last_seen)}",
      if entry.key.is_empty() { "(not visible)" } else { entry.key },
    ])
  }

  unicode.format_table(rows, [:right, :right, :right, :right])
}
