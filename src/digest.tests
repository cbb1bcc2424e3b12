import system { FakeDisk }
import tasks
import ./breaker { Event, Notice, Report }
import ./queries { Query }
import ./samples { holder, moment, root }
import ./sessions { Session, SessionId }

with Fs, Disk, FileInfo, FileControl = FakeDisk.new()

fn entry(shape: Str, event: Event, delay: Duration = 30s, day: Int = 0) -> Entry {
  Entry {
    at: moment(24h * day),
    event,
    session: 1,
    user: "site",
    application: "web",
    waiters: 1,
    delay,
    shape,
  }
}

fn report(entries: [Entry], min_jams: Int) -> Text {
  var digest = Digest.new()
  for one in entries { digest.add(one) }
  digest.report(min_jams)
}

expect report([], 1) == "No query has caused 1 or more jams.\n"

expect report([entry("a", :jam), entry("a", :canceled)], 2)
  == "No query has caused 2 or more jams.\n"

test "offenders are ranked by their jams, and then by their worst delay" {
  entries = [
    entry("once", :jam, 1h),
    entry("mild", :jam, day: 2),
    entry("mild", :canceled),
    entry("mild", :jam, day: 1),
    entry("stubborn", :jam),
    entry("stubborn", :canceled),
    entry("stubborn", :disconnected),
    entry("stubborn", :let_go, 5m),
    entry("stubborn", :jam),
    entry("stubborn", :canceled),
    entry("", :jam),
    entry("", :jam),
    entry("", :jam),
  ]

  expect report(entries, 2) == """
    JAMS  CANCELS  DISCONNECTS  HELD UP  WORST DELAY  LAST SEEN   QUERY
       3        0            0        0          30s  2027-01-15  (not visible)
       2        2            1        1         300s  2027-01-15  stubborn
       2        1            0        0          30s  2027-01-17  mild

    """
}

// There are few values of each part, so that sightings often match. A time is in microseconds.
type Choice = Int where 0 <= it <= 1
data Sighting { number: Choice, session_start: Choice?, work_start: Choice?, query: Choice }

fn Sighting.notice(self, event: Event) -> Notice {
  session = Session {
    ..holder(@number),
    id: SessionId { number: @number, started_at: @session_start.map(start => moment(1us * start)) },
  }

  blocker = root(session)
  query = Query("lock t{@query}")
  work_start = @work_start.map(start => moment(1us * start))
  Notice { event, blocker, harm: blocker.harm, report: Report { query, work_start } }
}

test "however many runs report a transaction, it counts once in a row" (sightings: List<Sighting>) {
  for _ in 0..2 {
    expect journal.keep(
      "journal",
      record => for sighting in sightings {
        for event in Event.all { record(sighting.notice(event)) }
        _ = tasks.sleep(1s)
      },
    )
  }

  var digest = Digest.new()
  expect journal.each_entry("journal", saved => digest.add(saved)) == 0

  rows = digest.report(1).lines()[1..].map(line => line.words().list())
  for query in 0..2 {
    seen = sightings.filter(sighting => sighting.query == query)
    timed = seen.filter(one => one.session_start is not none and one.work_start is not none)
    expected = Set.of(timed).size + 2 * (seen.size - timed.size)
    row = rows.first_where(words => words.last() == "t{query}")
    expect row?.first()?.to_int() == if expected > 0 { expected } else { none }
  }
}
