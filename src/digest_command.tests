// Runs `pileup digest` on journals that are written out by hand.
import server/scenarios { CommandResult, run_command, write_file }
import ./main { with_database }

const session_start = `,"session_start":"2027-01-07T01:00:00Z"`
const work_start = `,"work_start":"2027-01-07T02:00:00Z"`
const both_starts = session_start + work_start

// A line of the journal. The nth is written n seconds after 03:00 on its day of January 2027.
data Line {
  event: Text = "jam",
  session: Int = 7,
  waiters: Int = 2,
  held_up: Text? = none,  // as it's written in JSON
  delay_ms: Int = 30_000,
  shape: Text = "lock works",
  starts: Text = both_starts,
  source: Text? = none,  // as it's written in JSON
  day: Int = 7,
  at: Text? = none,  // in place of that time
}

fn journal_of(lines: [Line]) -> Text {
  var journal = ""
  for index, line in lines {
    at = line.at else "2027-01-{line.day.zero_pad(2)}T03:00:{(index + 1).zero_pad(2)}Z"
    held_up = line.held_up.map(count => ",\"held_up\":{count}") else ""
    source = line.source.map(name => ",\"source\":{name}") else ""
    shape = line.shape.replace(`"`, `\"`)
    journal += "\{\"at\":\"{at}\",\"event\":\"{line.event}\",\"session\":{line.session},"
      + "\"user\":\"app\",\"application\":\"web\",\"waiters\":{line.waiters},"
      + "\"delay_ms\":{line.delay_ms},\"shape\":\"{shape}\"{held_up}{line.starts}{source}}\n"
  }

  journal
}

fn expect_digest(options: Str, lines: [Line], stdout: Str, damaged: Size = 0) {
  expect_digest_of_text(options, journal_of(lines), stdout, damaged)
}

fn expect_digest_of_text(options: Str, journal: Str, stdout: Str, damaged: Size) {
  var expected = CommandResult { stdout }
  if damaged > 0 {
    expected.exit_code = 1
    expected.stderr = "pileup: damaged lines were left out: {damaged}\n"
  }

  with_database(() => {
    write_file("journal", journal)
    expect run_command("digest --journal journal {options}") == expected
  })
}

test "a missing journal is an error" with scenarios {
  with_database(() => {
    expect run_command("digest --journal journal")
      == CommandResult { exit_code: 1, stderr: "pileup: \"journal\": no such file or folder\n" }
  })
}

test "an empty journal has no repeat offenders" with scenarios {
  expect_digest("--min-jams 3", [], "No query has caused 3 or more jams.\n")
}

const three_held_up = Line { waiters: 3, held_up: "3" }

test "a line that's repeated exactly counts once" with scenarios {
  cancel = Line { ..three_held_up, event: "canceled", at: "2027-01-08T05:00:02Z" }
  lines = [
    Line { ..three_held_up, day: 8 },
    cancel,
    Line { ..three_held_up, session: 8, day: 8 },
    cancel,
  ]
  expect_digest("", lines, """
    JAMS  CANCELS  DISCONNECTS  HELD UP  WORST DELAY  LAST SEEN   QUERY
       2        1            0        6          30s  2027-01-08  lock works

    """)
}

test "a torn line costs the entries around it nothing" with scenarios {
  line = Line { ..three_held_up, day: 8 }
  torn = `{"at":"2027-01-08T05:00:02Z","event":"ja`
  journal = "{journal_of([line])}{torn}\n{journal_of([Line { ..line, session: 8 }])}"
  printed = """
    JAMS  CANCELS  DISCONNECTS  HELD UP  WORST DELAY  LAST SEEN   QUERY
       2        0            0        6          30s  2027-01-08  lock works

    """
  expect_digest_of_text("", journal, printed, damaged: 1)
}

const jam_line = `{"at":"2027-01-15T08:00:00.000Z","event":"jam","session":7,"user":"site",`
  + `"application":"web","waiters":3,"delay_ms":45000,"shape":"lock works"}`

test "an old journal is read past a damaged line" with scenarios {
  journal = "{jam_line}\n{jam_line[..30]}\n{jam_line.replace(":7", ":8")}\n"
  printed = """
    JAMS  CANCELS  DISCONNECTS  HELD UP  WORST DELAY  LAST SEEN   QUERY
       2        0            0        0          45s  2027-01-15  lock works

    """
  expect_digest_of_text("", journal, printed, damaged: 1)
}

test "jams whose queries couldn't be seen share a row" with scenarios {
  line = Line { ..three_held_up, shape: "", day: 8 }
  expect_digest("", [line, Line { ..line, session: 8 }], """
    JAMS  CANCELS  DISCONNECTS  HELD UP  WORST DELAY  LAST SEEN   QUERY
       2        0            0        6          30s  2027-01-08  (not visible)

    """)
}

test "a row has its latest date in UTC, and its worst delay rounded down" with scenarios {
  lines = [
    Line { ..three_held_up, at: "2027-01-07T23:30:00-05:00", delay_ms: 59_999 },
    Line { ..three_held_up, at: "2027-01-07T12:00:00Z", session: 8 },
  ]
  expect_digest("", lines, """
    JAMS  CANCELS  DISCONNECTS  HELD UP  WORST DELAY  LAST SEEN   QUERY
       2        0            0        6          59s  2027-01-08  lock works

    """)
}

test "a jam that's reported twice isn't a repeat offender" with scenarios {
  expect_digest("", [Line {}, Line { delay_ms: 46_000 }], "No query has caused 2 or more jams.\n")
}

test "a jam counts once whatever lies between, but other columns take it all in" with scenarios {
  lines = [
    Line {},
    Line { event: "canceled" },
    Line { event: "let_go", delay_ms: 90_000 },
    Line { session: 8, shape: "lock tags" },
    Line { day: 8, delay_ms: 40_000 },
    Line { day: 8, event: "canceled", delay_ms: 40_000 },
    Line { day: 8, event: "disconnected", delay_ms: 50_000 },
  ]
  expect_digest("--min-jams 1", lines, """
    JAMS  CANCELS  DISCONNECTS  HELD UP  WORST DELAY  LAST SEEN   QUERY
       1        2            1        2          90s  2027-01-08  lock works
       1        0            0        2          30s  2027-01-07  lock tags

    """)
}

test "another number, or a microsecond's difference in a time, is another jam" with scenarios {
  lines = [
    Line {},
    Line { session: 8 },
    Line { starts: session_start.replace("Z", ".000001Z") + work_start },
    Line { starts: session_start + work_start.replace("Z", ".000001Z") },
    Line {},
  ]
  expect_digest("", lines, """
    JAMS  CANCELS  DISCONNECTS  HELD UP  WORST DELAY  LAST SEEN   QUERY
       4        0            0        8          30s  2027-01-07  lock works

    """)
}

test "an entry that lacks either time counts by itself" with scenarios {
  kinds: List<Text> = ["", session_start + `,"work_start":null`, work_start, both_starts]
  expect_digest("", kinds.flat_map(starts => List.filled(2, Line { starts })), """
    JAMS  CANCELS  DISCONNECTS  HELD UP  WORST DELAY  LAST SEEN   QUERY
       7        0            0        2          30s  2027-01-07  lock works

    """)
}

test "a transaction counts once in each of its rows, and they're ranked by that" with scenarios {
  lines = [
    Line {},
    Line {},
    Line { delay_ms: 70_000 },
    Line { delay_ms: 80_000, shape: "(failed query)" },
    Line { session: 8, shape: "lock tags" },
    Line { session: 9, shape: "lock tags" },
  ]
  expect_digest("--min-jams 1", lines, """
    JAMS  CANCELS  DISCONNECTS  HELD UP  WORST DELAY  LAST SEEN   QUERY
       2        0            0        4          30s  2027-01-07  lock tags
       1        0            0        2          80s  2027-01-07  (failed query)
       1        0            0        2          70s  2027-01-07  lock works

    """)
}

test "each transaction adds the most queries that it held up" with scenarios {
  next = session_start + work_start.replace("02:00", "02:30")
  lines = [
    Line { held_up: "24" },
    Line { event: "canceled", held_up: "24" },
    Line { event: "disconnected", held_up: "44", delay_ms: 62_000 },
    Line { event: "let_go", held_up: "44", delay_ms: 62_000 },
    Line { held_up: "9", starts: next },
    Line { event: "let_go", held_up: "11", delay_ms: 35_000, starts: next },
  ]
  expect_digest("", lines, """
    JAMS  CANCELS  DISCONNECTS  HELD UP  WORST DELAY  LAST SEEN   QUERY
       2        1            1       55          62s  2027-01-07  lock works

    """)
}

test "HELD UP takes a jam's greatest entry in each row, and doesn't rank the rows" with scenarios {
  lines = [
    Line { held_up: "40", delay_ms: 50_000 },
    Line { held_up: "12" },
    Line { event: "canceled", held_up: "12" },
    Line { event: "let_go", held_up: "15", delay_ms: 33_000 },
    Line { held_up: "10", shape: "lock tags" },
    Line { event: "lingering", held_up: "900", delay_ms: 45_000, shape: "lock tags" },
  ]
  expect_digest("--min-jams 1", lines, """
    JAMS  CANCELS  DISCONNECTS  HELD UP  WORST DELAY  LAST SEEN   QUERY
       1        1            0       40          50s  2027-01-07  lock works
       1        0            0      900          45s  2027-01-07  lock tags

    """)
}

test "a jam's queries count once, unless it was saved with several work_starts" with scenarios {
  next = session_start + work_start.replace("02:00", "02:01")
  (first, last, held_up): (Text, Text, Int) =
    each((both_starts, both_starts, 3), (session_start, session_start, 3), (both_starts, next, 6))
  line = Line { waiters: 3, held_up: "3", starts: first }
  lines = [
    line,
    Line { ..line, event: "canceled" },
    Line { ..line, event: "disconnected", delay_ms: 45_000, starts: last },
    Line { ..line, event: "let_go", delay_ms: 45_000, starts: last },
  ]
  expect_digest("--min-jams 1", lines, """
    JAMS  CANCELS  DISCONNECTS  HELD UP  WORST DELAY  LAST SEEN   QUERY
       1        1            1        {held_up}          45s  2027-01-07  lock works

    """)
}

test "a transaction that's canceled twice is one jam, and the next is another" with scenarios {
  next = session_start + work_start.replace("02:00", "02:10")
  (count, row) =
    each((1, "1        2            1       30"), (2, "2        3            1       50"))
  var lines = List<Line>()
  for starts in [both_starts, next].last_items(count) {
    line = Line { held_up: "20", delay_ms: 33_000, starts }
    lines += [
      line,
      Line { ..line, event: "canceled" },
      Line { ..line, event: "let_go", delay_ms: 36_000 },
    ]
  }

  again = Line { held_up: "20", delay_ms: 31_000, starts: next }
  end = Line { event: "let_go", held_up: "30", delay_ms: 48_000, starts: next }
  lines += [again, Line { ..again, event: "canceled" }, Line { ..end, event: "disconnected" }, end]
  expect_digest("--min-jams {count}", lines, """
    JAMS  CANCELS  DISCONNECTS  HELD UP  WORST DELAY  LAST SEEN   QUERY
       {row}          48s  2027-01-07  lock works

    """)
}

test "a later jam of the same session adds its own queries" with scenarios {
  next = session_start + work_start.replace("02:00", "02:10")
  lines = [
    Line { held_up: "3" },
    Line { event: "let_go", held_up: "5", delay_ms: 50_000 },
    Line { held_up: "4", delay_ms: 31_000, starts: next },
    Line { event: "canceled", held_up: "4", delay_ms: 31_000, starts: next },
    Line { event: "let_go", held_up: "7", delay_ms: 62_000, starts: next },
  ]
  expect_digest("", lines, """
    JAMS  CANCELS  DISCONNECTS  HELD UP  WORST DELAY  LAST SEEN   QUERY
       2        1            0       12          62s  2027-01-07  lock works

    """)
}

test "an entry that lacks either time adds its queries only if it's a let_go" with scenarios {
  null_work = session_start + `,"work_start":null`
  lines = [
    Line { held_up: "10", starts: session_start },
    Line { event: "let_go", held_up: "12", starts: session_start },
    Line { held_up: "8", starts: null_work },
    Line { event: "let_go", held_up: "9", starts: null_work },
    Line { session: 8, held_up: "99", starts: work_start },
    Line { event: "canceled", session: 8, held_up: "99", starts: work_start },
    Line { held_up: "20" },
  ]
  expect_digest("", lines, """
    JAMS  CANCELS  DISCONNECTS  HELD UP  WORST DELAY  LAST SEEN   QUERY
       4        1            0       41          30s  2027-01-07  lock works

    """)
}

test "waiters stands in for a held_up that's missing or null, but not for 0" with scenarios {
  lines = [
    Line { waiters: 3 },
    Line { event: "let_go", waiters: 5 },
    Line { session: 8, waiters: 4, held_up: "null" },
    Line { session: 9, waiters: 6, held_up: "0" },
    Line { session: 10, starts: "" },
    Line { event: "let_go", session: 10, waiters: 7, starts: "" },
    Line { session: 11, waiters: 8, shape: "lock tags", starts: "" },
  ]
  expect_digest("--min-jams 1", lines, """
    JAMS  CANCELS  DISCONNECTS  HELD UP  WORST DELAY  LAST SEEN   QUERY
       4        0            0       16          30s  2027-01-07  lock works
       1        0            0        0          30s  2027-01-07  lock tags

    """)
}

test "a held_up that isn't a whole number from 0 up damages its line" with scenarios {
  lines = [
    Line { held_up: "24" },
    Line { session: 8, held_up: "-1", delay_ms: 90_000 },
    Line { session: 9, held_up: `"many"` },
    Line { session: 10, held_up: "2.5" },
    Line { session: 11, held_up: "12345678" },
  ]
  printed = """
    JAMS  CANCELS  DISCONNECTS   HELD UP  WORST DELAY  LAST SEEN   QUERY
       2        0            0  12345702          30s  2027-01-07  lock works

    """
  expect_digest("", lines, printed, damaged: 3)
}

test "huge counts add up exactly" with scenarios {
  held_up = "{u64.max_value()}"
  expect_digest("", [Line { held_up }, Line { session: 8, held_up }], """
    JAMS  CANCELS  DISCONNECTS               HELD UP  WORST DELAY  LAST SEEN   QUERY
       2        0            0  36893488147419103230          30s  2027-01-07  lock works

    """)
}

const update_page = `"works#update"`

test "a jam counts once for its source, however many entries it has" with scenarios {
  line = Line { held_up: "3", source: update_page }
  lines = [
    line,
    Line { ..line, event: "canceled" },
    Line { ..line, event: "disconnected", delay_ms: 45_000 },
    Line { ..line, event: "let_go", delay_ms: 45_000, held_up: "5" },
  ]
  expect_digest("--min-jams 1", lines, """
    JAMS  CANCELS  DISCONNECTS  HELD UP  WORST DELAY  LAST SEEN   QUERY
       1        1            1        5          45s  2027-01-07  lock works -- works#update (1)

    """)
}

test "the source with the most jams comes first, and ties go in byte order" with scenarios {
  (sources, expected): (List<Text>, Text) = each(
    (["ReindexJob", "works#update", "works#update"], "works#update (2), ReindexJob (1)"),
    (
      ["works#update", "admin%2Ftags#destroy", "Search::ReindexJob", "works#create"],
      "Search::ReindexJob (1), admin%2Ftags#destroy (1), works#create (1), works#update (1)",
    ),
  )
  lines = List.filled_by(sources.size, at => Line { session: at, source: "\"{sources[at]}\"" })
  jams = lines.size
  expect_digest("", lines, """
    JAMS  CANCELS  DISCONNECTS  HELD UP  WORST DELAY  LAST SEEN   QUERY
       {jams}        0            0        {2 * jams}          30s  2027-01-07  lock works -- {expected}

    """)
}

test "jams whose source is missing, null or empty aren't listed" with scenarios {
  lines = [
    Line {},
    Line { session: 8, source: "null" },
    Line { session: 9, source: `""` },
    Line { session: 10, source: update_page },
    Line { session: 11, starts: "" },
    Line { session: 12, shape: "lock tags" },
    Line { session: 13, shape: "lock tags", source: "null" },
  ]
  expect_digest("", lines, """
    JAMS  CANCELS  DISCONNECTS  HELD UP  WORST DELAY  LAST SEEN   QUERY
       5        0            0        8          30s  2027-01-07  lock works -- works#update (1)
       2        0            0        4          30s  2027-01-07  lock tags

    """)
}

test "a source isn't listed in a row where it has no jam" with scenarios {
  lines = [
    Line { event: "let_go", session: 6, source: `"Sweep"` },
    Line { source: update_page },
    Line { session: 8, source: update_page },
    Line { session: 9, delay_ms: 90_000, shape: "lock tags", source: `"Sweep"` },
    Line { session: 10, shape: "lock tags", source: update_page },
  ]
  expect_digest("", lines, """
    JAMS  CANCELS  DISCONNECTS  HELD UP  WORST DELAY  LAST SEEN   QUERY
       2        0            0        4          90s  2027-01-07  lock tags -- Sweep (1), works#update (1)
       2        0            0        6          30s  2027-01-07  lock works -- works#update (2)

    """)
}

test "a jam that's reported again has its first source, unless it lacks a time" with scenarios {
  lines = [
    Line { source: update_page },
    Line { source: update_page },
    Line { source: `"Later"` },
    Line { session: 8 },
    Line { session: 8, source: `"Later"` },
    Line { source: `"Sweep"`, starts: session_start },
    Line { source: `"Sweep"`, starts: session_start },
  ]
  expect_digest("", lines, """
    JAMS  CANCELS  DISCONNECTS  HELD UP  WORST DELAY  LAST SEEN   QUERY
       4        0            0        4          30s  2027-01-07  lock works -- Sweep (2), works#update (1)

    """)
}

test "a source that isn't a string damages its line" with scenarios {
  lines = [
    Line { source: update_page },
    Line { session: 8, source: "12" },
    Line { session: 9, source: "[{update_page}]" },
    Line { session: 10, source: update_page },
  ]
  printed = """
    JAMS  CANCELS  DISCONNECTS  HELD UP  WORST DELAY  LAST SEEN   QUERY
       2        0            0        4          30s  2027-01-07  lock works -- works#update (2)

    """
  expect_digest("", lines, printed, damaged: 2)
}

test "long shapes are grouped just as they were saved" with scenarios {
  whole = "select " + List.filled_by(60, n => "\"works\".\"column_number_{n}\"").join(", ")
  (earlier, shortened) = (whole[..955], whole[..500] + " ...")
  sources = ["works#show", "works#index", "bookmarks#create", "Search::ReindexJob"]
  lines = [Line { shape: earlier, source: `"works#show"` }]
    + List.filled_by(4, at => Line { session: at, shape: shortened, source: "\"{sources[at]}\"" })
  by_source = "Search::ReindexJob (1), bookmarks#create (1), works#index (1), works#show (1)"
  expect_digest("--min-jams 1", lines, """
    JAMS  CANCELS  DISCONNECTS  HELD UP  WORST DELAY  LAST SEEN   QUERY
       4        0            0        8          30s  2027-01-07  {shortened} -- {by_source}
       1        0            0        2          30s  2027-01-07  {earlier} -- works#show (1)

    """)
}
