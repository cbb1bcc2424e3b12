import system { FakeDisk, FakeLog }
import ./breaker { Report }
import ./chains { Harm }
import ./queries { Query }
import ./samples { holder, moment, root }

with Fs, Disk, FileInfo, FileControl = FakeDisk.new(), Log = FakeLog.new()

fn jam(number: Int) -> Notice {
  harm = Harm { waiters: 3, delay: 45s, held_up: 8 }
  query = Query("DELETE FROM users WHERE email = 'ann@example.org'")
  report = Report { query, work_start: moment(-10m) }
  Notice { event: :jam, blocker: root(holder(number)), harm, report }
}

fn saved_sessions(path: Path) -> List<Int> {
  var sessions = List<Int>()
  _ = each_entry(path, entry => sessions.push(entry.session))
  sessions
}

test "an entry has the query's shape, and none of its values" {
  expect json.encode(Entry.new(jam(7), moment(0s)))
    == `{"at":"2027-01-15T08:00:00.000Z","event":"jam","session":7,"user":"site",`
      + `"application":"web","waiters":3,"delay_ms":45000,`
      + `"shape":"delete from users where email = ?",`
      + `"session_start":"2027-01-15T07:00:00.000Z","work_start":"2027-01-15T07:50:00.000Z",`
      + `"held_up":8}`
}

test "an entry leaves out a time that Postgres didn't give" {
  var notice = jam(7)
  notice.blocker.session.id.started_at = none
  notice.report.work_start = none
  expect not json.encode(Entry.new(notice, moment(0s))).contains("_start")
}

test "an entry has the source of the query that was reported, and not of a later one" {
  var notice = jam(7)
  notice.blocker.session.query = Query("lock tags /*job:Later*/")
  expect not json.encode(Entry.new(notice, moment(0s))).contains("source")

  notice.report.query = Query("lock works /*controller:works,action:update*/")
  expect json.encode(Entry.new(notice, moment(0s))).ends_with(`,"source":"works#update"}`)
}

// Returns the sources that are read from a line with this one, and the number of damaged lines.
fn read_source(written: Str) -> (List<Text?>, Int) {
  start = json.encode(Entry.new(jam(7), moment(0s))).trim_suffix("}")
  io.save("journal", "{start},\"source\":{written}}\n")

  var sources = List<Text?>()
  damaged = each_entry("journal", entry => sources.push(entry.source))
  (sources, damaged)
}

test "a null or empty source is none, and any other has to be a string" {
  expect read_source(`"two words"`) == (["two words"], 0)
  expect read_source(each("null", `""`)) == ([none], 0)
  expect read_source(each("12", "false", "[]", `["a"]`, `{}`)) == ([], 1)
}

test "what's reported during a shutdown is saved too" {
  is_saved = tasks.cancel_when(
    () => keep("journal", record => {
      record(jam(1))
      _ = tasks.sleep(forever)
      record(jam(2))
    }),
    () => { _ = tasks.sleep(1s) },
  )

  expect is_saved and saved_sessions("journal") == [1, 2]
}

test "entries are kept until the journal can be written" {
  is_saved = keep("logs/journal", record => {
    record(jam(1))
    _ = tasks.sleep(1m)
    record(jam(2))
    _ = tasks.sleep(1m)
    io.make_folders("logs") catch e { panic("{e}") }
    _ = tasks.sleep(11s)
  })

  expect is_saved and saved_sessions("logs/journal") == [1, 2]
  expect Log.lines.size == 2 and Log.lines[1] == "the journal is up to date again"
}

test "keep says so if its entries could never be written" {
  expect not keep("logs/journal", record => record(jam(1)))
}

test "two watchers can share a journal" {
  simulate(only: [], () => {
    _ = tasks.map_index(2, watcher => keep("journal", record => {
      for at in 0..3 {
        record(jam(watcher * 3 + at))
        _ = tasks.sleep(1s)
      }
    }))
  })

  expect saved_sessions("journal").sorted() == [0, 1, 2, 3, 4, 5]
}

test "if the disk fails for a while, each entry still reads back once" {
  is_saved = simulate(() => keep("journal", record => {
    for number in 0..3 {
      record(jam(number))
      _ = tasks.sleep(1m)
    }
  }))

  if is_saved { expect saved_sessions("journal") == [0, 1, 2] }
}

test "a repeated line is read once, and a torn one is counted as damaged" {
  [first, second] = [1, 2].map(number => json.encode(Entry.new(jam(number), moment(0s))))
    else panic("there are two")
  io.save("journal", "{first}\n{second[..20]}\n{first}\n{second}\n")
  expect saved_sessions("journal") == [1, 2]
  expect each_entry("journal", _ => {}) == 1
}
