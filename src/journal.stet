// The journal has a line of JSON for each thing that the watcher saw or did.
import io
import json { Json }
import queue
import system
import tasks
import time
import ./breaker { Event, Notice }

pub data Entry {
  at: Moment,
  event: Event,
  session: Int,
  user: Text,
  application: Text,
  waiters: Size,
  delay: time.Milliseconds,
  shape: Text,
  // These two are missing in an old journal, or if Postgres didn't say.
  session_start: Moment? = none,
  work_start: Moment? = none,  // when the reported transaction began, or else the reported query
  held_up: u64? = none,        // missing in an old journal
  source: Text? = none,        // the page or job that sent the reported query, if it says
}

pub Entry is Json {
  is_saved = true
  delay as "delay_ms"
}

fn Entry.new(notice: Notice, at: Moment) -> Entry {
  claim result.work_start == notice.report.work_start
  claim result.source == notice.report.query.source()

  session = notice.blocker.session
  Entry {
    at,
    event: notice.event,
    session: session.id.number,
    user: session.user,
    application: session.application,
    waiters: notice.harm.waiters,
    delay: notice.harm.delay,
    shape: notice.report.query.shape(),
    session_start: session.id.started_at,
    work_start: notice.report.work_start,
    held_up: u64(notice.harm.held_up),
    source: notice.report.query.source(),
  }
}

const max_lock_wait = 1s
const retry_interval = 10s

// Runs `work` with a function that adds to the journal and never waits. Another task does the
// writing, so a slow or full disk doesn't keep a jam from being broken. Returns whether everything
// was saved.
pub fn keep(path: Path, work: fn(fn(Notice))) -> Bool {
  queue.Queue<Entry>.new(system.no_limit).with_handle(entries => {
    (_, is_saved) = tasks.all(
      () => {
        work(notice => {
          is_queued = queue.try_put(entries, Entry.new(notice, Clock.now()))
          if not is_queued { panic("the queue is open and has no limit") }
        })

        queue.close(entries)
      },
      // A shutdown cancels only the work, and the writer ends when it has emptied the queue.
      () => tasks.uncanceled(forever, () => {
        write_all(path, () => queue.pop_many(entries, system.no_limit))
      }),
    )

    is_saved
  })
}

fn write_all(path: Path, next_batch: fn() -> tasks.Next<List<Entry>>) -> Bool {
  // Adding nothing shows a mistake in the path now, and not at the first jam.
  var writer = Writer { path }
  writer.flush()

  loop {
    batch = tasks.limit_waits(if writer.is_failing { retry_interval } else { forever }, next_batch)
    if batch is :ok(entries) {
      for entry in entries { writer.unsaved.add("{json.encode(entry)}\n") }
    }

    if writer.is_failing or not writer.unsaved.is_empty() { writer.flush() }
    if batch is :done { return writer.unsaved.is_empty() }
  }
}

type Writer { path: Path, unsaved: Text = "", is_failing: Bool = false }

fn Writer.flush(edit self) {
  io.append_lines(@path, @unsaved, wait: max_lock_wait) catch e {
    if not @is_failing {
      Log.line("can't write the journal, but will keep trying: {e}")
    }

    @is_failing = true
    return
  }

  if @is_failing { Log.line("the journal is up to date again") }
  @is_failing = false
  @unsaved.clear()
}

// Calls `visit` with each entry, and returns the number of lines that are damaged, as by a power
// cut. A failed write that can't be undone is repeated by the retry, so repeats are left out.
pub fn each_entry(path: Path, visit: fn(Entry)) -> Int {
  var seen = Set<List<u8>>(), damaged = 0
  io.reader(path).each_line(line => {
    if not seen.add(copy line) { return }
    if line.utf8() is some(text) and json.try_decode<Entry>(text) is some(entry) {
      visit(if entry.source == "" { Entry { ..entry, source: none } } else { entry })
    } else {
      damaged += 1
    }
  })

  damaged
}
