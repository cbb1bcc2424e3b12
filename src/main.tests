// These run the real main beside a real Postgres. The scripts in test/ add real locks, and
// digest_command.tests has the cases for `digest`.
import sql
import server/scenarios {
  CommandResult, HostProcess, becomes_true, power_loss, read_file, run_command, set_peer,
  start_command, wait,
}
import server/test_db

pub fn with_database(scene: fn()) { test_db.run(main, [], autostart: false, scene) }

test "status on a quiet database" with scenarios {
  with_database(() => {
    expect run_command("status") == CommandResult { stdout: "Nobody is waiting.\n" }
  })
}

test "status fails if the database is down" with scenarios {
  with_database(() => {
    set_peer("sql", each(:down, :stall))
    ran = run_command("status")
    expect ran.exit_code == 1 and ran.stdout == ""
    expect ran.stderr.contains("pileup: can't list the sessions: ")
  })
}

test "watch outlasts an outage, and stops cleanly at a signal" with scenarios {
  with_database(() => {
    set_peer("sql", each(:down, :stall))
    watcher = start_command("watch --journal journal")
    wait(1m)
    expect watcher.stderr().count("can't list the sessions") == 1

    set_peer("sql", :ok)
    expect becomes_true(1m, () => watcher.stderr().contains("watching the database"))
    watcher.signal(each(:term, :int, :hup))
    expect watcher.wait_for_exit(20s) == 0
    expect read_file("journal") == ""
  })
}

test "watch refuses a time that isn't positive" with scenarios {
  option = each("--min-delay", "--patience", "--grace", "--interval", "--forget-after")
  with_database(() => {
    ran = run_command("watch --journal journal {option} 0s")
    expect ran.exit_code == 2 and ran.stderr.contains("has to be more than zero")
  })
}

test "a name that Postgres would change is refused, since it would protect nobody" with scenarios {
  command = each("status", "watch --journal journal")
  (option, limit) = each(
    ("--protect-app importé", "ASCII"),
    ("--protect-app web --protect-app {"a".repeat(64)}", "63"),
    ("--protect-user {"a".repeat(64)}", "63"),
    ("--protect-user {"é".repeat(32)}", "63"),
  )
  with_database(() => {
    ran = run_command("{command} {option}")
    expect ran.exit_code == 2 and ran.stdout == ""
    expect ran.stderr.contains("has to be as Postgres shows it") and ran.stderr.contains(limit)
  })
}

test "the longest names that Postgres keeps are accepted" with scenarios {
  with_database(() => {
    expect run_command("status --protect-app {"~".repeat(63)} --protect-user a{"é".repeat(31)}")
      == CommandResult { stdout: "Nobody is waiting.\n" }
  })
}

// Stands in for Postgres's views and signals. Sessions 1 to 3 each block one session, which has
// waited for 30, 29.999 or 29.998 seconds, and nothing makes them let go.
const three_jams: Sql = """
  create view public.pg_stat_activity as
    select
      pid, null::int as leader_pid, 'user' || pid as usename, 'app' || pid as application_name,
      current_user::regrole::oid as usesysid, current_database() as datname,
      'client backend' as backend_type, to_timestamp(0) as backend_start,
      to_timestamp(0) as xact_start, to_timestamp(0) as query_start, 'active' as state,
      'delete from users where email = ''ann@example.org''' as query
    from unnest(array[1, 2, 3, 11, 12, 13]) pid;
  create table public.pg_locks as select * from pg_locks where false;
  insert into public.pg_locks (pid, locktype, granted, waitstart)
    select 11 + n, 'relation', false, to_timestamp(70 + n * 0.001) from generate_series(0, 2) n;
  create function public.clock_timestamp() returns timestamptz language sql
    as 'select to_timestamp(100)';
  create function public.pg_blocking_pids(int) returns int[] language sql
    as 'select array[$1 - 10]';
  create function public.pg_cancel_backend(int) returns bool language sql as 'select true';
  create function public.pg_terminate_backend(int) returns bool language sql as 'select true';
  """

fn with_jams(scene: fn()) {
  url = "DATABASE_URL={test_db.url}&options=-c%20search_path%3Dpublic,pg_catalog"
  test_db.run(main, [], autostart: false, settings: [url], existing: [three_jams], scene)
}

// Returns the signals that the watcher has logged, in order.
fn signals(watcher: HostProcess) -> Text {
  watcher.stderr()
    .lines()
    .filter_map(line => {
      ["session", number, what, ..] = line.words().list() else return none
      signal = try ["cancel", "disconnect"].first_where(name => what.starts_with(name))
      "{signal} {number.trim_suffix(":")}"
    })
    .join(", ")
}

fn start_watching(options: Str) -> HostProcess {
  watcher = start_command("watch --journal journal {options}")
  expect becomes_true(1m, () => watcher.stderr().contains("watching the database"))
  watcher
}

test "watch spares each user and application that's named, and nobody else" with scenarios {
  (options, expected) = each(
    ("", "cancel 1, cancel 2, cancel 3, disconnect 1, disconnect 2, disconnect 3"),
    ("--protect-user user1 --protect-user user3", "cancel 2, disconnect 2"),
    ("--protect-app app1 --protect-app app2", "cancel 3, disconnect 3"),
    ("--protect-user user2 --protect-app app3 --protect-app user1", "cancel 1, disconnect 1"),
  )
  with_jams(() => {
    watcher = start_watching("--min-delay 1s {options}")
    wait(20s)
    expect signals(watcher) == expected
  })
}

test "a dry run puts the jams in the journal, and signals nobody" with scenarios {
  with_jams(() => {
    watcher = start_watching("--min-delay 1s --dry-run")
    wait(20s)
    expect signals(watcher) == ""
    expect read_file("journal")?.count(`"event":"jam"`) == 3
  })
}

test "watch acts on a delay that has reached --min-delay, and on no less" with scenarios {
  (options, expected) = each(
    ("", "cancel 1, disconnect 1"),
    ("--min-delay 29999ms", "cancel 1, cancel 2, disconnect 1, disconnect 2"),
    ("--min-delay 30001ms", ""),
  )
  with_jams(() => {
    watcher = start_watching(options)
    wait(20s)
    expect signals(watcher) == expected
  })
}

// Expects the next signal to arrive after this long, to within half a second.
fn expect_signal_after(watcher: HostProcess, time: Duration) {
  earlier = signals(watcher)
  wait(time - 500ms)
  expect signals(watcher) == earlier
  expect becomes_true(1s, () => signals(watcher) != earlier)
}

test "each signal comes at the first poll after its waiting period" with scenarios {
  (options, until_cancel, until_disconnect) = each(
    ("", 5s, 5s),
    ("--patience 2s --grace 9s", 2s, 9s),
    ("--patience 9s --grace 2s", 9s, 2s),
    ("--patience 9s --grace 2s --grace 7s", 9s, 7s),
    ("--patience 4s --grace 7s --interval 3s", 6s, 9s),
  )
  with_jams(() => {
    watcher = start_watching(options)
    expect_signal_after(watcher, until_cancel)
    expect_signal_after(watcher, until_disconnect)
    expect signals(watcher) == "cancel 1, disconnect 1"
  })
}

test "a restart begins again with patience and a cancel" with scenarios {
  with_jams(() => {
    for _ in 0..2 {
      watcher = start_watching("")
      expect_signal_after(watcher, 5s)
      expect signals(watcher) == "cancel 1"
      watcher.signal(:kill)
      wait(1m)
    }
  })
}

test "watch breaks jams without a journal, and exits with 1 if it's never saved" with scenarios {
  with_jams(() => {
    watcher = start_command("watch --journal missing/journal")
    wait(20s)
    expect signals(watcher) == "cancel 1, disconnect 1"
    expect watcher.stderr().contains("session 1: still blocking after the disconnect")

    watcher.signal(:term)
    expect watcher.wait_for_exit(20s) == 1
    expect watcher.stderr().ends_with("pileup: the journal's last entries weren't saved\n")
  })
}

test "a jam survives a power cut and reaches the digest, and its values don't" with scenarios {
  with_jams(() => {
    var logged = ""
    for _ in 0..2 {
      watcher = start_watching("")
      wait(20s)
      logged += watcher.stderr()
      power_loss()
    }

    shape = "delete from users where email = ?"
    journal = read_file("journal") else panic("watch creates it")
    for shown in [logged, journal, run_command("status").stdout] {
      expect shown.contains(shape) and not shown.contains("ann@")
    }

    expect run_command("digest --journal journal --min-jams 1") == CommandResult {
      stdout: """
        JAMS  CANCELS  DISCONNECTS  HELD UP  WORST DELAY  LAST SEEN   QUERY
           1        2            2        1          30s  2027-03-01  {shape}

        """,
    }
  })
}
