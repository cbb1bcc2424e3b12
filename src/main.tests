// These run the real main beside a real Postgres. The scripts in test/ add real locks.
import server/scenarios {
  CommandResult, becomes_true, read_file, run_command, set_peer, start_command, wait, write_file,
}
import server/test_db

fn with_database(scene: fn()) { test_db.run(main, [], autostart: false, scene) }

test "status on a quiet database" with scenarios {
  with_database(() => {
    expect run_command("status") == CommandResult { stdout: "Nobody is waiting.\n" }
  })
}

test "status fails if the database is down" with scenarios {
  with_database(() => {
    set_peer("sql", each(:down, :stall))
    ran = run_command("status")
    expect ran.exit_code == 1 and ran.stdout == ""
    expect ran.stderr.contains("pileup: can't list the sessions: ")
  })
}

test "watch outlasts an outage, and stops cleanly at a signal" with scenarios {
  with_database(() => {
    set_peer("sql", each(:down, :stall))
    watcher = start_command("watch --journal journal")
    wait(1m)
    expect watcher.stderr().count("can't list the sessions") == 1

    set_peer("sql", :ok)
    expect becomes_true(1m, () => watcher.stderr().contains("watching the database"))
    watcher.signal(each(:term, :int))
    expect watcher.wait_for_exit(20s) == 0
    expect read_file("journal") == ""
  })
}

test "watch refuses a time that isn't positive" with scenarios {
  option = each("--min-delay", "--patience", "--grace", "--interval")
  with_database(() => {
    ran = run_command("watch --journal journal {option} 0s")
    expect ran.exit_code == 2 and ran.stderr.contains("has to be more than zero")
  })
}

const jam_line = `{"at":"2027-01-15T08:00:00.000Z","event":"jam","session":7,"user":"site",`
  + `"application":"web","waiters":3,"delay_ms":45000,"shape":"lock works"}`

test "digest reports a missing journal, and carries on past a damaged line" with scenarios {
  with_database(() => {
    expect run_command("digest --journal journal")
      == CommandResult { exit_code: 1, stderr: "pileup: \"journal\": no such file or folder\n" }

    write_file("journal", "{jam_line}\n{jam_line[..30]}\n{jam_line.replace(":7", ":8")}\n")
    expect run_command("digest --journal journal") == CommandResult {
      exit_code: 1,
      stdout: """
        JAMS  CANCELS  DISCONNECTS  WORST DELAY  LAST SEEN   QUERY
           2        0            0          45s  2027-01-15  lock works

        """,
      stderr: "pileup: damaged lines were left out: 1\n",
    }
  })
}
