// These run the real main beside a real Postgres. The scripts in test/ add real locks.
import server/scenarios {
  CommandResult, becomes_true, read_file, run_command, set_peer, start_command, wait,
}
import server/test_db

fn with_database(scene: fn()) { test_db.run(main, [], autostart: false, scene) }

test "status on a quiet database" with scenarios {
  with_database(() => {
    expect run_command("status") == CommandResult { stdout: "Nobody is waiting.\n" }
  })
}

test "status fails if the database is down" with scenarios {
  with_database(() => {
    set_peer("sql", each(:down, :stall))
    ran = run_command("status")
    expect ran.exit_code == 1 and ran.stdout == ""
    expect ran.stderr.contains("pileup: can't list the sessions: ")
  })
}

test "watch outlasts an outage, and stops cleanly at a signal" with scenarios {
  with_database(() => {
    set_peer("sql", each(:down, :stall))
    watcher = start_command("watch --journal journal")
    wait(1m)
    expect watcher.stderr().count("can't list the sessions") == 1

    set_peer("sql", :ok)
    expect becomes_true(1m, () => watcher.stderr().contains("watching the database"))
    watcher.signal(each(:term, :int))
    expect watcher.wait_for_exit(20s) == 0
    expect read_file("journal") == ""
  })
}

test "watch refuses a time that isn't positive" with scenarios {
  option = each("--min-delay", "--patience", "--grace", "--interval")
  with_database(() => {
    ran = run_command("watch --journal journal {option} 0s")
    expect ran.exit_code == 2 and ran.stderr.contains("has to be more than zero")
  })
}
