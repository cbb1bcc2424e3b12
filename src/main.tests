// These run the real main beside a real Postgres. test/jams.py adds real locks.
import server/scenarios { CommandResult, run_command, set_peer }
import server/test_db

fn with_database(scene: fn()) { test_db.run(main, [], autostart: false, scene) }

test "status on a quiet database" with scenarios {
  with_database(() => {
    expect run_command("status") == CommandResult { stdout: "Nobody is waiting.\n" }
  })
}

test "status fails if the database is down" with scenarios {
  with_database(() => {
    set_peer("sql", each(:down, :stall))
    ran = run_command("status")
    expect ran.exit_code == 1 and ran.stdout == ""
    expect ran.stderr.contains("pileup: can't list the sessions: ")
  })
}
