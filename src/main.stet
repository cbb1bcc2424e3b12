// pileup status
//
// Breaks chains of waiting sessions in the Postgres database that DATABASE_URL names.
import cli
import io
import system
import ./blockers
import ./database { Database }
import ./postgres { Postgres }
import ./protection { Protected }
import ./status

// Breaks chains of waiting sessions in the Postgres database that DATABASE_URL names.
type Command =
  | status(StatusOptions)  // show who is blocking whom, and change nothing

Command is cli.Cli

data StatusOptions {
  protect_user: List<Text>,  // never cancel this database user's sessions
  protect_app: List<Text>,   // never cancel sessions with this application_name
}

StatusOptions is cli.Cli {
  protect_user as "--protect-user NAME"
  protect_app as "--protect-app NAME"
}

fn show_status(options: StatusOptions) -> u8 {
  snapshot = with Database = Postgres.open() {
    database.take_snapshot() catch e {
      return io.report(1, "pileup: can't list the sessions: {system.unquoted_line(e.reason)}")
    }
  }

  protected = Protected { users: options.protect_user, applications: options.protect_app }
  io.write_stdout(status.report(blockers.find(snapshot, protected)))
  0
}

fn main() -> u8 {
  command = cli.read<Command>("pileup") catch e { return cli.report(e) }
  match command {
    :status(options) => show_status(options)
  }
}
