// pileup watch --journal FILE
// pileup status
// pileup digest --journal FILE
//
// Breaks chains of waiting sessions in the Postgres database that DATABASE_URL names.
import cli
import io
import sockets
import system
import ./blockers
import ./breaker { Policy }
import ./database { Database }
import ./digest { Digest }
import ./journal
import ./postgres { Postgres }
import ./protection { Protected }
import ./status
import ./watcher

// Breaks chains of waiting sessions in the Postgres database that DATABASE_URL names.
type Command =
  | watch(WatchOptions)    // break jams until stopped
  | status(StatusOptions)  // show who is blocking whom, and change nothing
  | digest(DigestOptions)  // list the queries that keep causing jams

Command is cli.Cli

type Period = Duration where it > 0s, "has to be more than zero"

// Postgres cuts a name off at 63 bytes, and rewrites what isn't printable ASCII in an
// application's. A name that it would change could never match, so it would protect nobody.
type UserNames = List<Text>
  where it.all(name => name.size <= 63), "has to be as Postgres shows it, in at most 63 bytes"

type AppNames = List<Text>
  where it.all(name => name.size <= 63 and name.bytes.all(byte => byte is ' '..='~')),
    "has to be as Postgres shows it, in at most 63 characters of printable ASCII"

data WatchOptions {
  journal: cli.File,          // add each jam and signal to this file
  protect_user: UserNames,    // never cancel this database user's sessions
  protect_app: AppNames,      // never cancel sessions with this application_name
  min_delay: Period = 30s,    // act once a blocker's waiters have waited this long in total
  patience: Period = 5s,      // watch a blocker for this long before canceling it
  grace: Period = 5s,         // wait this long after a cancel before disconnecting
  forget_after: Period = 5m,  // forget an open transaction that has blocked nobody for this long
  interval: Period = 1s,      // pause for this long between polls
  dry_run: Bool,              // report jams, but leave them alone
}

WatchOptions is cli.Cli {
  journal as "--journal FILE"
  protect_user as "--protect-user NAME"
  protect_app as "--protect-app NAME"
}

data StatusOptions {
  protect_user: UserNames,  // never cancel this database user's sessions
  protect_app: AppNames,    // never cancel sessions with this application_name
}

StatusOptions is cli.Cli {
  protect_user as "--protect-user NAME"
  protect_app as "--protect-app NAME"
}

type JamCount = Int where it >= 1

data DigestOptions {
  journal: cli.File,       // the file that `watch` wrote
  min_jams: JamCount = 2,  // leave out queries with fewer jams than this
}

DigestOptions is cli.Cli { journal as "--journal FILE" }

// This is long enough for a signal that's on its way to be confirmed and saved.
const time_to_stop = 20s

// Only `watch` sends signals, never in a dry run, and never to a user or an application that the
// command line names.
claim before Postgres.send(_, order) {
  last cli.read<Command> returned :watch(options)
    and not options.dry_run
    and not options.protect_user.has(order.blocker.session.user)
    and not options.protect_app.has(order.blocker.session.application)
}

// The claims on `run` are in terms of its arguments, so those have to be what was asked for.
claim before watcher.run(policy, interval, is_dry_run, _) {
  last cli.read<Command> returned :watch(options)
    and policy.protected.users == options.protect_user
    and policy.protected.applications == options.protect_app
    and policy.min_delay == options.min_delay
    and policy.patience == options.patience
    and policy.grace == options.grace
    and policy.forget_after == options.forget_after
    and interval == options.interval
    and is_dry_run == options.dry_run
}

claim never uses Database.send except [watcher.run]
claim never uses postgres.signal except [Database.send]

fn watch(options: WatchOptions) -> u8 {
  policy = Policy {
    protected: Protected { users: options.protect_user, applications: options.protect_app },
    min_delay: options.min_delay,
    patience: options.patience,
    grace: options.grace,
    retry_after: options.interval * 3,
    forget_after: options.forget_after,
  }

  (is_saved, _) = with Database = Postgres.open() {
    sockets.until_signal([:int, :term, :hup], time_to_stop, () => {
      journal.keep(options.journal.path(), record => {
        watcher.run(policy, options.interval, options.dry_run, record)
      })
    })
  }

  if is_saved {
    0
  } else {
    io.report(1, "pileup: the journal's last entries weren't saved")
  }
}

fn show_status(options: StatusOptions) -> u8 {
  snapshot = with Database = Postgres.open() {
    database.take_snapshot() catch e {
      return io.report(1, "pileup: can't list the sessions: {system.unquoted_line(e.reason)}")
    }
  }

  protected = Protected { users: options.protect_user, applications: options.protect_app }
  io.write_stdout(status.report(blockers.find(snapshot, protected)))
  0
}

fn show_digest(options: DigestOptions) -> u8 {
  var digest = Digest.new()
  damaged = journal.each_entry(options.journal.path(), entry => digest.add(entry)) catch e {
    return io.report(1, "pileup: {e}")
  }

  io.write_stdout(digest.report(options.min_jams))
  if damaged == 0 {
    0
  } else {
    io.report(1, "pileup: damaged lines were left out: {damaged}")
  }
}

fn main() -> u8 {
  command = cli.read<Command>("pileup") catch e { return cli.report(e) }
  match command {
    :watch(options) => watch(options)
    :status(options) => show_status(options)
    :digest(options) => show_digest(options)
  }
}
