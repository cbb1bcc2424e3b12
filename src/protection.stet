// Which sessions must never be canceled.
import ./sessions { Session }

// The users and applications that the operator named.
pub data Protected { users: List<Text> = [], applications: List<Text> = [] }

// These are protected even if nobody names them, since a backup that's canceled at night may not
// be missed until it's needed.
const backup_tools: List<Text> = ["pg_dump", "pg_dumpall", "pg_restore", "pg_basebackup"]

pub table Reason       | description: Str {
  user                 | "protected user"
  application          | "protected application"
  backup               | "backup tool"
  system               | "Postgres's own"
  other_database       | "in another database"
  prepared_transaction | "prepared transaction"
  out_of_reach         | "our role lacks the rights"
  connecting           | "still connecting"
}

pub spec fn Protected.covers(self, session: Session) -> Bool {
  session.kind is not :client
    or @users.has(session.user)
    or @applications.has(session.application)
    or session.application is "pg_dump" | "pg_dumpall" | "pg_restore" | "pg_basebackup"
}

// Returns why the session is protected, or none if it isn't.
pub fn Protected.reason(self, session: Session) -> Reason? {
  claim (result is not none) == @covers(session)

  match session.kind {
    :system => :system
    :other_database => :other_database
    :prepared_transaction => :prepared_transaction
    :out_of_reach => :out_of_reach
    :connecting => :connecting
    :client if @users.has(session.user) => :user
    :client if @applications.has(session.application) => :application
    :client if backup_tools.has(session.application) => :backup
    :client => none
  }
}
