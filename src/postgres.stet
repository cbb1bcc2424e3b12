// Reads and signals the sessions of the Postgres database that DATABASE_URL names.
//
// The statements are `unchecked` because checking them takes a migration, and this program must
// create nothing in the site's database. The tests run each of them on a real Postgres.
import settings
import sql
import server/db
import ./breaker { Order }
import ./database { Database }
import ./queries { Query }
import ./sessions { Kind, Session, SessionId, Snapshot, TransactionId }

pub type Postgres { pool: db.Database }

// This doesn't connect yet, so it works while the database is down.
pub fn Postgres.open() -> Postgres {
  url = settings.postgres("DATABASE_URL") else fail settings.invalid("DATABASE_URL", "is required")

  // With the site's schemas on the search path, its functions could run with our role's rights.
  var pool = db.open(
    url.with_setting("application_name", "pileup").with_setting("search_path", "pg_catalog"),
    db.all_serializable(),
  )

  // A pileup often uses up the server's connections, so never give ours back.
  pool.max_connection_age = forever
  Postgres { pool }
}

pub Postgres is Database {
  fn list_sessions(self, followed: [Int]) -> Database.list_sessions {
    with db.Db = @pool {
      snapshot = read_snapshot(followed) catch e { return :failed(e.operator_message()) }
      :listed(snapshot)
    }
  }

  fn send(self, order: Order) -> Database.send {
    // Only a signal that was delivered is confirmed, since that's what allows a disconnect.
    claim (result is :sent) == (signal(order) returned true)

    with db.Db = @pool {
      was_sent = signal(order) catch e { return :failed(e.operator_message()) }
      if was_sent { :sent } else { :moved_on }
    }
  }
}

data ServerRow is sql.Row { now: Moment, query_size: Size }

data SessionRow is sql.Row {
  number: Int,
  started_at: Moment?,
  kind: Kind,
  user_name: Text,
  application: Text,
  query: Text,
  query_started_at: Moment?,
  transaction_started_at: Moment?,
  virtual_transaction: Text?,
  blocked_by: List<Int>,
  waiting_since: Moment?,
  is_in_line_for_row: Bool,
}

// The locks that are being waited for, and those of type `virtualxid`. Every open transaction holds
// one of those on its own virtual id, which pg_stat_activity doesn't give.
const locks: Sql = "select * from pg_locks where (not granted or locktype = 'virtualxid')"

// Each session's virtual id. All of its locks have the same one, so `min` just picks that.
const transactions: Sql =
  "select pid, min(virtualtransaction) as virtual_id from lock where granted group by pid"

// The database that a lock belongs to. A lock on a database itself, which a session takes as it
// connects, has 0 for `database` and names that in `objid`.
const database_of_lock: Sql =
  "case when lock.classid = 'pg_database'::regclass then lock.objid else lock.database end"

// The workers of a parallel query are folded into their leader, as pg_blocking_pids does.
const waiter_pid: Sql = "coalesce(activity.leader_pid, lock.pid)"

// The sessions that wait in this database. pg_blocking_pids locks all of the server's lock tables,
// so it's called only for these. A session that's connecting has no row in pg_stat_activity, or
// none with a database, so it goes by its lock's.
const waits: Sql = """
  select
    {waiter_pid} as pid,
    pg_blocking_pids({waiter_pid}) as blocked_by,
    min(lock.waitstart) as since,
    bool_or(lock.locktype = 'tuple') as is_in_line_for_row,
    bool_and(activity.datname is null) as is_connecting
  from lock
    left join pg_stat_activity activity using (pid)
    left join pg_database locked on locked.oid = {database_of_lock}
  where not lock.granted and coalesce(activity.datname, locked.datname) = current_database()
  group by {waiter_pid}
  """

// A prepared transaction has no process, so pg_blocking_pids gives 0 for it.
const is_prepared_transaction: Sql = "pid = 0"

// Postgres hides `backend_start` from a role that may not see the session. A superuser's session
// can only be signaled by a superuser, and any other by its own role or by pg_signal_backend.
const session_kind: Sql = """
  case
    when {is_prepared_transaction} then 'prepared_transaction'
    when activity.backend_type <> 'client backend' then 'system'
    when wait.is_connecting then 'connecting'
    when activity.datname <> current_database() then 'other_database'
    when activity.backend_start is null then 'out_of_reach'
    when current_setting('is_superuser')::bool then 'client'
    when role.rolsuper then 'out_of_reach'
    when (pg_has_role(role.oid, 'usage') or pg_has_role('pg_signal_backend', 'usage')) then 'client'
    else 'out_of_reach'
  end
  """

// A query that failed may be mistyped, so that a value in it looks like a name. So an aborted
// transaction's is never read. The label that takes its place is its own shape.
const readable_query: Sql = """
  case
    when activity.state = 'idle in transaction (aborted)' then '(failed query)'
    when activity.datname = current_database() and activity.backend_start is not null
    then activity.query
  end
  """

// A waiter with no row in pg_stat_activity is either connecting, or has ended since the locks were
// read. If it has ended then nobody blocks it, so its list of blockers has no first item.
const is_still_blocked: Sql = "wait.blocked_by[1] is not null"

// Lists only the sessions that wait in this database, those that they wait for, and those whose
// numbers are followed.
fn sessions_statement(followed: [Int]) -> Sql {
  """
    with lock as materialized ({locks}),
      transaction as ({transactions}),
      wait as materialized ({waits}),
      involved as (
        select pid from wait
        union select unnest(blocked_by) from wait
        union select pid from pg_stat_activity where pid = any({followed})
      )
    select
      coalesce(pid, 0) as number,
      activity.backend_start as started_at,
      {session_kind} as kind,
      coalesce(activity.usename, '') as user_name,
      coalesce(activity.application_name, '') as application,
      coalesce({readable_query}, '') as query,
      activity.query_start as query_started_at,
      activity.xact_start as transaction_started_at,
      transaction.virtual_id as virtual_transaction,
      coalesce(wait.blocked_by, '\{}') as blocked_by,
      wait.since as waiting_since,
      coalesce(wait.is_in_line_for_row, false) as is_in_line_for_row
    from involved
      left join wait using (pid)
      left join transaction using (pid)
      left join pg_stat_activity activity using (pid)
      left join pg_roles role on role.oid = activity.usesysid
    where (activity.pid is not null or {is_prepared_transaction} or {is_still_blocked})
    order by pid
    """
}

fn read_snapshot(followed: [Int]) -> Snapshot {
  server = db.one<ServerRow>(db.unchecked("""
    select clock_timestamp() as now, setting::int as query_size
    from pg_settings
    where name = 'track_activity_query_size'
    """))
    else panic("every role can see that setting")
  rows = db.all<SessionRow>(db.unchecked(sessions_statement(followed)))
  Snapshot { taken_at: server.now, sessions: rows.map(row => row.session(server.query_size)) }
}

fn SessionRow.session(self, query_size: Size) -> Session {
  Session {
    id: SessionId { number: @number, started_at: @started_at },
    kind: @kind,
    user: @user_name,
    application: @application,
    query: Query(@query, query_size),
    query_started_at: @query_started_at,
    transaction: @transaction_started_at.map(started_at => {
      TransactionId { started_at, virtual_id: @virtual_transaction }
    }),
    blocked_by: @blocked_by,
    waiting_since: @waiting_since,
    is_in_line_for_row: @is_in_line_for_row,
  }
}

// Postgres can only signal a session by its number. So the statement that signals checks once more
// who has that number, and that it's still in the way. Of the things that protect a session, only
// its application can change.
fn signal(order: Order) -> Bool {
  target = order.blocker.session
  was_sent = db.one<Bool>(db.unchecked("""
    select case
      when {order.signal is :disconnect} then pg_terminate_backend(target.pid)
      else pg_cancel_backend(target.pid)
    end
    from pg_stat_activity target
    where target.pid = {target.id.number}
      and target.backend_start = {target.id.started_at}
      and target.application_name = {target.application}
      and exists (
        select from pg_locks lock
        where not lock.granted
          and lock.waitstart <= {order.seen_at}
          and target.pid = any(pg_blocking_pids(lock.pid))
      )
    """))

  was_sent == true
}
