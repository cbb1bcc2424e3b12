// Tests the two statements on a real Postgres. Its views and functions have stand-ins here, since a
// test can't make it reuse a session number between a poll and a signal.
import fake_net
import server/test_db
import ./breaker { Signal }
import ./samples { holder, moment, root, snapshot, waiter }

// Sessions 1 and 5 block session 2, and session 3 blocks nobody. Session 5 has no transaction, and
// ends just as it's signaled. The times match those in samples.
const stand_ins: Sql = """
  alter role current_user set search_path = public, pg_catalog;
  create table public.pg_stat_activity as
    select
      pid, null::int as leader_pid, 'site' as usename, 'web' as application_name,
      current_user::regrole::oid as usesysid, current_database() as datname,
      'client backend' as backend_type, 'UPDATE works SET hits = ' || pid as query,
      'active' as state, to_timestamp(1800000000 - 3600) as backend_start,
      case when pid <> 5 then to_timestamp(1800000000 - 600) end as xact_start,
      to_timestamp(1800000000 - 120) as query_start
    from unnest(array[1, 2, 3, 5]) pid;
  create table public.pg_locks as select * from pg_locks where false;
  insert into public.pg_locks (pid, locktype, granted, virtualtransaction, virtualxid)
    select pid, 'virtualxid', true, '3/1', '3/1' from unnest(array[1, 2, 3]) pid;
  insert into public.pg_locks (pid, locktype, granted, virtualtransaction, waitstart)
    values (2, 'relation', false, '3/1', to_timestamp(1800000000 - 60));
  create table public.pg_settings as select name, setting from pg_settings;
  create function public.clock_timestamp() returns timestamptz language sql
    as 'select to_timestamp(1800000000)';
  create function public.pg_blocking_pids(int) returns int[] language sql as 'select array[1, 5]';
  create function public.pg_cancel_backend(int) returns bool language sql as 'select $1 <> 5';
  create function public.pg_terminate_backend(int) returns bool language sql as 'select $1 <> 5';
  """

with fake_net.Network = test_db.network(),
  Net = fake_net.FakeNet {},
  test_db.TestDb = test_db.new([], existing: [stand_ins])

fn is_sent(session: Session, seen_at: Moment = moment(0s)) -> Bool {
  blocker = root(session)
  order = Order { signal: each(Signal.all), blocker, harm: blocker.harm, seen_at }
  test_db.connect(connection => with db.Pool = db.new_pool(), db.Db = connection {
    signal(order) catch e { panic("the statement failed: {e}") }
  })
}

test "a session that's still in the way is signaled" { expect is_sent(holder(1)) }

test "a newcomer that has taken a blocker's number isn't signaled" {
  earlier = Session { ..holder(1), id: SessionId { number: 1, started_at: moment(-1h - 1us) } }
  expect not is_sent(earlier)
}

test "a session isn't signaled once it has changed its application, which may be protected" {
  expect not is_sent(Session { ..holder(1), application: "psql" })
}

test "a session isn't signaled if it blocks nobody, or has gone" {
  expect not is_sent(holder(each(3, 4)))
}

test "a session isn't signaled if its only waiter came after the snapshot" {
  expect not is_sent(holder(1), seen_at: moment(-2m))
}

test "a signal that Postgres couldn't deliver doesn't count" { expect not is_sent(holder(5)) }

fn list(followed: [Int]) -> Snapshot {
  test_db.connect(connection => with db.Pool = db.new_pool(), db.Db = connection {
    read_snapshot(followed) catch e { panic("the statement failed: {e}") }
  })
}

test "a snapshot lists each session in a jam once, with the times that tell its work apart" {
  listed = list([])
  between_transactions = Session { ..holder(5), transaction: none }
  expect listed == snapshot([holder(1), waiter(2, [1, 5]), between_transactions])
  expect listed.sessions.map(session => session.work_started_at())
    == [moment(-10m), moment(-10m), moment(-2m)]
}

test "a session that's followed is listed once, unless it has gone" {
  listed = list([1, 3, 3, 4])
  expect listed.sessions.map(session => session.id.number) == [1, 2, 3, 5]
  expect listed.sessions[2] == holder(3)
}

fn list_after(change: Sql) -> Snapshot {
  test_db.connect(connection => with db.Pool = db.new_pool(), db.Db = connection {
    _ = db.execute(db.unchecked(change)) catch e { panic("the statement failed: {e}") }
    read_snapshot([3]) catch e { panic("the statement failed: {e}") }
  })
}

type Few = Int where 1 <= it <= 3

test "a blocker, a waiter or a bystander keeps its transaction just until it begins another" (
  number: Few,
  earlier: Few,
  later: Few,
) {
  // Their start times are all the same.
  transactions = [earlier, later].map(count => {
    virtual_id = "3/{count}"
    listed = list_after("""
      update pg_locks
      set
        virtualtransaction = {virtual_id},
        virtualxid = case when granted then {virtual_id} end
      where pid = {number}
      """)
    listed.sessions[number - 1].transaction else panic("it's in a transaction")
  })

  expect (transactions[0] == transactions[1]) == (earlier == later)
}

// Postgres 18 lists a session that's connecting with no database. Earlier ones leave it out.
type Listing = left_out | without_database | here | elsewhere
type Locked = our_table | our_database | other_table | other_database | shared_table

test "every wait in this database is listed, and nobody who is connecting can be signaled" {
  (listing, locked) = (each(Listing.all), each(Locked.all))
  _ = list_after("""
    update pg_locks
    set
      database = case {locked.name} when 'our_table' then oid when 'other_table' then 1 else 0 end,
      objid = case {locked.name} when 'our_database' then oid when 'other_database' then 1 end,
      classid = case when {locked is :our_database | :other_database} then 'pg_database'::regclass end
    from pg_database
    where datname = current_database() and not granted
    """)
  listed = list_after(match listing {
    :left_out => "delete from pg_stat_activity where pid = 2"
    :without_database => "update pg_stat_activity set datname = null where pid = 2"
    :here => "update pg_stat_activity set datname = current_database() where pid = 2"
    :elsewhere => "update pg_stat_activity set datname = 'another' where pid = 2"
  })

  is_connecting = listing is :left_out | :without_database and locked is :our_table | :our_database
  found = listed.sessions.filter(session => session.id.number == 2)
  expect found.size == if is_connecting or listing is :here { 1 } else { 0 }
  for session in found {
    expect session.blocked_by == [1, 5] and session.waiting_since == moment(-1m)
    expect (session.kind is :client) == not is_connecting
  }
}

test "a waiter that has gone since the locks were read isn't taken to be connecting" {
  _ = list_after(
    "update pg_locks set database = oid from pg_database where datname = current_database()"
  )
  _ = list_after("""
    create or replace function pg_blocking_pids(int) returns int[] language sql
      as 'select array[]::int[]'
    """)
  expect list_after("delete from pg_stat_activity where pid = 2").sessions == [holder(3)]
}

const aborted = "idle in transaction (aborted)"

// Returns the query that's read for session 1, if Postgres shows this state and this text.
fn query_read(state: Str, text: Str) -> Query {
  listed = list_after("update pg_stat_activity set state = {state}, query = {text} where pid = 1")
  listed.sessions[0].query
}

test "a mistyped query's value isn't shown" {
  mistyped = `select 1 from works where title = "ann@example.org"`
  expect query_read(aborted, each(mistyped, "")).shape() == "(failed query)"
}

test "nothing is read of an aborted transaction's query, and all of any other" (drawn: Text) {
  text = drawn.replace("\0", "")  // Postgres can't hold a NUL.
  expect query_read(aborted, text) == Query("(failed query)")
  for state in ["active", "idle", "idle in transaction", "fastpath function call", "disabled"] {
    expect query_read(state, text) == Query(text)
  }
}

// Returns what's read of this query, from a server whose `track_activity_query_size` is `size`.
fn query_cut_to(size: Size, text: Str) -> Query {
  _ = list_after(
    "update pg_settings set setting = {size}::int where name = 'track_activity_query_size'"
  )
  query_read("active", text.first_bytes(size - 1))
}

test "a value isn't shown if the server cuts it off early" {
  query = query_cut_to(100, `select 'it\'s /*job:secret*/ ` + "secret ".repeat(20) + "'")
  expect query.shape() == "select ?" and query.source() is none
}

type QuerySize = Int where 100 <= it <= 4096

test "at any size, a long shape is shortened just if its query comes within 4 bytes" (
  size: QuerySize,
) {
  for room in [1, 4, 5] {
    name = "a".repeat(size - room)
    expected = if room <= 4 and name.size > 500 { "{name[..500]} ..." } else { name }
    expect query_cut_to(size, name).shape() == expected
  }
}

test "at any size, nothing is shown of a value that's cut off" (size: QuerySize) {
  for quote in ["''", `\'`] {
    query = query_cut_to(size, "select 'it{quote}s " + "secret /*job:secret*/ ".repeat(size))
    expect query.shape() == "select ?" and query.source() is none
  }
}
