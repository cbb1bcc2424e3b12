import ./breaker { Event }
import ./samples { moment }

fn entry(shape: Str, event: Event, delay: Duration = 30s, day: Int = 0) -> Entry {
  Entry {
    at: moment(24h * day),
    event,
    session: 1,
    user: "site",
    application: "web",
    waiters: 1,
    delay,
    shape,
  }
}

fn report(entries: [Entry], min_jams: Int) -> Text {
  var digest = Digest.new()
  for one in entries { digest.add(one) }
  digest.report(min_jams)
}

expect report([], 1) == "No query has caused 1 or more jams.\n"

expect report([entry("a", :jam), entry("a", :canceled)], 2)
  == "No query has caused 2 or more jams.\n"

test "offenders are ranked by their jams, and then by their worst delay" {
  entries = [
    entry("once", :jam, 1h),
    entry("mild", :jam, day: 2),
    entry("mild", :canceled),
    entry("mild", :jam, day: 1),
    entry("stubborn", :jam),
    entry("stubborn", :canceled),
    entry("stubborn", :disconnected),
    entry("stubborn", :let_go, 5m),
    entry("stubborn", :jam),
    entry("stubborn", :canceled),
    entry("", :jam),
    entry("", :jam),
    entry("", :jam),
  ]

  expect report(entries, 2) == """
    JAMS  CANCELS  DISCONNECTS  WORST DELAY  LAST SEEN   QUERY
       3        0            0          30s  2027-01-15  (not visible)
       2        2            1         300s  2027-01-15  stubborn
       2        1            0          30s  2027-01-17  mild

    """
}
