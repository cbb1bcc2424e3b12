// The table that `pileup status` prints.
import unicode
import ./blockers { Blocker }

pub fn report(blockers: [Blocker]) -> Text {
  if blockers.is_empty() { return "Nobody is waiting.\n" }

  var rows: List<List<Text>> = [
    ["SESSION", "WAITERS", "DELAY", "STANDING", "USER", "APPLICATION", "QUERY"],
  ]
  for blocker in blockers {
    Blocker { session, harm, .. } = blocker
    source = session.query.source().map(name => " -- {name}") else ""
    rows.push([
      "{session.id.number}",
      "{harm.waiters}",
      "{harm.delay.seconds()}s",
      blocker.standing().description(),
      session.user,
      session.application,
      session.query.shape() + source,
    ])
  }

  unicode.format_table(rows, [:right, :right, :right])
}
