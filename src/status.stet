// The table that `pileup status` prints.
import unicode
import ./blockers { Blocker, Standing }
import ./shapes

pub fn report(blockers: [Blocker]) -> Text {
  if blockers.is_empty() { return "Nobody is waiting.\n" }

  var rows: List<List<Text>> = [
    ["SESSION", "WAITERS", "DELAY", "STANDING", "USER", "APPLICATION", "QUERY"],
  ]
  for blocker in blockers {
    Blocker { session, standing, harm, .. } = blocker
    rows.push([
      "{session.id.number}",
      "{harm.waiters}",
      "{harm.delay.seconds()}s",
      describe(standing),
      session.user,
      session.application,
      shapes.of(session.query),
    ])
  }

  unicode.format_table(rows, [:right, :right, :right])
}

fn describe(standing: Standing) -> Str {
  match standing {
    :eligible => "eligible"
    :protected(reason) => reason.description
    :waiting_too => "waiting too"
  }
}
