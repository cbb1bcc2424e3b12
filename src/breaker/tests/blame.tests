// Who in a chain is reported, especially where some are protected.
import /src/samples { backup, holder, importer, waiter }
import /src/sessions { Session }
import ./runs { Run, jam }

test "the next in line gets its own chance to finish" {
  var run = Run.new()
  expect run.poll(3, jam + [waiter(3, [2])]) == ["2 jam 1", "2 canceled 1"]
  expect run.poll(3, [holder(2), waiter(3, [2])]) == ["3 let_go 1", "5 jam 2", "5 canceled 2"]
}

test "a protected blocker is reported once, and never signaled" {
  var run = Run.new()
  expect run.poll(60, [backup(1), waiter(2, [1])]) == ["2 jam 1"]
  expect run.poll(5, []) == ["60 let_go 1"]
}

test "protected sessions that are only stuck in a jam aren't blamed for it" {
  line = [waiter(2, [1]), waiter(3, [1, 2]), waiter(4, [1, 2, 3])].map(importer)
  (root, expected): (Session, List<Text>) =
    each((holder(1), ["2 jam 1", "2 canceled 1"]), (importer(holder(1)), ["2 jam 1"]))
  var run = Run.new()
  expect run.poll(4, [root] + line) == expected
}

test "a protected session is reported once it has been at the front for the whole patience" {
  var run = Run.new()
  expect run.poll(3, [holder(1), importer(waiter(2, [1])), waiter(3, [2])])
    == ["2 jam 1", "2 canceled 1"]
  expect run.poll(3, [importer(holder(2)), waiter(3, [2])]) == ["3 let_go 1", "5 jam 2"]
}

test "a protected migration that waits for the backup and holds up readers is reported" {
  var run = Run.new()
  expect run.poll(9, [backup(1), importer(waiter(2, [1])), waiter(3, [2])])
    == ["2 jam 1", "2 jam 2"]
}

test "a migration deep behind the backup gets the whole patience once nobody ahead is eligible" {
  line = [backup(1), waiter(2, [1]), waiter(3, [1, 2]), waiter(4, [3])]
  var run = Run.new()
  expect run.poll(9, line + [waiter(5, [2])], lost_for: 2) == ["2 jam 1", "2 jam 2"]
  expect run.poll(3, line) == ["11 jam 3", "11 canceled 3"]
}
