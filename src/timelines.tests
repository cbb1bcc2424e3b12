import ./samples { moment }

test "a wait that's seen again adds only what's new" {
  var timeline = Timeline.new()
  expect [2s, 5s, 5s, 3s].map(end => timeline.add(moment(0s), moment(end))) == [2s, 3s, 0s, 0s]
}

test "a wait that spans earlier ones adds only the gaps" {
  var timeline = Timeline.new()
  for start in [4s, 0s, 8s] { expect timeline.add(moment(start), moment(start + 2s)) == 2s }
  expect timeline.add(moment(1s), moment(9s)) == 4s
}

type Second = Int where 0 <= it <= 12

test "in any order, each second counts once" (waits: List<(Second, Second)>) {
  var timeline = Timeline.new(), total = 0s, seconds = Set<Int>()
  for (from, to) in waits {
    total += timeline.add(moment(1s * from), moment(1s * to))
    for second in from..to { seconds.add(second) }
    expect total == 1s * seconds.size
  }
}
