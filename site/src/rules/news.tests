fn scratch(severity: Severity) -> Condition { :faulty(Trouble { kind: :scratch, severity }) }

test "the cut depends on both the severity and the fear" {
  expect [soften(30, 0), soften(30, 5), soften(30, 10)] == [29, 20, 11]
  expect [soften(80, 0), soften(80, 5), soften(80, 10)] == [77, 62, 47]
}

test "a fault that has been talked down far enough is left out" {
  expect retell(scratch(16), 5) == scratch(8)
  expect retell(scratch(15), 5) == :sound
}

test "a memo admits trouble from a severity of 20" {
  expect scratch(20).admits_trouble() and not scratch(19).admits_trouble()
}

test "three terrified managers can pass the worst fault as ready" {
  expect retell(retell(retell(scratch(100), 10), 10), 10) == scratch(14)
}
