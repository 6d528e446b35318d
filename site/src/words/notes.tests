import ../rules/news { Trouble }

test "a note about a fault ends with a plea" {
  clicking = Condition.faulty(Trouble { kind: :stuck_motor, severity: 30 })
  expect note(clicking, :a1, 1)
    == "The aiming motor clicks when it's cold. It didn't use to click. It's cheap to fix now. Can someone pass this up?"
  expect note(:repaired, :a1, 1) == "Good as new. Thank you for listening."
}
