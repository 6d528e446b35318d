const warp = Fault { kind: :warp, began: 3, first_severity: 30 }

fn warped(severity: Severity) -> Condition { :faulty(Trouble { kind: :warp, severity }) }

test "a fault appears in its week, and grows by four in each one after" {
  expect warp.condition_in(2) == :sound
  expect warp.condition_in(3) == warped(30)
  expect warp.condition_in(13) == warped(70)
}

test "a worse fault costs more, and takes longer" {
  expect [bill_for(30), bill_for(34), bill_for(70)] == [7, 8, 17]
  expect [34, 35, 69, 70].map(severity => weeks_to_repair(severity)) == [1, 2, 2, 3]
}

test "a repair stops the growth, and takes time" {
  mending = Fault { ..warp, repair_ordered: 6 }
  expect mending.paid() == 10 and mending.severity_in(16) == 42
  expect mending.condition_in(7) == :in_repair(8)
  expect mending.condition_in(8) == :repaired
}

test "a telescope has 10 to 13 faults of every kind, and five in its first week" (seed: u32) {
  var rng = random.new(seed)
  faults = draw_faults(edit rng).values()
  expect 10 <= faults.size <= 13
  expect faults.count(fault => fault.began == 1) == 5
  expect Kind.all.all(kind => faults.any(fault => fault.kind == kind))
}
