import ../rules/news { Severity, Trouble }

fn hazy(severity: Severity) -> Condition { :faulty(Trouble { kind: :haze, severity }) }

test "a hint is worded like good news" {
  expect report(:deputy, :sound, :a1, 1) == "On track, with time to spare."
  expect report(:deputy, hazy(12), :a1, 1) == "On track, with a soft, flattering glow."
}

test "each rank has its own voice" {
  expect Rank.all.map(rank => report(rank, hazy(40), :a1, 1)) == [
    "Failed inspection, with a haze over half its face. We could use money and bench time.",
    "The bay has escalated a haze over half its face. Some might think a repair prudent.",
    "Facing a challenge, namely a haze over half its face.",
  ]
}

test "no two lines of one memo are the same" {
  week = each(1..=16)
  for head in chart.managers_of_rank(:head) {
    expect Set.of(head.mirrors().map(mirror => report(:deputy, :sound, mirror, week))).size == 6
  }
}
