import ./fault { Fault }
import ./news { Fear }

fn severities(fears: [Fear; 10], mirror: Mirror) -> List<Int> {
  var faults = Faults()
  faults[:b3] = Fault { kind: :haze, began: 1, first_severity: 40 }
  trail = Bulletin { week: 6, faults, minds: fears.map(fear => Mind(fear)) }.trail(mirror)
  [trail.note, trail.bay_report, trail.wing_summary, trail.memo].map(said => said.severity())
}

test "a report passes through its own supervisor, its own head and the deputy" {
  expect severities([0, 0, 5, 0, 0, 0, 0, 2, 0, 9], :b3) == [60, 45, 39, 20]
  expect severities([9, 9, 5, 9, 9, 9, 9, 2, 9, 9], :b3) == [60, 45, 39, 20]
}

test "a sound mirror is sound at every level" { expect severities([10; 10], :a3) == [0, 0, 0, 0] }
