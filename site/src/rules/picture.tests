import ./fault { Fault }

test "the picture shows the faults that were left, and those whose repair wasn't finished" {
  var faults = Faults()
  faults[:c6] = Fault { kind: :warp, began: 2, first_severity: 30 }
  faults[:b2] = Fault { kind: :haze, began: 1, first_severity: 24, repair_ordered: 8 }
  faults[:a1] = Fault { kind: :scratch, began: 1, first_severity: 24, repair_ordered: 9 }
  flaws = flaws_at_launch(faults, 10)
  expect flaws == [
    Flaw { mirror: :a1, kind: :scratch, severity: 56 },
    Flaw { mirror: :c6, kind: :warp, severity: 62 },
  ]
  expect sharpness(flaws) == 77
}

expect sharpness([]) == 100
expect months_of_observing(41, 0) == 80
expect months_of_observing(41, 6) == 8
expect months_of_observing(41, 7) == 0
expect galaxies_found(50, 80) == 2000
