// The first picture, and what the telescope goes on to be worth.
import ./chart { Mirror }
import ./fault { Faults, Week }
import ./news { Kind, Severity }

pub data Flaw { mirror: Mirror, kind: Kind, severity: Severity }

pub fn flaws_at_launch(faults: Faults, week: Week) -> List<Flaw> {
  // Every flaw matches a recorded fault that wasn't repaired in time.
  claim every flaw in result {
    faults.get(flaw.mirror) is some(fault)
      and not fault.is_repaired_by(week)
      and flaw.kind == fault.kind
      and flaw.severity == fault.severity_in(week)
  }

  // Every such fault shows exactly once, and no other mirror shows anything.
  claim every mirror: Mirror {
    result.count(flaw => flaw.mirror == mirror) == if is_left(mirror, faults, week) { 1 } else { 0 }
  }

  claim result.sum(flaw => Int(flaw.severity))
    == Mirror.all.sum(it => severity_left(it, faults, week))

  var flaws = List<Flaw>()
  for i, mirror in Mirror.all {
    invariant every other: Mirror {
      flaws.count(flaw => flaw.mirror == other)
        == if Int(other) < i and is_left(other, faults, week) { 1 } else { 0 }
    }

    invariant flaws.sum(flaw => Int(flaw.severity))
      == Mirror.all[..i].sum(it => severity_left(it, faults, week))

    fault = faults.get(mirror) else continue
    if fault.is_repaired_by(week) { continue }
    flaws.push(Flaw { mirror, kind: fault.kind, severity: fault.severity_in(week) })
  }

  flaws
}

spec fn is_left(mirror: Mirror, faults: Faults, week: Week) -> Bool {
  faults.get(mirror) is some(fault) and not fault.is_repaired_by(week)
}

pub spec fn severity_left(mirror: Mirror, faults: Faults, week: Week) -> Int {
  fault = faults.get(mirror) else return 0
  if fault.is_repaired_by(week) { 0 } else { fault.severity_in(week) }
}

// This much severity, over all the flaws, halves the sharpness.
const halving_severity = 400

// As a percentage.
pub fn sharpness(flaws: [Flaw]) -> Int {
  claim 0 <= result <= 100
  claim (result == 100) == flaws.all(flaw => flaw.severity == 0)

  sharpness_with(flaws.sum(flaw => Int(flaw.severity)))
}

pub fn sharpness_with(total_severity: Int) -> Int {
  100 * halving_severity / (halving_severity + total_severity)
}

pub const months_for_a_cover_up = 12

// Five years are paid for already, and every two million left in the reserve buys a month more.
pub fn months_of_observing(reserve: Int, cover_ups: Int) -> Int {
  max(60 + reserve / 2 - months_for_a_cover_up * cover_ups, 0)
}

// This is the score. A faint galaxy needs a sharp picture, so the sharpness counts twice.
pub fn galaxies_found(sharpness_percent: Int, months: Int) -> Int {
  sharpness_percent * sharpness_percent * months / 100
}

// A worse picture never raises the score, and nor does a smaller reserve or another cover-up.
pub proof fn worse_never_scores_more(
  worse: [Flaw],
  better: [Flaw],
  less: u32,
  more: u32,
  many: u8,
  few: u8,
) {
  require worse.sum(flaw => Int(flaw.severity)) >= better.sum(flaw => Int(flaw.severity))
  require less <= more and many >= few
  claim galaxies_found(sharpness(worse), months_of_observing(less, many))
    <= galaxies_found(sharpness(better), months_of_observing(more, few))

  (blurred, sharp) = (sharpness(worse), sharpness(better))
  prove blurred <= sharp
}
