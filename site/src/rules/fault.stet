// A fault's life: it appears, gets worse every week, and may be repaired.
import random
import ./chart { Mirror }
import ./news { Condition, Kind, Severity, Trouble }

pub const last_week = 16
pub type Week = Int where 1 <= it <= last_week

// No fault appears after the polishing ends.
pub const last_polishing_week = 8

pub const weekly_growth = 4

pub data Fault {
  kind: Kind,
  began: Int where 1 <= it <= last_polishing_week,
  first_severity: Int where 24 <= it <= 40,
  repair_ordered: Week? = none,
}

// Money is counted in millions.
pub fn bill_for(severity: Severity) -> Int { severity / 4 }

// The least severity that a repair with this bill can have been for.
pub fn mildest_billed_at(bill: Int) -> Int { 4 * bill }

pub fn weeks_to_repair(severity: Severity) -> Int { 1 + severity / 35 }

// A fault stops growing once its repair has been ordered.
pub fn Fault.severity_in(self, week: Week) -> Severity {
  grew_until = min(week, @repair_ordered else week)
  @first_severity + weekly_growth * max(grew_until - @began, 0)
}

pub proof fn waiting_costs_more(fault: Fault, sooner: Week, later: Week) {
  require fault.repair_ordered is none and fault.began <= sooner < later
  claim fault.severity_in(later) > fault.severity_in(sooner)
  claim bill_for(fault.severity_in(later)) > bill_for(fault.severity_in(sooner))
  claim weeks_to_repair(fault.severity_in(later)) >= weeks_to_repair(fault.severity_in(sooner))
}

// What was paid for the repair, if one was ordered.
pub fn Fault.paid(self) -> Int? { bill_for(@severity_in(try @repair_ordered)) }

pub fn Fault.back_in_week(self) -> Int? {
  claim (result is none) == (@repair_ordered is none)

  ordered = try @repair_ordered
  ordered + weeks_to_repair(@severity_in(ordered))
}

pub fn Fault.is_repaired_by(self, week: Week) -> Bool {
  // A repair has to be ordered, and then takes from one to three weeks.
  claim match @repair_ordered {
    some(ordered) => (week > ordered or not result) and (week < ordered + 3 or result)
    none => not result
  }

  @back_in_week() is some(back) and back <= week
}

pub fn Fault.condition_in(self, week: Week) -> Condition {
  if week < @began { return :sound }
  if @is_repaired_by(week) { return :repaired }
  if @back_in_week() is some(back) { return :in_repair(back) }
  :faulty(Trouble { kind: @kind, severity: @severity_in(week) })
}

// A mirror has at most one fault in its life.
pub type Faults = Map<Mirror, Fault>

pub fn condition_of(mirror: Mirror, faults: Faults, week: Week) -> Condition {
  fault = faults.get(mirror) else return :sound
  fault.condition_in(week)
}

// The number of faults varies, so that the director can't tell when the last has been found. Five
// are there from the start, so that an early visit has a fair chance of finding one.
pub fn draw_faults(edit rng: random.Rng) -> Faults {
  claim every _, fault in result { fault.repair_ordered is none }

  count = rng.between(10, 13)
  var faults = Faults(), kinds = Kind.all.list()
  rng.shuffle(edit kinds)
  for i, mirror in rng.sample(Mirror.all, count) {
    began = if i < 5 { 1 } else { rng.between(2, last_polishing_week) }
    faults[mirror] = Fault {
      kind: kinds[i % kinds.size],
      began,
      first_severity: rng.between(24, 40),
    }
  }

  faults
}
