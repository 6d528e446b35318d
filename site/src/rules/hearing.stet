// The committee's side of a hearing: when it sits, what it records, and what it pays.
import ./chart { Manager, Mirror }
import ./fault { Week }
import ./mind { Memory, Mind }
import ./news { Fear }

pub const grant_for_good_news = 4
pub const cut_for_a_disclosure = 3

pub fn has_hearing(week: Int, launch_week: Int) -> Bool { week is 3 | 6 | 9 and week < launch_week }

// Each listed mirror is in one of the three lists. The `grant` and the `cut` are what really moved.
pub data Hearing {
  week: Week,
  passed: List<Mirror>,
  disclosed: List<Mirror>,
  already_disclosed: List<Mirror>,
  grant: Int,
  cut: Int,
}

pub fn Hearing.reports_all_ready(self) -> Bool {
  @disclosed.is_empty() and @already_disclosed.is_empty()
}

pub table Answer | label: Str {
  ready          | "Ready"
  disclosed      | "Disclosed"
}

// What the committee was told of a mirror, or none if it wasn't listed.
pub fn Hearing.answer_on(self, mirror: Mirror) -> Answer? {
  if @passed.has(mirror) { return :ready }
  if @disclosed.has(mirror) or @already_disclosed.has(mirror) { :disclosed } else { none }
}

// What this manager remembers of it.
pub fn Hearing.seen_by(self, manager: Manager) -> List<Memory> {
  @passed
    .filter(mirror => manager.answers_for(mirror))
    .map(mirror => Memory.saw_pass(mirror, @week))
}

pub fn Hearing.fear_after(self, manager: Manager, mind: Mind) -> Fear {
  mind.after_seeing(@seen_by(manager)).fear
}

pub fn was_disclosed(mirror: Mirror, hearings: [Hearing]) -> Bool {
  hearings.any(hearing => hearing.disclosed.has(mirror))
}

pub fn was_passed(mirror: Mirror, hearings: [Hearing]) -> Bool {
  hearings.any(hearing => hearing.passed.has(mirror))
}
