// The committee's side of a hearing: when it sits, what it records, and what it pays.
import ./chart { Manager, Mirror }
import ./fault { Week }
import ./mind { Memory, Mind }
import ./news { Fear }

pub const grant_for_good_news = 4
pub const cut_for_a_disclosure = 3

pub fn has_hearing(week: Int, launch_week: Int) -> Bool { week is 3 | 6 | 9 and week < launch_week }

// Each listed mirror is in one of the three lists. The `grant` and the `cut` are what really moved.
pub data Hearing {
  week: Week,
  passed: List<Mirror>,
  disclosed: List<Mirror>,
  already_disclosed: List<Mirror>,
  grant: Int,
  cut: Int,
}

pub fn Hearing.new(
  week: Week,
  docket: [Mirror],
  passed: [Mirror],
  earlier: [Hearing],
  reserve: Int,
) -> Hearing {
  claim result.week == week

  // A listed mirror that was ever disclosed stays so. Any other goes by the director's choice.
  claim result.already_disclosed == docket.filter(it => was_disclosed(it, earlier))
  claim result.passed == docket.filter(it => not was_disclosed(it, earlier) and passed.has(it))
  claim result.disclosed
    == docket.filter(it => not was_disclosed(it, earlier) and not passed.has(it))
  claim every mirror: Mirror { (result.answer_on(mirror) is not none) == docket.has(mirror) }

  // The grant is for passing all that's listed. Each new disclosure costs $3M, while it lasts.
  spec passes_all = every mirror in docket { result.passed.has(mirror) }
  claim result.reports_all_ready() == passes_all
  claim result.grant == if passes_all { 4 } else { 0 }
  claim result.cut == min(3 * result.disclosed.size, reserve)

  already_disclosed = docket.filter(it => was_disclosed(it, earlier))
  disclosed = docket.filter(it => not was_disclosed(it, earlier) and not passed.has(it))
  is_all_ready = disclosed.is_empty() and already_disclosed.is_empty()
  Hearing {
    week,
    passed: docket.filter(it => not was_disclosed(it, earlier) and passed.has(it)),
    disclosed,
    already_disclosed,
    grant: if is_all_ready { grant_for_good_news } else { 0 },
    cut: min(cut_for_a_disclosure * disclosed.size, reserve),
  }
}

pub fn Hearing.reports_all_ready(self) -> Bool {
  @disclosed.is_empty() and @already_disclosed.is_empty()
}

pub table Answer | label: Str {
  ready          | "Ready"
  disclosed      | "Disclosed"
}

// What the committee was told of a mirror, or none if it wasn't listed.
pub fn Hearing.answer_on(self, mirror: Mirror) -> Answer? {
  if @passed.has(mirror) { return :ready }
  if @disclosed.has(mirror) or @already_disclosed.has(mirror) { :disclosed } else { none }
}

// What this manager remembers of it.
pub fn Hearing.seen_by(self, manager: Manager) -> List<Memory> {
  claim every memory in result { memory is :saw_pass(_, _) }
  claim result.size == @passed.count(
    mirror => manager == mirror.supervisor or manager == mirror.head or manager == :conrad
  )

  @passed
    .filter(mirror => manager.answers_for(mirror))
    .map(mirror => Memory.saw_pass(mirror, @week))
}

pub fn Hearing.fear_after(self, manager: Manager, mind: Mind) -> Fear {
  mind.after_seeing(@seen_by(manager)).fear
}

pub fn was_disclosed(mirror: Mirror, hearings: [Hearing]) -> Bool {
  claim result == any hearing in hearings { hearing.disclosed.has(mirror) }

  hearings.any(hearing => hearing.disclosed.has(mirror))
}

// It was passed as ready, and never disclosed. If it flies with its flaw, that's a cover-up.
pub fn was_kept_from_committee(mirror: Mirror, hearings: [Hearing]) -> Bool {
  hearings.any(hearing => hearing.passed.has(mirror)) and not was_disclosed(mirror, hearings)
}
