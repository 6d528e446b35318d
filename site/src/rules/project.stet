// The project, week by week, and what's always true of it. What its director can do and ask is in
// the parts. The faults are private, so a view can learn of one only from a memo, a visit or the
// debrief.
import random
import ./budget { LaunchWeek, cost_of_a_delay, docked_for, reserve_after_booking }
import ./bulletin { Bulletin, Inbox, Minds, Trail }
import ./chart { Manager, Mirror }
import ./debrief { Debrief }
import ./fault {
  Fault, Faults, Week, bill_for, condition_of, draw_faults, last_week, mildest_billed_at,
  weekly_growth, weeks_to_repair,
}
import ./hearing { Hearing, has_hearing, was_kept_from_committee }
import ./mind { Memory, Mind, Occasion, Reaction, Treatment, moves_fear }
import ./news { Condition, Fear }
import ./picture { Flaw, flaws_at_launch }

part project/forecast
part project/knowledge
part project/launch
part project/reactions
part project/repairs
part project/secrecy
part project/testimony
part project/visits
part project/warnings

pub type Refusal =
  | visit_used
  | launch_is_due
  | no_fault_known
  | too_costly(bill: Int)
  | no_later_date
  | no_words_left
  | already_spoken_to
  | hearing_is_due
  | no_hearing
  | not_open_to_pass
  | too_early
  | has_launched
  | game_has_changed

pub type Project {
  pub readonly week: Week = 1,
  pub readonly booked_week: LaunchWeek,
  pub readonly launch_week: LaunchWeek,
  pub readonly reserve: Int,
  pub readonly orders: List<Order> = [],
  pub readonly visits: Map<Week, Visit> = Map(),
  pub readonly words: List<Word> = [],
  pub readonly hearings: List<Hearing> = [],
  pub readonly has_launched: Bool = false,
  faults: Faults,
  minds: Minds,
  archive: List<Bulletin>,
}
  claim @week <= @launch_week and @archive.size == @week
  claim every i, bulletin in @archive { bulletin.week == i + 1 }

  // No repair is ordered before its fault begins, or ahead of the calendar.
  claim every _, fault in @faults {
    if fault.repair_ordered is some(ordered) { fault.began <= ordered <= @week }
  }

  // The reserve is never overdrawn, and every million is accounted for.
  claim @reserve >= 0
  claim @reserve <= reserve_after_booking(@booked_week) + 3 * @words.size + 4 * @hearings.size
  claim @reserve
    == reserve_after_booking(@booked_week)
      - cost_of_a_delay * (@launch_week - @booked_week)
      - @orders.sum(order => order.bill)
      + @words.sum(word => word.docked)
      + @hearings.sum(hearing => hearing.grant - hearing.cut)

  // Each repair on record was paid for once, and its receipt is for the fault as it really was.
  claim every order in @orders { is_receipt_for(order, @faults.get(order.mirror)) }
  claim every mirror: Mirror {
    @orders.count(order => order.mirror == mirror)
      == if @faults.get(mirror)?.repair_ordered is none { 0 } else { 1 }
  }

  // Every repair was for a fault that had been seen, or that a memo had admitted.
  claim every order in @orders {
    @visits.any((_, visit) => visit.mirror == order.mirror and visit.found is :faulty(_))
      or @archive[order.week - 1].trail(order.mirror).memo.admits_trouble()
  }

  // Only a delay moves the launch, and only the end of a week moves the calendar.
  claim every method { @booked_week == old @booked_week }
  claim every method except [delay_launch] { @launch_week == old @launch_week }
  claim every method except [end_week, testify] { @week == old @week }
  claim every method except [launch] { @has_launched == old @has_launched }

  // It goes on its date, and nothing can be done about it afterward.
  claim if @has_launched { @week == @launch_week }
  claim every method {
    if old @has_launched { identical(self, old self) }
  }

  // No fault is ever added to the record, struck from it or rewritten, apart from its repair.
  claim every method {
    every mirror: Mirror {
      as_built(@faults.get(mirror)) == as_built((old @faults).get(mirror))
    }
  }

  // Only an order that's paid for mends a fault, and only a word or a hearing changes a mind.
  claim every method except [order_repair] {
    identical(@faults, old @faults) and identical(@orders, old @orders)
  }

  claim every method except [react, testify] { identical(@minds, old @minds) }
  claim every method except [react] { identical(@words, old @words) }
  claim every method except [testify] { identical(@hearings, old @hearings) }

  // Nothing gives back a visit that has been made.
  claim every method except [visit] { identical(@visits, old @visits) }
  claim every method {
    every week, visit in old @visits { @visits.get(week) == visit }
  }

  // The visits are listed in the order in which they were made.
  claim every later, week in @visits.keys() {
    every earlier in @visits.keys()[..later] { earlier < week }
  }

  // Every visit on record, however long ago, found that mirror as it really was.
  claim every week, visit in @visits { was_true(visit, @faults.get(visit.mirror), week) }

  // Each week's papers were written from the real faults, as they stood that Monday.
  claim every bulletin in @archive {
    every mirror: Mirror {
      bulletin.faults.get(mirror) == as_of_monday(@faults.get(mirror), bulletin.week)
    }
  }

  // A memo that has been sent is never rewritten.
  claim every method {
    every i, bulletin in old @archive { i < @archive.size and identical(@archive[i], bulletin) }
  }

  // Nobody remembers hiding a fault, or is spoken to as if they had, unless the archive shows it.
  claim every manager: Manager {
    every memory in @minds[Int(manager)].memories { is_borne_out(memory, manager, @archive) }
  }

  claim every word in @words {
    is_borne_out(:treated(word.treatment), word.manager, @archive)
  }

  // A manager remembers just the words that were had with them, in their order.
  claim every manager: Manager {
    @minds[Int(manager)].memories.filter(memory => memory is :treated(_))
      == @words.filter(word => word.manager == manager).map(word => Memory.treated(word.treatment))
  }

  // Their other memories are just the passes of their own mirrors, once for each hearing.
  claim every manager: Manager {
    @minds[Int(manager)].memories.filter(memory => memory is :saw_pass(_, _))
      == @hearings.flat_map(hearing => hearing.seen_by(manager))
  }

  // A mirror was passed only if its fault had been seen, or admitted by a memo, by that week.
  claim every hearing in @hearings {
    every mirror in hearing.passed { was_known_by(hearing.week, mirror, @visits, @archive) }
  }

  // No week has more than two words, or two with one manager.
  claim every week: Week { @words.count(word => word.treatment.week == week) <= 2 }
  claim every later, word in @words {
    every earlier in @words[..later] {
      earlier.manager != word.manager or earlier.treatment.week != word.treatment.week
    }
  }

  // No word costs the director anything, and none pays unless a fault was admitted or found.
  claim every word in @words {
    word.docked >= 0 and (word.docked == 0 or word.treatment.occasion != :good_news)
  }

  // No word pays unless a memo is still to follow it.
  claim every word in @words { word.docked == 0 or word.treatment.week < @launch_week }

  // Any fault that a visit can find this week, or has found, is in its team's note for the week.
  claim every mirror: Mirror {
    if condition_of(mirror, @faults, @week) is :faulty(_) {
      @archive[@week - 1].trail(mirror).note is :faulty(_)
    }
  }

  claim every week, visit in @visits {
    week <= @week
      and if visit.found is :faulty(_) { @archive[week - 1].trail(visit.mirror).note is :faulty(_) }
  }

spec fn as_built(record: Fault?) -> Fault? { Fault { ..try record, repair_ordered: none } }

// A record as it stood when that week began, without a repair that was ordered then or later.
spec fn as_of_monday(record: Fault?, week: Int) -> Fault? {
  if record?.repair_ordered is some(ordered) and ordered >= week {
    as_built(record)
  } else {
    record
  }
}

// The same seed gives the same faults and the same temperaments, whatever the director does.
pub fn Project.new(seed: u32, launch_week: LaunchWeek) -> Project {
  claim result.week == 1 and result.booked_week == launch_week and result.launch_week == launch_week
  claim result.orders.is_empty() and result.visits.is_empty() and result.words.is_empty()
  claim result.hearings.is_empty()
  claim identical(result.archive[0].minds, result.minds)

  var rng = random.new(seed)
  faults = draw_faults(edit rng)
  minds = List.filled_by(Manager.all.size, _ => Mind(rng.between(5, 7)))
  Project.with_faults(faults, minds, launch_week)
}

fn Project.with_faults(faults: Faults, minds: Minds, launch_week: LaunchWeek) -> Project {
  proved require every mind in minds { mind.memories.is_empty() }
  proved require every _, fault in faults { fault.repair_ordered is none }

  Project {
    booked_week: launch_week,
    launch_week,
    reserve: reserve_after_booking(launch_week),
    faults,
    minds,
    archive: [Bulletin { week: 1, faults, minds }],
  }
}

pub fn Project.inbox(self) -> Inbox {
  claim every mirror: Mirror { result.says(mirror) == @memo(mirror) }

  @archive[@week - 1].inbox()
}

// This week's papers on a mirror, as they were written on Monday.
fn Project.trail(self, mirror: Mirror) -> Trail { @archive[@week - 1].trail(mirror) }

// What this week's memo says of a mirror.
pub fn Project.memo(self, mirror: Mirror) -> Condition { @trail(mirror).memo }

pub fn Project.end_week(edit self) {
  claim succeeds == (old @week < @launch_week)
  claim if fails { identical(self, old self) }
  claim identical(self, Project { ..old self, week: @week, archive: @archive })

  // The new memos are written from the faults and the minds as they now are.
  claim if succeeds {
    @week == old @week + 1
      and identical(@archive[@week - 1], Bulletin { week: @week, faults: @faults, minds: @minds })
  }

  if @week == @launch_week { fail Refusal.launch_is_due }
  @week += 1
  @archive.push(Bulletin { week: @week, faults: @faults, minds: @minds })
}
