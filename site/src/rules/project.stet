// The project, week by week, and all that its director can do. The faults are private, so a view
// can learn of one only from a memo, a visit or the debrief.
import random
import ./budget { LaunchWeek, cost_of_a_delay, docked_for, reserve_after_booking }
import ./bulletin { Bulletin, Inbox, Minds, Trail }
import ./chart { Manager, Mirror }
import ./debrief { Debrief }
import ./fault {
  Fault, Faults, Week, bill_for, condition_of, draw_faults, last_week, mildest_billed_at,
  weekly_growth, weeks_to_repair,
}
import ./hearing { Hearing, has_hearing, was_disclosed, was_passed }
import ./mind { Memory, Mind, Occasion, Reaction, Treatment, moves_fear }
import ./news { Condition, Fear }
import ./picture { Flaw, flaws_at_launch }

part forecast
part secrecy
part testimony

pub const words_a_week = 2

pub type Refusal =
  | visit_used
  | launch_is_due
  | no_fault_known
  | too_costly(bill: Int)
  | no_later_date
  | no_words_left
  | already_spoken_to
  | hearing_is_due
  | no_hearing
  | not_open_to_pass
  | too_early
  | has_launched
  | game_has_changed

pub data Visit { mirror: Mirror, found: Condition }

// The `estimate` came from what the director knew, and the `bill` from the truth.
pub data Order { mirror: Mirror, week: Week, estimate: Int, bill: Int, back_in_week: Int }

// A word with a manager, and what came of it.
pub data Word {
  manager: Manager,
  treatment: Treatment,
  fear_before: Fear,
  fear_after: Fear,
  docked: Int,
}

pub type Project {
  pub readonly week: Week = 1,
  pub readonly booked_week: LaunchWeek,
  pub readonly launch_week: LaunchWeek,
  pub readonly reserve: Int,
  pub readonly orders: List<Order> = [],
  pub readonly visits: Map<Week, Visit> = Map(),
  pub readonly words: List<Word> = [],
  pub readonly hearings: List<Hearing> = [],
  pub readonly has_launched: Bool = false,
  faults: Faults,
  minds: Minds,
  archive: List<Bulletin>,
}
  claim @week <= @launch_week and @archive.size == @week
  claim every i, bulletin in @archive { bulletin.week == i + 1 }

  // No repair is ordered before its fault begins, or ahead of the calendar.
  claim every _, fault in @faults {
    if fault.repair_ordered is some(ordered) { fault.began <= ordered <= @week }
  }

  // The reserve is never overdrawn, and every million is accounted for.
  claim @reserve >= 0
  claim @reserve <= reserve_after_booking(@booked_week) + 3 * @words.size + 4 * @hearings.size
  claim @reserve
    == reserve_after_booking(@booked_week)
      - cost_of_a_delay * (@launch_week - @booked_week)
      - @orders.sum(order => order.bill)
      + @words.sum(word => word.docked)
      + @hearings.sum(hearing => hearing.grant - hearing.cut)

  // Each repair on record was paid for once, and its receipt is for the fault as it really was.
  claim every order in @orders { is_receipt_for(order, @faults.get(order.mirror)) }
  claim every mirror: Mirror {
    @orders.count(order => order.mirror == mirror)
      == if @faults.get(mirror)?.repair_ordered is none { 0 } else { 1 }
  }

  // Every repair was for a fault that had been seen, or that a memo had admitted.
  claim every order in @orders {
    @visits.any((_, visit) => visit.mirror == order.mirror and visit.found is :faulty(_))
      or @archive[order.week - 1].trail(order.mirror).memo.admits_trouble()
  }

  // Only a delay moves the launch, and only the end of a week moves the calendar.
  claim every method { @booked_week == old @booked_week }
  claim every method except [delay_launch] { @launch_week == old @launch_week }
  claim every method except [end_week, testify] { @week == old @week }
  claim every method except [launch] { @has_launched == old @has_launched }

  // It goes on its date, and nothing can be done about it afterward.
  claim if @has_launched { @week == @launch_week }
  claim every method {
    if old @has_launched { identical(self, old self) }
  }

  // No fault is ever added to the record, struck from it or rewritten, apart from its repair.
  claim every method {
    every mirror: Mirror {
      as_built(@faults.get(mirror)) == as_built((old @faults).get(mirror))
    }
  }

  // Only an order that's paid for mends a fault, and only a word or a hearing changes a mind.
  claim every method except [order_repair] {
    identical(@faults, old @faults) and identical(@orders, old @orders)
  }

  claim every method except [react, testify] { identical(@minds, old @minds) }
  claim every method except [react] { identical(@words, old @words) }
  claim every method except [testify] { identical(@hearings, old @hearings) }

  // Nothing gives back a visit that has been made.
  claim every method except [visit] { identical(@visits, old @visits) }
  claim every method {
    every week, visit in old @visits { @visits.get(week) == visit }
  }

  // The visits are listed in the order in which they were made.
  claim every later, week in @visits.keys() {
    every earlier in @visits.keys()[..later] { earlier < week }
  }

  // Every visit on record, however long ago, found that mirror as it really was.
  claim every week, visit in @visits { was_true(visit, @faults.get(visit.mirror), week) }

  // Each week's papers were written from the real faults, as they stood that Monday.
  claim every bulletin in @archive {
    every mirror: Mirror {
      bulletin.faults.get(mirror) == as_of_monday(@faults.get(mirror), bulletin.week)
    }
  }

  // A memo that has been sent is never rewritten.
  claim every method {
    every i, bulletin in old @archive { i < @archive.size and identical(@archive[i], bulletin) }
  }

  // Nobody remembers hiding a fault, or is spoken to as if they had, unless the archive shows it.
  claim every manager: Manager {
    every memory in @minds[Int(manager)].memories { is_borne_out(memory, manager, @archive) }
  }

  claim every word in @words {
    is_borne_out(:treated(word.treatment), word.manager, @archive)
  }

  // A manager remembers just the words that were had with them, in their order.
  claim every manager: Manager {
    @minds[Int(manager)].memories.filter(memory => memory is :treated(_))
      == @words.filter(word => word.manager == manager).map(word => Memory.treated(word.treatment))
  }

  // Their other memories are just the passes of their own mirrors, once for each hearing.
  claim every manager: Manager {
    @minds[Int(manager)].memories.filter(memory => memory is :saw_pass(_, _))
      == @hearings.flat_map(hearing => hearing.seen_by(manager))
  }

  // A mirror was passed only if its fault had been seen, or admitted by a memo, by that week.
  claim every hearing in @hearings {
    every mirror in hearing.passed { was_known_by(hearing.week, mirror, @visits, @archive) }
  }

  // No week has more than two words, or two with one manager.
  claim every week: Week { @words.count(word => word.treatment.week == week) <= 2 }
  claim every later, word in @words {
    every earlier in @words[..later] {
      earlier.manager != word.manager or earlier.treatment.week != word.treatment.week
    }
  }

  // No word costs the director anything, and none pays unless a fault was admitted or found.
  claim every word in @words {
    word.docked >= 0 and (word.docked == 0 or word.treatment.occasion != :good_news)
  }

  // No word pays unless a memo is still to follow it.
  claim every word in @words { word.docked == 0 or word.treatment.week < @launch_week }

  // Any fault that a visit can find this week, or has found, is in its team's note for the week.
  claim every mirror: Mirror {
    if condition_of(mirror, @faults, @week) is :faulty(_) {
      @archive[@week - 1].trail(mirror).note is :faulty(_)
    }
  }

  claim every week, visit in @visits {
    week <= @week
      and if visit.found is :faulty(_) { @archive[week - 1].trail(visit.mirror).note is :faulty(_) }
  }

spec fn as_built(record: Fault?) -> Fault? { Fault { ..try record, repair_ordered: none } }

// A record as it stood when that week began, without a repair that was ordered then or later.
spec fn as_of_monday(record: Fault?, week: Int) -> Fault? {
  if record?.repair_ordered is some(ordered) and ordered >= week {
    as_built(record)
  } else {
    record
  }
}

spec fn is_receipt_for(order: Order, record: Fault?) -> Bool {
  fault = record else return false
  fault.repair_ordered == order.week
    and fault.paid() == order.bill
    and fault.back_in_week() == order.back_in_week
    and order.estimate <= order.bill
}

// The paper that this manager was given about a mirror and the one that they wrote, if its news
// passes through them.
spec fn papers_of(manager: Manager, mirror: Mirror, bulletin: Bulletin) -> (Condition, Condition)? {
  trail = bulletin.trail(mirror)
  if manager == mirror.supervisor { return (trail.note, trail.bay_report) }
  if manager == mirror.head { return (trail.bay_report, trail.wing_summary) }
  if manager == :conrad { (trail.wing_summary, trail.memo) } else { none }
}

spec fn is_stamped_ready(paper: Condition) -> Bool {
  paper is :sound | :faulty(_) and paper.severity() < 20
}

// They were told of the fault, if only by a hint, and stamped the mirror Ready.
spec fn hid(manager: Manager, mirror: Mirror, bulletin: Bulletin) -> Bool {
  (given, written) = papers_of(manager, mirror, bulletin) else return false
  given is :faulty(_) and is_stamped_ready(written)
}

// They stamped the mirror Minor or worse.
spec fn reported(manager: Manager, mirror: Mirror, bulletin: Bulletin) -> Bool {
  (_, written) = papers_of(manager, mirror, bulletin) else return false
  written.severity() >= 20
}

spec fn was_known_by(
  week: Int,
  mirror: Mirror,
  visits: Map<Week, Visit>,
  archive: [Bulletin],
) -> Bool {
  any made, visit in visits {
    made <= week and visit.mirror == mirror and visit.found is :faulty(_)
  }
    or any bulletin in archive {
      bulletin.week <= week and bulletin.trail(mirror).memo.severity() >= 20
    }
}

spec fn is_borne_out(memory: Memory, manager: Manager, archive: [Bulletin]) -> Bool {
  :treated(treatment) = memory else return true
  if treatment.occasion != :caught { return true }
  1 <= treatment.week <= archive.size
    and any mirror: Mirror { hid(manager, mirror, archive[treatment.week - 1]) }
}

// The same seed gives the same faults and the same temperaments, whatever the director does.
pub fn Project.new(seed: u32, launch_week: LaunchWeek) -> Project {
  claim result.week == 1 and result.booked_week == launch_week and result.launch_week == launch_week
  claim result.orders.is_empty() and result.visits.is_empty() and result.words.is_empty()
  claim result.hearings.is_empty()
  claim identical(result.archive[0].minds, result.minds)

  var rng = random.new(seed)
  faults = draw_faults(edit rng)
  minds = List.filled_by(Manager.all.size, _ => Mind(rng.between(5, 7)))
  Project.with_faults(faults, minds, launch_week)
}

fn Project.with_faults(faults: Faults, minds: Minds, launch_week: LaunchWeek) -> Project {
  proved require every mind in minds { mind.memories.is_empty() }
  proved require every _, fault in faults { fault.repair_ordered is none }

  Project {
    booked_week: launch_week,
    launch_week,
    reserve: reserve_after_booking(launch_week),
    faults,
    minds,
    archive: [Bulletin { week: 1, faults, minds }],
  }
}

pub fn Project.inbox(self) -> Inbox {
  claim every mirror: Mirror { result.says(mirror) == @memo(mirror) }

  @archive[@week - 1].inbox()
}

// This week's papers on a mirror, as they were written on Monday.
fn Project.trail(self, mirror: Mirror) -> Trail { @archive[@week - 1].trail(mirror) }

// What this week's memo says of a mirror.
pub fn Project.memo(self, mirror: Mirror) -> Condition { @trail(mirror).memo }

pub fn Project.mind(self, manager: Manager) -> read Mind { @minds[Int(manager)] }

pub fn Project.this_weeks_visit(self) -> Visit? { @visits.get(@week) }

pub fn Project.last_visit_to(self, mirror: Mirror) -> (Week, Visit)? {
  claim match result {
    some((week, visit)) => @visits.get(week) == visit
      and visit.mirror == mirror
      and every other, made in @visits { made.mirror != mirror or other <= week }
    none => every _, made in @visits { made.mirror != mirror }
  }

  var last: (Week, Visit)? = none
  for week, visit in @visits {
    if visit.mirror == mirror { last = (week, visit) }
  }

  last
}

pub fn Project.visit(edit self, mirror: Mirror) {
  claim succeeds == (not @has_launched and not (old @visits).has(@week))
  claim if fails { identical(self, old self) }
  claim identical(self, Project { ..old self, visits: @visits })
  claim every week: Week {
    week == @week or @visits.get(week) == (old @visits).get(week)
  }

  // A visit shows the truth. That's spelled out here from the fault's record.
  claim if succeeds {
    @visits.get(@week) is some(visit)
      and visit.mirror == mirror
      and is_true_of(visit.found, @faults.get(mirror), @week)
  }

  if @has_launched { fail Refusal.has_launched }
  if @visits.has(@week) { fail Refusal.visit_used }
  found = condition_of(mirror, @faults, @week)
  @visits[@week] = Visit { mirror, found }
}

spec fn is_true_of(condition: Condition, record: Fault?, week: Week) -> Bool {
  fault = record else return condition == :sound
  match condition {
    :sound => week < fault.began
    :faulty(trouble) => week >= fault.began
      and fault.repair_ordered is none
      and trouble.kind == fault.kind
      and trouble.severity == fault.first_severity + 4 * (week - fault.began)
    :in_repair(back) => fault.back_in_week() == back and week < back
    :repaired => fault.is_repaired_by(week)
  }
}

// A repair that was ordered in the week of a visit may have come before it or after it.
spec fn was_true(visit: Visit, record: Fault?, week: Week) -> Bool {
  is_true_of(visit.found, as_of_monday(record, week), week)
    or is_true_of(visit.found, as_of_monday(record, week + 1), week)
}

pub fn Project.order_for(self, mirror: Mirror) -> Order? {
  @orders.first_where(order => order.mirror == mirror)
}

pub fn Project.has_seen_fault(self, mirror: Mirror) -> Bool {
  @visits.any((_, visit) => visit.mirror == mirror and visit.found is :faulty(_))
}

// The best that the director knows of a mirror. A fault that has been seen in person is known for
// good, but one that a memo admitted can be taken back by the next.
pub fn Project.belief(self, mirror: Mirror) -> Condition {
  // An unseen fault is known only by what the memo says of it.
  claim if not @has_seen_fault(mirror) and result is :faulty(_) { result == @memo(mirror) }

  // A fault that has been seen is known as it is now, and no fault is thought worse than it is.
  claim if @has_seen_fault(mirror) { is_true_of(result, @faults.get(mirror), @week) }
  claim result.severity() <= condition_of(mirror, @faults, @week).severity()

  // It could all be worked out from the receipts, the visits and the memo.
  claim match @order_for(mirror) {
    some(order) if order.back_in_week <= @week => result == :repaired
    some(order) => result == :in_repair(order.back_in_week)
    none => @has_seen_fault(mirror) or result == @memo(mirror)
  }

  claim every week, visit in @visits {
    if visit.mirror == mirror and visit.found is :faulty(seen) and @order_for(mirror) is none {
      result is :faulty(now)
        and now.kind == seen.kind
        and now.severity == seen.severity + 4 * (@week - week)
    }
  }

  truth = condition_of(mirror, @faults, @week)
  if truth is :faulty(_) and not @has_seen_fault(mirror) { @memo(mirror) } else { truth }
}

pub fn Project.awaiting_repair(self) -> List<Mirror> {
  Mirror.all.filter(mirror => @belief(mirror).admits_trouble())
}

// The mirrors that the director knows would be faulty if they were launched this week.
pub fn Project.known_faults(self) -> List<Mirror> {
  claim if @week == @launch_week {
    every mirror: Mirror { result.has(mirror) == @is_known_to_be_flawed(mirror) }
  }

  claim every mirror in result { @has_seen_fault(mirror) or @was_ever_stamped(mirror) }

  prove every mirror: Mirror {
    not @memo(mirror).admits_trouble() or @was_ever_stamped(mirror)
  }

  prove every mirror: Mirror {
    @order_for(mirror) is none or @has_seen_fault(mirror) or @was_ever_stamped(mirror)
  }

  prove every mirror: Mirror {
    @belief(mirror) is not :in_repair(_) or @order_for(mirror) is not none
  }

  prove every mirror: Mirror {
    @week != @launch_week
      or @is_known_to_be_flawed(mirror)
        == (@belief(mirror).admits_trouble() or @belief(mirror) is :in_repair(_))
  }

  Mirror.all.filter(mirror => @belief(mirror).admits_trouble() or @belief(mirror) is :in_repair(_))
}

// It will have a flaw in the picture, and its fault was seen, was paid for or is in the memo.
spec fn Project.is_known_to_be_flawed(self, mirror: Mirror) -> Bool {
  @flaw_to_expect(mirror) is not none
    and (@has_seen_fault(mirror)
      or @order_for(mirror) is not none
      or @memo(mirror).admits_trouble())
}

spec fn Project.was_ever_stamped(self, mirror: Mirror) -> Bool {
  any bulletin in @archive { bulletin.trail(mirror).memo.severity() >= 20 }
}

// Whether any memo so far, this week's included, has admitted a fault in this mirror.
fn Project.was_ever_admitted(self, mirror: Mirror) -> Bool {
  claim result == @was_ever_stamped(mirror)

  @archive.any(bulletin => bulletin.trail(mirror).memo.admits_trouble())
}

// The mirrors whose fault a memo admitted and a later one took back, with nothing done about it.
pub fn Project.retracted_faults(self) -> List<Mirror> {
  claim every mirror: Mirror {
    result.has(mirror)
      == (@was_ever_stamped(mirror)
        and @order_for(mirror) is none
        and not @known_faults().has(mirror))
  }

  // Between them, the two lists have each mirror that will fly flawed and was ever seen faulty or
  // stamped Minor or worse, and no other.
  claim if @week == @launch_week {
    every mirror: Mirror {
      (result.has(mirror) or @known_faults().has(mirror))
        == (@flaw_to_expect(mirror) is not none
          and (@has_seen_fault(mirror) or @was_ever_stamped(mirror)))
    }
  }

  // No memo invents a fault, and this week's is in the archive too.
  prove every mirror: Mirror { not @was_ever_stamped(mirror) or @faults.has(mirror) }
  prove every mirror: Mirror {
    not @memo(mirror).admits_trouble() or @was_ever_stamped(mirror)
  }

  prove every mirror: Mirror {
    @order_for(mirror) is none or @has_seen_fault(mirror) or @was_ever_stamped(mirror)
  }

  known = @known_faults()
  Mirror.all.filter(
    mirror => @was_ever_admitted(mirror) and @order_for(mirror) is none and not known.has(mirror)
  )
}

pub fn Project.order_repair(edit self, mirror: Mirror) {
  spec truth = condition_of(mirror, old @faults, old @week)
  spec is_known = old @has_seen_fault(mirror) or old @memo(mirror).admits_trouble()
  claim succeeds
    == (not @has_launched
      and truth is :faulty(_)
      and is_known
      and bill_for(truth.severity()) <= old @reserve)
  claim if fails { identical(self, old self) }

  // The bill is for the fault as it really is, and only that mirror's record changes.
  claim if succeeds {
    @reserve == old @reserve - bill_for(truth.severity())
      and @faults.get(mirror)?.repair_ordered == some(@week)
  }

  claim every other: Mirror {
    other == mirror or @faults.get(other) == (old @faults).get(other)
  }

  // The receipt joins the earlier ones, and its estimate is the price that was offered.
  claim if succeeds {
    @orders.last() is some(order)
      and @orders == old @orders + [order]
      and order.mirror == mirror
      and order.estimate == bill_for(old @belief(mirror).severity())
  }

  claim never panics

  if @has_launched { fail Refusal.has_launched }
  believed = @belief(mirror)
  if not believed.admits_trouble() { fail Refusal.no_fault_known }
  fault = @faults.get(mirror) else panic("a known fault has no record")
  severity = fault.severity_in(@week)
  bill = bill_for(severity)
  if bill > @reserve { fail Refusal.too_costly(bill) }
  back_in_week = @week + weeks_to_repair(severity)
  @faults[mirror] = Fault { ..fault, repair_ordered: @week }
  estimate = bill_for(believed.severity())
  @orders.push(Order { mirror, week: @week, estimate, bill, back_in_week })
  @reserve -= bill
}

pub fn Project.this_weeks_words(self) -> List<Word> {
  @words.filter(word => word.treatment.week == @week)
}

spec fn Project.found_fault_in(self, mirror: Mirror) -> Bool {
  @visits.get(@week) is some(visit) and visit.mirror == mirror and visit.found is :faulty(_)
}

// They reported this mirror's fault, and the visit or the memo has brought it to light.
spec fn Project.is_known_to_have_reported(self, manager: Manager, mirror: Mirror) -> Bool {
  reported(manager, mirror, @archive[@week - 1])
    and (@found_fault_in(mirror) or @memo(mirror).admits_trouble())
}

// The mirror in which this week's visit found a fault. Its managers are judged by their own papers.
fn Project.exposed(self) -> Mirror? {
  visit = try @this_weeks_visit()
  if visit.found is :faulty(_) { visit.mirror } else { none }
}

// The exposed mirror, if this manager was told of its fault and still passed it as ready.
pub fn Project.caught_over(self, manager: Manager) -> Mirror? {
  claim every mirror: Mirror {
    (result == mirror) == (@found_fault_in(mirror) and hid(manager, mirror, @archive[@week - 1]))
  }

  mirror = try @exposed()
  trail = @trail(mirror)
  was_told = manager.answers_for(mirror) and trail.heard_by(manager.rank) is :faulty(_)
  if was_told and not trail.said_by(manager.rank).admits_trouble() { mirror } else { none }
}

// For a mirror that this manager answers for, the paper that they're judged by.
fn Project.paper_judged(self, manager: Manager, mirror: Mirror) -> Condition {
  claim if manager.answers_for(mirror) {
    result.admits_trouble() == @is_known_to_have_reported(manager, mirror)
  }

  if @exposed() == mirror { @trail(mirror).said_by(manager.rank) } else { @memo(mirror) }
}

// The mirrors that this manager is known to have sent bad news about, in the memos' order.
pub fn Project.admitted_by(self, manager: Manager) -> List<Mirror> {
  claim every mirror: Mirror {
    result.has(mirror) == @is_known_to_have_reported(manager, mirror)
  }

  claim result == Mirror.all.filter(mirror => @is_known_to_have_reported(manager, mirror))

  prove every mirror: Mirror {
    manager.answers_for(mirror) or not reported(manager, mirror, @archive[@week - 1])
  }

  Mirror.all.filter(
    mirror => manager.answers_for(mirror) and @paper_judged(manager, mirror).admits_trouble()
  )
}

pub fn Project.occasion(self, manager: Manager) -> Occasion {
  claim (result == :caught) == (@caught_over(manager) is not none)

  claim if result != :caught {
    (result == :bad_news) == any mirror: Mirror { @is_known_to_have_reported(manager, mirror) }
  }

  if @caught_over(manager) is not none { return :caught }
  if @admitted_by(manager).is_empty() { :good_news } else { :bad_news }
}

pub proof fn a_hidden_fault_catches_somebody(project: Project, mirror: Mirror) {
  require project.found_fault_in(mirror) and is_stamped_ready(project.memo(mirror))
  claim any manager: Manager { project.occasion(manager) == :caught }
}

// What that word would dock, if it were had now.
pub fn Project.would_dock(self, manager: Manager, reaction: Reaction) -> Int {
  docked_for(reaction, @occasion(manager), @week == @launch_week)
}

pub fn Project.react(edit self, manager: Manager, reaction: Reaction) {
  spec spoken = old @this_weeks_words()
  spec treatment = Treatment { week: old @week, reaction, occasion: old @occasion(manager) }
  claim succeeds
    == (not @has_launched
      and spoken.size < words_a_week
      and not spoken.any(word => word.manager == manager))
  claim if fails { identical(self, old self) }

  // That manager remembers it, and nobody else is affected.
  claim if succeeds {
    @mind(manager).memories == old @mind(manager).memories + [:treated(treatment)]
  }

  claim every other: Manager {
    other == manager or identical(@mind(other), old @mind(other))
  }

  // Before the week of the launch, blame docks $3M from a manager with a fault to answer for. No
  // other word docks anything.
  spec pays =
    reaction == :blame and treatment.occasion != :good_news and old @week < old @launch_week
  spec docked_now = if pays { 3 } else { 0 }
  claim if succeeds { @reserve == old @reserve + docked_now }
  claim if succeeds {
    @reserve == old @reserve + old @would_dock(manager, reaction)
  }

  claim if @week == @launch_week { @reserve == old @reserve }

  // It's recorded after the earlier words, with that manager's fear as it was and as it now is.
  claim if succeeds {
    @words
      == old @words + [
        Word {
          manager,
          treatment,
          fear_before: old @mind(manager).fear,
          fear_after: @mind(manager).fear,
          docked: docked_now,
        },
      ]
  }

  claim if succeeds {
    moves_fear(:treated(treatment), old @mind(manager).fear, @mind(manager).fear)
  }

  claim identical(self, Project { ..old self, minds: @minds, words: @words, reserve: @reserve })

  if @has_launched { fail Refusal.has_launched }
  words = @this_weeks_words()
  if words.any(word => word.manager == manager) { fail Refusal.already_spoken_to }
  if words.size >= words_a_week { fail Refusal.no_words_left }
  occasion = @occasion(manager)
  docked = @would_dock(manager, reaction)
  given = Treatment { week: @week, reaction, occasion }
  fear_before = @mind(manager).fear
  @minds[Int(manager)].remember(:treated(given))
  fear_after = @minds[Int(manager)].fear
  @words.push(Word { manager, treatment: given, fear_before, fear_after, docked })
  @reserve += docked
}

pub fn Project.delay_launch(edit self) {
  claim succeeds
    == (not @has_launched and old @launch_week < last_week and old @reserve >= cost_of_a_delay)
  claim if fails { identical(self, old self) } else { @launch_week == old @launch_week + 1 }

  if @has_launched { fail Refusal.has_launched }
  if @launch_week == last_week { fail Refusal.no_later_date }
  if @reserve < cost_of_a_delay { fail Refusal.too_costly(cost_of_a_delay) }
  @launch_week += 1
  @reserve -= cost_of_a_delay
}

pub fn Project.end_week(edit self) {
  claim succeeds == (old @week < @launch_week)
  claim if fails { identical(self, old self) }
  claim identical(self, Project { ..old self, week: @week, archive: @archive })

  // The new memos are written from the faults and the minds as they now are.
  claim if succeeds {
    @week == old @week + 1
      and identical(@archive[@week - 1], Bulletin { week: @week, faults: @faults, minds: @minds })
  }

  if @week == @launch_week { fail Refusal.launch_is_due }
  @week += 1
  @archive.push(Bulletin { week: @week, faults: @faults, minds: @minds })
}

pub fn Project.launch(edit self) {
  claim succeeds == (@week == @launch_week and not old @has_launched)
  claim identical(self, Project { ..old self, has_launched: succeeds or old @has_launched })

  if @has_launched { fail Refusal.has_launched }
  if @week < @launch_week { fail Refusal.too_early }
  @has_launched = true
}

pub fn Project.debrief(self) -> Debrief? {
  claim (result is not none) == @has_launched
  claim if result is some(it) {
    identical(it.faults, @faults)
      and it.flaws == flaws_at_launch(@faults, @launch_week)
      and identical(it.archive, @archive)
      and identical(it.hearings, @hearings)
  }

  // The score rests on the reserve that the project really had left.
  claim if result is some(it) { it.launch_week == @launch_week and it.reserve == @reserve }

  // Going by the receipts, a mirror that was promised back in time has no flaw. Any other fault is
  // as bad as it had grown by the launch, or by the order for its repair.
  claim if result is some(it) {
    every mirror: Mirror {
      every flaw in it.flaws { flaw.mirror != mirror or flaw == @flaw_to_expect(mirror) }
        and (@flaw_to_expect(mirror) is none or it.flaws.any(flaw => flaw.mirror == mirror))
    }
  }

  // Nobody is charged for a fault that they didn't know of, or that was mended in time.
  claim if result is some(it) {
    every mirror in it.cover_ups() {
      (@has_seen_fault(mirror) or @was_ever_stamped(mirror)) and @flaw_to_expect(mirror) is not none
    }
  }

  // Every fault, and so every flaw, has a worried note to unfold.
  claim if result is some(it) {
    every mirror, _ in @faults { it.last_worry(mirror) is not none }
  }

  if not @has_launched { return none }
  prove every mirror, fault in @faults {
    @archive[fault.began - 1].trail(mirror).note is :faulty(_)
  }

  prove every mirror: Mirror {
    not was_passed(mirror, @hearings) or @has_seen_fault(mirror) or @was_ever_stamped(mirror)
  }

  flaws = flaws_at_launch(@faults, @launch_week)
  Debrief {
    launch_week: @launch_week,
    reserve: @reserve,
    faults: @faults,
    flaws,
    archive: @archive,
    hearings: @hearings,
  }
}

spec fn Project.flaw_to_expect(self, mirror: Mirror) -> Flaw? {
  fault = try @faults.get(mirror)
  receipt = @order_for(mirror)
  if receipt is some(order) and order.back_in_week <= @launch_week { return none }
  grew_until = receipt?.week else @launch_week
  Flaw { mirror, kind: fault.kind, severity: fault.first_severity + 4 * (grew_until - fault.began) }
}
