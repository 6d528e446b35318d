// A word with a manager: what they have to answer for, and what comes of the director's reaction.
part of project

pub const words_a_week = 2

// A word with a manager, and what came of it.
pub data Word {
  manager: Manager,
  treatment: Treatment,
  fear_before: Fear,
  fear_after: Fear,
  docked: Int,
}

pub fn Project.mind(self, manager: Manager) -> read Mind { @minds[Int(manager)] }

pub fn Project.this_weeks_words(self) -> List<Word> {
  @words.filter(word => word.treatment.week == @week)
}

// The paper that this manager was given about a mirror and the one that they wrote, if its news
// passes through them.
spec fn papers_of(manager: Manager, mirror: Mirror, bulletin: Bulletin) -> (Condition, Condition)? {
  trail = bulletin.trail(mirror)
  if manager == mirror.supervisor { return (trail.note, trail.bay_report) }
  if manager == mirror.head { return (trail.bay_report, trail.wing_summary) }
  if manager == :conrad { (trail.wing_summary, trail.memo) } else { none }
}

spec fn is_stamped_ready(paper: Condition) -> Bool {
  paper is :sound | :faulty(_) and paper.severity() < 20
}

// They were told of the fault, if only by a hint, and stamped the mirror Ready.
spec fn hid(manager: Manager, mirror: Mirror, bulletin: Bulletin) -> Bool {
  (given, written) = papers_of(manager, mirror, bulletin) else return false
  given is :faulty(_) and is_stamped_ready(written)
}

// They stamped the mirror Minor or worse.
spec fn reported(manager: Manager, mirror: Mirror, bulletin: Bulletin) -> Bool {
  (_, written) = papers_of(manager, mirror, bulletin) else return false
  written.severity() >= 20
}

spec fn is_borne_out(memory: Memory, manager: Manager, archive: [Bulletin]) -> Bool {
  :treated(treatment) = memory else return true
  if treatment.occasion != :caught { return true }
  1 <= treatment.week <= archive.size
    and any mirror: Mirror { hid(manager, mirror, archive[treatment.week - 1]) }
}

spec fn Project.found_fault_in(self, mirror: Mirror) -> Bool {
  @visits.get(@week) is some(visit) and visit.mirror == mirror and visit.found is :faulty(_)
}

// They reported this mirror's fault, and the visit or the memo has brought it to light.
spec fn Project.is_known_to_have_reported(self, manager: Manager, mirror: Mirror) -> Bool {
  reported(manager, mirror, @archive[@week - 1])
    and (@found_fault_in(mirror) or @memo(mirror).admits_trouble())
}

// The mirror in which this week's visit found a fault. Its managers are judged by their own papers.
fn Project.exposed(self) -> Mirror? {
  visit = try @this_weeks_visit()
  if visit.found is :faulty(_) { visit.mirror } else { none }
}

// The exposed mirror, if this manager was told of its fault and still passed it as ready.
pub fn Project.caught_over(self, manager: Manager) -> Mirror? {
  claim every mirror: Mirror {
    (result == mirror) == (@found_fault_in(mirror) and hid(manager, mirror, @archive[@week - 1]))
  }

  mirror = try @exposed()
  trail = @trail(mirror)
  was_told = manager.answers_for(mirror) and trail.heard_by(manager.rank) is :faulty(_)
  if was_told and not trail.said_by(manager.rank).admits_trouble() { mirror } else { none }
}

// For a mirror that this manager answers for, the paper that they're judged by.
fn Project.paper_judged(self, manager: Manager, mirror: Mirror) -> Condition {
  claim if manager.answers_for(mirror) {
    result.admits_trouble() == @is_known_to_have_reported(manager, mirror)
  }

  if @exposed() == mirror { @trail(mirror).said_by(manager.rank) } else { @memo(mirror) }
}

// The mirrors that this manager is known to have sent bad news about, in the memos' order.
pub fn Project.admitted_by(self, manager: Manager) -> List<Mirror> {
  claim every mirror: Mirror {
    result.has(mirror) == @is_known_to_have_reported(manager, mirror)
  }

  claim result == Mirror.all.filter(mirror => @is_known_to_have_reported(manager, mirror))

  prove every mirror: Mirror {
    manager.answers_for(mirror) or not reported(manager, mirror, @archive[@week - 1])
  }

  Mirror.all.filter(
    mirror => manager.answers_for(mirror) and @paper_judged(manager, mirror).admits_trouble()
  )
}

pub fn Project.occasion(self, manager: Manager) -> Occasion {
  claim (result == :caught) == (@caught_over(manager) is not none)

  claim if result != :caught {
    (result == :bad_news) == any mirror: Mirror { @is_known_to_have_reported(manager, mirror) }
  }

  if @caught_over(manager) is not none { return :caught }
  if @admitted_by(manager).is_empty() { :good_news } else { :bad_news }
}

pub proof fn a_hidden_fault_catches_somebody(project: Project, mirror: Mirror) {
  require project.found_fault_in(mirror) and is_stamped_ready(project.memo(mirror))
  claim any manager: Manager { project.occasion(manager) == :caught }
}

// What that word would dock, if it were had now.
pub fn Project.would_dock(self, manager: Manager, reaction: Reaction) -> Int {
  docked_for(reaction, @occasion(manager), @week == @launch_week)
}

pub fn Project.react(edit self, manager: Manager, reaction: Reaction) {
  spec spoken = old @this_weeks_words()
  spec treatment = Treatment { week: old @week, reaction, occasion: old @occasion(manager) }
  claim succeeds
    == (not @has_launched
      and spoken.size < words_a_week
      and not spoken.any(word => word.manager == manager))
  claim if fails { identical(self, old self) }

  // That manager remembers it, and nobody else is affected.
  claim if succeeds {
    @mind(manager).memories == old @mind(manager).memories + [:treated(treatment)]
  }

  claim every other: Manager {
    other == manager or identical(@mind(other), old @mind(other))
  }

  // Before the week of the launch, blame docks $3M from a manager with a fault to answer for. No
  // other word docks anything.
  spec pays =
    reaction == :blame and treatment.occasion != :good_news and old @week < old @launch_week
  spec docked_now = if pays { 3 } else { 0 }
  claim if succeeds { @reserve == old @reserve + docked_now }
  claim if succeeds {
    @reserve == old @reserve + old @would_dock(manager, reaction)
  }

  claim if @week == @launch_week { @reserve == old @reserve }

  // It's recorded after the earlier words, with that manager's fear as it was and as it now is.
  claim if succeeds {
    @words
      == old @words + [
        Word {
          manager,
          treatment,
          fear_before: old @mind(manager).fear,
          fear_after: @mind(manager).fear,
          docked: docked_now,
        },
      ]
  }

  claim if succeeds {
    moves_fear(:treated(treatment), old @mind(manager).fear, @mind(manager).fear)
  }

  claim identical(self, Project { ..old self, minds: @minds, words: @words, reserve: @reserve })

  if @has_launched { fail Refusal.has_launched }
  words = @this_weeks_words()
  if words.any(word => word.manager == manager) { fail Refusal.already_spoken_to }
  if words.size >= words_a_week { fail Refusal.no_words_left }
  occasion = @occasion(manager)
  docked = @would_dock(manager, reaction)
  given = Treatment { week: @week, reaction, occasion }
  fear_before = @mind(manager).fear
  @minds[Int(manager)].remember(:treated(given))
  fear_after = @minds[Int(manager)].fear
  @words.push(Word { manager, treatment: given, fear_before, fear_after, docked })
  @reserve += docked
}
