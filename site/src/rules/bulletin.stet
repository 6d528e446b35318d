// One Monday's paperwork: the teams' notes, and what each level of management made of them.
import ./chart { Manager, Mirror, Rank, deputy }
import ./fault { Faults, Week, condition_of }
import ./mind { Mind }
import ./news { Condition, Fear, retell }

// Every manager's mind, in the order of `Manager.all`.
pub type Minds = List<Mind> where it.size == Manager.all.size

// One mirror's news at each level. The director sees only `memo`.
pub data Trail { note: Condition, bay_report: Condition, wing_summary: Condition, memo: Condition }

pub fn Trail.said_by(self, rank: Rank) -> Condition {
  match rank {
    :supervisor => @bay_report
    :head => @wing_summary
    :deputy => @memo
  }
}

pub fn Trail.heard_by(self, rank: Rank) -> Condition {
  match rank {
    :supervisor => @note
    :head => @bay_report
    :deputy => @wing_summary
  }
}

// The faults and the minds as they were on that Monday, from which all of its papers follow.
pub data Bulletin { week: Week, faults: Faults, minds: Minds }

pub fn Bulletin.mind(self, manager: Manager) -> read Mind { @minds[Int(manager)] }

pub fn Bulletin.trail(self, mirror: Mirror) -> Trail {
  claim result.note == condition_of(mirror, @faults, @week)

  // Each manager works from what the level below said, and from nobody's fear but their own.
  claim every rank: Rank {
    result.said_by(rank) == retell(result.heard_by(rank), @mind(mirror.manager(rank)).fear)
  }

  // Bad news improves at every level, until there's none left.
  claim every rank: Rank {
    result.said_by(rank).severity() < result.heard_by(rank).severity()
      or result.said_by(rank).severity() == 0
  }

  // The director is never sent after a fault that isn't there.
  claim if result.memo is :faulty(told) { result.note.trouble()?.kind == told.kind }

  // Managers with nothing to fear never keep a fault from the director altogether.
  claim if result.note is :faulty(_)
      and every rank: Rank { @mind(mirror.manager(rank)).fear == 0 } {
    result.memo.admits_trouble()
  }

  note = condition_of(mirror, @faults, @week)
  bay_report = retell(note, @mind(mirror.supervisor).fear)
  wing_summary = retell(bay_report, @mind(mirror.head).fear)
  Trail { note, bay_report, wing_summary, memo: retell(wing_summary, @mind(deputy).fear) }
}

pub fn Bulletin.admits_fault_in(self, mirror: Mirror) -> Bool {
  @trail(mirror).memo.admits_trouble()
}

pub fn Bulletin.trails(self) -> List<Trail> { Mirror.all.map(mirror => @trail(mirror)) }

pub fn Bulletin.severity_written(self) -> Int { @trails().sum(trail => Int(trail.note.severity())) }

pub fn Bulletin.severity_told(self) -> Int { @trails().sum(trail => Int(trail.memo.severity())) }

// The part of a bulletin that reaches the director's desk.
pub type Inbox { pub readonly week: Week, lines: List<Condition>, fears: List<Fear> }

pub fn Bulletin.inbox(self) -> Inbox {
  claim every mirror: Mirror { result.says(mirror) == @trail(mirror).memo }
  claim every manager: Manager { result.fear(manager) == @mind(manager).fear }
  claim result.week == @week

  lines = Mirror.all.map(mirror => @trail(mirror).memo)
  Inbox { week: @week, lines, fears: @minds.map(mind => mind.fear) }
}

pub fn Inbox.says(self, mirror: Mirror) -> Condition { @lines[Int(mirror)] }

pub fn Inbox.fear(self, manager: Manager) -> Fear { @fears[Int(manager)] }
