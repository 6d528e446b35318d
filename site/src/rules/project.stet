// The project, week by week, and all that its director can do. The faults are private, so a view
// can learn of one only from a memo or a visit.
import random
import ./bulletin { Bulletin, Minds }
import ./chart { Manager, Mirror }
import ./fault { Faults, Week, condition_of, draw_faults, last_polishing_week, last_week }
import ./mind { Mind }
import ./news { Condition }

pub type LaunchWeek = Int where last_polishing_week <= it <= last_week

pub type Refusal = visit_used | launch_is_due

pub data Visit { mirror: Mirror, memo_said: Condition, found: Condition }

pub type Project {
  pub readonly week: Week = 1,
  pub readonly launch_week: LaunchWeek,
  pub readonly visits: Map<Week, Visit> = Map(),
  faults: Faults,
  minds: Minds,
  archive: List<Bulletin>,
}
  claim @week <= @launch_week and @archive.size == @week
  claim every i, bulletin in @archive { bulletin.week == i + 1 }

  // A memo that has been sent is never rewritten.
  claim every method {
    every i, bulletin in old @archive { i < @archive.size and identical(@archive[i], bulletin) }
  }

// The same seed gives the same faults and the same temperaments, whatever the director does.
pub fn Project.new(seed: u32, launch_week: LaunchWeek) -> Project {
  var rng = random.new(seed)
  faults = draw_faults(edit rng)
  minds = List.filled_by(Manager.all.size, _ => Mind(rng.between(5, 7)))
  Project.with_faults(faults, minds, launch_week)
}

pub fn Project.with_faults(faults: Faults, minds: Minds, launch_week: LaunchWeek) -> Project {
  Project { launch_week, faults, minds, archive: [Bulletin { week: 1, faults, minds }] }
}

// What this week's memo says of a mirror.
pub fn Project.memo(self, mirror: Mirror) -> Condition { @archive[@week - 1].trail(mirror).memo }

pub fn Project.mind(self, manager: Manager) -> read Mind { @minds[Int(manager)] }

pub fn Project.this_weeks_visit(self) -> Visit? { @visits.get(@week) }

pub fn Project.visit(edit self, mirror: Mirror) {
  claim succeeds == not (old @visits).has(@week)
  claim if fails { identical(self, old self) }
  claim identical(self, Project { ..old self, visits: @visits })

  // A visit shows the truth. That's spelled out here from the fault's record.
  claim if succeeds {
    @visits.get(@week) is some(visit)
      and visit.mirror == mirror
      and is_true_of(visit.found, @faults.get(mirror), @week)
  }

  if @visits.has(@week) { fail Refusal.visit_used }
  found = condition_of(mirror, @faults, @week)
  @visits[@week] = Visit { mirror, memo_said: @memo(mirror), found }
}

spec fn is_true_of(condition: Condition, record: fault.Fault?, week: Week) -> Bool {
  fault = record else return condition == :sound
  match condition {
    :sound => week < fault.began
    :faulty(trouble) => week >= fault.began
      and fault.repair_ordered is none
      and trouble.kind == fault.kind
      and trouble.severity == fault.first_severity + 4 * (week - fault.began)
    :in_repair(back) => fault.back_in_week() == back and week < back
    :repaired => fault.is_repaired_by(week)
  }
}

pub fn Project.end_week(edit self) {
  claim succeeds == (old @week < @launch_week)
  claim if fails { identical(self, old self) }
  claim identical(self, Project { ..old self, week: @week, archive: @archive })

  // The new memos are written from the faults and the minds as they now are.
  claim if succeeds {
    @week == old @week + 1
      and identical(@archive[@week - 1], Bulletin { week: @week, faults: @faults, minds: @minds })
  }

  if @week == @launch_week { fail Refusal.launch_is_due }
  @week += 1
  @archive.push(Bulletin { week: @week, faults: @faults, minds: @minds })
}
