// Everything that the inquiry opens once the telescope has gone.
import ./bulletin { Bulletin }
import ./chart { Mirror }
import ./fault { Faults, Week }
import ./hearing { Answer, Hearing, was_disclosed, was_kept_from_committee }
import ./picture { Flaw }

pub data Debrief {
  launch_week: Week,
  reserve: Int,
  faults: Faults,
  flaws: List<Flaw>,
  archive: List<Bulletin>,
  hearings: List<Hearing>,
}

pub fn Debrief.sharpness(self) -> Int { picture.sharpness(@flaws) }

// The flawed mirrors that the director passed as ready and never disclosed, in the memos' order.
pub fn Debrief.cover_ups(self) -> List<Mirror> {
  claim result == Mirror.all.filter(mirror => @is_covered_up(mirror))

  // Nobody is charged twice for a mirror, however often they passed it.
  claim every mirror: Mirror { result.count(it => it == mirror) <= 1 }

  prove every mirror: Mirror { @is_charged_for(mirror) == @is_covered_up(mirror) }
  proof filter_same(Mirror.all, it => @is_charged_for(it), it => @is_covered_up(it))
  Mirror.all.filter(mirror => @is_charged_for(mirror))
}

fn Debrief.is_charged_for(self, mirror: Mirror) -> Bool {
  @flaws.any(flaw => flaw.mirror == mirror) and was_kept_from_committee(mirror, @hearings)
}

pub spec fn Debrief.is_covered_up(self, mirror: Mirror) -> Bool {
  any flaw in @flaws { flaw.mirror == mirror }
    and any hearing in @hearings { hearing.passed.has(mirror) }
    and every hearing in @hearings { not hearing.disclosed.has(mirror) }
}

// The flawed mirrors that the committee was told of, in the memos' order.
pub fn Debrief.disclosed_flaws(self) -> List<Mirror> {
  claim result == Mirror.all.filter(mirror => @is_disclosed_flaw(mirror))

  Mirror.all.filter(
    mirror => @flaws.any(flaw => flaw.mirror == mirror) and was_disclosed(mirror, @hearings)
  )
}

pub spec fn Debrief.is_disclosed_flaw(self, mirror: Mirror) -> Bool {
  any flaw in @flaws { flaw.mirror == mirror }
    and any hearing in @hearings { hearing.disclosed.has(mirror) }
}

pub fn Debrief.months(self) -> Int {
  claim result == max(60 + @reserve / 2 - 12 * Mirror.all.count(it => @is_covered_up(it)), 0)

  picture.months_of_observing(@reserve, @cover_ups().size)
}

pub fn Debrief.galaxies(self) -> Int {
  spec sharpness = 40_000 / (400 + @flaws.sum(flaw => Int(flaw.severity)))
  claim result == sharpness * sharpness * @months() / 100

  picture.galaxies_found(@sharpness(), @months())
}

pub fn Debrief.bulletin(self, week: Week) -> read Bulletin { @archive[week - 1] }

pub fn Debrief.told_committee(self, mirror: Mirror, week: Week) -> Answer? {
  hearing = try @hearings.first_where(it => it.week == week)
  hearing.answer_on(mirror)
}

// The percentage of all the severity in the teams' notes that reached the director's memos.
pub fn Debrief.truth_heard(self) -> Int {
  written = @archive.sum(bulletin => bulletin.severity_written())
  if written == 0 {
    100
  } else {
    100 * @archive.sum(bulletin => bulletin.severity_told()) / written
  }
}

pub fn Debrief.first_admitted(self, mirror: Mirror) -> Week? {
  @archive.first_where(bulletin => bulletin.admits_fault_in(mirror))?.week
}

pub fn Debrief.faults_admitted(self) -> Int {
  Mirror.all.count(mirror => @first_admitted(mirror) is not none)
}

// The last week in which this mirror's team wrote about a fault.
pub fn Debrief.last_worry(self, mirror: Mirror) -> Week? {
  claim (result is none)
    == every bulletin in @archive { bulletin.trail(mirror).note is not :faulty(_) }
  claim if result is some(week) {
    any i, bulletin in @archive {
      bulletin.week == week
        and bulletin.trail(mirror).note is :faulty(_)
        and every later in @archive[i + 1..] { later.trail(mirror).note is not :faulty(_) }
    }
  }

  @archive.last_where(bulletin => bulletin.trail(mirror).note is :faulty(_))?.week
}

// The week in which the teams had the most to worry about.
pub fn Debrief.worst_week(self) -> Week {
  @archive.max_by(bulletin => bulletin.severity_written())?.week else panic("the archive is empty")
}
