// The director's side of a hearing: what they're asked about, and what comes of their answers.
part of project

pub fn Project.hearing_is_due(self) -> Bool {
  claim result == ([3, 6, 9].has(@week) and @week != @launch_week)

  has_hearing(@week, @launch_week)
}

// The mirrors that a hearing would ask about, in the memos' order.
pub fn Project.docket(self) -> List<Mirror> {
  claim result == Mirror.all.filter(mirror => @belongs_on_docket(mirror))

  // Nobody is asked about a mirror that's sound, or that has been mended.
  claim every mirror in result {
    condition_of(mirror, @faults, @week) is :faulty(_) | :in_repair(_)
  }

  Mirror.all.filter(mirror => @is_on_docket(mirror))
}

spec fn Project.belongs_on_docket(self, mirror: Mirror) -> Bool {
  @is_known(mirror) and not (@faults.get(mirror) is some(fault) and fault.is_repaired_by(@week))
}

fn Project.is_on_docket(self, mirror: Mirror) -> Bool {
  claim result == @belongs_on_docket(mirror)
  claim if result {
    condition_of(mirror, @faults, @week) is :faulty(_) | :in_repair(_)
  }

  is_back = @order_for(mirror) is some(order) and order.back_in_week <= @week
  @knows_of_fault(mirror) and not is_back
}

// What would go on record, if the director passed these mirrors and disclosed the rest.
pub fn Project.hearing_if(self, passed: [Mirror]) -> Hearing {
  claim identical(result, Hearing(@week, @docket(), passed, @hearings, @reserve))

  // Every mirror that the director knows of gets an answer, and no other does.
  claim every mirror: Mirror {
    (result.answer_on(mirror) is not none) == @belongs_on_docket(mirror)
  }

  docket = @docket()
  prove every mirror: Mirror { docket.has(mirror) == @belongs_on_docket(mirror) }
  Hearing(@week, docket, passed, @hearings, @reserve)
}

// Holds this week's hearing, and ends the week.
pub fn Project.testify(edit self, passed: [Mirror]) {
  spec offered = old @hearing_if(passed)
  claim succeeds
    == (old @hearing_is_due() and every mirror in passed { offered.passed.has(mirror) })
  claim if fails { identical(self, old self) }

  // What's recorded and paid is just what was shown beforehand.
  claim if succeeds {
    @hearings == old @hearings + [offered]
      and @reserve == old @reserve + offered.grant - offered.cut
  }

  // A manager's fear rises by 2 for each of their own mirrors that's passed, and for nothing else.
  claim if succeeds {
    every manager: Manager {
      spec own = offered.passed.count(
        mirror => manager == mirror.supervisor or manager == mirror.head or manager == :conrad
      )
      @mind(manager).fear == min(old @mind(manager).fear + 2 * own, 10)
        and @mind(manager).fear == offered.fear_after(manager, old @mind(manager))
    }
  }

  // The very next memos are written by the managers who saw it.
  claim if succeeds {
    @week == old @week + 1
      and identical(@archive[@week - 1], Bulletin { week: @week, faults: @faults, minds: @minds })
  }

  if not @hearing_is_due() { fail Refusal.no_hearing }
  hearing = @hearing_if(passed)
  if not passed.all(mirror => hearing.passed.has(mirror)) { fail Refusal.not_open_to_pass }
  @minds = minds_after(hearing, @minds)
  @reserve += hearing.grant - hearing.cut
  @hearings.push(hearing)
  @end_week()
}

fn minds_after(hearing: Hearing, minds: Minds) -> Minds {
  claim every manager: Manager {
    identical(result[Int(manager)], minds[Int(manager)].after_seeing(hearing.seen_by(manager)))
  }

  Manager.all.map(manager => minds[Int(manager)].after_seeing(hearing.seen_by(manager)))
}
