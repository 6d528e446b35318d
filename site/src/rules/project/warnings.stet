// The two lists of mirrors that the launch question warns of.
part of project

// The first list has the mirrors that the director believes are faulty or in repair this week.
pub fn Project.standing_faults(self) -> List<Mirror> {
  claim if @week == @launch_week {
    every mirror: Mirror { result.has(mirror) == @is_standing(mirror) }
  }

  claim every mirror in result { @is_known(mirror) }

  prove every mirror: Mirror {
    not @memo(mirror).admits_trouble() or @was_ever_stamped(mirror)
  }

  prove every mirror: Mirror { @order_for(mirror) is none or @is_known(mirror) }

  prove every mirror: Mirror {
    @belief(mirror) is not :in_repair(_) or @order_for(mirror) is not none
  }

  prove every mirror: Mirror {
    @week != @launch_week
      or @is_standing(mirror)
        == (@belief(mirror).admits_trouble() or @belief(mirror) is :in_repair(_))
  }

  Mirror.all.filter(mirror => @belief(mirror).admits_trouble() or @belief(mirror) is :in_repair(_))
}

// It will have a flaw in the picture, and its fault was seen, was paid for or is in the memo.
spec fn Project.is_standing(self, mirror: Mirror) -> Bool {
  @flaw_to_expect(mirror) is not none
    and (@has_seen_fault(mirror)
      or @order_for(mirror) is not none
      or @memo(mirror).admits_trouble())
}

// The second has those whose fault a memo admitted and a later one took back, with nothing done
// about it.
pub fn Project.retracted_faults(self) -> List<Mirror> {
  claim every mirror: Mirror {
    result.has(mirror)
      == (@was_ever_stamped(mirror)
        and @order_for(mirror) is none
        and not @standing_faults().has(mirror))
  }

  // Between them, the two lists have each known fault that will fly, and no other.
  claim if @week == @launch_week {
    every mirror: Mirror {
      (result.has(mirror) or @standing_faults().has(mirror)) == @is_warned_of(mirror)
    }
  }

  // No memo invents a fault.
  prove every mirror: Mirror { not @was_ever_stamped(mirror) or @faults.has(mirror) }
  standing = @standing_faults()
  Mirror.all.filter(
    mirror => @last_admission(mirror) is not none
      and @order_for(mirror) is none
      and not standing.has(mirror)
  )
}

// Both of the launch question's lists, in the memos' order.
fn Project.named_at_launch(self) -> List<Mirror> {
  claim every mirror in result { @is_known(mirror) }
  claim if @week == @launch_week { result == Mirror.all.filter(it => @is_warned_of(it)) }

  (standing, retracted) = (@standing_faults(), @retracted_faults())
  Mirror.all.filter(mirror => standing.has(mirror) or retracted.has(mirror))
}

spec fn Project.is_warned_of(self, mirror: Mirror) -> Bool {
  @flaw_to_expect(mirror) is not none and @is_known(mirror)
}
