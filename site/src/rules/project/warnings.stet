// The two lists of mirrors that the launch question warns of.
part of project

// The mirrors that the director knows would be faulty if they were launched this week.
pub fn Project.known_faults(self) -> List<Mirror> {
  claim if @week == @launch_week {
    every mirror: Mirror { result.has(mirror) == @is_known_to_be_flawed(mirror) }
  }

  claim every mirror in result { @has_seen_fault(mirror) or @was_ever_stamped(mirror) }

  prove every mirror: Mirror {
    not @memo(mirror).admits_trouble() or @was_ever_stamped(mirror)
  }

  prove every mirror: Mirror {
    @order_for(mirror) is none or @has_seen_fault(mirror) or @was_ever_stamped(mirror)
  }

  prove every mirror: Mirror {
    @belief(mirror) is not :in_repair(_) or @order_for(mirror) is not none
  }

  prove every mirror: Mirror {
    @week != @launch_week
      or @is_known_to_be_flawed(mirror)
        == (@belief(mirror).admits_trouble() or @belief(mirror) is :in_repair(_))
  }

  Mirror.all.filter(mirror => @belief(mirror).admits_trouble() or @belief(mirror) is :in_repair(_))
}

// It will have a flaw in the picture, and its fault was seen, was paid for or is in the memo.
spec fn Project.is_known_to_be_flawed(self, mirror: Mirror) -> Bool {
  @flaw_to_expect(mirror) is not none
    and (@has_seen_fault(mirror)
      or @order_for(mirror) is not none
      or @memo(mirror).admits_trouble())
}

// The mirrors whose fault a memo admitted and a later one took back, with nothing done about it.
pub fn Project.retracted_faults(self) -> List<Mirror> {
  claim every mirror: Mirror {
    result.has(mirror)
      == (@was_ever_stamped(mirror)
        and @order_for(mirror) is none
        and not @known_faults().has(mirror))
  }

  // Between them, the two lists have each mirror that will fly flawed and was ever seen faulty or
  // stamped Minor or worse, and no other.
  claim if @week == @launch_week {
    every mirror: Mirror {
      (result.has(mirror) or @known_faults().has(mirror))
        == (@flaw_to_expect(mirror) is not none
          and (@has_seen_fault(mirror) or @was_ever_stamped(mirror)))
    }
  }

  // No memo invents a fault, and this week's is in the archive too.
  prove every mirror: Mirror { not @was_ever_stamped(mirror) or @faults.has(mirror) }
  prove every mirror: Mirror {
    not @memo(mirror).admits_trouble() or @was_ever_stamped(mirror)
  }

  prove every mirror: Mirror {
    @order_for(mirror) is none or @has_seen_fault(mirror) or @was_ever_stamped(mirror)
  }

  known = @known_faults()
  Mirror.all.filter(
    mirror => @was_ever_admitted(mirror) and @order_for(mirror) is none and not known.has(mirror)
  )
}

// Both of the launch question's lists, in the memos' order.
fn Project.named_at_launch(self) -> List<Mirror> {
  claim every mirror in result { @has_seen_fault(mirror) or @was_ever_stamped(mirror) }
  claim if @week == @launch_week { result == Mirror.all.filter(it => @is_warned_of(it)) }

  (known, retracted) = (@known_faults(), @retracted_faults())
  Mirror.all.filter(mirror => known.has(mirror) or retracted.has(mirror))
}

spec fn Project.is_warned_of(self, mirror: Mirror) -> Bool {
  @flaw_to_expect(mirror) is not none and (@has_seen_fault(mirror) or @was_ever_stamped(mirror))
}
