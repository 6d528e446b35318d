// The best that a launch could bring, going by what the director knows.
part of project

pub data Forecast { cover_ups: List<Mirror>, sharpness: Int, months: Int, galaxies: Int }

// The score, if the mirrors that the launch question names were the only flawed ones.
pub fn Project.forecast(self) -> Forecast {
  named = @named_at_launch()
  cover_ups = named.filter(it => was_passed(it, @hearings) and not was_disclosed(it, @hearings))
  sharpness = picture.sharpness_with(named.sum(mirror => @severity_at_best(mirror)))
  months = picture.months_of_observing(@reserve, cover_ups.size)
  Forecast { cover_ups, sharpness, months, galaxies: picture.galaxies_found(sharpness, months) }
}

// Both of the launch question's lists, in the memos' order.
fn Project.named_at_launch(self) -> List<Mirror> {
  (known, retracted) = (@known_faults(), @retracted_faults())
  Mirror.all.filter(mirror => known.has(mirror) or retracted.has(mirror))
}

// The real severity of an unseen fault is what the managers hid, so that goes by the director's
// papers: the receipt if there is one, and otherwise the last memo that admitted it.
fn Project.severity_at_best(self, mirror: Mirror) -> Int {
  if @has_seen_fault(mirror) {
    fault = @faults.get(mirror) else panic("a seen fault has no record")
    return fault.severity_in(@week)
  }

  if @order_for(mirror) is some(order) { return mildest_billed_at(order.bill) }
  (week, said) = @last_admission(mirror) else panic("the director doesn't know of this fault")
  said.severity() + weekly_growth * (@week - week)
}
