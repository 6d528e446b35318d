// Ordering a repair, and the receipt for it.
part of project

// The `estimate` came from what the director knew, and the `bill` from the truth.
pub data Order { mirror: Mirror, week: Week, estimate: Int, bill: Int, back_in_week: Int }

spec fn is_receipt_for(order: Order, record: Fault?) -> Bool {
  fault = record else return false
  fault.repair_ordered == order.week
    and fault.paid() == order.bill
    and fault.back_in_week() == order.back_in_week
    and order.estimate <= order.bill
}

pub fn Project.order_for(self, mirror: Mirror) -> Order? {
  @orders.first_where(order => order.mirror == mirror)
}

pub fn Project.awaiting_repair(self) -> List<Mirror> {
  Mirror.all.filter(mirror => @belief(mirror).admits_trouble())
}

pub fn Project.order_repair(edit self, mirror: Mirror) {
  spec truth = condition_of(mirror, old @faults, old @week)
  spec is_believed = old @has_seen_fault(mirror) or old @memo(mirror).admits_trouble()
  claim succeeds
    == (not @has_launched
      and truth is :faulty(_)
      and is_believed
      and bill_for(truth.severity()) <= old @reserve)
  claim if fails { identical(self, old self) }

  // The bill is for the fault as it really is, and only that mirror's record changes.
  claim if succeeds {
    @reserve == old @reserve - bill_for(truth.severity())
      and @faults.get(mirror)?.repair_ordered == some(@week)
  }

  claim every other: Mirror {
    other == mirror or @faults.get(other) == (old @faults).get(other)
  }

  // The receipt joins the earlier ones, and its estimate is the price that was offered.
  claim if succeeds {
    @orders.last() is some(order)
      and @orders == old @orders + [order]
      and order.mirror == mirror
      and order.estimate == bill_for(old @belief(mirror).severity())
  }

  claim never panics

  if @has_launched { fail Refusal.has_launched }
  believed = @belief(mirror)
  if not believed.admits_trouble() { fail Refusal.no_fault_known }
  fault = @faults.get(mirror) else panic("a known fault has no record")
  severity = fault.severity_in(@week)
  bill = bill_for(severity)
  if bill > @reserve { fail Refusal.too_costly(bill) }
  back_in_week = @week + weeks_to_repair(severity)
  @faults[mirror] = Fault { ..fault, repair_ordered: @week }
  estimate = bill_for(believed.severity())
  @orders.push(Order { mirror, week: @week, estimate, bill, back_in_week })
  @reserve -= bill
}
